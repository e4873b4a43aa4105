#!/bin/sh
# Runs a dozen checks on a file the size of the whole national inventory.
set -eu

cat > checks.csv <<END
field,test,value,when
structure_number,unique,state_code;record_type,
structure_number,unique,,record_type=1
structure_length_m,unique,structure_number,
latitude_minutes,at_most,59,
longest_span_m,at_most,structure_length_m,
structure_length_m,at_least,0.0000000000000000000001,
year_built,at_least,1800,
deck_rating,at_least,4,
culvert_rating,at_least,4,main_structure_type=19
structure_number,required,,
county_code,one_of,$(seq -s ';' -w 1 999),
owner,required,,record_type=2;A
END

# Of every thousand records, one repeats the one before it, one has 75 minutes, and one a long span.
awk 'BEGIN {
  for (n = 1; n <= 750000; n++) {
    id = n % 1000 == 2 ? n - 1 : n
    minutes = n % 1000 == 3 ? 75 : n % 60
    span = n % 1000 == 4 ? 356 : 355
    printf "014%015d%-11s%-102s%02d%23s%-46s%-15s%05d%-36s%-174s\n",
      id, "1", "997", minutes, "", "1968", "19", span, "000355", "NNN87"
  }
}' | { "$PROGRAM" --checks checks.csv 2> report || echo $? > code; } | awk -F, '
  NR > 1 { rows[$NF]++ }
  END { for (suspects in rows) print rows[suspects], suspects }
' | LC_ALL=C sort > rows

echo 1 | diff - code
printf '%s\n' '747750 ' '750 latitude_minutes' '750 longest_span_m' \
  '750 structure_number;structure_length_m' | diff - rows
test "$(grep -c '(check [0-9]*)$' report)" = 3750
grep -q '^line 749002, .* first on line 749001 (check 1)$' report

tail -n 13 report > ending
diff - ending <<END
check 1: 750 failed, 749,250 passed, 0 skipped
check 2: 750 failed, 749,250 passed, 0 skipped
check 3: 750 failed, 749,250 passed, 0 skipped
check 4: 750 failed, 749,250 passed, 0 skipped
check 5: 750 failed, 749,250 passed, 0 skipped
check 6: 0 failed, 750,000 passed, 0 skipped
check 7: 0 failed, 750,000 passed, 0 skipped
check 8: 0 failed, 0 passed, 750,000 skipped
check 9: 0 failed, 750,000 passed, 0 skipped
check 10: 0 failed, 750,000 passed, 0 skipped
check 11: 0 failed, 750,000 passed, 0 skipped
check 12: 0 failed, 0 passed, 750,000 skipped
750,000 lines read: 750,000 converted (2,250 suspect), 0 malformed
END
