#!/bin/sh
# Converts a file the size of the whole national inventory, with faults all through it.
set -eu

awk 'BEGIN {
  for (n = 1; n <= 750000; n++) {
    if (n % 1000 == 1) { print "cut short"; continue }
    ratings = n % 100 == 0 ? "5NN87" : "NNN87"
    printf "014%015d%-184s%-20s%06d%30s%-174s\n", n, "1", "19", n, "", ratings
  }
}' | { "$PROGRAM" 2> report || echo $? > code; } | awk -F, '
  NR == 1 { for (i = 1; i <= NF; i++) at[$i] = i; next }
  $at["structure_number"] "" != sprintf("%015d", $1) { wrong++ }
  $at["structure_length_m"] "" != sprintf("%d.%d", $1 / 10, $1 % 10) { wrong++ }
  END { print NR - 1 " rows, " wrong + 0 " wrong" }
' > rows

echo 1 | diff - code
echo '749250 rows, 0 wrong' | diff - rows
test "$(grep -c 'deck_rating (item 58' report)" = 7500
test "$(tail -n 1 report)" = '750,000 lines read: 749,250 converted (7,500 suspect), 750 malformed'
