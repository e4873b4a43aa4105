#!/bin/sh
# Empties clearances and years as README.md shows, in a file the size of the national inventory.
set -eu

"$PROGRAM" --print-layout | sed -E 's/$/,/; 1s/$/no_value/
  /^(10|53),/s/$/99.99/; /^106,/s/$/0000/' > mine.csv

# Item 54B has no code, so it keeps its 99.99.
awk 'BEGIN {
  for (n = 1; n <= 750000; n++) {
    clearance = n % 3 == 0 ? "9999" : "0450"
    year = n % 2 == 0 ? "0000" : "1987"
    printf "014%015d%-87s%-97s%-40s%-5s%-11s%-103s%-71s\n",
      n, "1", clearance, "19", clearance, "9999", "NNN87", year
  }
}' | { "$PROGRAM" --layout mine.csv 2> report && echo 0 > code; } | awk -F, '
  NR == 1 { for (i = 1; i <= NF; i++) at[$i] = i; next }
  {
    clearances = $at["route_vertical_clearance_m"] "," $at["clearance_over_roadway_m"]
    rows[clearances "," $at["vertical_underclearance_m"] "," $at["year_reconstructed"]]++
  }
  END { for (cells in rows) print rows[cells], cells }
' | LC_ALL=C sort > rows

echo 0 | diff - code
echo '750,000 lines read: 750,000 converted (0 suspect), 0 malformed' | diff - report
diff - rows <<END
125000 ,,99.99,
125000 ,,99.99,1987
250000 4.50,4.50,99.99,
250000 4.50,4.50,99.99,1987
END
