#!/bin/sh
# Runs the owner's and the reviews' cases for a single row of panels through the built program.
set -eu
. "$(dirname "$0")/helpers.sh"

# A spreadsheet's empty rows.
wall 4240 1480 1 2 1920 1080 1209.6 10 10
cat > dots.csv <<END
panel,dot,x,y
r1c1,1,438.916,1170.133
r1c1,3,1769.376,1146.905
r1c1,5,1129.736,1525.900
r1c1,7,467.828,1918.090
r1c1,9,1784.063,1862.874
,,,
r1c2,1,2218.147,1137.311
r1c2,3,3401.354,1116.726
r1c2,5,2824.293,1473.762
r1c2,7,2228.300,1842.513
r1c2,9,3400.188,1793.422
,,,
,,,
END
check 0 'scale 1:' dots.csv --scale 1 <<END
panel,x,y,width,height
r1c1,182,201,1920,1080
r1c2,2138,199,1920,1080
END

# A sound row of 32 bar-shaped panels, from 30 degrees to the side, with and without --photo.
wall 63000 800 1 32 1920 360 1920 16 16
awk 'BEGIN {
  for (column = 0; column < 32; column++) for (dot = 0; dot < 9; dot++) {
    x = (column - 15.5) * 1952 + (dot % 3 - 1) * 720
    y = (int(dot / 3) - 1) * 135
    zoom = 6000 / (37500 + x / 2)
    printf "r1c%d %d,%.6f,%.6f\n", column + 1, dot + 1,
      8000 + x * sqrt(0.75) * zoom, 4000 + y * zoom
  }
}' | dots
awk 'BEGIN {
  print "panel,x,y,width,height"
  for (column = 0; column < 32; column++) {
    printf "r1c%d,%d,220,1920,360\n", column + 1, 284 + 1952 * column
  }
}' > even.csv
check 0 'scale 1:' dots.csv --scale 1 < even.csv
test "$(awk '/^r1c/ { print $3, $4 }' report | sort -u)" = "0.00 0.00"
check 0 'lens bend 0.00% (measured)' dots.csv --scale 1 --photo 12000x8000 < even.csv
