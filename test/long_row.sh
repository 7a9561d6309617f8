#!/bin/sh
# A long row that hangs true has no panel named (rule 7 of NOTES.md).
set -eu
. "$(dirname "$0")/helpers.sh"

# A sound row of 32 bar-shaped panels, from 30 degrees to the side, with and without --photo.
wall 63000 800 1 32 1920 360 1920 16 16
awk 'BEGIN {
  for (column = 0; column < 32; column++) for (dot = 0; dot < 9; dot++) {
    x = (column - 15.5) * 1952 + (dot % 3 - 1) * 720
    y = (int(dot / 3) - 1) * 135
    zoom = 6000 / (37500 + x / 2)
    printf "r1c%d %d,%.6f,%.6f\n", column + 1, dot + 1,
      8000 + x * sqrt(0.75) * zoom, 4000 + y * zoom
  }
}' | dots
awk 'BEGIN {
  print "panel,x,y,width,height"
  for (column = 0; column < 32; column++) {
    printf "r1c%d,%d,220,1920,360\n", column + 1, 284 + 1952 * column
  }
}' > even.csv
check 0 'scale 1:' dots.csv --scale 1 < even.csv
test "$(awk '/^r1c/ { print $3, $4 }' report | sort -u)" = "0.00 0.00"
check 0 'lens bend 0.00% (measured)' dots.csv --scale 1 --photo 12000x8000 < even.csv
