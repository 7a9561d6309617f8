#!/bin/sh
# Crops a wall of SIDE by SIDE panels, photographed from one side, with one panel out of place.
set -eu
. "$(dirname "$0")/helpers.sh"
side=${SIDE:-48}

wall 1000000 1000000 "$side" "$side" 1920 1080 960 2.6 2.6 3
awk -v side="$side" 'BEGIN {
  print "panel,dot,x,y"
  for (row = 1; row <= side; row++) for (column = 1; column <= side; column++) {
    for (dot = 0; dot < 9; dot++) {
      x = column * 1930.4 + (dot % 3) * 720 + (row == 10 && column == 20 ? 3 : 0)
      y = row * 1092 + int(dot / 3) * 405
      depth = 1 + x / 2000000
      printf "r%dc%d,%d,%.6f,%.6f\n", row, column, dot + 1, x / depth, y / depth
    }
  }
}' > dots.csv

crop 0 dots.csv --scale 1 -o usual.csv
mv report usual_report

# The grid is centred, with 10 pixels between columns and 12 between rows.
awk -v side="$side" 'BEGIN {
  print "panel,x,y,width,height"
  left = (1000000 - (side * 1930 - 10)) / 2
  top = (1000000 - (side * 1092 - 12)) / 2
  for (row = 1; row <= side; row++) for (column = 1; column <= side; column++) {
    x = left + (column - 1) * 1930 + (row == 10 && column == 20 ? 3 : 0)
    printf "r%dc%d,%d,%d,1920,1080\n", row, column, x, top + (row - 1) * 1092
  }
}' | cmp - usual.csv

expect_first_row_named() {
  test "$(named_panels | grep -c '')" = "$side"
  test "$(named_panels | grep -c '^r1c')" = "$side"
}

# With the first row's x all 1000 too small, just that row is named, and no other moves. It's put
# in line with the others, so the rectangles are the same.
awk -F , -v OFS=, '$1 ~ /^r1c/ { $3 = sprintf("%.6f", $3 - 1000) } 1' dots.csv > wrong.csv
crop 1 wrong.csv --scale 1
cmp usual.csv crops.csv
expect_first_row_named
other_rows() { awk '/^r[0-9]/ && !/^r1c/ { print $1, $3, $4 }' "$1"; }
test "$(other_rows report)" = "$(other_rows usual_report)"

# Through a barrel of 6.5%, the rectangles are the same again, whether it's measured or given. The
# wall is off to one side of the photo.
width=$((side * 2400))
height=$((side * 1600))
through_lens() {
  awk -F , -v OFS=, -v w="$width" -v h="$height" 'NR > 1 {
    x = $3 - w / 2
    y = $4 - h / 2
    zoom = 1 - 0.065 * (x * x + y * y) / ((w * w + h * h) / 4)
    $3 = sprintf("%.6f", w / 2 + x * zoom)
    $4 = sprintf("%.6f", h / 2 + y * zoom)
  } 1' "$1"
}

through_lens dots.csv > bent.csv
check 0 'lens bend' bent.csv --scale 1 --photo "${width}x$height" < usual.csv
grep -qx 'lens bend -6.50% (measured)' report
check 0 'lens bend' bent.csv --scale 1 --photo "${width}x$height" --bend -6.5 < usual.csv

# The wrong row has no say in the bend.
through_lens wrong.csv > bent.csv
check 1 'lens bend' bent.csv --scale 1 --photo "${width}x$height" < usual.csv
grep -qx 'lens bend -6.50% (measured)' report
expect_first_row_named

# With every panel nudged, in reverse order, each rectangle moves by its own nudge. A nudge is
# written in one argument, so that the largest wall's fit on a command line.
awk -F , -v OFS=, 'NR > 1 {
  right = NR % 10
  down = NR % 7
  $2 += right
  $3 += down
  print "--nudge=" $1 ":" right "," down > "nudges"
  print "nudged " $1 " by " right "," down > "nudge_lines"
} 1' usual.csv > expected.csv
crop 0 dots.csv --scale 1 $(sort -r nudges)
cmp expected.csv crops.csv
cat usual_report nudge_lines | cmp - report
