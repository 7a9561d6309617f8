#!/bin/sh
# Crops a wall of SIDE by SIDE panels, photographed from one side, with one panel out of place.
set -eu
side=${SIDE:-48}

cat > wall.json <<END
{
  "source": {"width": 1000000, "height": 1000000},
  "rows": $side,
  "columns": $side,
  "panel": {"width": 1920, "height": 1080},
  "picture_width_mm": 960,
  "bezel_mm": {"left": 2.6, "right": 2.6, "top": 3, "bottom": 3}
}
END

awk -v side="$side" 'BEGIN {
  print "panel,dot,x,y"
  for (row = 1; row <= side; row++) for (column = 1; column <= side; column++) {
    for (dot = 0; dot < 9; dot++) {
      x = column * 1930.4 + (dot % 3) * 720 + (row == 10 && column == 20 ? 3 : 0)
      y = row * 1092 + int(dot / 3) * 405
      depth = 1 + x / 2000000
      printf "r%dc%d,%d,%.6f,%.6f\n", row, column, dot + 1, x / depth, y / depth
    }
  }
}' > dots.csv

"$PROGRAM" crop wall.json dots.csv --scale 1 -o crops.csv 2> report

# The grid is centred, with 10 pixels between columns and 12 between rows.
awk -v side="$side" 'BEGIN {
  print "panel,x,y,width,height"
  left = (1000000 - (side * 1930 - 10)) / 2
  top = (1000000 - (side * 1092 - 12)) / 2
  for (row = 1; row <= side; row++) for (column = 1; column <= side; column++) {
    x = left + (column - 1) * 1930 + (row == 10 && column == 20 ? 3 : 0)
    printf "r%dc%d,%d,%d,1920,1080\n", row, column, x, top + (row - 1) * 1092
  }
}' | cmp - crops.csv

# With the first row's x all 1000 too small, just that row is named, and no other moves. It's put
# in line with the others, so the rectangles are the same.
awk -F , -v OFS=, '$1 ~ /^r1c/ { $3 = sprintf("%.6f", $3 - 1000) } 1' dots.csv > wrong.csv
code=0
"$PROGRAM" crop wall.json wrong.csv --scale 1 -o wrong_crops.csv 2> wrong_report || code=$?
test "$code" = 1
cmp crops.csv wrong_crops.csv
test "$(grep -c '^poor fit' wrong_report)" = "$side"
test "$(grep -c '^poor fit: r1c' wrong_report)" = "$side"
other_rows() { awk '/^r[0-9]/ && !/^r1c/ { print $1, $3, $4 }' "$1"; }
test "$(other_rows wrong_report)" = "$(other_rows report)"

# Through a barrel of 6.5%, the rectangles are the same again, whether it's measured or given. The
# wall is off to one side of the photo.
width=$((side * 2400))
height=$((side * 1600))
through_lens() {
  awk -F , -v OFS=, -v w="$width" -v h="$height" 'NR > 1 {
    x = $3 - w / 2
    y = $4 - h / 2
    zoom = 1 - 0.065 * (x * x + y * y) / ((w * w + h * h) / 4)
    $3 = sprintf("%.6f", w / 2 + x * zoom)
    $4 = sprintf("%.6f", h / 2 + y * zoom)
  } 1' "$1"
}

crop_bent() {
  "$PROGRAM" crop wall.json bent.csv --scale 1 --photo "${width}x$height" "$@" \
    > bent_crops.csv 2> bent_report
}

through_lens dots.csv > bent.csv
crop_bent
cmp crops.csv bent_crops.csv
grep -qx 'lens bend -6.50% (measured)' bent_report
crop_bent --bend -6.5
cmp crops.csv bent_crops.csv

# The wrong row has no say in the bend.
through_lens wrong.csv > bent.csv
code=0
crop_bent || code=$?
test "$code" = 1
cmp crops.csv bent_crops.csv
grep -qx 'lens bend -6.50% (measured)' bent_report
test "$(grep -c '^poor fit' bent_report)" = "$side"
test "$(grep -c '^poor fit: r1c' bent_report)" = "$side"

# With every panel nudged, in reverse order, each rectangle moves by its own nudge. A nudge is
# written in one argument, so that the largest wall's fit on a command line.
awk -F , -v OFS=, 'NR > 1 {
  right = NR % 10
  down = NR % 7
  $2 += right
  $3 += down
  print "--nudge=" $1 ":" right "," down > "nudges"
  print "nudged " $1 " by " right "," down > "nudge_lines"
} 1' crops.csv > expected.csv
"$PROGRAM" crop wall.json dots.csv --scale 1 $(sort -r nudges) > nudged.csv 2> nudged_report
cmp expected.csv nudged.csv
cat report nudge_lines | cmp - nudged_report
