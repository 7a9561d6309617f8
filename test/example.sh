#!/bin/sh
# Runs README.md's example through the built program.
set -eu
. "$(dirname "$0")/helpers.sh"
cp "$example/wall.json" wall.json

"$PROGRAM" pattern wall.json patterns
test "$(ls patterns | tr '\n' ' ')" = "dots.csv r1c1.svg r1c2.svg r2c1.svg r2c2.svg "

crop 0 "$example/dots.csv" -o usual.csv
diff - usual.csv <<END
panel,x,y,width,height
r1c1,3,0,1912,1075
r1c2,1924,2,1912,1075
r2c1,3,1085,1912,1075
r2c2,1922,1081,1912,1075
END

crop 0 "$example/dots.csv" --nudge r1c2:3,-2 -o nudged.csv
sed 's/^r1c2,1924,2,/r1c2,1927,0,/' usual.csv | diff - nudged.csv
test "$(tail -n 1 report)" = "nudged r1c2 by 3,-2"

# With one dot mistyped, its panel is named and the exit code is 1.
sed 's/^r1c1,1,/&9/' "$example/dots.csv" > dots.csv
crop 1 dots.csv
test "$(named_dots)" = "r1c1: dot 1"

# With 1000 added to every x of one panel, only that one is named, and the seams between the others
# move by about a quarter of a pixel. Its rectangle is put in line with theirs.
awk -F , -v OFS=, '$1 == "r2c2" { $3 += 1000 } 1' "$example/dots.csv" > dots.csv
crop 1 dots.csv
test "$(named_panels)" = "r2c2:"
awk '/^r1c1|^r1c2|^r2c1/ { print $1, $3, $4 }' report > offsets
diff - offsets <<END
r1c1 0.00 -2.04
r1c2 2.98 0.00
r2c1 -0.02 1.82
END
diff - crops.csv <<END
panel,x,y,width,height
r1c1,3,0,1912,1075
r1c2,1924,2,1912,1075
r2c1,3,1085,1912,1075
r2c2,1924,1085,1912,1075
END

# With 1000 taken off every x of r2c1, the other three stay within 3 pixels of their usual size and
# place.
awk -F , -v OFS=, '$1 == "r2c1" { $3 -= 1000 } 1' "$example/dots.csv" > dots.csv
crop 1 dots.csv
test "$(named_panels)" = "r2c1:"
paste -d , usual.csv crops.csv | awk -F , 'NR > 1 && $1 != "r2c1" {
  for (field = 2; field <= 5; field++) if (($field - $(field + 5)) ^ 2 > 9) exit 1
}'

# An input isn't overwritten under another name, either.
cp "$example/dots.csv" dots.csv
ln -s dots.csv link.csv
check 2 'would overwrite an input' dots.csv -o link.csv < /dev/null
cmp "$example/dots.csv" dots.csv
