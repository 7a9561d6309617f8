#!/bin/sh
# The example wall and its dots, with no lens correction.
set -eu
. "$(dirname "$0")/helpers.sh"
cp "$example/wall.json" wall.json

"$PROGRAM" pattern wall.json patterns
test "$(ls patterns | tr '\n' ' ')" = "dots.csv r1c1.svg r1c2.svg r2c1.svg r2c2.svg "

crop 0 "$example/dots.csv" -o usual.csv
diff - usual.csv <<END
panel,x,y,width,height
r1c1,3,0,1912,1075
r1c2,1924,2,1912,1075
r2c1,3,1085,1912,1075
r2c2,1922,1081,1912,1075
END

crop 0 "$example/dots.csv" --nudge r1c2:3,-2 -o nudged.csv
sed 's/^r1c2,1924,2,/r1c2,1927,0,/' usual.csv | diff - nudged.csv
test "$(tail -n 1 report)" = "nudged r1c2 by 3,-2"
