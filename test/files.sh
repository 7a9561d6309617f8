#!/bin/sh
# Reading the dots file, and keeping the files that the installer typed.
set -eu
. "$(dirname "$0")/helpers.sh"

# A spreadsheet's empty rows are skipped.
wall 4240 1480 1 2 1920 1080 1209.6 10 10
cat > dots.csv <<END
panel,dot,x,y
r1c1,1,438.916,1170.133
r1c1,3,1769.376,1146.905
r1c1,5,1129.736,1525.900
r1c1,7,467.828,1918.090
r1c1,9,1784.063,1862.874
,,,
r1c2,1,2218.147,1137.311
r1c2,3,3401.354,1116.726
r1c2,5,2824.293,1473.762
r1c2,7,2228.300,1842.513
r1c2,9,3400.188,1793.422
,,,
,,,
END
check 0 'scale 1:' dots.csv --scale 1 <<END
panel,x,y,width,height
r1c1,182,201,1920,1080
r1c2,2138,199,1920,1080
END

# An input isn't overwritten, even under another name.
cp "$example/wall.json" wall.json
cp "$example/dots.csv" dots.csv
ln -s dots.csv link.csv
check 2 'would overwrite an input' dots.csv -o link.csv < /dev/null
cmp "$example/dots.csv" dots.csv

# A form that's been started is left as it is.
wall 1700 900 2 2 800 400 800 5 5
mkdir out
printf 'panel,dot,x,y\nr1c1,1,300,150\n' | tee started.csv > out/dots.csv
"$PROGRAM" pattern wall.json out > printed 2> report
test ! -s printed
grep -q 'dots.csv is already there' report
cmp started.csv out/dots.csv
