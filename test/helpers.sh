# What the scripts share. Each script runs the built program in an empty folder, where these
# functions write wall.json, dots.csv, crops.csv and report.

example=$(dirname "$0")/../example

# wall SOURCE_WIDTH SOURCE_HEIGHT ROWS COLUMNS WIDTH HEIGHT PICTURE_MM LEFT RIGHT [TOP_AND_BOTTOM]
# By default, the top bezel is as wide as the left one, and the bottom one as the right.
wall() {
  cat > wall.json <<END
{
  "source": {"width": $1, "height": $2},
  "rows": $3,
  "columns": $4,
  "panel": {"width": $5, "height": $6},
  "picture_width_mm": $7,
  "bezel_mm": {"left": $8, "right": $9, "top": ${10:-$8}, "bottom": ${10:-$9}}
}
END
}

# Reads lines that each have a panel and some of its dots.
dots() {
  awk 'BEGIN { print "panel,dot,x,y" } { for (i = 2; i <= NF; i++) print $1 "," $i }' > dots.csv
}

# crop EXIT_CODE ARGUMENTS... crops wall.json, and checks the exit code. Standard output goes to
# crops.csv, and standard error to report.
crop() {
  expected_code=$1
  shift
  code=0
  "$PROGRAM" crop wall.json "$@" < /dev/null > crops.csv 2> report || code=$?
  test "$code" = "$expected_code"
}

# check EXIT_CODE TEXT_ON_STANDARD_ERROR ARGUMENTS..., with the rectangles on standard input
check() {
  expected_code=$1
  text=$2
  shift 2
  crop "$expected_code" "$@"
  diff - crops.csv
  grep -qF -e "$text" report
}

# The start of each "poor fit" line of the report, as in "r1c2:" and "r1c2: dot 5".
named_panels() { grep '^poor fit' report | cut -d ' ' -f 3; }
named_dots() { grep '^poor fit' report | cut -d ' ' -f 3-5; }

# A 4000x3000 photo through a barrel. r2c1's dot 5 is mistyped, and r3c3's dots are far to the left.
bent_photo_with_two_mistakes() {
  wall 2500 1300 3 3 800 400 800 5 5
  dots <<END
r1c1 1,401.681,708.393 2,835.305,704.226 3,1270.256,702.855
r1c1 4,403.350,926.274 5,836.644,921.867 6,1271.143,919.477
r1c1 7,406.352,1143.999 8,838.920,1139.299 9,1272.599,1135.858
r1c2 1,1573.022,703.434 2,2000.000,706.296 3,2417.245,711.370
r1c2 4,1573.552,918.923 5,2000.000,919.622 6,2416.731,921.955
r1c2 7,1574.408,1134.159 8,2000.000,1132.691 9,2415.912,1132.291
r1c3 1,2709.874,716.289 2,3103.362,724.744 3,3479.674,734.943
r1c3 4,2709.018,924.576 5,3102.099,929.435 6,3478.104,935.614
r1c3 7,2707.653,1132.628 8,3100.057,1133.919 9,3475.500,1136.115
r2c1 1,403.738,1307.654 2,835.459,1302.702 3,1268.301,1298.450
r2c1 4,408.988,1523.798 5,929.320,1518.520 6,1270.726,1513.215
r2c1 7,415.454,1738.338 8,844.038,1732.735 9,1273.673,1726.393
r2c2 1,1575.236,1291.550 2,2000.000,1288.500 3,2415.125,1286.111
r2c2 4,1576.632,1505.186 5,2000.000,1500.000 6,2413.803,1494.931
r2c2 7,1578.324,1717.265 8,2000.000,1709.984 9,2412.203,1702.286
r2c3 1,2701.011,1284.810 2,3092.960,1283.503 3,3468.073,1282.801
r2c3 4,2698.816,1491.440 5,3089.636,1486.653 6,3463.765,1482.070
r2c3 7,2696.158,1696.646 8,3085.601,1688.445 9,3458.511,1680.054
r3c1 1,426.455,1890.058 2,853.623,1884.217 3,1281.781,1877.140
r3c1 4,434.881,2100.738 5,859.711,2094.605 6,1285.551,2086.550
r3c1 7,444.409,2308.554 8,866.576,2302.175 9,1289.793,2293.201
r3c2 1,1579.748,1871.545 2,2000.000,1862.761 3,2410.859,1853.176
r3c2 4,1581.933,2079.899 5,2000.000,2069.122 6,2408.799,2057.028
r3c2 7,1584.388,2285.542 8,2000.000,2272.851 9,2406.485,2258.334
r3c3 1,1991.284,2096.061 2,2379.666,2085.409 3,2751.655,2074.281
r3c3 4,1987.870,2297.877 5,2374.461,2283.957 6,2744.843,2269.177
r3c3 7,1984.034,2497.213 8,2368.606,2480.122 9,2737.166,2461.792
END
}
