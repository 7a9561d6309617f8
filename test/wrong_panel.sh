#!/bin/sh
# A panel whose dots are wrong together is named and set aside (rule 6 of NOTES.md).
set -eu
. "$(dirname "$0")/helpers.sh"

# With 1000 added to every x of one of the example's panels, only that one is named, and the seams
# between the others move by about a quarter of a pixel. Its rectangle is put in line with theirs.
cp "$example/wall.json" wall.json
awk -F , -v OFS=, '$1 == "r2c2" { $3 += 1000 } 1' "$example/dots.csv" > dots.csv
crop 1 dots.csv
test "$(named_panels)" = "r2c2:"
awk '/^r1c1|^r1c2|^r2c1/ { print $1, $3, $4 }' report > offsets
diff - offsets <<END
r1c1 0.00 -2.04
r1c2 2.98 0.00
r2c1 -0.02 1.82
END
diff - crops.csv <<END
panel,x,y,width,height
r1c1,3,0,1912,1075
r1c2,1924,2,1912,1075
r2c1,3,1085,1912,1075
r2c2,1924,1085,1912,1075
END

# With 1000 taken off every x of r2c1, the other three stay within 3 pixels of their usual size and
# place.
crop 0 "$example/dots.csv" -o usual.csv
awk -F , -v OFS=, '$1 == "r2c1" { $3 -= 1000 } 1' "$example/dots.csv" > dots.csv
crop 1 dots.csv
test "$(named_panels)" = "r2c1:"
paste -d , usual.csv crops.csv | awk -F , 'NR > 1 && $1 != "r2c1" {
  for (field = 2; field <= 5; field++) if (($field - $(field + 5)) ^ 2 > 9) exit 1
}'

# With no panel to count in its column, a panel that's set aside gets the whole wall's median.
wall 1700 500 1 2 800 400 800 5 5
dots <<END
r1c1 1,200.000,150.000 2,500.000,150.000 3,800.000,150.000
r1c1 4,200.000,300.000 5,500.000,300.000 6,800.000,300.000
r1c1 7,200.000,450.000 8,500.000,450.000 9,800.000,450.000
r1c2 1,990.000,350.000 2,1290.000,350.000 3,1590.000,350.000
r1c2 4,990.000,500.000 5,1290.000,500.000 6,1590.000,500.000
r1c2 7,990.000,650.000 8,1290.000,650.000 9,1590.000,650.000
END
check 1 'r1c2:' dots.csv --scale 1 <<END
panel,x,y,width,height
r1c1,45,50,800,400
r1c2,855,50,800,400
END

# r1c4 shows its pattern 5% too narrow, and the lens is perfect. That mustn't pass for a bend.
wall 8080 1480 1 4 1920 1080 1209.6 10 10
dots <<END
r1c1 1,532.381,1244.872 2,849.747,1266.468 3,1152.924,1287.098
r1c1 4,523.387,1417.564 5,842.220,1435.281 6,1146.742,1452.202
r1c1 7,514.321,1591.664 8,834.633,1605.439 9,1140.511,1618.593
r1c2 1,1359.487,1301.555 2,1640.540,1320.671 3,1909.744,1338.981
r1c2 4,1354.190,1464.134 5,1636.407,1479.807 6,1906.683,1494.817
r1c2 7,1348.852,1627.959 8,1632.244,1640.137 9,1903.600,1651.798
r1c3 1,2093.912,1352.642 2,2344.535,1369.665 3,2585.163,1386.010
r1c3 4,2091.560,1506.228 5,2343.116,1520.175 6,2584.604,1533.564
r1c3 7,2089.191,1660.924 8,2341.687,1671.751 9,2584.042,1682.143
r1c4 1,2762.208,1396.962 2,2975.601,1411.476 3,3181.317,1425.468
r1c4 4,2762.262,1542.334 5,2976.367,1554.225 6,3182.744,1565.686
r1c4 7,2762.315,1688.699 8,2977.138,1697.931 9,3184.181,1706.828
END
check 1 'lens bend 0.00% (measured)' dots.csv --scale 1 --photo 4000x3000 <<END
panel,x,y,width,height
r1c1,153,198,1920,1080
r1c2,2103,199,1920,1080
r1c3,4054,202,1920,1080
r1c4,6007,199,1920,1080
END
test "$(named_panels)" = "r1c4:"
grep -q 'put in line' report

# r1c4 is 5% too narrow on a wall that hangs true, and the dots are read to the nearest pixel.
wall 8080 1480 1 4 1920 1080 1209.6 10 10
dots <<END
r1c1 1,449,1304 2,820,1303 3,1173,1303 4,449,1500 5,822,1495
r1c1 6,1177,1490 7,449,1699 8,824,1689 9,1181,1679
r1c2 1,1414,1303 2,1740,1302 3,2051,1302 4,1419,1487 5,1747,1482
r1c2 6,2059,1478 7,1425,1673 8,1754,1664 9,2068,1656
r1c3 1,2264,1302 2,2552,1302 3,2828,1302 4,2273,1475 5,2563,1471
r1c3 6,2840,1467 7,2283,1650 8,2574,1642 9,2852,1634
r1c4 1,3031,1301 2,3275,1301 3,3509,1301 4,3043,1464 5,3288,1461
r1c4 6,3524,1458 7,3056,1629 8,3302,1622 9,3538,1616
END
crop 1 dots.csv --scale 1 --photo 4000x3000
test "$(named_panels)" = "r1c4:"
grep -q 'put in line' report
grep -Eq '^lens bend -?0\.0' report
awk -F , 'NR > 2 && ($2 - x - 1952) ^ 2 > 4 { exit 1 } { x = $2 }' crops.csv
