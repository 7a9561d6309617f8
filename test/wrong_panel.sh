#!/bin/sh
# A panel whose dots are wrong together is named and set aside (rule 6 of NOTES.md).
set -eu
. "$(dirname "$0")/helpers.sh"

# With 1000 added to every x of one of the example's panels, only that one is named, and the seams
# between the others move by about a quarter of a pixel. Its rectangle is put in line with theirs.
cp "$example/wall.json" wall.json
awk -F , -v OFS=, '$1 == "r2c2" { $3 += 1000 } 1' "$example/dots.csv" > dots.csv
crop 1 dots.csv
test "$(named_panels)" = "r2c2:"
awk '/^r1c1|^r1c2|^r2c1/ { print $1, $3, $4 }' report > offsets
diff - offsets <<END
r1c1 0.00 -2.04
r1c2 2.98 0.00
r2c1 -0.02 1.82
END
diff - crops.csv <<END
panel,x,y,width,height
r1c1,3,0,1912,1075
r1c2,1924,2,1912,1075
r2c1,3,1085,1912,1075
r2c2,1924,1085,1912,1075
END

# With 1000 taken off every x of r2c1, the other three stay within 3 pixels of their usual size and
# place.
crop 0 "$example/dots.csv" -o usual.csv
awk -F , -v OFS=, '$1 == "r2c1" { $3 -= 1000 } 1' "$example/dots.csv" > dots.csv
crop 1 dots.csv
test "$(named_panels)" = "r2c1:"
paste -d , usual.csv crops.csv | awk -F , 'NR > 1 && $1 != "r2c1" {
  for (field = 2; field <= 5; field++) if (($field - $(field + 5)) ^ 2 > 9) exit 1
}'

# With no panel to count in its column, a panel that's set aside gets the whole wall's median.
wall 1700 500 1 2 800 400 800 5 5
dots <<END
r1c1 1,200.000,150.000 2,500.000,150.000 3,800.000,150.000
r1c1 4,200.000,300.000 5,500.000,300.000 6,800.000,300.000
r1c1 7,200.000,450.000 8,500.000,450.000 9,800.000,450.000
r1c2 1,990.000,350.000 2,1290.000,350.000 3,1590.000,350.000
r1c2 4,990.000,500.000 5,1290.000,500.000 6,1590.000,500.000
r1c2 7,990.000,650.000 8,1290.000,650.000 9,1590.000,650.000
END
check 1 'r1c2:' dots.csv --scale 1 <<END
panel,x,y,width,height
r1c1,45,50,800,400
r1c2,855,50,800,400
END

# r1c4 shows its pattern 5% too narrow, and the lens is perfect. That mustn't pass for a bend.
wall 8080 1480 1 4 1920 1080 1209.6 10 10
dots <<END
r1c1 1,532.381,1244.872 2,849.747,1266.468 3,1152.924,1287.098
r1c1 4,523.387,1417.564 5,842.220,1435.281 6,1146.742,1452.202
r1c1 7,514.321,1591.664 8,834.633,1605.439 9,1140.511,1618.593
r1c2 1,1359.487,1301.555 2,1640.540,1320.671 3,1909.744,1338.981
r1c2 4,1354.190,1464.134 5,1636.407,1479.807 6,1906.683,1494.817
r1c2 7,1348.852,1627.959 8,1632.244,1640.137 9,1903.600,1651.798
r1c3 1,2093.912,1352.642 2,2344.535,1369.665 3,2585.163,1386.010
r1c3 4,2091.560,1506.228 5,2343.116,1520.175 6,2584.604,1533.564
r1c3 7,2089.191,1660.924 8,2341.687,1671.751 9,2584.042,1682.143
r1c4 1,2762.208,1396.962 2,2975.601,1411.476 3,3181.317,1425.468
r1c4 4,2762.262,1542.334 5,2976.367,1554.225 6,3182.744,1565.686
r1c4 7,2762.315,1688.699 8,2977.138,1697.931 9,3184.181,1706.828
END
check 1 'lens bend 0.00% (measured)' dots.csv --scale 1 --photo 4000x3000 <<END
panel,x,y,width,height
r1c1,153,198,1920,1080
r1c2,2103,199,1920,1080
r1c3,4054,202,1920,1080
r1c4,6007,199,1920,1080
END
test "$(named_panels)" = "r1c4:"
grep -q 'put in line' report

# r1c4 is 5% too narrow on a wall that hangs true, and the dots are read to the nearest pixel.
wall 8080 1480 1 4 1920 1080 1209.6 10 10
dots <<END
r1c1 1,449,1304 2,820,1303 3,1173,1303 4,449,1500 5,822,1495
r1c1 6,1177,1490 7,449,1699 8,824,1689 9,1181,1679
r1c2 1,1414,1303 2,1740,1302 3,2051,1302 4,1419,1487 5,1747,1482
r1c2 6,2059,1478 7,1425,1673 8,1754,1664 9,2068,1656
r1c3 1,2264,1302 2,2552,1302 3,2828,1302 4,2273,1475 5,2563,1471
r1c3 6,2840,1467 7,2283,1650 8,2574,1642 9,2852,1634
r1c4 1,3031,1301 2,3275,1301 3,3509,1301 4,3043,1464 5,3288,1461
r1c4 6,3524,1458 7,3056,1629 8,3302,1622 9,3538,1616
END
crop 1 dots.csv --scale 1 --photo 4000x3000
test "$(named_panels)" = "r1c4:"
grep -q 'put in line' report
grep -Eq '^lens bend -?0\.0' report
awk -F , 'NR > 2 && ($2 - x - 1952) ^ 2 > 4 { exit 1 } { x = $2 }' crops.csv

# The last column was read from a second photo, so its panels agree with each other.
wall 2500 1300 3 3 800 400 800 5 5
dots <<END
r1c1 1,363.645,646.186 2,845.685,666.446 3,1298.799,685.490
r1c1 4,366.198,884.550 5,846.261,897.385 6,1297.624,909.454
r1c1 7,368.731,1120.983 8,846.831,1126.512 9,1296.459,1131.711
r1c2 1,1604.316,701.266 2,2013.643,718.386 3,2400.254,734.556
r1c2 4,1602.023,920.506 5,2009.926,931.329 6,2395.273,941.554
r1c2 7,1599.746,1138.110 8,2006.236,1142.728 9,2390.327,1147.093
r1c3 1,2725.637,722.910 2,3170.449,722.566 3,3636.146,722.206
r1c3 4,2719.143,940.959 5,3162.089,945.598 6,3625.749,950.455
r1c3 7,2712.697,1157.367 8,3153.793,1166.915 9,3615.435,1176.906
r2c1 1,375.458,1290.036 2,851.859,1290.375 3,1299.975,1290.695
r2c1 4,377.935,1523.129 5,852.404,1516.364 6,1298.809,1509.998
r2c1 7,380.392,1754.356 8,852.945,1740.597 9,1297.651,1727.649
r2c2 1,1598.148,1290.907 2,2003.645,1291.196 3,2386.853,1291.469
r2c2 4,1595.900,1505.762 5,2000.000,1500.000 6,2381.965,1494.554
r2c2 7,1593.669,1719.031 8,1996.381,1707.305 9,2377.112,1696.220
r2c3 1,2708.001,1315.035 2,3147.749,1328.134 3,3607.922,1341.841
r2c3 4,2701.639,1528.644 5,3139.563,1546.523 6,3597.747,1565.228
r2c3 7,2695.324,1740.663 8,3131.439,1763.249 9,3587.651,1786.875
r3c1 1,385.388,1919.567 2,856.377,1900.849 3,1299.692,1883.231
r3c1 4,387.799,2147.589 5,856.898,2122.068 6,1298.539,2098.041
r3c1 7,390.190,2373.804 8,857.416,2341.587 9,1297.395,2311.249
r3c2 1,1592.044,1874.429 2,1993.744,1858.386 3,2373.575,1843.217
r3c2 4,1589.841,2084.989 5,1990.170,2063.132 6,2368.780,2042.461
r3c2 7,1587.654,2294.010 8,1986.622,2266.423 9,2364.018,2240.327
r3c3 1,2690.723,1895.143 2,3125.520,1921.135 3,3580.298,1948.322
r3c3 4,2684.489,2104.446 5,3117.502,2135.024 6,3570.337,2167.001
r3c3 7,2678.301,2312.207 8,3109.545,2347.300 9,3560.453,2383.994
END
check 1 'poor fit: r3c3:' dots.csv --scale 1 <<END
panel,x,y,width,height
r1c1,38,41,800,400
r1c2,851,43,800,400
r1c3,1661,41,800,400
r2c1,41,449,800,400
r2c2,851,449,800,400
r2c3,1661,449,800,400
r3c1,43,857,800,400
r3c2,851,859,800,400
r3c3,1661,857,800,400
END
test "$(named_panels | tr '\n' ' ')" = "r1c3: r2c3: r3c3: "
