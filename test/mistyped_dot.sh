#!/bin/sh
# One mistyped dot is named, and spoils no rectangle (rule 6 of NOTES.md).
set -eu
. "$(dirname "$0")/helpers.sh"

# picks_out PANEL,DOT ARGUMENTS... checks that just that dot is named, and that the rectangles are
# as they are with it left blank.
picks_out() {
  typo=$1
  shift
  crop 1 dots.csv --scale 1 "$@"
  test "$(named_dots)" = "${typo%,*}: dot ${typo#*,}"
  test "$(grep -c 'put in line' report)" = 0
  grep -v "^$typo," dots.csv > blank.csv
  "$PROGRAM" crop wall.json blank.csv --scale 1 "$@" 2> /dev/null | diff - crops.csv
}

# In the example, r1c1's dot 1 gets an extra digit.
cp "$example/wall.json" wall.json
sed 's/^r1c1,1,/&9/' "$example/dots.csv" > dots.csv
crop 1 dots.csv
test "$(named_dots)" = "r1c1: dot 1"

# r1c4's dot 1 is 30 too low, through a barrel of 5%.
wall 8080 1480 1 4 1920 1080 1209.6 10 10
dots <<END
r1c1 2,697.616,1313.300 3,1025.782,1315.783 4,363.765,1495.420
r1c1 5,696.431,1496.261 7,361.689,1681.605
r1c2 1,1255.381,1316.394 3,1886.360,1322.539 6,1891.436,1497.985
r1c2 7,1259.465,1678.125 9,1896.617,1675.160
r1c3 3,2685.562,1331.949 5,2406.294,1499.327 7,2114.305,1673.884
r1c3 8,2413.665,1671.913 9,2702.794,1669.767
r1c4 1,2883.720,1364.568 2,3151.999,1338.307 6,3420.369,1501.993
r1c4 8,3172.692,1665.751 9,3431.285,1663.242
END
check 1 'lens bend -5.00% (measured)' dots.csv --scale 1 --photo 4000x3000 <<END
panel,x,y,width,height
r1c1,153,201,1920,1080
r1c2,2103,198,1920,1080
r1c3,4053,198,1920,1080
r1c4,6007,198,1920,1080
END
test "$(named_dots)" = "r1c4: dot 1"

# r1c3's dot 3 is 50 too far right.
wall 6160 1480 1 3 1920 1080 1209.6 10 10
dots <<END
r1c1 2,833.659,1206.874 3,1275.252,1228.389 4,368.430,1433.539
r1c1 6,1265.165,1471.038 8,811.158,1699.302
r1c2 1,1586.301,1238.200 3,2422.630,1279.075 5,2001.287,1496.520
r1c2 7,1567.659,1720.305 9,2408.102,1749.755
r1c3 1,2706.927,1292.970 3,3541.009,1331.291 4,2700.356,1525.861
r1c3 5,3097.928,1542.547 7,2693.757,1759.764
END
check 1 'poor fit' dots.csv --scale 1 <<END
panel,x,y,width,height
r1c1,168,204,1920,1080
r1c2,2126,195,1920,1080
r1c3,4072,195,1920,1080
END
test "$(named_dots)" = "r1c3: dot 3"

# On two panels, r1c1's dot 9 is 30 too low.
wall 4240 1480 1 2 1920 1080 1209.6 10 10
dots <<END
r1c1 1,468.674,1097.830 4,456.962,1464.996 7,444.939,1841.915
r1c1 8,1135.097,1844.098 9,1785.551,1876.156
r1c2 1,2204.894,1158.823 3,3328.514,1198.295 4,2215.108,1499.012
r1c2 7,2225.572,1847.548 9,3374.186,1851.181
END
check 1 'poor fit' dots.csv --scale 1 <<END
panel,x,y,width,height
r1c1,184,200,1920,1080
r1c2,2136,200,1920,1080
END
test "$(named_dots)" = "r1c1: dot 9"

# On four, r1c4's dot 9 is 30 too far right.
wall 8080 1480 1 4 1920 1080 1209.6 10 10
dots <<END
r1c1 4,792.982,1633.901 5,1005.452,1609.865 6,1229.686,1584.500
r1c1 7,796.122,1788.608 8,1009.434,1768.669
r1c2 2,1634.460,1370.738 3,1894.626,1336.301 4,1394.514,1568.318
r1c2 8,1647.881,1711.546 9,1910.508,1687.075
r1c3 1,2087.555,1309.440 2,2375.869,1271.235 5,2386.201,1455.048
r1c3 6,2694.860,1420.177 7,2105.338,1667.577
r1c4 2,3258.926,1154.222 4,2928.605,1393.769 5,3274.235,1354.721
r1c4 7,2942.013,1589.495 9,3692.304,1522.274
END
check 1 'poor fit' dots.csv --scale 1 <<END
panel,x,y,width,height
r1c1,155,197,1920,1080
r1c2,2100,203,1920,1080
r1c3,4048,200,1920,1080
r1c4,6004,200,1920,1080
END
test "$(named_dots)" = "r1c4: dot 9"

# A lone panel's dot 3 is 80 out, with no other panel to hold the camera steady.
wall 901 501 1 1 800 400 800 5 5
dots <<END
r1c1 1,742.731,934.612 2,2022.501,855.645 3,2901.777,796.453
r1c1 4,764.673,1679.600 5,2000.000,1500.000 6,2934.754,1364.100
r1c1 7,785.026,2370.658 8,1978.909,2103.969 9,2890.329,1900.377
END
check 1 'poor fit' dots.csv --scale 1 <<END
panel,x,y,width,height
r1c1,50,50,800,400
END
grep -qxF 'poor fit: r1c1: dot 3 is 80.0 photo px from its fitted place' report

# A slip of 2 pixels is named at a lower tolerance.
wall 1700 900 2 2 800 400 800 5 5
dots <<END
r1c1 1,550.123,640.668 2,1205.499,707.210 3,1819.137,769.514
r1c1 4,528.655,960.740 5,1189.148,1017.132 6,1807.304,1069.909
r1c1 7,506.888,1285.295 8,1172.577,1331.249 9,1795.316,1374.239
r1c2 1,2225.939,810.818 2,2777.241,866.793 3,3296.213,919.485
r1c2 4,2216.955,1104.884 5,2771.932,1152.267 6,3294.169,1196.854
r1c2 7,2207.856,1402.717 8,2766.558,1441.286 9,3292.101,1477.565
r2c1 1,490.730,1526.205 2,1160.281,1564.318 3,1786.425,1599.960
r2c1 4,468.426,1858.755 5,1143.315,1887.912 6,1774.161,1911.296
r2c1 7,445.803,2196.053 8,1126.115,2211.941 9,1761.733,2226.786
r2c2 1,2208.645,1630.054 2,2769.718,1661.806 3,3297.354,1691.665
r2c2 4,2199.392,1934.543 5,2764.273,1957.083 6,3295.284,1978.272
r2c2 7,2190.019,2243.001 8,2758.759,2256.090 9,3293.188,2268.390
END
check 1 'poor fit' dots.csv --scale 1 --tolerance 1 <<END
panel,x,y,width,height
r1c1,43,43,800,400
r1c2,853,43,800,400
r2c1,43,453,800,400
r2c2,857,456,800,400
END
grep -qxF 'poor fit: r2c1: dot 5 is 2.0 photo px from its fitted place' report

# From here on, the dots are read to the nearest pixel.

# r1c1's dot 7 is 50 too far right, through a pincushion of 6%.
wall 8080 1480 1 4 1920 1080 1209.6 10 10
dots <<END
r1c1 1,501,1264 3,1018,1277 5,762,1440 6,1022,1449 7,562,1599
r1c2 2,1478,1290 3,1757,1296 6,1759,1475 8,1484,1641 9,1762,1653
r1c3 1,1961,1299 2,2258,1306 6,2568,1501 7,1966,1661 9,2570,1689
r1c4 5,3137,1522 6,3497,1534 7,2799,1702 8,3137,1718 9,3496,1736
END
picks_out r1c1,7 --photo 4000x3000
grep -Eq '^lens bend (5\.9|6\.0)' report

# r1c3's dot 9 has two digits exchanged: its y should be 1875.
wall 6160 1480 1 3 1920 1080 1209.6 10 10
dots <<END
r1c1 3,1498,1230 4,460,1403 6,1481,1487 7,432,1686 8,969,1718
r1c2 1,1819,1266 2,2242,1310 4,1805,1515 5,2231,1550 7,1790,1768
r1c3 1,2897,1379 4,2892,1605 5,3242,1634 7,2887,1835 9,3568,1785
END
picks_out r1c3,9

# On two panels, r1c2's dot 1 is 30 too high.
wall 4240 1480 1 2 1920 1080 1209.6 10 10
dots <<END
r1c1 1,466,1199 2,1184,1163 3,1863,1129 4,500,1584 5,1204,1538
r1c1 6,1871,1495 7,532,1955 8,1223,1900 9,1878,1848
r1c2 1,2323,1076 3,3534,1045 6,3514,1388 8,2923,1766 9,3495,1720
END
picks_out r1c2,1

# On four, r1c4's dot 3 is 30 too far left.
wall 8080 1480 1 4 1920 1080 1209.6 10 10
dots <<END
r1c1 1,303,1168 2,590,1187 4,307,1353 7,311,1537 8,596,1562
r1c2 1,1101,1222 2,1414,1243 3,1738,1265 4,1103,1415 9,1735,1661
r1c3 2,2317,1306 4,1972,1484 6,2666,1538 7,1969,1684 8,2309,1714
r1c4 1,2930,1346 2,3307,1371 3,3667,1397 4,2924,1556 7,2917,1765
END
picks_out r1c4,3
