#!/bin/sh
# Runs the owner's and the reviews' cases for a single row of panels through the built program.
set -eu
. "$(dirname "$0")/helpers.sh"

# picks_out PANEL,DOT ARGUMENTS... checks that just that dot is named, and that the rectangles are
# as they are with it left blank.
picks_out() {
  typo=$1
  shift
  crop 1 dots.csv --scale 1 "$@"
  test "$(named_dots)" = "${typo%,*}: dot ${typo#*,}"
  test "$(grep -c 'put in line' report)" = 0
  grep -v "^$typo," dots.csv > blank.csv
  "$PROGRAM" crop wall.json blank.csv --scale 1 "$@" 2> /dev/null | diff - crops.csv
}

# A spreadsheet's empty rows.
wall 4240 1480 1 2 1920 1080 1209.6 10 10
cat > dots.csv <<END
panel,dot,x,y
r1c1,1,438.916,1170.133
r1c1,3,1769.376,1146.905
r1c1,5,1129.736,1525.900
r1c1,7,467.828,1918.090
r1c1,9,1784.063,1862.874
,,,
r1c2,1,2218.147,1137.311
r1c2,3,3401.354,1116.726
r1c2,5,2824.293,1473.762
r1c2,7,2228.300,1842.513
r1c2,9,3400.188,1793.422
,,,
,,,
END
check 0 'scale 1:' dots.csv --scale 1 <<END
panel,x,y,width,height
r1c1,182,201,1920,1080
r1c2,2138,199,1920,1080
END

# A sound row of 32 bar-shaped panels, from 30 degrees to the side, with and without --photo.
wall 63000 800 1 32 1920 360 1920 16 16
awk 'BEGIN {
  for (column = 0; column < 32; column++) for (dot = 0; dot < 9; dot++) {
    x = (column - 15.5) * 1952 + (dot % 3 - 1) * 720
    y = (int(dot / 3) - 1) * 135
    zoom = 6000 / (37500 + x / 2)
    printf "r1c%d %d,%.6f,%.6f\n", column + 1, dot + 1,
      8000 + x * sqrt(0.75) * zoom, 4000 + y * zoom
  }
}' | dots
awk 'BEGIN {
  print "panel,x,y,width,height"
  for (column = 0; column < 32; column++) {
    printf "r1c%d,%d,220,1920,360\n", column + 1, 284 + 1952 * column
  }
}' > even.csv
check 0 'scale 1:' dots.csv --scale 1 < even.csv
test "$(awk '/^r1c/ { print $3, $4 }' report | sort -u)" = "0.00 0.00"
check 0 'lens bend 0.00% (measured)' dots.csv --scale 1 --photo 12000x8000 < even.csv

# r1c4's dot 1 is 30 too low, through a barrel of 5%.
wall 8080 1480 1 4 1920 1080 1209.6 10 10
dots <<END
r1c1 2,697.616,1313.300 3,1025.782,1315.783 4,363.765,1495.420
r1c1 5,696.431,1496.261 7,361.689,1681.605
r1c2 1,1255.381,1316.394 3,1886.360,1322.539 6,1891.436,1497.985
r1c2 7,1259.465,1678.125 9,1896.617,1675.160
r1c3 3,2685.562,1331.949 5,2406.294,1499.327 7,2114.305,1673.884
r1c3 8,2413.665,1671.913 9,2702.794,1669.767
r1c4 1,2883.720,1364.568 2,3151.999,1338.307 6,3420.369,1501.993
r1c4 8,3172.692,1665.751 9,3431.285,1663.242
END
check 1 'lens bend -5.00% (measured)' dots.csv --scale 1 --photo 4000x3000 <<END
panel,x,y,width,height
r1c1,153,201,1920,1080
r1c2,2103,198,1920,1080
r1c3,4053,198,1920,1080
r1c4,6007,198,1920,1080
END
test "$(named_dots)" = "r1c4: dot 1"

# r1c3's dot 3 is 50 too far right.
wall 6160 1480 1 3 1920 1080 1209.6 10 10
dots <<END
r1c1 2,833.659,1206.874 3,1275.252,1228.389 4,368.430,1433.539
r1c1 6,1265.165,1471.038 8,811.158,1699.302
r1c2 1,1586.301,1238.200 3,2422.630,1279.075 5,2001.287,1496.520
r1c2 7,1567.659,1720.305 9,2408.102,1749.755
r1c3 1,2706.927,1292.970 3,3541.009,1331.291 4,2700.356,1525.861
r1c3 5,3097.928,1542.547 7,2693.757,1759.764
END
check 1 'poor fit' dots.csv --scale 1 <<END
panel,x,y,width,height
r1c1,168,204,1920,1080
r1c2,2126,195,1920,1080
r1c3,4072,195,1920,1080
END
test "$(named_dots)" = "r1c3: dot 3"

# The same two faults, with dots that were read to the nearest pixel.
wall 8080 1480 1 4 1920 1080 1209.6 10 10
dots <<END
r1c1 1,501,1264 3,1018,1277 5,762,1440 6,1022,1449 7,562,1599
r1c2 2,1478,1290 3,1757,1296 6,1759,1475 8,1484,1641 9,1762,1653
r1c3 1,1961,1299 2,2258,1306 6,2568,1501 7,1966,1661 9,2570,1689
r1c4 5,3137,1522 6,3497,1534 7,2799,1702 8,3137,1718 9,3496,1736
END
picks_out r1c1,7 --photo 4000x3000
grep -Eq '^lens bend (5\.9|6\.0)' report

wall 6160 1480 1 3 1920 1080 1209.6 10 10
dots <<END
r1c1 3,1498,1230 4,460,1403 6,1481,1487 7,432,1686 8,969,1718
r1c2 1,1819,1266 2,2242,1310 4,1805,1515 5,2231,1550 7,1790,1768
r1c3 1,2897,1379 4,2892,1605 5,3242,1634 7,2887,1835 9,3568,1785
END
picks_out r1c3,9

# On two panels, r1c1's dot 9 is 30 too low.
wall 4240 1480 1 2 1920 1080 1209.6 10 10
dots <<END
r1c1 1,468.674,1097.830 4,456.962,1464.996 7,444.939,1841.915
r1c1 8,1135.097,1844.098 9,1785.551,1876.156
r1c2 1,2204.894,1158.823 3,3328.514,1198.295 4,2215.108,1499.012
r1c2 7,2225.572,1847.548 9,3374.186,1851.181
END
check 1 'poor fit' dots.csv --scale 1 <<END
panel,x,y,width,height
r1c1,184,200,1920,1080
r1c2,2136,200,1920,1080
END
test "$(named_dots)" = "r1c1: dot 9"

# On four, r1c4's dot 9 is 30 too far right.
wall 8080 1480 1 4 1920 1080 1209.6 10 10
dots <<END
r1c1 4,792.982,1633.901 5,1005.452,1609.865 6,1229.686,1584.500
r1c1 7,796.122,1788.608 8,1009.434,1768.669
r1c2 2,1634.460,1370.738 3,1894.626,1336.301 4,1394.514,1568.318
r1c2 8,1647.881,1711.546 9,1910.508,1687.075
r1c3 1,2087.555,1309.440 2,2375.869,1271.235 5,2386.201,1455.048
r1c3 6,2694.860,1420.177 7,2105.338,1667.577
r1c4 2,3258.926,1154.222 4,2928.605,1393.769 5,3274.235,1354.721
r1c4 7,2942.013,1589.495 9,3692.304,1522.274
END
check 1 'poor fit' dots.csv --scale 1 <<END
panel,x,y,width,height
r1c1,155,197,1920,1080
r1c2,2100,203,1920,1080
r1c3,4048,200,1920,1080
r1c4,6004,200,1920,1080
END
test "$(named_dots)" = "r1c4: dot 9"

# The same fault, with dots that were read to the nearest pixel.
wall 4240 1480 1 2 1920 1080 1209.6 10 10
dots <<END
r1c1 1,466,1199 2,1184,1163 3,1863,1129 4,500,1584 5,1204,1538
r1c1 6,1871,1495 7,532,1955 8,1223,1900 9,1878,1848
r1c2 1,2323,1076 3,3534,1045 6,3514,1388 8,2923,1766 9,3495,1720
END
picks_out r1c2,1

wall 8080 1480 1 4 1920 1080 1209.6 10 10
dots <<END
r1c1 1,303,1168 2,590,1187 4,307,1353 7,311,1537 8,596,1562
r1c2 1,1101,1222 2,1414,1243 3,1738,1265 4,1103,1415 9,1735,1661
r1c3 2,2317,1306 4,1972,1484 6,2666,1538 7,1969,1684 8,2309,1714
r1c4 1,2930,1346 2,3307,1371 3,3667,1397 4,2924,1556 7,2917,1765
END
picks_out r1c4,3

# r1c4 shows its pattern 5% too narrow, and the lens is perfect.
wall 8080 1480 1 4 1920 1080 1209.6 10 10
dots <<END
r1c1 1,532.381,1244.872 2,849.747,1266.468 3,1152.924,1287.098
r1c1 4,523.387,1417.564 5,842.220,1435.281 6,1146.742,1452.202
r1c1 7,514.321,1591.664 8,834.633,1605.439 9,1140.511,1618.593
r1c2 1,1359.487,1301.555 2,1640.540,1320.671 3,1909.744,1338.981
r1c2 4,1354.190,1464.134 5,1636.407,1479.807 6,1906.683,1494.817
r1c2 7,1348.852,1627.959 8,1632.244,1640.137 9,1903.600,1651.798
r1c3 1,2093.912,1352.642 2,2344.535,1369.665 3,2585.163,1386.010
r1c3 4,2091.560,1506.228 5,2343.116,1520.175 6,2584.604,1533.564
r1c3 7,2089.191,1660.924 8,2341.687,1671.751 9,2584.042,1682.143
r1c4 1,2762.208,1396.962 2,2975.601,1411.476 3,3181.317,1425.468
r1c4 4,2762.262,1542.334 5,2976.367,1554.225 6,3182.744,1565.686
r1c4 7,2762.315,1688.699 8,2977.138,1697.931 9,3184.181,1706.828
END
check 1 'lens bend 0.00% (measured)' dots.csv --scale 1 --photo 4000x3000 <<END
panel,x,y,width,height
r1c1,153,198,1920,1080
r1c2,2103,199,1920,1080
r1c3,4054,202,1920,1080
r1c4,6007,199,1920,1080
END
test "$(named_panels)" = "r1c4:"
grep -q 'put in line' report

# The same wall with no wrong panel, through a real bend.
wall 8080 1480 1 4 1920 1080 1209.6 10 10
dots <<END
r1c1 1,548.012,1247.589 2,857.354,1268.012 3,1156.026,1287.878
r1c1 4,538.889,1418.429 5,849.693,1435.698 6,1149.733,1452.370
r1c1 7,530.121,1590.689 8,842.291,1604.746 9,1143.617,1618.164
r1c2 1,1360.869,1301.983 2,1640.818,1320.810 3,1909.759,1339.007
r1c2 4,1355.487,1464.206 5,1636.639,1479.820 6,1906.687,1494.818
r1c2 7,1350.229,1627.688 8,1632.517,1640.033 9,1903.615,1651.774
r1c3 1,2093.898,1352.664 2,2344.311,1369.750 3,2584.165,1386.204
r1c3 4,2091.556,1506.227 5,2342.921,1520.164 6,2583.642,1533.509
r1c3 7,2089.177,1660.898 8,2341.447,1671.630 9,2582.993,1681.816
r1c4 1,2748.686,1396.470 2,2971.107,1411.884 3,3183.779,1426.696
r1c4 4,2748.733,1541.583 5,2971.886,1553.976 6,3185.216,1565.824
r1c4 7,2748.626,1687.663 8,2972.476,1696.987 9,3186.436,1705.824
END
check 0 'lens bend -3.00% (measured)' dots.csv --scale 1 --photo 4000x3000 <<END
panel,x,y,width,height
r1c1,153,198,1920,1080
r1c2,2103,199,1920,1080
r1c3,4054,202,1920,1080
r1c4,6007,199,1920,1080
END

# The narrow panel again, with dots that were read to the nearest pixel. The wall hangs true.
wall 8080 1480 1 4 1920 1080 1209.6 10 10
dots <<END
r1c1 1,449,1304 2,820,1303 3,1173,1303 4,449,1500 5,822,1495
r1c1 6,1177,1490 7,449,1699 8,824,1689 9,1181,1679
r1c2 1,1414,1303 2,1740,1302 3,2051,1302 4,1419,1487 5,1747,1482
r1c2 6,2059,1478 7,1425,1673 8,1754,1664 9,2068,1656
r1c3 1,2264,1302 2,2552,1302 3,2828,1302 4,2273,1475 5,2563,1471
r1c3 6,2840,1467 7,2283,1650 8,2574,1642 9,2852,1634
r1c4 1,3031,1301 2,3275,1301 3,3509,1301 4,3043,1464 5,3288,1461
r1c4 6,3524,1458 7,3056,1629 8,3302,1622 9,3538,1616
END
crop 1 dots.csv --scale 1 --photo 4000x3000
test "$(named_panels)" = "r1c4:"
grep -q 'put in line' report
grep -Eq '^lens bend -?0\.0' report
awk -F , 'NR > 2 && ($2 - x - 1952) ^ 2 > 4 { exit 1 } { x = $2 }' crops.csv
