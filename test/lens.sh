#!/bin/sh
# Measuring a lens's bend, and correcting for it.
set -eu
. "$(dirname "$0")/helpers.sh"

# A barrel, seen from one side.
wall 3840 2160 3 3 1920 1080 1209.6 2.3 1.2
dots <<END
r1c1 1,472.151,554.334 2,907.409,583.788 3,1331.679,613.542
r1c1 4,458.266,790.177 5,896.460,816.567 6,1323.507,843.056
r1c1 7,444.793,1029.202 8,885.779,1052.419 9,1315.475,1075.532
r1c2 1,1611.034,633.679 2,2014.601,663.523 3,2404.854,693.224
r1c2 4,1604.640,860.897 5,2010.696,887.221 6,2403.259,913.292
r1c2 7,1598.306,1091.001 8,2006.743,1113.693 9,2401.517,1136.021
r1c3 1,2662.578,711.954 2,3029.521,742.503 3,3382.324,772.595
r1c3 4,2661.713,929.433 5,3030.690,956.240 6,3385.348,982.538
r1c3 7,2660.632,1149.512 8,3031.559,1172.464 9,3387.995,1194.859
r2c1 1,435.877,1193.539 2,878.676,1214.542 3,1310.098,1235.300
r2c1 4,423.163,1437.417 5,868.494,1455.092 6,1302.332,1472.310
r2c1 7,410.944,1683.865 8,858.640,1698.135 9,1294.743,1711.733
r2c2 1,1594.036,1249.115 2,2004.027,1269.276 3,2400.246,1288.996
r2c2 4,1587.825,1483.641 5,2000.000,1500.000 6,2398.253,1515.806
r2c2 7,1581.698,1720.522 8,1995.933,1732.991 9,2396.106,1744.793
r2c3 1,2659.436,1302.023 2,3031.657,1320.909 3,3389.255,1339.254
r2c3 4,2658.726,1526.144 5,3032.719,1540.987 6,3391.933,1555.244
r2c3 7,2657.793,1752.381 8,3033.463,1763.091 9,3394.205,1773.168
r3c1 1,401.833,1857.073 2,851.567,1868.183 3,1289.617,1878.486
r3c1 4,390.962,2107.544 5,842.748,2115.141 6,1282.783,2121.701
r3c1 7,380.684,2359.838 8,834.327,2363.889 9,1276.173,2366.663
r3c2 1,1577.584,1882.925 2,1993.145,1892.702 3,2394.558,1901.734
r3c2 4,1571.625,2123.250 5,1989.020,2129.016 6,2392.151,2133.916
r3c2 7,1565.780,2365.294 8,1984.867,2366.993 9,2389.586,2367.701
r3c3 1,2660.221,1909.179 2,3036.861,1916.992 3,3398.476,1924.141
r3c3 4,2658.913,2138.499 5,3037.057,2142.046 6,3400.043,2144.881
r3c3 7,2657.367,2369.378 8,3036.906,2368.592 9,3401.165,2367.046
END
check 0 '-2.00%' dots.csv --photo 4000x3000 <<END
panel,x,y,width,height
r1c1,3,0,1274,716
r1c2,1281,0,1274,716
r1c3,2561,0,1274,716
r2c1,3,720,1274,716
r2c2,1281,720,1274,716
r2c3,2559,720,1274,716
r3c1,3,1444,1274,716
r3c2,1281,1440,1274,716
r3c3,2563,1442,1274,716
END

# With the photo's width and height swapped, some of those dots are outside it.
check 2 'r1c3' dots.csv --photo 3000x4000 < /dev/null

# A pincushion, with the wall mirrored and low in the photo.
wall 2500 900 2 3 800 400 800 5 5
dots <<END
r1c1 1,529.437,3189.869 2,786.057,3193.413 3,1051.866,3197.913
r1c1 4,541.272,3048.784 5,796.261,3049.770 6,1060.325,3051.510
r1c1 7,552.763,2909.840 8,806.184,2908.343 9,1068.573,2907.405
r1c2 1,1243.977,3201.699 2,1528.015,3208.125 3,1824.655,3215.893
r1c2 4,1251.136,3053.229 5,1533.189,3056.488 6,1827.669,3060.807
r1c2 7,1258.140,2907.121 8,1538.295,2907.312 9,1830.713,2908.291
r1c3 1,2044.873,3224.476 2,2367.280,3235.040 3,2707.706,3247.516
r1c3 4,2046.220,3066.699 5,2366.087,3073.232 6,2703.687,3081.271
r1c3 7,2047.676,2911.580 8,2365.125,2914.216 9,2700.043,2917.969
r2c1 1,559.406,2806.142 2,811.716,2801.356 3,1072.878,2796.933
r2c1 4,569.695,2670.698 5,820.518,2663.567 6,1080.098,2656.616
r2c1 7,579.686,2537.084 8,829.079,2527.663 9,1087.142,2518.247
r2c2 1,1263.181,2801.393 2,1541.998,2799.392 3,1832.965,2797.985
r2c2 4,1269.934,2659.045 5,1546.995,2654.125 6,1836.062,2649.545
r2c2 7,1276.552,2518.685 8,1551.936,2510.921 9,1839.192,2503.252
r2c3 1,2044.729,2797.397 2,2360.235,2797.192 3,2692.992,2797.823
r2c3 4,2046.396,2646.566 5,2359.690,2642.672 6,2689.999,2639.253
r2c3 7,2048.164,2497.946 8,2359.355,2490.466 9,2687.341,2483.113
END
check 0 '3.25%' dots.csv --photo 3000x4000 --scale 1 <<END
panel,x,y,width,height
r1c1,39,43,800,400
r1c2,849,43,800,400
r1c3,1663,41,800,400
r2c1,36,458,800,400
r2c2,849,453,800,400
r2c3,1659,453,800,400
END

# A mistyped dot and a wrong panel have no say in the bend.
bent_photo_with_two_mistakes
check 1 'r3c3:' dots.csv --photo 4000x3000 --scale 1 <<END
panel,x,y,width,height
r1c1,39,40,800,400
r1c2,849,40,800,400
r1c3,1665,40,800,400
r2c1,35,453,800,400
r2c2,849,450,800,400
r2c3,1661,450,800,400
r3c1,39,860,800,400
r3c2,849,860,800,400
r3c3,1661,860,800,400
END

# Eight dots are enough for a bend that's given.
wall 1700 500 1 2 800 400 800 5 5
dots <<END
r1c1 1,465.827,1160.238 3,1782.393,1175.866 7,468.054,1820.994 9,1773.108,1819.033
r1c2 1,2239.893,1187.498 3,3413.610,1210.766 7,2226.837,1820.632 9,3392.122,1809.322
END
check 0 '-4.50%' dots.csv --photo 4000x3000 --bend -4.5 --scale 1 <<END
panel,x,y,width,height
r1c1,41,49,800,400
r1c2,858,51,800,400
END

# They're too few to measure one.
check 2 '--bend' dots.csv --photo 4000x3000 --scale 1 < /dev/null

# This bend is too strong.
wall 1700 900 2 2 800 400 800 5 5
dots <<END
r1c1 1,523.916,761.666 2,1132.743,741.925 3,1774.321,736.159
r1c1 4,515.925,1074.201 5,1128.579,1061.822 6,1773.308,1057.367
r1c1 7,514.766,1390.648 8,1128.208,1385.311 9,1773.245,1381.972
r1c2 1,2223.993,739.813 2,2843.244,755.193 3,3410.366,781.622
r1c2 4,2224.984,1058.642 5,2847.056,1066.317 6,3417.198,1080.411
r1c2 7,2225.045,1380.801 8,2847.396,1380.760 9,3418.172,1382.598
r2c1 1,518.143,1622.674 2,1130.282,1622.381 3,1773.788,1619.817
r2c1 4,528.353,1935.710 5,1136.224,1942.243 6,1775.309,1940.783
r2c1 7,544.856,2241.186 8,1145.663,2254.606 9,1777.708,2254.413
r2c2 1,2224.515,1616.862 2,2845.496,1611.230 3,3415.259,1604.200
r2c2 4,2223.028,1935.478 5,2840.050,1922.403 6,3406.465,1903.532
r2c2 7,2220.682,2246.930 8,2831.395,2226.728 9,3392.254,2196.403
END
check 2 '-12.00%' dots.csv --photo 4000x3000 --scale 1 < /dev/null

# A real bend on a row of four isn't blamed on a panel at its end.
wall 8080 1480 1 4 1920 1080 1209.6 10 10
dots <<END
r1c1 1,548.012,1247.589 2,857.354,1268.012 3,1156.026,1287.878
r1c1 4,538.889,1418.429 5,849.693,1435.698 6,1149.733,1452.370
r1c1 7,530.121,1590.689 8,842.291,1604.746 9,1143.617,1618.164
r1c2 1,1360.869,1301.983 2,1640.818,1320.810 3,1909.759,1339.007
r1c2 4,1355.487,1464.206 5,1636.639,1479.820 6,1906.687,1494.818
r1c2 7,1350.229,1627.688 8,1632.517,1640.033 9,1903.615,1651.774
r1c3 1,2093.898,1352.664 2,2344.311,1369.750 3,2584.165,1386.204
r1c3 4,2091.556,1506.227 5,2342.921,1520.164 6,2583.642,1533.509
r1c3 7,2089.177,1660.898 8,2341.447,1671.630 9,2582.993,1681.816
r1c4 1,2748.686,1396.470 2,2971.107,1411.884 3,3183.779,1426.696
r1c4 4,2748.733,1541.583 5,2971.886,1553.976 6,3185.216,1565.824
r1c4 7,2748.626,1687.663 8,2972.476,1696.987 9,3186.436,1705.824
END
check 0 'lens bend -3.00% (measured)' dots.csv --scale 1 --photo 4000x3000 <<END
panel,x,y,width,height
r1c1,153,198,1920,1080
r1c2,2103,199,1920,1080
r1c3,4054,202,1920,1080
r1c4,6007,199,1920,1080
END

# Either of two panels may be the wrong one, and the bend depends on which it is.
wall 1700 500 1 2 800 400 800 5 5
dots <<END
r1c1 1,845.684,1116.694 2,1312.334,1152.703 3,1824.842,1193.237
r1c1 4,840.179,1380.148 5,1303.211,1427.996 6,1811.308,1480.501
r1c1 7,835.793,1639.778 8,1294.901,1698.992 9,1798.197,1762.960
r1c2 1,2241.259,1226.782 2,2804.827,1272.863 3,3415.807,1323.518
r1c2 4,2223.781,1523.125 5,2781.631,1580.771 6,3386.009,1643.226
r1c2 7,2206.486,1814.280 8,2758.391,1883.016 9,3355.872,1956.766
END
check 2 'give a known bend with --bend' dots.csv --scale 1 --photo 4000x3000 < /dev/null
grep -q 'too few dots fit' report

# With the bend given, both are set aside.
check 1 'poor fit: r1c1:' dots.csv --scale 1 --photo 4000x3000 --bend -4 <<END
panel,x,y,width,height
r1c1,45,50,800,400
r1c2,855,50,800,400
END
