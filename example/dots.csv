panel,dot,x,y
r1c1,1,1224,880
r1c1,2,2026,950
r1c1,3,2781,1016
r1c1,4,1197,1315
r1c1,5,2006,1373
r1c1,6,2768,1427
r1c1,7,1168,1758
r1c1,8,1986,1803
r1c1,9,2755,1844
r1c2,1,3269,1059
r1c2,2,3953,1121
r1c2,3,4599,1179
r1c2,4,3259,1462
r1c2,5,3949,1513
r1c2,6,4601,1561
r1c2,7,3250,1871
r1c2,8,3945,1911
r1c2,9,4602,1948
r2c1,1,1148,2070
r2c1,2,1971,2104
r2c1,3,2745,2135
r2c1,4,1119,2527
r2c1,5,1951,2547
r2c1,6,2732,2565
r2c1,7,1091,2993
r2c1,8,1931,2998
r2c1,9,2719,3002
r2c2,1,3242,2154
r2c2,2,3942,2183
r2c2,3,4602,2212
r2c2,4,3233,2575
r2c2,5,3939,2593
r2c2,6,4605,2610
r2c2,7,3224,3003
r2c2,8,3936,3009
r2c2,9,4607,3014
