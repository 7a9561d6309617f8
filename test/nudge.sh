#!/bin/sh
# Moving single rectangles with --nudge.
set -eu
. "$(dirname "$0")/helpers.sh"

# One nudge, on the even grid.
wall 1700 900 2 2 800 400 800 5 5
check 0 'nudged r1c2 by 3,-2' --scale 1 --nudge r1c2:3,-2 <<END
panel,x,y,width,height
r1c1,45,45,800,400
r1c2,858,43,800,400
r2c1,45,455,800,400
r2c2,855,455,800,400
END

# Nudges are in source pixels at any scale, and may come in any order.
check 0 'nudged r2c2 by 4,1' --scale 0.5 --nudge r2c2:+4,+1 --nudge r1c2:0,0 --nudge r1c1:-7,2 <<END
panel,x,y,width,height
r1c1,440,249,400,200
r1c2,852,247,400,200
r2c1,447,452,400,200
r2c2,856,453,400,200
END

# The scale isn't chosen again, and the wall isn't centred again.
wall 1610 900 1 2 800 400 800 5 5
check 0 'nudged r1c2 by -4,6' --nudge r1c2:-4,6 <<END
panel,x,y,width,height
r1c1,0,250,800,400
r1c2,806,256,800,400
END

# A panel that's set aside is nudged from its place in line, which another's nudge doesn't change.
wall 2500 1300 3 3 800 400 800 5 5
dots <<END
r1c1 1,300,150 2,600,150 3,900,150
r1c1 4,300,300 5,600,300 6,900,300
r1c1 7,300,450 8,600,450 9,900,450
r1c2 1,1110,150 2,1410,150 3,1710,150
r1c2 4,1110,300 5,1410,300 6,1710,300
r1c2 7,1110,450 8,1410,450 9,1710,450
r1c3 1,1926,150 2,2226,150 3,2526,150
r1c3 4,1926,300 5,2226,300 6,2526,300
r1c3 7,1926,450 8,2226,450 9,2526,450
r2c1 1,300,560 2,600,560 3,900,560
r2c1 4,300,710 5,600,710 6,900,710
r2c1 7,300,860 8,600,860 9,900,860
r2c2 1,1110,560 2,1410,560 3,1710,560
r2c2 4,1110,710 5,1410,710 6,1710,710
r2c2 7,1110,860 8,1410,860 9,1710,860
r2c3 1,1922,560 2,2222,560 3,2522,560
r2c3 4,1922,710 5,2222,710 6,2522,710
r2c3 7,1922,860 8,2222,860 9,2522,860
r3c1 1,300,967 2,600,967 3,900,967
r3c1 4,300,1117 5,600,1117 6,900,1117
r3c1 7,300,1267 8,600,1267 9,900,1267
r3c2 1,1110,975 2,1410,975 3,1710,975
r3c2 4,1110,1125 5,1410,1125 6,1710,1125
r3c2 7,1110,1275 8,1410,1275 9,1710,1275
r3c3 1,970,1920 2,970,2220 3,970,2520
r3c3 4,1120,1920 5,1120,2220 6,1120,2520
r3c3 7,1270,1920 8,1270,2220 9,1270,2520
END
check 1 'r3c3:' dots.csv --scale 1 --nudge r3c3:2,1 --nudge r2c3:-3,0 <<END
panel,x,y,width,height
r1c1,37,37,800,400
r1c2,847,37,800,400
r1c3,1663,37,800,400
r2c1,37,447,800,400
r2c2,847,447,800,400
r2c3,1656,447,800,400
r3c1,37,854,800,400
r3c2,847,862,800,400
r3c3,1661,855,800,400
END

# A nudge also follows a fit through a bent lens, and leaves the exit code as it is.
bent_photo_with_two_mistakes
check 1 'nudged r1c3 by -2,1' dots.csv --photo 4000x3000 --scale 1 --nudge r1c3:-2,1 <<END
panel,x,y,width,height
r1c1,39,40,800,400
r1c2,849,40,800,400
r1c3,1663,41,800,400
r2c1,35,453,800,400
r2c2,849,450,800,400
r2c3,1661,450,800,400
r3c1,39,860,800,400
r3c2,849,860,800,400
r3c3,1661,860,800,400
END

# One rectangle may take the room that another leaves, and they may touch.
wall 1700 900 2 2 800 400 800 5 5
check 0 'nudged r1c1 by 25,0' --scale 1 --nudge r1c1:25,0 --nudge r1c2:15,0 <<END
panel,x,y,width,height
r1c1,70,45,800,400
r1c2,870,45,800,400
r2c1,45,455,800,400
r2c2,855,455,800,400
END

# This is one pixel more than the margin.
check 2 'r2c2 would be nudged outside the source' --scale 1 --nudge r2c2:0,46 < /dev/null

# The wall has no such panel.
check 2 'r3c1' --scale 1 --nudge r3c1:1,0 < /dev/null

# A panel is given twice.
check 2 'r2c1' --scale 1 --nudge r2c1:1,0 --nudge r1c1:0,1 --nudge r2c1:0,1 < /dev/null

# A nudge is in whole pixels.
check 2 '--nudge' --scale 1 --nudge r1c2:1.5,0 < /dev/null
