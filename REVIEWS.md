# Reviews
Bugs 1 to 5 below have since been fixed, and their inputs are in test/rows.sh. README.md gives the
limits that the owner accepted.

## 2027-01-07, at 7e82c16
**Tried,** in the built program, with simulated photos and no real one:
- Over 100,000 walls: grids, rows and columns, steep views, four to nine dots, and bent lenses.
  Mistakes were mistyped, exchanged, zeroed or renumbered dots, and swapped or copied panels.
- 2,000 sets of nudges against a model, and odd `--nudge` values. All were right.
- A byte order mark, CRLF, a file cut short, output onto an input through a link, a full disk, and
  `pattern` twice. Nothing was lost, and nothing panicked.
- 256 by 256 panels with all their dots: 3 to 21 s. It took four minutes when nearly every fit was
  poor, but that needs a photo that nobody has. At 32 by 32 the slowest run took 4 s.

### Bugs
Each needs a small wall, and one mistyped dot on a panel that has five or six. They're rare. With
five dots on every panel, a seam was out by over 8 photo pixels in about 1 trial in 200 on two
panels, and at most as often on three or four. With seven dots or more it never was. The exit code
is 1, but the wrong rectangles include those of panels that aren't named.

All the cases use this wall.json, with the `columns` and source `width` that they give, and dots
that were read to the nearest pixel. In dots.csv, put each word on a line, under `panel,dot,x,y`.

    {"source": {"width": 8080, "height": 1480}, "rows": 1, "columns": 4,
     "panel": {"width": 1920, "height": 1080}, "picture_width_mm": 1209.6,
     "bezel_mm": {"left": 10, "right": 10, "top": 10, "bottom": 10}}

**1. A panel that's set aside spoils the lens's bend, and a seam between two sound panels.**
With 4 columns and a width of 8080, run `crop wall.json dots.csv --scale 1 --photo 4000x3000` on:

    r1c1,1,501,1264 r1c1,3,1018,1277 r1c1,5,762,1440 r1c1,6,1022,1449 r1c1,7,562,1599
    r1c2,2,1478,1290 r1c2,3,1757,1296 r1c2,6,1759,1475 r1c2,8,1484,1641 r1c2,9,1762,1653
    r1c3,1,1961,1299 r1c3,2,2258,1306 r1c3,6,2568,1501 r1c3,7,1966,1661 r1c3,9,2570,1689
    r1c4,5,3137,1522 r1c4,6,3497,1534 r1c4,7,2799,1702 r1c4,8,3137,1718 r1c4,9,3496,1736

The one mistake is r1c1's dot 7, whose x is 562 and should be 512.
- Right: a bend near 6%, and a gap of about 34 pixels between r1c3 and r1c4. That's the answer with
  512, with that dot left blank, and with nonsense for all of r1c1's dots. NOTES.md says that a
  panel whose dots don't fit "doesn't spoil the fit of the others, through a bent lens too" (rule
  6), and that one that's set aside has no say in the perspective or the bend.
- Seen: r1c1 alone is named, for its dot 1, and is set aside. But the line is
  `lens bend -0.70% (measured)`, and r1c3 and r1c4 are at x = 4073 and 5995, a gap of 2 pixels.

**2. One mistyped dot of five is blamed on a sound dot, and rectangles follow a wrong fit.**
With 2 columns and a width of 4240, run `crop wall.json dots.csv --scale 1` on:

    r1c1,1,466,1199 r1c1,2,1184,1163 r1c1,3,1863,1129 r1c1,4,500,1584 r1c1,5,1204,1538
    r1c1,6,1871,1495 r1c1,7,532,1955 r1c1,8,1223,1900 r1c1,9,1878,1848
    r1c2,1,2323,1076 r1c2,3,3534,1045 r1c2,6,3514,1388 r1c2,8,2923,1766 r1c2,9,3495,1720

The one mistake is r1c2's dot 1, whose y is 1076 and should be 1106. That's ten times the tolerance.
- Right: rectangles that are level to a pixel or two, whether r1c2 follows its fit or is put in
  line. With 1106, or that dot left blank, they're at y = 199 and 200. See rule 6 again. README.md
  allows for a mistake that "isn't named", or is close to the limits, and this is neither.
- Seen: `poor fit: r1c2: dot 8 is 11.0 photo px from its fitted place`, and nothing is set aside.
  The rectangles are at y = 217 and 182, so the picture steps by 35 pixels at the seam.

It happens on four panels too. With 4 columns and a width of 8080, run the same command on:

    r1c1,1,303,1168 r1c1,2,590,1187 r1c1,4,307,1353 r1c1,7,311,1537 r1c1,8,596,1562
    r1c2,1,1101,1222 r1c2,2,1414,1243 r1c2,3,1738,1265 r1c2,4,1103,1415 r1c2,9,1735,1661
    r1c3,2,2317,1306 r1c3,4,1972,1484 r1c3,6,2666,1538 r1c3,7,1969,1684 r1c3,8,2309,1714
    r1c4,1,2930,1346 r1c4,2,3307,1371 r1c4,3,3667,1397 r1c4,4,2924,1556 r1c4,7,2917,1765

The one mistake is r1c4's dot 3, whose x is 3667 and should be 3697.
- Right: gaps of about 30, 32 and 28 pixels, as with 3697.
- Seen: only r1c4 is named, for its dot 2. The gaps are 14, 49 and 59.

**3. One mistyped dot gets every panel of the wall named and set aside.**
With 3 columns and a width of 6160, run `crop wall.json dots.csv --scale 1` on:

    r1c1,3,1498,1230 r1c1,4,460,1403 r1c1,6,1481,1487 r1c1,7,432,1686 r1c1,8,969,1718
    r1c2,1,1819,1266 r1c2,2,2242,1310 r1c2,4,1805,1515 r1c2,5,2231,1550 r1c2,7,1790,1768
    r1c3,1,2897,1379 r1c3,4,2892,1605 r1c3,5,3242,1634 r1c3,7,2887,1835 r1c3,9,3568,1785

The one mistake is r1c3's dot 9, whose y is 1785 and should be 1875.
- Right: only r1c3 is named, and the other two follow their fits (rule 6). With 1875 none is named.
- Seen: all three are named and set aside, so the rectangles are the even grid. No line names dot 9.

### Known gaps, for the owner to decide
- **Thin bezels get a perfect wall refused.** Dots were read to the nearest pixel of a 4000x3000
  photo, with 1920x1080 panels. With bezels of 0.44 mm, 15 of 100 photos of a 4 by 4 wall were
  refused for sharing pixels, and 54 of a 1 by 6. With no bezels, 64 to 91 were. The installer is
  told to check dots that are right. Should a slight overlap be closed up?
- **A mistake within the limits moves other panels, with exit code 0.** On a 2 by 2 wall with four
  dots each, one dot that was out by 20 photo pixels put a seam out by 13, and nothing was named.
  README.md says "up to ten". Should a wall with so few dots get a warning?
- **Rounding adds up along a row.** Take the example's panels as 1 row of 10, with no dots. The last
  rectangle starts 3456 source pixels from the first, where the true distance is 3461.5. That's 27
  panel pixels, with no step at any seam. It follows from SPEC.md's rule for the gaps.
- **There may be no room to nudge outward** (NOTES.md's open question). On the example wall and
  dots, even `--nudge r1c1:0,-1` is refused, and a smaller `--scale` moves every rectangle.

## 2027-01-07, second review, at b7bc9b1
The code is the same as above, so those three bugs are still open. This review looked elsewhere.

**Tried,** in the built program, with over 100,000 simulated photos and no real one:
- Panels that really hang badly: tilted, shifted, zoomed, squeezed one way, or not flat with the
  wall. Also seams that are wider than the bezels, and very long rows.
- Sound walls from up to 65 degrees to the side, in turned and mirrored photos, with portrait,
  square and bar-shaped panels. Tolerances from 0.5 to 20.
- One mistyped dot of nine, on one panel or on every panel. In 30,000 trials it was always picked
  out, and nothing was set aside.
- Rule 9 on 12,000 walls. It held, but for 11 rows of 45 bar-shaped panels (see bug 5), and two tiny
  walls whose bend of -10% was measured as -10.01% and refused.
- Odd CSV, JSON and option values, such as decimal commas, repeated columns and keys, UTF-16, and a
  file given twice over. Each was read correctly or refused.
- The output fed back as dots, `-o` through a link and onto /dev/stdout, and several `crop` or
  `pattern` runs at once onto the same files. Nothing was lost, and nothing panicked.

### Bugs
**4. With `--photo`, a wrong panel at the end of a row passes for a bend, and the exit code is 0.**
Use the wall.json above, with 4 columns and a width of 8080. Run
`crop wall.json dots.csv --scale 1 --photo 4000x3000` on:

    r1c1,1,449,1304 r1c1,2,820,1303 r1c1,3,1173,1303 r1c1,4,449,1500 r1c1,5,822,1495
    r1c1,6,1177,1490 r1c1,7,449,1699 r1c1,8,824,1689 r1c1,9,1181,1679
    r1c2,1,1414,1303 r1c2,2,1740,1302 r1c2,3,2051,1302 r1c2,4,1419,1487 r1c2,5,1747,1482
    r1c2,6,2059,1478 r1c2,7,1425,1673 r1c2,8,1754,1664 r1c2,9,2068,1656
    r1c3,1,2264,1302 r1c3,2,2552,1302 r1c3,3,2828,1302 r1c3,4,2273,1475 r1c3,5,2563,1471
    r1c3,6,2840,1467 r1c3,7,2283,1650 r1c3,8,2574,1642 r1c3,9,2852,1634
    r1c4,1,3031,1301 r1c4,2,3275,1301 r1c4,3,3509,1301 r1c4,4,3043,1464 r1c4,5,3288,1461
    r1c4,6,3524,1458 r1c4,7,3056,1629 r1c4,8,3302,1622 r1c4,9,3538,1616

The wall hangs true, the lens is perfect, and all nine dots are read to the nearest pixel. The one
fault is that r1c4 shows its pattern 5% too narrow, which moves six of its dots by about 13 pixels.
- Right: r1c4 is named and set aside, the bend is near 0, the gaps are about 32, and the exit code
  is 1 (rule 6). With `--bend 0`, or without `--photo`, that's the answer: r1c4 misses by 8.2 photo
  pixels and is 95.3% of the usual size. Both are over twice the limit, so this isn't README.md's
  mistake that's "close to the limits".
- Seen: no panel is named, the line is `lens bend -3.13% (measured)`, and the exit code is 0. The
  gaps are 3, 33 and 104, so the seam between two sound panels at the far end is out by 29 pixels.
  README.md also says that a bend from such a run, with no poor fit, can be reused.

It isn't rare once the fault is there. On rows of four or five with an end panel 4% or 5% too
narrow, that panel wasn't set aside in 30 of 59 trials with `--photo`, and 19 of those exited with
0. Without `--photo` it was set aside in 52 of 53. A panel that's swung 3 degrees out of the wall's
plane can do the same: seen from 30 degrees to the side, it gave gaps of 58, 28 and 5, and exit code
0. On walls of two or more rows and columns, no squeezed panel put a seam out by 4 photo pixels.

**5. A very long row, photographed from the side, has every panel named though its dots are exact.**
This is minor, since the far panels' dots would be hard to see in a real photo. Use this wall.json:

    {"source": {"width": 63000, "height": 800}, "rows": 1, "columns": 32,
     "panel": {"width": 1920, "height": 360}, "picture_width_mm": 1920,
     "bezel_mm": {"left": 16, "right": 16, "top": 16, "bottom": 16}}

Run `crop wall.json dots.csv --scale 1` on what this Python prints. It's a perfect lens's photo of a
wall that hangs true, from 30 degrees to the side.

    from math import cos, sin, radians
    a = radians(30)
    print("panel,dot,x,y")
    for c in range(32):
        for d in range(9):
            x, y = (c - 15.5) * 1952 + (d % 3 - 1) * 720, (d // 3 - 1) * 135
            z = 37500 + x * sin(a)
            print(f"r1c{c + 1},{d + 1},{8000 + 6000 * x * cos(a) / z},{4000 + 6000 * y / z}")

- Right: every offset is 0, and the exit code is 0. README.md says "You needn't stand square on".
  That's the answer from 25 degrees, and from 30 with `--photo 12000x8000`, which measures a bend of
  0.00%. Rule 9 says that the two fits agree to a tenth of a pixel.
- Seen: all 32 panels are named and set aside, and the exit code is 1. r1c1 is said to be 678 pixels
  out of place, and 106.5% of the usual size.

The shortest row that failed had 28 such panels. With 1920x1080 panels it took 64, and a steep view.

### Known gaps, for the owner to decide
- **The wall is taken to be flat, and README.md doesn't say so.** From 30 degrees to the side, a
  panel that stood 10 mm proud moved its seam by 13 to 18 pixels, with exit code 0. From square on
  it was 2 to 5. Should README.md advise standing square on?
- **Seams that are all wider than the bezels add up, until a sound wall is refused.** NOTES.md says
  that the photo finds such seams. But on an 8 by 8 wall with 2 mm bezels and 10 mm of air at each
  seam, the last row is over 5% from its place. It's set aside, put in line on top of the row
  before, and refused with "check their dots". A 4 by 4 wall with 20 mm does the same. Should the
  message suggest adding the air to `bezel_mm`?
