# Notes

## Rules that must always hold
1. No source pixel is shown on two panels.
2. Every rectangle lies inside the source frame.
3. Every rectangle is its panel's native width and height times the scale, to the nearest pixel.
4. Rounding moves a fitted edge by at most half a pixel. For a panel that's set aside, the offsets
   that put it in line stand in for its fitted ones, here and in rule 5. A nudge comes after the
   rounding.
5. The gap between neighbours is the bezel width to the nearest pixel, and differs from that only by
   how far the panels were found to hang out of place, and by their nudges.
6. A panel whose dots don't fit, or that's set aside, is named, and the exit code is then never 0.
   It spoils neither the bend nor the other panels' fits, through a bent lens too. If it's set
   aside, where its dots would put it is used for no rectangle, and not for the scale. One wrong
   panel or mistyped dot that's well past the limits is named or the wall is refused, except within
   the limits that README.md gives under "One mistake on a small wall".
7. A wall that hangs true, with all its dots exact and a perfect lens, has no panel named, however
   long its rows.
8. With `--photo`, on a wall of two or more panels with all their dots read exactly, any bend from
   -10% to 10% gives the fit that a perfect lens would, to a tenth of a panel pixel.
9. No rectangle is worked out from a bend that isn't reported, or that's reported as outside -10% to
   10%.
10. A run with `--nudge` writes rectangles only if the run without it would. It then has the same
    exit code, and each rectangle is moved by exactly its own nudge.

## Other rules
- A wall is one model of panel, with square pixels, so there is one resolution and one set of four
  bezel widths. The photo finds a seam that's wider than that.
- `pattern` replaces its pictures, but leaves a dots.csv that's already there, and says so.
- The photo may be turned or mirrored, so y may be measured up or down.
- An empty row of the dots file may have any number of cells, hold spaces, or be above the header.
- A panel's name may be written in capitals, in the dots file or in a nudge.
- Tilt, scale and offset are measured against the wall's median panel, since a photo has no level or
  ruler. So a single panel always fits as true, and of two that disagree, either or both may get the
  blame. They share a difference in tilt or size, so neither is named until it's twice the limit.
  The same goes for a wall whose two halves disagree.
- A poor panel has no say in the perspective, the bend or the median, unless its only fault is one
  stray dot of five or more. So `--tolerance` can change the fit. At most half of the panels are
  left out, unless the dots can't show which of them has the wall's one mistake.
- A panel that looks sound while it's left out, but would bend the camera if it had a say, stays out
  and isn't named for that.
- A panel that's set aside because it may be the wrong one is shown in the table, and on its line,
  as it would be if it were. If every panel is, any bend is the one from the likeliest explanation.
- The nine dots that measuring a bend needs include those of a panel that's then left out. So on a
  1 by 3 wall with four dots each and one wrong panel, the bend comes from eight.
- A measured bend is used in full, and rounded to two decimal places only to report it and to check
  its range. So giving it back with `--bend` can change the table a little.
- Offsets are kept to a thousandth of a panel pixel before rounding, and are cut off at a billion
  pixels.
- With `--photo`, the table, the poor fits, the scale and the rectangles all come from the corrected
  fit.
- No edge is moved to make room, even if a photo's noise is why two rectangles would share pixels,
  and no nudge is shortened. The wall is refused.
- A nudge for an unknown or repeated panel is refused before the dots are read. A bend that's
  refused after the fit, or a nudge that has no room, is refused after the table and the poor fits,
  with no `scale` or `nudged` line.
