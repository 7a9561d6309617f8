# Notes

## Open questions for the owner
1. **Which wins when a panel hangs out of place: the gap or the picture?** SPEC.md asks that the gap
   between neighbouring rectangles be the rounded bezel width, and also that each rectangle follow
   its panel's fitted edges. If a panel hangs 3 pixels to the right, no rectangle can do both.
   Decided: the rectangle follows the panel, since lining the picture up is the point. The gap is
   then the rounded bezel width plus the whole pixels by which the two panels were moved apart.
   Without a dots file nothing moves, and every gap is exactly the rounded bezel width.
2. **What are fitted edges measured from?** With bezels 10.4 pixels wide, gaps of 10 fall behind the
   true wall by 0.4 at each seam, so a few panels along, an edge can't also be within half a pixel
   of its true place. Decided: a fitted edge is the panel's place in the grid of rounded sizes and
   rounded gaps, plus its fitted offset. The eye sees a step at a seam, but not a slow drift.
3. **Can the panels differ?** Decided: a wall is one model of panel, with square pixels, so there is
   one resolution and one set of four bezel widths. The photo finds seams that are wider than that.
4. **Should a panel with a poor fit still get the rectangle that its fit gives?** It doesn't spoil
   the others' fit, but its rectangle counts when the scale is chosen and the wall is centred, and
   if it overlaps a neighbour's, nothing is written. With 1000 taken off each x of the example's
   r2c1, every rectangle is 18% narrower. It could get its place in the even grid.
   Decided: it follows its fit, since the panel may really hang there.
5. **Should a photo's noise be able to get a sound wall refused?** It can where a seam is about one
   photo pixel wide or less. With 0.88 mm seams and a photo 4,000 pixels across, 8 of 100 simulated
   photos of a true 4 by 4 wall were refused as overlapping. A rectangle could be nudged to make
   room, but its edge would then be over half a pixel from the fitted one. Decided: it's refused.
6. **Should the fit correct for a lens that bends straight lines?** SPEC.md doesn't say. README.md
   says what a little distortion can do. Decided: it doesn't.

## Rules that must always hold
1. No source pixel is shown on two panels.
2. Every rectangle lies inside the source frame.
3. Every rectangle is its panel's native width and height times the scale, to the nearest pixel.
4. Rounding moves a fitted edge by at most half a pixel.
5. The gap between neighbours is the bezel width to the nearest pixel, and differs from that only by
   how far the panels were found to hang out of place.
6. A panel whose dots don't fit is named, and doesn't spoil the fit of the others.

## Other rules
- Tilt, scale and offset are measured against the wall's median panel, since a photo has no level or
  ruler. So a single panel always fits as true, and of two that disagree, either or both may get the
  blame. They share a difference in tilt or size, so neither is named until it's twice the limit.
  The same goes for a wall whose two halves disagree.
- A poor panel has no say in the perspective or the median, unless its only fault is one stray dot
  of five or more. So `--tolerance` can change the fit. At most half of the panels are left out.
- Halves round away from zero. Offsets are kept to a thousandth of a panel pixel before rounding.
- A panel with a poor fit still gets the rectangle that its fit gives. An offset is cut off at a
  billion pixels.
- If fitted panels would share pixels, the wall is refused, and no rectangle is nudged to make room.
  With thin bezels or none, a photo's noise alone can cause that, so use the even grid.
- The photo may be turned or mirrored, so y may be measured up or down.
- `pattern` replaces its pictures, but never a dots.csv. `crop` refuses to write over its inputs.
- A wall has at most 256 rows and 256 columns. The other ranges, all far beyond real hardware, are
  at the top of src/wall.stet, and millimetres have at most three decimal places.
