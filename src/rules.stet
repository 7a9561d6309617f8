// What must hold of the crops, in the terms of SPEC.md. Only claims use these, and they share no
// arithmetic with the code that they judge. There are four sections: layout, refusals, placement
// and nudges.
//
// A scale's `units` are millionths and an offset's are thousandths, so their product is billionths
// of a source pixel.
import ./faults { must_set_aside }
import ./fit { PanelFit }
import ./layout { Grid, Layout, Offset, Rect, Scale, Shift }
import ./nudge { Move, Nudge }
import ./wall { Frame, Wall }

// Layout: each crop's size and place, and the gaps between them.

// Whether `pixels` is within half a pixel of `numerator / denominator`.
pub spec fn is_nearest(pixels: Int, numerator: Int, denominator: Int) -> Bool {
  -denominator <= 2 * (pixels * denominator - numerator) <= denominator
}

// The nearest whole number to `numerator / denominator`, with a half rounded away from zero.
pub spec fn rounded(numerator: Int, denominator: Int) -> Int {
  opaque

  require denominator >= 1
  claim is_nearest(result, numerator, denominator)

  size = (2 * numerator.abs() + denominator) / (2 * denominator)
  if numerator < 0 { -size } else { size }
}

pub spec fn shows(crop: Rect, x: Int, y: Int) -> Bool {
  crop.x <= x < crop.x + crop.width and crop.y <= y < crop.y + crop.height
}

pub spec fn no_pixel_shown_twice(crops: [Rect]) -> Bool {
  every second in 0..crops.size {
    every first in 0..second {
      every x: Int, y: Int {
        not (shows(crops[first], x, y) and shows(crops[second], x, y))
      }
    }
  }
}

pub spec fn is_inside(crop: Rect, frame: Frame) -> Bool {
  0 <= crop.x < crop.x + crop.width <= frame.width
    and 0 <= crop.y < crop.y + crop.height <= frame.height
}

// Whether `box` holds every crop, and a crop touches each of its sides.
pub spec fn is_outline(box: Rect, crops: [Rect]) -> Bool {
  (every crop in crops {
    box.x <= crop.x
      and crop.x + crop.width <= box.x + box.width
      and box.y <= crop.y
      and crop.y + crop.height <= box.y + box.height
  })
    and (any crop in crops { crop.x == box.x })
    and (any crop in crops { crop.y == box.y })
    and (any crop in crops { crop.x + crop.width == box.x + box.width })
    and (any crop in crops { crop.y + crop.height == box.y + box.height })
}

// Whether opposite margins are equal. An odd pixel goes to the right, or below.
pub spec fn has_even_margins(box: Rect, frame: Frame) -> Bool {
  right = frame.width - (box.x + box.width)
  below = frame.height - (box.y + box.height)
  box.x <= right <= box.x + 1 and box.y <= below <= box.y + 1
}

pub spec fn is_centred(crops: [Rect], frame: Frame) -> Bool {
  opaque
  any box: Rect { is_outline(box, crops) and has_even_margins(box, frame) }
}

pub spec fn has_native_size(crop: Rect, wall: Wall, scale: Scale) -> Bool {
  is_nearest(crop.width, wall.panel.width * scale.units, 1_000_000)
    and is_nearest(crop.height, wall.panel.height * scale.units, 1_000_000)
}

// Whether `gap` is the nearest whole source pixels to two bezels, given in thousandths of a mm.
pub spec fn is_rounded_bezel(gap: Int, bezels: Int, wall: Wall, scale: Scale) -> Bool {
  is_nearest(gap, bezels * wall.panel.width * scale.units, wall.picture_width_mm.units * 1_000_000)
}

pub spec fn is_rounded_grid(grid: Grid, wall: Wall, scale: Scale) -> Bool {
  is_rounded_bezel(grid.gap_x, wall.bezel_mm.right.units + wall.bezel_mm.left.units, wall, scale)
    and is_rounded_bezel(
      grid.gap_y,
      wall.bezel_mm.bottom.units + wall.bezel_mm.top.units,
      wall,
      scale,
    )
}

// Whether `edge` is within half a pixel of a fitted edge, which is `shift` away from `in_grid`.
pub spec fn is_rounded_edge(edge: Int, in_grid: Int, shift: Shift, scale: Scale) -> Bool {
  is_nearest(edge - in_grid, shift.units * scale.units, 1_000_000_000)
}

// The size is exactly the grid's, so the far edges are moved by the same amount as the near ones.
pub spec fn follows_fit(
  crop: Rect,
  grid: Grid,
  wall: Wall,
  panel: Int,
  offset: Offset,
  scale: Scale,
) -> Bool {
  left = grid.x + (panel % wall.columns) * (grid.width + grid.gap_x)
  top = grid.y + (panel / wall.columns) * (grid.height + grid.gap_y)
  crop.width == grid.width
    and crop.height == grid.height
    and is_rounded_edge(crop.x, left, offset.x, scale)
    and is_rounded_edge(crop.y, top, offset.y, scale)
}

// Whether a gap is `bezel` when the panels on each side are shifted alike, and otherwise differs
// from it by how far they were shifted apart, to within a pixel.
pub spec fn is_right_gap(gap: Int, bezel: Int, before: Shift, after: Shift, scale: Scale) -> Bool {
  error = (gap - bezel) * 1_000_000_000 - (after.units * scale.units - before.units * scale.units)
  if before == after { gap == bezel } else { -1_000_000_000 <= error <= 1_000_000_000 }
}

pub spec fn column_gaps_hide_bezels(layout: Layout, wall: Wall, offsets: [Offset]) -> Bool {
  crops = layout.crops
  crops.size == offsets.size and every right in 1..crops.size {
    if right % wall.columns != 0 {
      left = right - 1
      gap = crops[right].x - (crops[left].x + crops[left].width)
      is_right_gap(gap, layout.grid.gap_x, offsets[left].x, offsets[right].x, layout.scale)
    }
  }
}

pub spec fn row_gaps_hide_bezels(layout: Layout, wall: Wall, offsets: [Offset]) -> Bool {
  crops = layout.crops
  crops.size == offsets.size and every below in wall.columns..crops.size {
    above = below - wall.columns
    gap = crops[below].y - (crops[above].y + crops[above].height)
    is_right_gap(gap, layout.grid.gap_y, offsets[above].y, offsets[below].y, layout.scale)
  }
}

// Refusals: when a wall can be laid out at all. The rules for a layout leave no choice of a crop's
// size or of its place among the others, so that's just when those crops fit and stay apart.

pub spec fn crop_width(wall: Wall, scale: Scale) -> Int {
  rounded(wall.panel.width * scale.units, 1_000_000)
}

pub spec fn crop_height(wall: Wall, scale: Scale) -> Int {
  rounded(wall.panel.height * scale.units, 1_000_000)
}

pub spec fn bezel_gap(bezels: Int, wall: Wall, scale: Scale) -> Int {
  rounded(bezels * wall.panel.width * scale.units, wall.picture_width_mm.units * 1_000_000)
}

// A crop's left edge, from where the grid starts.
pub spec fn left_edge(wall: Wall, panel: Int, offset: Offset, scale: Scale) -> Int {
  gap = bezel_gap(wall.bezel_mm.right.units + wall.bezel_mm.left.units, wall, scale)
  (panel % wall.columns) * (crop_width(wall, scale) + gap)
    + rounded(offset.x.units * scale.units, 1_000_000_000)
}

pub spec fn top_edge(wall: Wall, panel: Int, offset: Offset, scale: Scale) -> Int {
  gap = bezel_gap(wall.bezel_mm.bottom.units + wall.bezel_mm.top.units, wall, scale)
  (panel / wall.columns) * (crop_height(wall, scale) + gap)
    + rounded(offset.y.units * scale.units, 1_000_000_000)
}

// Whether the crops are exactly those, in a grid that starts at (x, y).
pub spec fn are_placed(
  crops: [Rect],
  x: Int,
  y: Int,
  wall: Wall,
  offsets: [Offset],
  scale: Scale,
) -> Bool {
  crops.size == offsets.size and every panel, crop in crops {
    crop.x == x + left_edge(wall, panel, offsets[panel], scale)
      and crop.y == y + top_edge(wall, panel, offsets[panel], scale)
      and crop.width == crop_width(wall, scale)
      and crop.height == crop_height(wall, scale)
  }
}

pub spec fn has_empty_crops(wall: Wall, scale: Scale) -> Bool {
  crop_width(wall, scale) == 0 or crop_height(wall, scale) == 0
}

// Whether no two crops reach further, from one's near edge to the other's far edge, than the
// source.
pub spec fn fits_source(wall: Wall, offsets: [Offset], scale: Scale) -> Bool {
  every first, a in offsets {
    every second, b in offsets {
      left_edge(wall, second, b, scale) + crop_width(wall, scale) - left_edge(wall, first, a, scale)
          <= wall.source.width
        and top_edge(wall, second, b, scale)
            + crop_height(wall, scale)
            - top_edge(wall, first, a, scale)
          <= wall.source.height
    }
  }
}

// Whether the panels alone, with no bezels and no rounding, would need more than the whole source.
pub spec fn overfills_source(wall: Wall, scale: Scale) -> Bool {
  wall.columns * wall.panel.width * scale.units > wall.source.width * 1_000_000
    or wall.rows * wall.panel.height * scale.units > wall.source.height * 1_000_000
}

// Whether two different panels' crops would share a pixel.
pub spec fn collide(wall: Wall, offsets: [Offset], scale: Scale, first: Int, second: Int) -> Bool {
  0 <= first < second < offsets.size
    and (
      left_edge(wall, first, offsets[first], scale)
        - left_edge(wall, second, offsets[second], scale)
    ).abs() < crop_width(wall, scale)
    and (
      top_edge(wall, first, offsets[first], scale) - top_edge(wall, second, offsets[second], scale)
    ).abs() < crop_height(wall, scale)
}

pub spec fn can_be_laid_out(wall: Wall, offsets: [Offset], scale: Scale) -> Bool {
  not has_empty_crops(wall, scale)
    and fits_source(wall, offsets, scale)
    and every second in 0..offsets.size {
      every first in 0..second { not collide(wall, offsets, scale, first, second) }
    }
}

// Placement: which offsets a wall is laid out from, given its panels' fits.

// Whether `middle` is the median of `shifts`, or the smaller of two middle ones, or 0 if there are
// none.
pub spec fn is_low_median(middle: Shift, shifts: [Shift]) -> Bool {
  if shifts.size == 0 { return middle == 0 }
  2 * shifts.count(shift => shift < middle) < shifts.size
    and shifts.size <= 2 * shifts.count(shift => shift <= middle)
}

// The offsets to the right of the panels in a column that aren't set aside.
pub spec fn rights_in(column: Int, wall: Wall, fits: [PanelFit], tolerance: F64) -> [Shift] {
  fit = fits.last() else return []
  panel = fits.size - 1
  counts = panel % wall.columns == column and not must_set_aside(fit, wall.panel, tolerance)
  rights_in(column, wall, fits[..panel], tolerance) + if counts { [fit.offset.x] } else { [] }
}

// The offsets down of the panels in a row that aren't set aside.
pub spec fn downs_in(row: Int, wall: Wall, fits: [PanelFit], tolerance: F64) -> [Shift] {
  fit = fits.last() else return []
  panel = fits.size - 1
  counts = panel / wall.columns == row and not must_set_aside(fit, wall.panel, tolerance)
  downs_in(row, wall, fits[..panel], tolerance) + if counts { [fit.offset.y] } else { [] }
}

// The offsets to the right of all the panels that aren't set aside.
pub spec fn all_rights(wall: Wall, fits: [PanelFit], tolerance: F64) -> [Shift] {
  fit = fits.last() else return []
  counts = not must_set_aside(fit, wall.panel, tolerance)
  all_rights(wall, fits[..fits.size - 1], tolerance) + if counts { [fit.offset.x] } else { [] }
}

// The offsets down of all the panels that aren't set aside.
pub spec fn all_downs(wall: Wall, fits: [PanelFit], tolerance: F64) -> [Shift] {
  fit = fits.last() else return []
  counts = not must_set_aside(fit, wall.panel, tolerance)
  all_downs(wall, fits[..fits.size - 1], tolerance) + if counts { [fit.offset.y] } else { [] }
}

// Whether `shift` is the low median of a row or a column, or of the whole wall if that has none.
pub spec fn is_in_line(shift: Shift, line: [Shift], whole_wall: [Shift]) -> Bool {
  if line.size == 0 { is_low_median(shift, whole_wall) } else { is_low_median(shift, line) }
}

// Whether the panels that are set aside are in line with the others, which follow their fits.
// So every offset is 0, or was measured on a panel that isn't set aside.
pub spec fn are_in_line(offsets: [Offset], wall: Wall, fits: [PanelFit], tolerance: F64) -> Bool {
  offsets.size == fits.size and every panel, offset in offsets {
    if must_set_aside(fits[panel], wall.panel, tolerance) {
      column = rights_in(panel % wall.columns, wall, fits, tolerance)
      row = downs_in(panel / wall.columns, wall, fits, tolerance)
      is_in_line(offset.x, column, all_rights(wall, fits, tolerance))
        and is_in_line(offset.y, row, all_downs(wall, fits, tolerance))
    } else {
      offset == fits[panel].offset
    }
  }
}

// Nudges: what they do to a layout.

// Whether each nudge is the move of the panel that it names, and no other panel has a move.
pub spec fn are_matched(moves: [Move?], wall: Wall, nudges: [Nudge]) -> Bool {
  moves.size == wall.rows * wall.columns
    and (every given in nudges {
      any panel, move in moves { wall.panel_name(panel) == given.name and move == given.move }
    })
    and (every panel, move in moves {
      move is none
        or any given in nudges { wall.panel_name(panel) == given.name and move == given.move }
    })
}

pub spec fn right_of(move: Move?) -> Int {
  if move is some(steps) { steps.right } else { 0 }
}

pub spec fn down_of(move: Move?) -> Int {
  if move is some(steps) { steps.down } else { 0 }
}

// Whether each crop has kept its size, and moved by exactly its own nudge.
pub spec fn are_nudged(after: [Rect], before: [Rect], moves: [Move?]) -> Bool {
  after.size == before.size and moves.size == before.size and every panel, crop in after {
    crop.x == before[panel].x + right_of(moves[panel])
      and crop.y == before[panel].y + down_of(moves[panel])
      and crop.width == before[panel].width
      and crop.height == before[panel].height
  }
}

pub spec fn is_nudged_outside(crops: [Rect], moves: [Move?], panel: Int, frame: Frame) -> Bool {
  0 <= panel < crops.size
    and panel < moves.size
    and not (0 <= crops[panel].x + right_of(moves[panel]) <= frame.width - crops[panel].width
      and 0 <= crops[panel].y + down_of(moves[panel]) <= frame.height - crops[panel].height)
}

// Whether two different panels' crops would share a pixel once they're nudged.
pub spec fn are_nudged_together(crops: [Rect], moves: [Move?], first: Int, second: Int) -> Bool {
  0 <= first < second < crops.size
    and second < moves.size
    and -crops[second].width
      < crops[second].x + right_of(moves[second]) - crops[first].x - right_of(moves[first])
      < crops[first].width
    and -crops[second].height
      < crops[second].y + down_of(moves[second]) - crops[first].y - down_of(moves[first])
      < crops[first].height
}
