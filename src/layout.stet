// Turns the panels' fitted offsets into crop rectangles. All of it is exact integer arithmetic.
part layout_proofs

import ./rules
import ./wall { Frame, Millimetres, Wall }

// Source pixels for each panel pixel.
pub type Ratio = Decimal(6)
pub type Scale = Ratio where 0.000001 <= it <= 100_000

// How far a panel hangs from its place in the grid, in panel pixels to the right and down.
pub data Offset { x: Shift = 0, y: Shift = 0 }
pub type Pixels = Decimal(3)
pub const max_shift: Pixels = 1_000_000_000
pub type Shift = Pixels where -max_shift <= it <= max_shift

pub data Rect { x: Int, y: Int, width: Int, height: Int }

// Where the crops would be if no panel hung out of place, in source pixels.
pub data Grid { x: Int, y: Int, width: Int, height: Int, gap_x: Int, gap_y: Int }

// Has a crop for each panel, in reading order.
pub type Layout {
  pub readonly scale: Scale,
  pub readonly grid: Grid,
  pub readonly crops: List<Rect>,
}

pub type NoLayout =
  | empty_crops                         // a panel would get less than half a pixel across or down
  | too_large(width: Int, height: Int)  // the source that the crops would need
  | overlap(first: Int, second: Int)    // two panels that would share source pixels

// The most source pixels that a size, a gap or an offset can come to, given their ranges.
const max_length = 200_000_000_000_000

// Converts a length of `numerator / denominator` panel pixels to the nearest whole source pixels.
// Sizes, gaps and offsets are all rounded here, and so in the same way.
fn to_source(numerator: Int, denominator: Int, scale: Scale) -> Int {
  require denominator >= 1
  proved require denominator <= 100_000_000 and numerator.abs() <= 2_000_000_000 * denominator
  claim never panics
  claim -max_length <= result <= max_length
  claim rules.is_nearest(result, numerator * scale.units, denominator * 1_000_000)
  claim result == rules.rounded(numerator * scale.units, denominator * 1_000_000)

  numerator.mul_div(scale.units, denominator * 1_000_000, :half_up)
    else panic("the ranges of the wall, the offsets and the scale keep a length within an Int")
}

fn hidden_pixels(wall: Wall, bezels: Millimetres, scale: Scale) -> Int {
  proved require 0 <= bezels <= 20_000

  to_source(bezels.units * wall.panel.width, wall.picture_width_mm.units, scale)
}

// Returns the grid with its first crop at the source's top left corner.
fn grid_at(wall: Wall, scale: Scale) -> Grid {
  claim never panics
  claim result.x == 0 and result.y == 0 and has_bounded_lengths(result)
  claim result.width == rules.crop_width(wall, scale)
  claim result.height == rules.crop_height(wall, scale)

  Grid {
    x: 0,
    y: 0,
    width: to_source(wall.panel.width, 1, scale),
    height: to_source(wall.panel.height, 1, scale),
    gap_x: hidden_pixels(wall, wall.bezel_mm.right + wall.bezel_mm.left, scale),
    gap_y: hidden_pixels(wall, wall.bezel_mm.bottom + wall.bezel_mm.top, scale),
  }
}

fn place_crops(wall: Wall, grid: Grid, offsets: [Offset], scale: Scale) -> List<Rect> {
  proved require offsets.size <= 256 * wall.columns and has_bounded_lengths(grid)
  proved require grid.x.abs() <= 1000 * max_length and grid.y.abs() <= 1000 * max_length
  claim never panics
  claim every crop in result {
    (crop.x - grid.x).abs() <= 600 * max_length and (crop.y - grid.y).abs() <= 600 * max_length
  }

  claim result.size == offsets.size
  claim every panel, crop in result {
    crop.width == grid.width
      and crop.height == grid.height
      and crop.x
        == grid.x
          + (panel % wall.columns) * (grid.width + grid.gap_x)
          + to_source(offsets[panel].x.units, 1000, scale)
      and crop.y
        == grid.y
          + (panel / wall.columns) * (grid.height + grid.gap_y)
          + to_source(offsets[panel].y.units, 1000, scale)
  }

  var crops = List<Rect>()
  for panel, offset in offsets {
    // A crop is at most 255 steps along the grid, and a step is a size and a gap.
    prove 0 <= panel / wall.columns <= 255 and 0 <= panel % wall.columns <= 255

    // So it's at most 510 lengths down, and as many across.
    prove 0 <= (panel / wall.columns) * (grid.height + grid.gap_y) <= 510 * max_length
    prove 0 <= (panel % wall.columns) * (grid.width + grid.gap_x) <= 510 * max_length
    x = grid.x + wall.column_of(panel) * (grid.width + grid.gap_x)
    y = grid.y + wall.row_of(panel) * (grid.height + grid.gap_y)
    crops.push(Rect {
      x: x + to_source(offset.x.units, 1000, scale),
      y: y + to_source(offset.y.units, 1000, scale),
      width: grid.width,
      height: grid.height,
    })
  }

  crops
}

// Returns the smallest rectangle that holds all of them.
fn bounds(rects: [Rect]) -> Rect {
  require rects.size > 0
  proved require every rect in rects { is_bounded(rect) }
  claim never panics
  claim rules.is_outline(result, rects)

  var left = rects[0].x, top = rects[0].y
  var right = left + rects[0].width, bottom = top + rects[0].height
  for rect in rects {
    left = min(left, rect.x)
    top = min(top, rect.y)
    right = max(right, rect.x + rect.width)
    bottom = max(bottom, rect.y + rect.height)
  }

  Rect { x: left, y: top, width: right - left, height: bottom - top }
}

fn Rect.fits_in(self, frame: Frame) -> Bool { @width <= frame.width and @height <= frame.height }

pub fn Rect.overlaps(self, other: Rect) -> Bool {
  @x < other.x + other.width
    and other.x < @x + @width
    and @y < other.y + other.height
    and other.y < @y + @height
}

// Returns the crops before they're centred, with the grid at the source's top left corner.
fn uncentred_crops(wall: Wall, offsets: [Offset], scale: Scale) -> List<Rect> {
  proved require offsets.size == wall.panel_count()
  claim never panics
  claim every crop in result {
    is_bounded(crop) and crop.x.abs() <= 600 * max_length and crop.y.abs() <= 600 * max_length
  }

  claim rules.are_placed(result, 0, 0, wall, offsets, scale)

  place_crops(wall, grid_at(wall, scale), offsets, scale)
}

// Compares every pair, since a wrong fit can put a panel anywhere.
fn refuse_overlaps(crops: [Rect]) {
  proved require every crop in crops { is_bounded(crop) }
  claim never panics
  claim if succeeds { rules.no_pixel_shown_twice(crops) }
  claim fails == fails :overlap(_, _)
  claim if succeeds {
    every second in 0..crops.size {
      every first in 0..second { not crops[first].overlaps(crops[second]) }
    }
  }

  claim if fails :overlap(first, second) {
    0 <= first < second < crops.size and crops[first].overlaps(crops[second])
  }

  for second, crop in crops {
    for first in 0..second {
      if crops[first].overlaps(crop) { fail NoLayout.overlap(first, second) }
    }
  }
}

// Lays the crops out in the middle of the source. `offsets` has one for each panel.
pub fn plan(wall: Wall, offsets: [Offset], scale: Scale) -> Layout {
  require offsets.size == wall.panel_count()
  claim if succeeds { result.scale == scale and result.crops.size == offsets.size }
  claim if succeeds { rules.no_pixel_shown_twice(result.crops) }
  claim if succeeds {
    every crop in result.crops { rules.is_inside(crop, wall.source) }
  }

  claim if succeeds {
    every crop in result.crops { rules.has_native_size(crop, wall, scale) }
  }

  claim if succeeds { rules.is_centred(result.crops, wall.source) }
  claim if succeeds { rules.is_rounded_grid(result.grid, wall, scale) }
  claim if succeeds {
    every panel, crop in result.crops {
      rules.follows_fit(crop, result.grid, wall, panel, offsets[panel], scale)
    }
  }

  claim if succeeds { rules.column_gaps_hide_bezels(result, wall, offsets) }
  claim if succeeds { rules.row_gaps_hide_bezels(result, wall, offsets) }
  claim if succeeds {
    rules.are_placed(result.crops, result.grid.x, result.grid.y, wall, offsets, scale)
  }

  // A wall is refused only if it has to be, and for a reason that's true.
  claim fails == not rules.can_be_laid_out(wall, offsets, scale)
  claim if fails :empty_crops { rules.has_empty_crops(wall, scale) }
  claim if fails :too_large(_, _) { not rules.fits_source(wall, offsets, scale) }
  claim if fails :overlap(first, second) { rules.collide(wall, offsets, scale, first, second) }
  claim never panics

  at_corner = grid_at(wall, scale)
  if at_corner.width == 0 or at_corner.height == 0 { fail NoLayout.empty_crops }
  unmoved = uncentred_crops(wall, offsets, scale)
  used = bounds(unmoved)
  proof outline_decides_fit(unmoved, used, wall, offsets, scale)
  if not used.fits_in(wall.source) { fail NoLayout.too_large(used.width, used.height) }

  grid = Grid {
    ..at_corner,
    x: (wall.source.width - used.width) / 2 - used.x,
    y: (wall.source.height - used.height) / 2 - used.y,
  }

  crops = place_crops(wall, grid, offsets, scale)
  proof moving_centres(
    unmoved,
    crops,
    used,
    Rect { ..used, x: used.x + grid.x, y: used.y + grid.y },
    wall.source,
  )
  prove rules.are_placed(crops, grid.x, grid.y, wall, offsets, scale)
  refuse_overlaps(crops)
  layout = Layout { scale, grid, crops }
  proof gaps_follow_edges(layout, wall, offsets)
  layout
}

// Returns a scale at which the crops fit in the source, but wouldn't at the next one up, unless the
// panels alone already fill the source. If none fits, it returns the smallest, which `plan`
// refuses.
pub fn filling_scale(wall: Wall, offsets: [Offset]) -> Scale {
  require offsets.size == wall.panel_count()
  claim never panics
  claim result.units == 1 or rules.fits_source(wall, offsets, result)
  claim every next: Scale {
    if next.units == result.units + 1 {
      not rules.fits_source(wall, offsets, next) or rules.overfills_source(wall, next)
    }
  }

  // A binary search, in millionths. It stops at the scale that a wall with no bezels would have, so
  // that a perfect match gets 1, and not a little more that rounds to the same crops.
  var low = 1
  var high = min(
    wall.source.width * 1_000_000 / (wall.columns * wall.panel.width),
    wall.source.height * 1_000_000 / (wall.rows * wall.panel.height),
  )
  while low < high {
    invariant 1 <= low <= 62_500_000_000 and high <= 62_500_000_000
    invariant low == 1 or rules.fits_source(wall, offsets, Ratio.units(low))

    // The scale just above `high` has been ruled out.
    invariant every next: Scale {
      if next.units == high + 1 {
        not rules.fits_source(wall, offsets, next) or rules.overfills_source(wall, next)
      }
    }

    middle = (low + high + 1) / 2
    scale: Scale = Ratio.units(middle)
    crops = uncentred_crops(wall, offsets, scale)
    used = bounds(crops)
    if used.fits_in(wall.source) { low = middle } else { high = middle - 1 }
  }

  Ratio.units(low)
}

// An installer whose fitted panels overlap is told to use the even grid, so that must never
// overlap.
pub proof fn even_grid_stays_apart(
  wall: Wall,
  offsets: [Offset],
  scale: Scale,
  first: Int,
  second: Int,
) {
  require every offset in offsets { offset == Offset {} }
  claim not rules.collide(wall, offsets, scale, first, second)

  // Two panels are in different columns or different rows, and so at least a crop apart that way.
  if 0 <= first < second < offsets.size {
    steps_apart(
      first % wall.columns,
      second % wall.columns,
      rules.crop_width(wall, scale),
      rules.bezel_gap(wall.bezel_mm.right.units + wall.bezel_mm.left.units, wall, scale),
    )
    steps_apart(
      first / wall.columns,
      second / wall.columns,
      rules.crop_height(wall, scale),
      rules.bezel_gap(wall.bezel_mm.bottom.units + wall.bezel_mm.top.units, wall, scale),
    )
  }
}
