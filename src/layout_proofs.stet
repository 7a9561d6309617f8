// The lemmas behind the claims in layout.stet.
part of layout

// Crops that are all moved alike take their outline with them.
proof fn moving_centres(before: [Rect], after: [Rect], from: Rect, to: Rect, frame: Frame) {
  require rules.is_outline(from, before), rules.has_even_margins(to, frame)
  require to.width == from.width, to.height == from.height, after.size == before.size
  require every panel, crop in after {
    crop.x - before[panel].x == to.x - from.x
      and crop.y - before[panel].y == to.y - from.y
      and crop.width == before[panel].width
      and crop.height == before[panel].height
  }

  claim rules.is_centred(after, frame)
}

proof fn outline_decides_fit(
  crops: [Rect],
  used: Rect,
  wall: Wall,
  offsets: [Offset],
  scale: Scale,
) {
  require rules.are_placed(crops, 0, 0, wall, offsets, scale), rules.is_outline(used, crops)
  claim used.fits_in(wall.source) == rules.fits_source(wall, offsets, scale)
}

proof fn gaps_follow_edges(layout: Layout, wall: Wall, offsets: [Offset]) {
  require layout.crops.size == offsets.size
  require every panel, crop in layout.crops {
    crop.width == layout.grid.width
      and crop.height == layout.grid.height
      and crop.x
        == layout.grid.x
          + (panel % wall.columns) * (crop.width + layout.grid.gap_x)
          + rules.rounded(offsets[panel].x.units * layout.scale.units, 1_000_000_000)
      and crop.y
        == layout.grid.y
          + (panel / wall.columns) * (crop.height + layout.grid.gap_y)
          + rules.rounded(offsets[panel].y.units * layout.scale.units, 1_000_000_000)
  }

  claim rules.column_gaps_hide_bezels(layout, wall, offsets)
  claim rules.row_gaps_hide_bezels(layout, wall, offsets)

  // Neighbours are one column or one row apart.
  prove every right in 1..offsets.size {
    if right % wall.columns != 0 { (right - 1) % wall.columns == right % wall.columns - 1 }
  }

  prove every below in wall.columns..offsets.size {
    (below - wall.columns) / wall.columns == below / wall.columns - 1
  }
}

proof fn steps_apart(a: Int, b: Int, size: Int, gap: Int) {
  claim if a != b and size >= 0 and gap >= 0 { (a * (size + gap) - b * (size + gap)).abs() >= size }
}

// These two keep the layout's arithmetic far from overflowing.
spec fn has_bounded_lengths(grid: Grid) -> Bool {
  0 <= grid.width <= max_length
    and 0 <= grid.height <= max_length
    and 0 <= grid.gap_x <= max_length
    and 0 <= grid.gap_y <= max_length
}

spec fn is_bounded(rect: Rect) -> Bool {
  rect.x.abs() <= 2000 * max_length
    and rect.y.abs() <= 2000 * max_length
    and 0 <= rect.width <= max_length
    and 0 <= rect.height <= max_length
}
