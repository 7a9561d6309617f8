import ./samples { sample_wall }
import ./wall { Bezels, Resolution }

fn in_place(wall: Wall) -> List<Offset> { List.filled(wall.panel_count(), Offset {}) }

fn corners(layout: Layout) -> List<(Int, Int)> { layout.crops.map(crop => (crop.x, crop.y)) }

test "panels that hang true get a centred grid, with the rounded bezels between them" {
  wall = sample_wall(2, 3)
  layout = plan(wall, in_place(wall), 1)
  expect corners(layout)
    == [(950, 1072), (2880, 1072), (4810, 1072), (950, 2167), (2880, 2167), (4810, 2167)]
  expect layout.crops.all(crop => crop.width == 1920 and crop.height == 1080)
}

test "sizes and gaps follow the scale, and halves round up" {
  wall = sample_wall(2, 2)

  // 1920, 1080, 10.4 and 14.6 become 600, 337.5, 3.25 and 4.5625.
  expect plan(wall, in_place(wall), 0.3125).grid
    == Grid { x: 3238, y: 1819, width: 600, height: 338, gap_x: 3, gap_y: 5 }
}

test "a crop follows its panel, to the nearest pixel" {
  wall = sample_wall(1, 3)
  layout = plan(wall, [Offset {}, Offset { x: 3.499, y: -1.5 }, Offset { x: 0.499 }], 1)
  expect corners(layout) == [(950, 1621), (2883, 1619), (4810, 1621)]
}

test "crops may touch, but not overlap, even corner to corner" {
  wall = sample_wall(2, 2)
  expect plan(wall, [Offset { x: 10 }, Offset {}, Offset {}, Offset {}], 1).crops.size == 4
  expect plan(wall, [Offset { x: 11 }, Offset {}, Offset {}, Offset {}], 1) fails :overlap(0, 1)
  staggered = [Offset { x: 11, y: 16 }, Offset { x: 11 }, Offset { y: 16 }, Offset {}]
  expect plan(wall, staggered, 1) fails :overlap(0, 3)
}

test "a scale that's too large or too small is refused" {
  wall = sample_wall(2, 2)
  expect plan(wall, in_place(wall), 2) fails :too_large(7701, 4349)
  expect plan(wall, in_place(wall), 0.0004) fails :empty_crops
}

test "the ends of every range are refused without overflow" {
  wall = Wall {
    ..sample_wall(256, 256),
    panel: Resolution { width: 100_000, height: 100_000 },
    picture_width_mm: 1,
    bezel_mm: Bezels { left: 10_000, right: 10_000, top: 10_000, bottom: 10_000 },
  }

  var offsets = List.filled(wall.panel_count(), Offset { x: 1_000_000_000, y: 1_000_000_000 })
  offsets[0] = Offset { x: -1_000_000_000, y: -1_000_000_000 }
  expect plan(wall, offsets, 100_000) fails :too_large(_, _)
}

type Few = Int where 1 <= it <= 3
type SmallScale = Ratio where 0.05 <= it <= 1
type SmallShift = Pixels where -4 <= it <= 4

// A wall that's small enough to paint pixel by pixel, with one millimetre to a panel pixel.
fn tiny_wall(rows: Few, columns: Few, bezel: Few) -> Wall {
  Wall {
    source: Frame { width: 80, height: 70 },
    rows,
    columns,
    panel: Resolution { width: 20, height: 16 },
    picture_width_mm: 20,
    bezel_mm: Bezels { left: Millimetres(bezel), right: 0.3, top: 0, bottom: Millimetres(bezel) },
  }
}

test "painting the crops never paints a pixel twice, or one outside the source" (
  rows: Few,
  columns: Few,
  bezel: Few,
  shifts: [(SmallShift, SmallShift); 9],
  scale: SmallScale,
) {
  wall = tiny_wall(rows, columns, bezel)
  offsets = shifts[..rows * columns].map(((x, y)) => Offset { x, y })
  layout = plan(wall, offsets, scale) catch :overlap(_, _) { return }

  var painted = Set<(Int, Int)>()
  for crop in layout.crops {
    for x in crop.x..crop.x + crop.width {
      for y in crop.y..crop.y + crop.height {
        expect 0 <= x < 80 and 0 <= y < 70 and not painted.has((x, y))
        painted.add((x, y))
      }
    }
  }
}

test "the filling scale is 1 for a wall that matches its source" {
  wall = Wall { ..sample_wall(4, 4), bezel_mm: Bezels { left: 0, right: 0, top: 0, bottom: 0 } }
  expect filling_scale(wall, in_place(wall)) == 1
}

test "the filling scale fits, and leaves no room for another pixel on each crop and gap" (
  rows: Few,
  columns: Few,
  bezel: Few,
  shift: SmallShift,
) {
  wall = tiny_wall(rows, columns, bezel)
  var offsets = in_place(wall)
  offsets[offsets.size - 1] = Offset { x: shift.abs(), y: shift.abs() }
  used = bounds(plan(wall, offsets, filling_scale(wall, offsets)).crops)
  expect 80 - used.width < 2 * columns or 70 - used.height < 2 * rows
}

test "a source that's too small for any scale is refused" {
  wall = Wall { ..sample_wall(2, 3), source: Frame { width: 2, height: 2 } }
  expect plan(wall, in_place(wall), filling_scale(wall, in_place(wall))) fails :empty_crops
}

// The model works in floats, which are exact here, as the scale and the shifts are in quarters.
type Quarters = Int where -16 <= it <= 16

test "a wall is refused only if it has to be" (
  rows: Few,
  columns: Few,
  bezel: Few,
  shifts: [(Quarters, Quarters); 9],
  size: Few,
) {
  scale = 0.25 + 0.5 * F64(size)
  (width, height) = ((20.0 * scale).round(), (16.0 * scale).round())
  (gap_x, gap_y) = (((F64(bezel) + 0.3) * scale).round(), (F64(bezel) * scale).round())
  places = List.filled_by(
    rows * columns,
    panel => (
      F64(panel % columns) * (width + gap_x) + (F64(shifts[panel].0) / 4.0 * scale).round(),
      F64(panel / columns) * (height + gap_y) + (F64(shifts[panel].1) / 4.0 * scale).round(),
    ),
  )
  var is_possible = true
  for index, a in places {
    for b in places[..index] {
      (across, down) = ((a.0 - b.0).abs(), (a.1 - b.1).abs())
      if across < width and down < height { is_possible = false }
      if across + width > 80.0 or down + height > 70.0 { is_possible = false }
    }
  }

  offsets = shifts[..rows * columns].map(((x, y)) => Offset {
    x: Pixels.units(250 * x),
    y: Pixels.units(250 * y),
  })

  _ = plan(
    tiny_wall(rows, columns, bezel),
    offsets,
    Ratio.units(250_000 + 500_000 * size),
  ) catch _ {
    expect not is_possible
    return
  }

  expect is_possible
}
