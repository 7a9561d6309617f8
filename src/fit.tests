// Sound walls are measured truly, through a bent lens too (rules 7 and 8 of NOTES.md).
import random
import ./checks { error_in, expect_fit, faults_in, is_set_aside, offset_error }
import ./dots { Dot }
import ./lens { Bend }
import ./photos {
  Hang, Roll, Slant, View, all_nine, any_photo, corners, framed, from_the_side, hung_true,
  keep_dots_of_all, mirrored, photo_pixel, photo_size, photograph, read_by_eye, shifted,
  through_lens,
}
import ./samples { sample_wall }
import ./search { fit_panels }
import ./wall { Bezels, PanelCount, Resolution }

type Count = Int where 2 <= it <= 5
type Percent = Int where -100 <= it <= 100

test "one crooked panel is found exactly, from wherever the photo was taken" (
  rows: Count,
  columns: Count,
  which: u8,
  amounts: [Percent; 4],
  side: Slant,
  above: Slant,
  roll: Roll,
) {
  wall = sample_wall(rows, columns)
  var hangs = hung_true(wall)
  hangs[Int(which) % hangs.size] = Hang {
    tilt: F64(amounts[0]) / 50.0,
    scale: 1.0 + F64(amounts[1]) / 5000.0,
    x: F64(amounts[2]) / 5.0,
    y: F64(amounts[3]) / 5.0,
  }

  view = View { side: F64(side), above: F64(above), roll: F64(roll) }
  for panel, fit in fit_panels(wall, photograph(wall, hangs, view)).panels {
    expect_fit(fit, hangs[panel])
    expect fit.worst_miss < 1e-3
  }
}

test "every panel may be crooked, and four dots are enough" {
  wall = sample_wall(1, 5)
  hangs = [
    Hang { tilt: 0.3, scale: 1.002, x: -2.0, y: 0.0 },
    Hang { tilt: -0.2, scale: 1.0, x: 1.5, y: -3.0 },
    Hang { tilt: 0.0, scale: 0.997, x: 4.0, y: 2.2 },
    Hang { tilt: 0.1, scale: 0.999, x: 0.0, y: 5.0 },
    Hang { tilt: -0.4, scale: 1.001, x: -0.7, y: -1.0 },
  ]
  var seen = photograph(wall, hangs, from_the_side)
  keep_dots_of_all(edit seen, corners)
  for panel, fit in fit_panels(wall, seen).panels { expect_fit(fit, hangs[panel]) }
}

test "a mirrored photo gives the same fit, whichever dots were entered" {
  wall = sample_wall(2, 2)
  hangs = [Hang {}, Hang { tilt: 0.3, x: 3.0, y: 2.0 }, Hang {}, Hang {}]
  mirror = each(vec2(1.0, 1.0), vec2(1.0, -1.0), vec2(-1.0, 1.0))
  entered = each(all_nine, corners, "2468", "1357", "1235")
  var seen = photograph(wall, hangs, from_the_side)
  keep_dots_of_all(edit seen, entered)
  for panel, fit in fit_panels(wall, mirrored(seen, mirror)).panels {
    expect_fit(fit, hangs[panel])
  }
}

test "panels of any shape can be fitted, with any bezels" {
  (width, height) = each((1080, 1920), (1366, 767), (3840, 600), (17, 19))
  wall = Wall {
    ..sample_wall(2, 3),
    panel: Resolution { width, height },
    picture_width_mm: 527.04,
    bezel_mm: each(
      Bezels { left: 0, right: 0, top: 0, bottom: 0 },
      Bezels { left: 19, right: 7.5, top: 1.25, bottom: 31 },
    ),
  }

  var hangs = hung_true(wall)
  hangs[4] = Hang { tilt: -0.4, scale: 1.003, x: 0.5, y: -0.75 }
  for panel, fit in fit_panels(wall, photograph(wall, hangs, from_the_side)).panels {
    expect_fit(fit, hangs[panel])
  }
}

test "the smallest walls can be fitted" {
  hangs = each([Hang {}][..], [Hang {}, Hang { x: 3.0, y: 2.0 }][..])
  wall = sample_wall(1, hangs.size)
  for panel, fit in fit_panels(wall, photograph(wall, hangs, from_the_side)).panels {
    expect_fit(fit, hangs[panel])
  }
}

// A photo pixel is about 1.45 panel pixels here, so rounding puts a dot out by 0.6 of those on
// average (root mean square). Errors at the seams grow in proportion to that.
test "dots read to the nearest pixel leave the seams about as far out as the dots are" {
  wall = sample_wall(3, 3)
  var errors = List<F64>()
  for side in [-25.0, 0.0, 6.5, 15.0] {
    for roll in -10..=10 {
      seen = photograph(wall, hung_true(wall), View { side, above: 7.0, roll: F64(roll) })
      fits = fit_panels(wall, read_by_eye(seen)).panels
      for panel, fit in fits {
        here = Hang { x: F64(fit.offset.x), y: F64(fit.offset.y) }
        if panel % 3 > 0 { errors.push(offset_error(fits[panel - 1], here)) }
        if panel >= 3 { errors.push(offset_error(fits[panel - 3], here)) }
      }
    }
  }

  expect (errors.sum(error => error * error) / F64(errors.size)).sqrt() < 0.6
  expect errors.all(error => error < 2.0)
}

// A single row or column has the least to hold the perspective steady. The limits are in photo
// pixels, about a quarter above the worst that 300 photos of each wall gave.
test "a single row or column of shifted panels is measured almost as well, and none is named" {
  (rows, columns) = each((1, 2), (1, 3), (1, 4), (1, 8), (4, 1))
  (entered, typical_limit, worst_limit) = each((all_nine, 0.7, 2.5), (corners, 0.9, 3.0))
  wall = sample_wall(rows, columns)
  var errors = List<F64>(), rng = random.new(1)
  for _ in 0..60 {
    hangs = shifted(wall, edit rng)
    view = View {
      side: rng.float() * 60.0 - 30.0,
      above: rng.float() * 30.0 - 15.0,
      roll: rng.float() * 20.0 - 10.0,
    }

    var seen = read_by_eye(photograph(wall, hangs, view))
    keep_dots_of_all(edit seen, entered)
    fits = fit_panels(wall, seen).panels
    for panel, fit in fits {
      expect faults_in(wall, fit) == []
      expect fit.tilt_degrees.abs() < 0.15
      if panel == 0 { continue }
      step = error_in(fit, hangs[panel]) - error_in(fits[panel - 1], hangs[panel - 1])
      errors.push(step.length() / photo_pixel(wall))
    }
  }

  expect (errors.sum(error => error * error) / F64(errors.size)).sqrt() < typical_limit
  expect errors.all(error => error < worst_limit)
}

test "dots that are all at one point have no fit" {
  heap: PanelDots = List.filled_by(9, index => Dot { number: index + 1, at: vec2(5.0, 5.0) })
  expect fit_panels(sample_wall(1, 2), [heap, heap]) fails NoFit {}
}

test "any dots at all are fitted or refused, without a panic" (points: [(F64, F64); 8]) {
  var form = "panel,dot,x,y\n"
  for index, (x, y) in points { form.add("r1c{index / 4 + 1},{index % 4 + 1},{x},{y}\n") }
  wall = sample_wall(1, 2)
  seen = dots.parse(wall, form) catch _ { return }
  _ = fit_panels(wall, seen) catch NoFit(_) { return }
}

fn slightly_crooked(wall: Wall, edit rng: random.Rng) -> List<Hang> {
  List.filled_by(wall.panel_count(), _ => Hang {
    tilt: rng.float() * 0.8 - 0.4,
    scale: 0.997 + rng.float() * 0.006,
    x: rng.float() * 16.0 - 8.0,
    y: rng.float() * 16.0 - 8.0,
  })
}

fn expect_same_fits(fits: [PanelFit], perfect: [PanelFit]) {
  for panel, fit in fits {
    other = perfect[panel]
    (x, y) = (F64(other.offset.x), F64(other.offset.y))
    expect_fit(fit, Hang { tilt: other.tilt_degrees, scale: other.scale, x, y })
    expect fit.worst_miss < 1e-3
  }
}

type Shape = Int where 0 <= it < shapes.size
const shapes = [(1, 2), (2, 1), (1, 3), (2, 2), (5, 1), (2, 3), (3, 3), (1, 12), (4, 4)]

test "a bend that's given is undone, wherever the wall is in the photo" (
  shape: Shape,
  bend: Bend,
  seed: u32,
) {
  wall = sample_wall(shapes[shape].0, shapes[shape].1)
  var rng = random.new(seed)
  hangs = slightly_crooked(wall, edit rng)
  seen = any_photo(wall, hangs, (10.0).pow(-2.0 * rng.float()), edit rng)
  fitted = fit_panels(wall, through_lens(seen, F64(bend)), correction: :given(photo_size, bend))
  expect fitted.bend == bend
  expect_same_fits(fitted.panels, fit_panels(wall, seen).panels)
}

test "a bend of 0 changes nothing, even with reading noise and a wrong panel" (seed: u32) {
  wall = sample_wall(2, 3)
  var rng = random.new(seed)
  var seen = read_by_eye(any_photo(wall, hung_true(wall), 0.9, edit rng))
  seen[rng.below(6)] = seen[rng.below(6)]
  expect fit_panels(wall, seen, correction: :given(photo_size, 0)) == fit_panels(wall, seen)
}

test "a miss is in the pixels of the photo as it was taken" {
  wall = sample_wall(3, 3)
  bend: Bend = each(-10, 10)
  square_on = framed(photograph(wall, hung_true(wall), View {}), 1.0, Vec2.zero())
  var seen = through_lens(square_on, F64(bend))
  seen[0][0].at.x += 50.0
  fit = fit_panels(wall, seen, correction: :given(photo_size, bend)).panels[0]
  expect fit.worst_dot == 1 and (fit.worst_miss - 50.0).abs() < 0.1
}

// The wall runs from filling the photo down to a hundredth of it.
test "a bend is measured and undone, wherever the wall is in the photo" (shape: Shape, seed: u32) {
  wall = sample_wall(shapes[shape].0, shapes[shape].1)
  var rng = random.new(seed)
  hangs = slightly_crooked(wall, edit rng)
  seen = any_photo(wall, hangs, (10.0).pow(-2.0 * rng.float()), edit rng)
  perfect = fit_panels(wall, seen).panels
  for bend in [-10.0, 10.0, rng.float() * 20.0 - 10.0] {
    fitted = fit_panels(wall, through_lens(seen, bend), correction: :measured(photo_size))
    expect (F64(fitted.bend) - bend).abs() < 0.01
    expect_same_fits(fitted.panels, perfect)
  }
}

test "a long row that's small and in a corner of the photo doesn't lose its bend" {
  wall = sample_wall(1, 40)
  view = View { side: each(-45.0, 45.0), above: 30.0, roll: each(0.0, 37.0) }
  seen = framed(photograph(wall, hung_true(wall), view), each(0.3, 0.03), vec2(1.0, 1.0))
  fitted = fit_panels(wall, through_lens(seen, -10.0), correction: :measured(photo_size))
  expect fitted.bend == -10
  for fit in fitted.panels { expect_fit(fit, Hang {}) }
}

test "a bend that's out of range is still measured, so that it can be reported" {
  wall = sample_wall(2, 2)
  bend = each(-25.0, -10.01, 10.01, 40.0)
  seen = framed(photograph(wall, hung_true(wall), from_the_side), 0.8, Vec2.zero())
  expect F64(fit_panels(wall, through_lens(seen, bend), correction: :measured(photo_size)).bend)
    == bend
}

test "with dots read to the nearest pixel, a measured bend leaves each panel within 2 pixels" {
  wall = sample_wall(3, 3)
  bend = each(-10.0, -2.0, 0.0, 0.5, 10.0)
  view = View { side: each(-25.0, 0.0, 15.0), above: 7.0, roll: each(-4.0, 1.0) }
  seen = framed(photograph(wall, hung_true(wall), view), 0.9, vec2(0.3, -0.5))
  fitted =
    fit_panels(wall, read_by_eye(through_lens(seen, bend)), correction: :measured(photo_size))
  expect (F64(fitted.bend) - bend).abs() < 0.2
  for fit in fitted.panels {
    expect faults_in(wall, fit) == [] and offset_error(fit, Hang {}) < 2.0
  }
}

test "on a wall with more panels than the solver's sample, a wrong one has no say in the bend" {
  wall = sample_wall(7, 7)
  var hangs = hung_true(wall)
  hangs[10] = Hang { tilt: 0.3, x: 3.0, y: -2.0 }
  var seen =
    through_lens(framed(photograph(wall, hangs, from_the_side), 0.9, vec2(-1.0, 0.5)), -7.5)
  seen[48] = seen[0]
  fitted = fit_panels(wall, seen, correction: :measured(photo_size))
  expect fitted.bend == -7.5 and is_set_aside(wall, fitted.panels[48])
  for panel, fit in fitted.panels[..48] { expect_fit(fit, hangs[panel]) }
}

// From a start of no bend, these settle at 8.67% and -2.53%.
test "a second bend that fits almost as well doesn't hide the true one" {
  wall = sample_wall(15, 15)
  (bend, view) = each(
    (-10.0, View { side: 5.0, above: 15.0, roll: 35.0 }),
    (10.0, View { side: -5.0, above: 15.0, roll: 75.0 }),
  )
  seen = framed(photograph(wall, hung_true(wall), view), 0.1, vec2(1.0, 1.0))
  fitted = fit_panels(wall, through_lens(seen, bend), correction: :measured(photo_size))
  expect F64(fitted.bend) == bend
  for fit in fitted.panels { expect_fit(fit, Hang {}) }
}

test "any dots inside a photo are fitted through a lens or refused, without a panic" (
  points: [(u16, u16); 10],
  bend: Bend?,
) {
  shrink = each(1.0, 1e-300)
  seen: List<PanelDots> = List.filled_by(2, panel => List.filled_by(5, index => {
    (x, y) = points[panel * 5 + index]
    Dot { number: 2 * index + 1, at: vec2(F64(x % 6001), F64(y % 4001)) * shrink }
  }))

  correction: Correction = if bend is some(known) {
    :given(photo_size, known)
  } else {
    :measured(photo_size)
  }

  _ = fit_panels(sample_wall(1, 2), seen, correction: correction) catch NoFit(_) { return }
}

table Format | width: Int | height: Int {
  full_hd    | 1920       | 1080
  portrait   | 1080       | 1920
  bar        | 1920       | 360
  strip      | 3840       | 200
}

// A wall that hangs true, with exact dots and a perfect lens.
fn expect_found_true(rows: PanelCount, columns: PanelCount, format: Format, view: View) {
  panel = Resolution { width: format.width, height: format.height }
  wall = Wall { ..sample_wall(rows, columns), panel }
  seen = framed(photograph(wall, hung_true(wall), view), 1.0, Vec2.zero())
  for correction in [Correction.uncorrected, :measured(photo_size)] {
    fitted = fit_panels(wall, seen, correction: correction)
    expect fitted.bend == 0
    for fit in fitted.panels {
      expect faults_in(wall, fit) == []
      expect_fit(fit, Hang {})
    }
  }
}

type Steep = Int where -75 <= it <= 75
type Nearness = Int where 55 <= it <= 200  // hundredths of the wall's length

test "a true row or column of any length is found true, however near and steep the view" (
  length: PanelCount,
  is_column: Bool,
  format: Format,
  along: Steep,
  across: Slant,
  roll: Roll,
  distance: Nearness,
) {
  set_time_limit(120s)
  (side, above) = if is_column { (across, along) } else { (along, across) }
  view = View {
    side: F64(side),
    above: F64(above),
    roll: F64(roll),
    distance: F64(distance) / 100.0,
  }

  if is_column {
    expect_found_true(length, 1, format, view)
  } else {
    expect_found_true(1, length, format, view)
  }
}

test "so are the longest walls, of the thinnest panels" {
  (rows, columns, view) = each(
    (1, 256, View { side: -21.0, above: 29.0, distance: 2.0 }),
    (1, 28, View { side: -37.0, distance: 0.55 }),
    (2, 100, View { side: 65.0, distance: 0.55 }),
    (160, 1, View { side: -24.0, above: 62.0, distance: 0.55 }),
  )
  expect_found_true(rows, columns, :strip, view)
}
