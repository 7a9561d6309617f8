// Rule 6 of NOTES.md, for one mistyped dot. The solver, the search and the faults each have a part
// in that, so these test them together.
import math { tau }
import random
import extra/space
import ./checks {
  all_but, error_in, expect_true_seams, faults_in, is_set_aside, named, offset_error, verdict_from,
}
import ./faults
import ./fit { Typo }
import ./lens { Bend, Correction }
import ./pattern { DotNumber }
import ./photos {
  Hang, Roll, Slant, View, any_photo, corners_and_middle, from_the_side, hung_true, keep_dots,
  mistype, photo_pixel, photo_size, photograph, read_by_eye, shifted, some_dots, through_lens,
  usual_photo,
}
import ./samples { DotCount, SmallShape, sample_wall, small_wall }
import ./search { fit_panels }

// Among all nine dots, it's picked out.

test "a mistyped dot is picked out, and spoils no panel's offset" (which: u8, dot: DotNumber) {
  wall = sample_wall(2, 2)
  var seen = photograph(wall, hung_true(wall), from_the_side)
  mistyped = Int(which) % 4
  slip = each(-20.0, 300.0, 27_000.0)
  seen[mistyped][dot - 1].at.x += slip
  fits = fit_panels(wall, seen).panels
  expect fits[mistyped].worst_dot == dot and (fits[mistyped].worst_miss - slip.abs()).abs() < 0.1
  for panel, fit in fits {
    expect offset_error(fit, Hang {}) < 0.1
    expect panel == mistyped or fit.worst_miss < 0.1
  }
}

test "a mistyped corner dot is picked out on a wall of one panel" {
  wall = sample_wall(1, 1)
  var seen =
    read_by_eye(photograph(wall, hung_true(wall), View { side: each(-40.0, 40.0), above: 20.0 }))
  dot = each(1, 3, 7, 9)
  seen[0][dot - 1].at.x += each(-100.0, -18.0, 18.0, 100.0)
  expect fit_panels(wall, seen).panels[0].worst_dot == dot
}

test "of nine dots, any one that's mistyped is picked out, on any wall and from any side" (
  side: Slant,
  above: Slant,
  roll: Roll,
  seed: u32,
) {
  var rng = random.new(seed)
  view = View { side: F64(side), above: F64(above), roll: F64(roll) }
  for (rows, columns) in [(1, 1), (1, 2), (2, 1), (2, 2)] {
    wall = sample_wall(rows, columns)
    for dot in 1..=9 {
      var seen = read_by_eye(photograph(wall, hung_true(wall), view))
      mistyped = rng.below(seen.size)

      // From 10 to 10,000 pixels, in any direction.
      slip = (10.0).pow(1.0 + 3.0 * rng.float())
      seen[mistyped][dot - 1].at += space.direction(rng.float() * tau) * slip
      fit = fit_panels(wall, seen).panels[mistyped]
      expect fit.worst_dot == dot and (fit.worst_miss - slip).abs() < faults.default_tolerance
    }
  }
}

test "in a noisy single row, a mistyped dot is named and the seams stay as good" {
  wall = sample_wall(1, 4)
  (mistyped, dot) = (each(0..4), each(0..9))
  var seen = read_by_eye(photograph(wall, hung_true(wall), from_the_side))
  seen[mistyped][dot].at.y += each(-8.0, 900.0)
  fits = fit_panels(wall, seen).panels
  expect fits[mistyped].worst_dot == dot + 1
  for panel, fit in fits {
    expect faults_in(wall, fit) == if panel == mistyped { [:stray_dot] } else { [] }
    if panel == 0 { continue }
    step = error_in(fit, Hang {}) - error_in(fits[panel - 1], Hang {})
    expect step.length() / photo_pixel(wall) < 2.5
  }
}

test "while the bend is measured, any one mistyped dot of nine is still picked out" (
  bend: Bend,
  dot: DotNumber,
  seed: u32,
) {
  var rng = random.new(seed)
  for (rows, columns) in [(1, 1), (1, 2), (2, 2)] {
    wall = sample_wall(rows, columns)
    var seen = read_by_eye(through_lens(any_photo(wall, hung_true(wall), 0.9, edit rng), F64(bend)))
    mistyped = rng.below(seen.size)

    // From 10 to 1,000 pixels, in any direction.
    slip = (10.0).pow(1.0 + 2.0 * rng.float())
    seen[mistyped][dot - 1].at += space.direction(rng.float() * tau) * slip
    fits = fit_panels(wall, seen, correction: :measured(photo_size)).panels
    expect fits[mistyped].worst_dot == dot
    for panel, fit in fits {
      expect faults_in(wall, fit) == if panel == mistyped { [:stray_dot] } else { [] }
    }
  }
}

// Among fewer, it has no say, or else its panel is set aside.

test "of five or more exact dots, any that's mistyped is named, and spoils no seam nor the bend" (
  shape: SmallShape,
  count: DotCount,
  bend: Bend?,
  seed: u32,
) {
  set_time_limit(120s)
  wall = small_wall(shape)
  correction: Correction = if bend is none { :uncorrected } else { :measured(photo_size) }
  var rng = random.new(seed)
  hangs = shifted(wall, edit rng)
  photo = through_lens(usual_photo(wall, hangs, edit rng), F64(bend else 0))
  sound = some_dots(photo, count, edit rng)
  wrong = rng.below(sound.size)
  for index in 0..count {
    var seen = copy sound
    mistype(edit seen[wrong][index], edit rng)
    fitted = fit_panels(wall, seen, correction: correction)
    expect named(wall, fitted.panels) == [wrong]
    expect fitted.panels[wrong].worst_dot == seen[wrong][index].number
    expect fitted.bend_doubt is none and fitted.bend == (bend else 0)
    expect_true_seams(wall, fitted, hangs)
  }
}

test "a panel with one mistyped dot is still a witness, if it has a dot to spare" {
  wall = sample_wall(1, 3)
  var seen = photograph(wall, hung_true(wall), from_the_side)
  seen[1][4].at.x += 50.0
  expect fit_panels(wall, seen)
    == verdict_from(wall, seen, [0, 1, 2], typo: Typo { panel: 1, index: 4 })
  keep_dots(edit seen[1], corners_and_middle)
  expect fit_panels(wall, seen)
    == verdict_from(wall, seen, [0, 1, 2], typo: Typo { panel: 1, index: 2 })
  keep_dots(edit seen[1], "1357")
  expect fit_panels(wall, seen) == verdict_from(wall, seen, [0, 2])
}

// Of a lone panel's corners and middle, a corner could be any of the three dots on its diagonal.
// Only the middle is on both.
test "a panel is set aside just when the dots can't show which of them is mistyped" {
  wall = sample_wall(1, 1)
  dot = each(1, 3, 5, 7, 9)
  var seen = photograph(wall, hung_true(wall), View { side: 20.0 })
  seen[0][dot - 1].at.x += 60.0
  keep_dots(edit seen[0], corners_and_middle)
  expect is_set_aside(wall, fit_panels(wall, seen).panels[0]) == (dot != 5)
}

type ShortRow = Int where 3 <= it <= 5

test "one mistyped dot gets no other panel set aside, and a panel that's set aside has no say" (
  columns: ShortRow,
  is_measured: Bool,
  seed: u32,
) {
  set_time_limit(120s)
  wall = sample_wall(1, columns)
  correction: Correction = if is_measured { :measured(photo_size) } else { :uncorrected }
  var rng = random.new(seed)
  sound = some_dots(read_by_eye(usual_photo(wall, shifted(wall, edit rng), edit rng)), 5, edit rng)
  wrong = if rng.below(2) == 0 { 0 } else { columns - 1 }
  for (count, index) in [(5, 0), (5, 1), (5, 2), (5, 3), (5, 4), (4, rng.below(4))] {
    var seen = copy sound
    seen[wrong] = copy sound[wrong][..count]
    mistype(edit seen[wrong][index], edit rng)
    fitted = fit_panels(wall, seen, correction: correction)
    without = verdict_from(wall, seen, all_but([wrong], wall), correction)
    for panel in all_but([wrong], wall) {
      expect not is_set_aside(wall, fitted.panels[panel])
      if is_set_aside(wall, fitted.panels[wrong]) {
        expect fitted.bend == without.bend and fitted.panels[panel] == without.panels[panel]
      }
    }
  }
}
