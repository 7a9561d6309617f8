// Rule 6 of NOTES.md, for panels whose dots are wrong together. Mistyped dots are in
// mistyped_dot.tests.
import vectors { Vec2, vec2 }
import ./checks { all_but, all_panels, named, offset_error, severity, verdict_from }
import ./dots { Dot, PanelDots }
import ./lens { Bend, Correction }
import ./photos {
  Hang, Roll, Slant, View, all_nine, corners, from_the_side, hung_true, keep_dots, keep_dots_of_all,
  photo_size, photograph, read_by_eye, through_lens,
}
import ./samples { sample_wall }
import ./search { fit_panels }
import ./wall { Wall }

type Mistake =
  | moved_right
  | moved_far_away
  | from_a_smaller_copy
  | from_another_photo
  | stretched
  | x_and_y_swapped
  | y_upward
  | numbered_from_the_right
  | numbered_from_zero
  | all_zero

// Returns a photo's dots, as they'd be entered with the same mistake on each of the `wrong` panels.
fn entered_with(mistake: Mistake, wrong: [Int], wall: Wall, view: View) -> List<PanelDots> {
  var seen = photograph(wall, hung_true(wall), view)
  other_photo = photograph(wall, hung_true(wall), View { ..view, side: view.side - 30.0 })
  for panel in wrong {
    right: List<Vec2<F64>> = seen[panel].map(dot => dot.at)
    seen[panel] = List.filled_by(9, index => {
      at = right[index]
      Dot {
        number: index + 1,
        at: match mistake {
          :moved_right => at + vec2(1000.0, 0.0)
          :moved_far_away => at + vec2(-9e8, 3e8)
          :from_a_smaller_copy => at / 2.0
          :from_another_photo => other_photo[panel][index].at
          :stretched => vec2(at.x + (at.x - right[4].x) * 0.1, at.y)
          :x_and_y_swapped => vec2(at.y, at.x)
          :y_upward => vec2(at.x, 4000.0 - at.y)
          :numbered_from_the_right => right[index / 3 * 3 + 2 - index % 3]
          :numbered_from_zero => right[(index + 1) % 9]
          :all_zero => Vec2.zero()
        },
      }
    })
  }

  seen
}

// The wrong panels are named, and the others are found to hang true, as they do.
fn expect_only_blamed(
  wrong: [Int],
  wall: Wall,
  seen: [PanelDots],
  correction: Correction = :uncorrected,
) {
  fits = fit_panels(wall, seen, correction: correction).panels
  expect named(wall, fits) == wrong
  for panel, fit in fits {
    if wrong.has(panel) { continue }
    expect fit.offset.x.abs() <= 0.02 and fit.offset.y.abs() <= 0.02
    expect fit.tilt_degrees.abs() < 1e-3 and (fit.scale - 1.0).abs() < 1e-5
    expect fit.worst_miss < 1e-3
  }
}

test "a panel whose dots are wrong together is named, and spoils no other" {
  (rows, columns) = each((1, 3), (3, 1), (1, 4), (2, 2), (3, 3))
  wall = sample_wall(rows, columns)
  wrong = [each(0, wall.panel_count() / 2, wall.panel_count() - 1)]
  expect_only_blamed(wrong, wall, entered_with(each(Mistake.all), wrong, wall, from_the_side))
}

test "the same goes when only the corner dots are entered, for it or for the others" {
  wall = sample_wall(1, 3)
  wrong = each(0..3)
  is_wrong_one_short = each(true, false)
  var seen = entered_with(each(Mistake.all), [wrong], wall, from_the_side)
  for panel in 0..3 {
    if (panel == wrong) == is_wrong_one_short { keep_dots(edit seen[panel], corners) }
  }

  expect_only_blamed([wrong], wall, seen)
}

test "a panel whose dots are nonsense doesn't spoil the others" (seed: u32) {
  wall = sample_wall(3, 3)
  var seen = photograph(wall, hung_true(wall), from_the_side), rng = random.new(seed)
  garbled = rng.below(9)
  seen[garbled] = seen[garbled].map(dot => Dot { ..dot, at: vec2(rng.float(), rng.float()) * 4e3 })
  for panel, fit in fit_panels(wall, seen).panels {
    expect if panel == garbled { fit.worst_miss > 100.0 } else { offset_error(fit, Hang {}) < 0.25 }
  }
}

type Count = Int where 2 <= it <= 4

test "the same goes from wherever the photo was taken" (
  rows: Count,
  columns: Count,
  which: u8,
  mistake: Mistake,
  side: Slant,
  above: Slant,
  roll: Roll,
) {
  wall = sample_wall(rows, columns)
  wrong = [Int(which) % wall.panel_count()]
  view = View { side: F64(side), above: F64(above), roll: F64(roll) }
  expect_only_blamed(wrong, wall, entered_with(mistake, wrong, wall, view))
}

test "several panels with the same mistake are all named, and spoil no other" {
  (side, wrong) = each((3, [0, 5][..]), (4, [12, 13, 14, 15][..]))
  wall = sample_wall(side, side)
  expect_only_blamed(wrong, wall, entered_with(each(Mistake.all), wrong, wall, from_the_side))
}

test "panels that were read from a second photo are named, and spoil no other" {
  (rows, columns, first_wrong) = each((1, 6, 4), (2, 3, 2), (3, 3, 2), (6, 6, 4), (10, 10, 7))
  wall = sample_wall(rows, columns)
  wrong = all_panels(wall).filter(panel => wall.column_of(panel) >= first_wrong)
  view = View { side: each(10.0, 20.0), above: 5.0, roll: 1.0 }
  expect_only_blamed(wrong, wall, entered_with(:from_another_photo, wrong, wall, view))
}

type Rows = Int where 1 <= it <= 5
type Columns = Int where 3 <= it <= 7
type Spread = by_rows | by_columns | scattered

// Returns `count` panels in order: the first in rows, the first in columns, or any.
fn some_panels(wall: Wall, count: Int, spread: Spread, edit rng: random.Rng) -> List<Int> {
  var panels = all_panels(wall)
  match spread {
    :by_rows => {}
    :by_columns => panels.sort_by(panel => wall.column_of(panel))
    :scattered => rng.shuffle(edit panels)
  }

  panels[..count].sorted()
}

test "whichever minority of a wall is plainly wrong, just those are named, and spoil no other" (
  rows: Rows,
  columns: Columns,
  spread: Spread,
  side: Slant,
  above: Slant,
  seed: u32,
) {
  wall = sample_wall(rows, columns)
  var rng = random.new(seed)
  wrong = some_panels(wall, rng.between(1, (wall.panel_count() - 1) / 2), spread, edit rng)

  // Panels from a second photo are the hardest, since they agree with each other.
  view = View { side: F64(side), above: F64(above), roll: rng.float() * 360.0 }
  any_mistake = Mistake.all[rng.below(Mistake.all.size)]
  for mistake in [Mistake.from_another_photo, any_mistake] {
    seen = entered_with(mistake, wrong, wall, view)

    // A mistake can leave a panel about where it was, and then it may rightly go unnamed.
    sound = all_but(wrong, wall)
    truth = verdict_from(wall, seen, sound).panels
    if wrong.all(panel => severity(wall, truth[panel]) > 2.0) {
      expect_only_blamed(wrong, wall, seen)
    }
  }
}

test "with reading noise, the other panels' fits are exactly as if the wrong one weren't there" {
  (rows, columns) = each((1, 4), (2, 2))
  wall = sample_wall(rows, columns)
  first = fit_panels(wall, read_by_eye(entered_with(:all_zero, [3], wall, from_the_side))).panels
  second =
    fit_panels(wall, read_by_eye(entered_with(each(Mistake.all), [3], wall, from_the_side))).panels
  expect first[..3] == second[..3]
}

test "a sound panel that was left out along with the wrong one is brought back" {
  wall = sample_wall(3, 3)
  seen = read_by_eye(entered_with(each(Mistake.all), [8], wall, from_the_side))
  expect fit_panels(wall, seen) == verdict_from(wall, seen, all_but([8], wall))
}

test "a mistake near the tolerance is either overlooked, or named and left out" {
  (rows, columns) = each((1, 3), (3, 3))
  wall = sample_wall(rows, columns)
  stretch = 0.002 * F64(each(1..=20))
  var seen = photograph(wall, hung_true(wall), from_the_side)
  seen[0] = seen[0].map(dot => Dot { ..dot, at: dot.at.times(vec2(1.0 + stretch, 1.0)) })
  keep_dots_of_all(edit seen, corners)
  fits = fit_panels(wall, seen).panels
  if named(wall, fits) == [] {
    expect stretch < 0.025
  } else {
    expect named(wall, fits) == [0] and fits == verdict_from(wall, seen, all_but([0], wall)).panels
  }
}

test "if no panels agree, half of them are still witnesses" {
  wall = sample_wall(2, 2)
  seen = read_by_eye(photograph(wall, hung_true(wall), from_the_side))
  fits = fit_panels(wall, seen, 0.001).panels
  pairs = [[0, 1], [0, 2], [0, 3], [1, 2], [1, 3], [2, 3]]
  expect pairs.any(pair => fits == verdict_from(wall, seen, pair).panels)
}

test "a panel whose dots are on the photo's horizon is still named" {
  wall = sample_wall(2, 2)
  var seen = photograph(wall, hung_true(wall), View { side: 30.0 })

  // The wall's rows meet at x = 3000 + 4800 / tan(30 degrees).
  horizon = 3000.0 + 4800.0 / (30.0).to_radians().tan()
  for index in 0..9 { seen[3][index].at.x = horizon - 1e-3 * F64(1 + index % 3) }
  expect_only_blamed([3], wall, seen)
  expect fit_panels(wall, seen).panels[3].offset.x.abs() == 1_000_000_000
}

test "of two panels, one whose dots make no sense alone gets all the blame" {
  wall = sample_wall(1, 2)
  wrong = [each(0, 1)]
  mistake = each(Mistake.numbered_from_zero, :all_zero)
  expect_only_blamed(wrong, wall, entered_with(mistake, wrong, wall, from_the_side))
}

test "two panels that each make sense alone, but not together, are both named" {
  wall = sample_wall(1, 2)
  seen = entered_with(:stretched, [each(0, 1)], wall, from_the_side)
  expect named(wall, fit_panels(wall, seen).panels) == [0, 1]
}

test "a panel within the tolerance is still a witness" {
  wall = sample_wall(2, 2)
  var seen = photograph(wall, hung_true(wall), from_the_side)
  for dot in [0, 4, 7] { seen[1][dot].at.y += 6.0 }
  expect fit_panels(wall, seen, faults.default_tolerance) == verdict_from(wall, seen, [0, 2, 3])
  expect fit_panels(wall, seen, 10.0) == verdict_from(wall, seen, [0, 1, 2, 3])
}

test "a panel that really hangs badly is left out, and still measured" {
  wall = sample_wall(2, 2)
  hangs = [Hang {}, Hang { tilt: 2.5, scale: 1.03, x: 150.0, y: -80.0 }, Hang {}, Hang {}]
  fit = fit_panels(wall, photograph(wall, hangs, from_the_side)).panels[1]
  expect (fit.tilt_degrees - 2.5).abs() < 1e-3 and (fit.scale - 1.03).abs() < 1e-5
  expect (fit.offset.x - 150).abs() <= 0.02 and (fit.offset.y + 80).abs() <= 0.02
}

test "through a bent lens too, wrong panels are named, and spoil neither the others nor the bend" {
  (rows, columns, wrong, bend): (Int, Int, [Int], Bend) =
    each((1, 3, [0][..], -10), (2, 2, [3][..], 10), (2, 3, [2, 5][..], -3.25))
  wall = sample_wall(rows, columns)
  mistake = each(Mistake.all)
  if mistake == :moved_far_away { return }  // With `--photo`, a dot that's outside it is refused.
  seen = through_lens(entered_with(mistake, wrong, wall, from_the_side), F64(bend))
  expect_only_blamed(wrong, wall, seen, :given(photo_size, bend))
  expect_only_blamed(wrong, wall, seen, :measured(photo_size))
  expect fit_panels(wall, seen, correction: :measured(photo_size)).bend == bend
}

test "with reading noise, the bend is exactly as if the wrong panel weren't there" {
  wall = sample_wall(2, 2)
  entered = each(all_nine, corners)
  fits = [Mistake.all_zero, each(Mistake.stretched, :from_another_photo, :moved_right)].map(
    mistake => {
      var seen = read_by_eye(through_lens(entered_with(mistake, [3], wall, from_the_side), -4.0))
      keep_dots_of_all(edit seen, entered)
      fit_panels(wall, seen, correction: :measured(photo_size))
    }
  )

  expect fits[0].bend == fits[1].bend and fits[0].panels[..3] == fits[1].panels[..3]
  expect named(wall, fits[1].panels) == [3]
}
