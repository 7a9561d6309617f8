// Rule 6 of NOTES.md, for one misshapen panel that the camera could bend to suit, and for sound
// walls, on which nothing should be blamed. Mistyped dots are in mistyped_dot.tests.
import random
import vectors { vec2 }
import ./checks {
  all_but, all_panels, expect_true_seams, is_set_aside, named, severity, verdict_from,
}
import ./lens { Bend, Correction }
import ./photos {
  Hang, View, corners, framed, hung_true, keep_dots, photo_size, photograph, read_by_eye, shifted,
  some_dots, through_lens, usual_photo,
}
import ./samples { DotCount, SmallShape, sample_wall, small_wall }
import ./search { fit_panels }

type Misshape = wide | tall | swung
type RowLength = Int where 3 <= it <= 8

// From 4% to 8% too large or too small one way, or swung by 3 to 6 degrees.
fn misshapen(hang: Hang, misshape: Misshape, edit rng: random.Rng) -> Hang {
  amount = (1.0 + rng.float()) * if rng.below(2) == 0 { -1.0 } else { 1.0 }
  match misshape {
    :wide => Hang { ..hang, stretch: vec2(1.0 + 0.04 * amount, 1.0) }
    :tall => Hang { ..hang, stretch: vec2(1.0, 1.0 + 0.04 * amount) }
    :swung => Hang { ..hang, swing: 3.0 * amount }
  }
}

test "a panel that's well out of shape is named alone, and spoils no seam nor the bend" (
  columns: RowLength,
  misshape: Misshape,
  bend: Bend,
  seed: u32,
) {
  set_time_limit(120s)
  wall = sample_wall(1, columns)
  var rng = random.new(seed)
  var hangs = shifted(wall, edit rng)
  wrong = [0, columns - 1, rng.below(columns)][rng.below(3)]
  hangs[wrong] = misshapen(hangs[wrong], misshape, edit rng)
  seen = through_lens(usual_photo(wall, hangs, edit rng), F64(bend))
  sound = all_but([wrong], wall)
  truth = verdict_from(wall, seen, sound, :given(photo_size, bend)).panels[wrong]
  if severity(wall, truth) < 1.6 { return }  // README.md's limit is 1.5.
  for correction in [Correction.measured(photo_size), :given(photo_size, bend)] {
    fitted = fit_panels(wall, seen, correction: correction)
    expect named(wall, fitted.panels) == [wrong] and is_set_aside(wall, fitted.panels[wrong])
    expect fitted.bend_doubt is none and fitted.bend == bend
    expect_true_seams(wall, fitted, hangs)
  }
}

test "with nine dots read to the nearest pixel, a narrow end panel has no say either" (
  columns: RowLength,
  bend: Bend,
  seed: u32,
) {
  set_time_limit(120s)
  wall = sample_wall(1, columns)
  var rng = random.new(seed)
  var hangs = shifted(wall, edit rng)
  hangs[columns - 1].stretch.x = 0.95
  seen = read_by_eye(through_lens(usual_photo(wall, hangs, edit rng), F64(bend)))
  sound = all_but([columns - 1], wall)
  fitted = fit_panels(wall, seen, correction: :measured(photo_size))
  expect fitted == verdict_from(wall, seen, sound, :measured(photo_size))
  expect named(wall, fitted.panels) == [columns - 1]
}

test "of two panels that differ in shape, neither is followed, and the bend is still true" (
  bend: Bend,
  seed: u32,
) {
  wall = sample_wall(1, 2)
  var rng = random.new(seed)
  var hangs = shifted(wall, edit rng)
  hangs[rng.below(2)] = misshapen(Hang {}, :wide, edit rng)
  seen = through_lens(usual_photo(wall, hangs, edit rng), F64(bend))
  fitted = fit_panels(wall, seen, correction: :measured(photo_size))
  expect fitted.panels.all(fit => is_set_aside(wall, fit))
  expect fitted.bend_doubt is none and fitted.bend == bend
}

test "with five dots each, that doesn't pass for one mistyped dot and a bend" {
  wall = sample_wall(1, 2)
  entered = each(["13469", "12378"], ["24578", "35678"], ["23458", "12457"], ["14578", "12369"])
  var hangs = hung_true(wall)
  hangs[each(0, 1)].stretch = each(vec2(0.95, 1.0), vec2(1.0, 1.08))
  var seen = framed(photograph(wall, hangs, View { side: each(-20.0, 10.0) }), 0.8, vec2(0.0, 0.0))
  for panel in 0..2 { keep_dots(edit seen[panel], entered[panel]) }
  fitted = fit_panels(wall, seen, correction: :measured(photo_size))
  expect fitted.panels.all(fit => is_set_aside(wall, fit))
  expect fitted.bend_doubt is not none or fitted.bend == 0
}

test "on a sound wall, reading noise gets no dot or panel left out" (
  shape: SmallShape,
  count: DotCount,
  bend: Bend?,
  seed: u32,
) {
  wall = small_wall(shape)
  correction: Correction = if bend is none { :uncorrected } else { :measured(photo_size) }
  var rng = random.new(seed)
  photo = through_lens(usual_photo(wall, shifted(wall, edit rng), edit rng), F64(bend else 0))
  seen = some_dots(read_by_eye(photo), count, edit rng)
  expect fit_panels(wall, seen, correction: correction)
    == verdict_from(wall, seen, all_panels(wall), correction)
}

test "nor does a slight bend that isn't corrected for" {
  wall = sample_wall(1, each(2..=4))
  square_on =
    framed(photograph(wall, hung_true(wall), View { side: each(0.0, 20.0) }), 0.9, vec2(0.0, 0.0))
  seen = through_lens(square_on, each(-1.0, 1.0))
  expect fit_panels(wall, seen) == verdict_from(wall, seen, all_panels(wall))
}

test "a bend is in doubt if it rests on four dots, or on which of two panels is wrong" {
  wall = sample_wall(1, 2)
  hangs = [Hang {}, Hang { stretch: vec2(0.95, 1.0) }]
  photo = framed(photograph(wall, hangs, View { side: -20.0, above: 8.0 }), 0.9, vec2(0.5, -0.5))
  two_bends = [through_lens(photo, -4.0)[0], through_lens(photo, -2.0)[1]]
  expect fit_panels(wall, two_bends, correction: :measured(photo_size)).bend_doubt == :disputed

  var four_dots = through_lens(photo, -4.0)
  keep_dots(edit four_dots[0], corners)
  for index in 0..9 { four_dots[1][index].at = photo[1][(index + 1) % 9].at }
  expect fit_panels(wall, four_dots, correction: :measured(photo_size)).bend_doubt == :too_few_dots
  for seen in [two_bends[..], four_dots[..]] {
    expect fit_panels(wall, seen, correction: :given(photo_size, -4)).bend_doubt is none
  }
}
