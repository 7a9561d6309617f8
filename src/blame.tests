// Rule 6 of NOTES.md, for one mistake that the camera could bend to suit.
import random
import ./consensus { fit_panels }
import ./lens { Bend }
import ./photos {
  Hang, View, hung_true, mistype, photo_size, photograph, read_by_eye, shifted, some_dots,
  through_lens, usual_photo,
}
import ./samples { sample_wall }

fn named(wall: Wall, fitted: WallFit) -> List<Int> {
  List
    .filled_by(fitted.panels.size, panel => panel)
    .filter(panel => not faults.faults_of(fitted.panels[panel], wall.panel, 3.0).is_empty())
}

// The seams between the panels that aren't set aside are as they really hang.
fn expect_true_seams(wall: Wall, fitted: WallFit, hangs: [Hang]) {
  var errors = List<(F64, F64)>()
  for panel, fit in fitted.panels {
    if faults.is_set_aside(fit, wall.panel, 3.0) { continue }
    errors.push((F64(fit.offset.x) - hangs[panel].x, F64(fit.offset.y) - hangs[panel].y))
  }

  for (x, y) in errors {
    expect (x - errors[0].0).abs() < 0.02 and (y - errors[0].1).abs() < 0.02
  }
}

type Shape = Int where 0 <= it < shapes.size
const shapes = [(1, 2), (2, 1), (1, 3), (1, 4), (2, 2), (1, 6), (1, 12)]
type DotCount = Int where 5 <= it <= 9

test "of five or more exact dots, any that's mistyped is named, and spoils no seam nor the bend" (
  shape: Shape,
  count: DotCount,
  bend: Bend?,
  seed: u32,
) {
  set_time_limit(120s)
  wall = sample_wall(shapes[shape].0, shapes[shape].1)
  correction: Correction = if bend is none { :uncorrected } else { :measured(photo_size) }
  var rng = random.new(seed)
  hangs = shifted(wall, edit rng)
  photo = through_lens(usual_photo(wall, hangs, edit rng), F64(bend else 0))
  sound = some_dots(photo, count, edit rng)
  wrong = rng.below(sound.size)
  for index in 0..count {
    var seen = copy sound
    mistype(edit seen[wrong][index], edit rng)
    fitted = fit_panels(wall, seen, correction: correction)
    expect named(wall, fitted) == [wrong]
    expect fitted.panels[wrong].worst_dot == seen[wrong][index].number
    expect fitted.is_bend_known and fitted.bend == (bend else 0)
    expect_true_seams(wall, fitted, hangs)
  }
}

// Of a lone panel's corners and middle, a corner could be any of the three dots on its diagonal.
// Only the middle is on both.
test "a panel is set aside just when the dots can't show which of them is mistyped" {
  wall = sample_wall(1, 1)
  dot = each(1, 3, 5, 7, 9)
  var seen = photograph(wall, hung_true(wall), View { side: 20.0 })
  seen[0][dot - 1].at.x += 60.0
  seen[0] = seen[0].filter(entered => entered.number is 1 | 3 | 5 | 7 | 9)
  expect faults.is_set_aside(fit_panels(wall, seen).panels[0], wall.panel, 3.0) == (dot != 5)
}
