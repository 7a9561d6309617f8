const middle = vec2(2000.0, 1500.0)

test "a corner moves out by the whole bend, a point halfway there by an eighth as far" {
  lens = with_bend(4, Vec2.zero(), 2500.0)
  expect (lens.bent(vec2(2000.0, -1500.0)) - vec2(2080.0, -1560.0)).length() < 1e-9
  expect (lens.bent(vec2(1000.0, -750.0)) - vec2(1010.0, -757.5)).length() < 1e-9
  expect lens.bent(Vec2.zero()) == Vec2.zero()
}

test "a lens has the bend that it was given, and leaves the wall where it is" (bend: Bend) {
  lens = with_bend(bend, middle * each(0.0, 0.4, -1.0), 2500.0)
  expect (lens.bend() * 100.0 - F64(bend)).abs() < 1e-12
  expect lens.bent(Vec2.zero()).length() < 1e-9
}

test "any point of the photo can be straightened, even if the wall seems to be outside it" (
  bend: Bend,
) {
  lens = with_bend(bend, middle * each(0.0, 0.4, 5.0), 2500.0)
  seen = lens.middle + vec2(each(-2000.0, 0.0, 1100.0), each(-800.0, 0.0, 1500.0))
  expect straightened(lens, seen) is some(point) and (lens.bent(point) - seen).length() < 1e-9
}

expect straightened(with_bend(-10, Vec2.zero(), 1.0), vec2(1.22, 0.0)) is none
