const photo = PhotoSize { width: 4000, height: 3000 }

test "a corner moves out by the whole bend, a point halfway there by an eighth of that" {
  lens = Correction.given(photo, 4).lens()
  expect (lens.bent(vec2(4000.0, 0.0)) - vec2(4080.0, -60.0)).length() < 1e-9
  expect (lens.bent(vec2(3000.0, 750.0)) - vec2(3010.0, 742.5)).length() < 1e-9
  expect lens.bent(vec2(2000.0, 1500.0)) == vec2(2000.0, 1500.0)
}

test "any point of the photo can be straightened, whatever bend was given" (bend: Bend) {
  lens = Correction.given(photo, bend).lens()
  seen = vec2(each(0.0, 2000.0, 3100.0), each(700.0, 1500.0, 3000.0))
  expect straightened(lens, seen) is some(point) and (lens.bent(point) - seen).length() < 1e-9
}

expect straightened(in_photo(photo, -15.0), vec2(0.0, 0.0)) is none
