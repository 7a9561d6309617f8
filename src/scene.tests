import math { pi }

fn is_near(a: Vec2<F64>?, b: Vec2<F64>) -> Bool { a is some(point) and (point - b).length() < 1e-9 }

test "a pose scales, turns clockwise and then moves" {
  pose = Pose { tilt: pi / 2.0, scale: 2.0, centre: vec2(10.0, 20.0) }
  expect is_near(square_on().locate(pose, vec2(1.0, 0.0)), vec2(10.0, 22.0))
}

test "perspective shrinks the far side" {
  camera = Camera { stretch: 0.0, shear: 0.0, perspective: vec2(0.25, 0.0) }
  pose = Pose { tilt: 0.0, scale: 1.0, centre: vec2(0.0, 0.0) }
  expect is_near(camera.locate(pose, vec2(4.0, 2.0)), vec2(2.0, 1.0))
  expect camera.locate(pose, vec2(-4.0, 2.0)) is none
}

test "the rough pose ignores one wild dot" {
  pose = Pose { tilt: each(0.0, 0.3, -3.0), scale: 2.0, centre: vec2(10.0, 20.0) }
  var sightings = List<Sighting>()
  for index in 0..9 {
    on_panel = vec2(F64(index % 3 - 1), F64(index / 3 - 1))
    in_photo = square_on().locate(pose, on_panel) else panic("there's no horizon")
    sightings.push(Sighting { on_panel, in_photo })
  }

  sightings[each(0..9)].in_photo.x += 5000.0
  rough = rough_pose(sightings)
  expect is_near(rough.centre, pose.centre)
  expect is_near(vec2(rough.tilt, rough.scale), vec2(pose.tilt, pose.scale))
}
