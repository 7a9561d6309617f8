import vectors { vec2 }

const side_view = Camera { stretch: -0.1, shear: 0.04, perspective: vec2(0.06, -0.02) }

const true_poses = [
  Pose { tilt: 0.11, scale: 1.0, centre: vec2(-1.1, -0.1) },
  Pose { tilt: 0.09, scale: 1.01, centre: vec2(1.1, 0.13) },
]

fn sightings_of(pose: Pose<F64>) -> List<Sighting> {
  List.filled_by(9, index => {
    on_panel = vec2(F64(index % 3 - 1) * 0.8, F64(index / 3 - 1) * 0.5)
    Sighting { on_panel, in_photo: side_view.locate(pose, on_panel) else panic("it's in view") }
  })
}

fn expect_truth(solution: Solution, within: F64) {
  expect (solution.camera.perspective - side_view.perspective).length() < within
  for panel, pose in solution.poses {
    expect (pose.tilt - true_poses[panel].tilt).abs() < within
    expect (pose.scale - true_poses[panel].scale).abs() < within
    expect (pose.centre - true_poses[panel].centre).length() < within
  }
}

test "exact dots give back the camera and the poses" {
  panels = true_poses.map(sightings_of)
  expect_truth(solve(panels, 0.001), 1e-8)
}

test "a wild dot keeps its whole miss, and hardly moves the fit" {
  var panels = true_poses.map(sightings_of)
  wild = each(0..9)
  panels[1][wild].in_photo.x += 2.0
  solution = solve(panels, 0.001)
  expect_truth(solution, 1e-5)
  expect (solution.misses(1, panels[1])[wild] - 2.0).abs() < 1e-5
}

test "a known camera gives back a pose, even one that's far away or has a wild dot" {
  pose = Pose { tilt: each(0.1, 3.0), scale: 1.02, centre: vec2(each(1.0, -12.0, 400.0), 0.3) }
  var sightings = sightings_of(pose)
  sightings[2].in_photo.y += each(0.0, 2.0)
  found = solve_pose(side_view, sightings, 1e-6)
  expect (found.tilt - pose.tilt).abs() < 1e-6 and (found.scale - pose.scale).abs() < 1e-6
  expect (found.centre - pose.centre).length() < 1e-5
}
