test "the slopes agree with a finite difference" {
  side_view = Camera { stretch: -0.1, shear: 0.04, perspective: vec2(0.06, -0.02) }
  pose = Pose { tilt: 0.09, scale: 1.01, centre: vec2(1.1, 0.13) }
  dot = vec2(0.8, -0.5)
  slopes = locate_with_slopes(side_view, pose, dot) else panic("it's in view")
  (index, nudged) = each(
    (0, Pose { ..pose, tilt: pose.tilt + 1e-7 }),
    (1, Pose { ..pose, scale: pose.scale + 1e-7 }),
    (2, Pose { ..pose, centre: pose.centre + vec2(1e-7, 0.0) }),
    (3, Pose { ..pose, centre: pose.centre + vec2(0.0, 1e-7) }),
  )
  moved = side_view.locate(nudged, dot) else panic("it's in view")
  difference = (moved - vec2(slopes.x.v, slopes.y.v)) / 1e-7
  expect (difference - vec2(slopes.x.d[index], slopes.y.d[index])).length() < 1e-6
}
