import ./layout { Offset }

const full_hd = Resolution { width: 1920, height: 1080 }

const perfect = PanelFit {
  tilt_degrees: 0.0,
  scale: 1.0,
  offset: Offset {},
  worst_dot: 1,
  worst_miss: 0.0,
  miss_without_typo: 0.0,
}

fn judged(fit: PanelFit) -> List<Fault> { faults_of(fit, full_hd, default_tolerance) }

expect default_tolerance == 3.0

test "a fit's severity is over 1 just when it's poor" {
  fit = PanelFit {
    ..perfect,
    worst_miss: each(3.0, 3.01, F64.nan()),
    tilt_degrees: each(1.0, -1.01, F64.nan()),
    scale: each(1.019, 0.979, F64.nan()),
    offset: each(Offset { x: 96, y: -54 }, Offset { x: -96.001 }, Offset { y: -54.001 }),
  }

  expect (severity(fit, full_hd, default_tolerance) > 1.0) == (judged(fit) != [])
}

expect judged(perfect) == []
expect judged(PanelFit { ..perfect, worst_miss: 3.0, tilt_degrees: -1.0, scale: 1.019 }) == []
expect judged(PanelFit { ..perfect, offset: Offset { x: 96, y: -54 } }) == []

expect judged(PanelFit { ..perfect, worst_miss: each(3.01, F64.infinity(), F64.nan()) })
  == [:stray_dot]

expect judged(PanelFit { ..perfect, tilt_degrees: each(1.01, -1.01, 180.0) }) == [:tilted]
expect judged(PanelFit { ..perfect, scale: each(0.979, 1.021, 0.0) }) == [:wrong_size]

expect judged(PanelFit { ..perfect, offset: each(Offset { x: -97 }, Offset { y: 55 }) })
  == [:out_of_place]

fn sets_aside(fit: PanelFit) -> Bool { is_set_aside(fit, full_hd, default_tolerance) }

test "a poor panel is set aside, unless its only fault is one stray dot" {
  typo = PanelFit { ..perfect, worst_miss: 90.0, miss_without_typo: 3.0 }
  expect not sets_aside(perfect) and not sets_aside(typo)
  expect sets_aside(PanelFit { ..typo, miss_without_typo: each(3.01, F64.nan()) })

  fit = each(perfect, typo)
  expect sets_aside(PanelFit { ..fit, tilt_degrees: 1.01 })
  expect sets_aside(PanelFit { ..fit, scale: 0.979 })
  expect sets_aside(PanelFit { ..fit, offset: Offset { y: -54.001 } })
}

test "a suspect is set aside even for one stray dot, but never without a fault to name" {
  suspect = PanelFit { ..perfect, is_suspect: true }
  expect sets_aside(PanelFit { ..suspect, worst_miss: 3.01 }) and not sets_aside(suspect)
}

// Otherwise the search for wrong panels could rank a sound panel above one that it has to leave
// out.
test "a fit's doubt is over 1 just when it's set aside" {
  fit = PanelFit {
    ..perfect,
    worst_miss: 90.0,
    miss_without_typo: each(3.0, 3.01, F64.nan()),
    tilt_degrees: each(1.0, -1.01, F64.nan()),
    scale: each(1.019, 0.979, F64.nan()),
    offset: each(Offset { x: 96, y: -54 }, Offset { x: -96.001 }, Offset { y: -54.001 }),
  }

  expect (doubt(fit, full_hd, default_tolerance) > 1.0) == sets_aside(fit)
}

test "stray dots aren't a bad hang, and neither a typo nor a wrong place bends the camera" {
  (fit, is_badly_hung, may_bend) = each(
    (perfect, false, false),
    (PanelFit { ..perfect, worst_miss: 90.0 }, false, false),
    (PanelFit { ..perfect, worst_miss: 90.0, miss_without_typo: 3.01 }, false, true),
    (PanelFit { ..perfect, offset: Offset { x: 97 } }, true, false),
    (PanelFit { ..perfect, tilt_degrees: 1.01 }, true, true),
    (PanelFit { ..perfect, scale: 0.979 }, true, true),
  )
  expect hangs_badly(fit, full_hd) == is_badly_hung
  expect may_bend_camera(fit, default_tolerance) == may_bend
}
