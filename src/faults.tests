import ./layout { Offset }

const perfect = PanelFit {
  tilt_degrees: 0.0,
  scale: 1.0,
  offset: Offset {},
  worst_dot: 1,
  worst_miss: 0.0,
}

fn judged(fit: PanelFit) -> List<Fault> {
  faults_of(fit, Resolution { width: 1920, height: 1080 }, 3.0)
}

expect judged(perfect) == []
expect judged(PanelFit { ..perfect, worst_miss: 3.0, tilt_degrees: -1.0, scale: 1.019 }) == []
expect judged(PanelFit { ..perfect, offset: Offset { x: 96, y: -54 } }) == []

expect judged(PanelFit { ..perfect, worst_miss: each(3.01, F64.infinity(), F64.nan()) })
  == [:stray_dot]

expect judged(PanelFit { ..perfect, tilt_degrees: each(1.01, -1.01, 180.0) }) == [:tilted]
expect judged(PanelFit { ..perfect, scale: each(0.979, 1.021, 0.0) }) == [:wrong_size]

expect judged(PanelFit { ..perfect, offset: each(Offset { x: -97 }, Offset { y: 55 }) })
  == [:out_of_place]
