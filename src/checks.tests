// What the tests of the fit and of the search ask of their answers.
import vectors { Vec2, vec2 }
import ./dots { PanelDots }
import ./faults { Fault, default_tolerance }
import ./fit { PanelFit, Typo }
import ./lens { Correction }
import ./photos { Hang }
import ./search { Verdict }
import ./wall { Wall }

pub fn all_panels(wall: Wall) -> List<Int> { List.filled_by(wall.panel_count(), panel => panel) }

pub fn all_but(left_out: [Int], wall: Wall) -> List<Int> {
  all_panels(wall).filter(panel => not left_out.has(panel))
}

// These judge a fit at the default tolerance.
pub fn faults_in(wall: Wall, fit: PanelFit) -> List<Fault> {
  faults.faults_of(fit, wall.panel, default_tolerance)
}

pub fn is_set_aside(wall: Wall, fit: PanelFit) -> Bool {
  faults.is_set_aside(fit, wall.panel, default_tolerance)
}

pub fn severity(wall: Wall, fit: PanelFit) -> F64 {
  faults.severity(fit, wall.panel, default_tolerance)
}

pub fn named(wall: Wall, fits: [PanelFit]) -> List<Int> {
  all_panels(wall).filter(panel => not faults_in(wall, fits[panel]).is_empty())
}

pub fn error_in(fit: PanelFit, hang: Hang) -> Vec2<F64> {
  vec2(F64(fit.offset.x) - hang.x, F64(fit.offset.y) - hang.y)
}

pub fn offset_error(fit: PanelFit, hang: Hang) -> F64 { error_in(fit, hang).length() }

pub fn expect_fit(fit: PanelFit, hang: Hang) {
  expect (fit.tilt_degrees - hang.tilt).abs() < 1e-3
  expect (fit.scale - hang.scale).abs() < 1e-5
  expect offset_error(fit, hang) < 0.02
}

// The seams between the panels that aren't set aside are as they really hang.
pub fn expect_true_seams(wall: Wall, fitted: Verdict, hangs: [Hang]) {
  var errors = List<(F64, F64)>()
  for panel, fit in fitted.panels {
    if is_set_aside(wall, fit) { continue }
    errors.push((F64(fit.offset.x) - hangs[panel].x, F64(fit.offset.y) - hangs[panel].y))
  }

  for (x, y) in errors {
    expect (x - errors[0].0).abs() < 0.02 and (y - errors[0].1).abs() < 0.02
  }
}

// The verdict if just these witnesses have a say, no panel is a suspect, and the bend is known.
pub fn verdict_from(
  wall: Wall,
  seen: [PanelDots],
  witnesses: [Int],
  correction: Correction = :uncorrected,
  typo: Typo? = none,
) -> Verdict {
  fitted = fit.measure(wall, seen, witnesses, correction, typo)
  Verdict { panels: fitted.panels, bend: fitted.bend, bend_doubt: none }
}
