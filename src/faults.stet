// Decides whether a panel's fit is poor, and whether it's too poor to believe.
import ./fit { PanelFit }
import ./wall { Resolution }

// Past these, a panel isn't slightly off. It's badly hung, set up wrongly or given another's dots.
pub const max_tilt_degrees = 1.0
pub const max_scale_error = 0.02
pub const max_offset_share = 0.05  // of the panel's width or height

pub const default_tolerance = 3.0  // photo pixels

pub type Fault = stray_dot | tilted | wrong_size | out_of_place

// The limits as README.md gives them.
pub spec fn is_poor(fit: PanelFit, panel: Resolution, tolerance: F64) -> Bool {
  not (fit.worst_miss <= tolerance
    and fit.tilt_degrees.abs() <= 1.0
    and (fit.scale - 1.0).abs() <= 0.02
    and F64(fit.offset.x).abs() <= 0.05 * F64(panel.width)
    and F64(fit.offset.y).abs() <= 0.05 * F64(panel.height))
}

// A poor fit is still believed if its only fault is one stray dot, on a panel with one to spare.
pub spec fn must_set_aside(fit: PanelFit, panel: Resolution, tolerance: F64) -> Bool {
  is_poor(fit, panel, tolerance)
    and is_poor(PanelFit { ..fit, worst_miss: fit.miss_without_typo }, panel, tolerance)
}

// `tolerance` is how far a dot may be from its fitted place, in photo pixels. Each test is written
// so that a NaN fails it.
pub fn faults_of(fit: PanelFit, panel: Resolution, tolerance: F64) -> List<Fault> {
  claim result.is_empty() == not is_poor(fit, panel, tolerance)

  var faults = List<Fault>()
  if not (fit.worst_miss <= tolerance) { faults.push(:stray_dot) }
  if not (fit.tilt_degrees.abs() <= max_tilt_degrees) { faults.push(:tilted) }
  if not ((fit.scale - 1.0).abs() <= max_scale_error) { faults.push(:wrong_size) }
  if F64(fit.offset.x).abs() > max_offset_share * F64(panel.width)
      or F64(fit.offset.y).abs() > max_offset_share * F64(panel.height) {
    faults.push(:out_of_place)
  }

  faults
}

// Whether a panel's rectangle should ignore its fit. The solver copes with one mistyped dot, if the
// panel has a dot to spare, so that fault alone is overlooked.
pub fn is_set_aside(fit: PanelFit, panel: Resolution, tolerance: F64) -> Bool {
  claim result == must_set_aside(fit, panel, tolerance)

  match faults_of(fit, panel, tolerance) {
    [] => false
    [:stray_dot] => not (fit.miss_without_typo <= tolerance)
    else => true
  }
}

// Ranks fits by their worst measure as a share of its limit, so a poor one is over 1.
pub fn severity(fit: PanelFit, panel: Resolution, tolerance: F64) -> F64 {
  shares = [
    fit.worst_miss / tolerance,
    fit.tilt_degrees.abs() / max_tilt_degrees,
    (fit.scale - 1.0).abs() / max_scale_error,
    F64(fit.offset.x).abs() / (max_offset_share * F64(panel.width)),
    F64(fit.offset.y).abs() / (max_offset_share * F64(panel.height)),
  ]
  var worst = 0.0
  for share in shares {
    worst = max(worst, if share.is_nan() { F64.infinity() } else { share })
  }

  worst
}
