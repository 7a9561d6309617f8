// Decides whether a panel's fit is poor, and whether it's too poor to believe.
import ./fit { PanelFit }
import ./wall { Resolution }

// Past these, a panel isn't slightly off. It's badly hung, set up wrongly or given another's dots.
pub const max_tilt_degrees = 1.0
pub const max_scale_error = 0.02
pub const max_offset_share = 0.05  // of the panel's width or height

pub const default_tolerance = 3.0  // photo pixels

pub type Fault = stray_dot | tilted | wrong_size | out_of_place

// The limits as README.md gives them.
pub spec fn is_poor(fit: PanelFit, panel: Resolution, tolerance: F64) -> Bool {
  not (fit.worst_miss <= tolerance
    and fit.tilt_degrees.abs() <= 1.0
    and (fit.scale - 1.0).abs() <= 0.02
    and F64(fit.offset.x).abs() <= 0.05 * F64(panel.width)
    and F64(fit.offset.y).abs() <= 0.05 * F64(panel.height))
}

// A poor fit is still believed if its only fault is one stray dot, on a panel with one to spare,
// and the dots show which that is.
pub spec fn must_set_aside(fit: PanelFit, panel: Resolution, tolerance: F64) -> Bool {
  is_poor(fit, panel, tolerance)
    and (fit.is_suspect
      or is_poor(PanelFit { ..fit, worst_miss: fit.miss_without_typo }, panel, tolerance))
}

// Each of these tests is written so that a NaN fails it. `tolerance` is how far a dot may be from
// its fitted place, in photo pixels.
fn has_stray_dot(fit: PanelFit, tolerance: F64) -> Bool { not (fit.worst_miss <= tolerance) }

fn has_more_than_a_typo(fit: PanelFit, tolerance: F64) -> Bool {
  not (fit.miss_without_typo <= tolerance)
}

fn is_tilted(fit: PanelFit) -> Bool { not (fit.tilt_degrees.abs() <= max_tilt_degrees) }

fn is_wrong_size(fit: PanelFit) -> Bool { not ((fit.scale - 1.0).abs() <= max_scale_error) }

fn is_out_of_place(fit: PanelFit, panel: Resolution) -> Bool {
  F64(fit.offset.x).abs() > max_offset_share * F64(panel.width)
    or F64(fit.offset.y).abs() > max_offset_share * F64(panel.height)
}

pub fn faults_of(fit: PanelFit, panel: Resolution, tolerance: F64) -> List<Fault> {
  claim result.is_empty() == not is_poor(fit, panel, tolerance)

  var faults = List<Fault>()
  if has_stray_dot(fit, tolerance) { faults.push(:stray_dot) }
  if is_tilted(fit) { faults.push(:tilted) }
  if is_wrong_size(fit) { faults.push(:wrong_size) }
  if is_out_of_place(fit, panel) { faults.push(:out_of_place) }

  faults
}

// Whether a panel's rectangle should ignore its fit. The solver copes with one mistyped dot, if the
// panel has a dot to spare, so that fault alone is overlooked, unless the panel is a suspect.
pub fn is_set_aside(fit: PanelFit, panel: Resolution, tolerance: F64) -> Bool {
  claim result == must_set_aside(fit, panel, tolerance)

  match faults_of(fit, panel, tolerance) {
    [] => false
    [:stray_dot] => fit.is_suspect or has_more_than_a_typo(fit, tolerance)
    else => true
  }
}

// Whether a panel is past a limit on how it hangs, however well its dots fit.
pub fn hangs_badly(fit: PanelFit, panel: Resolution) -> Bool {
  is_tilted(fit) or is_wrong_size(fit) or is_out_of_place(fit, panel)
}

// Whether a panel may have bent a camera that it had a say in. The solver copes with one mistyped
// dot, and where a panel hangs has no effect on the camera.
pub fn may_bend_camera(fit: PanelFit, tolerance: F64) -> Bool {
  has_more_than_a_typo(fit, tolerance) or is_tilted(fit) or is_wrong_size(fit)
}

fn share_of_limit(value: F64, limit: F64) -> F64 {
  if value.is_nan() { F64.infinity() } else { value.abs() / limit }
}

fn severity_of_hang(fit: PanelFit, panel: Resolution) -> F64 {
  tilt = share_of_limit(fit.tilt_degrees, max_tilt_degrees)
  size = share_of_limit(fit.scale - 1.0, max_scale_error)
  right = share_of_limit(F64(fit.offset.x), max_offset_share * F64(panel.width))
  down = share_of_limit(F64(fit.offset.y), max_offset_share * F64(panel.height))
  max(max(tilt, size), max(right, down))
}

// A fit's worst measure, as a multiple of its limit.
pub fn severity(fit: PanelFit, panel: Resolution, tolerance: F64) -> F64 {
  max(share_of_limit(fit.worst_miss, tolerance), severity_of_hang(fit, panel))
}

// Like `severity`, but one mistyped dot is overlooked. It ranks panels by how likely they are to be
// wrong as a whole.
pub fn doubt(fit: PanelFit, panel: Resolution, tolerance: F64) -> F64 {
  max(share_of_limit(fit.miss_without_typo, tolerance), severity_of_hang(fit, panel))
}
