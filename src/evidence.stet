// What the search for wrong panels works from, and its one experiment: fitting the wall again with
// some panels, or one dot, left out.
import ./dots { PanelDots }
import ./faults
import ./fit { Typo, WallFit }
import ./lens { Correction }
import ./wall { Wall }

// Among this few panels, a wrong one can bend the camera so far that a sound one looks the worst,
// so each is left out in turn. Among more, its own misses stand out.
pub const few_panels = 8

// `tolerance` is how far a dot may be from its fitted place, in photo pixels.
pub data Evidence { wall: Wall, seen: [PanelDots], tolerance: F64, correction: Correction }

// A fit of the whole wall to some of its panels.
pub data Trial {
  witnesses: List<Int>,
  fitted: WallFit,
  is_sound: List<Bool>,  // for each panel, whether its rectangle could follow this fit
  doubts: List<F64>,     // for each panel, to rank it by `faults.doubt`
}

pub fn Evidence.panels(self) -> List<Int> { List.filled_by(@seen.size, panel => panel) }

pub fn Evidence.is_bend_measured(self) -> Bool { @correction is :measured(_) }

pub fn Evidence.trial(self, take witnesses: List<Int>, typo: Typo? = none) -> Trial {
  fitted = fit.measure(@wall, @seen, witnesses, @correction, typo)
  is_sound = fitted.panels.map(fit => not faults.is_set_aside(fit, @wall.panel, @tolerance))
  doubts = fitted.panels.map(fit => faults.doubt(fit, @wall.panel, @tolerance))
  Trial { witnesses, fitted, is_sound, doubts }
}

// Returns none if the witnesses that remain don't look like a wall. There must be some.
pub fn Evidence.trial_without(self, trial: Trial, suspects: [Int]) -> Trial? {
  left_out = Set.of(suspects)
  @trial(trial.witnesses.filter(panel => not left_out.has(panel))) catch _ { return none }
}

// Returns none if the dots that remain don't look like a wall.
pub fn Evidence.trial_without_dot(self, trial: Trial, typo: Typo) -> Trial? {
  @trial(trial.witnesses, typo) catch _ { return none }
}

pub fn Trial.is_agreed(self) -> Bool { @witnesses.all(panel => @is_sound[panel]) }

pub fn Trial.worst_doubt_of(self, panels: [Int]) -> F64 {
  var worst = 0.0
  for panel in panels { worst = max(worst, @doubts[panel]) }
  worst
}

pub fn Trial.worst_doubt(self) -> F64 { @worst_doubt_of(@witnesses) }
