// What the tests of the fit and of the search ask of their answers.
import ./dots { PanelDots }
import ./fit { Typo }
import ./lens { Correction }
import ./search { Verdict }
import ./wall { Wall }

// The verdict if just these witnesses have a say, no panel is a suspect, and the bend is known.
pub fn verdict_from(
  wall: Wall,
  seen: [PanelDots],
  witnesses: [Int],
  correction: Correction = :uncorrected,
  typo: Typo? = none,
) -> Verdict {
  fitted = fit.measure(wall, seen, witnesses, correction, typo)
  Verdict { panels: fitted.panels, bend: fitted.bend, bend_doubt: none }
}
