// Chooses the witnesses: the panels that the camera and the typical panel are fitted to.
//
// The solver discounts a stray dot, but not a panel whose dots are wrong together. It bends the
// camera to suit those, and then every panel looks poor. So panels are left out until the rest
// agree. If they all agree from the start, the wall is fitted only once.
import ./dots { PanelDots }
import ./faults
import ./fit { PanelFit }
import ./wall { Wall }

// With this few witnesses, one can bend the camera so far that a sound panel looks the worst.
const few_witnesses = 8

// A larger wall loses up to one panel in this many at a time, so it takes only a few rounds.
const panels_per_suspect = 8

// A fit of the whole wall to some of its panels. A panel whose doubt is over 1 is no witness.
data Trial { witnesses: List<Int>, fits: List<PanelFit>, doubts: List<F64> }

data Evidence { wall: Wall, seen: [PanelDots], tolerance: F64 }

// One mistyped dot is overlooked, since the solver copes with it and the other dots are of use.
fn Evidence.doubt(self, fit: PanelFit) -> F64 {
  faults.severity(PanelFit { ..fit, worst_miss: fit.miss_without_typo }, @wall.panel, @tolerance)
}

fn Evidence.trial(self, take witnesses: List<Int>) -> Trial {
  fits = fit.measure(@wall, @seen, witnesses)
  doubts = fits.map(panel => @doubt(panel))
  Trial { witnesses, fits, doubts }
}

// Returns none if the witnesses that remain don't look like a wall.
fn Evidence.trial_without(self, trial: Trial, suspects: [Int]) -> Trial? {
  left_out = Set.of(suspects)
  @trial(trial.witnesses.filter(panel => not left_out.has(panel))) catch _ { return none }
}

fn Trial.worst_doubt(self) -> F64 {
  var worst = 0.0
  for panel in @witnesses { worst = max(worst, @doubts[panel]) }
  worst
}

fn Trial.is_agreed(self) -> Bool { @worst_doubt() <= 1.0 }

// Leaves out from one to `most` more witnesses, or returns none if there's no telling which.
fn Evidence.narrowed(self, trial: Trial, most: Int) -> Trial? {
  if trial.witnesses.size <= few_witnesses {
    agreed = trial.witnesses
      .filter_map(suspect => @trial_without(trial, [suspect]))
      .filter(rest => rest.is_agreed())

    // If each of just two panels makes sense alone, one is as likely to be wrong as the other.
    if trial.witnesses.size == 2 and agreed.size == 2 { return none }
    if agreed.min_by(rest => rest.worst_doubt()) is some(best) { return best }
  }

  suspects = trial.witnesses
    .filter(panel => trial.doubts[panel] > 1.0)
    .sorted_by(panel => -trial.doubts[panel])
  @trial_without(trial, suspects.first_items(min(most, @seen.size.ceil_div(panels_per_suspect))))
}

// Returns a fit for each panel, given the dots of each. `tolerance` is how far a dot may be from
// its fitted place, in photo pixels.
pub fn fit_panels(
  wall: Wall,
  seen: [PanelDots],
  tolerance: F64 = faults.default_tolerance,
) -> List<PanelFit> {
  require seen.size == wall.panel_count()

  evidence = Evidence { wall, seen, tolerance }
  everyone = List.filled_by(seen.size, panel => panel)
  half = seen.size.ceil_div(2)
  var trial = evidence.trial(everyone)
  while not trial.is_agreed() and trial.witnesses.size > half {
    trial = evidence.narrowed(trial, trial.witnesses.size - half) else break
  }

  // A panel may have been left out only because a wrong one made it look poor.
  kept = Set.of(trial.witnesses)
  cleared = everyone.filter(panel => kept.has(panel) or trial.doubts[panel] <= 1.0)
  if cleared.size == kept.size { trial.fits } else { fit.measure(wall, seen, cleared) }
}
