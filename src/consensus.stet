// Chooses the witnesses: the panels that the camera and the typical panel are fitted to.
//
// If one mistake explains the misses, blame.stet settles it. The rest is for any other wall.
//
// The solver discounts a stray dot, but not a panel whose dots are wrong together. It bends the
// camera to suit those, and then every panel looks poor. So panels are left out until the rest
// agree.
//
// Many wrong panels, such as those read from a second photo, can bend it so far that the sound ones
// are left out. So if much of the wall still looks poor, witnesses are also gathered the other way,
// starting from a pair, and the fit that clears more panels wins.
import random
import ./blame { Inquiry }
import ./dots { PanelDots }
import ./faults
import ./fit { WallFit }
import ./lens { Correction }
import ./wall { Wall }

// With this few witnesses, one can bend the camera so far that a sound panel looks the worst.
const few_witnesses = 8

// A larger wall loses up to one panel in this many at a time, so it takes only a few rounds.
const panels_per_suspect = 8

// Even if nearly half of a wall is wrong, one pair in four is sound, so this many hardly ever miss.
const pairs_to_try = 32

// A fit of the whole wall to some of its panels. A panel is sound if its rectangle could follow
// that fit. `is_sound` and `doubts` have an entry for every panel.
data Trial { witnesses: List<Int>, fitted: WallFit, is_sound: List<Bool>, doubts: List<F64> }

data Evidence { wall: Wall, seen: [PanelDots], tolerance: F64, correction: Correction }

fn Evidence.trial(self, take witnesses: List<Int>) -> Trial {
  fitted = fit.measure(@wall, @seen, witnesses, @correction)
  is_sound = fitted.panels.map(fit => not faults.is_set_aside(fit, @wall.panel, @tolerance))
  doubts = fitted.panels.map(fit => faults.doubt(fit, @wall.panel, @tolerance))
  Trial { witnesses, fitted, is_sound, doubts }
}

// Returns none if the witnesses that remain don't look like a wall.
fn Evidence.trial_without(self, trial: Trial, suspects: [Int]) -> Trial? {
  left_out = Set.of(suspects)
  @trial(trial.witnesses.filter(panel => not left_out.has(panel))) catch _ { return none }
}

fn Trial.worst_doubt_of(self, panels: [Int]) -> F64 {
  var worst = 0.0
  for panel in panels { worst = max(worst, @doubts[panel]) }
  worst
}

fn Trial.worst_doubt(self) -> F64 { @worst_doubt_of(@witnesses) }

fn Trial.is_agreed(self) -> Bool { @witnesses.all(panel => @is_sound[panel]) }

// Leaves out from one to `most` more witnesses, or returns none if there's no telling which.
fn Evidence.narrowed(self, trial: Trial, most: Int) -> Trial? {
  if trial.witnesses.size <= few_witnesses {
    agreed = trial.witnesses
      .filter_map(suspect => @trial_without(trial, [suspect]))
      .filter(rest => rest.is_agreed())

    // If each of just two panels makes sense alone, one is as likely to be wrong as the other.
    if trial.witnesses.size == 2 and agreed.size == 2 { return none }
    if agreed.min_by(rest => rest.worst_doubt()) is some(best) { return best }
  }

  suspects = trial.witnesses
    .filter(panel => not trial.is_sound[panel])
    .sorted_by(panel => -trial.doubts[panel])
  @trial_without(trial, suspects.first_items(min(most, @seen.size.ceil_div(panels_per_suspect))))
}

fn panel_numbers(count: Int) -> List<Int> { List.filled_by(count, panel => panel) }

// Starts from the whole wall, and leaves out up to half of it.
fn Evidence.whittled(self, take whole: Trial) -> Trial {
  half = @seen.size.ceil_div(2)
  var trial = whole
  while not trial.is_agreed() and trial.witnesses.size > half {
    trial = @narrowed(trial, trial.witnesses.size - half) else break
  }

  trial
}

// Returns just over half of the panels: those that are least in doubt.
fn Trial.best_majority(self) -> List<Int> {
  ranked = panel_numbers(@doubts.size).sorted_by(panel => @doubts[panel])
  ranked[..ranked.size / 2 + 1].sorted()
}

// How well a fit to just this pair explains a majority of the wall. Less is better.
fn Evidence.doubt_from(self, pair: List<Int>) -> F64 {
  trial = @trial(pair) catch _ { return F64.infinity() }
  trial.worst_doubt_of(trial.best_majority())
}

// Starts from the best of some random pairs, and returns a majority that agrees, if it finds one.
fn Evidence.gathered(self) -> Trial? {
  everyone = panel_numbers(@seen.size)
  var rng = random.new(1)  // The seed is fixed, so that the same dots always give the same fit.
  pairs = List.filled_by(pairs_to_try, _ => rng.sample(everyone, 2).sorted())
  start = pairs.min_by(pair => @doubt_from(pair)) else panic("there are pairs to try")
  var trial = @trial(@trial(start).best_majority()) catch _ { return none }

  // A pair gives only a rough camera, so its majority may have a wrong panel that a refit drops.
  while not trial.is_agreed() {
    next = @trial(trial.best_majority()) catch _ { return none }
    if not (next.worst_doubt() < trial.worst_doubt()) { return none }
    trial = next
  }

  trial
}

fn Evidence.is_tainted(self, trial: Trial) -> Bool {
  trial.witnesses.any(panel => faults.may_bend_camera(trial.fitted.panels[panel], @tolerance))
}

// A panel may have been left out only because a wrong one made it look poor. But one that looks
// sound from outside can still bend the camera once it has a say, and then it stays out.
fn Evidence.with_cleared(self, take trial: Trial) -> Trial {
  kept = Set.of(trial.witnesses)
  cleared = panel_numbers(@seen.size).filter(panel => kept.has(panel) or trial.is_sound[panel])
  if cleared.size == kept.size { return trial }
  wider = @trial(cleared)
  if trial.is_agreed() and @is_tainted(wider) { trial } else { wider }
}

fn Trial.sound_count(self) -> Int { @is_sound.count(is_sound => is_sound) }

// A wrong camera can suit about half of a wall, but hardly more than three quarters of it.
fn Trial.is_convincing(self) -> Bool { 4 * @sound_count() > 3 * @doubts.size }

fn Trial.beats(self, other: Trial) -> Bool {
  if @sound_count() == other.sound_count() { return @worst_doubt() < other.worst_doubt() }
  @sound_count() > other.sound_count()
}

// Returns a fit for each panel, given the dots of each. `tolerance` is how far a dot may be from
// its fitted place, in photo pixels.
pub fn fit_panels(
  wall: Wall,
  seen: [PanelDots],
  tolerance: F64 = faults.default_tolerance,
  correction: Correction = :uncorrected,
) -> WallFit {
  require seen.size == wall.panel_count()

  evidence = Evidence { wall, seen, tolerance, correction }
  whole = evidence.trial(panel_numbers(seen.size))
  inquiry = Inquiry { wall, seen, tolerance, correction, whole: whole.fitted }
  if inquiry.verdict() is some(fitted) { return fitted }
  first = evidence.with_cleared(evidence.whittled(whole))
  if first.is_convincing() { return first.fitted }
  second = evidence.with_cleared(evidence.gathered() else return first.fitted)
  if second.beats(first) { second.fitted } else { first.fitted }
}
