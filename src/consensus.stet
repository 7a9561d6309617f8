// Chooses the witnesses of a wall whose misses no one mistake explains.
//
// The solver discounts a stray dot, but not a panel whose dots are wrong together. It bends the
// camera to suit those, and then every panel looks poor. So panels are left out until the rest
// agree.
//
// Many wrong panels, such as those read from a second photo, can bend it so far that the sound ones
// are left out. So if much of the wall still looks poor, witnesses are also gathered the other way,
// starting from a pair, and the fit that clears more panels wins.
import random
import ./evidence { Evidence, Trial, few_panels }
import ./faults

// A larger wall loses up to one panel in this many at a time, so it takes only a few rounds.
const panels_per_suspect = 8

// Even if nearly half of a wall is wrong, one pair in four is sound, so this many hardly ever miss.
const pairs_to_try = 32

// Leaves out each witness in turn, and returns the trials in which the rest agree.
pub fn agreed_without_one(evidence: Evidence, trial: Trial) -> List<Trial> {
  trial.witnesses
    .filter_map(suspect => evidence.trial_without(trial, [suspect]))
    .filter(rest => rest.is_agreed())
}

// Leaves out up to `count` of the witnesses that aren't sound, starting with the most doubtful.
pub fn without_worst(evidence: Evidence, trial: Trial, count: Int) -> Trial? {
  suspects = trial.witnesses
    .filter(panel => not trial.is_sound[panel])
    .sorted_by(panel => -trial.doubts[panel])
  evidence.trial_without(trial, suspects.first_items(count))
}

// Leaves out from one to `most` more witnesses, or returns none if the rest don't look like a wall.
fn narrowed(evidence: Evidence, trial: Trial, most: Int) -> Trial? {
  if trial.witnesses.size <= few_panels {
    agreed = agreed_without_one(evidence, trial)
    if agreed.min_by(rest => rest.worst_doubt()) is some(best) { return best }
  }

  without_worst(evidence, trial, min(most, evidence.seen.size.ceil_div(panels_per_suspect)))
}

// Starts from the whole wall, and leaves out up to half of it.
fn whittled(evidence: Evidence, take whole: Trial) -> Trial {
  half = evidence.seen.size.ceil_div(2)
  var trial = whole
  while not trial.is_agreed() and trial.witnesses.size > half {
    trial = narrowed(evidence, trial, trial.witnesses.size - half) else break
  }

  trial
}

// Returns just over half of the panels: those that are least in doubt.
fn best_majority(evidence: Evidence, trial: Trial) -> List<Int> {
  ranked = evidence.panels().sorted_by(panel => trial.doubts[panel])
  ranked[..ranked.size / 2 + 1].sorted()
}

// How well a fit to just this pair explains a majority of the wall. Less is better.
fn doubt_from(evidence: Evidence, pair: List<Int>) -> F64 {
  trial = evidence.trial(pair) catch _ { return F64.infinity() }
  trial.worst_doubt_of(best_majority(evidence, trial))
}

// Starts from the best of some random pairs, and returns a majority that agrees, if it finds one.
fn gathered(evidence: Evidence) -> Trial? {
  everyone = evidence.panels()
  var rng = random.new(1)  // The seed is fixed, so that the same dots always give the same fit.
  pairs = List.filled_by(pairs_to_try, _ => rng.sample(everyone, 2).sorted())
  start = pairs.min_by(pair => doubt_from(evidence, pair)) else panic("there are pairs to try")
  var trial = evidence.trial(best_majority(evidence, evidence.trial(start))) catch _ { return none }

  // A pair gives only a rough camera, so its majority may have a wrong panel that a refit drops.
  while not trial.is_agreed() {
    next = evidence.trial(best_majority(evidence, trial)) catch _ { return none }
    if not (next.worst_doubt() < trial.worst_doubt()) { return none }
    trial = next
  }

  trial
}

fn is_tainted(trial: Trial, tolerance: F64) -> Bool {
  trial.witnesses.any(panel => faults.may_bend_camera(trial.fitted.panels[panel], tolerance))
}

// A panel may have been left out only because a wrong one made it look poor. But one that looks
// sound from outside can still bend the camera once it has a say, and then it stays out.
pub fn with_cleared(evidence: Evidence, take trial: Trial) -> Trial {
  kept = Set.of(trial.witnesses)
  cleared = evidence.panels().filter(panel => kept.has(panel) or trial.is_sound[panel])
  if cleared.size == kept.size { return trial }
  wider = evidence.trial(cleared)
  if trial.is_agreed() and is_tainted(wider, evidence.tolerance) { trial } else { wider }
}

fn sound_count(trial: Trial) -> Int { trial.is_sound.count(is_sound => is_sound) }

// A wrong camera can suit about half of a wall, but hardly more than three quarters of it.
fn is_convincing(trial: Trial) -> Bool { 4 * sound_count(trial) > 3 * trial.is_sound.size }

fn beats(trial: Trial, other: Trial) -> Bool {
  if sound_count(trial) == sound_count(other) { return trial.worst_doubt() < other.worst_doubt() }
  sound_count(trial) > sound_count(other)
}

// Returns the trial that the most panels suit. `whole` is the one in which every dot has a say.
pub fn reach(evidence: Evidence, take whole: Trial) -> Trial {
  first = with_cleared(evidence, whittled(evidence, whole))
  if is_convincing(first) { return first }
  second = with_cleared(evidence, gathered(evidence) else return first)
  if beats(second, first) { second } else { first }
}
