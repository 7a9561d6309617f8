// Searches for the panels and dots that are wrong, and fits the wall without them.
//
// 1. The wall is fitted with every dot.
// 2. blame.stet looks for one mistake that explains the misses. If that's one dot, the dot has no
//    say. Otherwise each panel that may hold the mistake is set aside.
// 3. If no one mistake explains them, consensus.stet leaves panels out until the rest agree.
//
// Both work by the trials in evidence.stet. On a wall of two panels, pair.stet takes their place.
//
// Within any one fit, the solver also discounts a stray dot. If only one panel has a say, that
// takes a search of its own, in `solver.solve_past_typo`.
import ./blame { Account }
import ./consensus
import ./dots { PanelDots }
import ./evidence { Evidence, Trial }
import ./faults
import ./fit { PanelFit }
import ./lens { BendPercent, Correction }
import ./pair
import ./wall { Wall }

// Why a measured bend can't be used.
pub type BendDoubt =
  | too_few_dots  // other bends would suit the witnesses' dots too
  | disputed      // it depends on which panel is the wrong one

// A fit for each panel, and the bend of the lens that they were fitted through.
pub data Verdict { panels: List<PanelFit>, bend: BendPercent, bend_doubt: BendDoubt? }

// Rival accounts agree on the bend if they're this close.
const same_bend: BendPercent = 0.5

// Some camera fits any four dots exactly, through any lens.
fn leaves_bend_open(evidence: Evidence, trial: Trial) -> Bool {
  evidence.is_bend_measured()
    and trial.witnesses.sum(panel => evidence.seen[panel].size) <= dots.min_dots
}

fn disputes_bend(evidence: Evidence, rival: Account, best: Account) -> Bool {
  rival.panel != best.panel
    and (leaves_bend_open(evidence, rival.trial)
      or (rival.trial.fitted.bend - best.trial.fitted.bend).abs() > same_bend)
}

// `accounts` are any that the dots can't choose between, likeliest first.
fn doubt_about_bend(evidence: Evidence, trial: Trial, accounts: [Account]) -> BendDoubt? {
  if leaves_bend_open(evidence, trial) { return :too_few_dots }
  if accounts.any(rival => disputes_bend(evidence, rival, accounts[0])) { return :disputed }
  none
}

// Accepts a trial. Each of the `suspects` has its panel set aside, and one that the trial wouldn't
// set aside is shown as it is in its own account.
fn verdict_of(evidence: Evidence, take trial: Trial, suspects: [Account] = []) -> Verdict {
  bend_doubt = doubt_about_bend(evidence, trial, suspects)
  var panels = take trial.fitted.panels
  for account in suspects {
    if not faults.is_set_aside(panels[account.panel], evidence.wall.panel, evidence.tolerance) {
      panels[account.panel] = PanelFit { ..account.suspect(), is_suspect: true }
    }
  }

  Verdict { panels, bend: trial.fitted.bend, bend_doubt }
}

// Returns a verdict in which the one mistake has no say, given its accounts, likeliest first.
fn without_mistake(evidence: Evidence, whole: Trial, accounts: [Account]) -> Verdict? {
  best = try accounts.first()
  if accounts.size == 1 and best.is_typo and evidence.seen[best.panel].size > dots.min_dots {
    return verdict_of(evidence, best.trial)
  }

  suspects = accounts.map(account => account.panel)
  is_everyone = whole.witnesses.all(panel => suspects.has(panel))
  trial = if is_everyone { best.trial } else { try evidence.trial_without(whole, suspects) }
  verdict_of(evidence, trial, accounts)
}

// Returns a fit for each panel, given the dots of each. `tolerance` is how far a dot may be from
// its fitted place, in photo pixels.
pub fn fit_panels(
  wall: Wall,
  seen: [PanelDots],
  tolerance: F64 = faults.default_tolerance,
  correction: Correction = :uncorrected,
) -> Verdict {
  require seen.size == wall.panel_count()

  evidence = Evidence { wall, seen, tolerance, correction }
  whole = evidence.trial(evidence.panels())
  if seen.size == 2 {
    return without_mistake(evidence, whole, pair.contenders(evidence, whole))
      else verdict_of(evidence, pair.reach(evidence, whole))
  }

  without_mistake(evidence, whole, blame.contenders(evidence, whole))
    else verdict_of(evidence, consensus.reach(evidence, whole))
}
