// Searches for the panels and dots that are wrong, and fits the wall without them.
//
// 1. The wall is fitted with every dot.
// 2. blame.stet looks for one mistake that explains the misses. If that's one dot, the dot has no
//    say. Otherwise each panel that may hold the mistake is set aside.
// 3. If no one mistake explains them, consensus.stet leaves panels out until the rest agree.
//
// Both work by the trials in evidence.stet. On a wall of two panels, pair.stet takes their place.
import ./blame { Account }
import ./consensus
import ./dots { PanelDots }
import ./evidence { Evidence, Trial }
import ./faults
import ./fit { PanelFit, WallFit }
import ./lens { BendPercent, Correction }
import ./pair
import ./wall { Wall }

// Rival accounts agree on the bend if they're this close.
const same_bend: BendPercent = 0.5

// Whether the bend depends on which panel is the wrong one.
fn dispute_bend(first: Account, second: Account) -> Bool {
  first.panel != second.panel
    and (not second.trial.fitted.is_bend_known
      or (first.trial.fitted.bend - second.trial.fitted.bend).abs() > same_bend)
}

// Fits the wall without any of these accounts' panels, and has each of those set aside.
fn setting_aside(evidence: Evidence, whole: Trial, accounts: [Account]) -> WallFit? {
  suspects = accounts.map(account => account.panel)
  is_everyone = whole.witnesses.all(panel => suspects.has(panel))
  trial = if is_everyone { accounts[0].trial } else { try evidence.trial_without(whole, suspects) }
  var fitted = trial.fitted
  for account in accounts {
    edit shown = fitted.panels[account.panel]
    if not faults.is_set_aside(shown, evidence.wall.panel, evidence.tolerance) {
      shown = PanelFit { ..account.suspect(), is_suspect: true }
    }

    if dispute_bend(accounts[0], account) { fitted.is_bend_known = false }
  }

  fitted
}

// Returns a fit in which the one mistake has no say, given its rival accounts, likeliest first.
fn without_mistake(evidence: Evidence, whole: Trial, accounts: [Account]) -> WallFit? {
  match accounts {
    [] => none
    [only] if only.is_typo and evidence.seen[only.panel].size > dots.min_dots => only.trial.fitted
    else => setting_aside(evidence, whole, accounts)
  }
}

// Returns a fit for each panel, given the dots of each. `tolerance` is how far a dot may be from
// its fitted place, in photo pixels.
pub fn fit_panels(
  wall: Wall,
  seen: [PanelDots],
  tolerance: F64 = faults.default_tolerance,
  correction: Correction = :uncorrected,
) -> WallFit {
  require seen.size == wall.panel_count()

  evidence = Evidence { wall, seen, tolerance, correction }
  whole = evidence.trial(evidence.panels())
  if seen.size == 2 {
    return without_mistake(evidence, whole, pair.contenders(evidence, whole))
      else pair.reach(evidence, whole).fitted
  }

  without_mistake(evidence, whole, blame.contenders(evidence, whole))
    else consensus.reach(evidence, whole).fitted
}
