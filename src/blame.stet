// Looks for one mistake that the fit of the whole wall has bent to suit.
//
// On a small wall, and above all in a single row, the camera and the bend can take up much of a
// mistake. The misses are then spread over sound dots and sound panels. So the wall is fitted again
// without each suspect, to see if that makes the others fit far better.
//
// Throughout, `whole` is the trial in which every dot has a say.
import ./evidence { Evidence, Trial, few_panels }
import ./faults
import ./fit { PanelFit, Typo }
import ./pattern { DotNumber }

// This is the longest row. On a wall with more panels, no one of them has enough say to matter.
const most_panels = 256

// Among more dots than this, seen by the camera of two other panels, a mistyped one misses most.
const few_dots = 6

// A suspect has to be past the limits by this factor, once it has no say.
const least_severity = 1.5

// Reading noise alone has to be less likely than this to have made the others fit so much better.
const most_chance = 1e-4

// Or less likely than this, to rule out that either of two panels is wrong as a whole.
const certain_chance = 1e-10

// A lens that isn't corrected for leaves misses that aren't noise, and they shrink when any panel
// is left out. But seldom to this share of their squares.
const small_share = 0.05

// An account that noise would give this many times as often as the best one is no rival to it.
const decisive_odds = 100.0

// One explanation of the misses: a trial in which `panel` has no say, or just one of its dots
// hasn't.
pub data Account {
  panel: Int,
  is_typo: Bool,
  trial: Trial,
  share_left: F64,  // of the whole wall's squared misses
  log_chance: F64,  // that reading noise alone would leave so little
}

pub fn Account.suspect(self) -> PanelFit { @trial.fitted.panels[@panel] }

// Returns none unless the suspect is then poor, and all else is sound.
fn account_of(evidence: Evidence, whole: Trial, panel: Int, typo: Typo?) -> Account? {
  trial = try match typo {
    some(dot) => evidence.trial_without_dot(whole, dot)
    none => evidence.trial_without(whole, [panel])
  }

  (fits, scatter) = (trial.fitted.panels, trial.fitted.scatter)
  holds = not faults.faults_of(fits[panel], evidence.wall.panel, evidence.tolerance).is_empty()
    and scatter.worst <= evidence.tolerance
    and not trial.witnesses.any(witness => faults.hangs_badly(fits[witness], evidence.wall.panel))
  if not holds { return none }
  Account {
    panel,
    is_typo: typo is not none,
    share_left: scatter.share_of(whole.fitted.scatter),
    log_chance: scatter.log_chance(whole.fitted.scatter),
    trial,
  }
}

fn suspect_panels(whole: Trial) -> List<Int> {
  fits = whole.fitted.panels
  if fits.size > most_panels { return [] }
  ranked = whole.witnesses.sorted_by(panel => -fits[panel].worst_miss)
  if ranked.size <= few_panels { return ranked }
  usual_miss = fits[ranked[ranked.size / 2]].worst_miss
  ranked[..2].filter(panel => fits[panel].worst_miss > 2.0 * usual_miss)
}

// Tries each of a panel's dots as the typo, or just `worst_dot` if a typo would stand out.
fn typo_accounts(
  evidence: Evidence,
  whole: Trial,
  panel: Int,
  worst_dot: DotNumber,
) -> List<Account> {
  would_stand_out = evidence.seen[panel].size > few_dots and evidence.seen.size > 2
  var accounts = List<Account>()
  for index, dot in evidence.seen[panel] {
    if would_stand_out and dot.number != worst_dot { continue }
    if account_of(evidence, whole, panel, Typo { panel, index }) is some(account) {
      accounts.push(account)
    }
  }

  accounts
}

// Returns the accounts that hold, in any order. Typos are sought on the two likeliest panels.
fn all_accounts(evidence: Evidence, whole: Trial) -> List<Account> {
  if whole.fitted.panels is [only] { return typo_accounts(evidence, whole, 0, only.worst_dot) }
  of_panels = suspect_panels(whole)
    .filter_map(panel => account_of(evidence, whole, panel, none))
    .sorted_by(account => account.log_chance)
  of_typos = of_panels.first_items(2)
    .flat_map(account => typo_accounts(evidence, whole, account.panel, account.suspect().worst_dot))
  of_typos + of_panels
}

// Either of just two panels fits better alone, so that can't show which of them is wrong.
fn leaves_one_panel(evidence: Evidence, account: Account) -> Bool {
  evidence.seen.size == 2 and not account.is_typo
}

// Whether an account is good enough to overrule the fit of the whole wall.
fn is_convincing(evidence: Evidence, whole: Trial, account: Account) -> Bool {
  severity = faults.severity(account.suspect(), evidence.wall.panel, evidence.tolerance)
  if severity <= least_severity { return false }
  is_far_better = account.share_left < small_share
  is_plainly_wrong = whole.fitted.scatter.worst > max(evidence.tolerance, faults.default_tolerance)
  if is_far_better and is_plainly_wrong { return true }
  account.log_chance < most_chance.ln()
    and (evidence.correction is :measured(_)
      or (is_far_better and not leaves_one_panel(evidence, account)))
}

fn is_rival(evidence: Evidence, account: Account, best: Account) -> Bool {
  // With a bend to help, a few dots of a panel that's out of shape can pass for a typo.
  may_be_a_panel = not best.is_typo
    or (evidence.correction is :measured(_) and best.log_chance > certain_chance.ln())
  account.log_chance <= best.log_chance + decisive_odds.ln()
    or (leaves_one_panel(evidence, account) and may_be_a_panel)
}

// Returns the accounts that the dots can't choose between, likeliest first. It's empty if no one
// mistake explains the misses.
pub fn contenders(evidence: Evidence, whole: Trial) -> List<Account> {
  accounts = all_accounts(evidence, whole).sorted_by(account => account.log_chance)
  best = accounts.first() else return []
  rivals = accounts.filter(account => is_rival(evidence, account, best))
  if rivals.any(account => is_convincing(evidence, whole, account)) { rivals } else { [] }
}
