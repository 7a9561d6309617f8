// Looks for one mistake that the fit of the whole wall has bent to suit.
//
// On a small wall, and above all in a single row, the camera and the bend can take up much of a
// mistake. The misses are then spread over sound dots and sound panels. So the wall is fitted again
// without each suspect, to see if that makes the others fit far better.
//
// README.md has the rules, under "One mistake on a small wall". The first is `is_convincing`, the
// second is `is_about_as_likely_as`, and the third is `search.disputes_bend`.
//
// Throughout, `whole` is the trial in which every dot has a say.
import ./evidence { Evidence, Trial, few_panels }
import ./faults
import ./fit { PanelFit, Typo }

// This is the longest row. On a wall with more panels, no one of them has enough say to matter.
const most_panels = 256

// Among more dots than this, seen by the camera of two other panels, a mistyped one misses most.
const few_dots = 6

// A suspect has to be past the limits by this factor, once it has no say.
const least_severity = 1.5

// Reading noise alone has to be less likely than this to have made the others fit so much better.
const most_chance = 1e-4

// A lens that isn't corrected for leaves misses that aren't noise, and they shrink when any panel
// is left out. But seldom to this share of their squares.
const small_share = 0.05

// An account that noise would give this many times as often as the best one is no rival to it.
const decisive_odds = 100.0

// One explanation of the misses: a trial in which `panel` has no say, or just one of its dots
// hasn't.
pub data Account {
  panel: Int,
  is_typo: Bool,
  trial: Trial,
  share_left: F64,  // of the whole wall's squared misses
  log_chance: F64,  // that reading noise alone would leave so little
}

pub fn Account.suspect(self) -> PanelFit { @trial.fitted.panels[@panel] }

pub fn Account.is_about_as_likely_as(self, best: Account) -> Bool {
  @log_chance <= best.log_chance + decisive_odds.ln()
}

fn Account.is_beyond_noise(self) -> Bool { @log_chance < most_chance.ln() }

fn Account.is_beyond_a_bend(self) -> Bool { @share_left < small_share }

pub fn likeliest_first(accounts: [Account]) -> List<Account> {
  accounts.sorted_by(account => account.log_chance)
}

// Returns none unless the suspect is then poor, and all else is sound.
fn account_of(evidence: Evidence, whole: Trial, panel: Int, typo: Typo?) -> Account? {
  trial = try match typo {
    some(dot) => evidence.trial_without_dot(whole, dot)
    none => evidence.trial_without(whole, [panel])
  }

  (fits, scatter) = (trial.fitted.panels, trial.fitted.scatter)
  holds = not faults.faults_of(fits[panel], evidence.wall.panel, evidence.tolerance).is_empty()
    and scatter.worst <= evidence.tolerance
    and not trial.witnesses.any(witness => faults.hangs_badly(fits[witness], evidence.wall.panel))
  if not holds { return none }
  Account {
    panel,
    is_typo: typo is not none,
    share_left: scatter.share_of(whole.fitted.scatter),
    log_chance: scatter.log_chance(whole.fitted.scatter),
    trial,
  }
}

fn suspect_panels(whole: Trial) -> List<Int> {
  fits = whole.fitted.panels
  if fits.size > most_panels { return [] }
  ranked = whole.witnesses.sorted_by(panel => -fits[panel].worst_miss)
  if ranked.size <= few_panels { return ranked }
  usual_miss = fits[ranked[ranked.size / 2]].worst_miss
  ranked[..2].filter(panel => fits[panel].worst_miss > 2.0 * usual_miss)
}

// Tries each suspect panel as the mistake, and returns the accounts that hold, likeliest first.
pub fn panel_accounts(evidence: Evidence, whole: Trial) -> List<Account> {
  likeliest_first(
    suspect_panels(whole).filter_map(panel => account_of(evidence, whole, panel, none))
  )
}

// Tries each of a panel's dots as the mistake.
pub fn each_dot_accounts(evidence: Evidence, whole: Trial, panel: Int) -> List<Account> {
  typos = List.filled_by(evidence.seen[panel].size, index => Typo { panel, index })
  typos.filter_map(typo => account_of(evidence, whole, panel, typo))
}

// Tries the dots that may be why a whole panel's account holds.
fn typo_accounts(evidence: Evidence, whole: Trial, of_panel: Account) -> List<Account> {
  panel = of_panel.panel
  if evidence.seen[panel].size <= few_dots { return each_dot_accounts(evidence, whole, panel) }
  index = evidence.seen[panel].find_where(dot => dot.number == of_panel.suspect().worst_dot)
    else panic("a panel's worst dot is one of its own")
  if account_of(evidence, whole, panel, Typo { panel, index }) is some(account) {
    [account]
  } else {
    []
  }
}

// Returns the accounts that hold, in any order. Typos are sought on the two likeliest panels.
fn all_accounts(evidence: Evidence, whole: Trial) -> List<Account> {
  if evidence.seen.size == 1 { return each_dot_accounts(evidence, whole, 0) }
  of_panels = panel_accounts(evidence, whole)
  of_panels.first_items(2).flat_map(account => typo_accounts(evidence, whole, account)) + of_panels
}

fn is_well_past_limits(evidence: Evidence, account: Account) -> Bool {
  faults.severity(account.suspect(), evidence.wall.panel, evidence.tolerance) > least_severity
}

// Whether some dot of the whole wall misses by too much for reading noise, whatever the odds say,
// and the account does away with nearly all of the misses.
pub fn explains_plain_miss(evidence: Evidence, whole: Trial, account: Account) -> Bool {
  whole.fitted.scatter.worst > max(evidence.tolerance, faults.default_tolerance)
    and account.is_beyond_a_bend()
}

// Whether the rest fit far better than reading noise would explain, or a bend that wasn't measured.
fn beats_the_odds(evidence: Evidence, account: Account) -> Bool {
  account.is_beyond_noise() and (evidence.is_bend_measured() or account.is_beyond_a_bend())
}

// Whether an account is good enough to overrule the fit of the whole wall.
pub fn is_convincing(evidence: Evidence, whole: Trial, account: Account) -> Bool {
  is_well_past_limits(evidence, account)
    and (explains_plain_miss(evidence, whole, account) or beats_the_odds(evidence, account))
}

// Returns the accounts that the dots can't choose between, likeliest first. It's empty if no one
// mistake explains the misses.
pub fn contenders(evidence: Evidence, whole: Trial) -> List<Account> {
  accounts = likeliest_first(all_accounts(evidence, whole))
  rivals = accounts.filter(account => account.is_about_as_likely_as(accounts[0]))
  if rivals.any(account => is_convincing(evidence, whole, account)) { rivals } else { [] }
}
