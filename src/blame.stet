// Looks for one mistake that the fit of the whole wall has bent to suit.
//
// On a small wall, and above all in a single row, the camera and the bend can take up much of a
// mistake. The misses are then spread over sound dots and sound panels. So the wall is fitted again
// without each suspect, to see if that makes the others fit far better. If the dots can't choose
// between suspects, each one's panel is set aside.
import ./dots { PanelDots }
import ./faults
import ./fit { PanelFit, Typo, WallFit }
import ./lens { BendPercent, Correction }
import ./pattern { DotNumber }
import ./wall { Wall }

// Up to this many panels, any may be the wrong one. Among more, its misses stand out.
const few_panels = 8

// This is the longest row. On a wall with more panels, no one of them has enough say to matter.
const most_panels = 256

// Among more dots than this, seen by the camera of two other panels, a mistyped one misses most.
const few_dots = 6

// A suspect has to be past the limits by this factor, once it has no say.
const least_severity = 1.5

// Reading noise alone has to be less likely than this to have made the others fit so much better.
const most_chance = 1e-4

// Or less likely than this, to rule out that either of two panels is wrong as a whole.
const certain_chance = 1e-10

// A lens that isn't corrected for leaves misses that aren't noise, and they shrink when any panel
// is left out. But seldom to this share of their squares.
const small_share = 0.05

// An account that noise would give this many times as often as the best one is no rival to it.
const decisive_odds = 100.0

// Rivals agree on the bend if they're this close.
const same_bend: BendPercent = 0.5

// `whole` is the fit in which every dot has a say.
pub data Inquiry {
  wall: Wall,
  seen: [PanelDots],
  tolerance: F64,
  correction: Correction,
  whole: WallFit,
}

// A fit in which `panel` has no say, or just one of its dots hasn't.
data Account { panel: Int, is_typo: Bool, fitted: WallFit, log_chance: F64 }

fn Account.suspect(self) -> PanelFit { @fitted.panels[@panel] }

fn Inquiry.all_but(self, left_out: [Int]) -> List<Int> {
  List.filled_by(@seen.size, panel => panel).filter(panel => not left_out.has(panel))
}

fn Inquiry.severity(self, fit: PanelFit) -> F64 { faults.severity(fit, @wall.panel, @tolerance) }

// Returns none unless the suspect is then poor, and all else is sound.
fn Inquiry.account(self, panel: Int, typo: Typo?) -> Account? {
  witnesses = if typo is none { @all_but([panel]) } else { @all_but([]) }
  fitted = fit.measure(@wall, @seen, witnesses, @correction, typo) catch _ { return none }
  fits = fitted.panels
  holds = not faults.faults_of(fits[panel], @wall.panel, @tolerance).is_empty()
    and fitted.scatter.worst <= @tolerance
    and not witnesses.any(witness => faults.hangs_badly(fits[witness], @wall.panel))
  if not holds { return none }
  log_chance = fitted.scatter.log_chance(@whole.scatter)
  Account { panel, is_typo: typo is not none, fitted, log_chance }
}

fn Inquiry.suspect_panels(self) -> List<Int> {
  if @seen.size > most_panels { return [] }
  fits = @whole.panels
  ranked = @all_but([]).sorted_by(panel => -fits[panel].worst_miss)
  if ranked.size <= few_panels { return ranked }
  usual_miss = fits[ranked[ranked.size / 2]].worst_miss
  ranked[..2].filter(panel => fits[panel].worst_miss > 2.0 * usual_miss)
}

// Tries each of a panel's dots as the typo, or just `worst_dot` if a typo would stand out.
fn Inquiry.typo_accounts(self, panel: Int, worst_dot: DotNumber) -> List<Account> {
  would_stand_out = @seen[panel].size > few_dots and @seen.size > 2
  var accounts = List<Account>()
  for index, dot in @seen[panel] {
    if would_stand_out and dot.number != worst_dot { continue }
    if @account(panel, Typo { panel, index }) is some(account) { accounts.push(account) }
  }

  accounts
}

// Returns the accounts that hold, in any order. Typos are sought on the two likeliest panels.
fn Inquiry.accounts(self) -> List<Account> {
  if @seen.size == 1 { return @typo_accounts(0, @whole.panels[0].worst_dot) }
  of_panels = @suspect_panels()
    .filter_map(panel => @account(panel, none))
    .sorted_by(account => account.log_chance)
  of_typos = of_panels.first_items(2)
    .flat_map(account => @typo_accounts(account.panel, account.suspect().worst_dot))
  of_typos + of_panels
}

// Either of just two panels fits better alone, so that can't show which of them is wrong.
fn Inquiry.leaves_one_panel(self, account: Account) -> Bool {
  @seen.size == 2 and not account.is_typo
}

// Whether an account is good enough to overrule the fit of the whole wall.
fn Inquiry.is_convinced_by(self, account: Account) -> Bool {
  if @severity(account.suspect()) <= least_severity { return false }
  is_far_better = account.fitted.scatter.share_of(@whole.scatter) < small_share
  is_plainly_wrong = @whole.scatter.worst > max(@tolerance, faults.default_tolerance)
  if is_far_better and is_plainly_wrong { return true }
  account.log_chance < most_chance.ln()
    and (@correction is :measured(_) or (is_far_better and not @leaves_one_panel(account)))
}

fn Inquiry.is_rival(self, account: Account, best: Account) -> Bool {
  // With a bend to help, a few dots of a panel that's out of shape can pass for a typo.
  may_be_a_panel =
    not best.is_typo or (@correction is :measured(_) and best.log_chance > certain_chance.ln())
  account.log_chance <= best.log_chance + decisive_odds.ln()
    or (@leaves_one_panel(account) and may_be_a_panel)
}

// Whether the bend depends on which panel is the wrong one.
fn dispute_bend(first: Account, second: Account) -> Bool {
  first.panel != second.panel
    and (not second.fitted.is_bend_known
      or (first.fitted.bend - second.fitted.bend).abs() > same_bend)
}

// Fits the wall without any of these accounts' panels, and has each of those set aside. The best
// account is first.
fn Inquiry.setting_aside(self, accounts: [Account]) -> WallFit? {
  witnesses = @all_but(accounts.map(account => account.panel))
  var fitted = if witnesses.is_empty() {
    accounts[0].fitted
  } else {
    fit.measure(@wall, @seen, witnesses, @correction) catch _ { return none }
  }

  for account in accounts {
    edit shown = fitted.panels[account.panel]
    if not faults.is_set_aside(shown, @wall.panel, @tolerance) {
      shown = PanelFit { ..account.suspect(), is_suspect: true }
    }

    if dispute_bend(accounts[0], account) { fitted.is_bend_known = false }
  }

  fitted
}

// Returns a fit in which the mistake has no say, or none if no one mistake explains the misses.
pub fn Inquiry.verdict(self) -> WallFit? {
  accounts = @accounts().sorted_by(account => account.log_chance)
  best = try accounts.first()
  contenders = accounts.filter(account => @is_rival(account, best))
  if not contenders.any(account => @is_convinced_by(account)) { return none }
  if contenders.size == 1 and best.is_typo and @seen[best.panel].size > dots.min_dots {
    return best.fitted
  }

  @setting_aside(contenders)
}
