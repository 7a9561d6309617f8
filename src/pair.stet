// The search on a wall of just two panels, where neither can outvote the other. Either one fits
// better alone, so that can't show which of them is wrong. `contenders` and `reach` stand in for
// those of blame.stet and consensus.stet.
import ./blame { Account }
import ./consensus
import ./evidence { Evidence, Trial }

// With a measured bend to help, a few dots of a panel that's out of shape can pass for a typo. So
// reading noise then has to be less likely than this to have given the typo's fit.
const certain_chance = 1e-10

// Whether the likeliest account shows that neither panel is wrong as a whole.
fn clears_both_panels(evidence: Evidence, best: Account) -> Bool {
  best.is_typo and (not evidence.is_bend_measured() or best.log_chance <= certain_chance.ln())
}

// README.md's second rule, widened: two panels that differ in shape are both set aside, however
// much better one of them fits alone.
fn is_rival(evidence: Evidence, account: Account, best: Account) -> Bool {
  account.is_about_as_likely_as(best) or not (account.is_typo or clears_both_panels(evidence, best))
}

// README.md's first rule, narrowed: a panel alone also fits far better through a lens that isn't
// corrected for. So unless the bend is measured, a whole panel is blamed only for a plain miss.
fn is_convincing(evidence: Evidence, whole: Trial, account: Account) -> Bool {
  blame.is_convincing(evidence, whole, account)
    and (account.is_typo
      or evidence.is_bend_measured()
      or blame.explains_plain_miss(evidence, whole, account))
}

pub fn contenders(evidence: Evidence, whole: Trial) -> List<Account> {
  of_panels = blame.panel_accounts(evidence, whole)

  // One other panel can't hold the camera steady enough for a typo to stand out.
  of_typos = of_panels.flat_map(account => blame.each_dot_accounts(evidence, whole, account.panel))
  accounts = blame.likeliest_first(of_typos + of_panels)
  rivals = accounts.filter(account => is_rival(evidence, account, accounts[0]))
  if rivals.any(account => is_convincing(evidence, whole, account)) { rivals } else { [] }
}

pub fn reach(evidence: Evidence, take whole: Trial) -> Trial {
  if whole.is_agreed() { return whole }
  alone = match consensus.agreed_without_one(evidence, whole) {
    [] => consensus.without_worst(evidence, whole, 1) else return whole
    [only] => only

    // If each makes sense alone, one is as likely to be wrong as the other.
    else => return whole
  }

  consensus.with_cleared(evidence, alone)
}
