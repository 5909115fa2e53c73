// The harm that a scheme's rates and allowances have to prevent, in terms of what a funder or a
// parent could check on a finished statement. Nothing here runs.
import ./account { Account }
import ./billing { hours_keep_the_rules }
import ./calendar { Period }
import ./center { Center }
import ./elsewhere
import ./family { Child, Family }
import ./funded_hours { FundedTime, all_eligible, minutes_during, within_allowances }
import ./grants { Grant }
import ./lemmas/by_name { names_pick_out }
import ./money { Amount }
import ./promises/charges { charges_match_bookings }
import ./rates { follows_rates }

pub spec fn rates_and_allowances_are_kept(accounts: [Account], family: Family) -> Bool {
  accounts.size == family.children.size and every i, child in family.children {
    every grant in child.funded_hours {
      keeps_rates(accounts[i].funded, grant) and keeps_allowances(accounts[i].funded, grant, child)
    }
  }
}

// A scheme that has allowances never funds a minute that counts against none of them.
pub spec fn no_minute_escapes_allowances(accounts: [Account], family: Family) -> Bool {
  accounts.size == family.children.size and every i, child in family.children {
    every grant in child.funded_hours { stays_in_allowances(accounts[i].funded, grant) }
  }
}

// A child's fee is the price of their unfunded time, and the top-ups.
pub spec fn funded_time_only_costs_top_ups(accounts: [Account]) -> Bool {
  every account in accounts {
    unfunded = account.visits.sum(visit => visit.care) - account.funded.sum(part => part.price())
    account.discount.fee == unfunded + account.funded.sum(part => part.top_up)
      and account.due.care <= account.discount.fee
  }
}

spec fn keeps_rates(funded: [FundedTime], grant: Grant) -> Bool {
  every part in funded {
    if part.scheme == grant.scheme {
      is_within_rate(part.top_up, grant.top_up_rate else 0, part)
        and if grant.hourly_rate is some(rate) { is_within_rate(part.amount, rate, part) }
    }
  }
}

// Rounding may add half a cent, which is 30 sixtieths.
spec fn is_within_rate(charged: Amount, rate: Amount, part: FundedTime) -> Bool {
  60 * charged.units <= rate.units * (part.time.end - part.time.start) + 30
}

// If the bill funds anything on an allowance's dates, then all the bills together fit in it.
pub spec fn keeps_allowances(funded: [FundedTime], grant: Grant, child: Child) -> Bool {
  every allowance in grant.allowances {
    here = scheme_minutes(funded, grant.scheme, allowance.dates())
    on_other_bills = elsewhere.spec_used_during(child.funded_elsewhere, grant.scheme, allowance)
    here == 0 or here + on_other_bills + (allowance.minutes_used else 0) <= allowance.minutes
  }
}

spec fn stays_in_allowances(funded: [FundedTime], grant: Grant) -> Bool {
  every part in funded {
    if part.scheme == grant.scheme and grant.allowances.size > 0 {
      any allowance in grant.allowances { allowance.first <= part.date <= allowance.last }
    }
  }
}

pub spec fn scheme_minutes(funded: [FundedTime], scheme: Text, dates: Period) -> Int {
  funded.sum(part => if part.scheme == scheme and dates.first <= part.date <= dates.last {
    part.time.end - part.time.start
  } else {
    0
  })
}

pub proof fn rules_keep_the_terms(accounts: [Account], family: Family) {
  require family.is_consistent(), hours_keep_the_rules(accounts, family)
  claim rates_and_allowances_are_kept(accounts, family)

  prove every i, child in family.children {
    every index, grant in child.funded_hours {
      keeps_rates(accounts[i].funded, grant) and keeps_allowances(accounts[i].funded, grant, child)
    }
  } by {
    names_pick_out(family, i, index)
    one_grant(accounts[i], child, index)
  }
}

proof fn one_grant(account: Account, child: Child, index: Int) {
  spec grants = child.funded_hours

  require 0 <= index < grants.size
  require every other, grant in grants {
    (grant.scheme == grants[index].scheme) == (other == index)
  }

  require all_eligible(account.funded, grants, account.visits)
  require within_allowances(account.funded, grants, child.funded_elsewhere)
  require every part in account.funded { follows_rates(part, grants) }

  claim keeps_rates(account.funded, grants[index])
  claim keeps_allowances(account.funded, grants[index], child)

  // Going by names gives the same minutes as going by positions, which the rules do.
  prove every part in account.funded {
    (part.scheme == grants[index].scheme) == (part.grant == index)
  }
}

pub proof fn funded_dates_have_allowances(accounts: [Account], center: Center, family: Family) {
  require family.is_consistent(), family.has_allowances_for_bookings()
  require charges_match_bookings(accounts, center, family), hours_keep_the_rules(accounts, family)
  claim no_minute_escapes_allowances(accounts, family)

  prove every i, child in family.children {
    every index, grant in child.funded_hours { stays_in_allowances(accounts[i].funded, grant) }
  } by {
    names_pick_out(family, i, index)
  }
}
