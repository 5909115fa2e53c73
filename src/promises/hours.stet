// What `bill` promises of funded hours. Nothing here runs. The terms that `place` claims of one
// child's hours, such as `within_limits`, are beside it in funded_hours.stet.
import time { Date }
import ../account { Account }
import ../calendar { Period, week_of }
import ../elsewhere { FundedElsewhere }
import ../family { Child, Family }
import ../funded_hours {
  FundedTime, all_cost_their_share, all_eligible, within_allowances, within_limits,
}
import ../grants { Grant }
import ../money { Amount }
import ../names { key_of }
import ../rates { follows_rates }

// Between this bill and those that it's told about, one scheme at most pays for any minute.
pub spec fn no_minute_is_paid_twice(accounts: [Account], family: Family) -> Bool {
  accounts.size == family.children.size and every i, child in family.children {
    every date: Date, minute: Int {
      times_funded(accounts[i].funded, child.funded_elsewhere, date, minute) <= 1
    }
  }
}

// Each line is inside a visit whose care isn't free, and one of the child's own grants covers it.
pub spec fn only_covered_time_is_funded(accounts: [Account], family: Family) -> Bool {
  accounts.size == family.children.size and every i, child in family.children {
    all_eligible(accounts[i].funded, child.funded_hours, accounts[i].visits)
  }
}

// Each grant funds no more than other bills have left of its limits and its allowances.
pub spec fn limits_are_kept(accounts: [Account], family: Family) -> Bool {
  accounts.size == family.children.size and every i, child in family.children {
    funded = accounts[i].funded
    within_limits(funded, child.funded_hours, child.funded_elsewhere, week_of(family.period.first))
      and within_allowances(funded, child.funded_hours, child.funded_elsewhere)
  }
}

// A funder who adds up the lines that name its scheme never finds an allowance overspent.
pub spec fn no_allowance_is_overspent(accounts: [Account], family: Family) -> Bool {
  accounts.size == family.children.size and every i, child in family.children {
    every grant in child.funded_hours { keeps_allowances(accounts[i].funded, grant, child) }
  }
}

// A scheme that has allowances never funds a minute that counts against none of them.
pub spec fn no_minute_escapes_allowances(accounts: [Account], family: Family) -> Bool {
  accounts.size == family.children.size and every i, child in family.children {
    every grant in child.funded_hours { stays_in_allowances(accounts[i].funded, grant) }
  }
}

// However a scheme is spelled on a child's account, it's one grant, with one set of limits.
pub spec fn no_scheme_pays_twice(accounts: [Account]) -> Bool {
  every account in accounts {
    every a in account.funded {
      every b in account.funded {
        if key_of(a.scheme) == key_of(b.scheme) { a.grant == b.grant }
      }
    }
  }
}

pub spec fn lines_cost_their_share(accounts: [Account]) -> Bool {
  every account in accounts { all_cost_their_share(account.funded, account.visits) }
}

// Each line's price is divided as its grant's rates say.
pub spec fn lines_follow_rates(accounts: [Account], family: Family) -> Bool {
  accounts.size == family.children.size and every i, child in family.children {
    every part in accounts[i].funded { follows_rates(part, child.funded_hours) }
  }
}

// No line that names a scheme charges its funder or the parents more than their rate.
pub spec fn no_rate_is_exceeded(accounts: [Account], family: Family) -> Bool {
  accounts.size == family.children.size and every i, child in family.children {
    every grant in child.funded_hours { keeps_rates(accounts[i].funded, grant) }
  }
}

// A child's fee is the price of their unfunded time, and the top-ups.
pub spec fn funded_time_only_costs_top_ups(accounts: [Account]) -> Bool {
  every account in accounts {
    unfunded = account.visits.sum(visit => visit.care) - account.funded.sum(part => part.price())
    account.discount.fee == unfunded + account.funded.sum(part => part.top_up)
      and account.due.care <= account.discount.fee
  }
}

pub spec fn times_funded(
  funded: [FundedTime],
  entries: [FundedElsewhere],
  date: Date,
  minute: Int,
) -> Int {
  funded.count(part => part.date == date and part.time.start <= minute < part.time.end)
    + entries.count(entry => entry.date == date and entry.time.start <= minute < entry.time.end)
}

// If the bill funds anything on an allowance's dates, then all the bills together fit in it.
pub spec fn keeps_allowances(funded: [FundedTime], grant: Grant, child: Child) -> Bool {
  every allowance in grant.allowances {
    here = scheme_minutes(funded, grant.scheme, allowance.dates())
    on_other_bills = elsewhere.spec_used_during(child.funded_elsewhere, grant.scheme, allowance)
    here == 0 or here + on_other_bills + (allowance.minutes_used else 0) <= allowance.minutes
  }
}

pub spec fn scheme_minutes(funded: [FundedTime], scheme: Text, dates: Period) -> Int {
  funded.sum(part => if part.scheme == scheme and dates.first <= part.date <= dates.last {
    part.time.end - part.time.start
  } else {
    0
  })
}

pub spec fn stays_in_allowances(funded: [FundedTime], grant: Grant) -> Bool {
  every part in funded {
    if part.scheme == grant.scheme and grant.allowances.size > 0 {
      any allowance in grant.allowances { allowance.first <= part.date <= allowance.last }
    }
  }
}

pub spec fn keeps_rates(funded: [FundedTime], grant: Grant) -> Bool {
  every part in funded {
    if part.scheme == grant.scheme {
      is_within_rate(part.top_up, grant.top_up_rate else 0, part)
        and if grant.hourly_rate is some(rate) { is_within_rate(part.amount, rate, part) }
    }
  }
}

// Rounding may add half a cent, which is 30 sixtieths.
spec fn is_within_rate(charged: Amount, rate: Amount, part: FundedTime) -> Bool {
  60 * charged.units <= rate.units * (part.time.end - part.time.start) + 30
}
