// What weekly_limit.stet and allowance_limit.stet share. Each proves that a limit on some window of
// dates holds across bills, and they only differ in which carryover passes it on. Nothing here
// runs.
import time { Date }
import ../account { Account }
import ../calendar { Period, week_of }
import ../center { Center }
import ../family { Family }
import ../funded_hours { FundedTime }
import ../grants { Grant }
import ../lemmas/by_name { lines_pick_out, names_pick_out }
import ../lemmas/funding { hours_keep_the_rules }
import ../promises/charges { charges_match_bookings }
import ../promises/hours { no_allowance_is_overspent }
import ../promises/next_bill { carries_allowances, carries_last_week }
import ../statement { Statement }

// A bill, and the grant on it that we're following. Anything may change from one bill to the next,
// such as the center, the limits, or the order of the children and their grants.
pub spec data Issued { center: Center, family: Family, statement: Statement, grant: Grant }

// The grant that we're following is this child's, for this scheme.
pub spec fn has_grant(issued: Issued, child: Text, scheme: Text) -> Bool {
  issued.grant.scheme == scheme and any each in issued.family.children {
    each.name == child and each.funded_hours.has(issued.grant)
  }
}

pub spec fn starts_after(next: Issued, previous: Issued) -> Bool {
  previous.family.period.last < next.family.period.first
}

// The dates that a limit is for.
pub spec type Window = week(Int) | dates(Period)

pub spec fn Window.starts_by(self, date: Date) -> Bool {
  match self {
    :week(week) => week <= week_of(date)
    :dates(dates) => dates.first <= date
  }
}

pub spec fn Window.lasts_until(self, date: Date) -> Bool {
  match self {
    :week(week) => week_of(date) <= week
    :dates(dates) => date <= dates.last
  }
}

// The minutes in a window that a statement shows as funded, going by the names on it.
pub spec fn minutes_funded(accounts: [Account], child: Text, scheme: Text, window: Window) -> Int {
  accounts.sum(account => if account.child == child {
    minutes_in(account.funded, scheme, window)
  } else {
    0
  })
}

pub spec fn minutes_in(funded: [FundedTime], scheme: Text, window: Window) -> Int {
  funded.sum(part => {
    is_inside = window.starts_by(part.date) and window.lasts_until(part.date)
    if part.scheme == scheme and is_inside { part.time.end - part.time.start } else { 0 }
  })
}

// The rest of this file is steps in the two proofs.

// Those of `bill`'s claims that they need.
pub spec fn keeps_the_rules(issued: Issued) -> Bool {
  accounts = issued.statement.accounts
  issued.family.is_consistent()
    and charges_match_bookings(accounts, issued.center, issued.family)
    and hours_keep_the_rules(accounts, issued.family)
    and no_allowance_is_overspent(accounts, issued.family)
    and carries_last_week(issued.statement.carryover, issued.family, accounts)
    and carries_allowances(issued.statement.allowance_carryover, issued.family, accounts)
}

// What a bill funded in a window, and what it was told that earlier ones had.
pub spec data Tally { period: Period, told: Int, funded: Int }

// A bill only funds time in its period, and no more than it was told is left.
pub spec fn keeps_limit(tally: Tally, window: Window, limit: Int) -> Bool {
  tally.told >= 0
    and tally.funded >= 0
    and if tally.funded > 0 {
      tally.told + tally.funded <= limit
        and window.starts_by(tally.period.last)
        and window.lasts_until(tally.period.first)
    }
}

// If the window spans the gap between two bills, the next is told all that the previous one knew.
pub spec fn is_handed_over(previous: Tally, next: Tally, window: Window) -> Bool {
  previous.period.last < next.period.first
    and if window.starts_by(previous.period.last) and window.lasts_until(next.period.first) {
      next.told == previous.told + previous.funded
    }
}

pub proof fn many_bills(tallies: [Tally], window: Window, limit: Size) {
  require every tally in tallies { keeps_limit(tally, window, limit) }
  require every i in 1..tallies.size { is_handed_over(tallies[i - 1], tallies[i], window) }

  spec funded = tallies.sum(tally => tally.funded)
  claim funded <= limit

  // The induction needs this: nothing is funded before the window starts, and until it ends, the
  // last bill knows of all that's been funded.
  claim if tallies.last() is some(last) {
    (if not window.starts_by(last.period.last) { funded == 0 })
      and (if window.lasts_until(last.period.last) { funded <= last.told + last.funded })
  }

  if tallies.size > 0 { many_bills(tallies[..tallies.size - 1], window, limit) }
}

// The positions of the child and the grant that we're following, which `bill`'s claims go by.
pub spec fn positions(issued: Issued, child: Text) -> (Int, Int) {
  children = issued.family.children
  i = children.find_where(each => each.name == child and each.funded_hours.has(issued.grant))
    else return (0, 0)
  (i, children[i].funded_hours.find(issued.grant) else 0)
}

// Going by names finds one account, and on it just that grant's lines, which are in the period.
pub proof fn find_grant(issued: Issued, child: Text, scheme: Text, window: Window) {
  require keeps_the_rules(issued), has_grant(issued, child, scheme)

  spec i = positions(issued, child).0
  spec index = positions(issued, child).1
  spec children = issued.family.children
  spec accounts = issued.statement.accounts
  spec period = issued.family.period
  spec funded = minutes_funded(accounts, child, scheme, window)
  claim 0 <= i < children.size and children[i].name == child
  claim children[i].funded_hours.get(index) == issued.grant
  claim every part in accounts[i].funded { (part.scheme == scheme) == (part.grant == index) }
  claim funded == minutes_in(accounts[i].funded, scheme, window) and funded >= 0
  claim funded == 0 or (window.starts_by(period.last) and window.lasts_until(period.first))

  names_pick_out(issued.family, i, index)
  lines_pick_out(accounts, issued.family, i, index)
  only_child(accounts, i, child, scheme, window)
  prove every part in accounts[i].funded { period.first <= part.date <= period.last }
}

proof fn only_child(accounts: [Account], i: Int, child: Text, scheme: Text, window: Window) {
  require 0 <= i < accounts.size
  require every j, account in accounts { (account.child == child) == (j == i) }
  claim minutes_funded(accounts, child, scheme, window)
    == minutes_in(accounts[i].funded, scheme, window)
}
