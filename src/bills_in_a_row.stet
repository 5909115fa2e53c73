// Proves that a scheme's weekly limit holds across bills, and not just on each. Nothing here runs.
import ./account { Account }
import ./billing { bill }
import ./calendar { Period, week_of }
import ./center { Center }
import ./family { Family }
import ./funded_hours { FundedTime, all_eligible, minutes_in_week, within_limits }
import ./grants { Grant, spec_used_before }
import ./lemmas/by_name { names_pick_out }
import ./lemmas/funding { hours_keep_the_rules }
import ./promises/charges { charges_match_bookings }
import ./promises/next_bill { carries_last_week }
import ./statement { Statement }
import ./visits { Visit }

// A bill, and the grant on it that we're following. Anything may change from one bill to the next,
// such as the center, the limits, or the order of the children and their grants.
pub spec data Issued { center: Center, family: Family, statement: Statement, grant: Grant }

// However many bills share a week, they never fund more than its limit between them, provided that
// each is given the carryover of the one before. If the limit changed, `limit` is the highest.
pub proof fn weekly_limit_holds(
  bills: [Issued],
  child: Text,
  scheme: Text,
  limit: Size,
  week: Int,
) {
  require every each in bills { has_grant(each, child, scheme) }
  require every each in bills { each.grant.weekly_minutes <= limit }
  require every i in 1..bills.size { follows(bills[i], bills[i - 1], child, scheme) }
  claim if every each in bills {
    bill(each.center, each.family) returns statement and identical(statement, each.statement)
  } {
    bills.sum(each => minutes_funded(each.statement.accounts, child, scheme, week)) <= limit
  } by {
    many_bills(bills, child, scheme, limit, week)
  }
}

// The grant that we're following is this child's, for this scheme.
pub spec fn has_grant(issued: Issued, child: Text, scheme: Text) -> Bool {
  issued.grant.scheme == scheme and any each in issued.family.children {
    each.name == child and each.funded_hours.has(issued.grant)
  }
}

// The next bill starts after the previous one ends. If that's in the same week, its `minutes_used`
// was copied from the previous one's carryover.
pub spec fn follows(next: Issued, previous: Issued, child: Text, scheme: Text) -> Bool {
  ended = previous.family.period.last
  starts = next.family.period.first
  ended < starts and every carried in previous.statement.carryover {
    if carried.child == child and carried.scheme == scheme and week_of(starts) == week_of(ended) {
      next.grant.minutes_used == carried.minutes_used
    }
  }
}

// The minutes of a week that a statement shows as funded, going by the names on it.
pub spec fn minutes_funded(accounts: [Account], child: Text, scheme: Text, week: Int) -> Int {
  accounts.sum(account => if account.child == child {
    minutes_under(account.funded, scheme, week)
  } else {
    0
  })
}

spec fn minutes_under(funded: [FundedTime], scheme: Text, week: Int) -> Int {
  funded.sum(part => if part.scheme == scheme and week_of(part.date) == week {
    part.time.end - part.time.start
  } else {
    0
  })
}

// What a bill funded in a week, and what it was told that earlier ones had.
spec fn minutes_known(issued: Issued, child: Text, scheme: Text, week: Int) -> Int {
  spec_used_before(issued.grant, week_of(issued.family.period.first), week)
    + minutes_funded(issued.statement.accounts, child, scheme, week)
}

// Those of `bill`'s claims that the lemmas below need.
spec fn keeps_the_rules(issued: Issued) -> Bool {
  accounts = issued.statement.accounts
  issued.family.is_consistent()
    and charges_match_bookings(accounts, issued.center, issued.family)
    and hours_keep_the_rules(accounts, issued.family)
    and carries_last_week(issued.statement.carryover, issued.family, accounts)
}

proof fn many_bills(bills: [Issued], child: Text, scheme: Text, limit: Size, week: Int) {
  require every each in bills { keeps_the_rules(each) and has_grant(each, child, scheme) }
  require every each in bills { each.grant.weekly_minutes <= limit }
  require every i in 1..bills.size { follows(bills[i], bills[i - 1], child, scheme) }

  spec funded = bills.sum(each => minutes_funded(each.statement.accounts, child, scheme, week))
  claim funded <= limit

  // The induction needs this: the last bill knows of all that's been funded from its last week on.
  claim if bills.last() is some(last) and week >= week_of(last.family.period.last) {
    funded <= minutes_known(last, child, scheme, week)
  }

  if bills.last() is some(last) {
    earlier = bills[..bills.size - 1]
    many_bills(earlier, child, scheme, limit, week)
    one_bill(last, child, scheme, week)
    if earlier.last() is some(previous) { hand_over(previous, last, child, scheme, week) }
  }
}

// From the next bill's first week on, it's told all that the previous one knew.
proof fn hand_over(previous: Issued, next: Issued, child: Text, scheme: Text, week: Int) {
  require keeps_the_rules(previous), has_grant(previous, child, scheme)
  require follows(next, previous, child, scheme)

  spec first_week = week_of(next.family.period.first)
  claim week_of(previous.family.period.last) <= first_week
  claim if week >= first_week {
    minutes_known(previous, child, scheme, week) <= spec_used_before(next.grant, first_week, week)
  }

  one_bill(previous, child, scheme, week)
}

// Restates what `bill` claims, by the names of a child and a scheme and not by their positions.
proof fn one_bill(issued: Issued, child: Text, scheme: Text, week: Int) {
  require keeps_the_rules(issued), has_grant(issued, child, scheme)

  spec period = issued.family.period
  spec funded = minutes_funded(issued.statement.accounts, child, scheme, week)
  spec known = minutes_known(issued, child, scheme, week)
  claim week_of(period.first) <= week_of(period.last)
  claim funded == 0 or known <= issued.grant.weekly_minutes
  claim funded == 0 or week_of(period.first) <= week <= week_of(period.last)
  claim if week == week_of(period.last) and period.last.weekday() != 7 {
    any carried in issued.statement.carryover {
      carried.child == child and carried.scheme == scheme and carried.minutes_used == known
    }
  }

  children = issued.family.children
  accounts = issued.statement.accounts
  i = children.find_where(each => each.name == child and each.funded_hours.has(issued.grant))
    else never
  index = children[i].funded_hours.find(issued.grant) else never
  names_pick_out(issued.family, i, index)
  only_child(accounts, i, child, scheme, week)
  only_grant(accounts[i].funded, children[i].funded_hours, accounts[i].visits, index, period, week)

  // Going by names gives the same minutes as going by positions, which `bill`'s claims do.
  prove funded == minutes_in_week(accounts[i].funded, index, week)
  prove within_limits(
    accounts[i].funded,
    children[i].funded_hours,
    children[i].funded_elsewhere,
    week_of(period.first),
  )
  prove carries_last_week(issued.statement.carryover, issued.family, accounts)
}

proof fn only_child(accounts: [Account], i: Int, child: Text, scheme: Text, week: Int) {
  require 0 <= i < accounts.size
  require every j, account in accounts { (account.child == child) == (j == i) }
  claim minutes_funded(accounts, child, scheme, week)
    == minutes_under(accounts[i].funded, scheme, week)
}

proof fn only_grant(
  funded: [FundedTime],
  grants: [Grant],
  visits: [Visit],
  index: Int,
  period: Period,
  week: Int,
) {
  require 0 <= index < grants.size, all_eligible(funded, grants, visits)
  require every other, grant in grants {
    (grant.scheme == grants[index].scheme) == (other == index)
  }

  require every visit in visits { period.first <= visit.date <= period.last }

  spec minutes = minutes_in_week(funded, index, week)
  claim minutes_under(funded, grants[index].scheme, week) == minutes
  claim minutes == 0 or week_of(period.first) <= week <= week_of(period.last)
}
