// Proves that an allowance holds across bills, and not just on each. Nothing here runs.
import ./account { Account }
import ./allowances { Allowance }
import ./billing { bill }
import ./bills_in_a_row { Issued, has_grant }
import ./calendar { Period }
import ./funded_hours { all_eligible, minutes_during }
import ./grants { Grant }
import ./lemmas/by_name { names_pick_out }
import ./lemmas/funding { hours_keep_the_rules }
import ./promises/charges { charges_match_bookings }
import ./promises/hours { keeps_allowances, no_allowance_is_overspent, scheme_minutes }
import ./promises/next_bill { carries_allowances }
import ./statement { AllowanceCarryover }

// An allowance is known from bill to bill by these.
pub data AllowanceName { child: Text, scheme: Text, dates: Period }

// A bill, and the allowance on it that we're following.
pub spec data Draw { issued: Issued, allowance: Allowance }

// However many bills draw on an allowance, they never fund more than it between them, provided that
// each is given the carryover of the one before. If its minutes changed, `limit` is the highest.
pub proof fn allowance_holds(draws: [Draw], name: AllowanceName, limit: Size) {
  require every draw in draws {
    has_allowance(draw, name) and draw.allowance.minutes <= limit
  }

  require every i in 1..draws.size { follows(draws[i], draws[i - 1], name) }
  claim if every draw in draws {
    bill(draw.issued.center, draw.issued.family) returns statement
      and identical(statement, draw.issued.statement)
  } {
    draws.sum(draw => minutes_drawn(draw.issued.statement.accounts, name)) <= limit
  } by {
    many_bills(draws, name, limit)
  }
}

pub spec fn has_allowance(draw: Draw, name: AllowanceName) -> Bool {
  has_grant(draw.issued, name.child, name.scheme)
    and draw.issued.grant.allowances.has(draw.allowance)
    and draw.allowance.first == name.dates.first
    and draw.allowance.last == name.dates.last
}

// The next bill starts after the previous one ends, and has any `minutes_used` that it carried
// over.
pub spec fn follows(next: Draw, previous: Draw, name: AllowanceName) -> Bool {
  previous.issued.family.period.last < next.issued.family.period.first
    and every carried in previous.issued.statement.allowance_carryover {
      if is_named(carried, name) { next.allowance.minutes_used == carried.minutes_used }
    }
}

spec fn is_named(carried: AllowanceCarryover, name: AllowanceName) -> Bool {
  carried.child == name.child
    and carried.scheme == name.scheme
    and carried.first == name.dates.first
    and carried.last == name.dates.last
}

// The minutes on an allowance's dates that a statement shows as funded.
pub spec fn minutes_drawn(accounts: [Account], name: AllowanceName) -> Int {
  accounts.sum(account => if account.child == name.child {
    scheme_minutes(account.funded, name.scheme, name.dates)
  } else {
    0
  })
}

// What a bill drew, and what it was told that earlier ones had.
spec fn minutes_known(draw: Draw, name: AllowanceName) -> Int {
  (draw.allowance.minutes_used else 0) + minutes_drawn(draw.issued.statement.accounts, name)
}

// Those of `bill`'s claims that the lemmas below need.
spec fn keeps_the_rules(issued: Issued) -> Bool {
  accounts = issued.statement.accounts
  issued.family.is_consistent()
    and charges_match_bookings(accounts, issued.center, issued.family)
    and hours_keep_the_rules(accounts, issued.family)
    and no_allowance_is_overspent(accounts, issued.family)
    and carries_allowances(issued.statement.allowance_carryover, issued.family, accounts)
}

proof fn many_bills(draws: [Draw], name: AllowanceName, limit: Size) {
  require every draw in draws { keeps_the_rules(draw.issued) }
  require every draw in draws {
    has_allowance(draw, name) and draw.allowance.minutes <= limit
  }

  require every i in 1..draws.size { follows(draws[i], draws[i - 1], name) }

  spec drawn = draws.sum(draw => minutes_drawn(draw.issued.statement.accounts, name))
  claim drawn <= limit

  // The induction needs this: nothing is drawn before the allowance starts, and until it ends, the
  // last bill knows of all that's been drawn.
  claim if draws.last() is some(last) {
    ended = last.issued.family.period.last
    (if ended < name.dates.first { drawn == 0 })
      and (if ended < name.dates.last { drawn <= minutes_known(last, name) })
  }

  if draws.last() is some(last) {
    earlier = draws[..draws.size - 1]
    many_bills(earlier, name, limit)
    one_bill(last, name)
    if earlier.last() is some(previous) { one_bill(previous, name) }
  }
}

// Restates what `bill` claims, by the name of an allowance and not by its position.
proof fn one_bill(draw: Draw, name: AllowanceName) {
  require keeps_the_rules(draw.issued), has_allowance(draw, name)

  spec period = draw.issued.family.period
  spec drawn = minutes_drawn(draw.issued.statement.accounts, name)
  claim drawn >= 0
  claim drawn == 0 or minutes_known(draw, name) <= draw.allowance.minutes
  claim drawn == 0 or (name.dates.first <= period.last and period.first <= name.dates.last)
  claim if name.dates.first <= period.last < name.dates.last {
    any carried in draw.issued.statement.allowance_carryover {
      is_named(carried, name) and carried.minutes_used == minutes_known(draw, name)
    }
  }

  issued = draw.issued
  children = issued.family.children
  accounts = issued.statement.accounts
  i = children.find_where(each => each.name == name.child and each.funded_hours.has(issued.grant))
    else never
  index = children[i].funded_hours.find(issued.grant) else never
  names_pick_out(issued.family, i, index)
  only_child(accounts, i, name)
  only_grant(accounts[i], children[i].funded_hours, index, draw.allowance, period)
  prove keeps_allowances(accounts[i].funded, issued.grant, children[i])
  prove drawn == minutes_during(accounts[i].funded, index, draw.allowance)
}

proof fn only_child(accounts: [Account], i: Int, name: AllowanceName) {
  require 0 <= i < accounts.size
  require every j, account in accounts { (account.child == name.child) == (j == i) }
  claim minutes_drawn(accounts, name) == scheme_minutes(accounts[i].funded, name.scheme, name.dates)
}

proof fn only_grant(
  account: Account,
  grants: [Grant],
  index: Int,
  allowance: Allowance,
  period: Period,
) {
  require 0 <= index < grants.size, all_eligible(account.funded, grants, account.visits)
  require every other, grant in grants {
    (grant.scheme == grants[index].scheme) == (other == index)
  }

  require every visit in account.visits { period.first <= visit.date <= period.last }

  spec minutes = minutes_during(account.funded, index, allowance)
  claim scheme_minutes(account.funded, grants[index].scheme, allowance.dates()) == minutes
  claim minutes == 0 or (allowance.first <= period.last and period.first <= allowance.last)
}
