// Proves that an allowance holds across bills, and not just on each. Nothing here runs.
import ../account { Account }
import ../allowances { Allowance }
import ../billing { bill }
import ../calendar { Period }
import ../elsewhere
import ../funded_hours { minutes_during }
import ../promises/hours { keeps_allowances, scheme_minutes }
import ../promises/next_bill { carries_allowances }
import ../statement { AllowanceCarryover }
import ./in_a_row {
  Issued, Tally, find_grant, has_grant, is_handed_over, keeps_limit, keeps_the_rules, many_bills,
  minutes_funded, positions, starts_after,
}

// An allowance is known from bill to bill by these.
pub data AllowanceName { child: Text, scheme: Text, dates: Period }

// A bill, and the allowance on it that we're following.
pub spec data Draw { issued: Issued, allowance: Allowance }

// However many bills draw on an allowance, they never fund more than it between them, provided that
// each is given the carryover of the one before. If its minutes changed, `limit` is the highest.
pub proof fn allowance_holds(draws: [Draw], name: AllowanceName, limit: Size) {
  require every draw in draws {
    has_allowance(draw, name) and draw.allowance.minutes <= limit
  }

  require every i in 1..draws.size { continues_allowance(draws[i], draws[i - 1], name) }
  claim if every draw in draws {
    bill(draw.issued.center, draw.issued.family) returns statement
      and identical(statement, draw.issued.statement)
  } {
    draws.sum(draw => minutes_drawn(draw.issued.statement.accounts, name)) <= limit
  } by {
    prove every draw in draws { keeps_the_rules(draw.issued) }
    tallies = draws.map(draw => allowance_tally(draw, name))
    prove every i, tally in tallies { keeps_limit(tally, :dates(name.dates), limit) } by {
      allowance_on_one_bill(draws[i], name)
    }

    prove every i in 1..draws.size {
      is_handed_over(tallies[i - 1], tallies[i], :dates(name.dates))
    } by {
      allowance_on_one_bill(draws[i - 1], name)
    }

    many_bills(tallies, :dates(name.dates), limit)
  }
}

pub spec fn has_allowance(draw: Draw, name: AllowanceName) -> Bool {
  has_grant(draw.issued, name.child, name.scheme)
    and draw.issued.grant.allowances.has(draw.allowance)
    and draw.allowance.first == name.dates.first
    and draw.allowance.last == name.dates.last
}

// The next bill starts after the previous one ends, and has any `minutes_used` that it carried
// over.
pub spec fn continues_allowance(next: Draw, previous: Draw, name: AllowanceName) -> Bool {
  starts_after(next.issued, previous.issued)
    and every carried in previous.issued.statement.allowance_carryover {
      if is_named(carried, name) { next.allowance.minutes_used == carried.minutes_used }
    }
}

spec fn is_named(carried: AllowanceCarryover, name: AllowanceName) -> Bool {
  carried.child == name.child
    and carried.scheme == name.scheme
    and carried.first == name.dates.first
    and carried.last == name.dates.last
}

pub spec fn minutes_drawn(accounts: [Account], name: AllowanceName) -> Int {
  minutes_funded(accounts, name.child, name.scheme, :dates(name.dates))
}

spec fn allowance_tally(draw: Draw, name: AllowanceName) -> Tally {
  Tally {
    period: draw.issued.family.period,
    told: draw.allowance.minutes_used else 0,
    funded: minutes_drawn(draw.issued.statement.accounts, name),
  }
}

// A bill keeps the allowance, and carries its tally over if it ends partway through those dates.
proof fn allowance_on_one_bill(draw: Draw, name: AllowanceName) {
  require keeps_the_rules(draw.issued), has_allowance(draw, name)

  spec tally = allowance_tally(draw, name)
  claim keeps_limit(tally, :dates(name.dates), draw.allowance.minutes)
  claim if name.dates.first <= tally.period.last < name.dates.last {
    any carried in draw.issued.statement.allowance_carryover {
      is_named(carried, name) and carried.minutes_used == tally.told + tally.funded
    }
  }

  issued = draw.issued
  find_grant(issued, name.child, name.scheme, :dates(name.dates))
  (i, index) = positions(issued, name.child)
  child = issued.family.children[i]
  funded = issued.statement.accounts[i].funded
  prove tally.funded == scheme_minutes(funded, name.scheme, draw.allowance.dates())
  prove tally.funded == minutes_during(funded, index, draw.allowance)
  prove elsewhere.spec_used_during(child.funded_elsewhere, name.scheme, draw.allowance) >= 0
  prove carries_allowances(
    issued.statement.allowance_carryover, issued.family, issued.statement.accounts,
  )
}
