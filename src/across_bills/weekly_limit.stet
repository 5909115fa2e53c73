// Proves that a scheme's weekly limit holds across bills, and not just on each. Nothing here runs.
import ../billing { bill }
import ../calendar { week_of }
import ../funded_hours { minutes_in_week, within_limits }
import ../grants { spec_used_before }
import ../promises/next_bill { carries_last_week }
import ./in_a_row {
  Issued, Tally, find_grant, has_grant, is_handed_over, keeps_limit, keeps_the_rules, many_bills,
  minutes_funded, positions, starts_after,
}

// However many bills share a week, they never fund more than its limit between them, provided that
// each is given the carryover of the one before. If the limit changed, `limit` is the highest.
pub proof fn weekly_limit_holds(
  bills: [Issued],
  child: Text,
  scheme: Text,
  limit: Size,
  week: Int,
) {
  require every each in bills { has_grant(each, child, scheme) }
  require every each in bills { each.grant.weekly_minutes <= limit }
  require every i in 1..bills.size { continues_week(bills[i], bills[i - 1], child, scheme) }
  claim if every each in bills {
    bill(each.center, each.family) returns statement and identical(statement, each.statement)
  } {
    bills.sum(each => minutes_funded(each.statement.accounts, child, scheme, :week(week))) <= limit
  } by {
    prove every each in bills { keeps_the_rules(each) }
    tallies = bills.map(each => week_tally(each, child, scheme, week))
    prove every i, tally in tallies { keeps_limit(tally, :week(week), limit) } by {
      week_on_one_bill(bills[i], child, scheme, week)
    }

    prove every i in 1..bills.size { is_handed_over(tallies[i - 1], tallies[i], :week(week)) } by {
      week_on_one_bill(bills[i - 1], child, scheme, week)
    }

    many_bills(tallies, :week(week), limit)
  }
}

// The next bill starts after the previous one ends. If that's in the same week, its `minutes_used`
// was copied from the previous one's carryover.
pub spec fn continues_week(next: Issued, previous: Issued, child: Text, scheme: Text) -> Bool {
  is_same_week = week_of(next.family.period.first) == week_of(previous.family.period.last)
  starts_after(next, previous) and every carried in previous.statement.carryover {
    if carried.child == child and carried.scheme == scheme and is_same_week {
      next.grant.minutes_used == carried.minutes_used
    }
  }
}

spec fn week_tally(issued: Issued, child: Text, scheme: Text, week: Int) -> Tally {
  Tally {
    period: issued.family.period,
    told: spec_used_before(issued.grant, week_of(issued.family.period.first), week),
    funded: minutes_funded(issued.statement.accounts, child, scheme, :week(week)),
  }
}

// A bill keeps the week's limit, and carries its tally over if it ends partway through the week.
proof fn week_on_one_bill(issued: Issued, child: Text, scheme: Text, week: Int) {
  require keeps_the_rules(issued), has_grant(issued, child, scheme)

  spec tally = week_tally(issued, child, scheme, week)
  claim keeps_limit(tally, :week(week), issued.grant.weekly_minutes)
  claim if week == week_of(tally.period.last) and tally.period.last.weekday() != 7 {
    any carried in issued.statement.carryover {
      carried.child == child
        and carried.scheme == scheme
        and carried.minutes_used == tally.told + tally.funded
    }
  }

  find_grant(issued, child, scheme, :week(week))
  (i, index) = positions(issued, child)
  children = issued.family.children
  accounts = issued.statement.accounts
  prove tally.funded == minutes_in_week(accounts[i].funded, index, week)
  prove within_limits(
    accounts[i].funded,
    children[i].funded_hours,
    children[i].funded_elsewhere,
    week_of(tally.period.first),
  )
  prove carries_last_week(issued.statement.carryover, issued.family, accounts)
}
