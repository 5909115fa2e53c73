// What the next bill has to be told, when this one ends partway through a week or an allowance.
import time { Date }
import ./account { Account }
import ./allowances { Allowance }
import ./calendar { week_of, weekday_of }
import ./elsewhere
import ./family { Family }
import ./funded_hours { FundedTime, minutes_during, minutes_in_week }
import ./grants { spec_used_before }

// `minutes_used` goes in the field of that name on the child's grant.
pub data Carryover { child: Text, scheme: Text, minutes_used: Size }

// `minutes_used` goes in the field of that name on the grant's allowance that has these dates.
pub data AllowanceCarryover {
  child: Text,
  scheme: Text,
  first: Date,
  last: Date,
  minutes_used: Size,
  minutes_elsewhere: Size = 0,  // the entries' time on these dates, which isn't passed on
}

// All that's carried is right, and each grant is carried, unless the bill ends on a Sunday.
pub spec fn carries_last_week(carryover: [Carryover], family: Family, accounts: [Account]) -> Bool {
  if family.period.last.weekday() == 7 { return carryover.size == 0 }

  (every carried in carryover { is_for_some_grant(carried, family, accounts) })
    and every i, child in family.children {
      every index in 0..child.funded_hours.size {
        any carried in carryover { is_for_grant(carried, family, accounts, i, index) }
      }
    }
}

spec fn is_for_some_grant(carried: Carryover, family: Family, accounts: [Account]) -> Bool {
  any i, child in family.children {
    any index in 0..child.funded_hours.size { is_for_grant(carried, family, accounts, i, index) }
  }
}

// It names child `i` and their grant at `index`. It has all that the grant has funded in the
// bill's last week, on this bill and on earlier ones.
spec fn is_for_grant(
  carried: Carryover,
  family: Family,
  accounts: [Account],
  i: Int,
  index: Int,
) -> Bool {
  child = family.children.get(i) else return false
  account = accounts.get(i) else return false
  grant = child.funded_hours.get(index) else return false
  week = week_of(family.period.last)
  carried.child == child.name
    and carried.scheme == grant.scheme
    and carried.minutes_used
      == spec_used_before(grant, week_of(family.period.first), week)
        + minutes_in_week(account.funded, index, week)
}

// The accounts are in the order of the family's children.
pub fn for_next_bill(family: Family, accounts: [Account]) -> List<Carryover> {
  claim carries_last_week(result, family, accounts)

  if weekday_of(family.period.last) == :sunday { return [] }

  week = week_of(family.period.last)
  var carryover = List<Carryover>()
  for i, child in family.children {
    for index, grant in child.funded_hours {
      on_this_bill = accounts[i].funded.sum(part => {
        if part.grant == index and week_of(part.date) == week { part.time.minutes() } else { 0 }
      })

      minutes_used = grant.used_before(family.period.first_week(), week) + on_this_bill
      carryover.push(Carryover { child: child.name, scheme: grant.scheme, minutes_used })
    }
  }

  carryover
}

// Each allowance that has started by the bill's last day and ends after it is carried, and no
// others are.
pub spec fn carries_allowances(
  carryover: [AllowanceCarryover],
  family: Family,
  accounts: [Account],
) -> Bool {
  (every carried in carryover { is_for_some_allowance(carried, family, accounts) })
    and every i, child in family.children {
      every index, grant in child.funded_hours {
        every allowance in grant.allowances {
          if allowance.first <= family.period.last < allowance.last {
            any carried in carryover {
              is_for_allowance(carried, family, accounts, i, index, allowance)
            }
          }
        }
      }
    }
}

spec fn is_for_some_allowance(
  carried: AllowanceCarryover,
  family: Family,
  accounts: [Account],
) -> Bool {
  carried.first <= family.period.last < carried.last and any i, child in family.children {
    any index, grant in child.funded_hours {
      any allowance in grant.allowances {
        is_for_allowance(carried, family, accounts, i, index, allowance)
      }
    }
  }
}

// It names this allowance of child `i`'s grant at `index`. It has all that this bill and
// earlier ones have used of it, and apart from that, what the child's entries have.
spec fn is_for_allowance(
  carried: AllowanceCarryover,
  family: Family,
  accounts: [Account],
  i: Int,
  index: Int,
  allowance: Allowance,
) -> Bool {
  child = family.children.get(i) else return false
  account = accounts.get(i) else return false
  grant = child.funded_hours.get(index) else return false
  carried.child == child.name
    and carried.scheme == grant.scheme
    and carried.first == allowance.first
    and carried.last == allowance.last
    and carried.minutes_used
      == (allowance.minutes_used else 0) + minutes_during(account.funded, index, allowance)
    and carried.minutes_elsewhere
      == elsewhere.spec_used_during(child.funded_elsewhere, grant.scheme, allowance)
}

// Lists the allowances that are under way when the bill ends, in the family's order.
pub fn unfinished_allowances(family: Family, accounts: [Account]) -> List<AllowanceCarryover> {
  claim carries_allowances(result, family, accounts)

  var carryover = List<AllowanceCarryover>()
  for i, child in family.children {
    for index, grant in child.funded_hours {
      for allowance in grant.allowances {
        if not allowance.first <= family.period.last < allowance.last { continue }
        carryover.push(AllowanceCarryover {
          child: child.name,
          scheme: grant.scheme,
          first: allowance.first,
          last: allowance.last,
          minutes_used: used_so_far(allowance, index, accounts[i].funded),
          minutes_elsewhere: elsewhere.used_during(child.funded_elsewhere, grant.scheme, allowance),
        })
      }
    }
  }

  carryover
}

fn used_so_far(allowance: Allowance, grant: Int, funded: [FundedTime]) -> Size {
  claim result == (allowance.minutes_used else 0) + minutes_during(funded, grant, allowance)

  on_this_bill = funded.sum(part => {
    if part.grant == grant and allowance.has(part.date) { part.time.minutes() } else { 0 }
  })

  (allowance.minutes_used else 0) + on_this_bill
}
