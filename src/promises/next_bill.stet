// What `bill` promises of the figures that go from one bill to the next. Nothing here runs.
import ../account { Account }
import ../allowances { Allowance }
import ../calendar { week_of }
import ../elsewhere { are_totals_of }
import ../family { Family }
import ../funded_hours { minutes_during, minutes_in_week }
import ../grants { spec_used_before }
import ../statement { AllowanceCarryover, Carryover }

// All that's carried is right, and each grant is carried, unless the bill ends on a Sunday.
pub spec fn carries_last_week(carryover: [Carryover], family: Family, accounts: [Account]) -> Bool {
  if family.period.last.weekday() == 7 { return carryover.size == 0 }

  (every carried in carryover { is_for_some_grant(carried, family, accounts) })
    and every i, child in family.children {
      every index in 0..child.funded_hours.size {
        any carried in carryover { is_for_grant(carried, family, accounts, i, index) }
      }
    }
}

spec fn is_for_some_grant(carried: Carryover, family: Family, accounts: [Account]) -> Bool {
  any i, child in family.children {
    any index in 0..child.funded_hours.size { is_for_grant(carried, family, accounts, i, index) }
  }
}

// It names child `i` and their grant at `index`. It has all that the grant has funded in the
// bill's last week, on this bill and on earlier ones.
spec fn is_for_grant(
  carried: Carryover,
  family: Family,
  accounts: [Account],
  i: Int,
  index: Int,
) -> Bool {
  child = family.children.get(i) else return false
  account = accounts.get(i) else return false
  grant = child.funded_hours.get(index) else return false
  week = week_of(family.period.last)
  carried.child == child.name
    and carried.scheme == grant.scheme
    and carried.minutes_used
      == spec_used_before(grant, week_of(family.period.first), week)
        + minutes_in_week(account.funded, index, week)
}

// Each allowance that has started by the bill's last day and ends after it is carried, and no
// others are.
pub spec fn carries_allowances(
  carryover: [AllowanceCarryover],
  family: Family,
  accounts: [Account],
) -> Bool {
  (every carried in carryover { is_for_some_allowance(carried, family, accounts) })
    and every i, child in family.children {
      every index, grant in child.funded_hours {
        every allowance in grant.allowances {
          if allowance.first <= family.period.last < allowance.last {
            any carried in carryover {
              is_for_allowance(carried, family, accounts, i, index, allowance)
            }
          }
        }
      }
    }
}

spec fn is_for_some_allowance(
  carried: AllowanceCarryover,
  family: Family,
  accounts: [Account],
) -> Bool {
  carried.first <= family.period.last < carried.last and any i, child in family.children {
    any index, grant in child.funded_hours {
      any allowance in grant.allowances {
        is_for_allowance(carried, family, accounts, i, index, allowance)
      }
    }
  }
}

// It names this allowance of child `i`'s grant at `index`. It has all that this bill and
// earlier ones have used of it, and apart from that, what the child's entries have.
spec fn is_for_allowance(
  carried: AllowanceCarryover,
  family: Family,
  accounts: [Account],
  i: Int,
  index: Int,
  allowance: Allowance,
) -> Bool {
  child = family.children.get(i) else return false
  account = accounts.get(i) else return false
  grant = child.funded_hours.get(index) else return false
  carried.child == child.name
    and carried.scheme == grant.scheme
    and carried.first == allowance.first
    and carried.last == allowance.last
    and carried.minutes_used
      == (allowance.minutes_used else 0) + minutes_during(account.funded, index, allowance)
    and carried.minutes_elsewhere
      == elsewhere.spec_used_during(child.funded_elsewhere, grant.scheme, allowance)
}

pub spec fn shows_time_funded_elsewhere(accounts: [Account], family: Family) -> Bool {
  accounts.size == family.children.size and every i, child in family.children {
    are_totals_of(
      accounts[i].funded_elsewhere,
      child.funded_elsewhere,
      child.funded_hours,
      family.period,
    )
  }
}
