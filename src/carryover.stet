// What the next bill has to be told, when this one ends partway through a week or an allowance.
import ./account { Account }
import ./allowances { Allowance }
import ./calendar { week_of, weekday_of }
import ./elsewhere
import ./family { Family }
import ./funded_hours { FundedTime, minutes_during }
import ./promises/next_bill { carries_allowances, carries_last_week }
import ./statement { AllowanceCarryover, Carryover }

// The accounts are in the order of the family's children.
pub fn for_next_bill(family: Family, accounts: [Account]) -> List<Carryover> {
  claim carries_last_week(result, family, accounts)

  if weekday_of(family.period.last) == :sunday { return [] }

  week = week_of(family.period.last)
  var carryover = List<Carryover>()
  for i, child in family.children {
    for index, grant in child.funded_hours {
      on_this_bill = accounts[i].funded.sum(part => {
        if part.grant == index and week_of(part.date) == week { part.time.minutes() } else { 0 }
      })

      minutes_used = grant.used_before(family.period.first_week(), week) + on_this_bill
      carryover.push(Carryover { child: child.name, scheme: grant.scheme, minutes_used })
    }
  }

  carryover
}

// Lists the allowances that are under way when the bill ends, in the family's order.
pub fn unfinished_allowances(family: Family, accounts: [Account]) -> List<AllowanceCarryover> {
  claim carries_allowances(result, family, accounts)

  var carryover = List<AllowanceCarryover>()
  for i, child in family.children {
    for index, grant in child.funded_hours {
      for allowance in grant.allowances {
        if not allowance.first <= family.period.last < allowance.last { continue }
        carryover.push(AllowanceCarryover {
          child: child.name,
          scheme: grant.scheme,
          first: allowance.first,
          last: allowance.last,
          minutes_used: used_so_far(allowance, index, accounts[i].funded),
          minutes_elsewhere: elsewhere.used_during(child.funded_elsewhere, grant.scheme, allowance),
        })
      }
    }
  }

  carryover
}

fn used_so_far(allowance: Allowance, grant: Int, funded: [FundedTime]) -> Size {
  claim result == (allowance.minutes_used else 0) + minutes_during(funded, grant, allowance)

  on_this_bill = funded.sum(part => {
    if part.grant == grant and allowance.has(part.date) { part.time.minutes() } else { 0 }
  })

  (allowance.minutes_used else 0) + on_this_bill
}
