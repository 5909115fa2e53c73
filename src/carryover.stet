// What the next bill has to be told, when this one ends partway through a week.
import ./account { Account }
import ./calendar { week_of, weekday_of }
import ./family { Family }

// `minutes_used` goes in the field of that name on the child's grant.
pub data Carryover { child: Text, scheme: Text, minutes_used: Size }

// The accounts are in the order of the family's children.
pub fn for_next_bill(family: Family, accounts: [Account]) -> List<Carryover> {
  if weekday_of(family.period.last) == :sunday { return [] }

  week = week_of(family.period.last)
  var carryover = List<Carryover>()
  for i, child in family.children {
    for index, grant in child.funded_hours {
      on_this_bill = accounts[i].funded.sum(part => {
        if part.grant == index and week_of(part.date) == week { part.time.minutes() } else { 0 }
      })

      minutes_used = grant.used_before(family.period.first_week(), week) + on_this_bill
      carryover.push(Carryover { child: child.name, scheme: grant.scheme, minutes_used })
    }
  }

  carryover
}
