// What the next bill has to be told, when this one ends partway through a week.
import ./account { Account }
import ./calendar { week_of, weekday_of }
import ./family { Family }
import ./funded_hours { minutes_in_week }
import ./grants { used_earlier }

// `minutes_used` goes in the field of that name on the child's grant.
pub data Carryover { child: Text, scheme: Text, minutes_used: Size }

// Every entry is right, and each grant has one, unless the bill ends on a Sunday.
pub spec fn carries_last_week(carryover: [Carryover], family: Family, accounts: [Account]) -> Bool {
  if family.period.last.weekday() == 7 { return carryover.size == 0 }

  (every entry in carryover { is_for_some_grant(entry, family, accounts) })
    and every i, child in family.children {
      every index in 0..child.funded_hours.size {
        any entry in carryover { is_entry_for(entry, family, accounts, i, index) }
      }
    }
}

spec fn is_for_some_grant(entry: Carryover, family: Family, accounts: [Account]) -> Bool {
  any i, child in family.children {
    any index in 0..child.funded_hours.size { is_entry_for(entry, family, accounts, i, index) }
  }
}

// The entry names child `i` and their grant at `index`. It has all that the grant has funded in the
// bill's last week, on this bill and on earlier ones.
spec fn is_entry_for(
  entry: Carryover,
  family: Family,
  accounts: [Account],
  i: Int,
  index: Int,
) -> Bool {
  child = family.children.get(i) else return false
  account = accounts.get(i) else return false
  grant = child.funded_hours.get(index) else return false
  week = week_of(family.period.last)
  entry.child == child.name
    and entry.scheme == grant.scheme
    and entry.minutes_used
      == used_earlier(grant, week_of(family.period.first), week)
        + minutes_in_week(account.funded, index, week)
}

// The accounts are in the order of the family's children.
pub fn for_next_bill(family: Family, accounts: [Account]) -> List<Carryover> {
  claim carries_last_week(result, family, accounts)

  if weekday_of(family.period.last) == :sunday { return [] }

  week = week_of(family.period.last)
  var carryover = List<Carryover>()
  for i, child in family.children {
    for index, grant in child.funded_hours {
      on_this_bill = accounts[i].funded.sum(part => {
        if part.grant == index and week_of(part.date) == week { part.time.minutes() } else { 0 }
      })

      minutes_used = grant.used_before(family.period.first_week(), week) + on_this_bill
      carryover.push(Carryover { child: child.name, scheme: grant.scheme, minutes_used })
    }
  }

  carryover
}
