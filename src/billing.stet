// The library's entry point: builds a family's statement.
import json { Json }
import ./account { Account }
import ./calendar { Period }
import ./center { Center }
import ./claims { Claims, claimed_from, total_claimed }
import ./family { Family }
import ./funded_hours
import ./money { Amount, Money }
import ./refusal { Refusal }
import ./visits { Visit, price_bookings }

pub data Statement is Json {
  center: Text,
  family: Text,
  period: Period,
  accounts: List<Account>,  // one for each child, in the family's order
  total: Amount,
  parents_owe: Amount,
  claims: Claims,
}

pub fn bill(center: Center, family: Family) -> Statement fails Refusal {
  claim if succeeds {
    result.parents_owe + total_claimed(result.claims) == result.total
  }

  claim if succeeds {
    every funder: Text {
      claimed_from(result.claims, funder) == result.accounts.sum(account => account.paid_by(funder))
    }
  }

  family.check()
  visits = family.children.map(child => price_bookings(center, child, family.period))
  check_size(visits)

  var accounts = List<Account>()
  for i, child in family.children {
    funded = funded_hours.place(child.funded_hours, visits[i])
    accounts.push(Account.new(child.name, visits[i], funded))
  }

  Statement {
    center: center.name,
    family: family.name,
    period: family.period,
    total: accounts.sum(account => account.charged().total()),
    parents_owe: accounts.sum(account => account.due.total()),
    claims: claims.gather(accounts),
    accounts,
  }
}

// Every amount on a statement is a part of the full price, so if that fits in a Money, they all do.
fn check_size(visits_by_child: [List<Visit>]) {
  var full_price: Money = 0
  for visits in visits_by_child {
    for visit in visits {
      full_price =
        full_price.checked_add(visit.care)?.checked_add(visit.meals) else fail Refusal.too_large
    }
  }
}
