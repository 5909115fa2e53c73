// The library's entry point: builds a family's statement.
import json { Json }
import ./account { Account, fee_for }
import ./calendar { Period }
import ./center { Center }
import ./claims { Claims, claimed_from, total_claimed }
import ./family { Child, Family }
import ./funded_hours
import ./money { Amount, Money }
import ./refusal { Refusal }
import ./siblings { Sibling }
import ./visits { Visit, price_bookings }

pub data Statement is Json {
  center: Text,
  family: Text,
  period: Period,
  accounts: List<Account>,  // one for each child, in the family's order
  total: Amount,            // the full price, less sibling discounts
  parents_owe: Amount,
  claims: Claims,
}

// Each child has an account, whose funded hours keep the rules of that child's own grants.
spec fn hours_keep_the_rules(accounts: [Account], children: [Child]) -> Bool {
  accounts.size == children.size and every i, account in accounts {
    account.child == children[i].name
      and funded_hours.nothing_funded_twice(account.funded)
      and funded_hours.within_limits(account.funded, children[i].funded_hours)
      and funded_hours.all_eligible(account.funded, children[i].funded_hours, account.visits)
  }
}

spec fn highest_fee_is_undiscounted(accounts: [Account]) -> Bool {
  accounts.size == 0 or any top in accounts {
    top.discount.amount == 0 and every other in accounts { other.discount.fee <= top.discount.fee }
  }
}

pub fn bill(center: Center, family: Family) -> Statement fails Refusal {
  claim if succeeds {
    result.parents_owe + total_claimed(result.claims) == result.total
  }

  claim if succeeds {
    every funder: Text {
      claimed_from(result.claims, funder) == result.accounts.sum(account => account.paid_by(funder))
    }
  }

  claim if succeeds { highest_fee_is_undiscounted(result.accounts) }
  claim if succeeds { hours_keep_the_rules(result.accounts, family.children) }

  family.check()
  accounts = open_accounts(center, family)

  Statement {
    center: center.name,
    family: family.name,
    period: family.period,
    total: accounts.sum(account => account.charged().total() - account.discount.amount),
    parents_owe: accounts.sum(account => account.due.total()),
    claims: claims.gather(accounts),
    accounts,
  }
}

// Prices the sessions, places the funded hours and applies the sibling discounts.
fn open_accounts(center: Center, family: Family) -> List<Account> {
  claim if succeeds { highest_fee_is_undiscounted(result) }
  claim if succeeds { hours_keep_the_rules(result, family.children) }

  children = family.children
  visits = children.map(child => price_bookings(center, child, family.period))
  check_size(visits)

  funded =
    List.filled_by(children.size, i => funded_hours.place(children[i].funded_hours, visits[i]))
  fees = List.filled_by(children.size, i => Sibling {
    fee: fee_for(visits[i], funded[i]),
    born: children[i].born,
  })

  percents = siblings.discounts(fees, center.sibling_discounts)
  List.filled_by(
    children.size,
    i => Account.new(children[i].name, visits[i], funded[i], percents[i]),
  )
}

// Every amount on a statement is a part of the full price, so if that fits in a Money, they all do.
fn check_size(visits_by_child: [List<Visit>]) {
  var full_price: Money = 0
  for visits in visits_by_child {
    for visit in visits {
      full_price =
        full_price.checked_add(visit.care)?.checked_add(visit.meals) else fail Refusal.too_large
    }
  }
}
