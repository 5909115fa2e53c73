// Proves what an agreed discount can't change, by comparing two bills. Nothing here runs.
import ../account { Account }
import ../billing { bill }
import ../calendar { Period }
import ../center { Center }
import ../family { Child, Family }
import ../lemmas/funding { hours_are_as_placed }
import ../promises/charges { charges_match_bookings }
import ../promises/discounts { have_their_percents }
import ../statement { Statement }
import ../visits { Visit, match_bookings }

// However agreed discounts are added, changed or dropped, every child has the same funded lines,
// and a child whose own agreement is the same has the same discount.
pub proof fn agreements_change_nothing_else(
  center: Center,
  a: Family,
  b: Family,
  first: Statement,
  second: Statement,
) {
  require only_agreements_differ(a, b)
  claim if bill(center, a) returns for_a
      and identical(for_a, first)
      and bill(center, b) returns for_b
      and identical(for_b, second) {
    are_unaffected(first.accounts, second.accounts, a, b)
  } by {
    two_bills(first.accounts, second.accounts, center, a, b)
  }
}

pub spec fn only_agreements_differ(a: Family, b: Family) -> Bool {
  a.period == b.period and a.children.size == b.children.size and every i, child in a.children {
    child == Child { ..b.children[i], sibling_discount: child.sibling_discount }
  }
}

pub spec fn are_unaffected(first: [Account], second: [Account], a: Family, b: Family) -> Bool {
  first.size == second.size == a.children.size == b.children.size and every i, account in first {
    account.funded == second[i].funded
      and if a.children[i].sibling_discount == b.children[i].sibling_discount {
        account.discount == second[i].discount
      }
  }
}

// Those of `bill`'s claims that the lemma below needs.
spec fn keep_the_rules(accounts: [Account], center: Center, family: Family) -> Bool {
  charges_match_bookings(accounts, center, family)
    and hours_are_as_placed(accounts, family)
    and have_their_percents(accounts, center, family)
}

proof fn two_bills(first: [Account], second: [Account], center: Center, a: Family, b: Family) {
  require only_agreements_differ(a, b)
  require keep_the_rules(first, center, a), keep_the_rules(second, center, b)
  claim are_unaffected(first, second, a, b)

  prove every i, account in first { account.visits == second[i].visits } by {
    same_visits(account.visits, second[i].visits, center, a.children[i], a.period)
  }

  prove first.map(account => account.discount.fee) == second.map(account => account.discount.fee)
}

proof fn same_visits(a: [Visit], b: [Visit], center: Center, child: Child, period: Period) {
  require match_bookings(a, center, child, period), match_bookings(b, center, child, period)
  claim a == b

  same_members_sorted(
    a,
    b,
    (x, y) => x.date < y.date or (x.date == y.date and x.time.start < y.time.start),
  )
}
