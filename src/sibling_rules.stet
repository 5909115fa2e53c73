// What `bill` claims of sibling discounts. Nothing here runs.
import time { Date }
import ./account { Account }
import ./center { Center }
import ./family { Family }
import ./money { Amount, Percent, nearest }

// Each child has the percentage for their rank, or the one that was agreed for them. Only the child
// who ranks first has one that's not applied.
pub spec fn have_their_percents(accounts: [Account], center: Center, family: Family) -> Bool {
  fees = accounts.map(account => account.discount.fee)
  births = family.children.map(child => child.born)
  accounts.size == family.children.size and every i, child in family.children {
    accounts[i].discount.percent
        == percent_due(rank_of(fees, births, i), child.sibling_discount, center.sibling_discounts)
      and accounts[i].discount.not_applied
        == (if rank_of(fees, births, i) == 0 { child.sibling_discount else 0 } else { 0 })
  }
}

pub spec fn percent_due(rank: Int, agreed: Percent?, scale: [Percent]) -> Percent {
  if rank == 0 { 0 } else { agreed else scale.get(rank - 1) else scale.last() else 0 }
}

// How many children rank ahead of child `i`.
pub spec fn rank_of(fees: [Amount], births: [Date], i: Int) -> Int {
  range_list(0, fees.size).count(other => is_ahead(fees, births, other, i))
}

pub spec fn is_ahead(fees: [Amount], births: [Date], a: Int, b: Int) -> Bool {
  if not (0 <= a < fees.size and 0 <= b < fees.size and fees.size == births.size) { return false }
  if fees[a] != fees[b] { return fees[a] > fees[b] }
  if births[a] != births[b] { return births[a] < births[b] }
  a < b
}

// An agreed discount is either given or shown as not applied, in full, and never both.
pub spec fn no_agreed_discount_vanishes(accounts: [Account], family: Family) -> Bool {
  accounts.size == family.children.size and every i, child in family.children {
    discount = accounts[i].discount
    if child.sibling_discount is some(agreed) and agreed > 0 {
      (discount.percent == agreed and discount.not_applied == 0)
        or (discount.not_applied == agreed and discount.percent == 0 and discount.amount == 0)
    }
  }
}

// A discount is a share of the fee for care, and all of the meals are still paid for or owed.
pub spec fn discounts_only_come_off_care(accounts: [Account]) -> Bool {
  every account in accounts {
    discount = account.discount
    discount.amount.units == nearest(discount.fee.units * discount.percent.units, 100 * 100)
      and discount.amount <= discount.fee <= account.visits.sum(visit => visit.care)
      and account.due.meals + account.payments.sum(payment => payment.paid.meals)
        == account.visits.sum(visit => visit.meals)
  }
}

// The list has each child's index once, and each is ahead of all that follow it.
pub spec fn is_ranking(ranked: [Int], fees: [Amount], births: [Date]) -> Bool {
  is_permutation(ranked, range_list(0, fees.size)) and every j, later in ranked {
    every i in 0..j { is_ahead(fees, births, ranked[i], later) }
  }
}

pub proof fn position_is_rank(ranked: [Int], fees: [Amount], births: [Date], at: Int) {
  require is_ranking(ranked, fees, births), 0 <= at < ranked.size
  claim rank_of(fees, births, ranked[at]) == at

  child = ranked[at]
  prove ranked[at..].count(other => is_ahead(fees, births, other, child)) == 0
}
