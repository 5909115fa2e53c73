// What `bill` promises of sibling discounts. Nothing here runs.
import ../account { Account }
import ../center { Center }
import ../family { Family }
import ../money { nearest }
import ../siblings { percent_due, rank_of }

pub spec fn highest_fee_is_undiscounted(accounts: [Account]) -> Bool {
  accounts.size == 0 or any top in accounts {
    top.discount.amount == 0 and every other in accounts { other.discount.fee <= top.discount.fee }
  }
}

// Each child has the percentage for their rank, or the one that was agreed for them. Only the child
// who ranks first has one that's not applied.
pub spec fn have_their_percents(accounts: [Account], center: Center, family: Family) -> Bool {
  fees = accounts.map(account => account.discount.fee)
  births = family.children.map(child => child.born)
  accounts.size == family.children.size and every i, child in family.children {
    accounts[i].discount.percent
        == percent_due(rank_of(fees, births, i), child.sibling_discount, center.sibling_discounts)
      and accounts[i].discount.not_applied
        == (if rank_of(fees, births, i) == 0 { child.sibling_discount else 0 } else { 0 })
  }
}

// An agreed discount is either given or shown as not applied, in full, and never both.
pub spec fn no_agreed_discount_vanishes(accounts: [Account], family: Family) -> Bool {
  accounts.size == family.children.size and every i, child in family.children {
    discount = accounts[i].discount
    if child.sibling_discount is some(agreed) and agreed > 0 {
      (discount.percent == agreed and discount.not_applied == 0)
        or (discount.not_applied == agreed and discount.percent == 0 and discount.amount == 0)
    }
  }
}

// A discount is a share of the fee for care, and all of the meals are still paid for or owed.
pub spec fn discounts_only_come_off_care(accounts: [Account]) -> Bool {
  every account in accounts {
    discount = account.discount
    discount.amount.units == nearest(discount.fee.units * discount.percent.units, 100 * 100)
      and discount.amount <= discount.fee <= account.visits.sum(visit => visit.care)
      and account.due.meals + account.payments.sum(payment => payment.paid.meals)
        == account.visits.sum(visit => visit.meals)
  }
}
