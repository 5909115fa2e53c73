// What `bill` promises of subsidies and employers' contributions. Nothing here runs, and it calls
// none of the code that it describes, so that a slip there can't change these promises too.
import ../account { Account, Payment }
import ../contributions { Contribution, Source, entitlement, is_same_subsidy }
import ../family { Family }
import ../money { Money, nearest }

// The accounts began with no payments. Then each subsidy took one turn, in the order listed, and
// then each employer's contribution did.
pub spec fn subsidies_then_employers_paid(accounts: [Account], family: Family) -> Bool {
  any opened: List<Account>, subsidized: List<Account> {
    (every account in opened { account.payments.size == 0 })
      and paid_in_turn(opened, subsidized, :subsidy, family.subsidies)
      and paid_in_turn(subsidized, accounts, :employer, family.employer_contributions)
  }
}

// No child's account has a subsidy after an employer's payment.
pub spec fn subsidies_come_first(accounts: [Account]) -> Bool {
  every account in accounts {
    every j, later in account.payments {
      every i in 0..j {
        account.payments[i].source == :subsidy or later.source == :employer
      }
    }
  }
}

// No contribution pays for a child twice, or goes over its `up_to` or its percent. An employer's
// terms may be listed twice, as when both parents work there, and each listing counts.
pub spec fn nobody_overpays(accounts: [Account], family: Family) -> Bool {
  every terms: Contribution {
    is_within_terms(accounts, :subsidy, terms, family.subsidies.count_of(terms))
      and is_within_terms(accounts, :employer, terms, family.employer_contributions.count_of(terms))
  }
}

// Whatever the family lists, a subsidy pays no more than one listing's worth, and never appears
// again with its name or its terms written another way.
pub spec fn no_subsidy_pays_twice(accounts: [Account]) -> Bool {
  (every terms: Contribution { is_within_terms(accounts, :subsidy, terms, 1) })
    and every a: Contribution, b: Contribution {
      if is_subsidized_by(accounts, a) and is_subsidized_by(accounts, b) {
        a == b or not is_same_subsidy(a, b)
      }
    }
}

pub spec fn paid_in_turn(
  before: [Account],
  after: [Account],
  source: Source,
  all_terms: [Contribution],
) -> Bool {
  last = all_terms.last() else return after == before
  any between: List<Account> {
    paid_in_turn(before, between, source, all_terms[..all_terms.size - 1])
      and is_one_turn(between, after, source, last)
  }
}

// In its turn, a contribution makes at most one payment for each child. Together, they're its
// percent of what was still owed toward the costs that it covers, or its `up_to` if that's less.
pub spec fn is_one_turn(
  before: [Account],
  after: [Account],
  source: Source,
  terms: Contribution,
) -> Bool {
  owed = still_owed(before, terms)
  after.size == before.size
    and (every i, account in after { gains_one_at_most(before[i], account, source, terms, owed) })
    and cents_paid(after) == cents_paid(before) + entitlement(terms, owed.units)
}

pub spec fn gains_one_at_most(
  before: Account,
  after: Account,
  source: Source,
  terms: Contribution,
  owed: Money,
) -> Bool {
  if not same_charges(before, after) { return false }
  if after.payments == before.payments { return true }
  payment = after.payments.last() else return false
  after.payments == before.payments + [payment]
    and payment.source == source
    and payment.terms == terms
    and payment.eligible == owed
}

pub spec fn same_charges(a: Account, b: Account) -> Bool {
  a.child == b.child
    and a.visits == b.visits
    and a.funded == b.funded
    and a.funded_elsewhere == b.funded_elsewhere
    and a.discount == b.discount
}

pub spec fn still_owed(accounts: [Account], terms: Contribution) -> Money {
  accounts.sum(account => covered(terms, account.child, account.due.care, account.due.meals))
}

pub spec fn covered(terms: Contribution, child: Text, care: Money, meals: Money) -> Money {
  if terms.child is not none and terms.child != child { return 0 }
  (if terms.covers == :meals { 0 } else { care }) + (if terms.covers == :care { 0 } else { meals })
}

pub spec fn cents_paid(accounts: [Account]) -> Int {
  accounts.sum(account => account.payments.sum(payment => cents_of(payment)))
}

pub spec fn cents_of(payment: Payment) -> Int { payment.paid.care.units + payment.paid.meals.units }

pub spec fn is_within_terms(
  accounts: [Account],
  source: Source,
  terms: Contribution,
  listings: Int,
) -> Bool {
  paid = cents_paid_on(accounts, source, terms)
  (every account in accounts { times_paid(account, source, terms) <= listings })
    and (if terms.up_to is some(cap) { paid <= listings * cap.units })
    and (if terms.percent is some(percent) {
      paid <= listings * nearest(cents_covered(accounts, terms) * percent.units, 100 * 100)
    })
}

pub spec fn is_subsidized_by(accounts: [Account], terms: Contribution) -> Bool {
  any account in accounts { times_paid(account, :subsidy, terms) > 0 }
}

pub spec fn times_paid(account: Account, source: Source, terms: Contribution) -> Int {
  account.payments.count(payment => payment.source == source and payment.terms == terms)
}

pub spec fn cents_paid_on(accounts: [Account], source: Source, terms: Contribution) -> Int {
  accounts.sum(account => cents_on(account, source, terms))
}

pub spec fn cents_on(account: Account, source: Source, terms: Contribution) -> Int {
  account.payments.sum(payment => if payment.source == source and payment.terms == terms {
    cents_of(payment)
  } else {
    0
  })
}

// The costs that a contribution covers, after funded hours and sibling discounts.
pub spec fn cents_covered(accounts: [Account], terms: Contribution) -> Int {
  accounts.sum(account => covered_on(account, terms))
}

pub spec fn covered_on(account: Account, terms: Contribution) -> Int {
  care = account.discount.fee - account.discount.amount
  covered(terms, account.child, care, account.visits.sum(visit => visit.meals)).units
}
