// What `bill` claims of subsidies and employers' contributions. Nothing here runs, and it calls
// none of the code that it describes, so that a slip there can't change these rules too.
import ./account { Account, Payment }
import ./contributions { Contribution, Source }
import ./family { Family }
import ./money { Money, nearest }

// The accounts began with no payments. Then each subsidy took one turn, in the order listed, and
// then each employer's contribution did.
pub spec fn subsidies_then_employers_paid(accounts: [Account], family: Family) -> Bool {
  any opened: List<Account>, subsidized: List<Account> {
    (every account in opened { account.payments.size == 0 })
      and paid_in_turn(opened, subsidized, :subsidy, family.subsidies)
      and paid_in_turn(subsidized, accounts, :employer, family.employer_contributions)
  }
}

pub spec fn paid_in_turn(
  before: [Account],
  after: [Account],
  source: Source,
  all_terms: [Contribution],
) -> Bool {
  last = all_terms.last() else return after == before
  any between: List<Account> {
    paid_in_turn(before, between, source, all_terms[..all_terms.size - 1])
      and is_one_turn(between, after, source, last)
  }
}

// In its turn, a contribution makes at most one payment for each child. Together, they're its
// percent of what was still owed toward the costs that it covers, or its `up_to` if that's less.
pub spec fn is_one_turn(
  before: [Account],
  after: [Account],
  source: Source,
  terms: Contribution,
) -> Bool {
  owed = still_owed(before, terms)
  after.size == before.size
    and (every i, account in after { gains_one_at_most(before[i], account, source, terms, owed) })
    and cents_paid(after) == cents_paid(before) + entitlement(terms, owed.units)
}

pub spec fn gains_one_at_most(
  before: Account,
  after: Account,
  source: Source,
  terms: Contribution,
  owed: Money,
) -> Bool {
  if not same_charges(before, after) { return false }
  if after.payments == before.payments { return true }
  payment = after.payments.last() else return false
  after.payments == before.payments + [payment]
    and payment.source == source
    and payment.terms == terms
    and payment.eligible == owed
}

pub spec fn same_charges(a: Account, b: Account) -> Bool {
  a.child == b.child
    and a.visits == b.visits
    and a.funded == b.funded
    and a.funded_elsewhere == b.funded_elsewhere
    and a.discount == b.discount
}

pub spec fn still_owed(accounts: [Account], terms: Contribution) -> Money {
  accounts.sum(account => covered(terms, account.child, account.due.care, account.due.meals))
}

pub spec fn covered(terms: Contribution, child: Text, care: Money, meals: Money) -> Money {
  if terms.child is not none and terms.child != child { return 0 }
  (if terms.covers == :meals { 0 } else { care }) + (if terms.covers == :care { 0 } else { meals })
}

// What a contribution comes to, in cents, if this many are owed.
pub spec fn entitlement(terms: Contribution, owed: Int) -> Int {
  wanted = if terms.percent is some(percent) {
    nearest(owed * percent.units, 100 * 100)
  } else {
    owed
  }

  if terms.up_to is some(cap) and cap.units < wanted { cap.units } else { wanted }
}

pub spec fn cents_paid(accounts: [Account]) -> Int {
  accounts.sum(account => account.payments.sum(payment => cents_of(payment)))
}

pub spec fn cents_of(payment: Payment) -> Int { payment.paid.care.units + payment.paid.meals.units }
