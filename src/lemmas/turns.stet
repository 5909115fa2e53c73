// Steps in the proof of promises/payments.stet: contributions that pay in turn never overpay.
// Nothing here runs.
import ../account { Account }
import ../contributions { Contribution, Source, each_listed_once, entitlement }
import ../family { Family }
import ../money { nearest }
import ../promises/payments {
  cents_covered, cents_of, cents_on, cents_paid, cents_paid_on, covered, covered_on, is_one_turn,
  is_subsidized_by, is_within_terms, no_subsidy_pays_twice, nobody_overpays, paid_in_turn,
  same_charges, still_owed, times_paid,
}

// The accounts are as they were, apart from new payments from this source, on these terms.
pub spec fn only_paid_into(
  accounts: [Account],
  before: [Account],
  source: Source,
  terms: [Contribution],
) -> Bool {
  accounts.size == before.size and every i, account in accounts {
    same_charges(before[i], account)
      and before[i].payments.size <= account.payments.size
      and every at, payment in account.payments {
        if at < before[i].payments.size {
          payment == before[i].payments[at]
        } else {
          payment.source == source and terms.has(payment.terms)
        }
      }
  }
}

pub proof fn never_overpay(
  opened: [Account],
  subsidized: [Account],
  accounts: [Account],
  family: Family,
) {
  require every account in opened { account.payments.size == 0 }
  require paid_in_turn(opened, subsidized, :subsidy, family.subsidies)
  require paid_in_turn(subsidized, accounts, :employer, family.employer_contributions)
  claim nobody_overpays(accounts, family)

  prove every source: Source, terms: Contribution {
    is_within_terms(
      accounts,
      source,
      terms,
      if source == :subsidy {
        family.subsidies.count_of(terms)
      } else {
        family.employer_contributions.count_of(terms)
      },
    )
  } by {
    many_turns(opened, subsidized, :subsidy, family.subsidies, source, terms, 0)
    many_turns(
      subsidized,
      accounts,
      :employer,
      family.employer_contributions,
      source,
      terms,
      if source == :subsidy { family.subsidies.count_of(terms) } else { 0 },
    )
  }
}

proof fn many_turns(
  before: [Account],
  after: [Account],
  payer: Source,
  all_terms: [Contribution],
  source: Source,
  terms: Contribution,
  listings: Int,
) {
  require paid_in_turn(before, after, payer, all_terms)
  require is_within_terms(before, source, terms, listings)
  claim is_within_terms(
    after,
    source,
    terms,
    listings + (if payer == source { all_terms.count_of(terms) } else { 0 }),
  )

  last = all_terms.last() else return
  earlier = all_terms[..all_terms.size - 1]
  so_far = listings + (if payer == source { earlier.count_of(terms) } else { 0 })
  prove every between: List<Account> {
    if paid_in_turn(before, between, payer, earlier) and is_one_turn(between, after, payer, last) {
      is_within_terms(
        after,
        source,
        terms,
        so_far + (if payer == source and last == terms { 1 } else { 0 }),
      )
    }
  } by {
    many_turns(before, between, payer, earlier, source, terms, listings)
    one_turn(between, after, payer, last, source, terms, so_far)
  }
}

// One turn adds one listing's worth to its own terms, and nothing to any others.
proof fn one_turn(
  before: [Account],
  after: [Account],
  payer: Source,
  paying: Contribution,
  source: Source,
  terms: Contribution,
  listings: Int,
) {
  require is_one_turn(before, after, payer, paying)
  require is_within_terms(before, source, terms, listings)

  spec is_its_turn = payer == source and paying == terms
  claim is_within_terms(after, source, terms, listings + (if is_its_turn { 1 } else { 0 }))

  prove every i, account in after { covered_on(account, terms) == covered_on(before[i], terms) }
  prove cents_covered(after, terms) == cents_covered(before, terms)
  if is_its_turn {
    prove every i, account in after {
      times_paid(account, source, terms) <= times_paid(before[i], source, terms) + 1
    }

    prove every i, account in after {
      cents_on(account, source, terms) - account.payments.sum(payment => cents_of(payment))
        == cents_on(before[i], source, terms) - before[i].payments.sum(payment => cents_of(payment))
    }

    prove cents_paid_on(after, source, terms) - cents_paid(after)
      == cents_paid_on(before, source, terms) - cents_paid(before)
    prove every account in before {
      covered(terms, account.child, account.due.care, account.due.meals).units
        <= covered_on(account, terms)
    }

    // What's still owed is at most the covered costs, so the same goes for a percent of each.
    prove still_owed(before, terms).units <= cents_covered(before, terms)
    prove if terms.percent is some(percent) {
      entitlement(terms, still_owed(before, terms).units)
        <= nearest(cents_covered(before, terms) * percent.units, 100 * 100)
    }
  } else {
    prove every i, account in after {
      times_paid(account, source, terms) == times_paid(before[i], source, terms)
    }

    prove every i, account in after {
      cents_on(account, source, terms) == cents_on(before[i], source, terms)
    }
  }
}

pub proof fn subsidies_pay_once(accounts: [Account], family: Family) {
  require each_listed_once(family.subsidies), nobody_overpays(accounts, family)
  claim no_subsidy_pays_twice(accounts)

  prove every terms: Contribution { is_within_terms(accounts, :subsidy, terms, 1) } by {
    listed_at_most_once(family.subsidies, terms)
  }

  prove every terms: Contribution {
    if is_subsidized_by(accounts, terms) { family.subsidies.has(terms) }
  }
}

proof fn listed_at_most_once(subsidies: [Contribution], terms: Contribution) {
  require each_listed_once(subsidies)
  claim subsidies.count_of(terms) <= 1
}
