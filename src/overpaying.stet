// The harm that a funder has to be safe from, in terms of what it could check on a finished
// statement. Nothing here runs.
import time { Date }
import ./account { Account, Payment }
import ./billing { hours_keep_the_rules }
import ./contributions { Contribution, Source, each_listed_once, is_same_subsidy }
import ./elsewhere { FundedElsewhere, are_apart }
import ./family { Family }
import ./funded_hours { FundedTime, nothing_funded_again, nothing_funded_twice }
import ./money { nearest }
import ./names { key_of }
import ./payment_rules {
  cents_of, cents_paid, covered, is_one_turn, paid_in_turn, same_charges, still_owed, entitlement,
}

// No contribution pays for a child twice, or goes over its `up_to` or its percent. An employer's
// terms may be listed twice, as when both parents work there, and each listing counts.
pub spec fn nobody_overpays(accounts: [Account], family: Family) -> Bool {
  every terms: Contribution {
    is_within_terms(accounts, :subsidy, terms, family.subsidies.count_of(terms))
      and is_within_terms(accounts, :employer, terms, family.employer_contributions.count_of(terms))
  }
}

// Whatever the family lists, a subsidy pays no more than one listing's worth, and never appears
// again with its name or its terms written another way.
pub spec fn no_subsidy_pays_twice(accounts: [Account]) -> Bool {
  (every terms: Contribution { is_within_terms(accounts, :subsidy, terms, 1) })
    and every a: Contribution, b: Contribution {
      if is_subsidized_by(accounts, a) and is_subsidized_by(accounts, b) {
        a == b or not is_same_subsidy(a, b)
      }
    }
}

spec fn is_subsidized_by(accounts: [Account], terms: Contribution) -> Bool {
  any account in accounts { times_paid(account, :subsidy, terms) > 0 }
}

// However a scheme is spelled on a child's account, it's one grant, with one set of limits.
pub spec fn no_scheme_pays_twice(accounts: [Account]) -> Bool {
  every account in accounts {
    every a in account.funded {
      every b in account.funded {
        if key_of(a.scheme) == key_of(b.scheme) { a.grant == b.grant }
      }
    }
  }
}

// Between this bill and those that it's told about, one scheme at most pays for any minute.
pub spec fn no_minute_is_paid_twice(accounts: [Account], family: Family) -> Bool {
  accounts.size == family.children.size and every i, child in family.children {
    every date: Date, minute: Int {
      times_funded(accounts[i].funded, child.funded_elsewhere, date, minute) <= 1
    }
  }
}

spec fn times_funded(
  funded: [FundedTime],
  entries: [FundedElsewhere],
  date: Date,
  minute: Int,
) -> Int {
  funded.count(part => part.date == date and part.time.start <= minute < part.time.end)
    + entries.count(entry => entry.date == date and entry.time.start <= minute < entry.time.end)
}

// No child's account has a subsidy after an employer's payment.
pub spec fn subsidies_come_first(accounts: [Account]) -> Bool {
  every account in accounts {
    every j, later in account.payments {
      every i in 0..j {
        account.payments[i].source == :subsidy or later.source == :employer
      }
    }
  }
}

pub spec fn is_within_terms(
  accounts: [Account],
  source: Source,
  terms: Contribution,
  listings: Int,
) -> Bool {
  paid = cents_paid_on(accounts, source, terms)
  (every account in accounts { times_paid(account, source, terms) <= listings })
    and (if terms.up_to is some(cap) { paid <= listings * cap.units })
    and (if terms.percent is some(percent) {
      paid <= listings * nearest(cents_covered(accounts, terms) * percent.units, 100 * 100)
    })
}

spec fn times_paid(account: Account, source: Source, terms: Contribution) -> Int {
  account.payments.count(payment => payment.source == source and payment.terms == terms)
}

spec fn cents_paid_on(accounts: [Account], source: Source, terms: Contribution) -> Int {
  accounts.sum(account => cents_on(account, source, terms))
}

spec fn cents_on(account: Account, source: Source, terms: Contribution) -> Int {
  account.payments.sum(payment => if payment.source == source and payment.terms == terms {
    cents_of(payment)
  } else {
    0
  })
}

// The costs that a contribution covers, after funded hours and sibling discounts.
spec fn cents_covered(accounts: [Account], terms: Contribution) -> Int {
  accounts.sum(account => covered_on(account, terms))
}

spec fn covered_on(account: Account, terms: Contribution) -> Int {
  care = account.discount.fee - account.discount.amount
  covered(terms, account.child, care, account.visits.sum(visit => visit.meals)).units
}

// One turn adds one listing's worth to its own terms, and nothing to any others.
proof fn one_turn(
  before: [Account],
  after: [Account],
  payer: Source,
  paying: Contribution,
  source: Source,
  terms: Contribution,
  listings: Int,
) {
  require is_one_turn(before, after, payer, paying)
  require is_within_terms(before, source, terms, listings)

  spec is_its_turn = payer == source and paying == terms
  claim is_within_terms(after, source, terms, listings + (if is_its_turn { 1 } else { 0 }))

  prove every i, account in after { covered_on(account, terms) == covered_on(before[i], terms) }
  prove cents_covered(after, terms) == cents_covered(before, terms)
  if is_its_turn {
    prove every i, account in after {
      times_paid(account, source, terms) <= times_paid(before[i], source, terms) + 1
    }

    prove every i, account in after {
      cents_on(account, source, terms) - account.payments.sum(payment => cents_of(payment))
        == cents_on(before[i], source, terms) - before[i].payments.sum(payment => cents_of(payment))
    }

    prove cents_paid_on(after, source, terms) - cents_paid(after)
      == cents_paid_on(before, source, terms) - cents_paid(before)
    prove every account in before {
      covered(terms, account.child, account.due.care, account.due.meals).units
        <= covered_on(account, terms)
    }

    // What's still owed is at most the covered costs, so the same goes for a percent of each.
    prove still_owed(before, terms).units <= cents_covered(before, terms)
    prove if terms.percent is some(percent) {
      entitlement(terms, still_owed(before, terms).units)
        <= nearest(cents_covered(before, terms) * percent.units, 100 * 100)
    }
  } else {
    prove every i, account in after {
      times_paid(account, source, terms) == times_paid(before[i], source, terms)
    }

    prove every i, account in after {
      cents_on(account, source, terms) == cents_on(before[i], source, terms)
    }
  }
}

proof fn many_turns(
  before: [Account],
  after: [Account],
  payer: Source,
  all_terms: [Contribution],
  source: Source,
  terms: Contribution,
  listings: Int,
) {
  require paid_in_turn(before, after, payer, all_terms)
  require is_within_terms(before, source, terms, listings)
  claim is_within_terms(
    after,
    source,
    terms,
    listings + (if payer == source { all_terms.count_of(terms) } else { 0 }),
  )

  last = all_terms.last() else return
  earlier = all_terms[..all_terms.size - 1]
  so_far = listings + (if payer == source { earlier.count_of(terms) } else { 0 })
  prove every between: List<Account> {
    if paid_in_turn(before, between, payer, earlier) and is_one_turn(between, after, payer, last) {
      is_within_terms(
        after,
        source,
        terms,
        so_far + (if payer == source and last == terms { 1 } else { 0 }),
      )
    }
  } by {
    many_turns(before, between, payer, earlier, source, terms, listings)
    one_turn(between, after, payer, last, source, terms, so_far)
  }
}

pub proof fn turns_never_overpay(
  opened: [Account],
  subsidized: [Account],
  accounts: [Account],
  family: Family,
) {
  require every account in opened { account.payments.size == 0 }
  require paid_in_turn(opened, subsidized, :subsidy, family.subsidies)
  require paid_in_turn(subsidized, accounts, :employer, family.employer_contributions)
  claim nobody_overpays(accounts, family)

  prove every source: Source, terms: Contribution {
    is_within_terms(
      accounts,
      source,
      terms,
      if source == :subsidy {
        family.subsidies.count_of(terms)
      } else {
        family.employer_contributions.count_of(terms)
      },
    )
  } by {
    many_turns(opened, subsidized, :subsidy, family.subsidies, source, terms, 0)
    many_turns(
      subsidized,
      accounts,
      :employer,
      family.employer_contributions,
      source,
      terms,
      if source == :subsidy { family.subsidies.count_of(terms) } else { 0 },
    )
  }
}

pub proof fn subsidies_pay_once(accounts: [Account], family: Family) {
  require each_listed_once(family.subsidies), nobody_overpays(accounts, family)
  claim no_subsidy_pays_twice(accounts)

  prove every terms: Contribution { is_within_terms(accounts, :subsidy, terms, 1) } by {
    listed_at_most_once(family.subsidies, terms)
  }

  prove every terms: Contribution {
    if is_subsidized_by(accounts, terms) { family.subsidies.has(terms) }
  }
}

proof fn listed_at_most_once(subsidies: [Contribution], terms: Contribution) {
  require each_listed_once(subsidies)
  claim subsidies.count_of(terms) <= 1
}

pub proof fn schemes_pay_once(accounts: [Account], family: Family) {
  require family.is_consistent(), hours_keep_the_rules(accounts, family)
  claim no_scheme_pays_twice(accounts)

  // Each line names its own grant's scheme, and no two of those have one key.
  prove every i, child in family.children {
    every part in accounts[i].funded { child.funded_hours.get(part.grant)?.scheme == part.scheme }
  }
}

pub proof fn minutes_are_paid_once(accounts: [Account], family: Family) {
  require accounts.size == family.children.size
  require every i, child in family.children {
    nothing_funded_twice(accounts[i].funded)
      and nothing_funded_again(accounts[i].funded, child.funded_elsewhere)
      and are_apart(child.funded_elsewhere)
  }

  claim no_minute_is_paid_twice(accounts, family)

  prove every i, child in family.children {
    every date: Date, minute: Int {
      times_funded(accounts[i].funded, child.funded_elsewhere, date, minute) <= 1
    }
  } by {
    one_minute(accounts[i].funded, child.funded_elsewhere, date, minute)
  }
}

proof fn one_minute(funded: [FundedTime], entries: [FundedElsewhere], date: Date, minute: Int) {
  require nothing_funded_twice(funded), nothing_funded_again(funded, entries), are_apart(entries)
  claim times_funded(funded, entries, date, minute) <= 1
}
