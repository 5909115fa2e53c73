// The steps that build a family's statement. The terms of `bill`'s claims are in promises/, and the
// steps of their proofs are in lemmas/.
import ./account { Account, Payment, fee_for }
import ./carryover
import ./center { Center }
import ./claims { lines_match_accounts }
import ./contributions { Contribution, Source }
import ./elsewhere
import ./family { Family }
import ./funded_hours
import ./lemmas/funding { hours_are_as_placed, hours_keep_the_rules }
import ./lemmas/turns { only_paid_into }
import ./money { Money }
import ./promises/charges {
  charges_match_bookings, fits, has_billable_bookings, is_balanced,
  meals_are_only_paid_where_allowed,
}
import ./promises/discounts {
  discounts_only_come_off_care, have_their_percents, highest_fee_is_undiscounted,
  no_agreed_discount_vanishes,
}
import ./promises/hours {
  funded_time_only_costs_top_ups, limits_are_kept, lines_cost_their_share, lines_follow_rates,
  no_allowance_is_overspent, no_minute_escapes_allowances, no_minute_is_paid_twice,
  no_rate_is_exceeded, no_scheme_pays_twice, only_covered_time_is_funded,
}
import ./promises/next_bill { carries_allowances, carries_last_week, shows_time_funded_elsewhere }
import ./promises/payments {
  cents_paid, gains_one_at_most, is_one_turn, no_subsidy_pays_twice, nobody_overpays, paid_in_turn,
  still_owed, subsidies_come_first, subsidies_then_employers_paid,
}
import ./refusal { Refusal }
import ./siblings { Sibling }
import ./statement { Statement }
import ./visits { Visit, price_bookings, price_of }

// The claims are in the order of README.md's "What's proved", under its headings. Each is a promise
// to a user, apart from the last two. Promises about several bills are in across_bills/.
pub fn bill(center: Center, family: Family) -> Statement fails Refusal {
  claim succeeds
    == (family.is_consistent()
      and has_billable_bookings(center, family)
      and family.has_allowances_for_bookings())

  // The bill: promises/charges.stet
  claim if succeeds { result.period == family.period }
  claim if succeeds { is_balanced(result) }
  claim if succeeds { lines_match_accounts(result.claims, result.accounts) }
  claim if succeeds { charges_match_bookings(result.accounts, center, family) }
  claim if succeeds { meals_are_only_paid_where_allowed(result.accounts, family) }

  // Funded hours: promises/hours.stet
  claim if succeeds { no_minute_is_paid_twice(result.accounts, family) }
  claim if succeeds { only_covered_time_is_funded(result.accounts, family) }
  claim if succeeds { limits_are_kept(result.accounts, family) }
  claim if succeeds { no_allowance_is_overspent(result.accounts, family) }
  claim if succeeds { no_minute_escapes_allowances(result.accounts, family) }
  claim if succeeds { no_scheme_pays_twice(result.accounts) }
  claim if succeeds { lines_cost_their_share(result.accounts) }
  claim if succeeds { lines_follow_rates(result.accounts, family) }
  claim if succeeds { no_rate_is_exceeded(result.accounts, family) }
  claim if succeeds { funded_time_only_costs_top_ups(result.accounts) }

  // Sibling discounts: promises/discounts.stet
  claim if succeeds { highest_fee_is_undiscounted(result.accounts) }
  claim if succeeds { have_their_percents(result.accounts, center, family) }
  claim if succeeds { no_agreed_discount_vanishes(result.accounts, family) }
  claim if succeeds { discounts_only_come_off_care(result.accounts) }

  // Subsidies and employers' contributions: promises/payments.stet
  claim if succeeds { subsidies_then_employers_paid(result.accounts, family) }
  claim if succeeds { subsidies_come_first(result.accounts) }
  claim if succeeds { nobody_overpays(result.accounts, family) }
  claim if succeeds { no_subsidy_pays_twice(result.accounts) }

  // From one bill to the next: promises/next_bill.stet
  claim if succeeds { carries_last_week(result.carryover, family, result.accounts) }
  claim if succeeds {
    carries_allowances(result.allowance_carryover, family, result.accounts)
  }

  claim if succeeds { shows_time_funded_elsewhere(result.accounts, family) }

  // These are only steps, in the proofs about several bills.
  claim if succeeds { hours_keep_the_rules(result.accounts, family) }
  claim if succeeds { hours_are_as_placed(result.accounts, family) }

  family.check()
  var accounts = open_accounts(center, family)

  // This comes after pricing, so that a booking with a wrong date is refused as that.
  family.check_booked_dates()

  spec opened = accounts
  contribute_all(edit accounts, :subsidy, family.subsidies)
  spec subsidized = accounts
  contribute_all(edit accounts, :employer, family.employer_contributions)
  proof turns.never_overpay(opened, subsidized, accounts, family)
  proof turns.subsidies_pay_once(accounts, family)
  proof funding.schemes_pay_once(accounts, family)
  proof funding.minutes_are_paid_once(accounts, family)
  proof funding.rules_keep_the_terms(accounts, family)
  proof funding.funded_dates_have_allowances(accounts, center, family)

  // Payments leave the fees alone, so each child keeps their rank.
  prove accounts.map(account => account.discount.fee) == opened.map(account => account.discount.fee)
  add_up(center, family, accounts)
}

fn add_up(center: Center, family: Family, take accounts: List<Account>) -> Statement {
  claim result.accounts == old accounts and result.period == family.period
  claim is_balanced(result)
  claim lines_match_accounts(result.claims, result.accounts)
  claim carries_last_week(result.carryover, family, result.accounts)
  claim carries_allowances(result.allowance_carryover, family, result.accounts)

  prove every account in accounts {
    account.due.care + account.due.meals + account.paid_by_funders() == account.billed()
  }

  Statement {
    center: center.name,
    family: family.name,
    period: family.period,
    total: accounts.sum(
      account => account.charged().total() - account.waived() - account.discount.amount
    ),
    parents_owe: accounts.sum(account => account.due.total()),
    claims: claims.gather(accounts),
    carryover: carryover.for_next_bill(family, accounts),
    allowance_carryover: carryover.unfinished_allowances(family, accounts),
    accounts,
  }
}

// Prices the sessions, places the funded hours and applies the sibling discounts.
fn open_accounts(center: Center, family: Family) -> List<Account> {
  claim succeeds == has_billable_bookings(center, family)
  claim if succeeds { highest_fee_is_undiscounted(result) }
  claim if succeeds { have_their_percents(result, center, family) }
  claim if succeeds { charges_match_bookings(result, center, family) }
  claim if succeeds { hours_keep_the_rules(result, family) }
  claim if succeeds { hours_are_as_placed(result, family) }
  claim if succeeds { shows_time_funded_elsewhere(result, family) }
  claim if succeeds {
    every account in result { account.payments.is_empty() }
  }

  children = family.children
  visits = children.map(child => price_bookings(center, child, family.period))
  check_size(visits)

  funded = List.filled_by(
    children.size,
    i => funded_hours.place(
      children[i].funded_hours,
      children[i].funded_elsewhere,
      visits[i],
      family.period.first_week(),
    ),
  )
  fees = List.filled_by(children.size, i => Sibling {
    fee: fee_for(visits[i], funded[i]),
    born: children[i].born,
    agreed: children[i].sibling_discount,
  })

  totals = children.map(
    child => elsewhere.totals(child.funded_elsewhere, child.funded_hours, family.period)
  )
  awards = siblings.discounts(fees, center.sibling_discounts)
  accounts = List.filled_by(
    children.size,
    i => Account.new(children[i].name, visits[i], funded[i], totals[i], awards[i]),
  )

  prove accounts.map(account => account.discount.fee) == fees.map(sibling => sibling.fee)
  accounts
}

fn contribute_all(edit accounts: List<Account>, source: Source, all_terms: [Contribution]) {
  claim only_paid_into(accounts, old accounts, source, all_terms)
  claim paid_in_turn(old accounts, accounts, source, all_terms)

  for terms in all_terms { contribute(edit accounts, source, terms) }
}

fn contribute(edit accounts: List<Account>, source: Source, terms: Contribution) {
  claim only_paid_into(accounts, old accounts, source, [terms])
  claim is_one_turn(old accounts, accounts, source, terms)

  costs = accounts.map(account => terms.eligible(account.child, account.due))
  eligible = costs.sum(each => each.care + each.meals)
  prove eligible == still_owed(accounts, terms)
  amount = terms.amount(eligible)
  if amount == 0 { return }

  parts = contributions.spread(amount, costs)
  for i, paid in parts {
    invariant every j, account in accounts {
      gains_one_at_most((old accounts)[j], account, source, terms, eligible)
    }

    invariant cents_paid(accounts)
      == cents_paid(old accounts) + parts[..i].sum(part => part.care + part.meals).units

    if paid.total() > 0 { accounts[i].pay(Payment { source, terms, eligible, paid }) }
  }
}

// Every amount on a statement is a part of the full price, so if that fits in a Money, they all do.
fn check_size(visits_by_child: [List<Visit>]) {
  claim succeeds == fits(visits_by_child.sum(visits => price_of(visits)))

  var full_price: Money = 0
  for visits in visits_by_child {
    for visit in visits {
      full_price =
        full_price.checked_add(visit.care)?.checked_add(visit.meals) else fail Refusal.too_large
    }
  }
}
