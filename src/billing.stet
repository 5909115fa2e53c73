// Builds a family's statement.
import ./account { Account, Payment, fee_for }
import ./calendar { week_of }
import ./carryover
import ./center { Center }
import ./claims
import ./contributions { Contribution, Source }
import ./elsewhere
import ./family { Family }
import ./funded_hours
import ./lemmas/turns { only_paid_into }
import ./money { Money }
import ./overpaying { no_minute_is_paid_twice, no_scheme_pays_twice }
import ./promises/charges
import ./promises/discounts
import ./promises/next_bill
import ./promises/payments { cents_paid, gains_one_at_most, is_one_turn, paid_in_turn, still_owed }
import ./rates { follows_rates }
import ./refusal { Refusal }
import ./scheme_terms {
  funded_time_only_costs_top_ups, no_minute_escapes_allowances, rates_and_allowances_are_kept,
}
import ./siblings { Sibling }
import ./statement { Statement }
import ./visits { Visit, in_order, price_bookings, price_of }

// Each child's funded hours keep the rules of that child's own grants, and cost their share of the
// sessions' prices.
pub spec fn hours_keep_the_rules(accounts: [Account], family: Family) -> Bool {
  children = family.children
  accounts.size == children.size and every i, account in accounts {
    funded_hours.nothing_funded_twice(account.funded)
      and funded_hours.nothing_funded_again(account.funded, children[i].funded_elsewhere)
      and funded_hours.within_limits(
        account.funded,
        children[i].funded_hours,
        children[i].funded_elsewhere,
        week_of(family.period.first),
      )
      and funded_hours.within_allowances(
        account.funded,
        children[i].funded_hours,
        children[i].funded_elsewhere,
      )
      and funded_hours.all_eligible(account.funded, children[i].funded_hours, account.visits)
      and funded_hours.all_cost_their_share(account.funded, account.visits)
      and every part in account.funded { follows_rates(part, children[i].funded_hours) }
  }
}

// A child's funded hours depend on nothing but their grants, entries and visits, and the period.
pub spec fn hours_are_as_placed(accounts: [Account], family: Family) -> Bool {
  accounts.size == family.children.size and every i, child in family.children {
    grants = child.funded_hours
    visits = accounts[i].visits
    week = family.period.first_week()
    in_order(visits)
      and funded_hours.place(grants, child.funded_elsewhere, visits, week) returns _
      and funded_hours.place(grants, child.funded_elsewhere, visits, week) == accounts[i].funded
  }
}

pub fn bill(center: Center, family: Family) -> Statement fails Refusal {
  claim succeeds
    == (family.is_consistent()
      and charges.has_billable_bookings(center, family)
      and family.has_allowances_for_bookings())
  claim if succeeds { result.period == family.period }
  claim if succeeds { charges.is_balanced(result) }
  claim if succeeds { claims.lines_match_accounts(result.claims, result.accounts) }
  claim if succeeds {
    charges.charges_match_bookings(result.accounts, center, family)
  }

  claim if succeeds { hours_keep_the_rules(result.accounts, family) }
  claim if succeeds { hours_are_as_placed(result.accounts, family) }
  claim if succeeds {
    next_bill.shows_time_funded_elsewhere(result.accounts, family)
  }

  claim if succeeds {
    next_bill.carries_last_week(result.carryover, family, result.accounts)
  }

  claim if succeeds {
    next_bill.carries_allowances(result.allowance_carryover, family, result.accounts)
  }

  claim if succeeds { discounts.highest_fee_is_undiscounted(result.accounts) }
  claim if succeeds {
    discounts.have_their_percents(result.accounts, center, family)
  }

  claim if succeeds {
    discounts.no_agreed_discount_vanishes(result.accounts, family)
  }

  claim if succeeds { discounts.discounts_only_come_off_care(result.accounts) }
  claim if succeeds {
    charges.meals_are_only_paid_where_allowed(result.accounts, family)
  }

  claim if succeeds {
    payments.subsidies_then_employers_paid(result.accounts, family)
  }

  claim if succeeds { payments.nobody_overpays(result.accounts, family) }
  claim if succeeds { no_minute_is_paid_twice(result.accounts, family) }
  claim if succeeds { no_scheme_pays_twice(result.accounts) }
  claim if succeeds { payments.no_subsidy_pays_twice(result.accounts) }
  claim if succeeds { payments.subsidies_come_first(result.accounts) }
  claim if succeeds { rates_and_allowances_are_kept(result.accounts, family) }
  claim if succeeds { no_minute_escapes_allowances(result.accounts, family) }
  claim if succeeds { funded_time_only_costs_top_ups(result.accounts) }

  family.check()
  var accounts = open_accounts(center, family)

  // This comes after pricing, so that a booking with a wrong date is refused as that.
  family.check_booked_dates()

  spec opened = accounts
  contribute_all(edit accounts, :subsidy, family.subsidies)
  spec subsidized = accounts
  contribute_all(edit accounts, :employer, family.employer_contributions)
  proof turns.never_overpay(opened, subsidized, accounts, family)
  proof overpaying.schemes_pay_once(accounts, family)
  proof turns.subsidies_pay_once(accounts, family)
  proof overpaying.minutes_are_paid_once(accounts, family)
  proof scheme_terms.rules_keep_the_terms(accounts, family)
  proof scheme_terms.funded_dates_have_allowances(accounts, center, family)

  // Payments leave the fees alone, so each child keeps their rank.
  prove accounts.map(account => account.discount.fee) == opened.map(account => account.discount.fee)
  add_up(center, family, accounts)
}

fn add_up(center: Center, family: Family, take accounts: List<Account>) -> Statement {
  claim result.accounts == old accounts and result.period == family.period
  claim charges.is_balanced(result)
  claim claims.lines_match_accounts(result.claims, result.accounts)
  claim next_bill.carries_last_week(result.carryover, family, result.accounts)
  claim next_bill.carries_allowances(result.allowance_carryover, family, result.accounts)

  prove every account in accounts {
    account.due.care + account.due.meals + account.paid_by_funders() == account.billed()
  }

  Statement {
    center: center.name,
    family: family.name,
    period: family.period,
    total: accounts.sum(
      account => account.charged().total() - account.waived() - account.discount.amount
    ),
    parents_owe: accounts.sum(account => account.due.total()),
    claims: claims.gather(accounts),
    carryover: carryover.for_next_bill(family, accounts),
    allowance_carryover: carryover.unfinished_allowances(family, accounts),
    accounts,
  }
}

// Prices the sessions, places the funded hours and applies the sibling discounts.
fn open_accounts(center: Center, family: Family) -> List<Account> {
  claim succeeds == charges.has_billable_bookings(center, family)
  claim if succeeds { discounts.highest_fee_is_undiscounted(result) }
  claim if succeeds { discounts.have_their_percents(result, center, family) }
  claim if succeeds { charges.charges_match_bookings(result, center, family) }
  claim if succeeds { hours_keep_the_rules(result, family) }
  claim if succeeds { hours_are_as_placed(result, family) }
  claim if succeeds { next_bill.shows_time_funded_elsewhere(result, family) }
  claim if succeeds {
    every account in result { account.payments.is_empty() }
  }

  children = family.children
  visits = children.map(child => price_bookings(center, child, family.period))
  check_size(visits)

  funded = List.filled_by(
    children.size,
    i => funded_hours.place(
      children[i].funded_hours,
      children[i].funded_elsewhere,
      visits[i],
      family.period.first_week(),
    ),
  )
  fees = List.filled_by(children.size, i => Sibling {
    fee: fee_for(visits[i], funded[i]),
    born: children[i].born,
    agreed: children[i].sibling_discount,
  })

  totals = children.map(
    child => elsewhere.totals(child.funded_elsewhere, child.funded_hours, family.period)
  )
  awards = siblings.discounts(fees, center.sibling_discounts)
  accounts = List.filled_by(
    children.size,
    i => Account.new(children[i].name, visits[i], funded[i], totals[i], awards[i]),
  )

  prove accounts.map(account => account.discount.fee) == fees.map(sibling => sibling.fee)
  prove children.map(child => child.born) == fees.map(sibling => sibling.born)
  accounts
}

fn contribute_all(edit accounts: List<Account>, source: Source, all_terms: [Contribution]) {
  claim only_paid_into(accounts, old accounts, source, all_terms)
  claim paid_in_turn(old accounts, accounts, source, all_terms)

  for terms in all_terms { contribute(edit accounts, source, terms) }
}

fn contribute(edit accounts: List<Account>, source: Source, terms: Contribution) {
  claim only_paid_into(accounts, old accounts, source, [terms])
  claim is_one_turn(old accounts, accounts, source, terms)

  costs = accounts.map(account => terms.eligible(account.child, account.due))
  eligible = costs.sum(each => each.care + each.meals)
  prove eligible == still_owed(accounts, terms)
  amount = terms.amount(eligible)
  if amount == 0 { return }

  parts = contributions.spread(amount, costs)
  for i, paid in parts {
    invariant every j, account in accounts {
      gains_one_at_most((old accounts)[j], account, source, terms, eligible)
    }

    invariant cents_paid(accounts)
      == cents_paid(old accounts) + parts[..i].sum(part => part.care + part.meals).units

    if paid.total() > 0 { accounts[i].pay(Payment { source, terms, eligible, paid }) }
  }
}

// Every amount on a statement is a part of the full price, so if that fits in a Money, they all do.
fn check_size(visits_by_child: [List<Visit>]) {
  claim succeeds == charges.fits(visits_by_child.sum(visits => price_of(visits)))

  var full_price: Money = 0
  for visits in visits_by_child {
    for visit in visits {
      full_price =
        full_price.checked_add(visit.care)?.checked_add(visit.meals) else fail Refusal.too_large
    }
  }
}
