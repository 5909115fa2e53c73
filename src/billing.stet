// Builds a family's statement.
import json { Json }
import ./account { Account, Payment, fee_for }
import ./calendar { Period, week_of }
import ./carryover { AllowanceCarryover, Carryover, carries_allowances, carries_last_week }
import ./center { Center }
import ./claims { Claims, claimed_from, lines_match_accounts, total_claimed }
import ./contributions { Contribution, Source }
import ./elsewhere { are_totals_of }
import ./family { Family }
import ./funded_hours
import ./money { Amount, Money }
import ./overpaying {
  no_minute_is_paid_twice, no_scheme_pays_twice, no_subsidy_pays_twice, nobody_overpays,
  subsidies_come_first,
}
import ./payment_rules {
  cents_paid, gains_one_at_most, is_one_turn, paid_in_turn, same_charges, still_owed,
  subsidies_then_employers_paid,
}
import ./rates { follows_rates }
import ./refusal { Refusal }
import ./scheme_terms {
  funded_time_only_costs_top_ups, no_minute_escapes_allowances, rates_and_allowances_are_kept,
}
import ./sibling_rules {
  discounts_only_come_off_care, have_their_percents, no_agreed_discount_vanishes,
}
import ./siblings { Sibling }
import ./visits {
  Visit, booked_price, can_be_priced, in_order, match_bookings, price_bookings, price_of,
}

pub data Statement is Json {
  center: Text,
  family: Text,
  period: Period,
  accounts: List<Account>,  // one for each child, in the family's order
  total: Amount,            // the full price, less what's waived and sibling discounts
  parents_owe: Amount,
  claims: Claims,
  carryover: List<Carryover>,
  allowance_carryover: List<AllowanceCarryover> = [],
}

// The payers' parts make up the bill, and each is what the accounts say that its payer owes.
spec fn is_balanced(statement: Statement) -> Bool {
  accounts = statement.accounts
  statement.total == accounts.sum(account => account.billed())
    and statement.parents_owe == accounts.sum(account => account.due.care + account.due.meals)
    and statement.parents_owe + total_claimed(statement.claims) == statement.total
    and every funder: Text {
      claimed_from(statement.claims, funder) == accounts.sum(account => account.paid_by(funder))
    }
}

// Each child has an account, which charges for what they booked.
pub spec fn charges_match_bookings(accounts: [Account], center: Center, family: Family) -> Bool {
  accounts.size == family.children.size and every i, child in family.children {
    accounts[i].child == child.name
      and match_bookings(accounts[i].visits, center, child, family.period)
  }
}

// Each child's funded hours keep the rules of that child's own grants, and cost their share of the
// sessions' prices.
pub spec fn hours_keep_the_rules(accounts: [Account], family: Family) -> Bool {
  children = family.children
  accounts.size == children.size and every i, account in accounts {
    funded_hours.nothing_funded_twice(account.funded)
      and funded_hours.nothing_funded_again(account.funded, children[i].funded_elsewhere)
      and funded_hours.within_limits(
        account.funded,
        children[i].funded_hours,
        children[i].funded_elsewhere,
        week_of(family.period.first),
      )
      and funded_hours.within_allowances(
        account.funded,
        children[i].funded_hours,
        children[i].funded_elsewhere,
      )
      and funded_hours.all_eligible(account.funded, children[i].funded_hours, account.visits)
      and funded_hours.all_cost_their_share(account.funded, account.visits)
      and every part in account.funded { follows_rates(part, children[i].funded_hours) }
  }
}

// A child's funded hours depend on nothing but their grants, entries and visits, and the period.
pub spec fn hours_are_as_placed(accounts: [Account], family: Family) -> Bool {
  accounts.size == family.children.size and every i, child in family.children {
    grants = child.funded_hours
    visits = accounts[i].visits
    week = family.period.first_week()
    in_order(visits)
      and funded_hours.place(grants, child.funded_elsewhere, visits, week) returns _
      and funded_hours.place(grants, child.funded_elsewhere, visits, week) == accounts[i].funded
  }
}

spec fn shows_time_funded_elsewhere(accounts: [Account], family: Family) -> Bool {
  accounts.size == family.children.size and every i, child in family.children {
    are_totals_of(
      accounts[i].funded_elsewhere,
      child.funded_elsewhere,
      child.funded_hours,
      family.period,
    )
  }
}

spec fn highest_fee_is_undiscounted(accounts: [Account]) -> Bool {
  accounts.size == 0 or any top in accounts {
    top.discount.amount == 0 and every other in accounts { other.discount.fee <= top.discount.fee }
  }
}

spec fn meals_are_only_paid_where_allowed(accounts: [Account], family: Family) -> Bool {
  every account in accounts {
    every payment in account.payments {
      (family.subsidies.has(payment.terms) or family.employer_contributions.has(payment.terms))
        and (payment.paid.meals == 0 or payment.terms.covers != :care)
    }
  }
}

// Each child's bookings can be priced, and the prices aren't too large to add up.
spec fn has_billable_bookings(center: Center, family: Family) -> Bool {
  (every child in family.children { can_be_priced(center, child, family.period) })
    and fits(family.children.sum(child => booked_price(center, child)))
}

spec fn fits(amount: Money) -> Bool { amount.units <= Int.max_value() }

pub fn bill(center: Center, family: Family) -> Statement fails Refusal {
  claim succeeds
    == (family.is_consistent()
      and has_billable_bookings(center, family)
      and family.has_allowances_for_bookings())
  claim if succeeds { result.period == family.period }
  claim if succeeds { is_balanced(result) }
  claim if succeeds { lines_match_accounts(result.claims, result.accounts) }
  claim if succeeds { charges_match_bookings(result.accounts, center, family) }
  claim if succeeds { hours_keep_the_rules(result.accounts, family) }
  claim if succeeds { hours_are_as_placed(result.accounts, family) }
  claim if succeeds { shows_time_funded_elsewhere(result.accounts, family) }
  claim if succeeds { carries_last_week(result.carryover, family, result.accounts) }
  claim if succeeds {
    carries_allowances(result.allowance_carryover, family, result.accounts)
  }

  claim if succeeds { highest_fee_is_undiscounted(result.accounts) }
  claim if succeeds { have_their_percents(result.accounts, center, family) }
  claim if succeeds { no_agreed_discount_vanishes(result.accounts, family) }
  claim if succeeds { discounts_only_come_off_care(result.accounts) }
  claim if succeeds { meals_are_only_paid_where_allowed(result.accounts, family) }
  claim if succeeds { subsidies_then_employers_paid(result.accounts, family) }
  claim if succeeds { nobody_overpays(result.accounts, family) }
  claim if succeeds { no_minute_is_paid_twice(result.accounts, family) }
  claim if succeeds { no_scheme_pays_twice(result.accounts) }
  claim if succeeds { no_subsidy_pays_twice(result.accounts) }
  claim if succeeds { subsidies_come_first(result.accounts) }
  claim if succeeds { rates_and_allowances_are_kept(result.accounts, family) }
  claim if succeeds { no_minute_escapes_allowances(result.accounts, family) }
  claim if succeeds { funded_time_only_costs_top_ups(result.accounts) }

  family.check()
  var accounts = open_accounts(center, family)

  // This comes after pricing, so that a booking with a wrong date is refused as that.
  family.check_booked_dates()

  spec opened = accounts
  contribute_all(edit accounts, :subsidy, family.subsidies)
  spec subsidized = accounts
  contribute_all(edit accounts, :employer, family.employer_contributions)
  proof overpaying.turns_never_overpay(opened, subsidized, accounts, family)
  proof overpaying.schemes_pay_once(accounts, family)
  proof overpaying.subsidies_pay_once(accounts, family)
  proof overpaying.minutes_are_paid_once(accounts, family)
  proof scheme_terms.rules_keep_the_terms(accounts, family)
  proof scheme_terms.funded_dates_have_allowances(accounts, center, family)

  // Payments leave the fees alone, so each child keeps their rank.
  prove accounts.map(account => account.discount.fee) == opened.map(account => account.discount.fee)
  add_up(center, family, accounts)
}

fn add_up(center: Center, family: Family, take accounts: List<Account>) -> Statement {
  claim result.accounts == old accounts and result.period == family.period
  claim is_balanced(result)
  claim lines_match_accounts(result.claims, result.accounts)
  claim carries_last_week(result.carryover, family, result.accounts)
  claim carries_allowances(result.allowance_carryover, family, result.accounts)

  prove every account in accounts {
    account.due.care + account.due.meals + account.paid_by_funders() == account.billed()
  }

  Statement {
    center: center.name,
    family: family.name,
    period: family.period,
    total: accounts.sum(
      account => account.charged().total() - account.waived() - account.discount.amount
    ),
    parents_owe: accounts.sum(account => account.due.total()),
    claims: claims.gather(accounts),
    carryover: carryover.for_next_bill(family, accounts),
    allowance_carryover: carryover.unfinished_allowances(family, accounts),
    accounts,
  }
}

// Prices the sessions, places the funded hours and applies the sibling discounts.
fn open_accounts(center: Center, family: Family) -> List<Account> {
  claim succeeds == has_billable_bookings(center, family)
  claim if succeeds { highest_fee_is_undiscounted(result) }
  claim if succeeds { have_their_percents(result, center, family) }
  claim if succeeds { charges_match_bookings(result, center, family) }
  claim if succeeds { hours_keep_the_rules(result, family) }
  claim if succeeds { hours_are_as_placed(result, family) }
  claim if succeeds { shows_time_funded_elsewhere(result, family) }
  claim if succeeds {
    every account in result { account.payments.is_empty() }
  }

  children = family.children
  visits = children.map(child => price_bookings(center, child, family.period))
  check_size(visits)

  funded = List.filled_by(
    children.size,
    i => funded_hours.place(
      children[i].funded_hours,
      children[i].funded_elsewhere,
      visits[i],
      family.period.first_week(),
    ),
  )
  fees = List.filled_by(children.size, i => Sibling {
    fee: fee_for(visits[i], funded[i]),
    born: children[i].born,
    agreed: children[i].sibling_discount,
  })

  totals = children.map(
    child => elsewhere.totals(child.funded_elsewhere, child.funded_hours, family.period)
  )
  awards = siblings.discounts(fees, center.sibling_discounts)
  accounts = List.filled_by(
    children.size,
    i => Account.new(children[i].name, visits[i], funded[i], totals[i], awards[i]),
  )

  prove accounts.map(account => account.discount.fee) == fees.map(sibling => sibling.fee)
  prove children.map(child => child.born) == fees.map(sibling => sibling.born)
  accounts
}

// The accounts are as they were, apart from new payments from this source, on these terms.
spec fn only_paid_into(
  accounts: [Account],
  before: [Account],
  source: Source,
  terms: [Contribution],
) -> Bool {
  accounts.size == before.size and every i, account in accounts {
    same_charges(before[i], account)
      and before[i].payments.size <= account.payments.size
      and every at, payment in account.payments {
        if at < before[i].payments.size {
          payment == before[i].payments[at]
        } else {
          payment.source == source and terms.has(payment.terms)
        }
      }
  }
}

fn contribute_all(edit accounts: List<Account>, source: Source, all_terms: [Contribution]) {
  claim only_paid_into(accounts, old accounts, source, all_terms)
  claim paid_in_turn(old accounts, accounts, source, all_terms)

  for terms in all_terms { contribute(edit accounts, source, terms) }
}

fn contribute(edit accounts: List<Account>, source: Source, terms: Contribution) {
  claim only_paid_into(accounts, old accounts, source, [terms])
  claim is_one_turn(old accounts, accounts, source, terms)

  costs = accounts.map(account => terms.eligible(account.child, account.due))
  eligible = costs.sum(each => each.care + each.meals)
  prove eligible == still_owed(accounts, terms)
  amount = terms.amount(eligible)
  if amount == 0 { return }

  parts = contributions.spread(amount, costs)
  for i, paid in parts {
    invariant every j, account in accounts {
      gains_one_at_most((old accounts)[j], account, source, terms, eligible)
    }

    invariant cents_paid(accounts)
      == cents_paid(old accounts) + parts[..i].sum(part => part.care + part.meals).units

    if paid.total() > 0 { accounts[i].pay(Payment { source, terms, eligible, paid }) }
  }
}

// Every amount on a statement is a part of the full price, so if that fits in a Money, they all do.
fn check_size(visits_by_child: [List<Visit>]) {
  claim succeeds == fits(visits_by_child.sum(visits => price_of(visits)))

  var full_price: Money = 0
  for visits in visits_by_child {
    for visit in visits {
      full_price =
        full_price.checked_add(visit.care)?.checked_add(visit.meals) else fail Refusal.too_large
    }
  }
}
