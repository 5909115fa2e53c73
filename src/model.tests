// Compares `bill` with a slow, plain model, which goes a minute and a cent at a time and calls none
// of the library's functions.
import random
import time { Date }
import ./billing { bill }
import ./center { Center }
import ./contributions { Contribution }
import ./family { Child, Family }
import ./grants { Grant }
import ./money { Percent }
import ./random_families { any_center, any_family, any_family_with_gaps }
import ./refusal { Refusal }
import ./statement { Statement }

data FundedMinute { scheme: Text, date: Date, minute: Int }

// All amounts are in cents.
data Tab {
  minutes: List<FundedMinute> = [],
  care: Int = 0,
  meals: Int = 0,
  top_up: Int = 0,
  waived: Int = 0,
  not_applied: Percent = 0,
}

// One grant's unbroken minutes in a session.
data Run { grant: Int, start: Int, end: Int, price: Int }

data Outcome {
  tabs: List<Tab> = [],
  total: Int = 0,
  claims: Map<(Text, Text, Text), Int> = Map(),  // by funder, child, and what was paid for
}

fn Outcome.note(edit self, funder: Text, child: Text, item: Text, cents: Int) {
  if cents > 0 { @claims.get_or_insert((funder, child, item), 0) += cents }
}

fn rounded(cents: Int, part: Int, whole: Int) -> Int { (2 * cents * part + whole) / (2 * whole) }

fn age_on(born: Date, date: Date) -> Int {
  12 * (date.year - born.year) + date.month - born.month - (if date.day < born.day { 1 } else { 0 })
}

fn covers(grant: Grant, age: Int, date: Date, minute: Int) -> Bool {
  grant.time.start <= minute < grant.time.end and covers_date(grant, age, date)
}

fn covers_date(grant: Grant, age: Int, date: Date) -> Bool {
  grant.from_months <= age < (grant.under_months else 9999)
    and (grant.weekdays?.any(day => Int(day) + 1 == date.weekday()) else true)
    and (grant.terms?.any(term => term.first <= date <= term.last) else true)
}

fn minutes_elsewhere(child: Child) -> List<FundedMinute> {
  var minutes = List<FundedMinute>()
  for entry in child.funded_elsewhere {
    for minute in entry.time.start..entry.time.end {
      minutes.push(FundedMinute { scheme: entry.scheme, date: entry.date, minute })
    }
  }

  minutes
}

fn monday_of(date: Date) -> Int { date.day_number() - date.weekday() + 1 }

// `funded` has every minute that's been funded so far, on this bill or elsewhere.
fn is_allowed(grant: Grant, date: Date, funded: [FundedMinute]) -> Bool {
  grant.allowances.filter(allowance => allowance.first <= date <= allowance.last).all(allowance => {
    used = funded.count(
      each => allowance.first <= each.date <= allowance.last and each.scheme == grant.scheme
    )
    (allowance.minutes_used else 0) + used < allowance.minutes
  })
}

fn add_minute(edit runs: List<Run>, grant: Int, minute: Int, cents: Int) {
  if runs.last() is some(last) and last.grant == grant and last.end == minute {
    runs[runs.size - 1] = Run { ..last, end: minute + 1, price: last.price + cents }
  } else {
    runs.push(Run { grant, start: minute, end: minute + 1, price: cents })
  }
}

fn pay_for(edit outcome: Outcome, edit tab: Tab, child: Child, run: Run) {
  grant = child.funded_hours[run.grant]
  minutes = run.end - run.start
  var paid = run.price
  if grant.hourly_rate is some(rate) { paid = min(paid, rounded(rate.units, minutes, 60)) }
  top_up = min(run.price - paid, rounded(grant.top_up_rate?.units else 0, minutes, 60))
  waived = run.price - paid - top_up

  tab.care += top_up - run.price
  tab.top_up += top_up
  tab.waived += waived
  outcome.total -= waived
  outcome.note(grant.funder, child.name, "funded_hours care", paid)
}

fn attend(edit outcome: Outcome, center: Center, family: Family, child: Child) -> Tab {
  var tab = Tab {}
  elsewhere = minutes_elsewhere(child)
  var funded_anywhere = copy elsewhere
  var used_this_week = child.funded_hours.map(grant => Int(grant.minutes_used else 0))
  for date in family.period.first.through(family.period.last) {
    if date.weekday() == 1 { used_this_week = child.funded_hours.map(_ => 0) }
    if date.weekday() == 1 or date == family.period.first {
      for i, grant in child.funded_hours {
        used_this_week[i] += elsewhere.count(
          each => each.scheme == grant.scheme and monday_of(each.date) == monday_of(date)
        )
      }
    }

    taken = elsewhere.filter(each => each.date == date)
    var used_today =
      child.funded_hours.map(grant => Int(taken.count(each => each.scheme == grant.scheme)))
    age = age_on(child.born, date)
    sessions = child.bookings
      .filter(booking => booking.date == date)
      .map(booking => center.sessions[booking.session])
    for session in sessions.sorted_by(each => each.time.start) {
      var price = 0
      for band in session.prices.sorted_by(each => each.from_months) {
        if band.from_months <= age { price = band.price.units }
      }

      tab.care += price
      tab.meals += session.meals.units
      outcome.total += price + session.meals.units
      if price == 0 { continue }
      length = session.time.end - session.time.start
      var runs = List<Run>()
      for passed in 0..length {
        minute = session.time.start + passed
        if taken.any(each => each.minute == minute) { continue }
        for i, grant in child.funded_hours {
          has_time =
            used_today[i] < grant.daily_minutes and used_this_week[i] < grant.weekly_minutes
          if not (has_time and covers(grant, age, date, minute)) { continue }
          if not is_allowed(grant, date, funded_anywhere) { continue }
          used_today[i] += 1
          used_this_week[i] += 1
          cents = rounded(price, passed + 1, length) - rounded(price, passed, length)
          add_minute(edit runs, i, minute, cents)
          tab.minutes.push(FundedMinute { scheme: grant.scheme, date, minute })
          funded_anywhere.push(FundedMinute { scheme: grant.scheme, date, minute })
          break
        }
      }

      for run in runs { pay_for(edit outcome, edit tab, child, run) }
    }
  }

  tab
}

fn discount(edit outcome: Outcome, center: Center, children: [Child]) {
  keys = List.filled_by(children.size, i => (-outcome.tabs[i].care, children[i].born, i))
  for i, key in keys {
    ahead = keys.count(other => other < key)
    if ahead == 0 {
      outcome.tabs[i].not_applied = children[i].sibling_discount else 0
      continue
    }

    listed = center.sibling_discounts.first_items(ahead).last()
    percent = children[i].sibling_discount else listed else continue
    cents = rounded(outcome.tabs[i].care, percent.units, 10_000)
    outcome.tabs[i].care -= cents
    outcome.total -= cents
  }
}

fn contribute(edit outcome: Outcome, children: [Child], source: Str, terms: Contribution) {
  eligible = List.filled_by(children.size, i => {
    applies = terms.child is none or terms.child == children[i].name
    care = if applies and terms.covers != :meals { outcome.tabs[i].care } else { 0 }
    meals = if applies and terms.covers != :care { outcome.tabs[i].meals } else { 0 }
    Tab { care, meals }
  })

  weights = eligible.map(tab => tab.care + tab.meals)
  whole = weights.sum()
  amount =
    min(rounded(whole, terms.percent?.units else 10_000, 10_000), terms.up_to?.units else whole)
  if amount == 0 { return }

  // Each spare cent goes to the child who is furthest below their exact share.
  var parts = weights.map(weight => amount * weight / whole)
  while parts.sum() < amount {
    excess = List.filled_by(parts.size, i => parts[i] * whole - amount * weights[i])
    parts[excess.find_min_by(each => each) else panic("there's a child")] += 1
  }

  for i, part in parts {
    if part == 0 { continue }
    meals = rounded(part, eligible[i].meals, weights[i])
    outcome.tabs[i].meals -= meals
    outcome.tabs[i].care -= part - meals
    outcome.note(terms.funder, children[i].name, "{source} meals", meals)
    outcome.note(terms.funder, children[i].name, "{source} care", part - meals)
  }
}

fn model(center: Center, family: Family) -> Outcome {
  var outcome = Outcome {}
  for child in family.children {
    tab = attend(edit outcome, center, family, child)
    outcome.tabs.push(tab)
  }

  discount(edit outcome, center, family.children)
  for terms in family.subsidies { contribute(edit outcome, family.children, "subsidy", terms) }
  for terms in family.employer_contributions {
    contribute(edit outcome, family.children, "employer", terms)
  }

  outcome
}

fn outcome_of(statement: Statement) -> Outcome {
  var outcome = Outcome { total: statement.total.units }
  for account in statement.accounts {
    var tab = Tab { care: account.due.care.units, meals: account.due.meals.units }
    tab.not_applied = account.discount.not_applied
    for part in account.funded {
      tab.top_up += part.top_up.units
      tab.waived += part.waived.units
      for minute in part.time.start..part.time.end {
        tab.minutes.push(FundedMinute { scheme: part.scheme, date: part.date, minute })
      }
    }

    outcome.tabs.push(tab)
  }

  for funder, owed in statement.claims {
    for line in owed.lines {
      outcome.note(funder, line.child, "{line.basis.name} care", line.paid.care.units)
      outcome.note(funder, line.child, "{line.basis.name} meals", line.paid.meals.units)
    }
  }

  outcome
}

test "a statement agrees with the model" (seed: u64) {
  var rng = random.new(seed)
  center = any_center(edit rng)
  family = any_family(edit rng)
  expect outcome_of(bill(center, family)) == model(center, family)
}

fn missing_allowance(family: Family) -> Refusal? {
  for child in family.children {
    for grant in child.funded_hours.filter(each => each.allowances.size > 0) {
      for date in family.period.first.through(family.period.last) {
        if child.bookings.any(booking => booking.date == date)
            and covers_date(grant, age_on(child.born, date), date)
            and grant.allowances.all(allowance => date < allowance.first or allowance.last < date) {
          return Refusal.needs_allowance(child.name, grant.scheme, date)
        }
      }
    }
  }

  none
}

test "a gap in the allowances is refused just where the model finds one" (seed: u64) {
  var rng = random.new(seed)
  center = any_center(edit rng)
  family = any_family_with_gaps(edit rng)
  statement = bill(center, family) catch refusal {
    expect missing_allowance(family) == refusal
    return
  }

  expect missing_allowance(family) is none
  expect outcome_of(statement) == model(center, family)
}
