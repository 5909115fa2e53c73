// Makes up centers and families that can be billed. Their times, ages and limits are close
// together, so that schemes compete for the same minutes and limits are often reached.
import random { Rng }
import time { Date }
import ./allowances { Allowance }
import ./bookings { Booking }
import ./calendar { Period, Span, Weekday }
import ./center { AgePrice, Center, Session }
import ./contributions { Contribution, Coverage }
import ./elsewhere { FundedElsewhere }
import ./family { Child, Family }
import ./grants { Grant }
import ./money { Amount, Money, Percent, Percentage }
import ./samples { january, span }

pub fn any_center(edit rng: Rng) -> Center {
  var sessions = Map<Text, Session>()
  for (name, time) in [("early", "08:00-08:37"), ("late", "08:37-09:30"), ("long", "08:10-09:40")] {
    prices = [24, 0, 36].map(from_months => AgePrice { from_months, price: any_amount(edit rng) })
    sessions[name] = Session { time: span(time), prices, meals: any_amount(edit rng) }
  }

  sibling_discounts = List.filled_by(rng.below(3), _ => any_percent(edit rng))
  Center { name: "Center", sessions, sibling_discounts }
}

pub fn any_family(edit rng: Rng) -> Family {
  var family = any_family_with_gaps(edit rng)
  for edit child in family.children {
    for edit grant in child.funded_hours { fill_gaps(edit rng, edit grant, child.bookings) }
  }

  family
}

// If the grant has allowances, starts another on each booked date that they miss.
fn fill_gaps(edit rng: Rng, edit grant: Grant, bookings: [Booking]) {
  if grant.allowances.is_empty() { return }
  for booking in bookings {
    if grant.allowances.any(allowance => allowance.has(booking.date)) { continue }
    last = january(booking.date.day + pick(edit rng, [0, 1, 6]))
    grant.allowances.push(Allowance { first: booking.date, last, minutes: rng.below(250) })
  }
}

// Its allowances may miss a booked date, and then it can't be billed.
pub fn any_family_with_gaps(edit rng: Rng) -> Family {
  period = any_period(edit rng)
  children = List.filled_by(rng.between(1, 4), i => any_child(edit rng, "child {i}", period))
  Family {
    name: "Family",
    period,
    subsidies: any_subsidies(edit rng, children),
    employer_contributions: List.filled_by(rng.below(3), _ => any_contribution(edit rng, children)),
    children,
  }
}

fn any_child(edit rng: Rng, name: Str, period: Period) -> Child {
  var bookings = List<Booking>()
  for date in period.first.through(period.last) {
    for session in pick(edit rng, ["", "early", "late", "long", "early late"]).words() {
      bookings.push(Booking { date, session })
    }
  }

  rng.shuffle(edit bookings)
  born = Date { year: rng.between(2024, 2025), month: 1, day: pick(edit rng, [5, 12]) }
  funded_hours = List.filled_by(rng.below(4), i => any_grant(edit rng, "scheme {i}", period))
  Child {
    name,
    born,
    bookings,
    funded_elsewhere: any_entries(edit rng, funded_hours),
    funded_hours,
    sibling_discount: if rng.chance(0.3) { any_percent(edit rng) } else { none },
  }
}

// These fall before, in and after any period, and around the sessions' times. Many of them touch.
fn any_entries(edit rng: Rng, grants: [Grant]) -> List<FundedElsewhere> {
  if grants.is_empty() or rng.chance(0.4) { return [] }

  var entries = List<FundedElsewhere>()
  for day in 1..=26 {
    var start = rng.between(7 * 60 + 30, 9 * 60)
    while rng.chance(0.35) and start < 10 * 60 {
      time = Span { start, end: start + rng.between(1, 45) }
      scheme = pick(edit rng, grants).scheme
      entries.push(FundedElsewhere { scheme, date: january(day), time })
      start = time.end + pick(edit rng, [0, 0, 1, 20])
    }
  }

  rng.shuffle(edit entries)
  entries
}

fn any_grant(edit rng: Rng, scheme: Str, period: Period) -> Grant {
  start = rng.between(7 * 60 + 30, 9 * 60)
  has_rate = rng.chance(0.6)
  Grant {
    scheme,
    funder: any_funder(edit rng),
    daily_minutes: rng.below(80),
    weekly_minutes: rng.below(250),
    time: Span { start, end: start + rng.between(1, 120) },
    weekdays: if rng.chance(0.3) { rng.sample(Weekday.all, 4) } else { none },
    terms: if rng.chance(0.3) { [any_period(edit rng), any_period(edit rng)] } else { none },
    from_months: pick(edit rng, [0, 0, 24]),
    under_months: if rng.chance(0.3) { 36 } else { none },
    hourly_rate: if has_rate { any_amount(edit rng) } else { none },
    top_up_rate: if has_rate and rng.chance(0.6) {
      any_amount(edit rng).div(4, :down)
    } else {
      none
    },
    allowances: any_allowances(edit rng, period),
    minutes_used: if period.first.weekday() == 1 { none } else { rng.below(150) },
  }
}

// These fall before, in, around and after the period. Many overlap, and some are overspent.
fn any_allowances(edit rng: Rng, period: Period) -> List<Allowance> {
  count = pick(edit rng, [0, 0, 1, 2, 4])
  Set.of(List.filled_by(count, _ => any_period(edit rng))).map(dates => Allowance {
    first: dates.first,
    last: dates.last,
    minutes: rng.below(250),
    minutes_used: if dates.first < period.first { rng.below(100) } else { none },
  })
}

// A subsidy that's listed twice is refused, so a repeat is dropped. There are two at most.
fn any_subsidies(edit rng: Rng, children: [Child]) -> List<Contribution> {
  var subsidies = List.filled_by(rng.below(3), _ => any_contribution(edit rng, children))
  is_for_family = subsidies.any(terms => terms.child is none)
  subsidies.dedup_by(terms => Contribution {
    ..terms,
    percent: terms.percent else 100,
    child: if is_for_family { none } else { terms.child },
  })

  subsidies
}

fn any_contribution(edit rng: Rng, children: [Child]) -> Contribution {
  has_percent = rng.chance(0.6)
  Contribution {
    funder: any_funder(edit rng),
    percent: if has_percent { any_percent(edit rng) } else { none },
    up_to: if has_percent and rng.chance(0.5) { none } else { any_amount(edit rng) * 5 },
    covers: pick(edit rng, Coverage.all),
    child: if rng.chance(0.4) { pick(edit rng, children).name } else { none },
  }
}

fn any_period(edit rng: Rng) -> Period {
  first = rng.between(1, 12)
  Period { first: january(first), last: january(first + pick(edit rng, [0, 1, 6, 11])) }
}

fn any_funder(edit rng: Rng) -> Text { "funder {rng.below(3)}" }

fn any_amount(edit rng: Rng) -> Amount { Money.units(rng.below(pick(edit rng, [3, 9000, 9000]))) }

fn any_percent(edit rng: Rng) -> Percent {
  Percentage.units(pick(edit rng, [0, 1000, 3333, 5000, 10_000]))
}

pub fn pick<T: Copy>(edit rng: Rng, items: [T]) -> T {
  rng.choice(items) else panic("there are items")
}
