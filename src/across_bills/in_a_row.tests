// Bills a period in parts, as README.md says to: in a row, at two centers, and late.
import json
import random
import time { Date }
import ../allowances { Allowance }
import ../billing { bill }
import ../demo { amounts, demo_center }
import ../elsewhere { FundedElsewhere }
import ../family { Child }
import ../random_families { any_center, any_family }
import ../samples { ada, allowance, booked, family_of, grant, january, oak_street }

const readme: [u8] = embed "../../README.md"

// The family as README.md has it given for one part of its period. `previous` is the statement that
// comes last before that part, and the dates between the two may not have been billed yet.
fn part_of(family: Family, period: Period, previous: Statement?) -> Family {
  is_same_week = week_of(previous?.period.last else family.period.first) == period.first_week()
  var children = family.children
  for edit child in children {
    child.bookings.retain(booking => period.has(booking.date))
    for edit grant in child.funded_hours {
      grant.minutes_used = if period.first.weekday() == 1 {
        none
      } else if not is_same_week {
        0
      } else if previous is some(statement) {
        carried_for_week(statement, child.name, grant.scheme)
      } else {
        grant.minutes_used else 0
      }

      for edit allowance in grant.allowances {
        if previous is some(statement) and allowance.first <= statement.period.last {
          allowance.minutes_used = carried_for(allowance, statement, child.name, grant.scheme)
        } else if family.period.first <= allowance.first < period.first {
          allowance.minutes_used = 0  // It started on a date that hasn't been billed.
        }
      }
    }
  }

  Family { ..family, period, children }
}

fn carried_for_week(statement: Statement, child: Str, scheme: Str) -> Size? {
  statement.carryover.first_where(
    carried => carried.child == child and carried.scheme == scheme
  )?.minutes_used
}

fn carried_for(allowance: Allowance, statement: Statement, child: Str, scheme: Str) -> Size? {
  statement.allowance_carryover.first_where(carried => {
    carried.child == child
      and carried.scheme == scheme
      and carried.first == allowance.first
      and carried.last == allowance.last
  })?.minutes_used
}

test "however a period is cut into bills, the same time is funded at the same price" (seed: u64) {
  var rng = random.new(seed)
  center = any_center(edit rng)
  family = any_family(edit rng)

  var funded = family.children.map(_ => List<FundedTime>()), previous: Statement? = none
  var first = family.period.first
  for last in family.period.first.through(family.period.last) {
    if last < family.period.last and rng.chance(0.6) { continue }
    statement = bill(center, part_of(family, Period { first, last }, previous))
    for i, account in statement.accounts { funded[i].extend(account.funded) }
    previous = statement
    first = last.plus_days(1) else panic("the period is in January")
  }

  whole = bill(center, family)
  expect funded == whole.accounts.map(account => account.funded)
  expect previous?.carryover == whole.carryover
  expect previous?.allowance_carryover == whole.allowance_carryover
}

fn as_entries(account: Account) -> List<FundedElsewhere> {
  account.funded.map(each => FundedElsewhere {
    scheme: each.scheme,
    date: each.date,
    time: each.time,
  })
}

// A center that bills a period piece by piece. `funded` has each child's time on its bills so far.
data Branch {
  center: Center,
  first_unbilled: Date,
  funded: List<List<FundedElsewhere>>,
  latest: Statement? = none,
}

// Bills up to `last` as README.md says: with its own carryovers, and the other center's time.
fn Branch.bill_until(edit self, last: Date, family: Family, other: Branch) {
  var part = part_of(family, Period { first: @first_unbilled, last }, @latest)
  for i in 0..part.children.size { part.children[i].funded_elsewhere.extend(other.funded[i]) }

  statement = bill(@center, part)
  for i, account in statement.accounts { @funded[i].extend(as_entries(account)) }

  @latest = statement
  @first_unbilled = last.plus_days(1) else panic("the period is in January")
}

// Checks all that several bills funded for a child, beside what had been funded before.
fn expect_no_harm(funded: [FundedElsewhere], child: Child, period: Period) {
  all = funded + child.funded_elsewhere
  for part in funded {
    same_day = all.filter(each => each.date == part.date)
    expect same_day.count(
      each => each.time.start < part.time.end and part.time.start < each.time.end
    ) == 1

    grant = child.funded_hours.first_where(each => each.scheme == part.scheme)
      else panic("it has a grant")
    week = week_of(part.date)
    same_week = all.filter(each => each.scheme == part.scheme and week_of(each.date) == week)
    earlier = if week == week_of(period.first) { grant.minutes_used else 0 } else { 0 }
    expect earlier + same_week.sum(each => each.time.minutes()) <= grant.weekly_minutes
    expect same_week.filter(each => each.date == part.date).sum(each => each.time.minutes())
      <= grant.daily_minutes

    for allowance in grant.allowances.filter(each => each.has(part.date)) {
      counted = all.filter(each => each.scheme == part.scheme and allowance.has(each.date))
      expect (allowance.minutes_used else 0) + counted.sum(each => each.time.minutes())
        <= allowance.minutes
    }
  }
}

// Both centers have all of the bookings, so they compete for every minute.
test "two centers that bill in any order keep the limits, and fund no minute twice" (seed: u64) {
  var rng = random.new(seed)
  family = any_family(edit rng)
  period = family.period
  var branches = List.filled_by(2, _ => Branch {
    center: any_center(edit rng),
    first_unbilled: period.first,
    funded: family.children.map(_ => List<FundedElsewhere>()),
  })

  while branches.any(branch => branch.first_unbilled <= period.last) {
    at = rng.below(2)
    last = branches[at].first_unbilled.plus_days(rng.below(5)) else panic("it's in January")
    if last <= period.last { branches[at].bill_until(last, family, branches[1 - at]) }
  }

  for i, child in family.children {
    expect_no_harm(branches[0].funded[i] + branches[1].funded[i], child, period)
  }
}

// `counted` has the periods of the bills whose time is in the statement's carryovers.
data Made { statement: Statement, counted: List<Period> }

// Says whether README.md has a late bill list this time from another bill.
fn is_to_be_listed(entry: FundedElsewhere, period: Period, child: Child) -> Bool {
  period.touches_week_of(entry.date) or child.funded_hours.any(each => {
    each.scheme == entry.scheme and each.allowances.any(limit => limit.has(entry.date))
  })
}

// Bills the parts of a period in the order given, as README.md says. Returns each child's time.
fn bill_in_order(center: Center, family: Family, periods: [Period]) -> List<List<FundedElsewhere>> {
  var made = List<Made>()
  for period in periods {
    earlier = made.filter(each => each.statement.period.last < period.first)
    previous = earlier.max_by(each => each.statement.period.last)
    counted = previous?.counted else []
    var part = part_of(family, period, previous?.statement)
    for other in made.filter(each => not counted.has(each.statement.period)) {
      for i, account in other.statement.accounts {
        child = family.children[i]
        entries = as_entries(account).filter(entry => is_to_be_listed(entry, period, child))
        part.children[i].funded_elsewhere.extend(entries)
      }
    }

    made.push(Made { statement: bill(center, part), counted: counted + [period] })
  }

  List.filled_by(
    family.children.size,
    i => made.flat_map(each => as_entries(each.statement.accounts[i])),
  )
}

fn days(first: Int, last: Int) -> Period { Period { first: january(first), last: january(last) } }

test "a late bill funds nothing from an allowance that a later week has used up" {
  child = Child {
    ..ada(booked("day", [4, 5, 7, 11, 12, 14])),
    funded_hours: [Grant { ..grant("A", 6, 15), allowances: [allowance(1, 31, 34200, 33000)] }],
  }

  family = Family { ..family_of([child]), period: days(4, 17) }
  funded = bill_in_order(oak_street(), family, [days(6, 10), days(11, 17), days(4, 5)])
  expect funded[0].map(part => "{part.date.day} {part.time.minutes()}")
    == ["7 360", "11 360", "12 360", "14 120"]
}

test "README.md's late bill works as written, and needs the later week's entries" {
  section = try (try readme.utf8()).cut_text("### A late bill").1
  example = (try section.cut_text("```json").1).cut_text("```").0
  var family = json.decode_strict<Family>(example)
  expect amounts(bill(demo_center(), family)) == ["bill 147.00", "parents 147.00"]

  family.children[0].funded_elsewhere.retain(each => each.date == january(7))
  expect amounts(bill(demo_center(), family))
    == ["bill 147.00", "City Council 58.50", "parents 88.50"]
}

test "bills that are made in any order keep the limits and the allowances" (seed: u64) {
  var rng = random.new(seed)
  center = any_center(edit rng)
  family = any_family(edit rng)

  var periods = List<Period>(), first = family.period.first.day
  for last in family.period.first.day..=family.period.last.day {
    if last < family.period.last.day and rng.chance(0.6) { continue }
    periods.push(days(first, last))
    first = last + 1
  }

  rng.shuffle(edit periods)
  funded = bill_in_order(center, family, periods)
  for i, child in family.children { expect_no_harm(funded[i], child, family.period) }
}
