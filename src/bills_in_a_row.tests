import random
import ./carryover { Carryover }
import ./random_families { any_center, any_family }

// The family as it would be given for one part of its period, after a bill with this carryover.
fn part_of(family: Family, period: Period, carryover: [Carryover]) -> Family {
  var children = family.children
  for edit child in children {
    child.bookings.retain(booking => period.has(booking.date))
    if period.first == family.period.first { continue }
    for edit grant in child.funded_hours {
      grant.minutes_used = carryover.first_where(
        entry => entry.child == child.name and entry.scheme == grant.scheme
      )?.minutes_used
    }
  }

  Family { ..family, period, children }
}

test "however a period is cut into bills, the same time is funded at the same price" (seed: u64) {
  var rng = random.new(seed)
  center = any_center(edit rng)
  family = any_family(edit rng)

  var funded = family.children.map(_ => List<FundedTime>()), carryover = List<Carryover>()
  var first = family.period.first
  for last in family.period.first.through(family.period.last) {
    if last < family.period.last and rng.chance(0.6) { continue }
    statement = bill(center, part_of(family, Period { first, last }, carryover))
    for i, account in statement.accounts { funded[i].extend(account.funded) }
    carryover = statement.carryover
    first = last.plus_days(1) else panic("the period is in January")
  }

  whole = bill(center, family)
  expect funded == whole.accounts.map(account => account.funded)
  expect carryover == whole.carryover
}
