// What a family has booked for the period of one bill.
import json { Json }
import time { Date }
import ./allowances { Allowance }
import ./calendar { Period, weekday_of }
import ./contributions { Contribution, SubsidyKey, is_same_subsidy }
import ./elsewhere { FundedElsewhere, are_apart, first_overlap }
import ./grants { Grant, spec_covers_day }
import ./money { Percent }
import ./names { key_of }
import ./refusal { Refusal }

pub type Name = Text where not it.is_blank(), "can't be blank"

pub data Family is Json {
  name: Name,
  period: Period,
  children: List<Child>,
  subsidies: List<Contribution> = [],               // in the order that they pay
  employer_contributions: List<Contribution> = [],  // these pay after the subsidies
}

pub data Child {
  name: Name,
  born: Date,
  bookings: List<Booking> = [],
  funded_hours: List<Grant> = [],                // in the order that they're used
  funded_elsewhere: List<FundedElsewhere> = [],  // in any order
  sibling_discount: Percent? = none,             // agreed with the family, in place of the center's
}

pub data Booking { date: Date, session: Text }

// Each name, however it's typed, picks out one child or one of a child's schemes, `minutes_used`
// suits the day that the bill starts on, no list of weekdays or terms is empty, a top-up comes with
// a rate, the entries fit the child's schemes and each other, and no allowance or subsidy is listed
// twice.
pub spec fn Family.is_consistent(self) -> Bool {
  all_differ(@children.map(child => child.name))
    and (every child in @children { has_consistent_grants(child, @period) })
    and (every child in @children { has_consistent_entries(child) })
    and each_listed_once(@subsidies)
    and every terms in @subsidies + @employer_contributions {
      terms.child is none or any child in @children { terms.child == child.name }
    }
}

spec fn has_consistent_grants(child: Child, period: Period) -> Bool {
  all_differ(child.funded_hours.map(grant => grant.scheme))
    and every grant in child.funded_hours { is_consistent_grant(grant, period) }
}

spec fn is_consistent_grant(grant: Grant, period: Period) -> Bool {
  knows_its_week = if period.first.weekday() == 1 {
    grant.minutes_used is none | some(0)
  } else {
    grant.minutes_used is not none
  }

  knows_its_week
    and (if grant.weekdays is some(weekdays) { weekdays.size > 0 })
    and (if grant.terms is some(terms) { terms.size > 0 })
    and (grant.top_up_rate is none or grant.hourly_rate is not none)
    and are_consistent_allowances(grant.allowances, period)
}

spec fn are_consistent_allowances(allowances: [Allowance], period: Period) -> Bool {
  every j, allowance in allowances {
    (if allowance.first < period.first <= allowance.last { allowance.minutes_used is not none })
      and (if allowance.first >= period.first { allowance.minutes_used is none | some(0) })
      and every i in 0..j {
        allowances[i].first != allowance.first or allowances[i].last != allowance.last
      }
  }
}

spec fn has_consistent_entries(child: Child) -> Bool {
  are_apart(child.funded_elsewhere) and every entry in child.funded_elsewhere {
    any grant in child.funded_hours { grant.scheme == entry.scheme }
  }
}

spec fn all_differ(names: [Name]) -> Bool {
  every j, name in names {
    every i in 0..j { key_of(names[i]) != key_of(name) }
  }
}

pub spec fn each_listed_once(subsidies: [Contribution]) -> Bool {
  every j, terms in subsidies {
    every i in 0..j { not is_same_subsidy(subsidies[i], terms) }
  }
}

// If a grant has any allowances, each booked date that it covers is in one of them.
pub spec fn Family.has_allowances_for_bookings(self) -> Bool {
  every child in @children {
    every grant in child.funded_hours { allowances_hold_bookings(grant, child) }
  }
}

spec fn allowances_hold_bookings(grant: Grant, child: Child) -> Bool {
  grant.allowances.size == 0 or every booking in child.bookings {
    if spec_covers_day(grant, booking.date, child.born.months_until(booking.date)) {
      any allowance in grant.allowances { allowance.first <= booking.date <= allowance.last }
    }
  }
}

// No other child has the name of child `i`, and no other grant of theirs has the scheme at `index`.
pub proof fn names_pick_out(family: Family, i: Int, index: Int) {
  require family.is_consistent()
  require 0 <= i < family.children.size, 0 <= index < family.children[i].funded_hours.size

  spec children = family.children
  spec grants = children[i].funded_hours
  claim every j, child in children { (child.name == children[i].name) == (j == i) }
  claim every j, grant in grants { (grant.scheme == grants[index].scheme) == (j == index) }
}

// Refuses a family whose parts don't fit together.
internal fn Family.check(self) {
  claim succeeds == @is_consistent()

  if first_repeat(@children.map(child => key_of(child.name))) is some(at) {
    fail Refusal.repeated_child(@children[at].name)
  }

  for child in @children {
    child.check_grants(@period)
    child.check_entries()
  }

  for contribution in @subsidies + @employer_contributions {
    if contribution.child is some(name) and not @children.any(child => child.name == name) {
      fail Refusal.unknown_child(contribution.funder, name)
    }
  }

  // An employer's contribution may be repeated, since both parents may have the same benefit.
  check_subsidies(@subsidies)
}

fn check_subsidies(subsidies: [Contribution]) {
  claim succeeds == each_listed_once(subsidies)

  listings = subsidies.map(terms => (terms.subsidy_key(), terms.child))
  if first_repeated_listing(listings) is some(at) {
    fail Refusal.repeated_subsidy(subsidies[at].funder)
  }
}

fn Child.check_grants(self, period: Period) {
  claim succeeds == has_consistent_grants(self, period)

  // A scheme that's listed twice would get twice its limits.
  if first_repeat(@funded_hours.map(grant => key_of(grant.scheme))) is some(at) {
    fail Refusal.repeated_scheme(@name, @funded_hours[at].scheme)
  }

  for grant in @funded_hours { check_grant(@name, grant, period) }
}

fn check_grant(child: Str, grant: Grant, period: Period) {
  claim succeeds == is_consistent_grant(grant, period)

  if weekday_of(period.first) == :monday {
    if (grant.minutes_used else 0) > 0 { fail Refusal.stale_minutes_used(child, grant.scheme) }
  } else if grant.minutes_used is none {
    fail Refusal.needs_minutes_used(child, grant.scheme)
  }

  // A blank form sends an empty list, which would cover no date.
  if grant.weekdays is some([]) { fail Refusal.empty_list(child, grant.scheme, "weekdays") }
  if grant.terms is some([]) { fail Refusal.empty_list(child, grant.scheme, "terms") }

  if grant.top_up_rate is not none and grant.hourly_rate is none {
    fail Refusal.needs_hourly_rate(child, grant.scheme)
  }

  check_allowances(child, grant, period)
}

fn check_allowances(child: Str, grant: Grant, period: Period) {
  claim succeeds == are_consistent_allowances(grant.allowances, period)

  if first_repeat(grant.allowances.map(allowance => allowance.dates())) is some(at) {
    fail Refusal.repeated_allowance(child, grant.scheme, grant.allowances[at].dates())
  }

  for allowance in grant.allowances {
    if allowance.first >= period.first {
      if (allowance.minutes_used else 0) > 0 {
        fail Refusal.allowance_used_too_soon(child, grant.scheme, allowance.dates())
      }
    } else if allowance.has(period.first) and allowance.minutes_used is none {
      fail Refusal.allowance_needs_minutes_used(child, grant.scheme, allowance.dates())
    }
  }
}

fn Child.check_entries(self) {
  claim succeeds == has_consistent_entries(self)

  // An entry whose scheme is misspelled would use up no limit.
  for entry in @funded_elsewhere {
    if not @funded_hours.any(grant => grant.scheme == entry.scheme) {
      fail Refusal.unknown_scheme(@name, entry.scheme, entry.date)
    }
  }

  if first_overlap(@funded_elsewhere) is some(date) {
    fail Refusal.overlapping_entries(@name, date)
  }
}

// Refuses a booking that a grant could fund outside its allowances, where nothing would limit it.
internal fn Family.check_booked_dates(self) {
  claim succeeds == @has_allowances_for_bookings()

  for child in @children {
    for grant in child.funded_hours {
      if child.first_date_without_allowance(grant) is some(date) {
        fail Refusal.needs_allowance(child.name, grant.scheme, date)
      }
    }
  }
}

fn Child.first_date_without_allowance(self, grant: Grant) -> Date? {
  claim (result is none) == allowances_hold_bookings(grant, self)

  if grant.allowances.is_empty() { return none }
  missed = @bookings.filter(booking => {
    grant.covers_day(booking.date, @born.months_until(booking.date))
      and not grant.allowances.any(allowance => allowance.has(booking.date))
  })

  missed.min_by(booking => booking.date)?.date
}

// Returns the position of the first listing that has an earlier one's key, for any of the same
// children. A listing with no child is for all of them.
fn first_repeated_listing(listings: [(SubsidyKey, Name?)]) -> Size? {
  claim (result is none) == every j, listing in listings {
    every i in 0..j { not clash(listings[i], listing) }
  }

  var keys = Set<SubsidyKey>(), seen = Set<(SubsidyKey, Name?)>()
  for at, (key, child) in listings {
    invariant every other: SubsidyKey {
      keys.has(other) == any i in 0..at { listings[i].0 == other }
    }

    invariant every other: (SubsidyKey, Name?) { seen.has(other) == listings[..at].has(other) }

    if child is none and keys.has(key) { return at }
    if seen.has((key, none)) or seen.has((key, child)) { return at }
    keys.add(key)
    seen.add((key, child))
  }

  none
}

spec fn clash(a: (SubsidyKey, Name?), b: (SubsidyKey, Name?)) -> Bool {
  a.0 == b.0 and (a.1 == b.1 or a.1 is none or b.1 is none)
}

// Returns the position of the first key that equals an earlier one.
fn first_repeat<K: Key + Copy + Owned>(keys: [K]) -> Size? {
  claim (result is none) == every j, key in keys {
    every i in 0..j { keys[i] != key }
  }

  var seen = Set<K>()
  for at, key in keys {
    invariant every other: K { seen.has(other) == keys[..at].has(other) }

    if seen.has(key) { return at }
    seen.add(key)
  }

  none
}
