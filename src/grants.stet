// A child's right to publicly funded hours, and the time that it covers.
import time { Date }
import ./allowances { Allowance, are_consistent_allowances, check_allowances }
import ./bookings { Booking }
import ./calendar { Period, Span, Weekday, all_day, weekday_of }
import ./money { Amount }
import ./names { Name, all_differ, key_of }
import ./refusal { Refusal }
import ./repeats { first_repeat }

pub data Grant {
  scheme: Name,
  funder: Name,
  daily_minutes: Size,
  weekly_minutes: Size,
  time: Span = all_day,
  weekdays: List<Weekday>? = none,  // none means every day
  terms: List<Period>? = none,      // none means all year
  from_months: Size = 0,
  under_months: Size? = none,
  hourly_rate: Amount? = none,       // none means that the funder pays the center's price
  top_up_rate: Amount? = none,       // the most that parents may be charged for a funded hour
  allowances: List<Allowance> = [],  // where they overlap, all apply

  // What earlier bills used of the week that this one starts in. A bill that starts on any day but
  // Monday needs it, or that week's limit would be given twice.
  minutes_used: Size? = none,
} where under_months is none or from_months < (under_months else 0), "covers no age"

// The claims use the two functions whose names begin with `spec_`, and the code uses the methods
// below them. Don't merge them, or a slip would change the claims along with the code.
pub spec fn spec_covers_day(grant: Grant, date: Date, age_months: Int) -> Bool {
  grant.from_months <= age_months
    and (if grant.under_months is some(limit) { age_months < limit })
    and (if grant.weekdays is some(weekdays) {
      any day in weekdays { falls_on(date, day) }
    })
    and (if grant.terms is some(terms) {
      any term in terms { term.first <= date <= term.last }
    })
}

spec fn falls_on(date: Date, day: Weekday) -> Bool {
  date.weekday() == match day {
    :monday => 1
    :tuesday => 2
    :wednesday => 3
    :thursday => 4
    :friday => 5
    :saturday => 6
    :sunday => 7
  }
}

// `minutes_used` counts against the week that the bill starts in, and no other.
pub spec fn spec_used_before(grant: Grant, first_week: Int, week: Int) -> Int {
  if grant.minutes_used is some(minutes) and week == first_week { minutes } else { 0 }
}

// Says whether the grant covers a child of this age on this date, within its time of day.
pub fn Grant.covers_day(self, date: Date, age_months: Int) -> Bool {
  claim result == spec_covers_day(self, date, age_months)

  if age_months < @from_months { return false }
  if @under_months is some(limit) and age_months >= limit { return false }
  if @weekdays is some(weekdays) and not weekdays.has(weekday_of(date)) { return false }
  if @terms is some(terms) { terms.any(term => term.has(date)) } else { true }
}

// Returns the minutes of a week that earlier bills used, for a bill that starts in `first_week`.
pub fn Grant.used_before(self, first_week: Int, week: Int) -> Size {
  claim result == spec_used_before(self, first_week, week)

  if week == first_week { @minutes_used else 0 } else { 0 }
}

// No scheme is listed twice, `minutes_used` suits the day that the bill starts on, no list of
// weekdays or terms is empty, and a top-up comes with a rate.
pub spec fn are_consistent_grants(grants: [Grant], period: Period) -> Bool {
  all_differ(grants.map(grant => grant.scheme))
    and every grant in grants { is_consistent_grant(grant, period) }
}

spec fn is_consistent_grant(grant: Grant, period: Period) -> Bool {
  knows_its_week = if period.first.weekday() == 1 {
    grant.minutes_used is none | some(0)
  } else {
    grant.minutes_used is not none
  }

  knows_its_week
    and (if grant.weekdays is some(weekdays) { weekdays.size > 0 })
    and (if grant.terms is some(terms) { terms.size > 0 })
    and (grant.top_up_rate is none or grant.hourly_rate is not none)
    and are_consistent_allowances(grant.allowances, period)
}

internal fn check_grants(child: Str, grants: [Grant], period: Period) {
  claim succeeds == are_consistent_grants(grants, period)

  // A scheme that's listed twice would get twice its limits.
  if first_repeat(grants.map(grant => key_of(grant.scheme))) is some(at) {
    fail Refusal.repeated_scheme(child, grants[at].scheme)
  }

  for grant in grants { check_grant(child, grant, period) }
}

fn check_grant(child: Str, grant: Grant, period: Period) {
  claim succeeds == is_consistent_grant(grant, period)

  if weekday_of(period.first) == :monday {
    if (grant.minutes_used else 0) > 0 { fail Refusal.stale_minutes_used(child, grant.scheme) }
  } else if grant.minutes_used is none {
    fail Refusal.needs_minutes_used(child, grant.scheme)
  }

  // A blank form sends an empty list, which would cover no date.
  if grant.weekdays is some([]) { fail Refusal.empty_list(child, grant.scheme, "weekdays") }
  if grant.terms is some([]) { fail Refusal.empty_list(child, grant.scheme, "terms") }

  if grant.top_up_rate is not none and grant.hourly_rate is none {
    fail Refusal.needs_hourly_rate(child, grant.scheme)
  }

  check_allowances(child, grant.scheme, grant.allowances, period)
}

// If the grant has any allowances, each booked date that it covers is in one of them.
pub spec fn allowances_hold_bookings(grant: Grant, born: Date, bookings: [Booking]) -> Bool {
  grant.allowances.size == 0 or every booking in bookings {
    if spec_covers_day(grant, booking.date, born.months_until(booking.date)) {
      any allowance in grant.allowances { allowance.first <= booking.date <= allowance.last }
    }
  }
}

internal fn first_date_without_allowance(grant: Grant, born: Date, bookings: [Booking]) -> Date? {
  claim (result is none) == allowances_hold_bookings(grant, born, bookings)

  if grant.allowances.is_empty() { return none }
  missed = bookings.filter(booking => {
    grant.covers_day(booking.date, born.months_until(booking.date))
      and not grant.allowances.any(allowance => allowance.has(booking.date))
  })

  missed.min_by(booking => booking.date)?.date
}
