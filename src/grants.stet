// A child's right to publicly funded hours, and the time that it covers.
import time { Date }
import ./allowances { Allowance }
import ./calendar { Period, Span, Weekday, all_day, weekday_of }
import ./family { Name }
import ./money { Amount }

pub data Grant {
  scheme: Name,
  funder: Name,
  daily_minutes: Size,
  weekly_minutes: Size,
  time: Span = all_day,
  weekdays: List<Weekday>? = none,  // none means every day
  terms: List<Period>? = none,      // none means all year
  from_months: Size = 0,
  under_months: Size? = none,
  hourly_rate: Amount? = none,       // none means that the funder pays the center's price
  top_up_rate: Amount? = none,       // the most that parents may be charged for a funded hour
  allowances: List<Allowance> = [],  // where they overlap, all apply

  // What earlier bills used of the week that this one starts in. A bill that starts on any day but
  // Monday needs it, or that week's limit would be given twice.
  minutes_used: Size? = none,
} where under_months is none or from_months < (under_months else 0), "covers no age"

// The claims use the two functions whose names begin with `spec_`, and the code uses the methods
// below them. Don't merge them, or a slip would change the claims along with the code.
pub spec fn spec_covers_day(grant: Grant, date: Date, age_months: Int) -> Bool {
  grant.from_months <= age_months
    and (if grant.under_months is some(limit) { age_months < limit })
    and (if grant.weekdays is some(weekdays) {
      any day in weekdays { falls_on(date, day) }
    })
    and (if grant.terms is some(terms) {
      any term in terms { term.first <= date <= term.last }
    })
}

spec fn falls_on(date: Date, day: Weekday) -> Bool {
  date.weekday() == match day {
    :monday => 1
    :tuesday => 2
    :wednesday => 3
    :thursday => 4
    :friday => 5
    :saturday => 6
    :sunday => 7
  }
}

// `minutes_used` counts against the week that the bill starts in, and no other.
pub spec fn spec_used_before(grant: Grant, first_week: Int, week: Int) -> Int {
  if grant.minutes_used is some(minutes) and week == first_week { minutes } else { 0 }
}

// Says whether the grant covers a child of this age on this date, within its time of day.
pub fn Grant.covers_day(self, date: Date, age_months: Int) -> Bool {
  claim result == spec_covers_day(self, date, age_months)

  if age_months < @from_months { return false }
  if @under_months is some(limit) and age_months >= limit { return false }
  if @weekdays is some(weekdays) and not weekdays.has(weekday_of(date)) { return false }
  if @terms is some(terms) { terms.any(term => term.has(date)) } else { true }
}

// Returns the minutes of a week that earlier bills used, for a bill that starts in `first_week`.
pub fn Grant.used_before(self, first_week: Int, week: Int) -> Size {
  claim result == spec_used_before(self, first_week, week)

  if week == first_week { @minutes_used else 0 } else { 0 }
}
