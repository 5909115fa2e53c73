// A child's right to publicly funded hours, and the time that it covers.
import time { Date }
import ./calendar { Period, Span, Weekday, all_day, weekday_of }
import ./family { Name }

pub data Grant {
  scheme: Name,
  funder: Name,
  daily_minutes: Size,
  weekly_minutes: Size,
  time: Span = all_day,
  weekdays: List<Weekday>? = none,  // none means every day
  terms: List<Period>? = none,      // none means all year
  from_months: Size = 0,
  under_months: Size? = none,

  // What earlier bills used of the week that this one starts in. A bill that starts on any day but
  // Monday needs it, or that week's limit would be given twice.
  minutes_used: Size? = none,
} where under_months is none or from_months < (under_months else 0), "covers no age"

// Says whether the grant covers a child of this age on this date, within its time of day.
pub fn Grant.covers_day(self, date: Date, age_months: Int) -> Bool {
  if age_months < @from_months { return false }
  if @under_months is some(limit) and age_months >= limit { return false }
  if @weekdays is some(weekdays) and not weekdays.has(weekday_of(date)) { return false }
  if @terms is some(terms) { terms.any(term => term.has(date)) } else { true }
}

// Returns the minutes of a week that earlier bills used, for a bill that starts in `first_week`.
pub fn Grant.used_before(self, first_week: Int, week: Int) -> Size {
  if week == first_week { @minutes_used else 0 } else { 0 }
}
