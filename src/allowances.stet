// A limit on a scheme's minutes over a run of dates, such as a term or a year.
import time { Date }
import ./calendar { Period }
import ./refusal { Refusal }
import ./repeats { first_repeat }

pub data Allowance {
  first: Date,
  last: Date,
  minutes: Size,

  // What earlier bills used. A bill that starts partway through the allowance needs it, or those
  // minutes would be given twice.
  minutes_used: Size? = none,
} where first <= last, "ends before it starts"

pub fn Allowance.dates(self) -> Period { Period { first: @first, last: @last } }

pub fn Allowance.has(self, date: Date) -> Bool { @first <= date <= @last }

// No two have the same dates, and each one's `minutes_used` suits the day that the bill starts on.
pub spec fn are_consistent_allowances(allowances: [Allowance], period: Period) -> Bool {
  every j, allowance in allowances {
    (if allowance.first < period.first <= allowance.last { allowance.minutes_used is not none })
      and (if allowance.first >= period.first { allowance.minutes_used is none | some(0) })
      and every i in 0..j {
        allowances[i].first != allowance.first or allowances[i].last != allowance.last
      }
  }
}

internal fn check_allowances(child: Str, scheme: Str, allowances: [Allowance], period: Period) {
  claim succeeds == are_consistent_allowances(allowances, period)

  if first_repeat(allowances.map(allowance => allowance.dates())) is some(at) {
    fail Refusal.repeated_allowance(child, scheme, allowances[at].dates())
  }

  for allowance in allowances {
    if allowance.first >= period.first {
      if (allowance.minutes_used else 0) > 0 {
        fail Refusal.allowance_used_too_soon(child, scheme, allowance.dates())
      }
    } else if allowance.has(period.first) and allowance.minutes_used is none {
      fail Refusal.allowance_needs_minutes_used(child, scheme, allowance.dates())
    }
  }
}
