// A limit on a scheme's minutes over a run of dates, such as a term or a year.
import time { Date }
import ./calendar { Period }

pub data Allowance {
  first: Date,
  last: Date,
  minutes: Size,

  // What earlier bills used. A bill that starts partway through the allowance needs it, or those
  // minutes would be given twice.
  minutes_used: Size? = none,
} where first <= last, "ends before it starts"

pub fn Allowance.dates(self) -> Period { Period { first: @first, last: @last } }

pub fn Allowance.has(self, date: Date) -> Bool { @first <= date <= @last }
