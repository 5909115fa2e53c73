// Time that other bills have funded for a child, as at another center of the chain.
import time { Date }
import ./allowances { Allowance }
import ./calendar { Period, Span, ends_by, week_of }
import ./grants { Grant }
import ./refusal { Refusal }

pub data FundedElsewhere { scheme: Text, date: Date, time: Span }

// What a scheme's entries come to, in the weeks that a bill's period touches.
pub data SchemeTotal { scheme: Text, minutes: Size }

// The claims use the three functions whose names begin with `spec_`, and the code uses their
// namesakes below. Don't merge them, or a slip would change the claims along with the code.
pub spec fn spec_used_on(entries: [FundedElsewhere], scheme: Text, date: Date) -> Int {
  entries.sum(entry => if entry.scheme == scheme and entry.date == date {
    entry.time.end - entry.time.start
  } else {
    0
  })
}

pub spec fn spec_used_in_week(entries: [FundedElsewhere], scheme: Text, week: Int) -> Int {
  entries.sum(entry => if entry.scheme == scheme and week_of(entry.date) == week {
    entry.time.end - entry.time.start
  } else {
    0
  })
}

pub spec fn spec_used_during(
  entries: [FundedElsewhere],
  scheme: Text,
  allowance: Allowance,
) -> Int {
  entries.sum(
    entry => if entry.scheme == scheme and allowance.first <= entry.date <= allowance.last {
      entry.time.end - entry.time.start
    } else {
      0
    }
  )
}

// No entry has any of this time, whatever its scheme.
pub spec fn is_clear(entries: [FundedElsewhere], date: Date, start: Int, end: Int) -> Bool {
  every entry in entries {
    entry.date != date or entry.time.end <= start or end <= entry.time.start
  }
}

// Entries may touch, but no two of them overlap, whatever their schemes.
pub spec fn are_apart(entries: [FundedElsewhere]) -> Bool {
  every i, a in entries {
    every j, b in entries {
      i == j or a.date != b.date or a.time.end <= b.time.start or b.time.end <= a.time.start
    }
  }
}

pub spec fn are_consistent_entries(entries: [FundedElsewhere], grants: [Grant]) -> Bool {
  are_apart(entries) and every entry in entries {
    any grant in grants { grant.scheme == entry.scheme }
  }
}

internal fn check_entries(child: Str, entries: [FundedElsewhere], grants: [Grant]) {
  claim succeeds == are_consistent_entries(entries, grants)

  // An entry whose scheme is misspelled would use up no limit.
  for entry in entries {
    if not grants.any(grant => grant.scheme == entry.scheme) {
      fail Refusal.unknown_scheme(child, entry.scheme, entry.date)
    }
  }

  if first_overlap(entries) is some(date) { fail Refusal.overlapping_entries(child, date) }
}

// Returns the earliest date on which two entries overlap.
fn first_overlap(entries: [FundedElsewhere]) -> Date? {
  claim (result is none) == are_apart(entries)

  sorted = entries.sorted_by(entry => (entry.date, entry.time.start))
  for i in 1..sorted.size {
    previous = sorted[i - 1]
    next = sorted[i]
    if not ends_by(previous.date, previous.time.end, next.date, next.time.start) {
      return next.date
    }
  }

  none
}

// Each grant whose scheme has entries in the period's weeks has their total, and there are no
// others.
pub spec fn are_totals_of(
  totals: [SchemeTotal],
  entries: [FundedElsewhere],
  grants: [Grant],
  period: Period,
) -> Bool {
  listed = grants.filter(grant => elsewhere_around(entries, grant.scheme, period) > 0)
  totals.size == listed.size and every i, total in totals {
    total.scheme == listed[i].scheme
      and total.minutes == elsewhere_around(entries, total.scheme, period)
  }
}

spec fn elsewhere_around(entries: [FundedElsewhere], scheme: Text, period: Period) -> Int {
  entries.sum(entry => {
    is_around = week_of(period.first) <= week_of(entry.date) <= week_of(period.last)
    if entry.scheme == scheme and is_around { entry.time.end - entry.time.start } else { 0 }
  })
}

// Returns a total for each scheme that has entries in the period's weeks, in the grants' order.
pub fn totals(entries: [FundedElsewhere], grants: [Grant], period: Period) -> List<SchemeTotal> {
  claim are_totals_of(result, entries, grants, period)

  grants.filter_map(grant => {
    minutes = entries.sum(entry => {
      if entry.scheme == grant.scheme and period.touches_week_of(entry.date) {
        entry.time.minutes()
      } else {
        0
      }
    })

    if minutes > 0 { SchemeTotal { scheme: grant.scheme, minutes } } else { none }
  })
}

// What a scheme's entries come to on an allowance's dates.
pub fn used_during(entries: [FundedElsewhere], scheme: Text, allowance: Allowance) -> Int {
  claim result == spec_used_during(entries, scheme, allowance)

  entries.sum(entry => {
    if allowance.has(entry.date) and entry.scheme == scheme { entry.time.minutes() } else { 0 }
  })
}

// A child's entries, arranged so that a long bill doesn't search them all for each visit.
pub type OtherBills {
  pub readonly entries: List<FundedElsewhere> = [],
  times_by_day: Map<Date, List<Span>> = Map(),
  minutes_by_day: Map<(Text, Date), Int> = Map(),
  minutes_by_week: Map<(Text, Int), Int> = Map(),
}
  claim every entry in @entries {
    @times_by_day.get(entry.date) is some(times) and times.has(entry.time)
  }
  claim every scheme: Text, date: Date {
    (@minutes_by_day.get((scheme, date)) else 0) == spec_used_on(@entries, scheme, date)
  }
  claim every scheme: Text, week: Int {
    (@minutes_by_week.get((scheme, week)) else 0) == spec_used_in_week(@entries, scheme, week)
  }

pub fn OtherBills.new(entries: [FundedElsewhere]) -> OtherBills {
  claim result.entries == entries

  var other_bills = OtherBills {}
  for entry in entries { other_bills.add(entry) }
  other_bills
}

fn OtherBills.add(edit self, entry: FundedElsewhere) {
  claim @entries == old @entries + [entry]

  @times_by_day.get_or_insert(entry.date, []).push(entry.time)
  @minutes_by_day.get_or_insert((entry.scheme, entry.date), 0) += entry.time.minutes()
  @minutes_by_week.get_or_insert((entry.scheme, week_of(entry.date)), 0) += entry.time.minutes()
  @entries.push(entry)
}

pub fn OtherBills.used_on(self, scheme: Text, date: Date) -> Int {
  claim result == spec_used_on(@entries, scheme, date)

  @minutes_by_day.get((scheme, date)) else 0
}

pub fn OtherBills.used_in_week(self, scheme: Text, week: Int) -> Int {
  claim result == spec_used_in_week(@entries, scheme, week)

  @minutes_by_week.get((scheme, week)) else 0
}

// Returns the earliest of a day's entries that isn't over by this minute.
pub fn OtherBills.next_time(self, date: Date, minute: Int) -> Span? {
  claim if result is some(time) { minute < time.end }
  claim every entry in @entries {
    if entry.date == date and minute < entry.time.end {
      result is some(time) and time.start <= entry.time.start
    }
  }

  times = try @times_by_day.get(date)
  times.filter(time => minute < time.end).min_by(time => time.start)
}
