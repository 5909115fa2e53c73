// Places funded hours on a child's visits. Each booked minute, earliest first, goes to the first
// grant in the list that covers it and has time left for that day, that week and its allowances. A
// visit whose care is free gets none, and nor does time that another bill has funded.
import time { Date }
import ./allowances { Allowance }
import ./calendar { Minute, Span, ends_by, week_of }
import ./elsewhere { FundedElsewhere, OtherBills, is_clear }
import ./grants { Grant, spec_covers_day, spec_used_before }
import ./money { Amount, Money, nearest, share }
import ./rates { follows_rates, split_price }
import ./visits { Visit, in_order }

// One scheme's unbroken time in one visit.
pub data FundedTime {
  grant: Size,  // its position among the child's grants
  scheme: Text,
  funder: Text,
  date: Date,
  time: Span,
  hourly_rate: Amount? = none,
  amount: Amount,      // what the funder pays
  top_up: Amount = 0,  // what stays in the child's fee
  waived: Amount = 0,  // what nobody pays
}

pub spec fn FundedTime.price(self) -> Money { @amount + @top_up + @waived }

pub spec fn nothing_funded_twice(funded: [FundedTime]) -> Bool {
  every j, b in funded {
    every i in 0..j {
      funded[i].date != b.date
        or funded[i].time.end <= b.time.start
        or b.time.end <= funded[i].time.start
    }
  }
}

pub spec fn nothing_funded_again(funded: [FundedTime], entries: [FundedElsewhere]) -> Bool {
  every part in funded { is_clear(entries, part.date, part.time.start, part.time.end) }
}

// Each grant funds no more than other bills have left of its limits.
pub spec fn within_limits(
  funded: [FundedTime],
  grants: [Grant],
  entries: [FundedElsewhere],
  first_week: Int,
) -> Bool {
  every index, grant in grants {
    (every date: Date {
      minutes_on(funded, index, date)
        <= max(0, grant.daily_minutes - elsewhere.spec_used_on(entries, grant.scheme, date))
    })
      and (every week: Int {
        used = spec_used_before(grant, first_week, week)
          + elsewhere.spec_used_in_week(entries, grant.scheme, week)
        minutes_in_week(funded, index, week) <= max(0, grant.weekly_minutes - used)
      })
  }
}

// Each grant funds no more than other bills have left of each of its allowances.
pub spec fn within_allowances(
  funded: [FundedTime],
  grants: [Grant],
  entries: [FundedElsewhere],
) -> Bool {
  every index, grant in grants {
    every allowance in grant.allowances {
      minutes_during(funded, index, allowance)
        <= max(0, available(allowance, grant.scheme, entries))
    }
  }
}

// What other bills have left of an allowance. It's negative if they overspent it.
spec fn available(allowance: Allowance, scheme: Text, entries: [FundedElsewhere]) -> Int {
  allowance.minutes
    - (allowance.minutes_used else 0)
    - elsewhere.spec_used_during(entries, scheme, allowance)
}

pub spec fn minutes_on(funded: [FundedTime], grant: Int, date: Date) -> Int {
  funded.sum(part => if part.grant == grant and part.date == date {
    part.time.end - part.time.start
  } else {
    0
  })
}

pub spec fn minutes_in_week(funded: [FundedTime], grant: Int, week: Int) -> Int {
  funded.sum(part => if part.grant == grant and week_of(part.date) == week {
    part.time.end - part.time.start
  } else {
    0
  })
}

pub spec fn minutes_during(funded: [FundedTime], grant: Int, allowance: Allowance) -> Int {
  funded.sum(part => if part.grant == grant and allowance.first <= part.date <= allowance.last {
    part.time.end - part.time.start
  } else {
    0
  })
}

// The time is part of this visit, whose care isn't free, and the grant that it names covers it.
pub spec fn is_eligible(part: FundedTime, grants: [Grant], visit: Visit) -> Bool {
  grant = grants.get(part.grant) else return false
  part.scheme == grant.scheme
    and part.funder == grant.funder
    and visit.care > 0
    and part.date == visit.date
    and visit.time.start <= part.time.start
    and part.time.end <= visit.time.end
    and grant.time.start <= part.time.start
    and part.time.end <= grant.time.end
    and spec_covers_day(grant, visit.date, visit.age_months)
}

pub spec fn all_eligible(funded: [FundedTime], grants: [Grant], visits: [Visit]) -> Bool {
  every part in funded {
    any visit in visits { is_eligible(part, grants, visit) }
  }
}

// The time is part of this visit, and costs its share of the visit's care, with both ends rounded.
pub spec fn costs_its_share(part: FundedTime, visit: Visit) -> Bool {
  length = visit.time.end - visit.time.start
  part.date == visit.date
    and visit.time.start <= part.time.start
    and part.time.end <= visit.time.end
    and part.price().units
      == nearest(visit.care.units * (part.time.end - visit.time.start), length)
        - nearest(visit.care.units * (part.time.start - visit.time.start), length)
}

pub spec fn all_cost_their_share(funded: [FundedTime], visits: [Visit]) -> Bool {
  every part in funded {
    any visit in visits { costs_its_share(part, visit) }
  }
}

// Rounding never moves the price of funded time by a whole cent, and a whole visit costs its price.
pub proof fn price_is_within_a_cent(part: FundedTime, visit: Visit) {
  require costs_its_share(part, visit)

  spec length = visit.time.end - visit.time.start
  spec minutes = part.time.end - part.time.start
  claim (part.price().units - 1) * length
    < visit.care.units * minutes
    < (part.price().units + 1) * length
  claim if part.time == visit.time { part.price() == visit.care }
}

spec fn all_end_by(funded: [FundedTime], date: Date, minute: Minute) -> Bool {
  every part in funded { ends_by(part.date, part.time.end, date, minute) }
}

// The time that's funded so far, with each grant's running totals.
type Placement {
  grants: [Grant],
  first_week: Int,
  other_bills: OtherBills,
  funded: List<FundedTime> = [],
  minutes_by_day: Map<(Int, Date), Int> = Map(),
  minutes_by_week: Map<(Int, Int), Int> = Map(),
  allowances_left: List<List<Int>>,  // for each grant, the minutes left of each of its allowances
}
  claim every grant: Int, date: Date {
    (@minutes_by_day.get((grant, date)) else 0) == minutes_on(@funded, grant, date)
  }
  claim every grant: Int, week: Int {
    (@minutes_by_week.get((grant, week)) else 0) == minutes_in_week(@funded, grant, week)
  }
  claim @allowances_left.size == @grants.size and every index, grant in @grants {
    @allowances_left[index].size == grant.allowances.size
      and every at, allowance in grant.allowances {
        @allowances_left[index][at]
          == available(allowance, grant.scheme, @other_bills.entries)
            - minutes_during(@funded, index, allowance)
      }
  }
  claim nothing_funded_twice(@funded)
  claim nothing_funded_again(@funded, @other_bills.entries)
  claim within_limits(@funded, @grants, @other_bills.entries, @first_week)
  claim within_allowances(@funded, @grants, @other_bills.entries)

fn Placement.new(grants: [Grant], entries: [FundedElsewhere], first_week: Int) -> Placement {
  other_bills = OtherBills(entries)
  allowances_left = grants.map(grant => grant.allowances.map(allowance => {
    allowance.minutes
      - (allowance.minutes_used else 0)
      - elsewhere.used_during(entries, grant.scheme, allowance)
  }))

  Placement { grants, first_week, other_bills, allowances_left }
}

// Who pays for the time from some minute until `end`. With no grant, it's left unfunded.
data Stretch { grant: Size?, end: Minute }

// Returns the funded time, earliest first, for a bill that starts in `first_week`.
pub fn place(
  grants: [Grant],
  entries: [FundedElsewhere],
  visits: [Visit],
  first_week: Int,
) -> List<FundedTime> {
  proved require in_order(visits)
  claim nothing_funded_twice(result)
  claim nothing_funded_again(result, entries)
  claim within_limits(result, grants, entries, first_week)
  claim within_allowances(result, grants, entries)
  claim all_eligible(result, grants, visits)
  claim all_cost_their_share(result, visits)
  claim every part in result { follows_rates(part, grants) }
  claim result.sum(part => part.price()) <= visits.sum(visit => visit.care)

  var placement = Placement(grants, entries, first_week)
  for at, visit in visits {
    // All that's funded is over before the remaining visits start, so it can't be funded again.
    invariant every i in at..visits.size {
      all_end_by(placement.funded, visits[i].date, visits[i].time.start)
    }

    invariant placement.funded.sum(part => part.price()) <= visits[..at].sum(done => done.care)

    placement.fund_visit(visit)
  }

  placement.funded
}

fn Placement.fund_visit(edit self, visit: Visit) {
  proved require all_end_by(@funded, visit.date, visit.time.start)
  spec before = old @funded
  claim every part in @funded { before.has(part) or is_eligible(part, @grants, visit) }
  claim every part in @funded { before.has(part) or costs_its_share(part, visit) }
  claim every part in @funded { before.has(part) or follows_rates(part, @grants) }
  claim @funded.sum(part => part.price()) <= before.sum(part => part.price()) + visit.care

  if visit.care == 0 { return }

  var start = visit.time.start
  while start < visit.time.end {
    invariant visit.time.start <= start <= visit.time.end
    invariant all_end_by(@funded, visit.date, start)
    invariant @funded.sum(part => part.price())
      <= before.sum(part => part.price()) + price_until(visit, start)

    stretch = @next_stretch(visit, start)
    if stretch.grant is some(index) {
      @add(funded_time(index, @grants[index], visit, Span { start, end: stretch.end }))
    }

    start = stretch.end
  }
}

// The grant can fund this many more minutes on a date, and keep its limits and its allowances.
spec fn Placement.has_room(self, index: Int, date: Date, minutes: Int) -> Bool {
  grant = @grants.get(index) else return false
  entries = @other_bills.entries
  minutes <= room(@funded, index, grant, entries, @first_week, date)
    and every allowance in grant.allowances {
      if allowance.first <= date <= allowance.last {
        minutes_during(@funded, index, allowance) + minutes
          <= available(allowance, grant.scheme, entries)
      }
    }
}

// What's left of a grant's daily and weekly limits on a date.
spec fn room(
  funded: [FundedTime],
  index: Int,
  grant: Grant,
  entries: [FundedElsewhere],
  first_week: Int,
  date: Date,
) -> Int {
  week = week_of(date)
  today = minutes_on(funded, index, date) + elsewhere.spec_used_on(entries, grant.scheme, date)
  this_week = minutes_in_week(funded, index, week)
    + elsewhere.spec_used_in_week(entries, grant.scheme, week)
    + spec_used_before(grant, first_week, week)
  min(grant.daily_minutes - today, grant.weekly_minutes - this_week)
}

proof fn fits_the_limits(
  funded: [FundedTime],
  part: FundedTime,
  grants: [Grant],
  entries: [FundedElsewhere],
  first_week: Int,
) {
  require within_limits(funded, grants, entries, first_week), part.grant < grants.size
  require part.time.end - part.time.start
    <= room(funded, part.grant, grants[part.grant], entries, first_week, part.date)
  claim within_limits(funded + [part], grants, entries, first_week)
}

fn Placement.next_stretch(self, visit: Visit, start: Minute) -> Stretch {
  require visit.time.has(start)
  claim start < result.end <= visit.time.end
  claim if result.grant is some(index) {
    index < @grants.size
      and spec_covers_day(@grants[index], visit.date, visit.age_months)
      and @grants[index].time.start <= start
      and result.end <= @grants[index].time.end
      and @has_room(index, visit.date, result.end - start)
      and is_clear(@other_bills.entries, visit.date, start, result.end)
  }

  var end = visit.time.end
  if @other_bills.next_time(visit.date, start) is some(taken) {
    if taken.has(start) { return Stretch { grant: none, end: min(end, taken.end) } }
    end = min(end, taken.start)
  }

  for index, grant in @grants {
    invariant start < end <= visit.time.end
    invariant is_clear(@other_bills.entries, visit.date, start, end)

    left = @minutes_left(index, visit.date)
    if left <= 0 or not grant.covers_day(visit.date, visit.age_months) { continue }
    if grant.time.has(start) {
      return Stretch { grant: index, end: start + min(left, min(end, grant.time.end) - start) }
    }

    // This grant comes before any that can pay now, so it takes over when its time starts.
    if grant.time.start > start { end = min(end, grant.time.start) }
  }

  Stretch { grant: none, end }
}

fn Placement.minutes_left(self, index: Int, date: Date) -> Int {
  claim every minutes: Int { @has_room(index, date, minutes) == (minutes <= result) }

  grant = @grants[index]
  today = @other_bills.used_on(grant.scheme, date) + (@minutes_by_day.get((index, date)) else 0)
  week = week_of(date)
  this_week = grant.used_before(@first_week, week)
    + @other_bills.used_in_week(grant.scheme, week)
    + (@minutes_by_week.get((index, week)) else 0)
  var left = min(grant.daily_minutes - today, grant.weekly_minutes - this_week)
  spec within_week = left
  for at, allowance in grant.allowances {
    invariant left <= within_week and every i in 0..at {
      if grant.allowances[i].has(date) { left <= @allowances_left[index][i] }
    }

    invariant left == within_week or any i in 0..at {
      grant.allowances[i].has(date) and left == @allowances_left[index][i]
    }

    if allowance.has(date) { left = min(left, @allowances_left[index][at]) }
  }

  left
}

fn Placement.add(edit self, take funded: FundedTime) {
  proved require all_end_by(@funded, funded.date, funded.time.start)
  proved require is_clear(@other_bills.entries, funded.date, funded.time.start, funded.time.end)
  proved require @has_room(funded.grant, funded.date, funded.time.minutes())
  claim @funded == old @funded + [old funded] and @grants == old @grants
  claim @other_bills.entries == old @other_bills.entries and @first_week == old @first_week

  proof fits_the_limits(@funded, funded, @grants, @other_bills.entries, @first_week)
  @minutes_by_day.get_or_insert((funded.grant, funded.date), 0) += funded.time.minutes()
  @minutes_by_week.get_or_insert((funded.grant, week_of(funded.date)), 0) += funded.time.minutes()
  use_allowances(edit @allowances_left[funded.grant], @grants[funded.grant].allowances, funded)
  @funded.push(funded)
}

// Takes funded time from what's left of each allowance that holds its date.
fn use_allowances(edit left: [Int], allowances: [Allowance], funded: FundedTime) {
  require left.size == allowances.size
  claim every at, allowance in allowances {
    left[at]
      == (old left)[at] - (if allowance.has(funded.date) { funded.time.minutes() } else { 0 })
  }

  for at, allowance in allowances {
    if allowance.has(funded.date) { left[at] -= funded.time.minutes() }
  }
}

fn funded_time(index: Size, grant: Grant, visit: Visit, time: Span) -> FundedTime {
  // Rounding both ends, and not the length, makes the parts of a visit add up to its price.
  price = price_until(visit, time.end) - price_until(visit, time.start)
  split = split_price(price, time.minutes(), grant)
  FundedTime {
    grant: index,
    scheme: grant.scheme,
    funder: grant.funder,
    date: visit.date,
    time,
    hourly_rate: grant.hourly_rate,
    amount: split.amount,
    top_up: split.top_up,
    waived: split.waived,
  }
}

// The price of a visit's care from its start until this minute.
fn price_until(visit: Visit, minute: Minute) -> Amount {
  share(visit.care, minute - visit.time.start, visit.time.minutes())
}
