// Places funded hours on a child's visits. Each booked minute, earliest first, goes to the first
// grant in the list that covers it and has time left for that day and that week.
import time { Date }
import ./calendar { Minute, Span, week_of }
import ./grants { Grant }
import ./money { Amount, share }
import ./visits { Visit }

pub data FundedTime {
  grant: Size,  // its position among the child's grants
  scheme: Text,
  funder: Text,
  date: Date,
  time: Span,
  amount: Amount,
}

// The time that's funded so far, with each grant's running totals.
type Placement {
  funded: List<FundedTime> = [],
  minutes_by_day: Map<(Int, Date), Int> = Map(),
  minutes_by_week: Map<(Int, Int), Int> = Map(),
}

// Who pays for the time from some minute until `end`. With no grant, it's left unfunded.
data Stretch { grant: Size?, end: Minute }

// The visits have to be in time order. So is the result.
pub fn place(grants: [Grant], visits: [Visit]) -> List<FundedTime> {
  var placement = Placement {}
  for visit in visits { placement.fund_visit(grants, visit) }
  placement.funded
}

fn Placement.fund_visit(edit self, grants: [Grant], visit: Visit) {
  var start = visit.time.start
  while start < visit.time.end {
    stretch = @next_stretch(grants, visit, start)
    if stretch.grant is some(index) {
      @add(funded_time(index, grants[index], visit, Span { start, end: stretch.end }))
    }

    start = stretch.end
  }
}

fn Placement.next_stretch(self, grants: [Grant], visit: Visit, start: Minute) -> Stretch {
  var end = visit.time.end
  for index, grant in grants {
    left = @minutes_left(index, grant, visit.date)
    if left <= 0 or not grant.covers_day(visit.date, visit.age_months) { continue }
    if grant.time.has(start) {
      return Stretch { grant: index, end: start + min(left, min(end, grant.time.end) - start) }
    }

    // This grant comes before any that can pay now, so it takes over when its time starts.
    if grant.time.start > start { end = min(end, grant.time.start) }
  }

  Stretch { grant: none, end }
}

fn Placement.minutes_left(self, index: Int, grant: Grant, date: Date) -> Int {
  today = @minutes_by_day.get((index, date)) else 0
  this_week = @minutes_by_week.get((index, week_of(date))) else 0
  min(grant.daily_minutes - today, grant.weekly_minutes - this_week)
}

fn Placement.add(edit self, take funded: FundedTime) {
  @minutes_by_day.get_or_insert((funded.grant, funded.date), 0) += funded.time.minutes()
  @minutes_by_week.get_or_insert((funded.grant, week_of(funded.date)), 0) += funded.time.minutes()
  @funded.push(funded)
}

fn funded_time(index: Size, grant: Grant, visit: Visit, time: Span) -> FundedTime {
  // Rounding both ends, and not the length, makes the parts of a visit add up to its price.
  amount = price_until(visit, time.end) - price_until(visit, time.start)
  FundedTime {
    grant: index,
    scheme: grant.scheme,
    funder: grant.funder,
    date: visit.date,
    time,
    amount,
  }
}

// The price of a visit's care from its start until this minute.
fn price_until(visit: Visit, minute: Minute) -> Amount {
  share(visit.care, minute - visit.time.start, visit.time.minutes())
}
