// Times of day, runs of dates and weeks. All are local to the center, and have no time zone.
import time { Date }

// Minutes since midnight.
pub type Minute = Int where 0 <= it <= 24 * 60

// A part of one day, written as "08:00-13:00". It includes its start and not its end.
pub data Span { start: Minute, end: Minute } where start < end

pub const all_day = Span { start: 0, end: 24 * 60 }

pub fn Span.minutes(self) -> Int { @end - @start }

pub fn Span.has(self, minute: Int) -> Bool { @start <= minute < @end }

pub Span is Shown, FromText {
  misfit = "must be a start and a later end, such as 08:00-13:00"

  fn text(self) -> Text { "{clock_text(@start)}-{clock_text(@end)}" }

  fn read(text: Str) -> Span? {
    (before, after) = text.cut('-')
    start = try read_clock(before)
    end = try read_clock(try after)
    if start < end { Span { start, end } } else { none }
  }
}

fn clock_text(minute: Minute) -> Text { "{(minute / 60).zero_pad(2)}:{(minute % 60).zero_pad(2)}" }

fn read_clock(text: Str) -> Minute? {
  (hour_digits, some(minute_digits)) = text.cut(':') else return none
  if hour_digits.size > 2 or minute_digits.size != 2 { return none }
  hours = try hour_digits.parse_digits(10)
  minutes = try minute_digits.parse_digits(10)
  if hours > 24 or minutes > 59 { return none }
  Minute.of(hours * 60 + minutes)
}

// A run of dates, which includes both ends.
pub data Period { first: Date, last: Date } where first <= last, "ends before it starts"

pub fn Period.has(self, date: Date) -> Bool { @first <= date <= @last }

pub fn Period.first_week(self) -> Int { week_of(@first) }

pub fn Period.touches_week_of(self, date: Date) -> Bool {
  week_of(@first) <= week_of(date) <= week_of(@last)
}

pub type Weekday = monday | tuesday | wednesday | thursday | friday | saturday | sunday

pub fn weekday_of(date: Date) -> Weekday { Weekday.all[date.weekday() - 1] }

// Numbers the weeks, which run from Monday to Sunday. Day 0, January 1, 1970, was a Thursday.
pub fn week_of(date: Date) -> Int {
  claim 7 * result == date.day_number() - date.weekday() + 4

  (date.day_number() + 3).floor_div(7)
}

// Says whether something that ends at one time is over by another.
pub fn ends_by(date: Date, end: Int, other_date: Date, other_minute: Int) -> Bool {
  claim result == ((date.day_number(), end) <= (other_date.day_number(), other_minute))

  date < other_date or (date == other_date and end <= other_minute)
}
