// Sample values that the tests share.
import time { Date }
import ./allowances { Allowance }
import ./bookings { Booking }
import ./calendar { Period, Span }
import ./center { AgePrice, Center, Session }
import ./elsewhere { FundedElsewhere }
import ./family { Child, Family }
import ./grants { Grant }
import ./money { Amount }

// A day of January 2027, whose Mondays are the 4th, 11th, 18th and 25th.
pub fn january(day: Int) -> Date { Date.of(2027, 1, day) else panic("January has that day") }

pub fn date(text: Str) -> Date { Date.read(text) else panic("that's a date") }

pub fn span(text: Str) -> Span { Span.read(text) else panic("that's a span") }

pub fn all_january() -> Period { Period { first: january(1), last: january(31) } }

// For a child of two or more, care costs 6.00 an hour in a full day and 7.00 in a half day.
pub fn oak_street() -> Center {
  Center {
    name: "Oak Street",
    sessions: Map.of_pairs([
      ("day", session("08:00-18:00", 80, 60, 8)),
      ("morning", session("08:00-13:00", 45, 35, 5)),
      ("afternoon", session("13:00-18:00", 45, 35, 0)),
    ]),
  }
}

fn session(time: Str, under_two: Amount, from_two: Amount, meals: Amount) -> Session {
  Session {
    time: span(time),
    prices: [
      AgePrice { from_months: 24, price: from_two },
      AgePrice { from_months: 3, price: under_two },
    ],
    meals,
  }
}

// Books one session on each of these days of January.
pub fn booked(session: Str, days: [Int]) -> List<Booking> {
  days.map(day => Booking { date: january(day), session })
}

// Ada is three.
pub fn ada(take bookings: List<Booking>) -> Child {
  Child { name: "Ada", born: date("2023-06-15"), bookings }
}

// Ben is one.
pub fn ben(take bookings: List<Booking>) -> Child {
  Child { name: "Ben", born: date("2025-09-02"), bookings }
}

pub fn family_of(take children: List<Child>) -> Family {
  Family { name: "Okafor", period: all_january(), children }
}

// Covers any time, and is paid for by the council.
pub fn grant(scheme: Str, daily_hours: u8, weekly_hours: u8) -> Grant {
  Grant {
    scheme,
    funder: "Council",
    daily_minutes: 60 * Int(daily_hours),
    weekly_minutes: 60 * Int(weekly_hours),
    minutes_used: 0,
  }
}

// Runs from one day of January to another.
pub fn allowance(first: Int, last: Int, minutes: Size, minutes_used: Size? = none) -> Allowance {
  Allowance { first: january(first), last: january(last), minutes, minutes_used }
}

// Time that another bill funded, on a day of January.
pub fn entry(scheme: Str, day: Int, time: Str) -> FundedElsewhere {
  FundedElsewhere { scheme, date: january(day), time: span(time) }
}
