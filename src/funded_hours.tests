// Examples of where funded hours are placed. Allowances, entries and rates have their own files.
import server/scenarios
import ./billing { bill }
import ./bookings { Booking }
import ./calendar { Period }
import ./center { AgePrice, Session }
import ./demo { ada_alone, amounts, demo_center, funded }
import ./main { grant_fields, refused, run_with, with_demo }
import ./samples { ada, all_january, allowance, booked, entry, grant, january, oak_street, span }
import ./visits { price_bookings }

// Lists Ada's funded time, each by its scheme, day of January, time and amount.
pub fn placed(
  grants: [Grant],
  bookings: List<Booking>,
  entries: [FundedElsewhere] = [],
) -> List<Text> {
  place(
    grants,
    entries,
    price_bookings(oak_street(), ada(bookings), all_january()),
    all_january().first_week(),
  ).map(funded => "{funded.scheme} {funded.date.day} {funded.time} {funded.amount}")
}

test "hours stop at the daily and weekly limits, and start again on Monday" {
  expect placed([grant("A", 6, 15)], booked("day", [5, 6, 7, 10, 11])) == [
    "A 5 08:00-14:00 36.00",
    "A 6 08:00-14:00 36.00",
    "A 7 08:00-11:00 18.00",
    "A 11 08:00-14:00 36.00",
  ]
}

test "what an earlier bill used only counts in the first week" {
  expect placed([Grant { ..grant("A", 6, 15), minutes_used: 14 * 60 }], booked("day", [1, 2, 4]))
    == ["A 1 08:00-09:00 6.00", "A 4 08:00-14:00 36.00"]
  expect placed([Grant { ..grant("A", 6, 15), minutes_used: 16 * 60 }], booked("day", [1]))
    .is_empty()
}

test "two sessions on one day share the daily limit" {
  expect placed([grant("A", 6, 15)], booked("afternoon", [4]) + booked("morning", [4]))
    == ["A 4 08:00-13:00 35.00", "A 4 13:00-14:00 7.00"]
}

test "a second scheme takes the time that the first leaves" {
  school = Grant { ..grant("A", 6, 15), time: span("09:00-12:00") }
  expect placed([school, grant("B", 4, 15)], booked("day", [4]))
    == ["B 4 08:00-09:00 6.00", "A 4 09:00-12:00 18.00", "B 4 12:00-15:00 18.00"]
}

test "only the scheme's weekdays, terms and ages are funded" {
  base = grant("A", 1, 15)
  limited = each(
    Grant { ..base, weekdays: [:friday] },
    Grant { ..base, terms: [Period { first: january(15), last: january(15) }] },
    Grant { ..base, from_months: 43 },  // Ada is 43 months old from the 15th.
  )
  expect placed([limited], booked("day", [14, 15])) == ["A 15 08:00-09:00 6.00"]
  expect placed([Grant { ..base, under_months: 43 }], booked("day", [14, 15]))
    == ["A 14 08:00-09:00 6.00"]
}

test "a scheme with no time to give funds nothing" {
  base = grant("A", 6, 15)
  idle = each(
    Grant { ..base, daily_minutes: 0 },
    Grant { ..base, weekly_minutes: 0 },
    Grant { ..base, time: span("18:00-20:00") },
    Grant { ..base, terms: [] },
  )
  expect placed([idle], booked("day", [4])).is_empty()
}

test "a scheme with no time of day covers from midnight to midnight" {
  time = span("00:00-24:00")
  visit = Visit { date: january(4), session: "day", time, age_months: 0, care: 10, meals: 0 }
  expect place([grant("A", 24, 24)], [], [visit], week_of(visit.date)).map(part => part.time)
    == [time]
}

test "the parts of a fully funded visit add up to its price" {
  visit = Visit {
    date: january(4),
    session: "day",
    time: span("09:00-12:00"),
    age_months: 40,
    care: 10,
    meals: 0,
  }

  funded =
    place([grant("A", 1, 1), grant("B", 1, 1), grant("C", 1, 1)], [], [visit], week_of(visit.date))
  expect funded.map(part => "{part.amount}") == ["3.33", "3.34", "3.33"]
}

test "a visit whose care is free leaves the day's hours for one that costs even a cent" {
  time = span("08:00-13:00")
  free = Visit { date: january(4), session: "trial", time, age_months: 40, care: 0, meals: 5 }
  cheap = Visit { ..free, time: span("13:00-18:00"), care: 0.01 }
  funded = place([grant("A", 1, 15)], [], [free, cheap], week_of(free.date))
  expect funded.map(part => "{part.time} {part.amount}") == ["13:00-14:00 0.00"]
}

test "a free trial day uses no funded hours, and its meals are charged" {
  var center = demo_center()
  prices = [AgePrice { from_months: 0, price: 0 }]
  center.sessions["trial"] = Session { time: span("08:00-18:00"), prices, meals: 8.50 }
  statement = bill(center, ada_alone(booked("trial", [4]) + booked("full day", [5, 6, 7])))
  expect funded(statement) == ["5 09:00-15:00", "6 09:00-15:00", "7 09:00-12:00"]
  expect amounts(statement) == ["bill 229.00", "City Council 97.50", "parents 131.50"]
}

test "a child who changes schemes on a birthday gets both that week, but not on a Monday" {
  days = booked("day", [13, 14, 15, 18])  // Ada is 43 months old from Friday the 15th.
  younger = grant("A", 1, 1)
  older = grant("B", 1, 1)
  expect placed([Grant { ..younger, under_months: 43 }, Grant { ..older, from_months: 43 }], days)
    == ["A 13 08:00-09:00 6.00", "B 15 08:00-09:00 6.00", "B 18 08:00-09:00 6.00"]

  before = Period { first: january(1), last: january(17) }
  after = Period { first: january(18), last: january(31) }
  expect placed([Grant { ..younger, terms: [before] }, Grant { ..older, terms: [after] }], days)
    == ["A 13 08:00-09:00 6.00", "B 18 08:00-09:00 6.00"]
}

test "an empty terms or weekdays is named, and nothing is billed" with scenarios {
  with_demo(() => {
    field = each("terms", "weekdays")
    expect run_with(grant_fields("\"{field}\": []"))
      == refused("Ada's \"Preschool\" has an empty list of {field}: leave it out to mean always")
  })
}
