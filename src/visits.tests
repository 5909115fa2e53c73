import ./samples { ada, all_january, booked, date, january, oak_street }

fn priced(child: Child) -> List<Visit> { price_bookings(oak_street(), child, all_january()) }

test "bookings are priced and put in time order" {
  visits = priced(ada(booked("day", [5]) + booked("afternoon", [4]) + booked("morning", [4])))
  expect visits.map(visit => "{visit.date} {visit.time} {visit.care} {visit.meals}") == [
    "2027-01-04 08:00-13:00 35.00 5.00",
    "2027-01-04 13:00-18:00 35.00 0.00",
    "2027-01-05 08:00-18:00 60.00 8.00",
  ]
}

test "the price changes on the birthday" {
  visits = priced(Child { ..ada(booked("day", [4, 5])), born: date("2025-01-05") })
  expect visits.map(visit => "{visit.care}") == ["80.00", "60.00"]
}

test "a child who was born on February 29 changes price on March 1" {
  days = Period { first: date("2026-02-28"), last: date("2026-03-01") }
  bookings = [days.first, days.last].map(day => Booking { date: day, session: "day" })
  visits = price_bookings(oak_street(), Child { ..ada(bookings), born: date("2024-02-29") }, days)
  expect visits.map(visit => "{visit.care}") == ["80.00", "60.00"]
}

test "a booking that can't be priced is refused" {
  late = Booking { date: date("2027-02-01"), session: "day" }
  expect priced(ada([late])) fails :bad_booking("Ada", _, :outside_period)
  expect priced(ada(booked("night", [4]))) fails :bad_booking("Ada", _, :unknown_session)

  newborn = Child { ..ada(booked("day", [4])), born: january(4) }
  expect priced(newborn) fails :bad_booking("Ada", _, :too_young)
  expect priced(Child { ..newborn, born: january(5) }) fails :bad_booking("Ada", _, :before_birth)
}

test "a child can't be booked twice for the same time" {
  bookings = booked("day", [4, 5]) + booked(each("day", "morning", "afternoon"), [4])
  expect priced(ada(bookings)) fails :bad_booking("Ada", _, :overlap)
}
