// Prices a child's bookings.
import time { Date }
import ./bookings { Booking }
import ./calendar { Period, Span, ends_by }
import ./center { Center }
import ./family { Child }
import ./money { Amount, Money }
import ./refusal { BookingFault, Refusal }

// A booking with its time and its prices.
pub data Visit {
  date: Date,
  session: Text,
  time: Span,
  age_months: Int,
  care: Amount,
  meals: Amount,
}

// Each visit is over by the time that any later one in the list starts.
pub spec fn in_order(visits: [Visit]) -> Bool {
  every j, later in visits {
    every i in 0..j {
      ends_by(visits[i].date, visits[i].time.end, later.date, later.time.start)
    }
  }
}

// The child booked the visit, and it has the center's time and prices for their age on that day.
pub spec fn is_as_booked(visit: Visit, center: Center, child: Child) -> Bool {
  session = center.sessions.get(visit.session) else return false
  child.bookings.any(booking => booking.date == visit.date and booking.session == visit.session)
    and visit.age_months == child.born.months_until(visit.date)
    and visit.time == session.time
    and session.price_at(visit.age_months) == visit.care
    and visit.meals == session.meals
}

// Each booking has one visit, inside the period, and no two visits overlap.
pub spec fn match_bookings(visits: [Visit], center: Center, child: Child, period: Period) -> Bool {
  visits.size == child.bookings.size
    and in_order(visits)
    and (every booking in child.bookings {
      any visit in visits {
        visit.date == booking.date and visit.session == booking.session
      }
    })
    and every visit in visits {
      is_as_booked(visit, center, child) and period.first <= visit.date <= period.last
    }
}

// Each booking is in the period and has a price, and no two of them overlap.
pub spec fn can_be_priced(center: Center, child: Child, period: Period) -> Bool {
  every j, booking in child.bookings {
    period.first <= booking.date <= period.last
      and has_price(center, child.born, booking)
      and every i in 0..j { not overlap(center, child.bookings[i], booking) }
  }
}

spec fn has_price(center: Center, born: Date, booking: Booking) -> Bool {
  session = center.sessions.get(booking.session) else return false
  born <= booking.date
    and any band in session.prices { band.from_months <= born.months_until(booking.date) }
}

spec fn overlap(center: Center, a: Booking, b: Booking) -> Bool {
  first = center.sessions.get(a.session) else return false
  second = center.sessions.get(b.session) else return false
  a.date == b.date and first.time.start < second.time.end and second.time.start < first.time.end
}

pub spec fn price_of(visits: [Visit]) -> Money { visits.sum(visit => visit.care + visit.meals) }

pub spec fn booked_price(center: Center, child: Child) -> Money {
  child.bookings.sum(booking => booking_price(center, child.born, booking))
}

// The price of a booking's care and meals, or 0 if it has none.
spec fn booking_price(center: Center, born: Date, booking: Booking) -> Money {
  session = center.sessions.get(booking.session) else return 0
  care = session.price_at(born.months_until(booking.date)) else return 0
  care + session.meals
}

// Returns a visit for each booking, earliest first.
pub fn price_bookings(center: Center, child: Child, period: Period) -> List<Visit> {
  claim if succeeds { match_bookings(result, center, child, period) }
  claim succeeds == can_be_priced(center, child, period)
  claim if succeeds { price_of(result) == booked_price(center, child) }

  var visits = child.bookings.map(booking => {
    price_booking(center, child.born, period, booking) catch fault {
      fail Refusal.bad_booking(child.name, booking, fault)
    }
  })

  spec unsorted = visits
  prove can_be_priced(center, child, period) == are_apart(visits)
  prove every i, visit in visits {
    visit.care + visit.meals == booking_price(center, child.born, child.bookings[i])
  }

  visits.sort_by(visit => (visit.date, visit.time.start))
  proof apart_in_any_order(unsorted, visits)

  for i in 1..visits.size {
    invariant in_order(visits.first_items(i))

    previous = visits[i - 1]
    next = visits[i]
    if not ends_by(previous.date, previous.time.end, next.date, next.time.start) {
      booking = Booking { date: next.date, session: next.session }
      fail Refusal.bad_booking(child.name, booking, :overlap)
    }
  }

  visits
}

fn price_booking(center: Center, born: Date, period: Period, booking: Booking) -> Visit {
  if not period.has(booking.date) { fail BookingFault.outside_period }
  if booking.date < born { fail BookingFault.before_birth }
  session = center.sessions.get(booking.session) else fail BookingFault.unknown_session
  age_months = born.months_until(booking.date)
  care = session.price_at(age_months) else fail BookingFault.too_young

  Visit {
    date: booking.date,
    session: booking.session,
    time: session.time,
    age_months,
    care,
    meals: session.meals,
  }
}

spec fn are_apart(visits: [Visit]) -> Bool {
  every i, a in visits {
    every j, b in visits {
      i == j or a.date != b.date or a.time.end <= b.time.start or b.time.end <= a.time.start
    }
  }
}

proof fn apart_in_any_order(visits: [Visit], reordered: [Visit]) {
  require is_permutation(visits, reordered)
  claim are_apart(reordered) == are_apart(visits)
}
