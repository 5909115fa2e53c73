// Prices a child's bookings.
import time { Date }
import ./calendar { Period, Span, ends_by }
import ./center { Center }
import ./family { Booking, Child }
import ./money { Amount }
import ./refusal { BookingFault, Refusal }

// A booking with its time and its prices.
pub data Visit {
  date: Date,
  session: Text,
  time: Span,
  age_months: Int,
  care: Amount,
  meals: Amount,
}

// Each visit is over by the time that any later one in the list starts.
pub spec fn in_order(visits: [Visit]) -> Bool {
  every j, later in visits {
    every i in 0..j {
      ends_by(visits[i].date, visits[i].time.end, later.date, later.time.start)
    }
  }
}

// The child booked the visit, and it has the center's time and prices for their age on that day.
pub spec fn is_as_booked(visit: Visit, center: Center, child: Child) -> Bool {
  session = center.sessions.get(visit.session) else return false
  child.bookings.any(booking => booking.date == visit.date and booking.session == visit.session)
    and visit.age_months == child.born.months_until(visit.date)
    and visit.time == session.time
    and session.price_at(visit.age_months) == visit.care
    and visit.meals == session.meals
}

// Each booking has one visit, inside the period, and no two visits overlap.
pub spec fn match_bookings(visits: [Visit], center: Center, child: Child, period: Period) -> Bool {
  visits.size == child.bookings.size and in_order(visits) and every visit in visits {
    is_as_booked(visit, center, child) and period.first <= visit.date <= period.last
  }
}

// Returns a visit for each booking, earliest first.
pub fn price_bookings(center: Center, child: Child, period: Period) -> List<Visit> {
  claim if succeeds { match_bookings(result, center, child, period) }

  var visits = child.bookings.map(booking => {
    price_booking(center, child.born, period, booking) catch fault {
      fail Refusal.bad_booking(child.name, booking, fault)
    }
  })

  visits.sort_by(visit => (visit.date, visit.time.start))

  for i in 1..visits.size {
    invariant in_order(visits.first_items(i))

    previous = visits[i - 1]
    next = visits[i]
    if not ends_by(previous.date, previous.time.end, next.date, next.time.start) {
      booking = Booking { date: next.date, session: next.session }
      fail Refusal.bad_booking(child.name, booking, :overlap)
    }
  }

  visits
}

fn price_booking(center: Center, born: Date, period: Period, booking: Booking) -> Visit {
  if not period.has(booking.date) { fail BookingFault.outside_period }
  if booking.date < born { fail BookingFault.before_birth }
  session = center.sessions.get(booking.session) else fail BookingFault.unknown_session
  age_months = born.months_until(booking.date)
  care = session.price_at(age_months) else fail BookingFault.too_young

  Visit {
    date: booking.date,
    session: booking.session,
    time: session.time,
    age_months,
    care,
    meals: session.meals,
  }
}
