// What a family has booked for the period of one bill.
import json { Json }
import time { Date }
import ./calendar { Period, weekday_of }
import ./contributions { Contribution }
import ./grants { Grant }
import ./refusal { Refusal }

pub type Name = Text where not it.is_blank(), "can't be blank"

pub data Family is Json {
  name: Name,
  period: Period,
  children: List<Child>,
  subsidies: List<Contribution> = [],               // in the order that they pay
  employer_contributions: List<Contribution> = [],  // these pay after the subsidies
}

pub data Child {
  name: Name,
  born: Date,
  bookings: List<Booking> = [],
  funded_hours: List<Grant> = [],  // in the order that they're used
}

pub data Booking { date: Date, session: Text }

// Refuses a family whose parts don't fit together.
pub fn Family.check(self) {
  if first_repeat(@children.map(child => child.name)) is some(name) {
    fail Refusal.repeated_child(name)
  }

  for child in @children {
    // A scheme that's listed twice would get twice its limits.
    if first_repeat(child.funded_hours.map(grant => grant.scheme)) is some(scheme) {
      fail Refusal.repeated_scheme(child.name, scheme)
    }

    for grant in child.funded_hours {
      if weekday_of(@period.first) == :monday {
        if (grant.minutes_used else 0) > 0 {
          fail Refusal.stale_minutes_used(child.name, grant.scheme)
        }
      } else if grant.minutes_used is none {
        fail Refusal.needs_minutes_used(child.name, grant.scheme)
      }
    }
  }

  for contribution in @subsidies + @employer_contributions {
    if contribution.child is some(name) and not @children.any(child => child.name == name) {
      fail Refusal.unknown_child(contribution.funder, name)
    }
  }
}

fn first_repeat(names: [Name]) -> Text? {
  var seen = Set<Text>()
  for name in names {
    if seen.has(name) { return name }
    seen.add(name)
  }

  none
}
