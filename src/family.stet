// What a family has booked for the period of one bill.
import json { Json }
import time { Date }
import ./calendar { Period }
import ./refusal { Refusal }

pub type Name = Text where not it.is_blank(), "can't be blank"

pub data Family is Json { name: Name, period: Period, children: List<Child> }

pub data Child { name: Name, born: Date, bookings: List<Booking> = [] }

pub data Booking { date: Date, session: Text }

// Refuses a family whose parts don't fit together.
pub fn Family.check(self) {
  var names = Set<Text>()
  for child in @children {
    if names.has(child.name) { fail Refusal.repeated_child(child.name) }
    names.add(child.name)
  }
}
