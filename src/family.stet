// What a family has booked for the period of one bill.
import json { Json }
import time { Date }
import ./calendar { Period }

pub type Name = Text where not it.is_blank(), "can't be blank"

pub data Family is Json { name: Name, period: Period, children: List<Child> }

pub data Child { name: Name, born: Date, bookings: List<Booking> = [] }

pub data Booking { date: Date, session: Text }
