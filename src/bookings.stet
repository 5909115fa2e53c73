// A child's place in one of the center's sessions.
import time { Date }

pub data Booking { date: Date, session: Text }
