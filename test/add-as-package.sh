#!/bin/sh
# Another project adds the library, and bills a family that it builds in code.
set -eu

library=$(cd "$(dirname "$0")/.." && pwd)
stet new caller tool empty
cd caller
stet add "$library" chain/daycare_fees

cat > src/main.stet <<'STET'
import time { Date }
import chain/daycare_fees {
  AgePrice, Allowance, Booking, Center, Child, Contribution, Family, FundedElsewhere, Grant, Period,
  Session, Span, bill,
}

fn main() {
  time = Span { start: 8 * 60, end: 18 * 60 }
  day = Session { time, prices: [AgePrice { from_months: 0, price: 60 }], meals: 8 }
  center = Center { name: "Oak Street", sessions: Map.of_pairs([("day", day)]) }

  monday = Date { year: 2027, month: 1, day: 4 }
  ada = Child {
    name: "Ada",
    born: Date { year: 2023, month: 6, day: 15 },
    bookings: [Booking { date: monday, session: "day" }],
    funded_hours: [
      Grant { scheme: "Preschool", funder: "Council", daily_minutes: 360, weekly_minutes: 900 },
    ],
  }

  family = Family {
    name: "Okafor",
    period: Period { first: monday, last: monday },
    children: [ada],
    subsidies: [Contribution { funder: "State", percent: 50 }],
  }

  statement = bill(center, family)
  Console.print("The parents owe {statement.parents_owe}")
  for funder, owed in statement.claims { Console.print("{funder} owes {owed.amount}") }
  _ = bill(center, Family { ..family, children: [ada, ada] }) catch refusal {
    Console.print("{refusal}")
  }

  entry = FundedElsewhere { scheme: "Preschool", date: monday, time: Span { start: 0, end: 60 } }
  told = bill(center, Family { ..family, children: [Child { ..ada, funded_elsewhere: [entry] }] })
  Console.print("After {told.accounts[0].funded_elsewhere[0].minutes} minutes, {told.parents_owe}")

  year = Allowance { first: monday, last: Date { year: 2027, month: 8, day: 31 }, minutes: 120 }
  grant = Grant { ..ada.funded_hours[0], hourly_rate: 5, allowances: [year] }
  rated = bill(center, Family { ..family, children: [Child { ..ada, funded_hours: [grant] }] })
  used = rated.allowance_carryover[0].minutes_used
  Console.print("For {used} minutes, {rated.accounts[0].waived()} is waived")
}
STET

stet run src/main.stet > printed
diff - printed <<'EXPECTED'
The parents owe 20.00
Council owes 36.00
State owes 12.00
two children are named Ada
After 60 minutes, 23.00
For 120 minutes, 2.00 is waived
EXPECTED
