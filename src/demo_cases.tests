// Bills that the owner worked out by hand, at the demo's center.
import json
import ./billing { Statement, bill }
import ./center { AgePrice, Center, Session }
import ./contributions { Contribution }
import ./family { Booking, Child, Family }
import ./samples { booked, span }

const center_json: [u8] = embed "../demo/center.json"
const family_json: [u8] = embed "../demo/family.json"

fn demo_center() -> Center { json.decode<Center>(center_json) }

fn demo_family() -> Family { json.decode<Family>(family_json) }

// The demo's Ada, with her Preschool grant and no contributions, from January 4 to 10.
fn ada_alone(take bookings: List<Booking>) -> Family {
  demo = demo_family()
  Family {
    name: demo.name,
    period: demo.period,
    children: [Child { ..demo.children[0], bookings }],
  }
}

// Ada's funded time, each by its day of January.
fn funded(statement: Statement) -> List<Text> {
  statement.accounts[0].funded.map(part => "{part.date.day} {part.time}")
}

fn amounts(statement: Statement) -> List<Text> {
  claimed = statement.claims.map((funder, owed) => "{funder} {owed.amount}")
  ["bill {statement.total}"] + claimed + ["parents {statement.parents_owe}"]
}

test "a free trial day uses no funded hours, and its meals are charged" {
  var center = demo_center()
  prices = [AgePrice { from_months: 0, price: 0 }]
  center.sessions["trial"] = Session { time: span("08:00-18:00"), prices, meals: 8.50 }
  statement = bill(center, ada_alone(booked("trial", [4]) + booked("full day", [5, 6, 7])))
  expect funded(statement) == ["5 09:00-15:00", "6 09:00-15:00", "7 09:00-12:00"]
  expect amounts(statement) == ["bill 229.00", "City Council 97.50", "parents 131.50"]
}

test "a subsidy may be listed for each child, and an employer's contribution twice" {
  demo = demo_family()
  statement = bill(demo_center(), Family {
    ..demo,
    subsidies: demo.children.map(child => Contribution { ..demo.subsidies[0], child: child.name }),
    employer_contributions: demo.employer_contributions + demo.employer_contributions,
  })

  expect amounts(statement) == [
    "bill 350.25",
    "City Council 97.50",
    "State Childcare Fund 85.50",
    "Acme 89.10",
    "parents 78.15",
  ]
}
