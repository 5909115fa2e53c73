// Examples of whole bills. Those about one subject, such as allowances, are beside its module.
import ./bookings { Booking }
import ./calendar { Period }
import ./center { AgePrice, Session }
import ./demo { amounts, demo_center, demo_family }
import ./family { Child }
import ./grants { Grant }
import ./money { Amount, Percent }
import ./samples {
  ada, allowance, ben, booked, date, entry, family_of, grant, january, oak_street, span,
}

pub fn claimed(statement: Statement) -> List<Text> {
  statement.claims.map((funder, owed) => "{funder} {owed.amount}")
}

fn center_charging(price: Amount) -> Center {
  day = Session { time: span("08:00-18:00"), prices: [AgePrice { from_months: 0, price }] }
  Center { name: "Gold Street", sessions: Map.of_pairs([("day", day)]) }
}

test "with no help, the parents owe the full price" {
  statement =
    bill(oak_street(), family_of([ada(booked("day", [4, 5])), ben(booked("morning", [4]))]))
  expect statement.accounts.map(account => "{account.due.care} {account.due.meals}")
    == ["120.00 16.00", "45.00 5.00"]
  expect statement.total == 186 and statement.parents_owe == 186
}

test "a family with no bookings owes nothing" {
  expect bill(oak_street(), family_of([])).total == 0
  expect bill(oak_street(), family_of([ada([])])).total == 0
}

test "funded hours pay for care, and never for meals" {
  child = Child { ..ada(booked("day", [4, 5])), funded_hours: [grant("A", 10, 30)] }
  statement = bill(oak_street(), family_of([child]))
  expect statement.total == 136 and statement.parents_owe == 16
}

test "a funder gets one claim, for all of its schemes and children" {
  state = Grant { ..grant("C", 1, 15), funder: "State" }
  statement = bill(
    oak_street(),
    family_of([
      Child {
        ..ada(booked("day", [4])),
        funded_hours: [grant("A", 3, 15), grant("B", 2, 15), state],
      },
      Child { ..ben(booked("day", [4])), funded_hours: [grant("A", 3, 15)] },
    ]),
  )
  expect claimed(statement) == ["Council 54.00", "State 6.00"]
  expect statement.claims["Council"].lines.map(line => "{line.child} {line.paid.care}")
    == ["Ada 18.00", "Ada 12.00", "Ben 24.00"]
}

test "a funder's claim has its hours and its subsidy, but another spelling is another funder" {
  var family = demo_family()
  family.subsidies[0].funder = "City Council"
  family.employer_contributions[0].funder = "city council"
  statement = bill(demo_center(), family)
  expect amounts(statement)
    == ["bill 350.25", "City Council 183.00", "city council 50.00", "parents 117.25"]
  expect statement.claims["City Council"].lines.map(line => line.paid.total())
    == [39, 39, 19.50, 35.10, 50.40]
}

test "a bill that's too large to add up is refused" {
  largest = Money.units(Int.max_value())
  center = center_charging(largest)
  expect bill(center, family_of([ada(booked("day", [4]))])).total == largest
  expect bill(center, family_of([
    ada(booked("day", [4])),
    ben(booked("day", [4])),
  ])) fails :too_large
}

test "the largest bill can be shared out without overflow" {
  center = Center {
    ..center_charging(Money.units(Int.max_value() / 2)),
    sibling_discounts: [99.99],
  }

  statement = bill(center, Family {
    ..family_of([
      Child { ..ada(booked("day", [4])), funded_hours: [grant("A", 1, 1)] },
      ben(booked("day", [4])),
    ]),
    subsidies: [Contribution { funder: "State", percent: 99.99, covers: :care_and_meals }],
    employer_contributions: [Contribution { funder: "Acme", up_to: Money.units(Int.max_value()) }],
  })

  expect statement.parents_owe == 0
  expect statement.claims.values().sum(owed => owed.amount) == statement.total
}

test "the first and last dates can be billed" {
  day = date(each("0000-01-01", "9999-12-31"))
  child = Child {
    name: "Ada",
    born: day,
    bookings: [Booking { date: day, session: "day" }],
    funded_hours: [grant("A", 6, 15)],
  }

  family = Family { ..family_of([child]), period: Period { first: day, last: day } }
  statement = bill(center_charging(100), family)
  expect statement.parents_owe == 40 and statement.carryover[0].minutes_used == 360
}
