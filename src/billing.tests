import ./center { AgePrice, Session }
import ./family { Booking, Child }
import ./grants { Grant }
import ./money { Percent }
import ./samples {
  ada, allowance, ben, booked, date, entry, family_of, grant, january, oak_street, span,
}

pub fn claimed(statement: Statement) -> List<Text> {
  statement.claims.map((funder, owed) => "{funder} {owed.amount}")
}

test "with no help, the parents owe the full price" {
  statement =
    bill(oak_street(), family_of([ada(booked("day", [4, 5])), ben(booked("morning", [4]))]))
  expect statement.accounts.map(account => "{account.due.care} {account.due.meals}")
    == ["120.00 16.00", "45.00 5.00"]
  expect statement.total == 186 and statement.parents_owe == 186
}

test "a family with no bookings owes nothing" {
  expect bill(oak_street(), family_of([])).total == 0
  expect bill(oak_street(), family_of([ada([])])).total == 0
}

test "a child who's listed twice is refused" {
  expect bill(oak_street(), family_of([ada([]), ada([])])) fails :repeated_child("Ada")
}

test "a child who's listed again in another spelling is refused" {
  zoe = Child { ..ada(booked("day", [4])), name: "Zo\u{eb}", funded_hours: [grant("A", 6, 15)] }
  again = Child { ..zoe, name: "Zoe\u{308}" }
  expect bill(oak_street(), family_of([zoe, again])) fails :repeated_child("Zoe\u{308}")
}

test "funded hours pay for care, and never for meals" {
  child = Child { ..ada(booked("day", [4, 5])), funded_hours: [grant("A", 10, 30)] }
  statement = bill(oak_street(), family_of([child]))
  expect statement.total == 136 and statement.parents_owe == 16
}

test "a funder gets one claim, for all of its schemes and children" {
  state = Grant { ..grant("C", 1, 15), funder: "State" }
  statement = bill(
    oak_street(),
    family_of([
      Child {
        ..ada(booked("day", [4])),
        funded_hours: [grant("A", 3, 15), grant("B", 2, 15), state],
      },
      Child { ..ben(booked("day", [4])), funded_hours: [grant("A", 3, 15)] },
    ]),
  )
  expect claimed(statement) == ["Council 54.00", "State 6.00"]
  expect statement.claims["Council"].lines.map(line => "{line.child} {line.paid.care}")
    == ["Ada 18.00", "Ada 12.00", "Ben 24.00"]
}

test "discounts come before subsidies, and subsidies before employers" {
  center = Center { ..oak_street(), sibling_discounts: [10] }
  statement = bill(center, Family {
    ..family_of([ada(booked("day", [4])), ben(booked("day", [4]))]),
    employer_contributions: [Contribution { funder: "Acme", up_to: 20 }],
    subsidies: [Contribution { funder: "State", percent: 50 }],
  })

  expect claimed(statement) == ["State 67.00", "Acme 20.00"]
  expect statement.total == 150 and statement.parents_owe == 63
}

test "more help than the bill leaves only the meals that nobody covers" {
  generous = Contribution { funder: "State", up_to: 1000 }
  statement = bill(oak_street(), Family {
    ..family_of([ada(booked("day", [4])), ben(booked("day", [4]))]),
    subsidies: [generous, Contribution { ..generous, funder: "Charity" }],
    employer_contributions: [
      Contribution { ..generous, funder: "Acme", covers: :care_and_meals, child: "Ben" },
    ],
  })

  expect claimed(statement) == ["State 140.00", "Acme 8.00"]
  expect statement.parents_owe == 8
}

test "terms that are listed twice, as for two parents with one employer, pay once for each" {
  half = Contribution { funder: "Acme", percent: 50, up_to: 25 }
  statement = bill(oak_street(), Family {
    ..family_of([ada(booked("day", [4]))]),
    employer_contributions: [half, half],
  })

  expect statement.claims["Acme"].lines.map(line => "{line.paid.care}") == ["25.00", "17.50"]
}

test "a subsidy that's listed twice is refused, however it's written" {
  state = Contribution { funder: "State", up_to: 20 }
  again = each(
    state,
    Contribution { ..state, funder: " STATE\u{200b}" },
    Contribution { ..state, percent: 100 },
  )
  subsidies = [state, Contribution { ..state, funder: "Charity" }, again]
  expect bill(oak_street(), Family { ..family_of([]), subsidies }) fails :repeated_subsidy(_)
}

test "a subsidy is listed twice if any child would get both listings" {
  family = family_of([ada([]), ben([])])
  state = Contribution { funder: "State", up_to: 20 }
  for_ada = Contribution { ..state, child: "Ada" }
  for_ben = Contribution { ..state, child: "Ben" }
  expect bill(oak_street(), Family { ..family, subsidies: [for_ada, for_ben] }).total == 0

  again = Contribution { ..each(state, for_ada, for_ben), funder: "STATE" }
  subsidies = [for_ada, for_ben, again]
  expect bill(oak_street(), Family { ..family, subsidies }) fails :repeated_subsidy("STATE")
}

test "subsidies whose terms differ in any one way both pay" {
  state = Contribution { funder: "State", percent: 50, up_to: 20 }
  other = each(
    Contribution { ..state, funder: "Stäte" },
    Contribution { ..state, covers: :care_and_meals },
    Contribution { ..state, percent: 50.01 },
    Contribution { ..state, percent: none },
    Contribution { ..state, up_to: 20.01 },
    Contribution { ..state, up_to: none },
  )
  family = Family { ..family_of([ada(booked("day", [4]))]), subsidies: [state, other] }
  expect bill(oak_street(), family).parents_owe == 28
}

test "a subsidy and an employer's contribution on the same terms both pay" {
  terms = Contribution { funder: "State", up_to: 20 }
  statement = bill(oak_street(), Family {
    ..family_of([ada(booked("day", [4]))]),
    subsidies: [terms],
    employer_contributions: [terms],
  })

  expect claimed(statement) == ["State 40.00"]
}

test "a contribution for a child who isn't in the family is refused" {
  stray = Contribution { funder: "Acme", up_to: 20, child: "Ben" }
  expect bill(oak_street(), Family {
    ..family_of([ada([])]),
    subsidies: [stray],
  }) fails :unknown_child("Acme", "Ben")

  expect bill(oak_street(), Family {
    ..family_of([ada([])]),
    employer_contributions: [stray],
  }) fails :unknown_child("Acme", "Ben")
}

test "a scheme that's listed twice for one child is refused" {
  child = Child { ..ada([]), funded_hours: [grant("A", 6, 15), grant("A", 6, 15)] }
  expect bill(oak_street(), family_of([child])) fails :repeated_scheme("Ada", "A")
}

test "a scheme that's listed again in another spelling is refused" {
  funded_hours = [grant("Preschool", 6, 15), grant("Preschool ", 6, 15)]
  child = Child { ..ada(booked("day", [4])), funded_hours }
  expect bill(oak_street(), family_of([child])) fails :repeated_scheme("Ada", "Preschool ")
}

fn center_charging(price: Amount) -> Center {
  day = Session { time: span("08:00-18:00"), prices: [AgePrice { from_months: 0, price }] }
  Center { name: "Gold Street", sessions: Map.of_pairs([("day", day)]) }
}

test "a bill that's too large to add up is refused" {
  largest = Money.units(Int.max_value())
  center = center_charging(largest)
  expect bill(center, family_of([ada(booked("day", [4]))])).total == largest
  expect bill(center, family_of([
    ada(booked("day", [4])),
    ben(booked("day", [4])),
  ])) fails :too_large
}

test "the largest bill can be shared out without overflow" {
  center = Center {
    ..center_charging(Money.units(Int.max_value() / 2)),
    sibling_discounts: [99.99],
  }

  statement = bill(center, Family {
    ..family_of([
      Child { ..ada(booked("day", [4])), funded_hours: [grant("A", 1, 1)] },
      ben(booked("day", [4])),
    ]),
    subsidies: [Contribution { funder: "State", percent: 99.99, covers: :care_and_meals }],
    employer_contributions: [Contribution { funder: "Acme", up_to: Money.units(Int.max_value()) }],
  })

  expect statement.parents_owe == 0
  expect statement.claims.values().sum(owed => owed.amount) == statement.total
}

test "the first and last dates can be billed" {
  day = date(each("0000-01-01", "9999-12-31"))
  child = Child {
    name: "Ada",
    born: day,
    bookings: [Booking { date: day, session: "day" }],
    funded_hours: [grant("A", 6, 15)],
  }

  family = Family { ..family_of([child]), period: Period { first: day, last: day } }
  statement = bill(center_charging(100), family)
  expect statement.parents_owe == 40 and statement.carryover[0].minutes_used == 360
}
