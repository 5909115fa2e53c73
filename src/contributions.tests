// Examples of what subsidies and employers pay, and of the listings that are refused.
import server/scenarios
import ./billing { bill, claimed }
import ./center { Center }
import ./demo { ada_alone, amounts, demo_center, demo_family }
import ./family { Family }
import ./main { refused, replacing, run_with, with_demo }
import ./samples { ada, ben, booked, family_of, oak_street }

fn costs(care: Amount, meals: Amount) -> Costs { Costs { care, meals } }

test "a contribution is a percentage, a fixed amount, or a percentage with a cap" {
  expect Contribution { funder: "State", percent: 40 }.amount(200) == 80
  expect Contribution { funder: "State", up_to: 50 }.amount(200) == 50
  expect Contribution { funder: "State", up_to: 50 }.amount(30) == 30
  expect Contribution { funder: "State", percent: 40, up_to: 50 }.amount(200) == 50
}

test "a contribution only goes toward its own child, and the costs that it covers" {
  for_ada = Contribution { funder: "State", percent: 40, child: "Ada" }
  due = costs(100, 20)
  expect for_ada.eligible("Ben", due) == costs(0, 0)
  expect for_ada.eligible("Ada", due) == costs(100, 0)
  expect Contribution { ..for_ada, covers: :meals }.eligible("Ada", due) == costs(0, 20)
  expect Contribution { ..for_ada, covers: :care_and_meals }.eligible("Ada", due) == due
}

test "an amount is spread in proportion, to the cent" {
  expect spread(90, [costs(100, 20), costs(0, 0), costs(60, 0)])
    == [costs(50, 10), costs(0, 0), costs(30, 0)]
  expect spread(1, [costs(5, 0), costs(5, 0), costs(5, 0)])
    == [costs(0.34, 0), costs(0.33, 0), costs(0.33, 0)]
}

test "discounts come before subsidies, and subsidies before employers" {
  center = Center { ..oak_street(), sibling_discounts: [10] }
  statement = bill(center, Family {
    ..family_of([ada(booked("day", [4])), ben(booked("day", [4]))]),
    employer_contributions: [Contribution { funder: "Acme", up_to: 20 }],
    subsidies: [Contribution { funder: "State", percent: 50 }],
  })

  expect claimed(statement) == ["State 67.00", "Acme 20.00"]
  expect statement.total == 150 and statement.parents_owe == 63
}

test "more help than the bill leaves only the meals that nobody covers" {
  generous = Contribution { funder: "State", up_to: 1000 }
  statement = bill(oak_street(), Family {
    ..family_of([ada(booked("day", [4])), ben(booked("day", [4]))]),
    subsidies: [generous, Contribution { ..generous, funder: "Charity" }],
    employer_contributions: [
      Contribution { ..generous, funder: "Acme", covers: :care_and_meals, child: "Ben" },
    ],
  })

  expect claimed(statement) == ["State 140.00", "Acme 8.00"]
  expect statement.parents_owe == 8
}

test "terms that are listed twice, as for two parents with one employer, pay once for each" {
  half = Contribution { funder: "Acme", percent: 50, up_to: 25 }
  statement = bill(oak_street(), Family {
    ..family_of([ada(booked("day", [4]))]),
    employer_contributions: [half, half],
  })

  expect statement.claims["Acme"].lines.map(line => "{line.paid.care}") == ["25.00", "17.50"]
}

test "subsidies whose terms differ in any one way both pay" {
  state = Contribution { funder: "State", percent: 50, up_to: 20 }
  other = each(
    Contribution { ..state, funder: "Stäte" },
    Contribution { ..state, covers: :care_and_meals },
    Contribution { ..state, percent: 50.01 },
    Contribution { ..state, percent: none },
    Contribution { ..state, up_to: 20.01 },
    Contribution { ..state, up_to: none },
  )
  family = Family { ..family_of([ada(booked("day", [4]))]), subsidies: [state, other] }
  expect bill(oak_street(), family).parents_owe == 28
}

test "a subsidy and an employer's contribution on the same terms both pay" {
  terms = Contribution { funder: "State", up_to: 20 }
  statement = bill(oak_street(), Family {
    ..family_of([ada(booked("day", [4]))]),
    subsidies: [terms],
    employer_contributions: [terms],
  })

  expect claimed(statement) == ["State 40.00"]
}

test "a subsidy may be listed for each child, and an employer's contribution twice" {
  demo = demo_family()
  statement = bill(demo_center(), Family {
    ..demo,
    subsidies: demo.children.map(child => Contribution { ..demo.subsidies[0], child: child.name }),
    employer_contributions: demo.employer_contributions + demo.employer_contributions,
  })

  expect amounts(statement) == [
    "bill 350.25",
    "City Council 97.50",
    "State Childcare Fund 85.50",
    "Acme 89.10",
    "parents 78.15",
  ]
}

test "a subsidy for the family and again for a child is a repeat, unless its terms differ" {
  for_family = Contribution { funder: "State Childcare Fund", percent: 40, up_to: 40 }
  for_ada = Contribution { ..for_family, child: "Ada" }
  var family = ada_alone(booked("full day", [4, 5, 7]))
  family.subsidies = each([for_family, for_ada], [for_ada, for_family])
  expect bill(demo_center(), family) fails :repeated_subsidy("State Childcare Fund")

  family.subsidies = [for_family, Contribution { ..for_ada, up_to: 30 }]
  expect amounts(bill(demo_center(), family))
    == ["bill 220.50", "City Council 97.50", "State Childcare Fund 62.40", "parents 60.60"]
}

test "a subsidy that's listed twice is refused, however it's written" {
  state = Contribution { funder: "State", up_to: 20 }
  again = each(
    state,
    Contribution { ..state, funder: " STATE\u{200b}" },
    Contribution { ..state, percent: 100 },
  )
  subsidies = [state, Contribution { ..state, funder: "Charity" }, again]
  expect bill(oak_street(), Family { ..family_of([]), subsidies }) fails :repeated_subsidy(_)
}

test "a subsidy is listed twice if any child would get both listings" {
  family = family_of([ada([]), ben([])])
  state = Contribution { funder: "State", up_to: 20 }
  for_ada = Contribution { ..state, child: "Ada" }
  for_ben = Contribution { ..state, child: "Ben" }
  expect bill(oak_street(), Family { ..family, subsidies: [for_ada, for_ben] }).total == 0

  again = Contribution { ..each(state, for_ada, for_ben), funder: "STATE" }
  subsidies = [for_ada, for_ben, again]
  expect bill(oak_street(), Family { ..family, subsidies }) fails :repeated_subsidy("STATE")
}

test "a subsidy that's listed twice is named, and nothing is billed" with scenarios {
  with_demo(() => {
    again = `{"funder": "state childcare fund ", "percent": 40, "up_to": 100, "covers": "care"}`
    expect run_with(replacing(`"up_to": 100 }`, `"up_to": 100 }, ` + again))
      == refused(`the subsidy from "state childcare fund " is listed twice`)
  })
}

test "a contribution for a child who isn't in the family is refused" {
  stray = Contribution { funder: "Acme", up_to: 20, child: "Ben" }
  expect bill(oak_street(), Family {
    ..family_of([ada([])]),
    subsidies: [stray],
  }) fails :unknown_child("Acme", "Ben")

  expect bill(oak_street(), Family {
    ..family_of([ada([])]),
    employer_contributions: [stray],
  }) fails :unknown_child("Acme", "Ben")
}
