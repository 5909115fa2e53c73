fn costs(care: Amount, meals: Amount) -> Costs { Costs { care, meals } }

test "a contribution is a percentage, a fixed amount, or a percentage with a cap" {
  expect Contribution { funder: "State", percent: 40 }.amount(200) == 80
  expect Contribution { funder: "State", up_to: 50 }.amount(200) == 50
  expect Contribution { funder: "State", up_to: 50 }.amount(30) == 30
  expect Contribution { funder: "State", percent: 40, up_to: 50 }.amount(200) == 50
}

test "a contribution only goes toward its own child, and the costs that it covers" {
  for_ada = Contribution { funder: "State", percent: 40, child: "Ada" }
  due = costs(100, 20)
  expect for_ada.eligible("Ben", due) == costs(0, 0)
  expect for_ada.eligible("Ada", due) == costs(100, 0)
  expect Contribution { ..for_ada, covers: :meals }.eligible("Ada", due) == costs(0, 20)
  expect Contribution { ..for_ada, covers: :care_and_meals }.eligible("Ada", due) == due
}

test "an amount is spread in proportion, to the cent" {
  expect spread(90, [costs(100, 20), costs(0, 0), costs(60, 0)])
    == [costs(50, 10), costs(0, 0), costs(30, 0)]
  expect spread(1, [costs(5, 0), costs(5, 0), costs(5, 0)])
    == [costs(0.34, 0), costs(0.33, 0), costs(0.33, 0)]
}
