// Bills that the owner worked out by hand, at the demo's center.
import json
import ./account { Discount }
import ./billing { Statement, bill }
import ./center { AgePrice, Center, Session }
import ./contributions { Contribution }
import ./family { Booking, Child, Family }
import ./grants { Grant }
import ./money { Amount, Percent }
import ./printing { statement_text }
import ./samples { allowance, booked, date, entry, january, span }
import ./demo {
  ada_alone, ada_for_three_days, amounts, at_rates, demo_amounts, demo_center, demo_family, funded,
  preschool, school_year, unpadded_page,
}

const readme: [u8] = embed "../README.md"

test "a free trial day uses no funded hours, and its meals are charged" {
  var center = demo_center()
  prices = [AgePrice { from_months: 0, price: 0 }]
  center.sessions["trial"] = Session { time: span("08:00-18:00"), prices, meals: 8.50 }
  statement = bill(center, ada_alone(booked("trial", [4]) + booked("full day", [5, 6, 7])))
  expect funded(statement) == ["5 09:00-15:00", "6 09:00-15:00", "7 09:00-12:00"]
  expect amounts(statement) == ["bill 229.00", "City Council 97.50", "parents 131.50"]
}

test "a subsidy may be listed for each child, and an employer's contribution twice" {
  demo = demo_family()
  statement = bill(demo_center(), Family {
    ..demo,
    subsidies: demo.children.map(child => Contribution { ..demo.subsidies[0], child: child.name }),
    employer_contributions: demo.employer_contributions + demo.employer_contributions,
  })

  expect amounts(statement) == [
    "bill 350.25",
    "City Council 97.50",
    "State Childcare Fund 85.50",
    "Acme 89.10",
    "parents 78.15",
  ]
}

test "a subsidy for the family and again for a child is a repeat, unless its terms differ" {
  for_family = Contribution { funder: "State Childcare Fund", percent: 40, up_to: 40 }
  for_ada = Contribution { ..for_family, child: "Ada" }
  var family = ada_alone(booked("full day", [4, 5, 7]))
  family.subsidies = each([for_family, for_ada], [for_ada, for_family])
  expect bill(demo_center(), family) fails :repeated_subsidy("State Childcare Fund")

  family.subsidies = [for_family, Contribution { ..for_ada, up_to: 30 }]
  expect amounts(bill(demo_center(), family))
    == ["bill 220.50", "City Council 97.50", "State Childcare Fund 62.40", "parents 60.60"]
}

fn agreed_for_ada(percent: Percent) -> Family {
  var family = demo_family()
  family.children[0].sibling_discount = percent
  family
}

fn discounts(statement: Statement) -> List<Amount> {
  statement.accounts.map(account => account.discount.amount)
}

test "an agreed discount replaces the center's, and comes before the subsidy" {
  statement = bill(demo_center(), agreed_for_ada(25))
  expect discounts(statement) == [24.38, 0]
  expect unpadded_page(statement).lines().has("Sibling discount: 25% of 97.50 -24.38 -24.38")
  expect amounts(statement) == [
    "bill 335.62",
    "City Council 97.50",
    "State Childcare Fund 79.65",
    "Acme 50.00",
    "parents 108.47",
  ]
}

test "an agreed discount of 0 is no discount" {
  statement = bill(demo_center(), agreed_for_ada(0))
  expect not statement_text(statement).contains("Sibling discount")
  expect amounts(statement) == [
    "bill 360.00",
    "City Council 97.50",
    "State Childcare Fund 89.40",
    "Acme 50.00",
    "parents 123.10",
  ]
}

test "an agreed discount of 100 leaves the meals" {
  statement = bill(demo_center(), agreed_for_ada(100))
  expect discounts(statement) == [97.50, 0]
  expect statement.accounts[0].due.care == 0 and statement.accounts[0].due.meals == 25.50
  expect amounts(statement) == [
    "bill 262.50",
    "City Council 97.50",
    "State Childcare Fund 50.40",
    "Acme 50.00",
    "parents 64.60",
  ]
}

// The extra morning gives Ada the highest fee.
fn agreed_for_ada_with_morning(percent: Percent) -> Family {
  var family = agreed_for_ada(percent)
  family.children[0].bookings.extend(booked("morning", [8]))
  family
}

test "the page says why the child with the highest fee has no agreed discount" {
  statement = bill(demo_center(), agreed_for_ada_with_morning(25))
  expect discounts(statement) == [0, 12.60]
  expect statement.accounts.map(account => account.discount.not_applied) == [25, 0]
  expect statement.total == 390.40 and statement.parents_owe == 143.34
  expect statement_text(statement).count("not applied") == 1
  expect statement_text(statement)
    .contains("-19.50\n  Agreed discount of 25% not applied: highest fee\n  Subsidy: ")
}

test "an agreed discount that's 0, or that's given, isn't shown as not applied" {
  statement = bill(demo_center(), each(agreed_for_ada_with_morning(0), agreed_for_ada(25)))
  expect statement.accounts.all(account => account.discount.not_applied == 0)
  expect not statement_text(statement).contains("not applied")
}

test "an only child's agreed discount is shown as not applied, even with nothing booked" {
  var family = ada_alone(each([], booked("full day", [4])))
  family.children[0].sibling_discount = 12.5
  page = statement_text(bill(demo_center(), family))
  expect page.lines().has("  Agreed discount of 12.5% not applied: highest fee")
}

test "an agreed discount on a second child's fee of 0 is given, and comes to nothing" {
  var family = agreed_for_ada(25)
  family.children[0].bookings = []
  statement = bill(demo_center(), family)
  expect statement.accounts[0].discount == Discount { fee: 0, percent: 25, amount: 0 }
  expect not statement_text(statement).contains("discount")
}

fn agreed_for_ada_with_cal() -> Family {
  var family = agreed_for_ada(25)
  family.children.push(Child {
    name: "Cal",
    born: date("2024-08-01"),
    bookings: booked("morning", [6]),
  })

  family
}

test "a child with an agreed discount still counts as a sibling" {
  statement = bill(demo_center(), agreed_for_ada_with_cal())
  expect discounts(statement) == [24.38, 0, 5.70]
  expect statement_text(statement).contains("Sibling discount: 15% of 38.00")
  expect amounts(statement) == [
    "bill 372.92",
    "City Council 97.50",
    "State Childcare Fund 92.57",
    "Acme 50.00",
    "parents 132.85",
  ]
}

test "an agreed discount applies at a center that has no list" {
  statement = bill(Center { ..demo_center(), sibling_discounts: [] }, agreed_for_ada_with_cal())
  expect discounts(statement) == [24.38, 0, 0]
  expect amounts(statement) == [
    "bill 378.62",
    "City Council 97.50",
    "State Childcare Fund 94.85",
    "Acme 50.00",
    "parents 136.27",
  ]
}

test "an agreed discount applies to top-ups" {
  statement = bill(demo_center(), at_rates(agreed_for_ada(12.5), 5, 1))
  expect discounts(statement) == [14.06, 0]
  expect statement_text(statement).contains("Sibling discount: 12.5% of 112.50")
  expect amounts(statement) == [
    "bill 338.44",
    "City Council 75.00",
    "State Childcare Fund 89.78",
    "Acme 50.00",
    "parents 123.66",
  ]
}

test "a scheme that's repeated in Turkish capitals or with a curly apostrophe is refused" {
  (first, again) = each(("Okul Öncesi", "OKUL ÖNCESİ"), ("Children's Hours", "Children’s Hours"))
  var family = demo_family()
  grant = preschool(edit family)
  family.children[0].funded_hours = [first, again].map(scheme => Grant { ..grant, scheme })
  expect bill(demo_center(), family) fails :repeated_scheme("Ada", _)
}

test "a subsidy that's repeated in Turkish capitals or with a curly apostrophe is refused" {
  (first, again) =
    each(("Kadıköy Belediyesi", "KADIKÖY BELEDİYESİ"), ("Children's Fund", "Children’s Fund"))
  demo = demo_family()
  subsidies = [first, again].map(funder => Contribution { ..demo.subsidies[0], funder })
  expect bill(demo_center(), Family { ..demo, subsidies }) fails :repeated_subsidy(_)
}

// The demo with its children renamed. Acme still pays for the second.
fn with_names(first: Str, second: Str) -> Family {
  var family = demo_family()
  family.children[0].name = first
  family.children[1].name = second
  family.employer_contributions[0].child = second
  family
}

test "a child's name in Turkish capitals is the same name, but with an accent it's another" {
  expect amounts(bill(demo_center(), with_names("Zoe", "Zoë"))) == demo_amounts
  expect bill(demo_center(), with_names("Işık", "IŞIK")) fails :repeated_child("IŞIK")
}

test "README.md's late bill works as written, and needs the later week's entries" {
  section = try (try readme.utf8()).cut_text("### A late bill").1
  example = (try section.cut_text("```json").1).cut_text("```").0
  var family = json.decode_strict<Family>(example)
  expect amounts(bill(demo_center(), family)) == ["bill 147.00", "parents 147.00"]

  family.children[0].funded_elsewhere.retain(each => each.date == january(7))
  expect amounts(bill(demo_center(), family))
    == ["bill 147.00", "City Council 58.50", "parents 88.50"]
}
