// Bills that the owner worked out by hand, at the demo's center.
import json
import ./billing { Statement, bill }
import ./center { AgePrice, Center, Session }
import ./contributions { Contribution }
import ./family { Booking, Child, Family }
import ./grants { Grant }
import ./samples { allowance, booked, date, entry, january, span }
import ./demo {
  ada_alone, ada_for_three_days, amounts, at_rates, demo_amounts, demo_center, demo_family, funded,
  preschool, school_year, unpadded_page,
}

const readme: [u8] = embed "../README.md"

test "a free trial day uses no funded hours, and its meals are charged" {
  var center = demo_center()
  prices = [AgePrice { from_months: 0, price: 0 }]
  center.sessions["trial"] = Session { time: span("08:00-18:00"), prices, meals: 8.50 }
  statement = bill(center, ada_alone(booked("trial", [4]) + booked("full day", [5, 6, 7])))
  expect funded(statement) == ["5 09:00-15:00", "6 09:00-15:00", "7 09:00-12:00"]
  expect amounts(statement) == ["bill 229.00", "City Council 97.50", "parents 131.50"]
}

test "a subsidy may be listed for each child, and an employer's contribution twice" {
  demo = demo_family()
  statement = bill(demo_center(), Family {
    ..demo,
    subsidies: demo.children.map(child => Contribution { ..demo.subsidies[0], child: child.name }),
    employer_contributions: demo.employer_contributions + demo.employer_contributions,
  })

  expect amounts(statement) == [
    "bill 350.25",
    "City Council 97.50",
    "State Childcare Fund 85.50",
    "Acme 89.10",
    "parents 78.15",
  ]
}

test "a subsidy for the family and again for a child is a repeat, unless its terms differ" {
  for_family = Contribution { funder: "State Childcare Fund", percent: 40, up_to: 40 }
  for_ada = Contribution { ..for_family, child: "Ada" }
  var family = ada_alone(booked("full day", [4, 5, 7]))
  family.subsidies = each([for_family, for_ada], [for_ada, for_family])
  expect bill(demo_center(), family) fails :repeated_subsidy("State Childcare Fund")

  family.subsidies = [for_family, Contribution { ..for_ada, up_to: 30 }]
  expect amounts(bill(demo_center(), family))
    == ["bill 220.50", "City Council 97.50", "State Childcare Fund 62.40", "parents 60.60"]
}

test "a scheme that's repeated in Turkish capitals or with a curly apostrophe is refused" {
  (first, again) = each(("Okul Öncesi", "OKUL ÖNCESİ"), ("Children's Hours", "Children’s Hours"))
  var family = demo_family()
  grant = preschool(edit family)
  family.children[0].funded_hours = [first, again].map(scheme => Grant { ..grant, scheme })
  expect bill(demo_center(), family) fails :repeated_scheme("Ada", _)
}

test "a subsidy that's repeated in Turkish capitals or with a curly apostrophe is refused" {
  (first, again) =
    each(("Kadıköy Belediyesi", "KADIKÖY BELEDİYESİ"), ("Children's Fund", "Children’s Fund"))
  demo = demo_family()
  subsidies = [first, again].map(funder => Contribution { ..demo.subsidies[0], funder })
  expect bill(demo_center(), Family { ..demo, subsidies }) fails :repeated_subsidy(_)
}

// The demo with its children renamed. Acme still pays for the second.
fn with_names(first: Str, second: Str) -> Family {
  var family = demo_family()
  family.children[0].name = first
  family.children[1].name = second
  family.employer_contributions[0].child = second
  family
}

test "a child's name in Turkish capitals is the same name, but with an accent it's another" {
  expect amounts(bill(demo_center(), with_names("Zoe", "Zoë"))) == demo_amounts
  expect bill(demo_center(), with_names("Işık", "IŞIK")) fails :repeated_child("IŞIK")
}

test "README.md's late bill works as written, and needs the later week's entries" {
  section = try (try readme.utf8()).cut_text("### A late bill").1
  example = (try section.cut_text("```json").1).cut_text("```").0
  var family = json.decode_strict<Family>(example)
  expect amounts(bill(demo_center(), family)) == ["bill 147.00", "parents 147.00"]

  family.children[0].funded_elsewhere.retain(each => each.date == january(7))
  expect amounts(bill(demo_center(), family))
    == ["bill 147.00", "City Council 58.50", "parents 88.50"]
}
