// Examples of how children are ranked, and of the center's discounts and agreed ones.
import random
import server/scenarios
import ./account { Discount }
import ./billing { bill, claimed }
import ./calendar { all_day }
import ./center { Center }
import ./demo {
  ada_alone, amounts, at_rates, demo_center, demo_family, funded, preschool, unpadded_page,
}
import ./family { Child, Family }
import ./main { Change, child_fields, json_with, refused, run_with, with_demo }
import ./printing { statement_text }
import ./random_families { any_center, any_family }
import ./samples { ada, ben, booked, date, family_of, grant, january, oak_street }
import ./statement { Statement }

fn sibling(fee: Amount, birthday: Int = 1) -> Sibling { Sibling { fee, born: january(birthday) } }

fn percents(siblings: [Sibling], scale: [Percent]) -> List<Percent> {
  discounts(siblings, scale).map(award => award.percent)
}

fn agreed_for_ada(percent: Percent) -> Family {
  var family = demo_family()
  family.children[0].sibling_discount = percent
  family
}

// The extra morning gives Ada the highest fee.
fn agreed_for_ada_with_morning(percent: Percent) -> Family {
  var family = agreed_for_ada(percent)
  family.children[0].bookings.extend(booked("morning", [8]))
  family
}

fn agreed_for_ada_with_cal() -> Family {
  var family = agreed_for_ada(25)
  family.children.push(Child {
    name: "Cal",
    born: date("2024-08-01"),
    bookings: booked("morning", [6]),
  })

  family
}

fn amounts_off(statement: Statement) -> List<Amount> {
  statement.accounts.map(account => account.discount.amount)
}

fn agreed_for(child: Str, percent: Str) -> Change {
  child_fields(child, `"sibling_discount": ` + percent)
}

test "the lower the fee, the further down the scale" {
  expect percents([sibling(50), sibling(200), sibling(0), sibling(100)], [10, 25])
    == [25, 0, 25, 10]
}

test "of two equal fees, the older child's is undiscounted, or else the first twin's" {
  expect percents([sibling(100, birthday: 2), sibling(100, birthday: 1)], [10]) == [10, 0]
  expect percents([sibling(100), sibling(100)], [10]) == [0, 10]
}

test "there's no discount without a sibling or a scale" {
  expect percents([sibling(100)], [10]) == [0]
  expect percents([sibling(100), sibling(50)], []) == [0, 0]
}

test "an agreed discount replaces one step of the scale, and moves nobody along it" {
  agreed: Percent = each(0, 5, 100)
  expect percents([sibling(50), sibling(200), Sibling { ..sibling(100), agreed }], [10, 25])
    == [25, 0, agreed]
}

test "an agreed discount doesn't change which of two equal fees is undiscounted" {
  twin = Sibling { ..sibling(100), agreed: 25 }
  expect percents([twin, sibling(100)], [10]) == [0, 10]
  expect percents([twin, sibling(100)], []) == [0, 0]
  expect percents([each(twin, sibling(100)), twin], []) == [0, 25]
}

test "the discount goes by the fees after funded hours, and leaves meals alone" {
  center = Center { ..oak_street(), sibling_discounts: [10] }
  children = [ada(booked("day", [4, 5, 6])), ben(booked("day", [4, 5]))]
  unfunded = bill(center, family_of(children))
  expect unfunded.accounts.map(account => "{account.discount.amount}") == ["0.00", "16.00"]

  funded = bill(center, family_of([
    Child { ..children[0], funded_hours: [grant("A", 6, 15)] },
    children[1],
  ]))
  expect funded.accounts.map(account => "{account.discount.amount}") == ["9.00", "0.00"]
  expect funded.total == 371 and claimed(funded) == ["Council 90.00"] and funded.parents_owe == 281
}

test "an agreed discount replaces the center's, and comes before the subsidy" {
  statement = bill(demo_center(), agreed_for_ada(25))
  expect amounts_off(statement) == [24.38, 0]
  expect unpadded_page(statement).lines().has("Sibling discount: 25% of 97.50 -24.38 -24.38")
  expect amounts(statement) == [
    "bill 335.62",
    "City Council 97.50",
    "State Childcare Fund 79.65",
    "Acme 50.00",
    "parents 108.47",
  ]
}

test "an agreed discount of 0 is no discount" {
  statement = bill(demo_center(), agreed_for_ada(0))
  expect not statement_text(statement).contains("Sibling discount")
  expect amounts(statement) == [
    "bill 360.00",
    "City Council 97.50",
    "State Childcare Fund 89.40",
    "Acme 50.00",
    "parents 123.10",
  ]
}

test "an agreed discount of 100 leaves the meals" {
  statement = bill(demo_center(), agreed_for_ada(100))
  expect amounts_off(statement) == [97.50, 0]
  expect statement.accounts[0].due.care == 0 and statement.accounts[0].due.meals == 25.50
  expect amounts(statement) == [
    "bill 262.50",
    "City Council 97.50",
    "State Childcare Fund 50.40",
    "Acme 50.00",
    "parents 64.60",
  ]
}

test "a child with an agreed discount still counts as a sibling" {
  statement = bill(demo_center(), agreed_for_ada_with_cal())
  expect amounts_off(statement) == [24.38, 0, 5.70]
  expect statement_text(statement).contains("Sibling discount: 15% of 38.00")
  expect amounts(statement) == [
    "bill 372.92",
    "City Council 97.50",
    "State Childcare Fund 92.57",
    "Acme 50.00",
    "parents 132.85",
  ]
}

test "an agreed discount applies at a center that has no list" {
  statement = bill(Center { ..demo_center(), sibling_discounts: [] }, agreed_for_ada_with_cal())
  expect amounts_off(statement) == [24.38, 0, 0]
  expect amounts(statement) == [
    "bill 378.62",
    "City Council 97.50",
    "State Childcare Fund 94.85",
    "Acme 50.00",
    "parents 136.27",
  ]
}

test "an agreed discount applies to top-ups" {
  statement = bill(demo_center(), at_rates(agreed_for_ada(12.5), 5, 1))
  expect amounts_off(statement) == [14.06, 0]
  expect statement_text(statement).contains("Sibling discount: 12.5% of 112.50")
  expect amounts(statement) == [
    "bill 338.44",
    "City Council 75.00",
    "State Childcare Fund 89.78",
    "Acme 50.00",
    "parents 123.66",
  ]
}

test "an agreed discount on a second child's fee of 0 is given, and comes to nothing" {
  var family = agreed_for_ada(25)
  family.children[0].bookings = []
  statement = bill(demo_center(), family)
  expect statement.accounts[0].discount == Discount { fee: 0, percent: 25, amount: 0 }
  expect not statement_text(statement).contains("discount")
}

test "an agreed discount on care that's all funded is given, and has no line on the page" {
  var family = agreed_for_ada(25)
  family.children[0].bookings = booked("morning", [4])
  preschool(edit family).time = all_day
  statement = bill(demo_center(), family)
  expect funded(statement) == ["4 08:00-13:00"]
  expect statement.accounts[0].discount
    == Discount { fee: 0, percent: 25, amount: 0, not_applied: 0 }
  expect not statement_text(statement).contains("discount")
  expect statement.total == 182.50 and statement.parents_owe == 44.10
  expect statement.claims["City Council"].amount == 38
}

test "an agreed discount leaves funded hours and other children's discounts alone" (
  seed: u64,
  agreed: Percent?,
) {
  var rng = random.new(seed)
  center = any_center(edit rng)
  var family = any_family(edit rng)
  before = bill(center, family).accounts

  changed = rng.below(family.children.size)
  family.children[changed].sibling_discount = agreed
  for i, account in bill(center, family).accounts {
    expect account.funded == before[i].funded
    if i != changed { expect account.discount == before[i].discount }
  }
}

test "--json has an agreed discount as it has any other" with scenarios {
  with_demo(() => {
    printed = json_with(agreed_for("Ada", "25"))
    expect printed.contains(
      `"discount":{"fee":97.50,"percent":25.00,"amount":24.38,"not_applied":0.00}`
    )
  })
}

test "the child with the highest fee pays it in full, even with an agreed discount" {
  center = Center { ..oak_street(), sibling_discounts: [10] }
  promised = Child { ..ben(booked("day", [4])), sibling_discount: 25 }
  statement = bill(center, family_of([ada(booked("day", [4])), promised]))
  expect statement.accounts.map(account => "{account.discount.amount}") == ["6.00", "0.00"]
  expect bill(center, family_of([promised])).parents_owe == 88
}

test "the page says why the child with the highest fee has no agreed discount" {
  statement = bill(demo_center(), agreed_for_ada_with_morning(25))
  expect amounts_off(statement) == [0, 12.60]
  expect statement.accounts.map(account => account.discount.not_applied) == [25, 0]
  expect statement.total == 390.40 and statement.parents_owe == 143.34
  expect statement_text(statement).count("not applied") == 1
  expect statement_text(statement)
    .contains("-19.50\n  Agreed discount of 25% not applied: highest fee\n  Subsidy: ")
}

test "an agreed discount that's 0, or that's given, isn't shown as not applied" {
  statement = bill(demo_center(), each(agreed_for_ada_with_morning(0), agreed_for_ada(25)))
  expect statement.accounts.all(account => account.discount.not_applied == 0)
  expect not statement_text(statement).contains("not applied")
}

test "an only child's agreed discount is shown as not applied, even with nothing booked" {
  var family = ada_alone(each([], booked("full day", [4])))
  family.children[0].sibling_discount = 12.5
  page = statement_text(bill(demo_center(), family))
  expect page.lines().has("  Agreed discount of 12.5% not applied: highest fee")
}

test "--json has an agreed discount that's not applied" with scenarios {
  with_demo(() => {
    printed = json_with(agreed_for("Ben", "25"))
    expect printed.contains(`{"fee":126.00,"percent":0.00,"amount":0.00,"not_applied":25.00}`)
  })
}

test "a wrong agreed discount is named, and nothing is billed" with scenarios {
  with_demo(() => {
    field = `family: "children[0].sibling_discount"`
    expect run_with(agreed_for("Ada", each("101", "-1"))) == refused("{field}: must be 0 to 100")
    expect run_with(agreed_for("Ada", "12.345"))
      == refused("{field}: must have at most 2 digits after the point")
  })
}
