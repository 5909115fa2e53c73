// Examples of how a grant's rates divide the price of funded time, and of those that are refused.
import server/scenarios
import ./billing { bill }
import ./demo {
  ada_alone, ada_for_three_days, amounts, at_rates, demo_center, demo_family, funded, preschool,
  unpadded_page,
}
import ./main { grant_fields, json_with, refused, run_with, with_demo }
import ./printing { statement_text }
import ./samples { booked, entry }
import ./statement { Statement }

fn top_up_and_waived(statement: Statement) -> Text {
  account = statement.accounts[0]
  "top-up {account.funded.sum(part => part.top_up)}, waived {account.waived()}"
}

test "the council pays its rate, and the center waives the rest" {
  statement = bill(demo_center(), at_rates(ada_for_three_days(), 5))
  expect top_up_and_waived(statement) == "top-up 0.00, waived 22.50"
  expect amounts(statement) == ["bill 198.00", "City Council 75.00", "parents 123.00"]
}

test "a rate above the center's price pays just the price" {
  statement = bill(demo_center(), at_rates(ada_for_three_days(), 7))
  expect top_up_and_waived(statement) == "top-up 0.00, waived 0.00"
  expect amounts(statement) == ["bill 220.50", "City Council 97.50", "parents 123.00"]
}

test "a rate of 0 takes the same hours, and pays nothing for them" {
  statement = bill(demo_center(), at_rates(ada_for_three_days(), 0, 0))
  expect funded(statement) == ["4 09:00-15:00", "5 09:00-15:00", "7 09:00-12:00"]
  expect amounts(statement) == ["bill 123.00", "City Council 0.00", "parents 123.00"]
}

test "the parents pay the top-up rate, as far as the price goes" {
  low = bill(demo_center(), at_rates(ada_for_three_days(), 5, 1))
  expect top_up_and_waived(low) == "top-up 15.00, waived 7.50"
  expect amounts(low) == ["bill 213.00", "City Council 75.00", "parents 138.00"]

  high = bill(demo_center(), at_rates(ada_for_three_days(), 5, 2))
  expect top_up_and_waived(high) == "top-up 22.50, waived 0.00"
  expect amounts(high) == ["bill 220.50", "City Council 75.00", "parents 145.50"]
}

test "each rate is rounded on each line" {
  var family = at_rates(ada_alone(booked("morning", [4, 5])), 5.35, 1.05)
  preschool(edit family).daily_minutes = 90
  statement = bill(demo_center(), family)
  expect funded(statement) == ["4 09:00-10:30", "5 09:00-10:30"]
  expect statement.accounts[0].funded.map(part => "{part.amount} {part.top_up} {part.waived}")
    == ["8.03 1.58 1.79", "8.03 1.58 1.79"]
  expect amounts(statement) == ["bill 82.42", "City Council 16.06", "parents 66.36"]
}

test "a top-up counts in ranking siblings, and is subsidized as care" {
  statement = bill(demo_center(), at_rates(demo_family(), 4, 2))
  expect statement.accounts.map(account => "{account.discount.fee} {account.discount.amount}")
    == ["127.50 0.00", "126.00 12.60"]
  expect top_up_and_waived(statement) == "top-up 30.00, waived 7.50"
  expect amounts(statement) == [
    "bill 339.90",
    "City Council 60.00",
    "State Childcare Fund 96.36",
    "Acme 50.00",
    "parents 133.54",
  ]
}

test "the page shows the rate, what's waived and the top-up" {
  var family = at_rates(demo_family(), 4, 2)
  preschool(edit family).weekly_minutes += 60
  family.children[0].funded_elsewhere = [entry("Preschool", 8, "09:00-10:00")]
  page = unpadded_page(bill(demo_center(), family))
  expect page.contains("""
    2027-01-07 09:00-12:00 Preschool (City Council) at 4.00/h -12.00 -12.00
    Waived by the center -7.50 -7.50
    Top-up included in your fee: 30.00
    Funded on other bills: Preschool, 1 h
    """)
  expect page.contains("""
    Full price 360.00
    Waived by the center -7.50
    Sibling discounts -12.60
    Total bill 339.90
    """)
}

test "the page leaves out a top-up or a waived amount of 0, but not a rate of 0" {
  free = statement_text(bill(demo_center(), at_rates(ada_for_three_days(), 0)))
  expect free.count(" at 0.00/h") == 3 and free.count("Waived") == 2 and not free.contains("Top-up")

  topped_up = statement_text(bill(demo_center(), at_rates(ada_for_three_days(), 5, 2)))
  expect topped_up.lines().has("  Top-up included in your fee: 22.50")
  expect not topped_up.contains("Waived")
}

test "--json has each funded item's rate, top-up and what's waived" with scenarios {
  with_demo(() => {
    printed = json_with(grant_fields(`"hourly_rate": 5, "top_up_rate": 1`))
    expect printed.contains(`"hourly_rate":5.00,"amount":30.00,"top_up":6.00,"waived":3.00}`)
  })
}

test "a top-up rate without an hourly rate is refused" {
  family = at_rates(ada_for_three_days(), none, each(1, 0))
  expect bill(demo_center(), family) fails :needs_hourly_rate("Ada", "Preschool")
}

test "a wrong rate is named, and nothing is billed" with scenarios {
  with_demo(() => {
    expect run_with(grant_fields(`"top_up_rate": 1`))
      == refused(`Ada's "Preschool" has a top_up_rate, so it needs an hourly_rate`)
    expect run_with(grant_fields(`"hourly_rate": -5`))
      == refused(`family: "children[0].funded_hours[0].hourly_rate": must be at least 0`)
  })
}
