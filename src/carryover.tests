// Examples of what a bill passes to the next: first of a week, and then of an allowance.
import server/scenarios
import ./allowances { bill_with_allowances }
import ./billing { bill }
import ./calendar { Period }
import ./demo {
  ada_alone, ada_for_three_days, amounts, at_rates, carried_allowances, demo_center, demo_family,
  funded, preschool, school_year,
}
import ./elsewhere { FundedElsewhere }
import ./family { Child }
import ./grants { Grant }
import ./main {
  demo_statement, json_with, rate_and_allowances, replacing, run_with, text_of, with_demo,
  year_json,
}
import ./printing { statement_text }
import ./samples {
  ada, allowance, ben, booked, date, entry, family_of, grant, january, oak_street, span,
}
import ./statement { Statement }

// Bills Ada for every day from `first` to `last` of January, with 6 hours a day and 15 a week.
fn bill_days(first: Int, last: Int, minutes_used: Size?) -> Statement {
  child = Child {
    ..ada(booked("day", List.filled_by(last - first + 1, i => first + i))),
    funded_hours: [Grant { ..grant("A", 6, 15), minutes_used }],
  }

  bill(oak_street(), Family {
    ..family_of([child]),
    period: Period { first: january(first), last: january(last) },
  })
}

test "a week that's split between three bills is funded as it would be on one" {
  first_end = each(4..9)
  second_end = each(first_end + 1..10)
  first = bill_days(4, first_end, none)
  second = bill_days(first_end + 1, second_end, first.carryover[0].minutes_used)
  third = bill_days(second_end + 1, 17, second.carryover[0].minutes_used)
  expect [first, second, third].flat_map(part => part.accounts[0].funded)
    == bill_days(4, 17, none).accounts[0].funded
  expect third.carryover.is_empty()
}

test "the largest minutes_used funds nothing, and is carried over as it is" {
  statement = bill_days(5, 6, 1 << 56)
  expect statement.claims.is_empty() and statement.carryover[0].minutes_used == 1 << 56
}

test "minutes_used has to fit the day that the bill starts on" {
  expect bill_days(5, 10, none) fails :needs_minutes_used("Ada", "A")
  expect bill_days(4, 10, 60) fails :stale_minutes_used("Ada", "A")
}

test "entries count on top of minutes_used, and stay out of the carryover" {
  entries = [8, 11].map(day => entry("Preschool", day, "09:00-15:00"))
  var family = ada_alone(booked("full day", [6]), entries)
  family.period = Period { first: january(6), last: january(7) }
  preschool(edit family).minutes_used = 360
  statement = bill(demo_center(), family)
  expect funded(statement) == ["6 09:00-12:00"]
  expect amounts(statement) == ["bill 73.50", "City Council 19.50", "parents 54.00"]
  expect statement.carryover.map(each => each.minutes_used) == [540]
  expect statement_text(statement).lines().has("  Funded on other bills: Preschool, 6 h")
}

test "a bill that ends midweek says what to carry over" with scenarios {
  with_demo(() => {
    expect run_with(replacing("2027-01-10", "2027-01-07")).stdout
      == text_of(demo_statement).replace("2027-01-10", "2027-01-07")
        + "\nFunded hours used so far in this bill's last week\n  Ada, Preschool: 15 h\n"
  })
}

test "an allowance is carried over if it's under way after the last day, in the order given" {
  statement = bill_with_allowances([
    allowance(17, 18, 60),
    allowance(11, 17, 60),
    allowance(18, 31, 60),
    allowance(1, 31, 60, 1 << 56),
  ])
  expect statement.allowance_carryover.map(carried => "{carried.first.day} {carried.minutes_used}")
    == ["17 0", "1 {1 << 56}"]
}

test "a carried allowance totals just that child's entries for its scheme, on its dates" {
  funded_hours = [
    Grant { ..grant("A", 6, 15), allowances: [allowance(2, 30, 1, 0)] },
    grant("B", 6, 15),
  ]
  funded_elsewhere = [
    entry("A", 31, "09:00-09:01"),
    entry("A", 30, "09:00-09:02"),
    entry("A", 1, "09:00-09:04"),
    entry("A", 2, "09:00-09:08"),
    entry("B", 12, "09:00-09:16"),
  ]
  family = family_of([
    Child { ..ada([]), funded_hours, funded_elsewhere },
    Child { ..ben([]), funded_hours },
  ])
  period = Period { first: january(11), last: january(17) }
  carryover = bill(oak_street(), Family { ..family, period }).allowance_carryover
  expect carryover.map(
    carried => "{carried.child} {carried.minutes_used} {carried.minutes_elsewhere}"
  ) == ["Ada 0 10", "Ben 0 0"]
}

test "a bill that spans two terms carries over the year and the new term, without entries" {
  var family = at_rates(ada_for_three_days(), 5)
  family.period = Period { first: january(4), last: january(7) }
  family.children[0].funded_elsewhere = [entry("Preschool", 8, "09:00-10:00")]
  preschool(edit family).allowances = [
    school_year(12000),
    Allowance { ..school_year(12000), last: january(4), minutes: 12120 },
    Allowance { first: january(6), last: date("2027-03-31"), minutes: 240 },
  ]

  statement = bill(demo_center(), family)
  expect funded(statement) == ["4 09:00-11:00", "5 09:00-15:00", "7 09:00-12:00"]
  expect amounts(statement) == ["bill 204.00", "City Council 55.00", "parents 149.00"]
  expect carried_allowances(statement)
    == ["2026-09-01 2027-08-31 12660", "2027-01-06 2027-03-31 180"]
  expect statement.carryover.map(each => each.minutes_used) == [660]
  expect statement_text(statement).lines().last_items(5) == [
    "  Ada, Preschool: 11 h",
    "",
    "Allowances used so far",
    "  Ada, Preschool, 2026-09-01 to 2027-08-31: 12660 minutes, plus 60 on other bills",
    "  Ada, Preschool, 2027-01-06 to 2027-03-31: 180 minutes, plus 60 on other bills",
  ]

  preschool(edit family).allowances[2].minutes_used = 1
  expect bill(demo_center(), family) fails :allowance_used_too_soon("Ada", "Preschool", _)
}

test "a carried allowance shows the entries that count against it, from any week" {
  var family = ada_for_three_days()
  preschool(edit family).allowances = [school_year(33720)]
  without_entry = bill(demo_center(), family)
  expect without_entry.parents_owe == 168.50
  expect without_entry.allowance_carryover[0].minutes_elsewhere == 0
  expect statement_text(without_entry).lines().last()
    == "  Ada, Preschool, 2026-09-01 to 2027-08-31: 34200 minutes"

  family.children[0].funded_elsewhere = [
    FundedElsewhere { scheme: "Preschool", date: date("2026-10-01"), time: span("09:00-15:00") },
  ]
  statement = bill(demo_center(), family)
  expect funded(statement) == ["4 09:00-11:00"] and statement.parents_owe == 207.50
  expect carried_allowances(statement) == ["2026-09-01 2027-08-31 33840"]
  expect statement.allowance_carryover[0].minutes_elsewhere == 360
  expect statement_text(statement).lines().last()
    == "  Ada, Preschool, 2026-09-01 to 2027-08-31: 33840 minutes, plus 360 on other bills"
}

test "--json gives the next bill what's been used of an allowance" with scenarios {
  with_demo(() => {
    printed = json_with(rate_and_allowances([year_json]))
    expect printed.contains(
      `"allowance_carryover":[{"child":"Ada","scheme":"Preschool",`
        + `"first":"2026-09-01","last":"2027-08-31","minutes_used":34200,"minutes_elsewhere":0}]`
    )
  })
}
