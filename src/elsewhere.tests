// Examples of how entries use up a scheme's limits, of their totals, and of those that are refused.
import server/scenarios
import ./billing { bill }
import ./demo { ada_alone, amounts, demo_center, funded }
import ./family { Child, Family }
import ./funded_hours { placed }
import ./main { Change, child_fields, json_with, refused, run_with, with_demo }
import ./printing { statement_text }
import ./samples { ada, ben, booked, date, entry, family_of, grant, january, oak_street, span }
import ./statement { Statement }

fn bill_with_entries(take funded_elsewhere: List<FundedElsewhere>) -> Statement {
  bill(
    oak_street(),
    family_of([
      Child {
        ..ben([]),
        funded_hours: [grant("C", 6, 15)],
        funded_elsewhere: [entry("C", 4, "09:00-12:00")],
      },
      Child { ..ada([]), funded_hours: [grant("A", 6, 15), grant("B", 6, 15)], funded_elsewhere },
    ]),
  )
}

// Gives Ada two entries on the 4th, the first of which is for 10:00-11:00.
fn second_entry(scheme: Str, time: Str) -> Change {
  first = `{"scheme": "Preschool", "date": "2027-01-04", "time": "10:00-11:00"}`
  second = `{"scheme": "` + scheme + `", "date": "2027-01-04", "time": "` + time + `"}`
  child_fields("Ada", `"funded_elsewhere": [` + first + ", " + second + "]")
}

test "no scheme funds an entry's time, and only its own scheme's limits are used" {
  entries = [entry("A", 4, "11:00-12:00"), entry("A", 4, "07:00-09:00")]
  expect placed([grant("A", 4, 15), grant("B", 3, 15)], booked("day", [4]), entries)
    == ["A 4 09:00-10:00 6.00", "B 4 10:00-11:00 6.00", "B 4 12:00-14:00 12.00"]
}

test "an entry counts even where its scheme wouldn't cover it" {
  mondays = Grant { ..grant("A", 6, 15), weekdays: [:monday], time: span("08:00-18:00") }
  used = each(entry("A", 4, "19:00-24:00"), entry("A", 10, "00:00-14:00"))
  expect placed([mondays], booked("day", [4]), [used]) == ["A 4 08:00-09:00 6.00"]
}

test "entries that go over a limit leave nothing of it, and take nothing from the next" {
  expect placed([grant("A", 1, 15)], booked("morning", [4, 5]), [entry("A", 4, "13:00-18:00")])
    == ["A 5 08:00-09:00 7.00"]
  expect placed([grant("A", 1, 2)], booked("morning", [4, 11]), [entry("A", 10, "13:00-18:00")])
    == ["A 11 08:00-09:00 7.00"]
}

test "a bill for the end of a week gets what the other center left of it" {
  entries = [4, 5].map(day => entry("Preschool", day, "09:00-15:00"))
  statement = bill(demo_center(), ada_alone(booked("full day", [7, 8]), entries))
  expect funded(statement) == ["7 09:00-12:00"]
  expect amounts(statement) == ["bill 147.00", "City Council 19.50", "parents 127.50"]
  expect statement_text(statement).lines().has("  Funded on other bills: Preschool, 12 h")
}

test "a morning gets what an afternoon elsewhere left of the day" {
  entries = [entry("Preschool", 4, "13:00-16:00")]
  statement = bill(demo_center(), ada_alone(booked("morning", [4]), entries))
  expect funded(statement) == ["4 09:00-12:00"]
  expect amounts(statement) == ["bill 43.00", "City Council 22.80", "parents 20.20"]
}

test "hours go around the time that's funded elsewhere, which is charged as usual" {
  entries = [entry("Preschool", 4, "10:00-11:00"), entry("Preschool", 4, "11:00-12:00")]
  statement = bill(demo_center(), ada_alone(booked("full day", [4]), entries))
  expect funded(statement) == ["4 09:00-10:00", "4 12:00-15:00"]
  expect amounts(statement) == ["bill 73.50", "City Council 26.00", "parents 47.50"]
}

test "an account totals each scheme's entries in the weeks that the period touches" {
  child = Child {
    ..ada([]),
    funded_hours: ["A", "B", "C"].map(scheme => grant(scheme, 6, 15)),
    funded_elsewhere: [
      entry("C", 17, "09:00-09:01"),
      entry("A", 4, "09:00-10:00"),
      entry("A", 11, "09:00-11:30"),
      entry("A", 18, "09:00-12:00"),
      entry("B", 3, "09:00-12:00"),
    ],
  }

  period = Period { first: january(10), last: january(11) }
  statement = bill(oak_street(), Family { ..family_of([child, ben([])]), period })
  expect statement.accounts[0].funded_elsewhere.map(total => "{total.scheme} {total.minutes}")
    == ["A 210", "C 1"]
  expect statement.accounts[1].funded_elsewhere.is_empty()
}

test "--json has the minutes that other bills funded" with scenarios {
  with_demo(() => {
    printed = json_with(second_entry("Preschool", "11:00-12:30"))
    expect printed.contains(`"funded_elsewhere":[{"scheme":"Preschool","minutes":150}]`)
  })
}

test "entries may touch, or share their time with a sibling's, and cost nothing" {
  statement = bill_with_entries([entry("A", 4, "10:00-24:00"), entry("B", 4, "00:00-10:00")])
  expect statement.total == 0 and statement.claims.is_empty()
}

test "an entry's scheme has to be exactly one of that child's" {
  scheme = each("a", "A ", "", "C")
  expect bill_with_entries([
    entry("A", 4, "09:00-12:00"),
    entry(scheme, 5, "09:00-12:00"),
  ]) fails :unknown_scheme("Ada", _, Date { year: 2027, month: 1, day: 5 })
}

test "a child's entries can't overlap, whatever their schemes, order or date" {
  day = date(each("2027-01-04", "9999-12-31"))
  first = FundedElsewhere { scheme: "A", date: day, time: span("09:00-12:00") }
  time = span(each("09:00-12:00", "08:00-09:01", "11:59-13:00", "10:00-11:00", "00:00-24:00"))
  second = FundedElsewhere { scheme: each("A", "B"), date: day, time }
  expect bill_with_entries([
    first,
    entry("A", 5, "09:00-12:00"),
    second,
  ]) fails :overlapping_entries("Ada", _)
}

test "a wrong entry is named by its child and date, and nothing is billed" with scenarios {
  with_demo(() => {
    expect run_with(second_entry("Preschool", "11:00-12:00")).exit_code == 0
    expect run_with(second_entry("Preschool", "10:59-12:00"))
      == refused("two of Ada's funded_elsewhere entries overlap on 2027-01-04")
    expect run_with(second_entry("Pre-school", "11:00-12:00"))
      == refused(`Ada has no scheme "Pre-school" for the funded_elsewhere entry on 2027-01-04`)
  })
}
