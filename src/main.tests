// These tests run the real main on a simulated machine. Those about one subject, such as
// allowances, are beside its module, and import their helpers from here.
import json
import server/scenarios { CommandResult, run_command, write_file }
import ./allowances { Allowance }
import ./demo { center_json, demo_family, family_json, preschool, school_year }
import ./samples { booked, date }

pub const demo_statement: [u8] = embed "../demo/statement.txt"

pub fn text_of(bytes: [u8]) -> Text { bytes.utf8() else panic("the demo is UTF-8") }

pub fn with_demo(scene: fn()) {
  scenarios.run(
    main,
    autostart: false,
    files: [("center", center_json), ("family", family_json)],
    scene,
  )
}

// Replaces one piece of text, wherever it is in the demo's two files.
pub data Change { from: Text, to: Text }

pub fn replacing(from: Str, to: Str) -> Change { Change { from, to } }

// Adds fields to Ada's grant.
pub fn grant_fields(fields: Str) -> Change {
  replacing(`"daily_minutes"`, fields + `, "daily_minutes"`)
}

// Adds fields to the child with this name.
pub fn child_fields(name: Str, fields: Str) -> Change {
  named = "\"name\": \"{name}\""
  replacing(named, "{named}, {fields}")
}

pub fn rate_and_allowances(allowances: [Str]) -> Change {
  grant_fields(`"hourly_rate": 5, "allowances": [` + allowances.join(", ") + "]")
}

pub const year_json =
  `{"first": "2026-09-01", "last": "2027-08-31", "minutes": 34200, "minutes_used": 33750}`

// Runs the command on a fresh copy of the demo, with one change.
pub fn run_with(change: Change, options: Str = "") -> CommandResult {
  write_file("center", text_of(center_json).replace(change.from, change.to))
  write_file("family", text_of(family_json).replace(change.from, change.to))
  run_command("center family {options}")
}

// What --json prints, with all of its spaces left out.
pub fn json_with(change: Change) -> Text {
  run_with(change, "--json").stdout.words().list().join("")
}

pub fn refused(message: Str) -> CommandResult {
  CommandResult { exit_code: 1, stderr: "daycare-fees: {message}\n" }
}

fn run_for(family: Family) -> CommandResult {
  write_file("family", json.encode(family))
  run_command("center family")
}

// Cuts these pieces from a statement's JSON, which has to leave none of the fields. What's left has
// to print the same page.
fn expect_opens_without(change: Change, pieces: [Str], fields: [Str]) {
  var older = json.encode(json.decode<daycare_fees.Statement>(run_with(change, "--json").stdout))
  for piece in pieces { older = older.replace(piece, "") }
  expect fields.all(field => not older.contains(field))
  expect printing.statement_text(json.decode<daycare_fees.Statement>(older))
    == run_with(change).stdout
}

test "the demo prints its statement" with scenarios {
  with_demo(() => {
    expect run_command("center family") == CommandResult { stdout: text_of(demo_statement) }
  })
}

test "--json prints the same statement" with scenarios {
  with_demo(() => {
    printed = json.decode<daycare_fees.Statement>(run_command("center family --json").stdout)
    expect printing.statement_text(printed) == text_of(demo_statement)
  })
}

test "--json gives a funder each line of its claim, and the next bill its minutes" with scenarios {
  with_demo(() => {
    printed = json_with(replacing("2027-01-10", "2027-01-07"))
    expect printed.contains(
      each(
        `"CityCouncil":{"amount":97.50,"lines":[{"child":"Ada","basis":{"kind":"funded_hours",`
          + `"scheme":"Preschool","date":"2027-01-04","time":"09:00-15:00"},`
          + `"paid":{"care":39.00,"meals":0.00}},`,
        `"Acme":{"amount":50.00,"lines":[{"child":"Ben","basis":{"kind":"employer"},`
          + `"paid":{"care":42.42,"meals":7.58}}]}`,
        `"carryover":[{"child":"Ada","scheme":"Preschool","minutes_used":900}]`,
      )
    )
  })
}

test "a statement's JSON from before it had a field still opens" with scenarios {
  with_demo(() => {
    unchanged = replacing("Ada", "Ada")
    expect_opens_without(unchanged, [`"funded_elsewhere":[],`], ["funded_elsewhere"])
    expect_opens_without(unchanged, [`,"not_applied":0.00`], ["not_applied"])
    expect_opens_without(
      unchanged,
      [`,"top_up":0.00,"waived":0.00`, `,"allowance_carryover":[]`],
      ["hourly_rate", "top_up", "waived", "allowance"],
    )
    expect_opens_without(
      rate_and_allowances([year_json]),
      [`,"minutes_elsewhere":0`],
      ["minutes_elsewhere"],
    )
  })
}

test "a mistake in the input is named, and nothing is billed" with scenarios {
  with_demo(() => {
    expect run_with(replacing(`"Ben"`, `"Ada"`)) == refused("two children are named Ada")
    expect run_with(replacing("2027-01-07", "2027-01-05"))
      == refused(`can't bill Ada for "full day" on 2027-01-05: it overlaps another booking`)
    expect run_with(replacing("2027-01-10", "2027-01-01"))
      == refused(`family: "period": ends before it starts`)
    expect run_with(replacing("8.50", "-8.50"))
      == refused(`center: "sessions.*.meals, line 8": must be at least 0`)
    expect run_with(replacing("8.50", "8.505"))
      == refused(`center: "sessions.*.meals, line 7": must have at most 2 digits after the point`)
    expect run_with(replacing(`"meals": 5`, `"meal": 5`))
      == refused(`center: "sessions.*": line 12: meal isn't allowed here. Did you mean meals?`)
    expect run_with(replacing(`"from_months": 24`, `"from_months": 3`))
      == refused(`center: "sessions.*.prices, line 6": has two prices for one age`)
  })
}

test "funding that makes no sense is named, and nothing is billed" with scenarios {
  with_demo(() => {
    ages = `"from_months": 36`
    expect run_with(replacing(ages, ages + `, "under_months": 36`))
      == refused(`family: "children[0].funded_hours[0]": covers no age`)
    expect run_with(replacing(ages, ages + `, "minutes_used": 1`))
      == refused(`the bill starts on a Monday, so Ada's "Preschool" can't have minutes_used`)
    expect run_with(replacing(`"first": "2027-01-04"`, `"first": "2027-01-03"`))
      == refused(`the bill starts after a Monday, so Ada's "Preschool" needs minutes_used`)
    expect run_with(replacing(`"up_to": 50, `, ""))
      == refused(`family: "employer_contributions[0]": needs a percent or an up_to`)
    expect run_with(replacing(`"percent": 40`, `"percent": 100.01`))
      == refused(`family: "subsidies[0].percent": must be 0 to 100`)
    expect run_with(replacing(`"child": "Ben"`, `"child": "ben"`))
      == refused("Acme pays for ben, who isn't in the family")
  })
}

test "of several mistakes, each is refused in its turn" with scenarios {
  with_demo(() => {
    var family = demo_family()
    preschool(edit family).terms = []
    preschool(edit family).top_up_rate = 1
    family.employer_contributions[0].child = "Cal"
    family.subsidies.push(family.subsidies[0])
    family.children[1].bookings.extend(booked("night", [6]))
    preschool(edit family).allowances = [
      Allowance { ..school_year(0), first: date("2026-01-01"), last: date("2026-12-31") },
    ]
    expect run_for(family)
      == refused(`Ada's "Preschool" has an empty list of terms: leave it out to mean always`)

    preschool(edit family).terms = none
    expect run_for(family)
      == refused(`Ada's "Preschool" has a top_up_rate, so it needs an hourly_rate`)

    preschool(edit family).top_up_rate = none
    expect run_for(family) == refused("Acme pays for Cal, who isn't in the family")

    family.employer_contributions[0].child = "Ben"
    expect run_for(family) == refused(`the subsidy from "State Childcare Fund" is listed twice`)

    _ = family.subsidies.pop()
    expect run_for(family)
      == refused(`can't bill Ben for "night" on 2027-01-06: the center has no such session`)

    _ = family.children[1].bookings.pop()
    expect run_for(family)
      == refused(`Ada's "Preschool" has allowances, but none for the booking on 2027-01-04`)

    preschool(edit family).allowances = []
    expect run_for(family) == CommandResult { stdout: text_of(demo_statement) }
  })
}

test "a name can't send control characters to the terminal" with scenarios {
  with_demo(() => {
    printed = run_with(replacing(each("Okafor", "Ada", "Acme", "Preschool", "morning"), `x\u001by`))
    expect printed.exit_code == 0 and not printed.stdout.bytes.has(27)
  })
}

test "a file that can't be read exits with 2" with scenarios {
  with_demo(() => {
    expect run_command("center x")
      == CommandResult { exit_code: 2, stderr: "daycare-fees: \"x\": no such file or folder\n" }
  })
}

test "a wrong option exits with 2" with scenarios {
  with_demo(() => {
    printed = run_command("center family --jsn")
    expect printed.exit_code == 2 and printed.stdout == "" and printed.stderr.contains("--jsn")
  })
}
