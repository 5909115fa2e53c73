// Examples of how allowances limit funded hours, and of those that are refused. Passing them from
// bill to bill is in carryover.tests.
import server/scenarios { CommandResult }
import ./billing { bill }
import ./bookings { Booking }
import ./center { AgePrice, Session }
import ./demo {
  ada_for_three_days, amounts, at_rates, carried_allowances, demo_amounts, demo_center, demo_family,
  funded, preschool, school_year,
}
import ./family { Child, Family }
import ./funded_hours { placed }
import ./grants { Grant }
import ./main {
  demo_statement, grant_fields, rate_and_allowances, refused, replacing, run_with, text_of,
  with_demo, year_json,
}
import ./samples {
  ada, allowance, booked, date, entry, family_of, grant, january, oak_street, span,
}
import ./statement { Statement }

fn with_allowances(take allowances: List<Allowance>) -> Family {
  var family = demo_family()
  preschool(edit family).allowances = allowances
  family
}

// Bills Ada for January 11 to 17, with a full day on the 11th.
pub fn bill_with_allowances(take allowances: List<Allowance>) -> Statement {
  child = Child {
    ..ada(booked("day", [11])),
    funded_hours: [Grant { ..grant("A", 6, 15), allowances }],
  }

  period = Period { first: january(11), last: january(17) }
  bill(oak_street(), Family { ..family_of([child]), period })
}

test "an allowance holds on its first and last days, and not outside them" {
  limited = Grant { ..grant("A", 1, 15), allowances: [allowance(5, 7, 61), allowance(1, 31, 999)] }
  expect placed([limited], booked("day", [4, 5, 6, 7, 8])) == [
    "A 4 08:00-09:00 6.00",
    "A 5 08:00-09:00 6.00",
    "A 6 08:00-08:01 0.10",
    "A 8 08:00-09:00 6.00",
  ]
}

test "allowances that overlap all apply, in either order" {
  year = allowance(1, 31, 90)
  term = allowance(1, 4, 60)
  limited = Grant { ..grant("A", 6, 15), allowances: each([year, term], [term, year]) }
  expect placed([limited], booked("day", [4, 5, 11]))
    == ["A 4 08:00-09:00 6.00", "A 5 08:00-08:30 3.00"]
}

test "an allowance that's used up or overspent leaves the time to the next scheme" {
  spent = each(
    allowance(4, 4, 0),
    allowance(1, 4, 60, 60),
    allowance(1, 4, 60, 1 << 56),
    allowance(1, 31, 60),
  )
  grants = [Grant { ..grant("A", 6, 15), allowances: [spent] }, grant("B", 1, 15)]
  expect placed(grants, booked("day", [4]), [entry("A", 31, "08:00-18:00")])
    == ["B 4 08:00-09:00 6.00"]
}

test "an allowance counts its own scheme's entries on its dates, on top of minutes_used" {
  limited = Grant { ..grant("A", 6, 15), allowances: [allowance(2, 20, 120, 30)] }
  entries =
    [1, 2, 20, 21].map(day => entry("A", day, "09:00-09:15")) + [entry("B", 5, "09:00-10:00")]
  expect placed([limited], booked("day", [4]), entries) == ["A 4 08:00-09:00 6.00"]
}

test "a scheme whose allowance is spent doesn't cut another's line in two" {
  spent = Grant { ..grant("A", 6, 15), time: span("08:30-12:00"), allowances: [allowance(4, 4, 0)] }
  rated = Grant { ..grant("B", 1, 15), hourly_rate: 5.35 }
  expect placed([spent, rated], booked("day", [4])) == ["B 4 08:00-09:00 5.35"]
}

test "a second scheme takes over at the minute that an allowance runs out" {
  var family = at_rates(ada_for_three_days(), 5)
  preschool(edit family).allowances = [school_year(33750)]
  family.children[0].funded_hours.push(Grant {
    scheme: "Extra",
    funder: "County",
    daily_minutes: 120,
    weekly_minutes: 600,
    time: span("09:00-12:00"),
  })

  statement = bill(demo_center(), family)
  expect funded(statement) == ["4 09:00-15:00", "5 09:00-10:30", "5 10:30-12:00", "7 09:00-11:00"]
  expect statement.accounts[0].funded.map(part => part.scheme)
    == ["Preschool", "Preschool", "Extra", "Extra"]
  expect amounts(statement)
    == ["bill 209.25", "City Council 37.50", "County 22.75", "parents 149.00"]
  expect carried_allowances(statement) == ["2026-09-01 2027-08-31 34200"]
}

test "a new year's allowance takes over from one that's spent" {
  statement = bill(
    demo_center(),
    with_allowances([
      Allowance { ..school_year(34200), first: date("2026-01-01"), last: date("2026-12-31") },
      Allowance { ..school_year(0), first: january(1), last: date("2027-12-31") },
    ]),
  )
  expect amounts(statement) == demo_amounts
  expect carried_allowances(statement) == ["2027-01-01 2027-12-31 900"]
}

test "an empty list of allowances is the same as none" with scenarios {
  with_demo(() => {
    expect run_with(grant_fields(`"allowances": []`))
      == CommandResult { stdout: text_of(demo_statement) }
  })
}

test "an allowance needs minutes_used if it starts before the period and reaches into it" {
  last = each(11, 17, 31)
  expect bill_with_allowances([allowance(10, last, 60)]) fails :allowance_needs_minutes_used(
    "Ada",
    "A",
    _,
  )
  expect bill_with_allowances([allowance(10, last, 60, 0)]).claims["Council"].amount == 6
}

test "an allowance that's over before the period may have any minutes_used" {
  over = allowance(1, 10, 60, each(none, 0, 999))
  expect bill_with_allowances([over, allowance(11, 11, 360)]).claims["Council"].amount == 36
}

test "an allowance that doesn't start before the period can't have been used" {
  first = each(11, 12, 18)
  expect bill_with_allowances([allowance(first, 31, 360, 1)]) fails :allowance_used_too_soon(
    "Ada",
    "A",
    _,
  )
  unused = allowance(first, 31, 360, each(none, 0))
  expect bill_with_allowances([unused, allowance(11, 11, 360)]).claims["Council"].amount == 36
}

test "two allowances may share a first or a last day, but not both" {
  allowances = [allowance(11, 20, 60), allowance(11, 21, 60), allowance(12, 20, 60)]
  expect bill_with_allowances(allowances).claims["Council"].amount == 6
  expect bill_with_allowances(allowances + [allowance(11, 20, 90)]) fails :repeated_allowance(
    "Ada",
    "A",
    _,
  )
}

test "a wrong allowance is named, and nothing is billed" with scenarios {
  with_demo(() => {
    name = `Ada's "Preschool" allowance for 2026-09-01 to 2027-08-31`
    expect run_with(rate_and_allowances([year_json.replace(`, "minutes_used": 33750`, "")]))
      == refused("{name} starts before the bill, so it needs minutes_used")
    expect run_with(rate_and_allowances([year_json, year_json]))
      == refused("{name} is listed twice")

    swapped =
      `{"first": "2027-08-31", "last": "2026-09-01", "minutes": 34200, "minutes_used": 33750}`
    expect run_with(rate_and_allowances([swapped]))
      == refused(`family: "children[0].funded_hours[0].allowances[0]": ends before it starts`)

    spring = `{"first": "2027-01-06", "last": "2027-03-31", "minutes": 240, "minutes_used": 1}`
    expect run_with(rate_and_allowances([year_json, spring])) == refused(
      `Ada's "Preschool" allowance for 2027-01-06 to 2027-03-31 doesn't start before the bill, `
        + "so it can't have minutes_used"
    )
  })
}

test "a booking before, between or after the allowances is refused, even if it would get no hours" {
  var center = oak_street()
  prices = [AgePrice { from_months: 0, price: 0 }]
  center.sessions["trial"] = Session { time: span("08:00-18:00"), prices }
  base = Grant { ..grant("A", 6, 15), allowances: [allowance(8, 9, 60), allowance(5, 6, 60)] }
  (session, limited) = each(
    ("day", base),
    ("trial", base),
    ("day", Grant { ..base, time: span("19:00-20:00") }),
    ("day", Grant { ..base, weekly_minutes: 0 }),
  )
  day = each(4, 7, 10)
  child = Child { ..ada(booked(session, [20, 9, day, 5])), funded_hours: [limited] }
  expect bill(center, family_of([child])) fails :needs_allowance("Ada", "A", missed)
    and missed == january(day)
}

test "a booking outside the period is refused as that, and not for its allowance" {
  child = Child {
    ..ada([Booking { date: date("2026-01-04"), session: "day" }]),
    funded_hours: [Grant { ..grant("A", 6, 15), allowances: [allowance(1, 31, 60)] }],
  }

  expect bill(oak_street(), family_of([child])) fails :bad_booking("Ada", _, :outside_period)
}

test "a date that's outside the grant's terms needs no allowance" {
  ending = Allowance { ..school_year(33900), last: january(5) }
  var family = with_allowances([ending])
  preschool(edit family).terms = [ending.dates()]
  statement = bill(demo_center(), family)
  expect funded(statement) == ["4 09:00-14:00"]
  expect statement.total == 347.40 and statement.parents_owe == 164.90
  expect statement.claims["City Council"].amount == 32.50
}

test "a date that isn't booked needs no allowance" {
  statement = bill(demo_center(), with_allowances([allowance(4, 5, 600), allowance(7, 7, 120)]))
  expect statement.total == 348.30 and statement.parents_owe == 127.78
  expect statement.claims["City Council"].amount == 78
}

test "a booked date that no allowance holds is named, and nothing is billed" with scenarios {
  with_demo(() => {
    (allowance, date) = each(
      (
        `{"first": "2026-01-01", "last": "2026-12-31", "minutes": 34200, "minutes_used": 34200}`,
        "2027-01-04",
      ),
      (
        `{"first": "2026-09-01", "last": "2027-01-05", "minutes": 34200, "minutes_used": 33900}`,
        "2027-01-07",
      ),
      (`{"first": "2027-01-07", "last": "2027-01-07", "minutes": 120}`, "2027-01-04"),
    )
    expect run_with(grant_fields(`"allowances": [` + allowance + "]"))
      == refused(`Ada's "Preschool" has allowances, but none for the booking on ` + date)
  })
}
