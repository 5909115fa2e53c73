// The demo's center and family, for the examples that the owner worked out by hand.
import json
import ./allowances { Allowance }
import ./bookings { Booking }
import ./center { Center }
import ./elsewhere { FundedElsewhere }
import ./family { Child, Family }
import ./grants { Grant }
import ./money { Amount }
import ./printing { statement_text }
import ./samples { booked, date }
import ./statement { Statement }

pub const center_json: [u8] = embed "../demo/center.json"
pub const family_json: [u8] = embed "../demo/family.json"

pub fn demo_center() -> Center { json.decode<Center>(center_json) }

pub fn demo_family() -> Family { json.decode<Family>(family_json) }

pub const demo_amounts: List<Text> = [
  "bill 350.25",
  "City Council 97.50",
  "State Childcare Fund 85.50",
  "Acme 50.00",
  "parents 117.25",
]

// The demo's Ada, with her Preschool grant and no contributions, from January 4 to 10.
pub fn ada_alone(
  take bookings: List<Booking>,
  take funded_elsewhere: List<FundedElsewhere> = [],
) -> Family {
  demo = demo_family()
  Family {
    name: demo.name,
    period: demo.period,
    children: [Child { ..demo.children[0], bookings, funded_elsewhere }],
  }
}

pub fn ada_for_three_days() -> Family { ada_alone(booked("full day", [4, 5, 7])) }

// Ada's Preschool grant, for a test to change.
pub fn preschool(edit family: Family) -> edit Grant { family.children[0].funded_hours[0] }

// Gives Ada's Preschool grant these rates.
pub fn at_rates(take family: Family, hourly_rate: Amount?, top_up_rate: Amount? = none) -> Family {
  preschool(edit family).hourly_rate = hourly_rate
  preschool(edit family).top_up_rate = top_up_rate
  family
}

pub fn school_year(minutes_used: Size) -> Allowance {
  Allowance { first: date("2026-09-01"), last: date("2027-08-31"), minutes: 34200, minutes_used }
}

// Ada's funded time, each by its day of January.
pub fn funded(statement: Statement) -> List<Text> {
  statement.accounts[0].funded.map(part => "{part.date.day} {part.time}")
}

pub fn amounts(statement: Statement) -> List<Text> {
  claimed = statement.claims.map((funder, owed) => "{funder} {owed.amount}")
  ["bill {statement.total}"] + claimed + ["parents {statement.parents_owe}"]
}

// The page, without the padding between its columns.
pub fn unpadded_page(statement: Statement) -> Text {
  statement_text(statement).lines().map(line => line.words().list().join(" ")).join("\n")
}

pub fn carried_allowances(statement: Statement) -> List<Text> {
  statement.allowance_carryover.map(
    carried => "{carried.first} {carried.last} {carried.minutes_used}"
  )
}
