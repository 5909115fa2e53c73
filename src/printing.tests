// The claims stop at the Statement, so these tests read the printed page back, as a parent would.
// Those of random statements come first, and then examples of the layout.
import random
import ./allowances { Allowance }
import ./billing { bill }
import ./calendar { Period }
import ./demo { demo_center, demo_family, preschool, school_year, unpadded_page }
import ./elsewhere { FundedElsewhere }
import ./family { Family }
import ./money { Percentage }
import ./random_families { any_center, any_family }
import ./samples { booked, date, entry, january, span }

fn any_statement(seed: u64) -> Statement {
  var rng = random.new(seed)
  center = any_center(edit rng)
  bill(center, any_family(edit rng))
}

// The parts of the page below its title: one for each child, then the totals, then any carryovers.
fn sections_of(statement: Statement) -> List<Text> {
  var sections = statement_text(statement).split_text("\n\n").map(section => "{section}")
  _ = sections.remove(0)
  sections
}

// The last figure on each line that has columns. Headings and explanations have none.
fn total_column(section: Str) -> List<Money> {
  section.lines().filter_map(line => {
    (before, figure) = line.cut_last(' ')
    if before.ends_with(" ") { Money.read((try figure).replace(",", "")) } else { none }
  })
}

// The line of the parents' total has every column, so it's as wide as they are together.
fn width_of(statement: Statement) -> Int {
  statement_text(statement).lines().first_where(line => line.starts_with("You owe"))?.size
    else panic("every page has that line")
}

// The demo's Ben, as an only child with no contributions.
fn ben_alone() -> Family {
  demo = demo_family()
  Family { name: demo.name, period: demo.period, children: [demo.children[1]] }
}

test "a child's printed lines add up to what's left for the parents" (seed: u64) {
  statement = any_statement(seed)
  sections = sections_of(statement)
  for i, account in statement.accounts {
    figures = total_column(sections[i])
    full_price = account.visits.size
    left = figures.size - 1
    expect sections[i].starts_with(account.child)
    expect figures[..full_price].sum() == figures[full_price]
    expect figures[full_price..left].sum() == figures[left]
    expect figures[left] == account.due.care + account.due.meals
  }
}

test "the printed totals add up, and show each funder's claim" (seed: u64) {
  statement = any_statement(seed)
  totals = sections_of(statement)[statement.accounts.size]
  figures = total_column(totals)
  bill_total = figures.size - statement.claims.size - 2
  expect figures[..bill_total].sum() == figures[bill_total]
  expect figures[bill_total..figures.size - 1].sum() == statement.parents_owe
  expect figures.last() == statement.parents_owe
  for funder, owed in statement.claims {
    line = try totals.lines().first_where(each => each.starts_with("  Claimed from {funder} "))
    expect total_column(line) == [-owed.amount]
  }
}

// The minutes in "2 h" or "2 h 30 min".
fn minutes_in(duration: Str) -> Int {
  numbers = duration.words().filter_map(word => word.to_int())
  60 * numbers[0] + numbers[1..].sum()
}

test "a child's printed hours and percentages are those on the account" (seed: u64) {
  statement = any_statement(seed)
  sections = sections_of(statement)
  for i, account in statement.accounts {
    hours = sections[i].lines().filter_map(line => line.strip_prefix("  Funded hours: "))
    expect hours.sum(minutes_in) == account.funded.sum(part => part.time.end - part.time.start)

    var percents = account.payments.map(payment => payment.terms.percent else 100)
    if account.discount.amount > 0 { percents.insert(0, account.discount.percent) }
    if account.discount.not_applied > 0 { percents.insert(0, account.discount.not_applied) }
    expect sections[i].words().filter_map(word => Percentage.read(try word.strip_suffix("%")))
      == percents
  }
}

test "the printed carryover gives back each scheme's minutes" (seed: u64) {
  statement = any_statement(seed)
  sections = sections_of(statement)
  end = sections.size - (if statement.allowance_carryover.is_empty() { 0 } else { 1 })
  lines = sections[statement.accounts.size + 1..end].join("").lines()
  expect lines.is_empty() == statement.carryover.is_empty()
  for i, carried in statement.carryover {
    time = try lines[i + 1].strip_prefix("  {carried.child}, {carried.scheme}: ")
    expect minutes_in(time) == carried.minutes_used
  }
}

test "the page ends with each carried allowance's minutes" (seed: u64) {
  statement = any_statement(seed)
  (_, section) = statement_text(statement).cut_text("\n\nAllowances used so far\n")
  expect (section is none) == statement.allowance_carryover.is_empty()

  lines = (section else "").lines()
  expect lines.size == statement.allowance_carryover.size
  for i, carried in statement.allowance_carryover {
    used = try lines[i].strip_prefix(
      "  {carried.child}, {carried.scheme}, {carried.first} to {carried.last}: "
    )
    (here, others) = used.cut_text(", plus ")
    expect here.strip_suffix(" minutes")?.to_int() == carried.minutes_used
    expect (others is none) == (carried.minutes_elsewhere == 0)
    if others is some(text) {
      expect text.strip_suffix(" on other bills")?.to_int() == carried.minutes_elsewhere
    }
  }
}

test "a child's section gives back the top-ups" (seed: u64) {
  statement = any_statement(seed)
  sections = sections_of(statement)
  for i, account in statement.accounts {
    figures =
      sections[i].lines().filter_map(line => line.strip_prefix("  Top-up included in your fee: "))
    expect figures.filter_map(each => Money.read(each)).sum()
      == account.funded.sum(part => part.top_up)
  }
}

test "a child's section gives back each scheme's minutes on other bills" (seed: u64) {
  statement = any_statement(seed)
  sections = sections_of(statement)
  for i, account in statement.accounts {
    lines = sections[i].lines().filter_map(line => line.strip_prefix("  Funded on other bills: "))
    expect lines.size == account.funded_elsewhere.size
    for at, total in account.funded_elsewhere {
      expect minutes_in(try lines[at].strip_prefix("{total.scheme}, ")) == total.minutes
    }
  }
}

test "the minutes on other bills don't move the page's columns" {
  var family = demo_family()
  preschool(edit family).allowances = [school_year(0)]
  page = statement_text(bill(demo_center(), family))
  family.children[0].funded_elsewhere = [entry("Preschool", 20, "09:00-15:00")]
  expect statement_text(bill(demo_center(), family))
    == "{page.trim_end()}, plus 360 on other bills\n"
}

test "an allowance's line widens the first column, apart from its minutes on other bills" {
  var family = demo_family()
  family.period = Period { first: january(4), last: january(7) }
  family.children[0].funded_elsewhere = [
    FundedElsewhere { scheme: "Preschool", date: date("2026-10-01"), time: span("09:00-15:00") },
  ]
  preschool(edit family).allowances = [
    school_year(33000),
    Allowance { first: january(1), last: date("2027-03-31"), minutes: 9000, minutes_used: 0 },
  ]

  statement = bill(demo_center(), family)
  expect statement.total == 349.60 and statement.parents_owe == 120.76
  expect statement.claims["City Council"].amount == 91
  expect width_of(statement) == 80 and width_of(bill(demo_center(), demo_family())) == 74
  expect statement_text(statement).lines().last_items(6) == [
    "Funded hours used so far in this bill's last week",
    "  Ada, Preschool: 14 h",
    "",
    "Allowances used so far",
    "  Ada, Preschool, 2026-09-01 to 2027-08-31: 33840 minutes, plus 360 on other bills",
    "  Ada, Preschool, 2027-01-01 to 2027-03-31: 840 minutes",
  ]
}

test "the line for a discount that's not applied widens the first column" {
  var family = ben_alone()
  plain = bill(demo_center(), family)
  expect plain.parents_owe == 139.50 and width_of(plain) == 56

  family.children[0].sibling_discount = 25
  agreed = bill(demo_center(), family)
  expect agreed.parents_owe == 139.50 and width_of(agreed) == 72
}

test "thousands have commas, in the columns and in a contribution's rule" {
  var family = Family { ..demo_family(), period: Period { first: january(4), last: january(31) } }
  _ = family.children.remove(0)
  weekdays = [4, 11, 18, 25].flat_map(monday => List.filled_by(5, day => monday + day))
  family.children[0].bookings = booked("full day", weekdays)
  lines = unpadded_page(bill(demo_center(), family)).lines().map(line => "{line}")
  expect lines.has("Full price 1,600.00 170.00 1,770.00")
  expect lines.has("40% of 1,600.00, up to 100.00")
  expect lines.last() == "You owe 1,620.00"
}

test "the page of a family with no children has just its totals" {
  family = Family { ..demo_family(), children: [], employer_contributions: [] }
  statement = bill(demo_center(), family)
  expect statement.claims.is_empty()
  expect statement_text(statement) == """
    Oak Street Daycare: statement for the Okafor family
    2027-01-04 to 2027-01-10

    Full price      0.00
    Total bill      0.00
    You owe         0.00

    """
}

test "a name below the table is made safe, and takes the columns that it's seen to" {
  var family = demo_family()
  preschool(edit family).allowances = [school_year(0)]
  plain = bill(demo_center(), family)

  family.children[0].name = "\u{200e}\n愛"
  odd = bill(demo_center(), family)
  expect width_of(odd) == width_of(plain)
  expect statement_text(odd).lines().last()
    == "  \u{fffd}愛, Preschool, 2026-09-01 to 2027-08-31: 900 minutes"
}
