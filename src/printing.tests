// The claims stop at the Statement, so these tests read the printed page back, as a parent would.
import random
import ./billing { bill }
import ./money { Percentage }
import ./random_families { any_center, any_family }

fn any_statement(seed: u64) -> Statement {
  var rng = random.new(seed)
  center = any_center(edit rng)
  bill(center, any_family(edit rng))
}

// The parts of the page below its title: one for each child, then the totals, then any carryovers.
fn sections_of(statement: Statement) -> List<Text> {
  var sections = statement_text(statement).split_text("\n\n").map(section => "{section}")
  _ = sections.remove(0)
  sections
}

// The last figure on each line that has columns. Headings and explanations have none.
fn total_column(section: Str) -> List<Money> {
  section.lines().filter_map(line => {
    (before, figure) = line.cut_last(' ')
    if before.ends_with(" ") { Money.read((try figure).replace(",", "")) } else { none }
  })
}

test "a child's printed lines add up to what's left for the parents" (seed: u64) {
  statement = any_statement(seed)
  sections = sections_of(statement)
  for i, account in statement.accounts {
    figures = total_column(sections[i])
    full_price = account.visits.size
    left = figures.size - 1
    expect sections[i].starts_with(account.child)
    expect figures[..full_price].sum() == figures[full_price]
    expect figures[full_price..left].sum() == figures[left]
    expect figures[left] == account.due.care + account.due.meals
  }
}

test "the printed totals add up, and show each funder's claim" (seed: u64) {
  statement = any_statement(seed)
  totals = sections_of(statement)[statement.accounts.size]
  figures = total_column(totals)
  bill_total = figures.size - statement.claims.size - 2
  expect figures[..bill_total].sum() == figures[bill_total]
  expect figures[bill_total..figures.size - 1].sum() == statement.parents_owe
  expect figures.last() == statement.parents_owe
  for funder, owed in statement.claims {
    line = try totals.lines().first_where(each => each.starts_with("  Claimed from {funder} "))
    expect total_column(line) == [-owed.amount]
  }
}

// The minutes in "2 h" or "2 h 30 min".
fn minutes_in(duration: Str) -> Int {
  numbers = duration.words().filter_map(word => word.to_int())
  60 * numbers[0] + numbers[1..].sum()
}

test "a child's printed hours and percentages are those on the account" (seed: u64) {
  statement = any_statement(seed)
  sections = sections_of(statement)
  for i, account in statement.accounts {
    hours = sections[i].lines().filter_map(line => line.strip_prefix("  Funded hours: "))
    expect hours.sum(minutes_in) == account.funded.sum(part => part.time.end - part.time.start)

    var percents = account.payments.map(payment => payment.terms.percent else 100)
    if account.discount.amount > 0 { percents.insert(0, account.discount.percent) }
    if account.discount.not_applied > 0 { percents.insert(0, account.discount.not_applied) }
    expect sections[i].words().filter_map(word => Percentage.read(try word.strip_suffix("%")))
      == percents
  }
}

test "the printed carryover gives back each scheme's minutes" (seed: u64) {
  statement = any_statement(seed)
  sections = sections_of(statement)
  end = sections.size - (if statement.allowance_carryover.is_empty() { 0 } else { 1 })
  lines = sections[statement.accounts.size + 1..end].join("").lines()
  expect lines.is_empty() == statement.carryover.is_empty()
  for i, entry in statement.carryover {
    time = try lines[i + 1].strip_prefix("  {entry.child}, {entry.scheme}: ")
    expect minutes_in(time) == entry.minutes_used
  }
}

test "the page ends with each carried allowance's minutes" (seed: u64) {
  statement = any_statement(seed)
  (_, section) = statement_text(statement).cut_text("\n\nAllowances used so far\n")
  expect (section is none) == statement.allowance_carryover.is_empty()

  lines = (section else "").lines()
  expect lines.size == statement.allowance_carryover.size
  for i, item in statement.allowance_carryover {
    used = try lines[i].strip_prefix("  {item.child}, {item.scheme}, {item.first} to {item.last}: ")
    (here, others) = used.cut_text(", plus ")
    expect here.strip_suffix(" minutes")?.to_int() == item.minutes_used
    expect (others is none) == (item.minutes_elsewhere == 0)
    if others is some(text) {
      expect text.strip_suffix(" on other bills")?.to_int() == item.minutes_elsewhere
    }
  }
}

test "a child's section gives back the top-ups" (seed: u64) {
  statement = any_statement(seed)
  sections = sections_of(statement)
  for i, account in statement.accounts {
    figures =
      sections[i].lines().filter_map(line => line.strip_prefix("  Top-up included in your fee: "))
    expect figures.filter_map(each => Money.read(each)).sum()
      == account.funded.sum(part => part.top_up)
  }
}

test "a child's section gives back each scheme's minutes on other bills" (seed: u64) {
  statement = any_statement(seed)
  sections = sections_of(statement)
  for i, account in statement.accounts {
    lines = sections[i].lines().filter_map(line => line.strip_prefix("  Funded on other bills: "))
    expect lines.size == account.funded_elsewhere.size
    for at, total in account.funded_elsewhere {
      expect minutes_in(try lines[at].strip_prefix("{total.scheme}, ")) == total.minutes
    }
  }
}
