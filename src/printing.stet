// Lays a statement out for a parent to read, so that each figure follows from the lines above it.
import daycare_fees {
  Account, AllowanceCarryover, Carryover, Costs, Discount, FundedTime, Money, Payment, Percent,
  Statement,
}
import printf
import unicode

type Row = List<Text>

// A line below the table. The table's first column is at least as wide as `label`. `ending` doesn't
// count toward that, or time on other bills would move every figure on the page.
data Note { label: Text, ending: Text }

pub fn statement_text(statement: Statement) -> Text {
  notes = carryover_notes(statement.carryover) + allowance_notes(statement.allowance_carryover)
  label_width = notes.map(note => unicode.display_width(note.label)).max() else 0

  var rows = List<Row>()
  for account in statement.accounts {
    rows.append(account_rows(account))
    rows.push([])
  }

  rows.push(total_row("Full price", statement.accounts.sum(account => account.charged().total())))
  waived = statement.accounts.sum(account => account.waived())
  if waived > 0 { rows.push(total_row("  Waived by the center", -waived)) }
  discounts = statement.accounts.sum(account => account.discount.amount)
  if discounts > 0 { rows.push(total_row("  Sibling discounts", -discounts)) }
  rows.push(total_row("Total bill", statement.total))
  for funder, owed in statement.claims {
    rows.push(total_row("  Claimed from {funder}", -owed.amount))
  }

  rows.push(total_row(unicode.pad_end("You owe", label_width), statement.parents_owe))

  title = "{statement.center}: statement for {statement.family}"
  dates = "{statement.period.first} to {statement.period.last}"
  below = notes.map(note => "{note.label}{note.ending}\n").join("")
  "{printf.replace_control_chars(title)}\n{dates}\n\n{columns(rows)}{below}"
}

fn account_rows(account: Account) -> List<Row> {
  var rows: List<Row> = [[account.child, "Care", "Meals", "Total"]]
  for visit in account.visits {
    costs = Costs { care: visit.care, meals: visit.meals }
    rows.push(costs_row("  {visit.date} {visit.time} {visit.session}", costs))
  }

  rows.push(costs_row("  Full price", account.charged()))
  if not account.funded.is_empty() { rows.append(funded_rows(account)) }
  for total in account.funded_elsewhere {
    rows.push(["  Funded on other bills: {total.scheme}, {duration(total.minutes)}"])
  }

  if account.discount.amount > 0 { rows.push(discount_row(account.discount)) }
  if account.discount.not_applied > 0 { rows.push(not_applied_row(account.discount)) }
  for payment in account.payments { rows.append(payment_rows(payment)) }
  rows.push(costs_row("  Left for you", account.due))
  rows
}

fn funded_rows(account: Account) -> List<Row> {
  funded = account.funded
  var rows: List<Row> = [["  Funded hours: {duration(funded.sum(part => part.time.minutes()))}"]]
  for part in funded { rows.push(funded_row(part)) }

  waived = Costs { care: account.waived(), meals: 0 }
  if waived.care > 0 { rows.push(deduction_row("  Waived by the center", waived)) }
  top_up = funded.sum(part => part.top_up)
  if top_up > 0 {
    rows.push(["  Top-up included in your fee: {figure(top_up)}"])
  }

  rows
}

fn funded_row(part: FundedTime) -> Row {
  var label = "    {part.date} {part.time} {part.scheme} ({part.funder})"
  if part.hourly_rate is some(rate) { label.add(" at {figure(rate)}/h") }
  deduction_row(label, Costs { care: part.amount, meals: 0 })
}

fn discount_row(discount: Discount) -> Row {
  label = "  Sibling discount: {percentage(discount.percent)} of {figure(discount.fee)}"
  deduction_row(label, Costs { care: discount.amount, meals: 0 })
}

fn not_applied_row(discount: Discount) -> Row {
  ["  Agreed discount of {percentage(discount.not_applied)} not applied: highest fee"]
}

fn payment_rows(payment: Payment) -> List<Row> {
  terms = payment.terms
  source = match payment.source {
    :subsidy => "Subsidy"
    :employer => "Employer"
  }

  [deduction_row("  {source}: {terms.funder}", payment.paid), ["    {payment_rule(payment)}"]]
}

// As in "share of 80.00: 40% of 250.00, up to 80.00".
fn payment_rule(payment: Payment) -> Text {
  terms = payment.terms
  amount = terms.amount(payment.eligible)
  var rule = if payment.paid.total() < amount { "share of {figure(amount)}: " } else { "" }
  rule.add("{percentage(terms.percent else 100)} of {figure(payment.eligible)}")
  if terms.up_to is some(limit) { rule.add(", up to {figure(limit)}") }
  rule
}

fn percentage(percent: Percent) -> Text { "{percent.text().without_trailing_zeros()}%" }

fn carryover_notes(carryover: [Carryover]) -> List<Note> {
  section("Funded hours used so far in this bill's last week", carryover.map(carried => {
    Note("  {carried.child}, {carried.scheme}: {duration(carried.minutes_used)}")
  }))
}

fn allowance_notes(carryover: [AllowanceCarryover]) -> List<Note> {
  section("Allowances used so far", carryover.map(carried => {
    name = "{carried.child}, {carried.scheme}, {carried.first} to {carried.last}"
    elsewhere = carried.minutes_elsewhere
    ending = if elsewhere > 0 { ", plus {elsewhere} on other bills" } else { "" }
    Note("  {name}: {carried.minutes_used} minutes", ending)
  }))
}

fn section(heading: Str, notes: List<Note>) -> List<Note> {
  if notes.is_empty() { [] } else { [Note(""), Note(heading)] + notes }
}

// The label is laid out as a table of one cell, so that its names are made safe as the rows' are.
fn Note.new(label: Str, ending: Str = "") -> Note {
  Note { label: columns([[label]]).trim_suffix("\n"), ending }
}

fn duration(minutes: Int) -> Text {
  if minutes % 60 == 0 { "{minutes / 60} h" } else { "{minutes / 60} h {minutes % 60} min" }
}

fn deduction_row(label: Str, costs: Costs) -> Row {
  [label, deduction(costs.care), deduction(costs.meals), figure(-costs.total())]
}

fn deduction(amount: Money) -> Text {
  if amount == 0 { "" } else { figure(-amount) }
}

fn costs_row(label: Str, costs: Costs) -> Row {
  [label, figure(costs.care), figure(costs.meals), figure(costs.total())]
}

fn total_row(label: Str, amount: Money) -> Row { [label, "", "", figure(amount)] }

fn figure(amount: Money) -> Text { amount.text().with_commas() }

fn columns(rows: [Row]) -> Text { unicode.format_table(rows, [:left, :right, :right, :right]) }
