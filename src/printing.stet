// Lays a statement out for a parent to read, so that each figure follows from the lines above it.
import printf
import unicode
import ./account { Account, Costs }
import ./billing { Statement }
import ./money { Money }

type Row = List<Text>

pub fn statement_text(statement: Statement) -> Text {
  var rows = List<Row>()
  for account in statement.accounts {
    rows.append(account_rows(account))
    rows.push([])
  }

  rows.push(total_row("Total bill", statement.total))
  rows.push(total_row("You owe", statement.parents_owe))

  title = "{statement.center}: statement for {statement.family}"
  dates = "{statement.period.first} to {statement.period.last}"
  "{printf.replace_control_chars(title)}\n{dates}\n\n{columns(rows)}"
}

fn account_rows(account: Account) -> List<Row> {
  var rows: List<Row> = [[account.child, "Care", "Meals", "Total"]]
  for visit in account.visits {
    costs = Costs { care: visit.care, meals: visit.meals }
    rows.push(costs_row("  {visit.date} {visit.time} {visit.session}", costs))
  }

  rows.push(costs_row("  Full price", account.charged()))
  rows.push(costs_row("  Left for you", account.due))
  rows
}

fn costs_row(label: Str, costs: Costs) -> Row {
  [label, figure(costs.care), figure(costs.meals), figure(costs.total())]
}

fn total_row(label: Str, amount: Money) -> Row { [label, "", "", figure(amount)] }

fn figure(amount: Money) -> Text { amount.text().with_commas() }

fn columns(rows: [Row]) -> Text { unicode.format_table(rows, [:left, :right, :right, :right]) }
