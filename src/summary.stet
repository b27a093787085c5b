// What the bookkeeper sees in the terminal.
import printf
import unicode
import ./billing { Batch, Bill }
import ./hours
import ./money

pub fn of(batch: Batch, warnings: [Text]) -> Text {
  var text = totals(batch)
  if not warnings.is_empty() { text += "\nCheck before you send:\n" }
  for warning in warnings { text += "{line(warning)}\n" }
  text
}

pub fn line(warning: Str) -> Text { "- {printf.replace_control_chars(warning)}" }

fn totals(batch: Batch) -> Text {
  var rows: List<List<Text>> = [
    ["Client", "Logged", "Covered", "Charged", "Carried", batch.agency.currency],
  ]
  for bill in batch.bills {
    if bill.statement is not none or bill.invoice.is_sent() { rows.push(row(bill)) }
  }

  rows.push(["Total", "", "", "", "", money.show(batch.total)])
  unicode.format_table(rows, [:left, :right, :right, :right, :right, :right])
}

fn row(bill: Bill) -> List<Text> {
  [logged, covered, charged, carried] = match bill.statement {
    some(statement) => [
      statement.logged(),
      statement.covered(),
      statement.charged(),
      statement.remaining(),
    ]
    none => [0; 4]
  }

  [
    bill.client.id,
    hours.show(logged),
    hours.show(covered),
    hours.show(charged),
    hours.show(carried),
    if bill.invoice.is_sent() { money.show(bill.invoice.total) } else { "no invoice" },
  ]
}
