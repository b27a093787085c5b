// The import file for the books, which has a row for each line of each invoice.
import csv
import time { Date }
import ./billing { Batch, Bill }
import ./invoice { Line }
import ./money { Money }
import ./wording

// The quantity is always 1, so that the books can't round an amount differently from the invoice.
data Row {
  contact_name: Text,
  invoice_number: Text,
  invoice_date: Date,
  due_date: Date,
  description: Text,
  quantity: Int = 1,
  unit_amount: Money,
  account_code: Text,
  currency: Text,
}

Row is csv.Csv { casing = :pascal }

fn row(batch: Batch, bill: Bill, line: Line) -> Row {
  title = wording.title(line.charge, batch.month)
  Row {
    contact_name: bill.client.party.name,
    invoice_number: bill.number(),
    invoice_date: batch.issued(),
    due_date: batch.due,
    description: "{title}. {wording.explanation(line.charge, batch.month)}",
    unit_amount: line.amount,
    account_code: match line.charge {
      :fee(_) => batch.agency.fee_account
      :overage(_) => batch.agency.overage_account
    },
    currency: batch.agency.currency,
  }
}

// Cells are written unaltered, since names have to match the books'. None comes from the work log.
pub fn import_file(batch: Batch) -> Text {
  var out = csv.Writer.for_programs(',')
  out.write_header<Row>()
  for bill in batch.bills {
    if not bill.invoice.is_owed() { continue }
    for line in bill.invoice.lines {
      out.write_record(row(batch, bill, line)) catch _ { panic("every field of a row fits a cell") }
    }
  }

  out.take_text()
}
