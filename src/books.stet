// The import file for the books, which has a row for each line of each invoice.
import csv
import time { Date }
import ./billing { Batch, Bill }
import ./invoice { Line }
import ./money { Money }
import ./wording

// The quantity is always 1, so that the books can't round an amount differently from the invoice.
data Row {
  contact_name: Text,
  invoice_number: Text,
  invoice_date: Date,
  due_date: Date,
  description: Text,
  quantity: Int = 1,
  unit_amount: Money,
  account_code: Text,
  currency: Text,
}

Row is csv.Csv { casing = :pascal }

fn row(batch: Batch, bill: Bill, line: Line) -> Row {
  claim result.posts(bill, line)

  title = wording.title(line.charge, batch.month)
  Row {
    contact_name: bill.client.party.name,
    invoice_number: bill.number(),
    invoice_date: batch.issued(),
    due_date: batch.due,
    description: "{title}. {wording.explanation(line.charge, batch.month)}",
    unit_amount: line.amount,
    account_code: match line.charge {
      :fee(_) => batch.agency.fee_account
      :overage(_) => batch.agency.overage_account
      :correction(_) => batch.agency.correction_account else batch.agency.overage_account
      :discount(_) => batch.agency.discount_account else batch.agency.fee_account
    },
    currency: batch.agency.currency,
  }
}

// A row has its own invoice's client and number, and its own line's amount.
spec fn Row.posts(self, bill: Bill, line: Line) -> Bool {
  @contact_name == bill.client.party.name
    and @invoice_number == bill.number()
    and @quantity == 1
    and @unit_amount == line.amount
}

fn rows(batch: Batch) -> List<Row> {
  // The books get each line of each invoice once, in order, and nothing else.
  spec sent = batch.bills.filter(bill => bill.invoice.is_sent())
  claim result == sent.flat_map(bill => bill.invoice.lines.map(line => row(batch, bill, line)))

  // No charge or credit is left out of them.
  claim result.sum(each => each.unit_amount.units)
    == batch.bills.sum(bill => bill.invoice.total.units)

  var all = List<Row>()
  for at, bill in batch.bills {
    invariant all.sum(each => each.unit_amount.units)
      == batch.bills[..at].sum(done => done.invoice.total.units)

    if not bill.invoice.is_sent() { continue }
    own = bill.invoice.lines.map(line => row(batch, bill, line))
    prove every i in 0..own.size { own[i].unit_amount == bill.invoice.lines[i].amount }
    all.append(own)
  }

  all
}

// Cells are written unaltered, since names have to match the books'. None comes from the work log.
pub fn import_file(batch: Batch) -> Text {
  // Each row is handed to the writer once, in order.
  claim csv.Writer.write_record.calls.size == rows(batch).size
  claim before csv.Writer.write_record<Row>(_, written) {
    rows(batch).get(csv.Writer.write_record.calls.size) == written
  }

  var out = csv.Writer.for_programs(',')
  out.write_header<Row>()
  for each in rows(batch) {
    out.write_record(each) catch _ { panic("every field of a row fits a cell") }
  }

  out.take_text()
}
