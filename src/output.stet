// The month's folder: what goes in it, and how it's saved.
import file_trees
import json
import system
import time { YearMonth }
import ./billing { Batch, Bill }
import ./books
import ./invoice_page
import ./ledger { Statement }
import ./saved_record { Record }
import ./statement_page

const import_name = "import.csv"
const invoice_ending = "-invoice.html"
const statement_ending = "-statement.html"

pub data File { name: Text, text: Text }

pub fn files(batch: Batch) -> List<File> {
  // Each of a bill's statements has a page, and so does its invoice if that's sent. There are no
  // others.
  claim result.size
    == 2
      + batch.bills.count(bill => bill.statement is not none)
      + batch.bills.count(bill => bill.invoice.is_sent())
      + batch.bills.sum(bill => bill.revised.size)
  claim every bill in batch.bills {
    (if bill.statement is some(own) { result.has(statement_file(batch, bill, own)) } else { true })
      and (if bill.invoice.is_sent() { result.has(invoice_file(batch, bill)) } else { true })
  }

  claim every bill in batch.bills {
    every past in bill.revised { result.has(revised_file(batch, bill, past)) }
  }

  var all: List<File> = [
    File { name: import_name, text: books.import_file(batch) },
    File { name: saved_record.file_name, text: json.encode(saved_record.of(batch)) },
  ]
  for bill in batch.bills {
    if bill.statement is some(own) { all.push(statement_file(batch, bill, own)) }
    if bill.invoice.is_sent() { all.push(invoice_file(batch, bill)) }
    all.append(bill.revised.map(past => revised_file(batch, bill, past)))
  }

  all
}

fn page_name(month: YearMonth, id: Str, ending: Str) -> Text { "{month}-{id}{ending}" }

fn revised_ending(corrected: YearMonth) -> Text { "-revised-{corrected}.html" }

fn statement_file(batch: Batch, bill: Bill, statement: Statement) -> File {
  File {
    name: page_name(batch.month, bill.client.id, statement_ending),
    text: statement_page.render(batch, bill, statement).text(),
  }
}

fn revised_file(batch: Batch, bill: Bill, statement: Statement) -> File {
  File {
    name: page_name(batch.month, bill.client.id, revised_ending(statement.month)),
    text: statement_page.render_revised(batch, bill, statement).text(),
  }
}

fn invoice_file(batch: Batch, bill: Bill) -> File {
  File {
    name: page_name(batch.month, bill.client.id, invoice_ending),
    text: invoice_page.render(batch, bill).text(),
  }
}

// The names that `files` gave to the run that saved this record.
pub fn names_saved_with(record: Record, month: YearMonth) -> List<Text> {
  var names: List<Text> = [import_name, saved_record.file_name]
  for id, billed in record.clients {
    if billed.has_statement { names.push(page_name(month, id, statement_ending)) }
    if billed.has_invoice() { names.push(page_name(month, id, invoice_ending)) }
    for each in billed.corrections {
      if each.has_statement { names.push(page_name(month, id, revised_ending(each.month))) }
    }
  }

  names
}

// The folder appears whole or not at all, so invoices from two runs are never mixed.
pub fn save(folder: Path, contents: [File], replace: Bool) {
  options = system.TreeOptions {
    max_total_bytes: Size.largest(),
    max_entries: Size.largest(),
    mode: 0o666,
    replace_target: replace,
  }

  file_trees.save_tree_with(folder, options, (edit tree) => {
    for file in contents { tree.add_file(file.name, fill: add => add(file.text)) }
  })
}
