// The month's folder: what goes in it, and how it's saved.
import file_trees
import io
import json
import system
import time { YearMonth }
import ./billing { Batch }
import ./books
import ./history { Record }
import ./invoice_page
import ./statement_page

const import_name = "import.csv"
const record_name = "billed.json"

pub data File { name: Text, text: Text }

pub fn files(batch: Batch) -> List<File> {
  var all: List<File> = [
    File { name: import_name, text: books.import_file(batch) },
    File { name: record_name, text: json.encode(history.record(batch)) },
  ]
  for bill in batch.bills {
    statement = statement_page.render(batch, bill)
    all.push(File { name: "{bill.number()}-statement.html", text: statement.text() })
    if bill.invoice.is_owed() {
      invoice = invoice_page.render(batch, bill)
      all.push(File { name: "{bill.number()}-invoice.html", text: invoice.text() })
    }
  }

  all
}

// The folder appears whole or not at all, so invoices from two runs are never mixed.
pub fn save(folder: Path, contents: [File], replace: Bool) {
  options = system.TreeOptions {
    max_total_bytes: Size.largest(),
    max_entries: Size.largest(),
    mode: 0o666,
    replace_target: replace,
  }

  file_trees.save_tree_with(folder, options, (edit tree) => {
    for file in contents { tree.add_file(file.name, fill: add => add(file.text)) }
  })
}

// Reads what was billed in each month but `current`, and warns of a record that can't be read.
pub fn read_records(
  out: Path,
  current: YearMonth,
  edit warnings: List<Text>,
) -> Map<YearMonth, Record> {
  var records = Map<YearMonth, Record>()
  for name in io.list_names(out) {
    month = YearMonth.parse(name) else continue
    if month == current { continue }
    records[month] = json.decode<Record>(io.read("{out}/{name}/{record_name}")) catch e {
      reason = match e {
        io.Error(failure) => failure.unquoted()
        json.Error(_) => "its {record_name} is damaged"
      }

      warnings.push("{month} couldn't be checked for late changes: {reason}")
      continue
    }
  }

  records
}
