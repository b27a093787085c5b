// The month's folder: what goes in it, and how it's saved.
import file_trees
import system
import ./billing { Batch }
import ./books
import ./invoice_page
import ./statement_page

pub data File { name: Text, text: Text }

pub fn files(batch: Batch) -> List<File> {
  var all: List<File> = [File { name: "import.csv", text: books.import_file(batch) }]
  for bill in batch.bills {
    statement = statement_page.render(batch, bill)
    all.push(File { name: "{bill.number()}-statement.html", text: statement.text() })
    if bill.invoice.is_owed() {
      invoice = invoice_page.render(batch, bill)
      all.push(File { name: "{bill.number()}-invoice.html", text: invoice.text() })
    }
  }

  all
}

// The folder appears whole or not at all, so invoices from two runs are never mixed.
pub fn save(folder: Path, contents: [File], replace: Bool) {
  options = system.TreeOptions {
    max_total_bytes: Size.largest(),
    max_entries: Size.largest(),
    mode: 0o666,
    replace_target: replace,
  }

  file_trees.save_tree_with(folder, options, (edit tree) => {
    for file in contents { tree.add_file(file.name, fill: add => add(file.text)) }
  })
}
