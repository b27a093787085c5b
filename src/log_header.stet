// Reads the work log's first row, which names its columns and shows what separates them.
import csv
import unicode
import ./agreement { Agreement }
import ./hidden_rows { Layout }
import ./problems { Problem }
import ./roster { Client }

pub fn needed_columns(clients: [Client]) -> List<Text> {
  var needed: List<Text> = ["date", "client", "hours"]

  // Without this column, work that has a rate of its own would be billed at the standard one.
  if clients.any(client => has_rates_by_kind(client.agreement)) { needed.push("kind") }
  needed
}

fn has_rates_by_kind(agreement: Agreement) -> Bool {
  not agreement.terms.rates_by_kind.is_empty()
    or agreement.changes.any(change => not change.terms.rates_by_kind.is_empty())
}

fn column_name(heading: Str) -> Text { unicode.lower(unicode.trim(heading)) }

const separators: [csv.Separator; 4] = [',', ';', '\t', '|']

// A separator under which the first row can be read, and how many needed columns that gives it.
data Candidate { separator: csv.Separator, columns: Size }

// The one that gives the first row the most of the columns that it needs.
pub fn find_separator(text: Str, needed: [Text]) -> csv.Separator {
  candidates = separators.filter_map(separator => {
    names = try first_row(text, separator)
    Candidate { separator, columns: needed.count(name => names.has(name)) }
  })

  // Only if two of them give it every column does it take the later rows to tell.
  if candidates.count(each => each.columns == needed.size) > 1 { return csv.guess_separator(text) }

  // If there are none, reading the row with commas will report why.
  candidates.max_by(each => each.columns)?.separator else ','
}

// Its columns' names, or none if it isn't valid CSV under this separator.
fn first_row(text: Str, separator: csv.Separator) -> List<Text>? {
  var rows = csv.reader(text, separator)
  _ = rows.next() catch csv.ParseError(_) { return none }
  rows.row.map(heading => column_name(heading))
}

// Returns a reader of the rows below it. A log that lacks a column is refused for that alone.
pub fn read(text: Str, layout: Layout, needed: [Text], edit mistakes: List<Problem>) -> csv.Reader {
  var rows = csv.named_reader(text, layout.separator)
  if layout.header_hides_a_row(rows.names) { mistakes.push(hidden_rows.problem(rows.line)) }

  rows.rename_columns(column_name)
  missing = needed.filter(name => not rows.names.has(name))
  problems.refuse_if_any(missing.map(name => Problem {
    line: none,
    message: "the first row needs a column named \"{name}\"",
  }))

  rows
}
