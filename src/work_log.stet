// Reads the work log, a CSV file with a row for each piece of work.
import csv
import time { Date }
import unicode
import ./agreement { Agreement }
import ./hidden_rows { Layout }
import ./hours
import ./ledger { Entry }
import ./problems { Problem, a_date, some_hours }
import ./roster { Client }

// A row whose every cell is the same as an earlier row's. `id` is its client's.
pub data Repeat { id: Text, date: Date, line: Size, first_line: Size }

// Each client's entries, in the log's order. Every client has a list, even if it's empty.
pub type WorkLog { by_client: Map<Text, List<Entry>>, pub readonly repeats: List<Repeat> = [] }

pub fn WorkLog.entries_of(self, client: Client) -> [Entry] {
  claim @by_client.get(client.id) is some(own) and result == own

  @by_client.get(client.id) else panic("the log was read for these clients")
}

pub fn WorkLog.dates_after(self, day: Date) -> List<Date> {
  var dates = List<Date>()
  for _, entries in @by_client {
    for entry in entries {
      if entry.date > day { dates.push(entry.date) }
    }
  }

  dates
}

// Fails with all of the log's mistakes, or those up to the first row that isn't valid CSV.
pub fn read(text: Str, clients: [Client]) -> WorkLog {
  var mistakes = List<Problem>()
  var log = WorkLog { by_client: Map.of(clients, client => ("{client.id}", List<Entry>())) }
  log.add_rows(text, clients, edit mistakes) catch csv.ParseError(e) {
    mistakes.push(Problem { line: e.line, message: "{e.kind.message()}" })
  }

  problems.refuse_if_any(mistakes)
  log
}

const hidden_row = "a cell seems to hold another row. Is there a stray quote?"

fn WorkLog.add_rows(edit self, text: Str, clients: [Client], edit mistakes: List<Problem>) {
  separator = find_separator(text, clients)
  var rows = csv.named_reader(text, separator)
  agreements = Map.of(clients, client => ("{client.id}", client.agreement))
  layout = Layout { separator, ids: Set.of(agreements.keys()) }
  if layout.header_hides_a_row(rows.names) {
    mistakes.push(Problem { line: rows.line, message: hidden_row })
  }

  rows.rename_columns(column_name)
  problems.refuse_if_any(missing_columns(rows.names, clients))

  var unknown = Set<Text>(), first_lines = Map<List<Text>, Size>()
  while rows.next() {
    if rows.row.all(value => value.is_blank()) { continue }
    if layout.row_hides_another(rows.row) {
      mistakes.push(Problem { line: rows.line, message: hidden_row })
    }

    id = unicode.lower(cell(rows, "client"))
    entry = read_entry(rows, edit mistakes)
    agreement = agreements.get(id) else {
      if not unknown.has(id) {
        mistakes.push(Problem { line: rows.line, message: "no agreement has the id \"{id}\"" })
        unknown.add(id)
      }

      continue
    }

    valid = entry else continue
    if why_unbillable(agreement, valid.date) is some(reason) {
      mistakes.push(Problem { line: rows.line, message: "{id}'s agreement {reason}" })
    }

    first_line = first_lines.get_or_insert(rows.row, rows.line)
    if first_line != rows.line {
      @repeats.push(Repeat { id, date: valid.date, line: rows.line, first_line })
    }

    @by_client.get_or_insert(id, []).push(valid)
  }
}

const separators: [csv.Separator; 4] = [',', ';', '\t', '|']

// The one that gives the first row the most of the columns that it needs.
fn find_separator(text: Str, clients: [Client]) -> csv.Separator {
  missing = separators.map(separator => count_missing(text, separator, clients))

  // Only if two of them give it every column does it take the later rows to tell.
  if missing.count(count => count == 0) > 1 { return csv.guess_separator(text) }
  separators[missing.find_min_by(count => count) else panic("there are four")]
}

// A first row that can't be read is worse than any that can.
fn count_missing(text: Str, separator: csv.Separator, clients: [Client]) -> Size {
  var rows = csv.reader(text, separator)
  _ = rows.next() catch csv.ParseError(_) { return Size.largest() }
  missing_columns(rows.row.map(name => column_name(name)), clients).size
}

fn column_name(heading: Str) -> Text { unicode.lower(unicode.trim(heading)) }

fn missing_columns(names: [Text], clients: [Client]) -> List<Problem> {
  var needed: List<Text> = ["date", "client", "hours"]

  // Without this column, work that has a rate of its own would be billed at the standard one.
  if clients.any(client => has_rates_by_kind(client.agreement)) { needed.push("kind") }

  needed
    .filter(name => not names.has(name))
    .map(name => Problem { line: none, message: "the first row needs a column named \"{name}\"" })
}

fn has_rates_by_kind(agreement: Agreement) -> Bool {
  not agreement.terms.rates_by_kind.is_empty()
    or agreement.changes.any(change => not change.terms.rates_by_kind.is_empty())
}

// An optional column that the log doesn't have counts as empty.
fn cell(rows: csv.Reader, column: Str) -> Text { unicode.trim(rows.get(column) else "") }

fn read_entry(rows: csv.Reader, edit mistakes: List<Problem>) -> Entry? {
  (date_text, hours_text) = (cell(rows, "date"), cell(rows, "hours"))
  (date, minutes) = (Date.parse(date_text), hours.read(hours_text))
  if date is none {
    mistakes.push(problems.misfit(rows.line, "date", date_text, a_date))
  }

  if minutes is none {
    mistakes.push(problems.misfit(rows.line, "hours", hours_text, some_hours))
  }

  Entry {
    date: try date,
    minutes: try minutes,
    kind: unicode.words(cell(rows, "kind")).join(" "),
    description: cell(rows, "description"),
  }
}

// Work outside the agreement has no terms, so it could be neither covered nor charged.
fn why_unbillable(agreement: Agreement, date: Date) -> Text? {
  claim (result is none) == agreement.covers(date)

  if date < agreement.start {
    return "starts on {agreement.start}, after this work on {date}"
  }

  if agreement.end is some(end) and end < date {
    return "ends on {end}, before this work on {date}"
  }

  none
}
