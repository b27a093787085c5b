// Reads the work log, a CSV file with a row for each piece of work.
import csv
import time { Date }
import unicode
import ./agreement { Agreement }
import ./hidden_rows { Layout }
import ./hours
import ./ledger { Entry }
import ./log_header
import ./problems { Problem, a_date, some_hours }
import ./roster { Client }

// A row whose every cell is the same as an earlier row's. `id` is its client's.
pub data Repeat { id: Text, date: Date, line: Size, first_line: Size }

// Each client's entries, in the log's order. Every client has a list, even if it's empty.
pub type WorkLog { by_client: Map<Text, List<Entry>>, pub readonly repeats: List<Repeat> = [] }

pub fn WorkLog.entries_of(self, client: Client) -> [Entry] {
  claim @by_client.get(client.id) is some(own) and result == own

  @by_client.get(client.id) else panic("the log was read for these clients")
}

pub fn WorkLog.dates_after(self, day: Date) -> List<Date> {
  var dates = List<Date>()
  for _, entries in @by_client {
    for entry in entries {
      if entry.date > day { dates.push(entry.date) }
    }
  }

  dates
}

// Fails with all of the log's mistakes, or those up to the first row that isn't valid CSV.
pub fn read(text: Str, clients: [Client]) -> WorkLog {
  var mistakes = List<Problem>()
  var log = WorkLog { by_client: Map.of(clients, client => ("{client.id}", List<Entry>())) }
  log.add_rows(text, clients, edit mistakes) catch csv.ParseError(e) {
    mistakes.push(Problem { line: e.line, message: "{e.kind.message()}" })
  }

  problems.refuse_if_any(mistakes)
  log
}

fn WorkLog.add_rows(edit self, text: Str, clients: [Client], edit mistakes: List<Problem>) {
  needed = log_header.needed_columns(clients)
  agreements = Map.of(clients, client => ("{client.id}", client.agreement))
  layout = Layout {
    separator: log_header.find_separator(text, needed),
    ids: Set.of(agreements.keys()),
  }

  var rows = log_header.read(text, layout, needed, edit mistakes)

  var checker = RowChecker { layout, agreements }, first_lines = FirstLines()
  while rows.next() {
    (id, entry) = checker.check(rows, edit mistakes) else continue
    if earlier_copy(edit first_lines, rows) is some(first_line) {
      @repeats.push(Repeat { id, date: entry.date, line: rows.line, first_line })
    }

    @by_client.get_or_insert(id, []).push(entry)
  }
}

// The line on which each different row was first seen.
type FirstLines = Map<List<Text>, Size>

// Notes the current row, and returns the line of the first one like it, if that's an earlier one.
fn earlier_copy(edit first_lines: FirstLines, rows: csv.Reader) -> Size? {
  first_line = first_lines.get_or_insert(rows.row, rows.line)
  if first_line == rows.line { none } else { first_line }
}

// `agreements` is by client id. `unknown_ids` have been reported, since once is enough for each.
data RowChecker { layout: Layout, agreements: Map<Text, Agreement>, unknown_ids: Set<Text> = Set() }

// Reports the current row's mistakes, and returns its client's id and its entry if it has both.
// Inlining it saves about 1% of a run on a long log.
inline fn RowChecker.check(
  edit self,
  rows: csv.Reader,
  edit mistakes: List<Problem>,
) -> (Text, Entry)? {
  if rows.row.all(value => value.is_blank()) { return none }
  if @layout.row_hides_another(rows.row) { mistakes.push(hidden_rows.problem(rows.line)) }

  id = unicode.lower(cell(rows, "client"))
  entry = read_entry(rows, edit mistakes)
  agreement = @agreements.get(id) else {
    if not @unknown_ids.has(id) {
      mistakes.push(Problem { line: rows.line, message: "no agreement has the id \"{id}\"" })
      @unknown_ids.add(id)
    }

    return none
  }

  valid = try entry
  if why_unbillable(agreement, valid.date) is some(reason) {
    mistakes.push(Problem { line: rows.line, message: "{id}'s agreement {reason}" })
  }

  (id, valid)
}

// An optional column that the log doesn't have counts as empty.
fn cell(rows: csv.Reader, column: Str) -> Text { unicode.trim(rows.get(column) else "") }

fn read_entry(rows: csv.Reader, edit mistakes: List<Problem>) -> Entry? {
  (date_text, hours_text) = (cell(rows, "date"), cell(rows, "hours"))
  (date, minutes) = (Date.parse(date_text), hours.read(hours_text))
  if date is none {
    mistakes.push(problems.misfit(rows.line, "date", date_text, a_date))
  }

  if minutes is none {
    mistakes.push(problems.misfit(rows.line, "hours", hours_text, some_hours))
  }

  Entry {
    date: try date,
    minutes: try minutes,
    kind: unicode.words(cell(rows, "kind")).join(" "),
    description: cell(rows, "description"),
  }
}

// Work outside the agreement has no terms, so it could be neither covered nor charged.
fn why_unbillable(agreement: Agreement, date: Date) -> Text? {
  claim (result is none) == agreement.covers(date)

  if date < agreement.start {
    return "starts on {agreement.start}, after this work on {date}"
  }

  if agreement.end is some(end) and end < date {
    return "ends on {end}, before this work on {date}"
  }

  none
}
