import ./agreement { Rate }
import ./samples { acme, change, date, starting, terms, work }

fn client() -> Client {
  acme(Agreement { ..starting("2027-01-05"), end: date("2027-02-10") })
}

fn entries(text: Str) -> List<Entry> { copy read(text, [client()]).entries_of(client()) }

fn mistakes_in(text: Str, for_client: Client = client()) -> List<Text> {
  _ = read(text, [for_client]) catch invalid {
    return invalid.problems.map(problem => problem.describe("f"))
  }

  []
}

test "reads a spreadsheet's export, with its own columns and blank rows" {
  header = "\u{feff}Person, Client ,Date,Hours,Kind,Description\r\n"
  rows =
    "Ann, ACME ,2027-01-05,1:30,Web  design,\"Logo, again\"\r\n,,,,,\r\nBo,acme,2027-02-10,2,,\r\n"
  expect entries("{header}{rows}") == [
    Entry { ..work("2027-01-05", 90, "Web design"), description: "Logo, again" },
    work("2027-02-10", 120),
  ]
}

test "needs only three columns, and no rows" {
  expect entries("date;client;hours\n2027-01-06;acme;0.25") == [work("2027-01-06", 15)]
  expect entries("date,client,hours\n").is_empty()
  expect mistakes_in("").size == 3
}

test "needs a kind column once a rate depends on it" {
  var with_rate = client()
  with_rate.agreement.terms.rates_by_kind.push(Rate { kind: "design", hourly: 175 })
  expect mistakes_in("date,client,hours,type\n", with_rate)
    == [`f: the first row needs a column named "kind"`]
}

test "needs a kind column even if just one client has a rate by kind, and only in a change" {
  var changed = Client { ..client(), id: "birch" }, with_rate = terms(3000, 1200)
  with_rate.rates_by_kind.push(Rate { kind: "design", hourly: 175 })
  changed.agreement.changes = [change("2027-02-01", with_rate)]
  expect read("date,client,hours\n", [client(), changed]) fails problems.Invalid { .. }
}

test "a row with an empty date, client or hours is refused, and not skipped" {
  row = each(",acme,1", "2027-01-06,,1", "2027-01-06,acme,")
  expect mistakes_in("date,client,hours\n{row}\n").size == 1
}

test "identical rows are all counted" {
  expect entries("date,client,hours\n" + "2027-01-06,acme,1\n".repeat(3))
    == List.filled(3, work("2027-01-06", 60))
}

test "reports every row that can't be billed, and an unknown client once" {
  text = """
    date,client,hours
    1/6/2027,acme,-1
    2027-01-06,acne,1
    2027-01-07,acne,1
    2027-01-04,acme,1
    2027-02-11,acme,1
    2027-01-06,acme,1,5
    """
  expect mistakes_in(text) == [
    `f:2: date should be a date such as 2027-01-31, not "1/6/2027"`,
    `f:2: hours should be a time such as 1.5 or 1:30, up to a million hours, not "-1"`,
    `f:3: no agreement has the id "acne"`,
    "f:5: acme's agreement starts on 2027-01-05, after this work on 2027-01-04",
    "f:6: acme's agreement ends on 2027-02-10, before this work on 2027-02-11",
    "f:7: a row has a different number of cells than the header",
  ]
}

test "two stray quotes, such as ditto marks, can't hide the rows between them" {
  text = each(
    "date,client,hours,description\n2027-01-06,acme,1,\"\n2027-01-07,acme,2,\"\n",
    "date;description;client;hours\r\n2027-01-06;\"Big;ACME;1\r\n2027-01-07;Banner, 12\";acme;2\r\n",
  )
  expect mistakes_in(text) == ["f:2: a cell seems to hold another row. Is there a stray quote?"]
}

test "a stray quote in the header can't hide the rows below it" {
  text = "date,client,hours,\"description\n2027-01-06,acme,5,Banner 12\"\n2027-01-07,acme,1,\n"
  expect mistakes_in(text) == ["f:1: a cell seems to hold another row. Is there a stray quote?"]
}

test "an unusual line break can't hide rows by making them part of the header" {
  text = each(
    "date,Logo,client,hours\u{2028},\",,0.5\u{2028}6 Jan,Banner 12\",acme,2",
    "Logo,date,client,hours\u{2028},6 Jan,Acme Corp,all day",
  )
  expect mistakes_in(text) == ["f:1: a cell seems to hold another row. Is there a stray quote?"]
}

test "ditto marks can't hide a row whose date or client is mistyped or left out" {
  start = each("2027-1-7,acme", "7 Jan, Acme Corp", "2027-01-07,Acme Corp", ",")
  expect mistakes_in("date,client,hours,description\n2027-01-06,acme,1,\"\n{start},5,\"\n")
    == ["f:2: a cell seems to hold another row. Is there a stray quote?"]
}

test "ditto marks can't splice two broken rows into a valid one" {
  expect mistakes_in("date,description,client,hours\n2027-01-06,\",,\n6 Jan,\",acme,2\n")
    == ["f:2: a cell seems to hold another row. Is there a stray quote?"]
}

table Row    | date: Str    | client: Str | hours: Str {
  flawless   | "2027-01-06" | "acme"      | "1:30"
  bad_date   | "6 Jan"      | "acme"      | "2"
  bad_client | "2027-01-06" | "Acme Corp" | "2"
  only_date  | "2027-01-06" | ""          | ""
  only_id    | ""           | "ACME"      | "all day"
  only_hours | ""           | ""          | "0.5"
  all_wrong  | "6 Jan"      | "Acme Corp" | "all day"
}

type Notes = List<(Row, Note)> where it.size <= 4

table Note | text: Str {
  empty    | ""
  plain    | "Logo"
  ditto    | "\""
  opens    | "\"Big banner"
  closes   | "Banner 12\""
}

test "wherever quotes stray, a log is refused or has an entry for each row" (
  heading: Note,
  rows: Notes,
) {
  (column, separator, ending) = (each(0..=3), each(",", ";"), each("\n", "\r\n", "\r", "\u{2028}"))
  var lines: List<List<Text>> = [["date", "client", "hours"]]
  lines[0].insert(column, heading.text)
  for (row, note) in rows {
    var cells: List<Text> = [row.date, row.client, row.hours]
    cells.insert(column, note.text)
    lines.push(cells)
  }

  found = entries(lines.map(cells => cells.join(separator)).join(ending)) catch _ { return }
  expect found.size == rows.size
}

test "a description may have several lines, and mention a date or a client" {
  description = each(
    "Call\n2027-01-05, agreed",
    "For\nacme, again",
    "2027-01-05,acme,1",
    "Call\nDraft, review, send, file",
    "Pages 1, 2, 3, 4\nand 5, 6, 7",
  )
  expect entries("date,client,hours,description\n2027-01-06,acme,1,\"{description}\"\n")
    == [Entry { ..work("2027-01-06", 60), description }]
}

test "a column's name may have several lines" {
  expect entries("date,client,hours,\"Rate\n(per hour)\",Person\n2027-01-06,acme,1,,Ann\n").size
    == 1
}

test "a column can't be given twice" {
  expect mistakes_in("date,client,hours,Hours\n2027-01-06,acme,1,2\n")
    == ["f:1: two columns have the same name"]
}

test "a damaged log is refused, or keeps all its rows" (position: u16, new_byte: Ascii) {
  var bytes = copy "date,client,hours\n2027-01-06,acme,1:30\n2027-01-07,acme,2.5\n".bytes
  bytes[Int(position) % bytes.size] = new_byte
  found = entries(bytes.utf8_lossy()) catch invalid {
    expect not invalid.problems.is_empty()
    return
  }

  expect found.size == 2
}

const marks: [Str; 4] = [",", ";", "\t", "|"]

type MarkCount = Int where 0 <= it <= 3
type MarkCounts = List<MarkCount> where it.size <= 25

// Lines of prose, each with that many of the mark.
fn prose(counts: MarkCounts, mark: Str) -> Text {
  "Notes" + counts.map(count => "\nthis" + "{mark} that".repeat(count)).join("")
}

test "whatever a description holds, the first row is read as it is alone" (counts: MarkCounts) {
  (separator, description) = (each(marks), prose(counts, each(marks)))
  (third, quote) = (each("hours", "time"), each("", "\""))
  names = ["date", "client", third, "description"].map(name => "{quote}{name}{quote}")
  row: List<Text> = ["2027-01-06", "acme", "1", "\"{description}\""]
  text = "{names.join(separator)}\n{row.join(separator)}\n"
  if third == "hours" {
    expect entries(text) == [Entry { ..work("2027-01-06", 60), description }]
  } else {
    expect mistakes_in(text) == [`f: the first row needs a column named "hours"`]
  }
}

test "a column's name may hold any number of another separator" {
  (separator, other, start) = (each(marks), each(marks), each("", "\u{feff}", "\r\n\n"))
  if other == separator { return }
  text = "{start}date/client/hours/notes{other.repeat(9)}\n2027-01-06/acme/1/\n"
  expect entries(text.replace("/", separator)) == [work("2027-01-06", 60)]
}

test "a first row that has the columns under two separators is read as its rows are" {
  row = each("2027-01-06,acme,1,x", "x;2027-01-06;acme;1")
  expect entries("date,client,hours,x;date;client;hours\n{row}\n") == [work("2027-01-06", 60)]
}

test "a separator under which the first row can't be read loses to any under which it can" {
  expect mistakes_in("\"day\";\"who\"\n").size == 3
  expect mistakes_in("da\"te,client,hours\n") == ["f:1: an unquoted cell contains a quote"]
}
