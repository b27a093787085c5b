import ./agreement { Carryover }
import ./samples { date, starting, statement, work }

test "hours are to be used by their expiry, or by the agreement's end if that's sooner" {
  var agreement = starting("2027-01-01", Carryover { months: 2 })
  lot = statement(agreement, [], "2027-01").closing.lots[0]
  expect use_by(lot, agreement) == "31 March 2027"
  agreement.end = date("2027-04-01")
  expect use_by(lot, agreement) == "31 March 2027"
  agreement.end = date("2027-03-10")
  expect use_by(lot, agreement) == "10 March 2027"
  expect use_by(Lot { ..lot, lifetime: 1 << 56 }, starting("2027-01-01")) == "after the year 9999"
}

fn total_row(html: Html) -> List<Text> {
  row = html.text().cut_text(`class="total"`).1 else panic("there's no total")
  row.split_text("'number'>").list()[1..].map(cell => "{cell.cut('<').0}")
}

test "the tables total the hours" {
  agreement = starting("2026-12-01", Carryover { months: 1, limit: 1000 })
  january = statement(agreement, [work("2027-01-05", 90)], "2027-01")
  expect total_row(lots_table(january, agreement)) == ["36:40", "1:30", "15:10", "3:20", "16:40"]
  expect total_row(work_table(january)) == ["1:30", "1:30", "0:00"]
}

test "the log's text can't add markup" {
  var entry = work("2027-01-05", 90, "<b>")
  entry.description = "<script>"
  html = work_table(statement(starting("2027-01-01"), [entry], "2027-01"))
  expect html.text().contains("&lt;script&gt; (&lt;b&gt;)")
}
