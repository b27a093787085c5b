// Lengths of time. People read and write hours, and the program counts whole minutes.

// A length of time from the input: at most a million hours, so that sums of them fit in an Int.
pub type Minutes = Int where 0 <= it <= 60_000_000

// Reads hours as 1:30, 1:30:00 or 1.5. A decimal goes to the nearest minute, since time trackers
// write 20 minutes as 0.33.
pub fn read(text: Str) -> Minutes? {
  (hours, after_colon) = text.cut(':')
  if after_colon is some(rest) { read_clock(hours, rest) } else { read_decimal(text) }
}

fn read_clock(hours_text: Str, rest: Str) -> Minutes? {
  (minutes_text, seconds) = rest.cut(':')
  if minutes_text.size != 2 or (seconds else "00") != "00" { return none }
  hours = try u32.of(try hours_text.parse_digits(10))
  minutes = try minutes_text.parse_digits(10)
  if minutes >= 60 { return none }
  Minutes.of(Int(hours) * 60 + minutes)
}

type DecimalHours = Decimal(9)

fn read_decimal(text: Str) -> Minutes? {
  if not text.bytes.all(byte => byte.is_digit() or byte == '.') { return none }
  if text.count(".") > 1 { return none }

  // A spreadsheet may write 20 minutes as 0.333333333333333.
  significant = if text.find('.') is some(point) { text.first_bytes(point + 10) } else { text }
  hours = try DecimalHours.read(significant)
  Minutes.of(try hours.units.mul_div(60, 1_000_000_000, :half_up))
}

// Shows 90 minutes as 1:30.
pub fn show(minutes: Int) -> Text {
  require minutes >= 0

  "{minutes / 60}:{(minutes % 60).zero_pad(2)}"
}
