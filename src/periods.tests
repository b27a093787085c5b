import ./hours { Minutes }
import ./money { Price }
import ./samples { change, date, month, pause, starting, terms }

fn outline(agreement: Agreement, of: Str) -> List<Text> {
  of_month(agreement, month(of))
    .map(period => "{period.span.first}-{period.span.last} {period.fee} {period.minutes}")
}

test "a whole month gets the whole retainer, however long it is" {
  expect outline(starting("2026-01-01"), "2027-02") == ["1-28 3000.00 1200"]
  expect outline(starting("2026-01-01"), "2028-02") == ["1-29 3000.00 1200"]
}

test "the first and last months are prorated by calendar days" {
  agreement = Agreement { ..starting("2026-11-16"), end: date("2027-01-01") }
  expect outline(agreement, "2026-11") == ["1-15 0.00 0", "16-30 1500.00 600"]
  expect outline(agreement, "2027-01") == ["1-1 96.77 39", "2-31 0.00 0"]
}

test "a midmonth change bills each part under its own terms" {
  changes = [change("2027-01-16", terms(4000, 1800))]
  expect outline(Agreement { ..starting("2026-01-01"), changes }, "2027-01")
    == ["1-15 1451.61 581", "16-31 2064.52 929"]
}

test "overlapping pauses take each day off once" {
  pauses = [pause("2027-04-15", "2027-04-20"), pause("2027-04-11", "2027-04-16")]
  expect outline(Agreement { ..starting("2026-01-01"), pauses }, "2027-04")
    == ["1-10 1000.00 400", "11-20 0.00 0", "21-30 1000.00 400"]
}

test "a change of rate alone doesn't split the fee" {
  changes = [change("2027-01-16", terms(3000, 1200, overage: 200))]
  expect outline(Agreement { ..starting("2026-01-01"), changes }, "2027-01")
    == ["1-31 3000.00 1200"]
}

test "a month that's split at the same fee costs exactly that fee" (
  fee: Price,
  minutes: Minutes,
  day: Day,
) {
  agreement = Agreement {
    start: date("2026-01-01"),
    terms: terms(fee, 7),
    changes: [change("2027-01-{day.zero_pad(2)}", terms(fee, minutes))],
  }

  expect of_month(agreement, month("2027-01")).sum(period => period.fee) == fee
}
