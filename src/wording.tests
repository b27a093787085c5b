import ./agreement { Carryover, Rate }
import ./difference { Difference, Outcome }
import ./samples { change, date, month, pause, starting, statement, terms, work }

fn lines(of: Statement) -> List<Text> {
  billed = invoice.for_month(of)
  billed.lines.map(line => "{title(line.charge, of.month)}: {explanation(line.charge, of.month)}")
}

test "explains a whole month's fee and its overage" {
  var agreement = starting("2026-12-01", Carryover { months: 1, limit: 60 })
  agreement.terms.rates_by_kind.push(Rate { kind: "design", hourly: 175 })
  log = [work("2027-01-05", 1261, "design"), work("2027-01-06", 60), work("2027-01-09", 30)]
  january = statement(agreement, log, "2027-01")
  expect lines(january) == [
    "Retainer, January 2027: The monthly fee, which includes 20:00 hours.",
    "Extra design hours, 5 January 2027: 0:01 hours (1 minute) beyond the included hours, at 175.00 an hour.",
    "Extra hours, 6 to 9 January 2027: 1:30 hours (90 minutes) beyond the included hours, at 150.00 an hour.",
  ]
  expect hours_overview(january)
    == "You had 21:00 hours available, of which 1:00 were carried over. We logged 22:31, so 1:31 are charged as extra, starting on 5 January 2027."
}

test "explains part of a month, and a cent that rounding moved" {
  agreement = Agreement {
    start: date("2027-04-01"),
    terms: terms(100.01, 600),
    changes: [change("2027-04-16", terms(100.01, 1200))],
  }

  expect lines(statement(agreement, [], "2027-04")) == [
    "Retainer, 1 to 15 April 2027: 15 of 30 days at 100.01 a month, which include 5:00 of the monthly 10:00 hours.",
    "Retainer, 16 to 30 April 2027: 15 of 30 days at 100.01 a month, which include 10:00 of the monthly 20:00 hours. Adjusted by 0.01, so that the month's fee is rounded only once.",
  ]
}

test "explains a correction" {
  then = Outcome { total: 1500, logged: 360, remaining: 240 }
  now = Outcome { total: 1950, logged: 780, remaining: 0 }
  charge = Charge.correction(Difference(month("2026-11"), then, now))
  expect title(charge, month("2027-02")) == "Correction to November 2026"
  expect explanation(charge, month("2027-02"))
    == "It was billed as 1,500.00 (6:00 logged, 4:00 carried), and is now 1,950.00 (13:00 logged, 0:00 carried)."
}

test "explains a discount" {
  var agreement = starting("2027-01-01")
  agreement.terms.discount = 12.5
  expect lines(statement(agreement, [work("2027-01-05", 1260)], "2027-01")).last()
    == "Discount, 12.5%: Taken from this month's own charges of 3,150.00."
}

test "says why days have no fee" {
  agreement = Agreement {
    ..starting("2027-01-02"),
    end: date("2027-01-20"),
    pauses: [pause("2027-01-10", "2027-01-12")],
  }

  expect unbilled_days(statement(agreement, [], "2027-01")) == [
    "1 January 2027: before the agreement started.",
    "10 to 12 January 2027: paused, with no fee and no included hours.",
    "21 to 31 January 2027: after the agreement ended.",
  ]
}

test "says which months' hours covered some work" {
  agreement = starting("2026-12-01", Carryover { months: 1 })
  january = statement(agreement, [work("2027-01-05", 2430)], "2027-01")
  expect explain_usage(january.work[0])
    == "20:00 from December 2026, 20:00 from January 2027, 0:30 charged at 150.00 an hour"
}

fn january_rule(agreement: Agreement) -> Text {
  carryover_rule(agreement, statement(agreement, [], "2027-01"))
}

test "says what happens to unused hours" {
  expect january_rule(starting("2027-01-01")) == "This month's unused hours don't carry over."
  expect january_rule(starting("2027-01-01", Carryover { months: 2, limit: 600 }))
    == "This month's unused hours last for 2 more months. At most 10:00 hours carry over in all, and the oldest are dropped first."
  expect january_rule(Agreement { ..starting("2027-01-01"), end: date("2027-01-31") })
    == "Unused hours expired with the agreement."
}

test "hours that would outlast the calendar end with the agreement too" {
  agreement = starting("2027-01-01", Carryover { months: 1 << 56 })
  expect january_rule(Agreement { ..agreement, end: date("9999-12-31") })
    == "This month's unused hours last until the agreement ends, on 31 December 9999."
}
