import ./samples { change, date, month, pause, starting, statement, terms, work }

test "the entry that crosses the allowance is split, whatever the log's order" {
  log = [work("2027-01-20", 300), work("2027-01-05", 1000), work("2027-01-20", 45)]
  january = statement(starting("2027-01-01"), log, "2027-01")
  expect january.work.map(usage => (usage.covered(), usage.charged))
    == [(1000, 0), (200, 100), (0, 45)]
}

test "unused hours carry forward, and then expire" {
  agreement = starting("2026-11-01", Carryover { months: 1 })
  log = [work("2026-11-30", 900), work("2026-12-01", 100), work("2027-01-31", 2500)]
  months = statements(agreement, log, month("2027-01"))
  expect months.map(each => (each.brought_in(), each.expired(), each.remaining(), each.charged()))
    == [(0, 0, 300, 0), (300, 200, 1200, 0), (1200, 0, 0, 100)]
}

test "overage has the rate of the day on which it was worked" {
  changes = [change("2027-01-16", terms(3000, 1200, overage: 200))]
  log = [work("2027-01-15", 1260), work("2027-01-16", 60)]
  january = statement(Agreement { ..starting("2027-01-01"), changes }, log, "2027-01")
  expect january.work.map(usage => "{usage.charged} {usage.rate.hourly}")
    == ["60 150.00", "60 200.00"]
}

test "work in a pause uses carried hours, which go on expiring" {
  agreement = Agreement {
    ..starting("2026-12-01", Carryover { months: 1 }),
    pauses: [pause("2027-01-01", "2027-02-28")],
  }

  log = [work("2027-01-10", 60), work("2027-02-10", 60)]
  months = statements(agreement, log, month("2027-02"))
  expect months.map(each => (each.covered(), each.expired(), each.charged()))
    == [(0, 0, 0), (60, 1140, 0), (0, 0, 60)]
}

test "the terms on a month's last day set its carryover, and leave older hours' expiry alone" {
  changes = [change("2027-01-31", terms(3000, 1200, carryover: Carryover { limit: 500 }))]
  agreement = Agreement { ..starting("2026-12-01", Carryover { months: 3 }), changes }
  january = statement(agreement, [], "2027-01")
  expect (january.expired(), january.over_limit(), january.remaining()) == (1200, 700, 500)
}

test "there are no statements before the start or after the end" {
  agreement = Agreement {
    ..starting("2026-12-31", Carryover { months: 3 }),
    end: date("2027-01-10"),
  }

  expect statements(agreement, [], month("2026-11")).is_empty()
  months = statements(agreement, [], month("9999-12"))
  expect months.map(each => (each.month, each.remaining()))
    == [(month("2026-12"), 39), (month("2027-01"), 0)]
}
