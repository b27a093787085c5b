import ./agreement { Agreement, Terms }
import ./samples { change, changed_total, pause, starting, statement, terms, work }

fn amounts(invoice: Invoice) -> List<Money> { invoice.lines.map(line => line.amount) }

test "an invoice has a line for each active period and for each rate that's charged" {
  raised = Terms {
    ..terms(4000, 0, overage: 200),
    rates_by_kind: [Rate { kind: "design", hourly: 250 }],
  }

  agreement = Agreement { ..starting("2027-04-01"), changes: [change("2027-04-16", raised)] }
  log = [work("2027-04-02", 660), work("2027-04-20", 30, "design"), work("2027-04-21", 90)]
  invoice = for_month(statement(agreement, log, "2027-04"))
  expect amounts(invoice) == [1500, 2000, 150, 125, 300]
  expect invoice.total == 4075
}

test "minutes at one rate are added up before they're rounded" {
  agreement = Agreement { ..starting("2027-01-01"), terms: terms(0, 0, overage: 100) }
  log = [work("2027-01-02", 1), work("2027-01-03", 1), work("2027-01-04", 1)]
  expect amounts(for_month(statement(agreement, log, "2027-01"))) == [0, 5]
}

test "nothing is owed for a paused month with no work" {
  agreement = Agreement { ..starting("2026-01-01"), pauses: [pause("2027-01-01", "2027-01-31")] }
  invoice = for_month(statement(agreement, [], "2027-01"))
  expect invoice.lines.is_empty() and not invoice.is_sent()
}

test "a total that doesn't fit is refused" {
  agreement = Agreement { ..starting("2027-01-01"), terms: terms(0, 0, overage: 1_000_000_000) }
  log = List.filled(100, work("2027-01-02", 60_000_000))
  expect for_month(statement(agreement, log, "2027-01")) fails money.TooLarge {}
}

test "corrections follow the month's own lines, and one of 0.00 has no line" {
  own = for_month(statement(starting("2027-01-01"), [], "2027-01"))
  corrected = own.with_corrections([
    changed_total("2026-10", 1000, 1450),
    changed_total("2026-11", 600, 600),
    changed_total("2026-12", 720, 660),
  ])
  expect amounts(corrected) == [3000, 450, -60]
  expect corrected.total == 3390
}

test "an invoice with a correction line is sent, even for nothing or less" {
  (credit, charge) = (changed_total("2026-10", 60, 0), changed_total("2026-11", 0, 60))
  expect blank().with_corrections([credit]).is_sent()
  expect blank().with_corrections([credit, charge]).is_sent()
  expect not blank().with_corrections([changed_total("2026-10", 60, 60)]).is_sent()
}

test "corrections that don't fit in a total are refused" {
  most = changed_total("2026-10", 0, Money.units(Int.max_value()))
  expect blank().with_corrections([most, changed_total("2026-11", 0, 0.01)]) fails money.TooLarge {}
}

// A fee of 100.05, and an hour of overage at the same price.
fn discounted(percent: Percent) -> Invoice {
  with_discount = Terms { ..terms(100.05, 60, overage: 100.05), discount: percent }
  agreement = Agreement { ..starting("2027-01-01"), terms: with_discount }
  for_month(statement(agreement, [work("2027-01-06", 120)], "2027-01"))
}

test "a discount comes off the fee and the overage together, and is rounded once" {
  expect amounts(discounted(10)) == [100.05, 100.05, -20.01]
  expect discounted(10).total == 180.09
}

test "a discount that comes to 0.00 has no line" {
  small = Agreement { ..starting("2027-01-01"), terms: Terms { ..terms(49.99, 0), discount: 0.01 } }
  expect amounts(for_month(statement(small, [], "2027-01"))) == [49.99]
  expect amounts(discounted(0)) == [100.05, 100.05]
}

test "an invoice that's all discounted is sent only if it has a correction line" {
  expect discounted(100).total == 0 and not discounted(100).is_sent()
  corrected = discounted(100).with_corrections([changed_total("2026-10", 0, 60)])
  expect corrected.total == 60 and corrected.is_sent()
}

test "the discount stays at the end, and doesn't come off a correction or a credit" {
  now: Money = each(1450, 100)
  corrected = discounted(10).with_corrections([changed_total("2026-10", 1000, now)])
  expect amounts(corrected) == [100.05, 100.05, now - 1000, -20.01]
}
