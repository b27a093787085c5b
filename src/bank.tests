import ./samples { month }

// Carries 100 minutes from November and 200 from December into January, which includes 300.
fn january(november_lifetime: Size = 2, lifetime: Size = 2) -> Bank {
  november = Bank.open(month("2026-11"), none, 100, november_lifetime).close(none, false)
  december = Bank.open(month("2026-12"), november, 200, lifetime).close(none, false)
  Bank.open(month("2027-01"), december, 300, lifetime)
}

fn draw(earned: Str, minutes: Size) -> Draw { Draw { earned: month(earned), minutes } }

test "the oldest hours are used first, until there are none" {
  var bank = january()
  expect bank.cover(60) == [draw("2026-11", 60)]
  expect bank.cover(0) == []
  expect bank.cover(250) == [draw("2026-11", 40), draw("2026-12", 200), draw("2027-01", 10)]
  expect bank.cover(1000) == [draw("2027-01", 290)]
  expect bank.cover(1) == []
}

test "hours that have expired aren't used" {
  var bank = january(november_lifetime: 1)
  expect bank.cover(60) == [draw("2026-12", 60)]
}

test "hours expire at the end of their last month" {
  var bank = january()
  _ = bank.cover(30)
  lots = bank.close(none, false).lots
  expect lots.map(lot => lot.expired) == [70, 0, 0]
  expect lots.map(lot => lot.left()) == [0, 200, 300]
}

test "the limit drops the oldest of the hours that haven't expired" {
  lots = january().close(350, false).lots
  expect lots.map(lot => lot.expired) == [100, 0, 0]
  expect lots.map(lot => lot.over_limit) == [0, 150, 0]
  expect lots.map(lot => lot.left()) == [0, 50, 300]
}

test "newer hours may expire before older ones" {
  expect january(november_lifetime: 6, lifetime: 0).close(none, false).lots.map(lot => lot.left())
    == [100, 0]
}

test "everything expires in the agreement's last month" {
  expect january().close(350, true).lots.map(lot => lot.expired) == [100, 200, 300]
}
