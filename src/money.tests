test "reads a price with or without commas and cents" {
  expect read_price("1500") == 1500
  expect read_price("1,500.5") == 1500.50
  expect read_price("0") == 0
  expect read_price("1,000,000,000.00") == 1_000_000_000
}

test "refuses a price that could be misread" {
  text =
    each("", ".", "1,50", "1.500", "1.005", "15,00.00", "-5", "+5", "$5", "1e3", "1000000000.01")
  expect read_price(text) is none
}

test "a price reads back as it's shown" (price: Price) { expect read_price(show(price)) == price }

test "reads a percentage from 0% to 100%" {
  expect read_percent("0%") == 0
  expect read_percent("12.5%") == 12.5
  expect read_percent("100.00%") == 100
}

test "refuses a percentage that's malformed or above 100%" {
  text = each(
    "",
    "%",
    ".%",
    "10",
    "10 %",
    "10%%",
    "%10",
    "100.01%",
    "1.005%",
    "1.500%",
    "-5%",
    "-0%",
    "+5%",
    "1e1%",
    "12,5%",
    "0,010%",
    "1.2.3%",
    "none",
    "99999999999999999999%",
  )
  expect read_percent(text) is none
}

test "a percentage reads back as it's shown" (percent: Percent) {
  expect read_percent(show_percent(percent)) == percent
}

test "a cost is rounded to the nearest cent" {
  expect cost(90, 150) == 225
  expect cost(1, 100) == 1.67
  expect cost(2, 100) == 3.33
  expect cost(1, 0.30) == 0.01
}

test "an amount that's too large is refused" {
  expect cost(1 << 50, 1_000_000_000) fails TooLarge {}
  expect total([Money.units(Int.max_value()), 0.01]) fails TooLarge {}
}

test "a share is rounded to the nearest cent, and half a cent goes up" {
  expect share(600.20, 12.5) == 75.03
  expect share(49.99, 0.01) == 0
  expect share(50, 0.01) == 0.01
  expect share(Money.units(Int.max_value()), 100).units == Int.max_value()
}

test "a percentage is shown with just the decimals that it needs" {
  shown = [show_percent(100), show_percent(10), show_percent(12.5), show_percent(0.05)]
  expect shown == ["100%", "10%", "12.5%", "0.05%"]
}
