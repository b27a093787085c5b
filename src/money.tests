test "reads a price with or without commas and cents" {
  expect read_price("1500") == 1500
  expect read_price("1,500.5") == 1500.50
  expect read_price("0") == 0
  expect read_price("1,000,000,000.00") == 1_000_000_000
}

test "refuses a price that could be misread" {
  text =
    each("", ".", "1,50", "1.500", "1.005", "15,00.00", "-5", "+5", "$5", "1e3", "1000000000.01")
  expect read_price(text) is none
}

test "a price reads back as it's shown" (price: Price) { expect read_price(show(price)) == price }

test "a cost is rounded to the nearest cent" {
  expect cost(90, 150) == 225
  expect cost(1, 100) == 1.67
  expect cost(2, 100) == 3.33
  expect cost(1, 0.30) == 0.01
}

test "an amount that's too large is refused" {
  expect cost(1 << 50, 1_000_000_000) fails TooLarge {}
  expect total([Money.units(Int.max_value()), 0.01]) fails TooLarge {}
}
