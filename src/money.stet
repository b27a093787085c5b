// Amounts of money, in whole cents.

pub type Money = Decimal(2)

// A fee or an hourly rate. The range keeps a month's proration well inside an Int.
pub type Price = Money where 0 <= it <= 1_000_000_000

// From 0% to 100%, in hundredths of a percent.
pub type Percent = Decimal(2) where 0 <= it <= 100

// The failure for a total that doesn't fit in a Money.
pub data TooLarge {}

// Reads an amount such as 1500 or 1,500.50. It refuses 1,50 and 1.500, whose writer may use the two
// marks the other way around.
pub fn read_price(text: Str) -> Price? {
  digits = text.replace(",", "")
  if not digits.bytes.all(byte => byte.is_digit() or byte == '.') { return none }
  if text.has(',') and digits.with_commas() != text { return none }
  if digits.cut('.').1 is some(cents) and cents.size > 2 { return none }
  Price.of(try Money.read(digits))
}

pub fn show(amount: Money) -> Text { amount.text().with_commas() }

pub fn show_percent(percent: Percent) -> Text { "{percent.text().without_trailing_zeros()}%" }

pub fn total(amounts: [Money]) -> Money {
  claim if succeeds { result.units == amounts.sum(amount => amount.units) }

  var sum: Money = 0
  for amount in amounts { sum = sum.checked_add(amount) else fail TooLarge {} }
  sum
}

// Returns the cost of some minutes at an hourly rate, to the nearest cent. Half a cent rounds up.
pub fn cost(minutes: Size, rate: Price) -> Money {
  claim if succeeds { -30 < result.units * 60 - minutes * rate.units <= 30 }

  Money.units(rate.units.mul_div(minutes, 60, :half_up) else fail TooLarge {})
}

// Returns a percentage of an amount, to the nearest cent. Half a cent rounds up.
pub fn share(amount: Money, percent: Percent) -> Money {
  require amount >= 0
  claim -5000 < result.units * 10_000 - amount.units * percent.units <= 5000

  amount.mul_div(percent.units, 10_000, :half_up) else panic("a share is no more than the whole")
}
