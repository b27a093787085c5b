// Amounts of money, in whole cents.

pub type Money = Decimal(2)

// A fee or an hourly rate. The range keeps a month's proration well inside an Int.
pub type Price = Money where 0 <= it <= 1_000_000_000

pub type Hundredths = Decimal(2)

pub type Percent = Hundredths where 0 <= it <= 100

// The failure for a total that doesn't fit in a Money.
pub data TooLarge {}

// It has no sign or exponent, and at most two decimals.
fn is_plain_number(text: Str) -> Bool {
  text.bytes.all(byte => byte.is_digit() or byte == '.') and (text.cut('.').1 else "").size <= 2
}

// Reads an amount such as 1500 or 1,500.50. It refuses 1,50 and 1.500, whose writer may use the two
// marks the other way around.
pub fn read_price(text: Str) -> Price? {
  digits = text.replace(",", "")
  if not is_plain_number(digits) { return none }
  if text.has(',') and digits.with_commas() != text { return none }
  Price.of(try Money.read(digits))
}

// Reads a percentage such as 10% or 12.5%.
pub fn read_percent(text: Str) -> Percent? {
  number = try text.strip_suffix("%")
  if not is_plain_number(number) { return none }
  Percent.of(try Hundredths.read(number))
}

pub fn show(amount: Money) -> Text { amount.text().with_commas() }

pub fn show_percent(percent: Percent) -> Text { "{percent.text().without_trailing_zeros()}%" }

pub fn total(amounts: [Money]) -> Money {
  claim if succeeds { result.units == amounts.sum(amount => amount.units) }

  var sum: Money = 0
  for amount in amounts { sum = sum.checked_add(amount) else fail TooLarge {} }
  sum
}

// Returns the cost of some minutes at an hourly rate, to the nearest cent. Half a cent rounds up.
pub fn cost(minutes: Size, rate: Price) -> Money {
  claim if succeeds { -30 < result.units * 60 - minutes * rate.units <= 30 }

  Money.units(rate.units.mul_div(minutes, 60, :half_up) else fail TooLarge {})
}

// Returns a percentage of an amount, to the nearest cent. Half a cent rounds up.
pub fn share(amount: Money, percent: Percent) -> Money {
  require amount >= 0
  claim -5000 < result.units * 10_000 - amount.units * percent.units <= 5000

  amount.mul_div(percent.units, 10_000, :half_up) else panic("a share is no more than the whole")
}
