// Turns a month's statement into charges.
import time { Date }
import ./agreement { Rate }
import ./difference { Difference }
import ./ledger { Statement, Usage }
import ./money { Money, Percent }
import ./periods { Period }

// All of a month's minutes that are charged at one rate, and the days that they span.
pub data Overage { rate: Rate, minutes: Size, first: Date, last: Date }

// `base` is the amount that it's taken from.
pub data Discount { percent: Percent, base: Money }

pub type Charge = fee(Period) | overage(Overage) | correction(Difference) | discount(Discount)

pub data Line { charge: Charge, amount: Money }

fn Line.is_discount(self) -> Bool { @charge is :discount(_) }

pub type Invoice { pub readonly lines: List<Line>, pub readonly total: Money }
  claim @total.units == @lines.sum(line => line.amount.units)

// An invoice for nothing isn't sent, and doesn't go in the books, unless it has a correction line.
// `Billed.has_invoice` says the same of a saved month.
pub fn Invoice.is_sent(self) -> Bool {
  claim result == (@total.units != 0 or any line in @lines { line.charge is :correction(_) })

  @total != 0 or @lines.any(line => line.charge is :correction(_))
}

// Gathers the minutes by rate, so that each rate is rounded to cents only once.
fn overages(work: [Usage]) -> List<Overage> {
  claim every rate: Rate {
    result.sum(overage => if overage.rate == rate { overage.minutes } else { 0 })
      == work.sum(usage => if usage.rate == rate { usage.charged } else { 0 })
  }

  claim every j in 0..result.size {
    every i in 0..j { result[i].rate != result[j].rate }
  }

  var found = List<Overage>()
  for usage in work {
    if usage.charged == 0 { continue }
    date = usage.entry.date
    if found.find_where(overage => overage.rate == usage.rate) is some(at) {
      found[at].minutes += usage.charged
      found[at].last = date
    } else {
      found.push(Overage { rate: usage.rate, minutes: usage.charged, first: date, last: date })
    }
  }

  found
}

spec fn Line.fee_cents(self) -> Int {
  if @charge is :fee(_) { @amount.units } else { 0 }
}

spec fn cents_before_discount(lines: [Line]) -> Int {
  lines.sum(line => if line.charge is :discount(_) { 0 } else { line.amount.units })
}

spec fn Line.minutes_at(self, rate: Rate) -> Int {
  if @charge is :overage(overage) and overage.rate == rate { overage.minutes } else { 0 }
}

spec fn Line.rate(self) -> Rate? {
  if @charge is :overage(overage) { overage.rate } else { none }
}

// A month's own line is a period's fee, overage at its rate, or a percentage off, to the nearest
// cent.
spec fn Line.is_priced_right(self) -> Bool {
  match @charge {
    :fee(period) => @amount == period.fee
    :overage(overage) =>
      -30 < @amount.units * 60 - overage.minutes * overage.rate.hourly.units <= 30
    :correction(_) => false
    :discount(discount) =>
      -5000 <= @amount.units * 10_000 + discount.base.units * discount.percent.units < 5000
  }
}

pub fn for_month(statement: Statement) -> Invoice {
  // The invoice has every period's fee and every charged minute, once.
  claim if succeeds {
    result.lines.sum(line => line.fee_cents()) == statement.periods.sum(period => {
      if period.span.standing is :active(_) { period.fee.units } else { 0 }
    })
  }

  claim if succeeds {
    every rate: Rate {
      result.lines.sum(line => line.minutes_at(rate))
        == statement.work.sum(usage => if usage.rate == rate { usage.charged } else { 0 })
    }
  }

  claim if succeeds {
    every line in result.lines { line.is_priced_right() }
  }

  // No two lines have the same rate, so none is rounded twice.
  claim if succeeds {
    every j in 0..result.lines.size {
      every i in 0..j {
        result.lines[j].rate() is none or result.lines[i].rate() != result.lines[j].rate()
      }
    }
  }

  // What comes off is the month's percentage of all the other lines, to the nearest cent. Half a
  // cent goes to the client.
  claim if succeeds {
    full = cents_before_discount(result.lines)
    -5000 < (full - result.total.units) * 10_000 - full * statement.discount.units <= 5000
  }

  // It's one negative line, at the end, which gives that percentage and that sum.
  claim if succeeds {
    every i, line in result.lines {
      if line.charge is :discount(discount) {
        i == result.lines.size - 1
          and line.amount < 0
          and discount.percent == statement.discount
          and discount.base.units == cents_before_discount(result.lines)
      }
    }
  }

  // A discount never raises a bill or turns it into a credit, and a client with none has no line.
  claim if succeeds {
    0 <= result.total.units <= cents_before_discount(result.lines)
  }

  claim if succeeds and statement.discount == 0 {
    every line in result.lines { line.charge is :fee(_) | :overage(_) }
  }

  var lines = List<Line>()
  for period in statement.periods {
    invariant every line in lines { line.charge is :fee(_) }

    if period.span.standing is :active(_) {
      lines.push(Line { charge: :fee(period), amount: period.fee })
    }
  }

  by_rate = overages(statement.work)
  for at, overage in by_rate {
    invariant every rate: Rate {
      lines.sum(line => line.minutes_at(rate))
        == by_rate[..at].sum(done => if done.rate == rate { done.minutes } else { 0 })
    }

    invariant every line in lines { line.charge is :fee(_) | :overage(_) }
    invariant every line in lines {
      every later in at..by_rate.size { line.rate() != by_rate[later].rate }
    }

    amount = money.cost(overage.minutes, overage.rate.hourly)
    lines.push(Line { charge: :overage(overage), amount })
  }

  base = money.total(lines.map(line => line.amount))
  prove base.units == cents_before_discount(lines)
  off = money.share(base, statement.discount)
  if off != 0 {
    lines.push(Line {
      charge: :discount(Discount { percent: statement.discount, base }),
      amount: -off,
    })
  }

  prove base.units == cents_before_discount(lines)
  Invoice { lines, total: base - off }
}

// For a client whose agreement doesn't cover the month.
pub fn blank() -> Invoice { Invoice { lines: [], total: 0 } }

fn correction_line(difference: Difference) -> Line {
  Line { charge: :correction(difference), amount: difference.amount }
}

// A difference already has its own month's discount, so this month's isn't taken off it.
pub fn Invoice.with_corrections(self, corrections: [Difference]) -> Invoice {
  // Its charges come first, then a line for each difference that isn't 0.00, in order, and then
  // its discount, unaltered.
  claim if succeeds {
    result.lines
      == @lines.filter(line => line.charge is not :discount(_))
        + corrections
          .filter(each => each.amount != 0)
          .map(each => Line { charge: :correction(each), amount: each.amount })
        + @lines.filter(line => line.charge is :discount(_))
  }

  claim if succeeds {
    result.total.units == @total.units + corrections.sum(each => each.amount.units)
  }

  charges = @lines.filter(line => not line.is_discount())
  added = corrections.filter(each => each.amount != 0).map(each => correction_line(each))
  discount = @lines.filter(line => line.is_discount())
  prove charges.sum(line => line.amount.units) + discount.sum(line => line.amount.units)
    == @total.units
  prove added.sum(line => line.amount.units) == corrections.sum(each => each.amount.units)
  lines = charges + added + discount
  Invoice { lines, total: money.total(lines.map(line => line.amount)) }
}
