// Splits a month into runs of days that are billed alike, and prorates the retainer over them.
import time { Day, YearMonth }
import ./agreement { Agreement, Retainer, Standing }
import ./money { Money }

// A run of days in one month, including both ends.
pub data Span { first: Day, last: Day, standing: Standing } where first <= last

// A span with its share of the monthly fee and of the included time.
pub data Period { span: Span, fee: Money, minutes: Size }

pub fn Span.days(self) -> Int { @last - @first + 1 }

// A day that isn't active costs nothing and includes nothing.
fn Span.retainer(self) -> Retainer {
  if @standing is :active(retainer) { retainer } else { Retainer { fee: 0, minutes: 0 } }
}

pub fn days_in(month: YearMonth) -> Day {
  claim result == month.last_day().day

  time.days_in_month(month.year, month.month)
}

// Each day of the month is in exactly one span, whose standing is that day's.
spec fn bills_each_day_once(spans: [Span], agreement: Agreement, month: YearMonth) -> Bool {
  (every day in 1..=days_in(month) { spans.count(span => span.first <= day <= span.last) == 1 })
    and every span in spans {
      span.last <= days_in(month) and every day in span.first..=span.last {
        span.standing == agreement.standing_on(month.first_day().with_day(day))
      }
    }
}

spec fn monthly_cents(agreement: Agreement, month: YearMonth, day: Int) -> Int {
  standing = agreement.standing_on(month.first_day().with_day(day))
  if standing is :active(retainer) { retainer.fee.units } else { 0 }
}

spec fn monthly_minutes(agreement: Agreement, month: YearMonth, day: Int) -> Int {
  standing = agreement.standing_on(month.first_day().with_day(day))
  if standing is :active(retainer) { retainer.minutes } else { 0 }
}

// `rounded` is `total / days`, to the nearest whole number. A half rounds up.
spec fn is_nearest(rounded: Int, total: Int, days: Int) -> Bool {
  -days < 2 * (rounded * days - total) <= days
}

// Each active day adds its share of that day's retainer, and the month's sums are rounded once.
spec fn is_rounded_once(periods: [Period], agreement: Agreement, month: YearMonth) -> Bool {
  days = days_in(month)
  cents = range_list(1, days + 1).sum(day => monthly_cents(agreement, month, day))
  minutes = range_list(1, days + 1).sum(day => monthly_minutes(agreement, month, day))
  is_nearest(periods.sum(period => period.fee.units), cents, days)
    and is_nearest(periods.sum(period => period.minutes), minutes, days)
}

// An active period's share is less than a cent, and less than a minute, from the exact one. Nobody
// pays a fee, or gains hours, for a day that isn't active.
spec fn Period.has_its_share(self, month: YearMonth) -> Bool {
  :active(retainer) = @span.standing else return @fee == 0 and @minutes == 0
  days = days_in(month)
  length = @span.last - @span.first + 1
  -days < @fee.units * days - retainer.fee.units * length < days
    and -days < @minutes * days - retainer.minutes * length < days
}

pub spec fn prorates(periods: [Period], agreement: Agreement, month: YearMonth) -> Bool {
  bills_each_day_once(periods.map(period => period.span), agreement, month)
    and (every period in periods { period.has_its_share(month) })
    and is_rounded_once(periods, agreement, month)
}

// A change that leaves the fee and the hours alone doesn't start a new span.
fn split(agreement: Agreement, month: YearMonth) -> List<Span> {
  claim bills_each_day_once(result, agreement, month)
  claim result.sum(span => span.retainer().fee.units * span.days())
    == range_list(1, days_in(month) + 1).sum(day => monthly_cents(agreement, month, day))
  claim result.sum(span => span.retainer().minutes * span.days())
    == range_list(1, days_in(month) + 1).sum(day => monthly_minutes(agreement, month, day))

  var spans = List<Span>(), first = 1
  while first <= days_in(month) {
    invariant every day in 1..=31 {
      spans.count(span => span.first <= day <= span.last) == if day < first { 1 } else { 0 }
    }

    invariant spans.sum(span => span.retainer().fee.units * span.days())
      == range_list(1, first).sum(day => monthly_cents(agreement, month, day))
    invariant spans.sum(span => span.retainer().minutes * span.days())
      == range_list(1, first).sum(day => monthly_minutes(agreement, month, day))

    span = span_from(agreement, month, first)
    prove range_list(first, span.last + 1).sum(day => monthly_cents(agreement, month, day))
      == span.retainer().fee.units * span.days()
    prove range_list(first, span.last + 1).sum(day => monthly_minutes(agreement, month, day))
      == span.retainer().minutes * span.days()
    spans.push(span)
    first = span.last + 1
  }

  spans
}

fn span_from(agreement: Agreement, month: YearMonth, first: Day) -> Span {
  require first <= days_in(month)
  claim result.first == first and result.last <= days_in(month)
  claim every day in first..=result.last {
    result.standing == agreement.standing_on(month.first_day().with_day(day))
  }

  standing = agreement.standing_on(month.first_day().with_day(first))
  var last = first
  while last < days_in(month)
      and agreement.standing_on(month.first_day().with_day(last + 1)) == standing {
    last += 1
  }

  Span { first, last, standing }
}

// Divides each weight by `days`. It rounds the running total and not each share, so the shares add
// up to the exact total, rounded once. Otherwise two half months could cost more than a whole one.
fn prorate(weights: [Size], days: Day) -> List<Size> {
  claim result.size == weights.size
  claim -days < 2 * (result.sum() * days - weights.sum()) <= days
  claim every i in 0..weights.size { -days < result[i] * days - weights[i] < days }

  var shares = List<Size>(), exact = 0, given = 0
  for at, weight in weights {
    invariant exact == weights[..at].sum() and given == shares.sum()
    invariant -days < 2 * (given * days - exact) <= days

    exact += weight
    due = (2 * exact + days) / (2 * days)
    shares.push(due - given)
    given = due
  }

  shares
}

pub fn of_month(agreement: Agreement, month: YearMonth) -> List<Period> {
  claim prorates(result, agreement, month)

  spans = split(agreement, month)
  fees = prorate(spans.map(span => span.retainer().fee.units * span.days()), days_in(month))
  minutes = prorate(spans.map(span => span.retainer().minutes * span.days()), days_in(month))
  List.filled_by(spans.size, i => Period {
    span: spans[i],
    fee: Money.units(fees[i]),
    minutes: minutes[i],
  })
}
