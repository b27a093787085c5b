// Calculates an agreement forward from its start, a month at a time.
import time { Date, YearMonth }
import ./agreement { Agreement, Carryover, Rate }
import ./bank { Bank, Closing, Draw, Lot }
import ./hours { Minutes }
import ./money { Percent }
import ./periods { Period }

// A row of the work log.
pub data Entry { date: Date, minutes: Minutes, kind: Text = "", description: Text = "" }

// What became of an entry: the hours that covered it, and the minutes that are charged at `rate`.
pub data Usage { entry: Entry, draws: List<Draw>, charged: Size, rate: Rate }

pub fn Usage.covered(self) -> Int { @draws.sum(draw => draw.minutes) }

// One client's month. Its work is in date order, and in the log's order within a day.
pub data Statement {
  month: YearMonth,
  periods: List<Period>,
  work: List<Usage>,
  carryover: Carryover,
  discount: Percent,
  closing: Closing,
}

pub fn Statement.logged(self) -> Int { @work.sum(usage => usage.entry.minutes) }
pub fn Statement.covered(self) -> Int { @work.sum(usage => usage.covered()) }
pub fn Statement.charged(self) -> Int { @work.sum(usage => usage.charged) }
pub fn Statement.included(self) -> Int { @periods.sum(period => period.minutes) }
pub fn Statement.available(self) -> Int { @closing.lots.sum(lot => lot.opening) }
pub fn Statement.brought_in(self) -> Int { @available() - @included() }
pub fn Statement.expired(self) -> Int { @closing.lots.sum(lot => lot.expired) }
pub fn Statement.over_limit(self) -> Int { @closing.lots.sum(lot => lot.over_limit) }
pub fn Statement.remaining(self) -> Int { @closing.lots.sum(lot => lot.left()) }

spec fn minutes_covered(usage: Usage) -> Int { usage.draws.sum(draw => draw.minutes) }

// Each minute is covered or charged, and not both, at the rate of the day on which it was worked.
spec fn is_split_once(usage: Usage, agreement: Agreement) -> Bool {
  minutes_covered(usage) + usage.charged == usage.entry.minutes
    and usage.rate == agreement.terms_on(usage.entry.date).rate_for(usage.entry.kind)
}

// The work uses up what it's covered by, and only the excess over the month's hours is charged.
spec fn is_settled(statement: Statement, agreement: Agreement) -> Bool {
  logged = statement.work.sum(usage => usage.entry.minutes)
  available = statement.closing.lots.sum(lot => lot.opening)
  charged = statement.work.sum(usage => usage.charged)
  (every usage in statement.work { is_split_once(usage, agreement) })
    and charged == max(logged - available, 0)
    and statement.closing.lots.sum(lot => lot.used) == logged - charged
}

spec fn drawn_from(lot: Lot, work: [Usage]) -> Int {
  work.sum(usage => bank.minutes_from(usage.draws, lot.earned))
}

// Each draw names one of the month's lots, and what a lot shows as used is what the work drew.
spec fn draws_match_lots(work: [Usage], lots: [Lot]) -> Bool {
  opaque
  (every lot in lots { lot.used == drawn_from(lot, work) }) and every usage in work {
    every draw in usage.draws {
      draw.minutes > 0 and any i in 0..lots.size { lots[i].earned == draw.earned }
    }
  }
}

// An entry draws on a lot only if the work so far, including its own, has emptied all the older
// ones. It's charged only if that work has emptied them all.
spec fn uses_oldest_first(work: [Usage], lots: [Lot]) -> Bool {
  opaque
  every k in 0..work.size {
    every i in 0..lots.size {
      if passes_over(work[k], lots[i]) { drawn_from(lots[i], work[..k + 1]) == lots[i].opening }
    }
  }
}

spec fn passes_over(usage: Usage, lot: Lot) -> Bool {
  usage.charged > 0 or any draw in usage.draws { lot.earned.months_until(draw.earned) > 0 }
}

fn use_hours(agreement: Agreement, edit hours: Bank, entries: [Entry]) -> List<Usage> {
  proved require every lot in hours.lots { lot.used == 0 }
  spec logged = result.sum(usage => usage.entry.minutes)
  spec charged = result.sum(usage => usage.charged)
  spec before = (old hours).lots
  claim result.map(usage => usage.entry) == entries
  claim every usage in result { is_split_once(usage, agreement) }
  claim charged == max(logged - before.sum(lot => lot.left()), 0)
  claim hours.lots.sum(lot => lot.used) == before.sum(lot => lot.used) + logged - charged
  claim hours.lots.sum(lot => lot.opening) == before.sum(lot => lot.opening)
  claim hours.month == (old hours).month and hours.lots.size == before.size
  claim every i, lot in hours.lots { lot == Lot { ..before[i], used: lot.used } }
  claim draws_match_lots(result, hours.lots)
  claim uses_oldest_first(result, hours.lots)

  var work = List<Usage>()
  for entry in entries {
    invariant hours.lots.size == before.size
    invariant every i, lot in hours.lots { lot == Lot { ..before[i], used: lot.used } }
    invariant every i in 0..before.size { hours.lots[i].used == drawn_from(before[i], work) }
    invariant every usage in work {
      every draw in usage.draws {
        draw.minutes > 0 and any i in 0..before.size { before[i].earned == draw.earned }
      }
    }

    invariant uses_oldest_first(work, before)

    draws = hours.cover(entry.minutes)
    charged_minutes = entry.minutes - draws.sum(draw => draw.minutes)
    rate = agreement.terms_on(entry.date).rate_for(entry.kind)
    usage = Usage { entry, draws, charged: charged_minutes, rate }
    prove if charged_minutes > 0 {
      every lot in hours.lots { lot.left() == 0 }
    }

    prove every i in 0..before.size {
      if passes_over(usage, before[i]) { hours.lots[i].left() == 0 }
    }

    spec earlier = work
    work.push(usage)
    prove every i in 0..before.size { hours.lots[i].used == drawn_from(before[i], work) }
    prove every k in 0..earlier.size { work[..k + 1] == earlier[..k + 1] }
  }

  work
}

spec fn is_in_date_order(work: [Usage]) -> Bool {
  opaque
  every j in 0..work.size {
    every i in 0..j { work[i].entry.date <= work[j].entry.date }
  }
}

// `entries` are the month's, in any order.
fn settle(
  agreement: Agreement,
  month: YearMonth,
  previous: Closing?,
  entries: [Entry],
) -> Statement {
  claim result.month == month and result.closing.month == month
  claim is_permutation(result.work.map(usage => usage.entry), entries)
  claim is_in_date_order(result.work)
  claim is_settled(result, agreement)
  claim draws_match_lots(result.work, result.closing.lots)
  claim uses_oldest_first(result.work, result.closing.lots)
  claim periods.prorates(result.periods, agreement, month)
  claim follows(result, previous)
  claim result.carryover == carryover_of(agreement, month)
  claim result.discount == agreement.terms_on(month.first_day()).discount
  claim if has_agreed_lifetimes(previous?.lots else [], agreement) {
    has_agreed_lifetimes(result.closing.lots, agreement)
  }

  claim expires_on_time(result, agreement)
  claim keeps_the_limit(result, agreement)

  month_periods = periods.of_month(agreement, month)
  carryover = agreement.terms_on(month.last_day()).carryover
  included = month_periods.sum(period => period.minutes)
  var hours = Bank.open(month, previous, included, carryover.months)
  work = use_hours(agreement, edit hours, entries.sorted_by(entry => entry.date))
  closing = hours.close(carryover.limit, agreement.ends_in(month))
  discount = agreement.terms_on(month.first_day()).discount
  Statement { month, periods: month_periods, work, carryover, discount, closing }
}

spec fn minutes_left(closing: Closing?) -> Int {
  if closing is some(known) { known.lots.sum(lot => lot.left()) } else { 0 }
}

// A month's hours are those that the month before left, lot by lot, and then its own.
spec fn follows(statement: Statement, previous: Closing?) -> Bool {
  opaque
  lots = statement.closing.lots
  brought = bank.brought_forward(previous)
  included = statement.periods.sum(period => period.minutes)
  lots.sum(lot => lot.opening) == minutes_left(previous) + included
    and lots.size == brought.size + 1
    and (every i, lot in brought { Lot { ..lots[i], used: 0, expired: 0, over_limit: 0 } == lot })
    and lots[brought.size].earned == statement.month
    and lots[brought.size].opening == included
}

// The terms on a month's last day set how long its hours last, and the limit at its end.
spec fn carryover_of(agreement: Agreement, month: YearMonth) -> Carryover {
  agreement.terms_on(month.last_day()).carryover
}

// A later change doesn't alter when hours expire.
spec fn has_agreed_lifetimes(lots: [Lot], agreement: Agreement) -> Bool {
  every lot in lots { lot.lifetime == carryover_of(agreement, lot.earned).months }
}

// Unused hours expire in their last month or the agreement's, and at no other time.
spec fn expires_on_time(statement: Statement, agreement: Agreement) -> Bool {
  opaque
  month = statement.month
  is_ending = agreement.end is some(end) and month.first_day() <= end <= month.last_day()
  every lot in statement.closing.lots {
    age = lot.earned.months_until(month)
    0 <= age <= lot.lifetime
      and lot.expired == if is_ending or age == lot.lifetime { lot.opening - lot.used } else { 0 }
  }
}

spec fn uses_only_live_hours(statement: Statement, agreement: Agreement) -> Bool {
  every usage in statement.work {
    every draw in usage.draws {
      0 <= draw.earned.months_until(statement.month) <= carryover_of(agreement, draw.earned).months
    }
  }
}

// No more than the limit is carried over. Only the excess is dropped, starting with the oldest.
spec fn keeps_the_limit(statement: Statement, agreement: Agreement) -> Bool {
  opaque
  lots = statement.closing.lots
  drops_nothing = every lot in lots { lot.over_limit == 0 }
  limit = carryover_of(agreement, statement.month).limit else return drops_nothing
  kept = minutes_left(statement.closing)
  kept <= limit and (drops_nothing or kept == limit) and bank.drops_the_oldest(lots)
}

// Returns a statement for each month from the agreement's first through `last`, or through its own
// last month if that's earlier.
pub fn statements(agreement: Agreement, log: [Entry], last: YearMonth) -> List<Statement> {
  spec start = agreement.start.year_month()
  claim result.size == max(start.months_until(last_billed(agreement, last)) + 1, 0)
  claim every i, statement in result { start.months_until(statement.month) == i }

  // A statement has each of its month's entries once, and no others.
  claim every statement in result {
    is_permutation(
      statement.work.map(usage => usage.entry),
      log.filter(entry => entry.date.year_month() == statement.month),
    )
  }

  claim every statement in result {
    periods.prorates(statement.periods, agreement, statement.month)
  }

  claim every statement in result { is_in_date_order(statement.work) }
  claim every statement in result { is_settled(statement, agreement) }
  claim every statement in result { draws_match_lots(statement.work, statement.closing.lots) }
  claim every statement in result { uses_oldest_first(statement.work, statement.closing.lots) }
  claim every statement in result { has_agreed_lifetimes(statement.closing.lots, agreement) }
  claim every statement in result { expires_on_time(statement, agreement) }
  claim every statement in result { keeps_the_limit(statement, agreement) }
  claim every statement in result {
    statement.carryover == carryover_of(agreement, statement.month)
  }

  claim every statement in result {
    statement.discount == agreement.terms_on(statement.month.first_day()).discount
  }

  claim every i in 0..result.size { follows(result[i], result.get(i - 1)?.closing) }

  // No work is covered by hours that the agreement says have expired, or by a later month's.
  claim every statement in result { uses_only_live_hours(statement, agreement) }

  first = agreement.start.year_month()
  var done = List<Statement>(), previous: Closing? = none
  for offset in 0..first.months_until(last_billed(agreement, last)) + 1 {
    invariant previous == done.last()?.closing

    month = first.plus_months(offset) else panic("it lies between two valid months")
    entries = log.filter(entry => entry.date.year_month() == month)
    statement = settle(agreement, month, previous, entries)
    previous = statement.closing
    done.push(statement)
  }

  done
}

fn last_billed(agreement: Agreement, last: YearMonth) -> YearMonth {
  if agreement.end is some(end) and end.year_month() < last { end.year_month() } else { last }
}
