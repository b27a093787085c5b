// A client's agreement, and which of its terms apply on a given day.
import time { Date, YearMonth }
import unicode
import ./hours { Minutes }
import ./money { Percent, Price }

// A monthly fee and the time that it includes.
pub data Retainer { fee: Price, minutes: Minutes }

// The price of an hour of overage. The standard rate has no kind of work.
pub data Rate { kind: Text? = none, hourly: Price }

// Unused hours last for `months` more months, and no more than `limit` pass a month's end.
pub data Carryover { months: Size = 0, limit: Minutes? = none }

pub data Terms {
  retainer: Retainer,
  overage: Price,
  rates_by_kind: List<Rate> = [],
  carryover: Carryover = Carryover {},
  discount: Percent = 0,
}

// Terms that replace the earlier ones, from the start of this date.
pub data Change { date: Date, terms: Terms }

// Both days are paused.
pub data Pause { first: Date, last: Date }

pub type Changes = List<Change>
  where every j in 0..it.size {
    every i in 0..j { it[i].date < it[j].date }
  }

// `end` is the last day that's billed.
pub data Agreement {
  start: Date,
  end: Date? = none,
  terms: Terms,
  changes: Changes = [],
  pauses: List<Pause> = [],
}

// What a day is billed as. An `outside` day is before the agreement's start or after its end.
pub type Standing = active(Retainer) | paused | outside

pub fn Agreement.covers(self, date: Date) -> Bool {
  @start <= date and not (@end is some(end) and end < date)
}

pub spec fn Agreement.covers_some_of(self, month: YearMonth) -> Bool {
  @start <= month.last_day() and (if @end is some(end) { month.first_day() <= end } else { true })
}

pub fn Agreement.ends_in(self, month: YearMonth) -> Bool {
  @end is some(end) and end.year_month() == month
}

// The last day on which some unused hours can be used, and what sets it.
pub type Deadline = expiry(Date) | agreement_end(Date) | after_year_9999

// For the hours of the month `earned`, which last for `lifetime` more months. The agreement's end
// is their deadline only if it comes before the day that they'd expire anyway.
pub fn Agreement.deadline(self, earned: YearMonth, lifetime: Size) -> Deadline {
  match (@end, earned.plus_months(lifetime)?.last_day()) {
    (some(end), some(expiry)) if end < expiry => :agreement_end(end)
    (_, some(expiry)) => :expiry(expiry)
    (some(end), none) => :agreement_end(end)
    (none, none) => :after_year_9999
  }
}

pub fn Agreement.is_paused(self, date: Date) -> Bool {
  @pauses.any(pause => pause.first <= date <= pause.last)
}

pub fn Agreement.terms_on(self, date: Date) -> read Terms {
  // The first terms apply until a change begins, and then the latest change that has begun does.
  claim if @changes.all(change => date < change.date) { result == @terms }
  claim every change in @changes {
    if change.date <= date and not @changes.any(later => change.date < later.date <= date) {
      result == change.terms
    }
  }

  latest = @changes.find_last_where(change => change.date <= date) else return @terms
  @changes[latest].terms
}

pub fn Agreement.standing_on(self, date: Date) -> Standing {
  // A day is active just when it's inside the agreement and outside every pause.
  claim (result is :active(_))
    == (@start <= date
      and (if @end is some(end) { date <= end } else { true })
      and every pause in @pauses { date < pause.first or pause.last < date })
  claim if result is :active(retainer) { retainer == @terms_on(date).retainer }

  if not @covers(date) { return :outside }
  if @is_paused(date) { :paused } else { :active(@terms_on(date).retainer) }
}

pub fn Rate.is_for(self, kind: Str) -> Bool {
  @kind is some(own) and unicode.name_key(own) == unicode.name_key(kind)
}

// A kind of work that has no rate of its own gets the standard one.
pub fn Terms.rate_for(self, kind: Str) -> Rate {
  claim match result.kind {
    some(own) => @rates_by_kind.has(result) and unicode.name_key(own) == unicode.name_key(kind)
    none => result.hourly == @overage and every rate in @rates_by_kind {
      if rate.kind is some(own) { unicode.name_key(own) != unicode.name_key(kind) }
    }
  }

  @rates_by_kind.first_where(rate => rate.is_for(kind)) else Rate { hourly: @overage }
}
