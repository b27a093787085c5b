// Says in plain words what each charge is for, and how it was worked out.
import time { Date, YearMonth }
import ./agreement { Agreement }
import ./hours
import ./invoice { Charge, Overage }
import ./ledger { Statement, Usage }
import ./money
import ./periods { Period, Span }

pub fn month_name(month: YearMonth) -> Text { "{time.month_names[month.month - 1]} {month.year}" }

pub fn day_name(date: Date) -> Text { "{date.day} {month_name(date.year_month())}" }

fn day_range(first: Int, last: Int, month: YearMonth) -> Text {
  days = if first == last { "{first}" } else { "{first} to {last}" }
  "{days} {month_name(month)}"
}

pub fn span_name(span: Span, month: YearMonth) -> Text {
  if span.days() == periods.days_in(month) { return month_name(month) }
  day_range(span.first, span.last, month)
}

pub fn title(charge: Charge, month: YearMonth) -> Text {
  match charge {
    :fee(period) => "Retainer, {span_name(period.span, month)}"
    :overage(overage) => {
      what = if overage.rate.kind is some(kind) { "Extra {kind} hours" } else { "Extra hours" }
      "{what}, {day_range(overage.first.day, overage.last.day, month)}"
    }
    :correction(difference) => "Correction to {month_name(difference.month)}"
    :discount(discount) => "Discount, {money.show_percent(discount.percent)}"
  }
}

pub fn explanation(charge: Charge, month: YearMonth) -> Text {
  match charge {
    :fee(period) => explain_fee(period, month)
    :overage(overage) => explain_overage(overage)
    :correction(difference) =>
      "It was billed as {difference.then.describe()}, and is now {difference.now.describe()}."
    :discount(discount) => "Taken from this month's own charges of {money.show(discount.base)}."
  }
}

fn explain_fee(period: Period, month: YearMonth) -> Text {
  :active(retainer) = period.span.standing else panic("only an active period is charged")
  (days, month_days) = (period.span.days(), periods.days_in(month))
  if days == month_days {
    return "The monthly fee, which includes {hours.show(period.minutes)} hours."
  }

  var text = "{days} of {month_days} days at {money.show(retainer.fee)} a month, which include "
  text += "{hours.show(period.minutes)} of the monthly {hours.show(retainer.minutes)} hours."

  // A reader with a calculator would otherwise find a cent that nothing explains.
  if retainer.fee.mul_div(days, month_days, :half_up) != some(period.fee) {
    text += " Adjusted by 0.01, so that the month's fee is rounded only once."
  }

  text
}

fn explain_overage(overage: Overage) -> Text {
  time_charged =
    "{hours.show(overage.minutes)} hours ({overage.minutes.with_noun("minute", "minutes")})"
  "{time_charged} beyond the included hours, at {money.show(overage.rate.hourly)} an hour."
}

// Says why some of the month's days have no fee.
pub fn unbilled_days(statement: Statement) -> List<Text> {
  statement.periods.filter_map(period => {
    days = span_name(period.span, statement.month)
    match period.span.standing {
      :active(_) => none
      :paused => some("{days}: paused, with no fee and no included hours.")
      :outside if period.span.first == 1 => some("{days}: before the agreement started.")
      :outside => some("{days}: after the agreement ended.")
    }
  })
}

// Says how the month's work compares with the hours that it could use.
pub fn hours_overview(statement: Statement) -> Text {
  var text = "You had {hours.show(statement.available())} hours available"
  if statement.brought_in() > 0 {
    text += ", of which {hours.show(statement.brought_in())} were carried over"
  }

  text += ". We logged {hours.show(statement.logged())}"
  if statement.work.first_where(usage => usage.charged > 0) is some(first) {
    text += ", so {hours.show(statement.charged())} are charged as extra, "
    text += "starting on {day_name(first.entry.date)}."
  } else {
    text += ", so there are no extra hours to pay for."
  }

  text
}

// Says which hours covered a piece of work, and what the rest of it costs.
pub fn explain_usage(usage: Usage) -> Text {
  var parts = usage.draws.map(draw => "{hours.show(draw.minutes)} from {month_name(draw.earned)}")
  if usage.charged > 0 {
    parts.push("{hours.show(usage.charged)} charged at {money.show(usage.rate.hourly)} an hour")
  }

  parts.join(", ")
}

// Says what became of the hours that weren't used.
pub fn carryover_rule(agreement: Agreement, statement: Statement) -> Text {
  if agreement.ends_in(statement.month) { return "Unused hours expired with the agreement." }

  carryover = statement.carryover
  var text = if carryover.months == 0 {
    "This month's unused hours don't carry over."
  } else if agreement.deadline(statement.month, carryover.months) is :agreement_end(end) {
    "This month's unused hours last until the agreement ends, on {day_name(end)}."
  } else {
    "This month's unused hours last for {carryover.months.with_noun("more month", "more months")}."
  }

  if carryover.limit is some(limit) {
    text += " At most {hours.show(limit)} hours carry over in all, and the oldest are dropped first."
  }

  text
}
