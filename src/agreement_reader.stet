// Reads one client's agreement from its own section and its [change] sections.
import time { Date }
import unicode
import ./agreement { Agreement, Change, Pause, Rate, Retainer, Terms }
import ./hours
import ./money
import ./problems { Problem, a_date, some_hours }
import ./sections { Section }

const an_amount = "an amount such as 1500 or 1,500.50, up to a billion"
const a_percentage = "a percentage such as 12.5%, from 0% to 100%, with at most two decimals"
const a_pause = "\"2027-01-10 to 2027-01-20\", with the earlier date first, or \"from 2027-01-10\""
const end_of_time = Date { year: 9999, month: 12, day: 31 }

pub data ChangeSection { date: Date, section: Section }

// If it adds to `mistakes`, the result is none or incomplete, and mustn't be billed.
pub fn read(
  take section: Section,
  changes: [ChangeSection],
  edit mistakes: List<Problem>,
) -> Agreement? {
  start = section.required("start", a_date, text => Date.parse(text))
  end = section.optional("end", a_date, text => Date.parse(text))
  pauses = section.all("pause", a_pause, read_pause)
  for key in ["fee", "hours", "overage"] { section.require_key(key) }

  // Without this, a limit alone would look as if it allowed carryover, and allow none.
  if section.has("carryover limit") { section.require_key("carryover months") }

  blank = Terms { retainer: Retainer { fee: 0, minutes: 0 }, overage: 0 }
  terms = amend(blank, edit section)
  mistakes.append(section.finish())

  agreement = Agreement {
    start: try start,
    end,
    terms,
    changes: read_changes(terms, changes, try start, edit mistakes),
    pauses,
  }

  for message in date_mistakes(agreement) { mistakes.push(Problem { line: section.line, message }) }
  agreement
}

fn read_pause(text: Str) -> Pause? {
  match unicode.words(text) {
    ["from", first] => Pause { first: try Date.parse(first), last: end_of_time }
    [first, "to", last] => {
      pause = Pause { first: try Date.parse(first), last: try Date.parse(last) }
      if pause.first <= pause.last { pause } else { none }
    }
    else => none
  }
}

// A pause or a change after the end is allowed, since a client may leave before it comes.
fn date_mistakes(agreement: Agreement) -> List<Text> {
  var messages = List<Text>()
  if agreement.end is some(end) and end < agreement.start {
    messages.push("the agreement ends on {end}, before it starts")
  }

  for pause in agreement.pauses {
    if pause.last < agreement.start {
      messages.push("the pause from {pause.first} is over before the agreement starts")
    }
  }

  messages
}

// Each change keeps whatever it doesn't mention from the terms before it.
fn read_changes(
  first_terms: Terms,
  sections: [ChangeSection],
  start: Date,
  edit mistakes: List<Problem>,
) -> List<Change> {
  var changes = List<Change>(), terms = copy first_terms
  for dated in sections.sorted_by(each => each.date) {
    var section = copy dated.section
    if section.keys().is_empty() { section.report(section.line, "this change is empty") }
    if section.has("discount") and dated.date.day != 1 {
      section.report(section.line, "a change of discount has to be dated the first of a month")
    }

    sets_limit_alone = section.has("carryover limit") and not section.has("carryover months")
    terms = amend(terms, edit section)
    if sets_limit_alone and terms.carryover.months == 0 {
      section.report_missing("carryover months")
    }

    if dated.date <= start {
      section.report(section.line, "a change has to come after the start, {start}")
    } else if changes.last()?.date == dated.date {
      section.report(section.line, "this client has another change on {dated.date}")
    } else {
      changes.push(Change { date: dated.date, terms })
    }

    mistakes.append(section.finish())
  }

  changes
}

fn amend(take terms: Terms, edit section: Section) -> Terms {
  if section.optional("fee", an_amount, money.read_price) is some(fee) { terms.retainer.fee = fee }
  if section.optional("hours", some_hours, hours.read) is some(minutes) {
    terms.retainer.minutes = minutes
  }

  if section.optional("overage", an_amount, money.read_price) is some(rate) { terms.overage = rate }
  if section.optional("carryover months", "a whole number", read_count) is some(months) {
    terms.carryover.months = months
  }

  limit =
    section.optional("carryover limit", "{some_hours}, or none", text => or_none(text, hours.read))
  if limit is some(setting) { terms.carryover.limit = setting.value }

  if section.optional("discount", a_percentage, money.read_percent) is some(percent) {
    terms.discount = percent
  }

  for key in section.keys() {
    kind = key.strip_prefix("overage for ") else continue
    setting = section.optional(key, "{an_amount}, or none", text => or_none(text, money.read_price))
      else continue
    terms.rates_by_kind.retain(rate => not rate.is_for(kind))
    if setting.value is some(hourly) { terms.rates_by_kind.push(Rate { kind, hourly }) }
  }

  terms
}

pub fn read_count(text: Str) -> Size? { Size.of(try text.parse_digits(10)) }

// A value that the word "none" can remove.
data Removable<T> { value: T? }

fn or_none<T: Owned>(text: Str, convert: fn(Str) -> T?) -> Removable<T>? {
  if text.equals_no_case_ascii("none") { return Removable { value: none } }
  Removable { value: some(try convert(text)) }
}
