// The summary's lines about what the bookkeeper should look at before sending. Those about months
// that were never billed are in unbilled.stet.
import time { YearMonth }
import ./billing { Batch }
import ./difference { Differences, Outcome }
import ./hours
import ./ledger { Usage }
import ./money
import ./roster { Client }
import ./saved_months { SavedMonths }
import ./saved_record { Record }
import ./work_log { WorkLog }

// Says whose bills differ from those that they replace, since no later run could tell.
pub fn changed_bills(replaced: Record?, batch: Batch) -> List<Text> {
  earlier = replaced else return []
  latest = saved_record.of(batch)
  Set.of(earlier.clients.keys() + latest.clients.keys()).filter_map(id => {
    (then, now) = (earlier.whole_invoice(id), latest.whole_invoice(id))
    if now == then { return none }
    some("{contrast(id, batch.month, then, now)} Send them the correction, and update the books.")
  })
}

// `corrections` are those of the differences that this run bills.
pub fn changed_months(changed: Differences, corrections: Differences) -> List<Text> {
  var lines = List<Text>()
  for id, own in changed.by_client {
    for each in own {
      ending = if corrections.by_client.get(id) is some(made) and made.has(each) {
        "Corrected by {money.show(each.amount)}."
      } else {
        "Undo that edit, or bill a later month with --adjust."
      }

      lines.push("{contrast(id, each.month, each.then, each.now)} {ending}")
    }
  }

  lines
}

fn contrast(id: Str, month: YearMonth, then: Outcome, now: Outcome) -> Text {
  "{id}'s {month} was billed as {then.describe()}, but is now {now.describe()}."
}

// Things in the log that can be billed, but that may be mistakes.
pub fn about_rows(batch: Batch, log: WorkLog) -> List<Text> {
  var found = repeated_rows(batch, log)
  for bill in batch.bills {
    work = bill.statements().flat_map(statement => statement.work)
    found.extend(paused_work(bill.client, work))
    found.extend(kinds_without_rates(bill.client, work))
  }

  // A mistyped year would keep an entry off the invoices for good.
  later = log.dates_after(batch.month.last_day())
  if later.max() is some(latest) {
    found.push("Left for later months: {later.size.with_noun("entry", "entries")}, up to {latest}.")
  }

  found
}

fn repeated_rows(batch: Batch, log: WorkLog) -> List<Text> {
  billed = Set.of(batch.bills.flat_map(bill => {
    bill.statements().map(statement => ("{bill.client.id}", statement.month))
  }))

  log.repeats.filter(repeat => billed.has((repeat.id, repeat.date.year_month()))).map(repeat => {
    "Line {repeat.line} of the log is the same as line {repeat.first_line}. Both were counted."
  })
}

fn paused_work(client: Client, work: [Usage]) -> List<Text> {
  work.filter(usage => client.agreement.is_paused(usage.entry.date)).map(usage => {
    "{client.id} was paused on {usage.entry.date}, but {hours.show(usage.entry.minutes)} was logged and counted."
  })
}

// Where some kinds of work have their own rates, any other kind may be a misspelling of one.
fn kinds_without_rates(client: Client, work: [Usage]) -> List<Text> {
  var kinds = Set<Text>()
  for usage in work {
    has_rates = not client.agreement.terms_on(usage.entry.date).rates_by_kind.is_empty()
    if has_rates and usage.charged > 0 and usage.rate.kind is none and usage.entry.kind != "" {
      kinds.add(usage.entry.kind)
    }
  }

  kinds.map(kind => "{client.id} has no rate for \"{kind}\", so the standard one was charged.")
}

pub fn unchecked_months(saved: SavedMonths) -> List<Text> {
  saved.unread.map(each => "{each.month} couldn't be checked for late changes: {each.reason}")
}
