// Things in the log that can be billed, but that the bookkeeper should look at before sending.
import ./billing { Batch }
import ./hours
import ./ledger { Statement }
import ./roster { Client }
import ./work_log { WorkLog }

pub fn about(batch: Batch, log: WorkLog) -> List<Text> {
  var found = List<Text>()
  for repeat in log.repeats {
    if repeat.date.year_month() == batch.month {
      found.push(
        "Line {repeat.line} of the log is the same as line {repeat.first_line}. Both were counted."
      )
    }
  }

  for bill in batch.bills {
    statement = bill.statement else continue
    found.extend(paused_work(bill.client, statement))
    found.extend(kinds_without_rates(bill.client, statement))
  }

  // A mistyped year would keep an entry off the invoices for good.
  later = log.dates_after(batch.month.last_day())
  if later.max() is some(latest) {
    found.push("Left for later months: {later.size.with_noun("entry", "entries")}, up to {latest}.")
  }

  found
}

fn paused_work(client: Client, statement: Statement) -> List<Text> {
  statement.work.filter(usage => client.agreement.is_paused(usage.entry.date)).map(usage => {
    "{client.id} was paused on {usage.entry.date}, but {hours.show(usage.entry.minutes)} was logged and counted."
  })
}

// Where some kinds of work have their own rates, any other kind may be a misspelling of one.
fn kinds_without_rates(client: Client, statement: Statement) -> List<Text> {
  var kinds = Set<Text>()
  for usage in statement.work {
    has_rates = not client.agreement.terms_on(usage.entry.date).rates_by_kind.is_empty()
    if has_rates and usage.charged > 0 and usage.rate.kind is none and usage.entry.kind != "" {
      kinds.add(usage.entry.kind)
    }
  }

  kinds.map(kind => "{client.id} has no rate for \"{kind}\", so the standard one was charged.")
}
