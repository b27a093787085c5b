// Things in the log that can be billed, but that the bookkeeper should look at before sending.
import ./billing { Batch }
import ./hours
import ./ledger { Usage }
import ./roster { Client }
import ./work_log { WorkLog }

pub fn about(batch: Batch, log: WorkLog) -> List<Text> {
  var found = repeated_rows(batch, log)
  for bill in batch.bills {
    work = bill.statements().flat_map(statement => statement.work)
    found.extend(paused_work(bill.client, work))
    found.extend(kinds_without_rates(bill.client, work))
  }

  // A mistyped year would keep an entry off the invoices for good.
  later = log.dates_after(batch.month.last_day())
  if later.max() is some(latest) {
    found.push("Left for later months: {later.size.with_noun("entry", "entries")}, up to {latest}.")
  }

  found
}

fn repeated_rows(batch: Batch, log: WorkLog) -> List<Text> {
  billed = Set.of(batch.bills.flat_map(bill => {
    bill.statements().map(statement => ("{bill.client.id}", statement.month))
  }))

  log.repeats.filter(repeat => billed.has((repeat.id, repeat.date.year_month()))).map(repeat => {
    "Line {repeat.line} of the log is the same as line {repeat.first_line}. Both were counted."
  })
}

fn paused_work(client: Client, work: [Usage]) -> List<Text> {
  work.filter(usage => client.agreement.is_paused(usage.entry.date)).map(usage => {
    "{client.id} was paused on {usage.entry.date}, but {hours.show(usage.entry.minutes)} was logged and counted."
  })
}

// Where some kinds of work have their own rates, any other kind may be a misspelling of one.
fn kinds_without_rates(client: Client, work: [Usage]) -> List<Text> {
  var kinds = Set<Text>()
  for usage in work {
    has_rates = not client.agreement.terms_on(usage.entry.date).rates_by_kind.is_empty()
    if has_rates and usage.charged > 0 and usage.rate.kind is none and usage.entry.kind != "" {
      kinds.add(usage.entry.kind)
    }
  }

  kinds.map(kind => "{client.id} has no rate for \"{kind}\", so the standard one was charged.")
}
