// Notices when a month that has been billed no longer comes out the same.
//
// Every run calculates from each agreement's start. So work that's logged late, or a backdated
// change, alters a month whose invoice has gone out. A later month's invoice can correct it.
import time { YearMonth }
import ./difference { Difference, Differences, Outcome, nothing }
import ./invoice
import ./ledger { Statement }
import ./money { Money }
import ./roster { Client }
import ./saved_record { Correction, Record, Records }
import ./work_log { WorkLog }

fn outcome(statement: Statement, total: Money) -> Outcome {
  Outcome { total, logged: statement.logged(), remaining: statement.remaining() }
}

// A month's own charges plus the corrections to it, with the hours that were saved last.
fn billed_as(own: Outcome, corrections: [Correction]) -> Outcome {
  claim if succeeds {
    result.total.units == own.total.units + corrections.sum(each => each.amount.units)
  }

  latest = corrections.max_by(each => each.revision) else return own
  saved_record.with_amounts(
    Outcome { ..own, logged: latest.logged, remaining: latest.remaining },
    corrections,
  )
}

fn as_it_stands(statements: [Statement], month: YearMonth) -> Outcome {
  claim if succeeds {
    match statements.first_where(each => each.month == month) {
      some(statement) => result.total == invoice.for_month(statement).total
      none => result.total == 0
    }
  }

  statement = statements.first_where(each => each.month == month) else return nothing
  outcome(statement, invoice.for_month(statement).total)
}

spec fn cents_corrected(corrections: [Correction], month: YearMonth) -> Int {
  corrections.sum(each => if each.month == month { each.amount.units } else { 0 })
}

spec fn cents_corrected_in(records: [Record], id: Str, month: YearMonth) -> Int {
  records.sum(saved => {
    if saved.clients.get(id) is some(client) {
      cents_corrected(client.corrections, month)
    } else {
      0
    }
  })
}

// All that the records say a client has been charged for a month.
spec fn cents_invoiced(records: Records, id: Str, month: YearMonth) -> Int {
  own = records.get(month)?.clients.get(id)?.total.units else 0
  own + cents_corrected_in(records.values(), id, month)
}

spec fn cents_differing(found: [Difference], month: YearMonth) -> Int {
  found.sum(each => if each.month == month { each.amount.units } else { 0 })
}

fn saved_corrections(records: Records, id: Str) -> List<Correction> {
  claim every month: YearMonth {
    cents_corrected(result, month) == cents_corrected_in(records.values(), id, month)
  }

  var all = List<Correction>()
  for _, saved in records { all.append(saved.corrections_of(id)) }
  all
}

// Each of a client's saved months that has changed, oldest first.
fn differences_of(records: Records, client: Client, log: WorkLog) -> List<Difference> {
  // With its difference, each saved month comes to what the two files say, to the cent.
  claim if succeeds and records.keys().max() is some(last) {
    every month in records.keys() {
      if as_it_stands(
        ledger.statements(client.agreement, log.entries_of(client), last),
        month,
      ) returns today {
        cents_invoiced(records, client.id, month) + cents_differing(result, month)
          == today.total.units
      }
    }
  }

  // Only a saved month has a difference, and it has just one.
  claim if succeeds {
    every each in result { records.has(each.month) and each.then != each.now }
  }

  claim if succeeds {
    every j in 0..result.size {
      every i in 0..j { result[i].month < result[j].month }
    }
  }

  latest = records.keys().max() else return []
  statements = ledger.statements(client.agreement, log.entries_of(client), latest)
  corrections = saved_corrections(records, client.id)
  months = records.keys().sorted()
  prove every j in 0..months.size {
    every i in 0..j { months[i] < months[j] }
  }

  var found = List<Difference>()
  for at, month in months {
    invariant every each in found {
      records.has(each.month) and every later in at..months.size { each.month < months[later] }
    }

    invariant every later in at..months.size { cents_differing(found, months[later]) == 0 }
    invariant every done in 0..at {
      cents_invoiced(records, client.id, months[done]) + cents_differing(found, months[done])
        == as_it_stands(statements, months[done]).total.units
    }

    applied = corrections.filter(each => each.month == month)
    then = billed_as(records[month].own(client.id), applied)
    prove then.total.units == cents_invoiced(records, client.id, month)
    now = as_it_stands(statements, month)
    revision = (applied.map(each => each.revision).max() else 0) + 1
    if now != then { found.push(Difference(month, then, now, revision)) }
  }

  found
}

// A client who has been removed from the agreements isn't compared.
pub fn differences(records: Records, clients: [Client], log: WorkLog) -> Differences {
  Differences {
    by_client: Map.of(clients, client => ("{client.id}", differences_of(records, client, log))),
  }
}
