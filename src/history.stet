// Notices when a month that has been billed no longer comes out the same.
//
// Every run calculates from each agreement's start. So work that's logged late, or a backdated
// change, alters a month whose invoice has gone out, and no later invoice would charge for it.
import json { Json }
import time { YearMonth }
import ./billing { Batch, Bill }
import ./difference { Outcome, nothing }
import ./invoice
import ./ledger { Statement }
import ./money { Money }
import ./roster { Client }
import ./work_log { WorkLog }

// What's saved in each month's folder, by client id.
pub data Record { clients: Map<Text, Outcome> }

pub Record is Json { is_saved = true }

fn outcome(statement: Statement, total: Money) -> Outcome {
  Outcome { total, logged: statement.logged(), remaining: statement.remaining() }
}

fn own_outcome(bill: Bill) -> Outcome {
  if bill.statement is some(statement) { outcome(statement, bill.own_total) } else { nothing }
}

pub fn record(batch: Batch) -> Record {
  Record { clients: Map.of(batch.bills, bill => ("{bill.client.id}", own_outcome(bill))) }
}

// Describes each difference. A client who has been removed from the agreements isn't compared.
pub fn differences(records: Map<YearMonth, Record>, clients: [Client], log: WorkLog) -> List<Text> {
  latest = records.keys().max() else return []
  var found = List<Text>()
  for client in clients {
    statements = ledger.statements(client.agreement, log.entries_of(client), latest)
    for month, saved in records {
      then = saved.clients.get(client.id) else nothing
      now = match statements.first_where(statement => statement.month == month) {
        some(statement) => outcome(statement, invoice.for_month(statement).total)
        none => nothing
      }

      if now != then {
        found.push(
          "{contrast(client.id, month, then, now)} Undo that edit, or bill {month} again with --replace."
        )
      }
    }
  }

  found
}

// Says whose bills differ from those that they replace, since no later run could tell.
pub fn corrections(replaced: Record, batch: Batch) -> List<Text> {
  latest = record(batch)
  Set.of(replaced.clients.keys() + latest.clients.keys()).filter_map(id => {
    (then, now) = (replaced.clients.get(id) else nothing, latest.clients.get(id) else nothing)
    if now == then { return none }
    some("{contrast(id, batch.month, then, now)} Send them the correction, and update the books.")
  })
}

fn contrast(id: Str, month: YearMonth, then: Outcome, now: Outcome) -> Text {
  "{id}'s {month} was billed as {then.describe()}, but is now {now.describe()}."
}
