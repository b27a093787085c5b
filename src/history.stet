// Notices when a month that has been billed no longer comes out the same.
//
// Every run calculates from each agreement's start. So work that's logged late, or a backdated
// change, alters a month whose invoice has gone out. A later month's invoice can correct it. The
// correction is saved in that later month's record, since no run changes another month's folder.
import json { Json }
import time { YearMonth }
import ./billing { Batch, Bill, Corrections }
import ./difference { Difference, Outcome, nothing }
import ./invoice
import ./ledger { Statement }
import ./money { Money }
import ./roster { Client }
import ./work_log { WorkLog }

// A difference that has been billed. The hours are the corrected month's, as they stood then.
pub data Correction {
  month: YearMonth,
  amount: Money,
  logged: Size,
  remaining: Size,
  revision: Size,
  has_statement: Bool,
}

// A client's part of a record. The total and the hours are the month's own, without the corrections
// that it carries.
pub data Billed {
  total: Money,
  logged: Size,
  remaining: Size,
  has_statement: Bool = true,
  corrections: List<Correction> = [],
}

pub Billed is Json { omits_defaults = true }

// What's saved in each month's folder, by client id.
pub data Record { clients: Map<Text, Billed> }

pub Record is Json { is_saved = true }

pub type Records = Map<YearMonth, Record>

fn outcome(statement: Statement, total: Money) -> Outcome {
  Outcome { total, logged: statement.logged(), remaining: statement.remaining() }
}

fn billed(bill: Bill) -> Billed {
  Billed {
    total: bill.own_total,
    logged: bill.statement?.logged() else 0,
    remaining: bill.statement?.remaining() else 0,
    has_statement: bill.statement is not none,
    corrections: bill.corrections.map(each => Correction {
      month: each.month,
      amount: each.amount,
      logged: each.now.logged,
      remaining: each.now.remaining,
      revision: each.revision,
      has_statement: bill.revised.any(statement => statement.month == each.month),
    }),
  }
}

pub fn record(batch: Batch) -> Record {
  Record { clients: Map.of(batch.bills, bill => ("{bill.client.id}", billed(bill))) }
}

fn Record.own(self, id: Str) -> Outcome {
  saved = @clients.get(id) else return nothing
  Outcome { total: saved.total, logged: saved.logged, remaining: saved.remaining }
}

fn Record.carried(self, id: Str) -> List<Correction> { @clients.get(id)?.corrections else [] }

// The saved months that carry a correction to this one, for any client.
pub fn correctors(records: Records, month: YearMonth) -> List<YearMonth> {
  records.keys().filter(carrier => {
    records[carrier].clients.any((_, saved) => saved.corrections.any(each => each.month == month))
  })
}

fn with_amounts(own: Outcome, corrections: [Correction]) -> Outcome {
  Outcome { ..own, total: money.total([own.total] + corrections.map(each => each.amount)) }
}

// A month's own charges plus the corrections to it, with the hours that were saved last.
fn billed_as(own: Outcome, corrections: [Correction]) -> Outcome {
  latest = corrections.max_by(each => each.revision) else return own
  with_amounts(Outcome { ..own, logged: latest.logged, remaining: latest.remaining }, corrections)
}

fn as_it_stands(statements: [Statement], month: YearMonth) -> Outcome {
  statement = statements.first_where(each => each.month == month) else return nothing
  outcome(statement, invoice.for_month(statement).total)
}

// Each of a client's saved months that has changed, oldest first.
fn differences_of(records: Records, client: Client, log: WorkLog) -> List<Difference> {
  latest = records.keys().max() else return []
  statements = ledger.statements(client.agreement, log.entries_of(client), latest)
  carried = records.map((_, saved) => saved.carried(client.id)).flat_map(each => each)
  var found = List<Difference>()
  for month in records.keys().sorted() {
    applied = carried.filter(each => each.month == month)
    then = billed_as(records[month].own(client.id), applied)
    now = as_it_stands(statements, month)
    revision = (applied.map(each => each.revision).max() else 0) + 1
    if now != then { found.push(Difference(month, then, now, revision)) }
  }

  found
}

// By client id. A client who has been removed from the agreements isn't compared.
pub fn differences(
  records: Records,
  clients: [Client],
  log: WorkLog,
) -> Map<Text, List<Difference>> {
  Map.of(clients, client => ("{client.id}", differences_of(records, client, log)))
}

// What --adjust corrects: the months before the one that's being billed.
pub fn to_correct(changed: Map<Text, List<Difference>>, current: YearMonth) -> Corrections {
  var by_client = Map<Text, List<Difference>>()
  for id, own in changed { by_client[id] = own.filter(each => each.month < current) }
  Corrections { by_client }
}

pub fn warnings(changed: Map<Text, List<Difference>>, corrections: Corrections) -> List<Text> {
  var lines = List<Text>()
  for id, own in changed {
    for each in own {
      ending = if corrections.by_client.get(id) is some(made) and made.has(each) {
        "Corrected by {money.show(each.amount)}."
      } else {
        "Undo that edit, or bill a later month with --adjust."
      }

      lines.push("{contrast(id, each.month, each.then, each.now)} {ending}")
    }
  }

  lines
}

fn Record.whole_invoice(self, id: Str) -> Outcome { with_amounts(@own(id), @carried(id)) }

// Says whose bills differ from those that they replace, since no later run could tell.
pub fn changed_bills(replaced: Record, batch: Batch) -> List<Text> {
  latest = record(batch)
  Set.of(replaced.clients.keys() + latest.clients.keys()).filter_map(id => {
    (then, now) = (replaced.whole_invoice(id), latest.whole_invoice(id))
    if now == then { return none }
    some("{contrast(id, batch.month, then, now)} Send them the correction, and update the books.")
  })
}

fn contrast(id: Str, month: YearMonth, then: Outcome, now: Outcome) -> Text {
  "{id}'s {month} was billed as {then.describe()}, but is now {now.describe()}."
}
