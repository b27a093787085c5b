// Bills every client for one month, in two steps. `draft` works out the month's own charges, from
// the two files alone. `Draft.finish` then adds any corrections, which depend on the saved months.
import time { Date, YearMonth }
import ./difference { Difference, Differences }
import ./invoice { Invoice }
import ./ledger { Statement }
import ./money { Money }
import ./roster { Agency, Client, Roster }
import ./work_log { WorkLog }

pub data Bill {
  client: Client,
  month: YearMonth,
  statement: Statement?,  // none if the agreement doesn't cover the month
  own_total: Money,       // the invoice's total without the corrections
  corrections: List<Difference>,
  revised: List<Statement>,  // each corrected month that the agreement covers, as it now stands
  invoice: Invoice,
}

// It depends only on the month and the client, so billing a month again gives the same numbers.
pub fn Bill.number(self) -> Text { "{@month}-{@client.id}" }

// The months whose work this bill charges for or corrects, oldest first.
pub fn Bill.statements(self) -> List<Statement> {
  if @statement is some(own) { @revised + [own] } else { @revised }
}

// `bills` has each client whose agreement covers some of the month, or who has a correction.
pub data Batch { agency: Agency, month: YearMonth, due: Date, bills: List<Bill>, total: Money }

pub fn Batch.issued(self) -> Date { @month.last_day() }

// The failure for a due date that's after the year 9999.
pub data DueTooLate {}

fn own_invoice(statement: Statement?) -> Invoice {
  if statement is some(covered) { invoice.for_month(covered) } else { invoice.blank() }
}

spec fn is_billed(client: Client, month: YearMonth, corrections: Differences) -> Bool {
  client.agreement.covers_some_of(month) or corrections.of(client).size > 0
}

// A client's month, before any corrections. It's blank if their agreement doesn't cover the month.
pub data OwnCharges { client: Client, statement: Statement?, invoice: Invoice }

// It has every client, since any of them may have a correction.
pub type Draft {
  pub readonly agency: Agency,
  pub readonly month: YearMonth,
  pub readonly due: Date,
  pub readonly charges: List<OwnCharges>,
}
  claim every j in 0..@charges.size {
    every i in 0..j { @charges[i].client.id != @charges[j].client.id }
  }

  claim every own in @charges {
    (own.statement is not none) == own.client.agreement.covers_some_of(@month)
  }

pub fn Draft.covers_nobody(self) -> Bool { @charges.all(own => own.statement is none) }

pub fn draft(roster: Roster, log: WorkLog, month: YearMonth) -> Draft {
  claim if succeeds { result.month == month and result.agency == roster.agency }
  claim if succeeds { result.charges.map(own => own.client) == roster.clients }

  // A statement is this month's, made from its own client's agreement and entries, and no others.
  claim if succeeds {
    every own in result.charges {
      if own.statement is some(statement) {
        statement.month == month
          and ledger.statements(own.client.agreement, log.entries_of(own.client), month).last()
            == statement
      }
    }
  }

  // Its invoice has that statement's charges and discount.
  claim if succeeds {
    every own in result.charges { own.invoice == own_invoice(own.statement) }
  }

  var charges = List<OwnCharges>()
  for client in roster.clients {
    history = ledger.statements(client.agreement, log.entries_of(client), month)
    statement: Statement? = if history.last() is some(latest) and latest.month == month {
      latest
    } else {
      none
    }

    own = own_invoice(statement)
    charges.push(OwnCharges { client, statement, invoice: own })
  }

  due = month.last_day().plus_days(roster.agency.payment_days) else fail DueTooLate {}

  // Charges that are too large to add up are refused here, whatever credits may follow.
  _ = money.total(charges.map(own => own.invoice.total))
  Draft { agency: roster.agency, month, due, charges }
}

pub fn Draft.finish(take self, log: WorkLog, corrections: Differences = Differences {}) -> Batch {
  spec drafted = old self
  spec billed = drafted.charges.filter(own => is_billed(own.client, drafted.month, corrections))

  // Each client whose agreement covers some of the month, or who has a correction, has just one
  // bill, and nobody else has any.
  claim if succeeds {
    result.bills.map(bill => bill.client) == billed.map(own => own.client)
  }

  claim if succeeds {
    every j in 0..result.bills.size {
      every i in 0..j { result.bills[i].client.id != result.bills[j].client.id }
    }
  }

  // A bill is this month's, with its own client's statement, charges and corrections.
  claim if succeeds {
    every i, bill in result.bills {
      bill.month == drafted.month
        and bill.statement == billed[i].statement
        and bill.corrections == corrections.of(bill.client)
        and bill.own_total == billed[i].invoice.total
    }
  }

  claim if succeeds {
    every i, bill in result.bills {
      bill.invoice == billed[i].invoice.with_corrections(bill.corrections)
    }
  }

  claim if succeeds {
    every bill in result.bills {
      bill.invoice.total.units
        == bill.own_total.units + bill.corrections.sum(each => each.amount.units)
    }
  }

  claim if succeeds {
    result.month == drafted.month and result.agency == drafted.agency
  }

  claim if succeeds {
    result.total.units == result.bills.sum(bill => bill.invoice.total.units)
  }

  Draft { agency, month, due, charges } = take self
  var bills = List<Bill>()
  for at, own in take charges {
    spec done = drafted.charges[..at].filter(each => is_billed(each.client, month, corrections))

    invariant bills.size == done.size
    invariant every i, bill in bills {
      done[i].invoice.with_corrections(bill.corrections) returns whole and bill.invoice == whole
    }

    to_correct = corrections.of(own.client)
    if own.statement is none and to_correct.is_empty() { continue }

    revised = revised_statements(own.client, log, month, to_correct)
    bills.push(Bill {
      client: take own.client,
      month,
      statement: take own.statement,
      own_total: own.invoice.total,
      corrections: to_correct,
      revised,
      invoice: own.invoice.with_corrections(to_correct),
    })
  }

  total = money.total(bills.map(bill => bill.invoice.total))
  Batch { agency, month, due, bills, total }
}

fn revised_statements(
  client: Client,
  log: WorkLog,
  month: YearMonth,
  to_correct: [Difference],
) -> List<Statement> {
  if to_correct.is_empty() { return [] }
  ledger.statements(client.agreement, log.entries_of(client), month)
    .filter(past => to_correct.any(each => each.month == past.month))
}
