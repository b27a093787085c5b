// Bills every client for one month.
import time { Date, YearMonth }
import ./difference { Difference, Differences }
import ./invoice { Invoice }
import ./ledger { Statement }
import ./money { Money }
import ./roster { Agency, Client, Roster }
import ./work_log { WorkLog }

pub data Bill {
  client: Client,
  month: YearMonth,
  statement: Statement?,  // none if the agreement doesn't cover the month
  own_total: Money,       // the invoice's total without the corrections
  corrections: List<Difference>,
  revised: List<Statement>,  // each corrected month that the agreement covers, as it now stands
  invoice: Invoice,
}

// It depends only on the month and the client, so billing a month again gives the same numbers.
pub fn Bill.number(self) -> Text { "{@month}-{@client.id}" }

// The months whose work this bill charges for or corrects, oldest first.
pub fn Bill.statements(self) -> List<Statement> {
  if @statement is some(own) { @revised + [own] } else { @revised }
}

// `bills` has each client whose agreement covers some of the month, or who has a correction.
pub data Batch { agency: Agency, month: YearMonth, due: Date, bills: List<Bill>, total: Money }

pub fn Batch.issued(self) -> Date { @month.last_day() }

// The failure for a due date that's after the year 9999.
pub data DueTooLate {}

fn own_invoice(statement: Statement?) -> Invoice {
  if statement is some(covered) { invoice.for_month(covered) } else { invoice.blank() }
}

spec fn is_billed(client: Client, month: YearMonth, corrections: Differences) -> Bool {
  client.agreement.covers_some_of(month) or corrections.of(client).size > 0
}

pub fn bill_month(
  roster: Roster,
  log: WorkLog,
  month: YearMonth,
  corrections: Differences = Differences {},
) -> Batch {
  // Each client whose agreement covers some of the month, or who has a correction, has just one
  // bill, and nobody else has any.
  claim if succeeds {
    result.bills.map(bill => bill.client)
      == roster.clients.filter(client => is_billed(client, month, corrections))
  }

  claim if succeeds {
    every j in 0..result.bills.size {
      every i in 0..j { result.bills[i].client.id != result.bills[j].client.id }
    }
  }

  // A bill is this month's, made from its own client's agreement and entries, and no others.
  claim if succeeds {
    every bill in result.bills {
      bill.month == month and match bill.statement {
        some(statement) => statement.month == month
          and ledger.statements(bill.client.agreement, log.entries_of(bill.client), month).last()
            == statement
        none => not bill.client.agreement.covers_some_of(month)
      }
    }
  }

  // Its invoice has that statement's charges and discount, and its own client's corrections.
  claim if succeeds {
    every bill in result.bills {
      bill.corrections == corrections.of(bill.client)
        and bill.own_total == own_invoice(bill.statement).total
        and bill.invoice == own_invoice(bill.statement).with_corrections(bill.corrections)
    }
  }

  claim if succeeds {
    every bill in result.bills {
      bill.invoice.total.units
        == bill.own_total.units + bill.corrections.sum(each => each.amount.units)
    }
  }

  claim if succeeds { result.month == month and result.agency == roster.agency }
  claim if succeeds {
    result.total.units == result.bills.sum(bill => bill.invoice.total.units)
  }

  var bills = List<Bill>()
  for at, client in roster.clients {
    invariant bills.map(bill => bill.client)
      == roster.clients[..at].filter(each => is_billed(each, month, corrections))

    history = ledger.statements(client.agreement, log.entries_of(client), month)
    statement: Statement? = if history.last() is some(latest) and latest.month == month {
      latest
    } else {
      none
    }

    to_correct = corrections.of(client)
    if statement is none and to_correct.is_empty() { continue }

    own = own_invoice(statement)
    bills.push(Bill {
      client,
      month,
      statement,
      own_total: own.total,
      corrections: to_correct,
      revised: history.filter(past => to_correct.any(each => each.month == past.month)),
      invoice: own.with_corrections(to_correct),
    })
  }

  due = month.last_day().plus_days(roster.agency.payment_days) else fail DueTooLate {}
  total = money.total(bills.map(bill => bill.invoice.total))
  Batch { agency: roster.agency, month, due, bills, total }
}
