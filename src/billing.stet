// Bills every client for one month.
import time { Date, YearMonth }
import ./invoice { Invoice }
import ./ledger { Statement }
import ./money { Money }
import ./roster { Agency, Client, Roster }
import ./work_log { WorkLog }

pub data Bill { client: Client, statement: Statement, invoice: Invoice }

// It depends only on the month and the client, so billing a month again gives the same numbers.
pub fn Bill.number(self) -> Text { "{@statement.month}-{@client.id}" }

// `bills` has each client whose agreement covers some of the month.
pub data Batch { agency: Agency, month: YearMonth, due: Date, bills: List<Bill>, total: Money }

pub fn Batch.issued(self) -> Date { @month.last_day() }

// The failure for a due date that's after the year 9999.
pub data DueTooLate {}

pub fn bill_month(roster: Roster, log: WorkLog, month: YearMonth) -> Batch {
  // Each client whose agreement covers some of the month has just one bill, and nobody else has
  // any.
  claim if succeeds {
    result.bills.map(bill => bill.client)
      == roster.clients.filter(client => client.agreement.covers_some_of(month))
  }

  claim if succeeds {
    every j in 0..result.bills.size {
      every i in 0..j { result.bills[i].client.id != result.bills[j].client.id }
    }
  }

  // A bill is this month's, made from its own client's agreement and entries, and no others.
  claim if succeeds {
    every bill in result.bills {
      bill.statement.month == month
        and ledger.statements(bill.client.agreement, log.entries_of(bill.client), month).last()
          == bill.statement
        and bill.invoice == invoice.for_month(bill.statement)
    }
  }

  claim if succeeds { result.month == month and result.agency == roster.agency }
  claim if succeeds {
    result.total.units == result.bills.sum(bill => bill.invoice.total.units)
  }

  var bills = List<Bill>()
  for at, client in roster.clients {
    invariant bills.map(bill => bill.client)
      == roster.clients[..at].filter(each => each.agreement.covers_some_of(month))

    history = ledger.statements(client.agreement, log.entries_of(client), month)
    if history.last() is some(statement) and statement.month == month {
      bills.push(Bill { client, statement, invoice: invoice.for_month(statement) })
    }
  }

  due = month.last_day().plus_days(roster.agency.payment_days) else fail DueTooLate {}
  total = money.total(bills.map(bill => bill.invoice.total))
  Batch { agency: roster.agency, month, due, bills, total }
}
