// Bills every client for one month.
import time { Date, YearMonth }
import ./invoice { Invoice }
import ./ledger { Statement }
import ./money { Money }
import ./roster { Agency, Client, Roster }
import ./work_log { WorkLog }

pub data Bill { client: Client, statement: Statement, invoice: Invoice }

// It depends only on the month and the client, so billing a month again gives the same numbers.
pub fn Bill.number(self) -> Text { "{@statement.month}-{@client.id}" }

// `bills` has each client whose agreement covers some of the month.
pub data Batch { agency: Agency, month: YearMonth, due: Date, bills: List<Bill>, total: Money }

pub fn Batch.issued(self) -> Date { @month.last_day() }

// The failure for a due date that's after the year 9999.
pub data DueTooLate {}

pub fn bill_month(roster: Roster, log: WorkLog, month: YearMonth) -> Batch {
  claim if succeeds {
    result.total.units == result.bills.sum(bill => bill.invoice.total.units)
  }

  var bills = List<Bill>()
  for client in roster.clients {
    history = ledger.statements(client.agreement, log.entries_of(client), month)
    if history.last() is some(statement) and statement.month == month {
      bills.push(Bill { client, statement, invoice: invoice.for_month(statement) })
    }
  }

  due = month.last_day().plus_days(roster.agency.payment_days) else fail DueTooLate {}
  total = money.total(bills.map(bill => bill.invoice.total))
  Batch { agency: roster.agency, month, due, bills, total }
}
