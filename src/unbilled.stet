// Notices earlier months that may never have been billed, since no later invoice would make up for
// them.
import time { YearMonth }
import ./invoice
import ./ledger { Statement }
import ./money { Money }
import ./roster { Client }
import ./work_log { WorkLog }

// `saved` is the other months that have a folder, in any order.
pub fn warnings(
  saved: [YearMonth],
  current: YearMonth,
  clients: [Client],
  log: WorkLog,
) -> List<Text> {
  if not saved.any(month => month < current) { return first_run(current, clients) }
  totals(skipped(saved, current), clients, log).filter_map((month, total) => match total {
    some(amount) if amount > 0 => "{month} hasn't been billed. It comes to {money.show(amount)}."
    some(_) => none
    none => "{month} hasn't been billed. Its charges are too large to add up."
  })
}

fn first_run(current: YearMonth, clients: [Client]) -> List<Text> {
  start = clients.map(client => client.agreement.start.year_month()).min() else return []
  if start >= current { return [] }
  [
    "No earlier month is saved here, though the agreements begin in {start}. Check that those months were billed, and that the log has their work.",
  ]
}

fn skipped(saved: [YearMonth], current: YearMonth) -> List<YearMonth> {
  // Once billing has begun, each month before this one is either saved or listed, and not both.
  claim every month: YearMonth {
    result.has(month)
      == (month < current and not saved.has(month) and saved.any(begun => begun < month))
  }

  claim every j in 0..result.size {
    every i in 0..j { result[i] < result[j] }
  }

  earliest = saved.min() else return []
  var found = List<YearMonth>()
  for offset in 0..earliest.months_until(current) {
    invariant every each: YearMonth {
      found.has(each) == (0 <= earliest.months_until(each) < offset and not saved.has(each))
    }

    month = earliest.plus_months(offset) else panic("it lies between two valid months")
    if not saved.has(month) { found.push(month) }
  }

  found
}

// What billing each month would come to, or none if that's too large to add up. Billing them one
// by one would calculate each client's whole history again for every month.
fn totals(months: [YearMonth], clients: [Client], log: WorkLog) -> Map<YearMonth, Money?> {
  var sums: Map<YearMonth, Money?> = Map.of(months, month => (month, some(Money(0))))
  latest = months.max() else return sums
  for client in clients {
    for statement in ledger.statements(client.agreement, log.entries_of(client), latest) {
      edit sum = sums.get(statement.month) else continue
      sum = plus_invoice(sum, statement)
    }
  }

  sums
}

fn plus_invoice(sum: Money?, statement: Statement) -> Money? {
  some(money.total([try sum, invoice.for_month(statement).total])) catch money.TooLarge(_) { none }
}
