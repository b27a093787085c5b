// Values that several modules' tests share.
import time { Date, YearMonth }
import ./agreement { Agreement, Carryover, Change, Pause, Retainer, Terms }
import ./billing { Batch }
import ./difference { Difference, Outcome, nothing }
import ./hours { Minutes }
import ./ledger { Entry, Statement }
import ./model { World }
import ./money { Money, Price }
import ./roster { Client, Party }
import ./work_log

pub fn date(text: Str) -> Date { Date.parse(text) else panic("not a date") }

pub fn month(text: Str) -> YearMonth { YearMonth.parse(text) else panic("not a month") }

pub fn terms(
  fee: Price,
  minutes: Minutes,
  overage: Price = 150,
  carryover: Carryover = Carryover {},
) -> Terms {
  Terms { retainer: Retainer { fee, minutes }, overage, carryover }
}

pub fn change(on: Str, take new_terms: Terms) -> Change {
  Change { date: date(on), terms: new_terms }
}

pub fn pause(first: Str, last: Str) -> Pause { Pause { first: date(first), last: date(last) } }

// 3,000 a month for 20 hours, and 150 for each hour beyond them.
pub fn starting(start: Str, carryover: Carryover = Carryover {}) -> Agreement {
  Agreement { start: date(start), terms: terms(3000, 1200, carryover: carryover) }
}

pub fn work(on: Str, minutes: Minutes, kind: Str = "") -> Entry {
  Entry { date: date(on), minutes, kind }
}

pub fn statement(agreement: Agreement, log: [Entry], of: Str) -> Statement {
  ledger.statements(agreement, log, month(of)).last() else panic("it hasn't started")
}

pub fn changed_total(of: Str, then: Money, now: Money) -> Difference {
  Difference(month(of), Outcome { ..nothing, total: then }, Outcome { ..nothing, total: now })
}

pub fn acme(take agreement: Agreement) -> Client {
  Client { id: "acme", party: Party { name: "Acme Corp" }, agreement }
}

// Reads a world's two inputs, and bills one of its months.
pub fn bill_world(world: World, index: Int) -> Batch {
  agreed = roster.read(world.agreements_text())
  log = work_log.read(world.log_text(), agreed.clients)
  billing.draft(agreed, log, month(model.month_names[index])).finish(log)
}
