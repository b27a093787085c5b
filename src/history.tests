import json
import ./billing
import ./samples { month }

const terms = """
  [agency]
  name: A
  currency: USD
  [client acme]
  name: Acme
  start: 2026-10-01
  fee: 1,000
  hours: 10
  overage: 150
  """

fn october_work(hours: Int) -> Text { "date,client,hours\n2026-10-05,acme,{hours}\n" }

fn changes(records: Records, hours: Int) -> List<Difference> {
  agreed = roster.read(terms)
  log = work_log.read(october_work(hours), agreed.clients)
  differences(records, agreed.clients, log).of(agreed.clients[0])
}

// Bills a month with all of the differences, and saves its record in place of any old one.
fn save(edit records: Records, name: Str, hours: Int) {
  _ = records.swap_remove(month(name))
  agreed = roster.read(terms)
  log = work_log.read(october_work(hours), agreed.clients)
  corrections = differences(records, agreed.clients, log)
  batch = billing.draft(agreed, log, month(name)).finish(log, corrections)
  text = json.encode(saved_record.of(batch))
  records[month(name)] = json.decode<Record>(text)
}

test "a correction counts for the month that it corrects, and not for the one that bills it" {
  var records: Records = Map()
  save(edit records, "2026-10", 6)
  expect changes(records, 13).map(each => each.amount) == [450]
  save(edit records, "2026-11", 13)
  expect changes(records, 13).is_empty()
  expect changes(records, 11).map(each => each.then)
    == [Outcome { total: 1450, logged: 780, remaining: 0 }]
}

test "a month's hours are the last that were saved, even by an earlier month" {
  var records: Records = Map()
  save(edit records, "2026-10", 6)
  save(edit records, "2026-11", 7)
  save(edit records, "2026-12", 12)
  save(edit records, "2026-11", 14)
  expect changes(records, 14).is_empty()

  // Without November's corrections, December's are the last again.
  _ = records.swap_remove(month("2026-11"))
  expect changes(records, 12).is_empty()
}
