// Compares whole runs, from the text of both inputs to the import file, with the model.
import csv
import ./books
import ./model { Account, DayIndex, Deal, DrawnAccounts, Figures, Job, World, month_names }
import ./samples { bill_world }

fn posted(batch: Batch, id: Str, account: Str) -> Int {
  rows = csv.rows(books.import_file(batch), ',')
  rows
    .filter(row => row[0] == "Client {id}" and row[1] == "{batch.month}-{id}" and row[7] == account)
    .sum(row => row[6].replace(".", "").to_int() else panic("not an amount"))
}

fn statement_of(bill: Bill) -> Statement { bill.statement else panic("it has no statement") }

fn figures(batch: Batch, bill: Bill, month: Int) -> Figures {
  statement = statement_of(bill)
  Figures {
    fees: posted(batch, bill.client.id, "fee"),
    extra: posted(batch, bill.client.id, "extra"),
    discount: -posted(batch, bill.client.id, "off"),
    charged: statement.charged(),
    lost: statement.expired() + statement.over_limit(),
    carried: statement.remaining(),
    expiries: statement.closing.lots.sum(
      lot => lot.left() * (month + lot.months_to_go(batch.month))
    ),
  }
}

// A client who owes nothing isn't in the books.
fn as_booked(modeled: Figures) -> Figures {
  if modeled.owed() == 0 { Figures { ..modeled, fees: 0, extra: 0, discount: 0 } } else { modeled }
}

fn check_against_model(world: World) {
  var billed_minutes = 0
  for month, expected in world.model() {
    batch = bill_world(world, month)
    expect batch.bills.map(bill => "{bill.client.id}") == expected.keys()
    expected_figures = expected.map((_, each) => as_booked(each.figures))
    expect batch.bills.map(bill => figures(batch, bill, month)) == expected_figures
    expect batch.total.units == expected_figures.sum(each => each.owed())
    billed_minutes += batch.bills.sum(
      bill => statement_of(bill).covered() + statement_of(bill).charged()
    )
  }

  expect billed_minutes
    == world.accounts.values().sum(account => account.jobs.sum(job => job.minutes))
}

test "every client's every month agrees with a minute-by-minute model" (drawn: DrawnAccounts) {
  check_against_model(World.drawn(drawn))
}

type February = owing | left | not_started | paused | all_discounted

fn February.account(self) -> Account {
  deal = Deal { fee: 10_000, minutes: 30, rate: 6000, design_rate: none, lifetime: 1, limit: none }
  jobs: List<Job> = [Job { day: 70, minutes: 90, is_design: false }]
  owing = Account { start: 0, end: none, deal, changes: [], pauses: [], jobs }
  match self {
    :owing => owing
    :left => Account { ..owing, end: 61 }
    :not_started => Account { ..owing, start: 91 }
    :paused => Account { ..owing, pauses: [(62, 90)], jobs: [] }
    :all_discounted => Account { ..owing, discount: 1250, new_discounts: [(2, 10_000), (3, 0)] }
  }
}

test "a client who has no bill, or owes nothing, affects nobody before or after them" {
  clients = [each(February.all), each(February.all), each(February.all)]
  check_against_model(World(clients.map(client => client.account())))
}

test "a change that restates the terms alters no invoice" (drawn: Account, day: DayIndex) {
  world = World([drawn.all_along()])
  account = world.accounts["c"]
  restated =
    World([Account { ..account, changes: account.changes + [(day, account.deal_on(day))] }])
  for month in 0..month_names.size {
    expect books.import_file(bill_world(restated, month))
      == books.import_file(bill_world(world, month))
  }
}
