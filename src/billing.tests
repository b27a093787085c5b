// Compares whole runs, from the text of both inputs to the import file, with a model that walks
// through every day and every minute. The model calls none of the program's code.
import csv
import ./books

// The world is the days from 2027-12-01 through 2028-03-31, which include a leap day.
const month_lengths = [31, 31, 29, 31]
const month_names: [Str; 4] = ["2027-12", "2028-01", "2028-02", "2028-03"]
const world_days = 122

type DayIndex = Int where 0 <= it < world_days
type Cents = Int where 0 <= it <= 50_000
type FewMinutes = Int where 0 <= it <= 90
type Lifetime = Int where 0 <= it <= 2

data Deal {
  fee: Cents,
  minutes: FewMinutes,
  rate: Cents,
  design_rate: Cents?,
  lifetime: Lifetime,
  limit: FewMinutes?,
}

data Job { day: DayIndex, minutes: FewMinutes, is_design: Bool }

data World {
  start: DayIndex,
  end: DayIndex,
  deal: Deal,
  changes: List<(DayIndex, Deal)>,
  pauses: List<(DayIndex, DayIndex)>,
  jobs: List<Job>,
}

// Drops or reorders what the readers would refuse, which their own tests cover.
fn World.tidied(self) -> World {
  (start, end) = (min(@start, @end), max(@start, @end))
  changes = Map.of_pairs(@changes.filter(change => change.0 > start))
  World {
    start,
    end,
    deal: @deal,
    changes: changes.map((day, deal) => (day, deal)),
    pauses: @pauses.filter(pause => pause.0 <= pause.1 and start <= pause.1),
    jobs: @jobs.filter(job => start <= job.day <= end),
  }
}

fn date_text(day: DayIndex) -> Text {
  var month = 0, rest: Int = day
  while rest >= month_lengths[month] {
    rest -= month_lengths[month]
    month += 1
  }

  "{month_names[month]}-{(rest + 1).zero_pad(2)}"
}

fn cents_text(cents: Int) -> Text { "{cents / 100}.{(cents % 100).zero_pad(2)}" }
fn clock_text(minutes: Int) -> Text { "{minutes / 60}:{(minutes % 60).zero_pad(2)}" }

fn Deal.lines(self) -> Text {
  """
    fee: {cents_text(@fee)}
    hours: {clock_text(@minutes)}
    overage: {cents_text(@rate)}
    overage for design: {@design_rate.map(rate => cents_text(rate)) else "none"}
    carryover months: {@lifetime}
    carryover limit: {@limit.map(limit => clock_text(limit)) else "none"}

    """
}

fn World.agreements_text(self) -> Text {
  var text = "[agency]\nname: A\ncurrency: USD\nfee account: fee\noverage account: extra\n"
  text += "[client c]\nname: C\nstart: {date_text(@start)}\nend: {date_text(@end)}\n{@deal.lines()}"
  for (first, last) in @pauses { text += "pause: {date_text(first)} to {date_text(last)}\n" }
  for (day, deal) in @changes { text += "[change c {date_text(day)}]\n{deal.lines()}" }
  text
}

fn World.log_text(self) -> Text {
  var text = "date,client,hours,kind\n"
  for job in @jobs {
    kind = if job.is_design { "Design" } else { "" }
    text += "{date_text(job.day)},c,{clock_text(job.minutes)},{kind}\n"
  }

  text
}

fn World.deal_on(self, day: Int) -> Deal {
  for earlier in reverse 0..=day {
    if @changes.first_where(change => change.0 == earlier) is some(change) { return change.1 }
  }

  @deal
}

// `expiries` adds up the last month of each carried minute, to show which ones were kept.
data Figures {
  fees: Int = 0,
  extra: Int = 0,
  charged: Int = 0,
  lost: Int = 0,
  carried: Int = 0,
  expiries: Int = 0,
}

fn nearest(numerator: Int, denominator: Int) -> Int {
  numerator / denominator + if 2 * (numerator % denominator) >= denominator { 1 } else { 0 }
}

// `saved` has an item for each unused minute, oldest first: the last month in which it can be used.
fn World.model_month(self, month: Int, edit saved: List<Int>) -> Figures {
  first = month_lengths[..month].sum()
  length = month_lengths[month]
  closing_deal = @deal_on(first + length - 1)

  var fee_days = 0, minute_days = 0
  for day in first..first + length {
    if @start <= day <= @end and not @pauses.any(pause => pause.0 <= day <= pause.1) {
      fee_days += @deal_on(day).fee
      minute_days += @deal_on(day).minutes
    }
  }

  saved.grow_by(nearest(minute_days, length), month + closing_deal.lifetime)

  var charged = Map<(Bool, Int), Int>()
  for day in first..first + length {
    for job in @jobs.filter(each => each.day == day) {
      deal = @deal_on(day)
      rate = if job.is_design and deal.design_rate is some(own) {
        (true, Int(own))
      } else {
        (false, Int(deal.rate))
      }

      for _ in 0..job.minutes {
        if saved.is_empty() { charged.increment(rate) } else { _ = saved.remove(0) }
      }
    }
  }

  unused = saved.size
  saved.retain(last_month => last_month > month and @end >= first + length)
  while closing_deal.limit is some(limit) and saved.size > limit { _ = saved.remove(0) }
  Figures {
    fees: nearest(fee_days, length),
    extra: charged.map((rate, minutes) => nearest(rate.1 * minutes, 60)).sum(),
    charged: charged.values().sum(),
    lost: unused - saved.size,
    carried: saved.size,
    expiries: saved.sum(),
  }
}

fn posted(batch: Batch, account: Str) -> Int {
  rows = csv.rows(books.import_file(batch), ',')
  rows
    .filter(row => row[7] == account)
    .sum(row => row[6].replace(".", "").to_int() else panic("not an amount"))
}

fn figures(batch: Batch, month: Int) -> Figures {
  bill = batch.bills.first() else return Figures {}
  Figures {
    fees: posted(batch, "fee"),
    extra: posted(batch, "extra"),
    charged: bill.statement.charged(),
    lost: bill.statement.expired() + bill.statement.over_limit(),
    carried: bill.statement.remaining(),
    expiries: bill.statement.closing.lots.sum(
      lot => lot.left() * (month + lot.months_to_go(batch.month))
    ),
  }
}

fn bill_world(world: World, month: Int) -> Batch {
  agreed = roster.read(world.agreements_text())
  log = work_log.read(world.log_text(), agreed.clients)
  bill_month(agreed, log, YearMonth.parse(month_names[month]) else panic("not a month"))
}

test "every month agrees with a minute-by-minute model" (drawn: World, is_long: Bool) {
  world = if is_long {
    World { ..drawn, start: 0, end: world_days - 1 }.tidied()
  } else {
    drawn.tidied()
  }

  var saved = List<Int>(), billed_minutes = 0
  for month in 0..month_lengths.size {
    batch = bill_world(world, month)
    expected = world.model_month(month, edit saved)
    expect figures(batch, month) == expected
    expect batch.total.units == expected.fees + expected.extra
    billed_minutes += batch.bills.sum(bill => bill.statement.covered() + bill.statement.charged())
  }

  expect billed_minutes == world.jobs.sum(job => job.minutes)
}

test "a change that restates the terms alters no invoice" (drawn: World, day: DayIndex) {
  world = World { ..drawn, start: 0, end: world_days - 1 }.tidied()
  restated = World { ..world, changes: world.changes + [(day, world.deal_on(day))] }.tidied()
  for month in 0..month_lengths.size {
    expect books.import_file(bill_world(restated, month))
      == books.import_file(bill_world(world, month))
  }
}
