// An agency's inputs as text, and a model of what they should come to, which walks through every
// day and every minute. The model calls none of the program's code.

// The world is the days from 2027-12-01 through 2028-03-31, which include a leap day.
pub const month_names: [Str; 4] = ["2027-12", "2028-01", "2028-02", "2028-03"]
const world_days = 122

// The title and length of each of the world's months, and of the two in which its hours may expire
// after it.
pub const calendar: [(Str, Int); 6] = [
  ("December 2027", 31),
  ("January 2028", 31),
  ("February 2028", 29),
  ("March 2028", 31),
  ("April 2028", 30),
  ("May 2028", 31),
]

const month_lengths = calendar[..month_names.size].map(month => month.1)

pub type DayIndex = Int where 0 <= it < world_days
type Cents = Int where 0 <= it <= 50_000
type FewMinutes = Int where 0 <= it <= 90
type Lifetime = Int where 0 <= it <= 2
type LaterMonth = Int where 1 <= it <= 3
type BasisPoints = Int where 0 <= it <= 10_000

pub data Deal {
  fee: Cents,
  minutes: FewMinutes,
  rate: Cents,
  design_rate: Cents?,
  lifetime: Lifetime,
  limit: FewMinutes?,
}

pub data Job { day: DayIndex, minutes: FewMinutes, is_design: Bool }

// One client's agreement and work.
pub data Account {
  start: DayIndex,
  end: DayIndex?,
  deal: Deal,
  changes: List<(DayIndex, Deal)>,
  pauses: List<(DayIndex, DayIndex)>,
  jobs: List<Job>,
  discount: BasisPoints? = none,
  new_discounts: List<(LaterMonth, BasisPoints)> = [],  // each from its month's first day
}

fn first_day(month: Int) -> Int { month_lengths[..month].sum() }

// Drops or reorders what the readers would refuse, which their own tests cover.
fn Account.tidied(self) -> Account {
  start = min(@start, @end else @start)
  end = @end.map(day => max(@start, day))
  changes = Map.of_pairs(@changes.filter(change => change.0 > start))
  new_discounts = Map.of_pairs(@new_discounts.filter(change => first_day(change.0) > start))
  Account {
    start,
    end,
    deal: @deal,
    changes: changes.map((day, deal) => (day, deal)),
    pauses: @pauses.filter(pause => pause.0 <= pause.1 and start <= pause.1),
    jobs: @jobs.filter(job => start <= job.day <= (end else world_days)),
    discount: @discount,
    new_discounts: new_discounts.map((month, points) => (month, points)),
  }
}

pub fn Account.all_along(self) -> Account { Account { ..self, start: 0, end: none } }

// They're out of alphabetical order, and one begins with another.
const ids: [Str; 4] = ["c", "a", "c-1", "b"]

// Generated dates seldom span all four months, so a Bool that's true stretches its agreement.
pub type DrawnAccounts = List<(Account, Bool)> where it.size <= ids.size

pub type World { pub readonly accounts: Map<Text, Account> }

pub fn World.new(accounts: [Account]) -> World {
  var by_id = Map<Text, Account>()
  for at, account in accounts { by_id[ids[at]] = account.tidied() }
  World { accounts: by_id }
}

// Each time that a client is renamed, their id gains an x.
pub fn first_id(id: Str) -> Str { id.cut('x').0 }

// `renames` has a client's position once for each time that they've been renamed.
pub fn World.renamed(self, renames: [Int]) -> World {
  var by_id = Map<Text, Account>()
  for at, id in @accounts.keys() {
    by_id[id + "x".repeat(renames.count(each => each == at))] = @accounts[id]
  }

  World { accounts: by_id }
}

pub fn World.drawn(drawn: DrawnAccounts) -> World {
  World(drawn.map(((account, is_long)) => if is_long { account.all_along() } else { account }))
}

pub fn date_text(day: DayIndex) -> Text {
  var month = 0, rest: Int = day
  while rest >= month_lengths[month] {
    rest -= month_lengths[month]
    month += 1
  }

  "{month_names[month]}-{(rest + 1).zero_pad(2)}"
}

pub fn cents_text(cents: Int) -> Text { "{cents / 100}.{(cents % 100).zero_pad(2)}" }

// As the pages and the summary show an amount.
pub fn amount_text(cents: Int) -> Text {
  "{if cents < 0 { "-" } else { "" }}{cents_text(cents.abs()).with_commas()}"
}

pub fn clock_text(minutes: Int) -> Text { "{minutes / 60}:{(minutes % 60).zero_pad(2)}" }

fn Deal.lines(self) -> Text {
  """
    fee: {cents_text(@fee)}
    hours: {clock_text(@minutes)}
    overage: {cents_text(@rate)}
    overage for design: {@design_rate.map(rate => cents_text(rate)) else "none"}
    carryover months: {@lifetime}
    carryover limit: {@limit.map(limit => clock_text(limit)) else "none"}

    """
}

fn discount_line(points: Int) -> Text { "discount: {cents_text(points)}%\n" }

fn Account.sections(self, id: Str) -> Text {
  var text = "[client {id}]\nname: Client {id}\nstart: {date_text(@start)}\n{@deal.lines()}"
  if @end is some(end) { text += "end: {date_text(end)}\n" }
  for (first, last) in @pauses { text += "pause: {date_text(first)} to {date_text(last)}\n" }
  if @discount is some(points) { text += discount_line(points) }

  var changes = Map<Int, Text>()
  for (day, deal) in @changes { changes.get_or_insert(day, "").add(deal.lines()) }
  for (month, points) in @new_discounts {
    changes.get_or_insert(first_day(month), "").add(discount_line(points))
  }

  for day, lines in changes { text += "[change {id} {date_text(day)}]\n{lines}" }
  text
}

pub fn World.agreements_text(self) -> Text {
  agency = "[agency]\nname: A\ncurrency: USD\nfee account: fee\noverage account: extra\n"
  "{agency}discount account: off\n" + @accounts.map((id, account) => account.sections(id)).join("")
}

// The clients take turns, so that their rows are mixed.
pub fn World.log_text(self) -> Text {
  var text = "date,client,hours,kind\n"
  for turn in 0..(@accounts.map((_, account) => account.jobs.size).max() else 0) {
    for id, account in @accounts {
      job = account.jobs.get(turn) else continue
      kind = if job.is_design { "Design" } else { "" }
      text += "{date_text(job.day)},{id},{clock_text(job.minutes)},{kind}\n"
    }
  }

  text
}

fn Account.covers(self, day: Int) -> Bool { @start <= day <= (@end else day) }

pub fn Account.deal_on(self, day: Int) -> Deal {
  for earlier in reverse 0..=day {
    if @changes.first_where(change => change.0 == earlier) is some(change) { return change.1 }
  }

  @deal
}

fn Account.discount_in(self, month: Int) -> Int {
  latest = @new_discounts.filter(change => change.0 <= month).max_by(change => change.0)
  latest.map(change => change.1) else @discount else 0
}

// `expiries` adds up the last month of each carried minute, to show which ones were kept.
pub data Figures {
  fees: Int = 0,
  extra: Int = 0,
  discount: Int = 0,
  charged: Int = 0,
  lost: Int = 0,
  carried: Int = 0,
  expiries: Int = 0,
}

pub fn Figures.owed(self) -> Int { @fees + @extra - @discount }

fn nearest(numerator: Int, denominator: Int) -> Int {
  numerator / denominator + if 2 * (numerator % denominator) >= denominator { 1 } else { 0 }
}

// An included minute: the month that earned it, and the last in which it can be used.
data Minute { earned: Int, last_month: Int }

// What became of one month's minutes during a later month, or the same one.
pub data Source {
  last_month: Int,
  available: Int = 0,
  used: Int = 0,
  expired: Int = 0,
  over_limit: Int = 0,
  remaining: Int = 0,
}

// `covered` counts the job's minutes by the month that earned them.
pub data DoneJob { job: Job, covered: Map<Int, Int> = Map(), charged: Int = 0, rate: Int }

// One client's month. `sources` is by the month that earned the minutes.
pub data Expected { figures: Figures, sources: Map<Int, Source>, work: List<DoneJob> }

// `saved` has each unused minute, oldest first.
fn Account.model_month(self, month: Int, edit saved: List<Minute>) -> Expected? {
  first = first_day(month)
  length = month_lengths[month]
  if not List.filled_by(length, i => first + i).any(day => @covers(day)) { return none }
  closing_deal = @deal_on(first + length - 1)

  var fee_days = 0, minute_days = 0
  for day in first..first + length {
    if @covers(day) and not @pauses.any(pause => pause.0 <= day <= pause.1) {
      fee_days += @deal_on(day).fee
      minute_days += @deal_on(day).minutes
    }
  }

  own = Minute { earned: month, last_month: month + closing_deal.lifetime }
  saved.grow_by(nearest(minute_days, length), own)

  var sources = Map<Int, Source>()
  for minute in saved {
    sources.get_or_insert(minute.earned, Source { last_month: minute.last_month }).available += 1
  }

  if not sources.has(month) { sources[month] = Source { last_month: own.last_month } }

  var charged = Map<(Bool, Int), Int>(), work = List<DoneJob>()
  for day in first..first + length {
    for job in @jobs.filter(each => each.day == day) {
      deal = @deal_on(day)
      rate = if job.is_design and deal.design_rate is some(design_rate) {
        (true, Int(design_rate))
      } else {
        (false, Int(deal.rate))
      }

      var done = DoneJob { job, rate: rate.1 }
      for _ in 0..job.minutes {
        if saved.is_empty() {
          charged.increment(rate)
          done.charged += 1
        } else {
          earned = saved.remove(0).earned
          sources[earned].used += 1
          done.covered.increment(earned)
        }
      }

      work.push(done)
    }
  }

  unused = saved.size
  var kept = List<Minute>()
  for minute in saved {
    if minute.last_month > month and @covers(first + length) {
      kept.push(minute)
    } else {
      sources[minute.earned].expired += 1
    }
  }

  while closing_deal.limit is some(limit) and kept.size > limit {
    dropped = kept.remove(0)
    sources[dropped.earned].over_limit += 1
  }

  saved = kept
  for minute in saved { sources[minute.earned].remaining += 1 }
  fees = nearest(fee_days, length)
  extra = charged.map((rate, minutes) => nearest(rate.1 * minutes, 60)).sum()
  figures = Figures {
    fees,
    extra,
    discount: nearest((fees + extra) * @discount_in(month), 10_000),
    charged: charged.values().sum(),
    lost: unused - saved.size,
    carried: saved.size,
    expiries: saved.sum(minute => minute.last_month),
  }

  Expected { figures, sources, work }
}

// Returns each month's outcome, for the clients whose agreements cover a day of it.
pub fn World.model(self) -> List<Map<Text, Expected>> {
  var months = List.filled(month_lengths.size, Map<Text, Expected>())
  for id, account in @accounts {
    var saved = List<Minute>()
    for month in 0..month_lengths.size {
      if account.model_month(month, edit saved) is some(expected) { months[month][id] = expected }
    }
  }

  months
}
