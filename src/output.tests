// Reads the files that a month's run writes, as a client would, and compares them with the model.
import csv
import html
import ./difference { Difference, Differences }
import ./money { Money }
import ./model {
  Account, Deal, DoneJob, DrawnAccounts, Expected, Job, World, amount_text, calendar, clock_text,
  date_text,
}
import ./samples { bill_world, changed_total }
import ./roster
import ./summary
import ./work_log

fn single_spaced(text: Str) -> Text { text.words().list().join(" ") }

// The text that a reader sees.
fn visible(page: Str) -> Text {
  between_tags = "<{page}".split('<').map(piece => "{piece.cut('>').1 else piece}")
  single_spaced(html.unescape(between_tags.join(" ")))
}

// Each row of a page's tables, with a bar between its cells.
fn table_rows(page: Str) -> List<Text> {
  page.split_text("<tr").list()[1..].map(row => {
    cells = row.cut_text("</tr>").0
      .replace("</th>", "</td>")
      .split_text("</td>")
      .map(cell => visible(cell))
    cells[..cells.size - 1].join(" | ")
  })
}

fn clocks(amounts: [Int]) -> Text { amounts.map(minutes => clock_text(minutes)).join(" | ") }
fn last_day(month: Int) -> Int { calendar[..month + 1].sum(each => each.1) - 1 }

fn use_by(account: Account, last_month: Int) -> Text {
  expiry = last_day(last_month)
  var day: Int = min(expiry, account.end else expiry), month = 0
  while day >= calendar[month].1 {
    day -= calendar[month].1
    month += 1
  }

  "{day + 1} {calendar[month].0}"
}

fn hours_table(account: Account, expected: Expected) -> List<Text> {
  var rows: List<Text> = ["From | Available | Used | Expired | Over the limit | Remaining | Use by"]
  var totals = [0; 5]
  for earned, source in expected.sources {
    amounts = [source.available, source.used, source.expired, source.over_limit, source.remaining]
    for at, amount in amounts { totals[at] += amount }
    deadline = if source.remaining > 0 { use_by(account, source.last_month) } else { "" }
    rows.push("{calendar[earned].0} | {clocks(amounts)} | {deadline}")
  }

  rows + ["Total | {clocks(totals)} | "]
}

// What a statement should say of how long its month's hours last.
fn promise(account: Account, month: Int) -> Text {
  end = account.end else Int.max_value()
  if end <= last_day(month) { return "Unused hours expired with the agreement." }

  deal = account.deal_on(last_day(month))
  fate: Text = if end < last_day(month + deal.lifetime) {
    "last until the agreement ends, on {use_by(account, month + deal.lifetime)}"
  } else {
    ["don't carry over", "last for 1 more month", "last for 2 more months"][deal.lifetime]
  }

  sentence = "This month's unused hours {fate}."
  limit = deal.limit else return sentence
  "{sentence} At most {clock_text(limit)} hours carry over in all, and the oldest are dropped first."
}

fn description(done: DoneJob) -> Text {
  var parts =
    done.covered.map((earned, minutes) => "{clock_text(minutes)} from {calendar[earned].0}")
  if done.charged > 0 {
    parts.push("{clock_text(done.charged)} charged at {amount_text(done.rate)} an hour")
  }

  kind = if done.job.is_design { "(Design)" } else { "" }
  "{kind} {parts.join(", ")}".trim()
}

// The minutes that were logged, covered and charged.
fn work_amounts(work: [DoneJob]) -> [Int; 3] {
  [
    work.sum(done => done.job.minutes),
    work.sum(done => done.covered.values().sum()),
    work.sum(done => done.charged),
  ]
}

fn work_table(work: [DoneJob]) -> List<Text> {
  if work.is_empty() { return [] }
  var rows: List<Text> = ["Date | Description | Logged | Covered | Charged"]
  for done in work {
    rows.push("{date_text(done.job.day)} | {description(done)} | {clocks(work_amounts([done]))}")
  }

  rows + ["Total |  | {clocks(work_amounts(work))}"]
}

fn owed(expected: Expected) -> Int { expected.figures.owed() }

fn text_of(saved: [File], name: Str) -> Text {
  (saved.first_where(file => file.name == name) else panic("it's missing")).text
}

fn check_statement(page: Str, id: Str, account: Account, month: Int, expected: Expected) {
  (name, length) = calendar[month]
  remaining = clock_text(expected.figures.carried)
  available = clock_text(expected.sources.values().sum(source => source.available))
  expect visible(page).contains(
    "Statement of hours {name} From A To Client {id} Hours remaining {remaining} after {length} {name} You had {available} hours available"
  )
  expect table_rows(page) == hours_table(account, expected) + work_table(expected.work)
  expect visible(page).contains("The oldest hours are used first. {promise(account, month)} Work")
}

// `posted` is the invoice's rows of the import file.
fn check_invoice(page: Str, id: Str, month: Int, expected: Expected, posted: [List<Text>]) {
  (name, length) = calendar[month]
  number = "{model.month_names[month]}-{id}"
  expect visible(page).contains(
    "Invoice {name} From A To Client {id} Invoice number {number} Issued {length} {name} Due"
  )

  var rows: List<Text> = ["Charge | USD"]
  for row in posted {
    (title, reason) = row[4].cut_text(". ")
    rows.push("{title} {reason else ""} | {row[6].with_commas()}")
  }

  expect table_rows(page) == rows + ["Total due | USD {amount_text(owed(expected))}"]
}

fn check_files(world: World, batch: Batch, month: Int, clients: Map<Text, Expected>) {
  saved = files(batch)
  posted = csv.rows(text_of(saved, "import.csv"), ',')
  record = json.decode<Record>(text_of(saved, "billed.json"))
  expect record.clients.keys() == clients.keys()

  var names: List<Text> = ["import.csv", "billed.json"], posted_count = 1
  for id, expected in clients {
    outcome = record.clients[id]
    expect outcome.total.units == owed(expected)
    expect outcome.logged == work_amounts(expected.work)[0]
    expect outcome.remaining == expected.figures.carried

    number = "{model.month_names[month]}-{id}"
    names.push("{number}-statement.html")
    check_statement(
      text_of(saved, "{number}-statement.html"),
      id,
      world.accounts[id],
      month,
      expected,
    )
    if owed(expected) == 0 { continue }

    names.push("{number}-invoice.html")
    own_rows = posted.filter(row => row[1] == number)
    posted_count += own_rows.size
    check_invoice(text_of(saved, "{number}-invoice.html"), id, month, expected, own_rows)
  }

  expect saved.map(file => file.name) == names
  expect names_saved_with(record, batch.month) == names
  expect posted.size == posted_count
}

fn check_summary(batch: Batch, clients: Map<Text, Expected>) {
  var lines: List<Text> = ["Client Logged Covered Charged Carried USD"]
  for id, expected in clients {
    times = clocks(work_amounts(expected.work)).replace(" | ", " ")
    amount = if owed(expected) == 0 { "no invoice" } else { amount_text(owed(expected)) }
    lines.push("{id} {times} {clock_text(expected.figures.carried)} {amount}")
  }

  lines.push("Total {amount_text(clients.values().sum(expected => owed(expected)))}")
  expect summary.of(batch, []).lines().map(line => single_spaced(line)) == lines
}

fn check_against_model(world: World) {
  for month, clients in world.model() {
    batch = bill_world(world, month)
    check_files(world, batch, month, clients)
    check_summary(batch, clients)
  }
}

test "the pages, the record and the summary show what the model does" (drawn: DrawnAccounts) {
  check_against_model(World.drawn(drawn))
}

// In January, hours are used, expire, go over the limit and remain. In February, some are charged.
test "the files match the model when no two columns are alike, and after a client who owes nothing" {
  deal = Deal { fee: 45_000, minutes: 80, rate: 9000, design_rate: 12_000, lifetime: 1, limit: 50 }
  jobs: List<Job> = [
    Job { day: 35, minutes: 7, is_design: false },
    Job { day: 70, minutes: 90, is_design: false },
    Job { day: 71, minutes: 65, is_design: true },
  ]
  busy = Account { start: 0, end: 100, deal, changes: [], pauses: [], jobs }
  check_against_model(World([Account { ..busy, pauses: [(0, 121)], jobs: [] }, busy]))
}

test "the files match the model for an agreement that ends on or beside a month's last day" {
  (lifetime, limit) = (each(0, 1, 2), each(none, some(50)))
  deal = Deal { fee: 45_000, minutes: 80, rate: 9000, design_rate: none, lifetime, limit }
  end = last_day(each(0, 1, 2)) + each(-1, 0, 1)
  check_against_model(World([Account { start: 0, end, deal, changes: [], pauses: [], jobs: [] }]))
}

fn without_discounts(account: Account) -> Account {
  Account { ..account, discount: none, new_discounts: [] }
}

test "a discount alters no statement, and nobody else's invoice" (first: Account, other: Account) {
  plain = without_discounts(other.all_along())
  discounted = World([first.all_along(), plain])
  undiscounted = World([without_discounts(first.all_along()), plain])
  for month in 0..model.month_names.size {
    pages = [discounted, undiscounted].map(world => {
      files(bill_world(world, month))[2..].filter(file => not file.name.ends_with("c-invoice.html"))
    })

    expect pages[0] == pages[1]
  }
}

// Nothing here has its default or the example's value.
const bakery = """
  [agency]
  name: Atelier
  address: 3 Quai Vert
  currency: EUR
  payment days: 14
  payment note: Pay by transfer.
  fee account: 706
  [client bakery]
  name: Le Four
  address: 9 Rue Haute
  address: Lyon
  start: 2027-04-01
  pause: 2027-04-01 to 2027-04-10
  fee: 1,800
  hours: 9
  overage: 80
  carryover months: 1
  """

fn bill_bakery(terms: Str, month: Str, differences: List<Difference> = []) -> Batch {
  agreed = roster.read(terms)
  log = work_log.read("date,client,hours,description\n2027-04-12,bakery,6:30,Menu", agreed.clients)
  corrections = Differences { by_client: Map.of_pairs([("bakery", differences)]) }
  billing.draft(agreed, log, samples.month(month)).finish(log, corrections)
}

fn bakery_april() -> Batch { bill_bakery(bakery, "2027-04") }

fn check_wording(page: Str, title: Str, body: Str) {
  (head, some(rest)) = page.cut_text("<header>") else panic("it has no header")
  expect head.contains("<title>{title}</title>")
  expect visible(rest) == single_spaced(body)
}

test "an invoice, word for word" {
  body = """
    Invoice April 2027
    From Atelier 3 Quai Vert
    To Le Four 9 Rue Haute Lyon
    Invoice number 2027-04-bakery Issued 30 April 2027 Due 14 May 2027
    Charge EUR
    Retainer, 11 to 30 April 2027
    20 of 30 days at 1,800.00 a month, which include 6:00 of the monthly 9:00 hours. 1,200.00
    Extra hours, 12 April 2027
    0:30 hours (30 minutes) beyond the included hours, at 80.00 an hour. 40.00
    Total due EUR 1,240.00
    About this month
    1 to 10 April 2027: paused, with no fee and no included hours.
    You had 6:00 hours available. We logged 6:30, so 0:30 are charged as extra, starting on
    12 April 2027. Your statement of hours lists the work.
    Pay by transfer.
    """
  page = text_of(files(bakery_april()), "2027-04-bakery-invoice.html")
  check_wording(page, "Invoice: Le Four, April 2027", body)
}

test "a statement, word for word" {
  body = """
    Statement of hours April 2027
    From Atelier 3 Quai Vert
    To Le Four 9 Rue Haute Lyon
    Hours remaining 0:00 after 30 April 2027
    You had 6:00 hours available. We logged 6:30, so 0:30 are charged as extra, starting on
    12 April 2027.
    1 to 10 April 2027: paused, with no fee and no included hours.
    Included hours
    From Available Used Expired Over the limit Remaining Use by
    April 2027 6:00 6:00 0:00 0:00 0:00
    Total 6:00 6:00 0:00 0:00 0:00
    The oldest hours are used first. This month's unused hours last for 1 more month.
    Work
    Date Description Logged Covered Charged
    2027-04-12 Menu 6:00 from April 2027, 0:30 charged at 80.00 an hour 6:30 6:00 0:30
    Total 6:30 6:00 0:30
    """
  page = text_of(files(bakery_april()), "2027-04-bakery-statement.html")
  check_wording(page, "Statement of hours: Le Four, April 2027", body)
}

test "the books and the summary have the agency's own currency, due date and accounts" {
  batch = bakery_april()
  rows = csv.rows(text_of(files(batch), "import.csv"), ',')
  expect rows[1..].map(row => (row[..4] + row[5..]).join("|")) == [
    "Le Four|2027-04-bakery|2027-04-30|2027-05-14|1|1200.00|706|EUR",
    "Le Four|2027-04-bakery|2027-04-30|2027-05-14|1|40.00||EUR",
  ]
  expect summary.of(batch, []).lines()[0].ends_with(" EUR")
}

const bakery_until_may = "{bakery}\nend: 2027-05-31"

fn summary_rows(batch: Batch) -> List<Text> {
  summary.of(batch, []).lines()[1..].map(line => single_spaced(line))
}

test "an invoice that a credit brings to 0.00, word for word" {
  body = """
    Invoice May 2027
    From Atelier 3 Quai Vert
    To Le Four 9 Rue Haute Lyon
    Invoice number 2027-05-bakery Issued 31 May 2027 Due 14 June 2027
    Charge EUR
    Retainer, May 2027
    The monthly fee, which includes 9:00 hours. 1,800.00
    Correction to April 2027
    It was billed as 3,040.00 (0:00 logged, 0:00 carried),
    and is now 1,240.00 (0:00 logged, 0:00 carried). -1,800.00
    Total due EUR 0.00
    About this month
    You had 9:00 hours available. We logged 0:00, so there are no extra hours to pay for.
    Your statement of hours lists the work.
    Pay by transfer.
    """
  batch = bill_bakery(bakery, "2027-05", [changed_total("2027-04", 3040, 1240)])
  page = text_of(files(batch), "2027-05-bakery-invoice.html")
  check_wording(page, "Invoice: Le Four, May 2027", body)
  expect summary_rows(batch) == ["bakery 0:00 0:00 0:00 9:00 0.00", "Total 0.00"]
}

test "a credit note for a client who has left, word for word" {
  body = """
    Credit note June 2027
    From Atelier 3 Quai Vert
    To Le Four 9 Rue Haute Lyon
    Credit note number 2027-06-bakery Issued 30 June 2027
    Charge EUR
    Correction to April 2027
    It was billed as 1,240.01 (0:00 logged, 0:00 carried),
    and is now 1,240.00 (0:00 logged, 0:00 carried). -0.01
    Total EUR -0.01
    """
  batch = bill_bakery(bakery_until_may, "2027-06", [changed_total("2027-04", 1240.01, 1240)])
  page = text_of(files(batch), "2027-06-bakery-invoice.html")
  check_wording(page, "Credit note: Le Four, June 2027", body)
  expect summary_rows(batch) == ["bakery 0:00 0:00 0:00 0:00 -0.01", "Total -0.01"]
  expect not files(batch).any(file => file.name.ends_with("statement.html"))
}

test "a client who has left, and whose correction is 0.00, has no row in the summary" {
  batch = bill_bakery(bakery_until_may, "2027-06", [changed_total("2027-04", 1240, 1240)])
  expect summary_rows(batch) == ["Total 0.00"]
}

test "a correction is booked to its own account, or else to the overage account" {
  (keys, account) = each(
    ("", ""),
    ("overage account: 707\n", "707"),
    ("correction account: 709\n", "709"),
    ("overage account: 707\ncorrection account: 709\n", "709"),
  )
  terms = bakery.replace("[client", "{keys}[client")
  batch = bill_bakery(terms, "2027-05", [changed_total("2027-04", 4000, 1240)])
  rows = csv.rows(text_of(files(batch), "import.csv"), ',')
  expect rows[1..].map(row => (row[..4] + row[5..]).join("|")) == [
    "Le Four|2027-05-bakery|2027-05-31|2027-06-14|1|1800.00|706|EUR",
    "Le Four|2027-05-bakery|2027-05-31|2027-06-14|1|-2760.00|{account}|EUR",
  ]
}

test "a revised statement is that month's own, marked as revised" {
  original = text_of(files(bakery_april()), "2027-04-bakery-statement.html")
  batch = bill_bakery(bakery, "2027-06", [changed_total("2027-04", 1200, 1240)])
  body = visible(original.cut_text("<header>").1 else panic("it has no header"))
    .replace("Statement of hours", "Revised statement of hours")
    .replace(
      "You had",
      "Revised on 30 June 2027. This replaces any earlier statement for April 2027. You had",
    )
  page = text_of(files(batch), "2027-06-bakery-revised-2027-04.html")
  check_wording(page, "Revised statement of hours: Le Four, April 2027", body)
}

test "a corrected month has a revised statement just if the agreement covers it" {
  batch = bill_bakery(bakery_until_may, "2027-07", [
    changed_total("2027-03", 1800, 0),
    changed_total("2027-05", 1800, 1800),
    changed_total("2027-06", 1800, 0),
  ])
  expect files(batch)[2..].map(file => file.name)
    == ["2027-07-bakery-invoice.html", "2027-07-bakery-revised-2027-05.html"]
}

test "a record accounts for just the files that were saved with it, whatever they correct" {
  // The agreement covers April and May, and not March or June.
  (current, corrected) = (each("2027-05", "2027-06"), each("2027-03", "2027-04"))
  now: Money = each(0, 1800, 2000)
  terms = bakery_until_may.replace("fee: 1,800", "fee: {each(0, 1800)}")
  batch = bill_bakery(terms, current, [changed_total(corrected, 1800, now)])
  saved = files(batch)
  record = json.decode<Record>(text_of(saved, "billed.json"))
  expect names_saved_with(record, batch.month) == saved.map(file => file.name)
}

test "a discounted invoice with a correction, word for word" {
  body = """
    Invoice May 2027
    From Atelier 3 Quai Vert
    To Le Four 9 Rue Haute Lyon
    Invoice number 2027-05-bakery Issued 31 May 2027 Due 14 June 2027
    Charge EUR
    Retainer, May 2027
    The monthly fee, which includes 9:00 hours. 1,800.00
    Correction to April 2027
    It was billed as 1,050.00 (0:00 logged, 0:00 carried),
    and is now 1,085.00 (0:00 logged, 0:00 carried). 35.00
    Discount, 12.5%
    Taken from this month's own charges of 1,800.00. -225.00
    Total due EUR 1,610.00
    About this month
    You had 9:00 hours available. We logged 0:00, so there are no extra hours to pay for.
    Your statement of hours lists the work.
    Pay by transfer.
    """
  terms = "{bakery}\ndiscount: 12.50%"
  batch = bill_bakery(terms, "2027-05", [changed_total("2027-04", 1050, 1085)])
  page = text_of(files(batch), "2027-05-bakery-invoice.html")
  check_wording(page, "Invoice: Le Four, May 2027", body)
}

test "a discount is booked to its own account, or else to the fee account" {
  (key, account) = each(("", "706"), ("discount account: 708\n", "708"))
  terms = bakery.replace("[client", "overage account: 707\ncorrection account: 709\n{key}[client")
  batch = bill_bakery("{terms}\ndiscount: 10%", "2027-04")
  rows = csv.rows(text_of(files(batch), "import.csv"), ',')
  expect rows[3..].map(row => row.join("|")) == [
    "Le Four|2027-04-bakery|2027-04-30|2027-05-14|Discount, 10%. Taken from this month's own charges of 1,240.00.|1|-124.00|{account}|EUR",
  ]
}
