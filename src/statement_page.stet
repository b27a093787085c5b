// The statement of hours used and remaining, which backs up a client's invoice.
import markup
import ./agreement { Agreement }
import ./bank { Lot }
import ./billing { Batch, Bill }
import ./hours
import ./ledger { Statement, Usage }
import ./page
import ./wording

pub fn render(batch: Batch, bill: Bill, statement: Statement) -> Html {
  layout("Statement of hours", "", batch, bill, statement)
}

// For an earlier month that this batch corrects.
pub fn render_revised(batch: Batch, bill: Bill, statement: Statement) -> Html {
  notice: Html = """
    <p>Revised on {wording.day_name(batch.issued())}.
    This replaces any earlier statement for {wording.month_name(statement.month)}.</p>

    """
  layout("Revised statement of hours", notice, batch, bill, statement)
}

fn layout(heading: Str, notice: Html, batch: Batch, bill: Bill, statement: Statement) -> Html {
  details: Html = """
    <div><div class="label">Hours remaining</div><strong>{hours.show(statement.remaining())}</strong>
    <br>after {wording.day_name(statement.month.last_day())}</div>
    """
  body: Html = """
    {notice}<p>{wording.hours_overview(statement)}</p>
    {page.paragraphs(wording.unbilled_days(statement))}
    <h2>Included hours</h2>
    {lots_table(statement, bill.client.agreement)}
    <p class="why">The oldest hours are used first. {wording.carryover_rule(bill.client.agreement, statement)}</p>
    <h2>Work</h2>
    {work_table(statement)}
    """
  page.frame(heading, statement.month, batch, bill, details, body)
}

fn hour_cells(amounts: [Int]) -> List<Html> {
  var cells = List<Html>()
  for minutes in amounts { cells.push("<td class='number'>{hours.show(minutes)}</td>") }
  cells
}

fn lots_table(statement: Statement, agreement: Agreement) -> Html {
  totals = [
    statement.available(),
    statement.covered(),
    statement.expired(),
    statement.over_limit(),
    statement.remaining(),
  ]
  """
    <table>
    <thead><tr><th>From</th><th class="number">Available</th><th class="number">Used</th>
    <th class="number">Expired</th><th class="number">Over the limit</th>
    <th class="number">Remaining</th><th>Use by</th></tr></thead>
    {statement.closing.lots.map(lot => lot_row(lot, agreement))}
    <tr class="total"><td>Total</td>{hour_cells(totals)}<td></td></tr>
    </table>
    """
}

fn lot_row(lot: Lot, agreement: Agreement) -> Html {
  cells = hour_cells([lot.opening, lot.used, lot.expired, lot.over_limit, lot.left()])
  deadline = if lot.left() == 0 { "" } else { use_by(lot, agreement) }
  "<tr><td>{wording.month_name(lot.earned)}</td>{cells}<td class='date'>{deadline}</td></tr>\n"
}

fn use_by(lot: Lot, agreement: Agreement) -> Text {
  match agreement.deadline(lot.earned, lot.lifetime) {
    :expiry(day) | :agreement_end(day) => wording.day_name(day)
    :after_year_9999 => "after the year 9999"
  }
}

fn work_table(statement: Statement) -> Html {
  if statement.work.is_empty() { return "<p>No work was logged this month.</p>" }
  totals = [statement.logged(), statement.covered(), statement.charged()]
  """
    <table>
    <thead><tr><th>Date</th><th>Description</th><th class="number">Logged</th>
    <th class="number">Covered</th><th class="number">Charged</th></tr></thead>
    {statement.work.map(usage => work_row(usage))}
    <tr class="total"><td>Total</td><td></td>{hour_cells(totals)}</tr>
    </table>
    """
}

fn work_row(usage: Usage) -> Html {
  entry = usage.entry
  kind = if entry.kind.is_empty() { "" } else { " ({entry.kind})" }
  """
    <tr><td class="date">{entry.date}</td>
    <td>{entry.description}{kind}<div class="why">{wording.explain_usage(usage)}</div></td>
    {hour_cells([entry.minutes, usage.covered(), usage.charged])}</tr>

    """
}
