// The invoice that a client receives.
import markup
import ./billing { Batch, Bill }
import ./invoice { Line }
import ./money
import ./page
import ./wording

pub fn render(batch: Batch, bill: Bill) -> Html {
  details: Html = """
    <div>
    <div class="label">Invoice number</div><strong>{bill.number()}</strong>
    <br>Issued {wording.day_name(batch.issued())}
    <br>Due {wording.day_name(batch.due)}
    </div>
    """
  currency = batch.agency.currency
  body: Html = """
    <table>
    <thead><tr><th>Charge</th><th class="number">{currency}</th></tr></thead>
    {bill.invoice.lines.map(line => row(batch, line))}
    <tr class="total"><td>Total due</td><td class="number">{currency} {money.show(bill.invoice.total)}</td></tr>
    </table>
    <h2>About this month</h2>
    {page.paragraphs(wording.unbilled_days(bill.statement))}
    <p>{wording.hours_overview(bill.statement)} Your statement of hours lists the work.</p>
    {page.paragraphs(batch.agency.payment_notes)}
    """
  page.frame("Invoice", batch, bill, details, body)
}

fn row(batch: Batch, line: Line) -> Html {
  """
    <tr><td>{wording.title(line.charge, batch.month)}
    <div class="why">{wording.explanation(line.charge, batch.month)}</div></td>
    <td class="number">{money.show(line.amount)}</td></tr>

    """
}
