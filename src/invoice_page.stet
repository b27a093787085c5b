// The invoice that a client receives.
import markup
import ./billing { Batch, Bill }
import ./invoice { Line }
import ./money
import ./page
import ./wording

pub fn render(batch: Batch, bill: Bill) -> Html {
  is_credit = bill.invoice.total < 0
  (heading, total_label) = if is_credit {
    ("Credit note", "Total")
  } else {
    ("Invoice", "Total due")
  }

  due: Html = if is_credit { "" } else { "<br>Due {wording.day_name(batch.due)}" }
  payment_notes = if is_credit { [] } else { page.paragraphs(batch.agency.payment_notes) }
  details: Html = """
    <div>
    <div class="label">{heading} number</div><strong>{bill.number()}</strong>
    <br>Issued {wording.day_name(batch.issued())}
    {due}
    </div>
    """
  currency = batch.agency.currency
  body: Html = """
    <table>
    <thead><tr><th>Charge</th><th class="number">{currency}</th></tr></thead>
    {bill.invoice.lines.map(line => row(batch, line))}
    <tr class="total"><td>{total_label}</td><td class="number">{currency} {money.show(bill.invoice.total)}</td></tr>
    </table>
    {about_the_month(bill)}
    {payment_notes}
    """
  page.frame(heading, batch.month, batch, bill, details, body)
}

fn about_the_month(bill: Bill) -> Html {
  statement = bill.statement else return ""
  """
    <h2>About this month</h2>
    {page.paragraphs(wording.unbilled_days(statement))}
    <p>{wording.hours_overview(statement)} Your statement of hours lists the work.</p>
    """
}

fn row(batch: Batch, line: Line) -> Html {
  """
    <tr><td>{wording.title(line.charge, batch.month)}
    <div class="why">{wording.explanation(line.charge, batch.month)}</div></td>
    <td class="number">{money.show(line.amount)}</td></tr>

    """
}
