// What the invoice and the statement share: a printable page that names both parties.
import markup
import time { YearMonth }
import ./billing { Batch, Bill }
import ./roster { Party }
import ./wording

const style: Html = embed "style.html"

// `about` is the month that the page is for, and `details` goes beside the two addresses.
pub fn frame(
  heading: Str,
  about: YearMonth,
  batch: Batch,
  bill: Bill,
  details: Html,
  body: Html,
) -> Html {
  month = wording.month_name(about)
  """
    <!doctype html>
    <html lang="en">
    <meta charset="utf-8">
    <meta name="viewport" content="width=device-width">
    <title>{heading}: {bill.client.party.name}, {month}</title>
    {style}
    <header><h1>{heading}</h1><strong>{month}</strong></header>
    <div class="parties">
    {address("From", batch.agency.party)}
    {address("To", bill.client.party)}
    {details}
    </div>
    {body}
    </html>

    """
}

fn address(label: Str, party: Party) -> Html {
  var lines = List<Html>()
  for line in party.address { lines.push("<br>{line}") }
  "<div><div class='label'>{label}</div><strong>{party.name}</strong>{lines}</div>"
}

pub fn paragraphs(texts: [Text]) -> List<Html> {
  var all = List<Html>()
  for text in texts { all.push("<p>{text}</p>\n") }
  all
}
