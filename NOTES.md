# Notes

## Open questions
SPEC.md doesn't settle these. Each has the answer that the program uses today.

- **Is the fee billed in advance?** No. A month's invoice has that month's fee and overage, and is
  dated on its last day.
- **After a midmonth change, may earlier work use the later days' hours?** Yes. Each day adds its
  share to one allowance for the month. Otherwise a client could pay overage in a month whose own
  hours went unused.
- **Does a pause stop hours from expiring?** No. It stops only the fee and the new hours. Work on a
  paused day uses the hours that are left, and is charged beyond them.
- **What about work before an agreement starts, or after it ends?** No terms price it, so the log is
  refused. To bill work after the end, move the end and pause the added days.
- **What if work is logged after its month was billed?** It belongs to its own month. Each run warns
  until that month is billed again, and no adjustment goes on a later invoice.
- **Should a month that was never billed get a warning?** It gets none, as it may have been billed
  some other way. So if December is skipped, or a row is misdated into a month that has no folder,
  that month's charges go unmentioned. The program could warn of each month that has no folder.
- **May `--replace` drop a client who has been removed from the agreements?** Yes. Their pages are
  deleted, and the summary says that their bill is now 0.00. It could refuse instead.
- **Does the log need descriptions of several lines?** They're allowed, so stray quotes can only be
  guessed at, and now and then a real description is refused. One line for each row would be exact.
- **How old may an agreement be?** There's no limit. A start that's mistyped as 1027, with 999
  carryover months, is billed as written and takes 700 MB. A limit such as 100 years would catch it.
- **Is there tax?** No. Invoices and the import file have none.
- **Which accounting package reads the import file?** None is named, so it's a CSV file with
  commonly used column names and ISO dates. It hasn't been tried in a real package.

## Rules that must always hold
1. Every logged minute is either covered or charged, exactly once.
2. Nobody pays overage while they have hours left, and the oldest unexpired hours are used first.
3. Expired hours are never used, no more than the limit is carried over, and no hour goes missing
   from a statement.
4. Each day is billed under just one set of terms, and nobody pays a fee for a day that's paused or
   outside their agreement.
5. Invoice lines add up to the total in whole cents, and the books get the same amounts.
6. A mistake in the input never turns into an invoice, and a month's files are written whole or not
   at all.

## Other rules
- Months are calendar months, and a part of one is prorated by calendar days.
- A month's fee is rounded once, to the cent, and its hours once, to the minute. Halves round up. If
  that moves a cent between two fee lines, the line says so.
- Overage is charged by the minute, at the rate of the day on which it was worked. The minutes at
  each rate make one line, which is rounded once.
- Work uses hours in date order, and in the log's order within a day.
- The terms on a month's last day set how long its hours last, and the limit at that month's end. A
  later change doesn't alter when they expire.
- At a month's end, hours expire first, and then the oldest are dropped down to the limit. All hours
  expire when the agreement ends, with no refund.
- A change has to come after the start, and a client may have only one on a date. Pauses may
  overlap, but one that's over before the start is refused.
- A kind of work with no rate of its own is charged at the standard rate. Kinds, ids, keys and
  column names may be in any letter case. Accents count in a kind, but how they're encoded
  doesn't.
- Decimal hours go to the nearest minute, so 0.33 is 20 minutes. Negative hours are refused.
- A fee or a rate is at most a billion, and a length of time at most a million hours.
- A cell of the log may have several lines, unless it looks as if two stray quotes hid a row in it.
  Split at its line breaks and separators, it may not hold both a date and a client's id. If it's
  in the header, or has enough separators to end one row and begin another, it may hold no date,
  id or number of hours at all, and each separator needs a space after it.
- A line of either file ends with LF or CR LF. Any other line break, such as a lone CR or a word
  processor's soft return, is refused inside a line of the agreements or the log's header. In the
  log's rows, a lone CR needs quotes around its cell.
- A mistake anywhere in either file stops all billing, even if it's in another month's rows.
- The summary warns of identical rows, work on a paused day, charged work of a kind that's missing
  from a client's rates, and entries after the month. None of them stops the billing.
- A client's month counts as changed if its total, its hours logged or its hours carried differ from
  billed.json. A client who's no longer in the agreements is reported only by a `--replace`.
- An invoice's number is its month and the client's id. A client who owes nothing gets only a
  statement, and a month that no agreement covers is refused.
- A month that already has a folder is refused without `--replace`. Even with it, a folder that
  holds anything that its billed.json doesn't account for, such as a printed invoice, is refused.
  So a folder whose billed.json is missing or damaged has to be moved away by hand.
