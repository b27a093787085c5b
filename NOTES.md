# Notes

## Open questions
- How should a log be read whose first row has all the needed columns under two separators, as
  `date,client,hours,x;date;client;hours` does? Later rows mustn't change how it's read, but logs
  with it are accepted either way, and have to read as before. For now, the later rows decide, for
  such a first row alone.
- Should decimal hours be read past nine places? `1.04166666666667` is just over 62.5 minutes, but
  counts as 62. Mending that would change the amounts of runs that succeed today, so it's left.

## Rules that must always hold
1. Every logged minute is either covered or charged, exactly once.
2. Nobody pays overage while they have hours left, and the oldest unexpired hours are used first.
3. Expired hours are never used, no more than the limit is carried over, and no hour goes missing
   from a statement.
4. Each day is billed under just one set of terms, and nobody pays a fee for a day that's paused or
   outside their agreement.
5. Invoice lines, the discount included, add up to the total in whole cents, and the books get the
   same amounts, credits included.
6. A mistake in the input never turns into an invoice, and a month's files are written whole or not
   at all.
7. Once billing into a folder has begun, no month with money owed can be skipped without each later
   month's run naming it, with the right amount.
8. Whenever `--replace` changes a client's bill, the user is told, so long as standard output or
   standard error can be written. README.md gives the limit, for a run that's killed.
9. After a run with `--adjust`, what each client in the agreements has been invoiced for each
   earlier saved month, corrections included, is what today's two files say, to the cent. No
   difference is billed twice or lost, in whatever order months are billed and replaced.
10. No run changes another month's folder.
11. A client who has never had a discount is billed exactly as before there were discounts.
12. When a client's id has gone from the agreements, `--adjust` never bills their months again under
    a new one.
13. A run that bills or corrects a client's month gives every warning about that client's rows in it.
14. A discount never comes off correction lines.

## Other rules
- Months are calendar months, and a part of one is prorated by calendar days.
- The fee isn't billed in advance. A month's invoice has that month's fee and overage, and is dated
  on its last day. There's no tax on it, or in the import file.
- Each day adds its share to one allowance for the month, so work before a midmonth change may use
  the later days' hours.
- A pause stops only the fee and the new hours, and hours still expire during it. Work on a paused
  day uses the hours that are left, and is charged beyond them.
- A log with work before its agreement starts, or after it ends, is refused. To bill work after the
  end, move the end and pause the added days.
- A month's fee is rounded once, to the cent, and its hours once, to the minute. Halves round up. If
  that moves a cent between two fee lines, the line says so.
- Overage is charged by the minute, at the rate of the day on which it was worked. The minutes at
  each rate make one line, which is rounded once.
- A discount comes off the sum of the month's fee and overage lines. It's rounded once, and half a
  cent goes to the client. Its line is the invoice's last, after any corrections, and gives that
  sum. A discount of 0.00 has no line.
- A month's own charges are counted after its discount: in the summary, in billed.json, and when
  it's skipped, changed or corrected. So a correction has the corrected month's discount, and not
  that of the month that carries it.
- A percentage has only digits and a point before its sign, with no space. A change that names
  `discount` has to be dated the first of a month, even if it repeats the old value.
- Work uses hours in date order, and in the log's order within a day.
- The terms on a month's last day set how long its hours last, and the limit at that month's end. A
  later change doesn't alter when they expire.
- At a month's end, hours expire first, and then the oldest are dropped down to the limit. All hours
  expire when the agreement ends, with no refund.
- If the agreement ends in a later month, but before the usual last day of a month's hours, that
  month's statement says that they last until it ends, and gives the date.
- A change has to come after the start, and a client may have only one on a date. Pauses may
  overlap, but one that's over before the start is refused.
- A kind of work with no rate of its own is charged at the standard rate. Kinds, ids, keys and
  column names may be in any letter case. Accents count in a kind, but how they're encoded
  doesn't.
- Decimal hours go to the nearest minute, so 0.33 is 20 minutes. Negative hours are refused.
- A fee or a rate is at most a billion, and a length of time at most a million hours.
  An agreement's age has no limit.
- The log's separator is a comma, a semicolon, a tab or a bar: whichever gives its first row the most
  of the columns that it needs.
- A cell of the log may have several lines, unless it looks as if two stray quotes hid a row in it.
  Split at its line breaks and separators, it may not hold both a date and a client's id. If it's
  in the header, or has enough separators to end one row and begin another, it may hold no date,
  id or number of hours at all, and each separator needs a space after it.
- A line of either file ends with LF or CR LF. Any other line break, such as a lone CR or a word
  processor's soft return, is refused inside a line of the agreements or the log's header. In the
  log's rows, a lone CR needs quotes around its cell.
- A mistake anywhere in either file stops all billing, even if it's in another month's rows.
- The summary warns of identical rows, work on a paused day, charged work of a kind that's missing
  from a client's rates, and entries after the month. None of them stops the billing.
- The first three are for the billed month, and for each client's months that the run corrects, even
  by 0.00, and for no other rows. Identical rows come first, in the log's order. Then, client by
  client, come paused work by date, and each kind once for each way that it's written.
- The lines about unbilled months come first in the summary's list, and stop nothing. A run that's
  refused has no summary, and so none of them.
- A skipped month's amount is the Total that billing it without `--adjust` would print, from today's
  two files. If its charges are too large to add up, the line says that in place of an amount.
- A month's folder counts as saved even if it's empty, or its billed.json is damaged, but a plain
  file of that name doesn't. A name that can't be looked up, such as a link out of `--out`, counts,
  and the summary says that it couldn't be checked.
- Work that's logged after its month was billed belongs to its own month. Each run warns until that
  month is billed again, or a later one corrects it with `--adjust`.
- A client's saved month was billed as its own charges, plus every correction to it that other
  months have saved. Its hours are the ones last saved for it, by the order of the runs and not of
  the months. Corrections that it carries for other months don't count.
- A client's month counts as changed if its amount, its hours logged or its hours carried differ
  from that. A client who's no longer in the agreements is never corrected. They're reported only by
  a `--replace`, which deletes their pages and says that their bill is now 0.00.
- `--adjust` corrects each changed month that's saved and earlier. The lines come after the
  fees and overage, oldest first. A difference of 0.00 has no line, but is a correction in every
  other way: it's saved, it gets its revised statement, and its month can't be replaced.
- A corrected month gets a revised statement only if the agreement now covers some of it.
- An invoice's number is its month and the client's id. A client who owes nothing and has no
  correction line gets no invoice. One with such a line always does, even for 0.00.
- An invoice below zero is a credit note, with the same number and file name, and no due date or
  payment note. Its rows of the import file still have a due date, like any others.
- A client whose agreement doesn't cover the month gets no statement for it. If they have a
  correction line, they get an invoice of just those, and a row of the summary with 0:00 for each
  time. A month that no agreement covers is refused unless it corrects something. So it can't be
  replaced just to withdraw what it billed, which stays until a later `--adjust` reverses it.
- `--replace` discards the corrections that the month carried. It reports a client whose invoice's
  total, corrections included, or whose hours for that month have changed.
- A month that another saved month has corrected can't be billed again, even if its own folder has
  been moved away.
- No month can be billed or replaced, with or without `--adjust`, while a later saved month has no
  readable billed.json. That's reported before anything that's wrong with the month's own folder,
  except that it needs `--replace`.
- `--adjust` is refused if any other saved month, earlier or later, has no readable billed.json.
- `--adjust` is refused if it would correct a month, even by 0.00, for an id that isn't recorded for
  it, while one that is has gone from the agreements. An id is recorded for a month if it's in that
  month's billed.json, even just to carry corrections, or in a saved correction to the month that
  the run isn't replacing.
- The import file is a CSV file with commonly used column names and ISO dates, and isn't made for
  any one accounting package.
- A month that already has a folder is refused without `--replace`. Even with it, a folder that
  holds anything that its billed.json doesn't account for, such as a printed invoice, is refused.
  So a folder whose billed.json is missing or damaged has to be moved away by hand.
