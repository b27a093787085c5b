# Notes

## Rules that must always hold
1. Every logged minute is either covered or charged, exactly once.
2. Nobody pays overage while they have hours left, and the oldest unexpired hours are used first.
3. Expired hours are never used, no more than the limit is carried over, and no hour goes missing
   from a statement.
4. Each day is billed under just one set of terms, and nobody pays a fee for a day that's paused or
   outside their agreement.
5. Invoice lines, the discount included, add up to the total in whole cents, and the books get the
   same amounts, credits included.
6. A mistake in the input never turns into an invoice, even if it's in another month's rows, and a
   month's files are written whole or not at all.
7. Once billing into a folder has begun, no month with money owed can be skipped without each later
   month's run naming it, with the right amount.
8. Whenever `--replace` changes a client's total, corrections included, or their hours for that
   month, the user is told, so long as standard output or standard error can be written. README.md
   gives the limit, for a run that's killed.
9. After a run with `--adjust`, what each client in the agreements has been invoiced for each
   earlier saved month, corrections included, is what today's two files say, to the cent. No
   difference is billed twice or lost, in whatever order months are billed and replaced.
10. No run changes another month's folder.
11. When a client's id has gone from the agreements, `--adjust` never bills their months again under
    a new one.
12. A run that bills or corrects a client's month, even by 0.00, warns of each of that client's rows
    in it that's identical to another, is on a paused day, or is charged for a kind that's missing
    from their rates. It gives those warnings for no other rows, and they stop nothing.
13. A discount comes off its own month's fee and overage, and nothing else. So a correction has the
    discount of the month that it corrects, and the invoice that bills it takes no more off.

## Other rules
These are the ones that neither SPEC.md nor README.md gives.

### The agreements
- A change has to come after the start, and a client may have only one on a date. One that names
  `discount` has to be dated the first of a month even if it repeats the old value.
- Pauses may overlap, but one that's over before the start is refused.
- A percentage has only digits and a point before its sign, with no space.
- A fee or a rate is at most a billion, and a length of time at most a million hours. An agreement's
  age has no limit.
- Kinds, ids, keys and the log's column names may be in any letter case. Accents count in a kind,
  but how they're encoded doesn't.
- A line of either file ends with LF or CR LF. Any other line break, such as a lone CR or a word
  processor's soft return, is refused inside a line of the agreements or the log's header. In the
  log's rows, a lone CR needs quotes around its cell.

### The work log
- The separator is a comma, a semicolon, a tab or a bar: whichever gives the first row the most of
  the columns that it needs. Later rows choose it only when the first row has every needed column
  under more than one, as `date,client,hours,x;date;client;hours` does.
- Decimal hours are cut at nine places, and then rounded to the nearest minute. So 0.33 is 20
  minutes, and 1.04166666666667 is 62. Negative hours are refused.
- A log with work before its agreement starts, or after it ends, is refused. To bill work after the
  end, move the end and pause the added days.
- A cell may have several lines, unless it looks as if two stray quotes hid a row in it. Split at
  its line breaks and separators, it may not hold both a date and a client's id. If it's in the
  header, or has enough separators to end one row and begin another, it may hold no date, id or
  number of hours at all, and each separator needs a space after it.

### Fees and hours
- Months are calendar months, and a part of one is prorated by calendar days.
- A half rounds up, in a fee, in a month's hours and in overage. If rounding the month's fee just
  once moves a cent between two fee lines, the line says so.
- Each day adds its share to one allowance for the month, so work before a midmonth change may use
  the later days' hours.
- Work uses hours in date order, and in the log's order within a day. A kind of work with no rate of
  its own is charged at the standard rate.
- A pause stops only the fee and the new hours, and hours still expire during it. Work on a paused
  day uses the hours that are left, and is charged beyond them.
- The terms on a month's last day set how long its hours last, and the limit at that month's end. A
  later change doesn't alter when they expire.
- At a month's end, hours expire before any are dropped to meet the limit. Those that expire with
  the agreement aren't refunded.

### Invoices, statements and the import file
- The fee isn't billed in advance. A month's invoice has that month's fee and overage, and is dated
  on its last day. There's no tax on it, or in the import file.
- An invoice's number is its month and the client's id. A client who owes nothing and has no
  correction line gets no invoice. One with such a line always does, even for 0.00.
- Correction lines come oldest first. A discount's line gives the sum that it's taken from, and one
  of 0.00 has no line.
- A credit note has an invoice's number and file name, and no due date or payment note. Its rows of
  the import file still have a due date, like any others.
- A month has a statement, or a revised one, only if the agreement now covers some of it. A client
  who is billed for just their corrections has 0:00 for each time in the summary.
- If the agreement ends in a later month, but before the usual last day of a month's hours, that
  month's statement says that they last until it ends, and gives the date.
- The import file is a CSV file with commonly used column names and ISO dates, and isn't made for
  any one accounting package.

### Saved months and corrections
- A month's folder counts as saved even if it's empty, or its billed.json is damaged, and so does a
  name that can't be looked up, such as a link out of `--out`. A plain file of that name doesn't.
  The summary says of each of these that it couldn't be checked.
- A client's saved month was billed as its own charges, after its discount, plus every correction to
  it that other months have saved. Its hours are the ones last saved for it, by the order of the
  runs and not of the months. The corrections that it billed for other months don't count.
- A client's month has changed if its amount, its hours logged or its hours carried differ from
  that. Each run warns of it until it's billed again or corrected.
- A difference of 0.00 has no line, but is a correction in every other way: it's saved, it gets its
  revised statement, and its month can't be billed again.
- A client who's no longer in the agreements is never corrected. They're reported only by a
  `--replace`, which deletes their pages and says that their bill is now 0.00.

### The summary
- Its lines to check come in this order: unbilled months, the bills that `--replace` has changed,
  changed months, warnings about rows, entries after the month, and months that couldn't be checked.
  None of them stops the billing. A run that's refused has no summary, and so none of them.
- Of the warnings about rows, identical rows come first, in the log's order. Then, client by client,
  come paused work by date, and each kind once for each way that it's written.
- A skipped month's amount is the Total that billing it without `--adjust` would print, from today's
  two files. If its charges are too large to add up, the line says that in place of an amount.

### Refusals
Mistakes in the two files are reported first. Next, a month is refused if its own charges are too
large to add up, or if its invoices would be due after the year 9999. After that, a run gives the
first of these that applies.

1. No agreement covers the month. If there's an `--adjust` and `--out` exists, this comes last, and
   applies only if nothing is corrected. So such a month can't be replaced just to withdraw what it
   billed, which stays until a later `--adjust` reverses it.
2. The month already has a folder, and there's no `--replace`.
3. A later saved month has no readable billed.json.
4. Another saved month has corrected this one, even if this one's folder has been moved away.
5. The month's folder holds something that its billed.json doesn't account for, such as a printed
   invoice. So a folder whose billed.json is missing or damaged has to be moved away by hand.
6. With `--adjust`, an earlier saved month has no readable billed.json.
7. `--adjust` would correct a month, even by 0.00, for an id that isn't recorded for it, while one
   that is has gone from the agreements. An id is recorded for a month if it's in that month's
   billed.json, even just for its corrections to other months, or in a saved correction to the month
   that the run isn't replacing.
