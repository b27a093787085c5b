# retainer

Bills an agency's clients for a month. It reads their retainer agreements and the work log,
calculates forward from each agreement's start, and writes invoices that explain every charge,
statements of hours, and an import file for the books.

    stet release -o out/retainer
    out/retainer 2027-01 --agreements example/agreements.txt --log example/work.csv --out /tmp/invoices

That prints:

    Client  Logged  Covered  Charged  Carried       USD
    acme     39:15    32:10     7:05     0:00  4,718.21
    birch     1:30     1:30     0:00     9:00    812.90
    cove      3:15     2:35     0:40     0:00    510.00
    Total                                      6,041.11

    Check before you send:
    - No earlier month is saved here, though the agreements begin in 2026-10. Check that those months were billed, and that the log has their work.

    Saved in /tmp/invoices/2027-01

| File | What it is |
|-|-|
| 2027-01-acme-invoice.html | An invoice, to print or save as a PDF from a browser |
| 2027-01-acme-statement.html | The hours used, lost and remaining, and what covered each piece of work |
| 2027-01-acme-revised-2026-11.html | With `--adjust`, a corrected month's statement as it now stands |
| import.csv | A row for each invoice line, for the books |
| billed.json | What was billed and corrected, for later runs to check against |

`--agreements`, `--log` and `--out` may each be given only once, or it exits with 2.

Use the same `--out` folder every month, and keep the whole history in the log. If late work or an
edit changes a month that's in that folder, the summary says so. Correct it on your next invoices
with `--adjust`, as below. Or bill that month again with `--replace`, which lists the clients whose
bills have changed, and send them the new invoices.

A month counts as saved if `--out` holds a folder named for it. If you skip a month that comes to
more than 0.00, the summary of each later month names it, with its amount, until it's saved. If you
billed it by hand, quiet that line by running the month without `--adjust`, and sending nothing.

Months before the earliest saved one are taken as billed some other way. A run that finds no earlier
month saved asks you to check them, but later runs don't mention them, even if a row is misdated
into one.

It exits with 1 for mistakes in the input, which it lists by line, with 2 if it can't start, and
with 3 if it can't write. If it's the summary that can't be written, its lines to check go to
standard error. So they do if a `--replace` fails to save after it has changed a bill. A `--replace`
that's killed, or loses power, between saving and printing can't list the bills that it changed.

## Correcting a billed month
Say that the example is billed through January, and Acme's seven hours on 20 November turn up.

1. Add the work to the log, under the day that it was done.
2. Bill the next month with `--adjust`.

       out/retainer 2027-02 --agreements example/agreements.txt --log example/work.csv --out /tmp/invoices --adjust

3. Read the summary, whose amounts include the corrections:

       - acme's 2026-11 was billed as 1,500.00 (6:00 logged, 4:00 carried), but is now 1,950.00 (13:00 logged, 0:00 carried). Corrected by 450.00.
       - acme's 2026-12 was billed as 3,000.00 (17:00 logged, 7:00 carried), but is now 3,000.00 (17:00 logged, 3:00 carried). Corrected by 0.00.
       - acme's 2027-01 was billed as 4,718.21 (39:15 logged, 0:00 carried), but is now 5,386.96 (39:15 logged, 0:00 carried). Corrected by 668.75.

   After those come the corrected months' identical rows, paused work and kinds without a rate. If a
   correction comes from a mistake, mend the files and run the month again with `--replace --adjust`.
4. Send the invoices with the revised statements, and import import.csv as usual. Acme's invoice has
   a line for November and one for January. An invoice below zero is a credit note, and a client who
   has left is billed for just their corrections.

`--adjust` charges or credits every difference in the earlier saved months, whether or not you meant
it. So:

- **Leave it out when you run a month only to quiet its line.** The corrections would be recorded on
  invoices that you never send.
- **Change a fee by a dated change,** such as `[change birch 2027-02-01]`. A `fee` that's edited in
  the `[client]` section applies from their start.
- **Give a returning client a new id, beside their old one.** Keep the old section, with its `end`,
  and its rows in the log. Moving its `start` would refund their old months.

**Keep every month's folder.** A correction is recorded only in the folder of the month that billed
it, so if that folder is deleted or moved away, its corrections are billed again.

**Keep each client's id too,** since a new id counts as a client who was left out of every saved
month. `--adjust` won't add a client to a month while one of that month's ids has gone from the
agreements. It exits with 2 and names both, so that you can restore the old one. It doesn't notice
ids that have been swapped, or reused for another client.

Only earlier months that are saved are corrected. `--replace` discards the corrections that a month
carried, and works them out afresh if you also give `--adjust`. A month that another has corrected
can't be billed again. `--adjust` won't run while another month's billed.json can't be read, and no
month can be billed or replaced while a later month's can't. All three exit with 2, and name that
other month.

## Discounts
A client's `discount` comes off each month's fees and overage, as one last line of the invoice and a
row of import.csv. Every amount in the summary is after it. A correction has the discount of the
month that it corrects, and the invoice that carries it takes no more off.

A `discount` in a `[client]` section applies from their start, so `--adjust` would credit it for
every saved month. **If you've already given it by hand, start it with a change instead,** dated the
first month that you haven't billed:

    [change acme 2027-02-01]
    discount: 10%

Late work in the months before that is then corrected at the full price.

## The agreements
[example/agreements.txt](example/agreements.txt) is a whole file. Each section has a heading and
lines of `key: value`, and a line that starts with # is a comment. Keys in bold are required.

| Heading | Key | Value |
|-|-|-|
| `[agency]` | **name**, address | Repeat `address` for each of its lines |
| | **currency** | A label, such as `USD` |
| | payment days, payment note | Days until an invoice is due (30 unless you say), and lines to end it with |
| | fee account, overage account | Account codes for import.csv |
| | correction account | The code for corrections (the overage account unless you say) |
| | discount account | The code for discounts (the fee account unless you say) |
| `[client ID]` | **name**, address | As for the agency |
| | **start**, end | The first and last days to bill, such as `2026-11-16` |
| | pause | `2026-12-21 to 2027-01-10`, or `from 2026-12-21`. It may be repeated |
| | **fee**, **hours** | The monthly fee, and the hours that it includes |
| | **overage** | The rate for each hour beyond those |
| | overage for KIND | Another rate for one kind of work, or `none` to remove it |
| | carryover months | How many more months unused hours last (0 unless you say) |
| | carryover limit | The most hours that pass a month's end, or `none`. It needs `carryover months` |
| | discount | From `0%` to `100%`, with at most two decimals, such as `12.5%`. `0%` ends it |
| `[change ID DATE]` | Any from `fee` down | New values from that date on. The others stay as they were. One that sets `discount` has to be dated the first of a month |

## The work log
A UTF-8 CSV file, such as [example/work.csv](example/work.csv), with the columns `date`, `client`
(the ID) and `hours` (`1:30` or `1.5`). It may have `description` and `kind`, and needs `kind` if a
rate depends on it. Other columns are ignored. [NOTES.md](NOTES.md) has the finer rules.

## What's proved
The proofs start from the agreements, the log and the saved months as they were read, and hold for
any run that gets as far as a bill. They don't say that good input is accepted. They cover the
figures that are worked out, and not how the pages, import.csv, billed.json or the summary show them.

- **Clients.** Each client whose agreement covers some of the month, or who has a correction, has
  just one bill, and nobody else has any. Its statement comes from their own agreement and the
  entries under their id, which no other client has. Putting that statement's invoice and their own
  corrections on the bill is only tested.
- **Work.** Each entry in a month of its agreement is on that month's statement once, in date order.
  Its covered and charged minutes add up to its length, and it has its day's rate for its kind.
- **Using hours.** Work uses a month's hours only when all older ones are gone, and is charged only
  when none are left. It never uses hours that have expired. When a statement says that work used a
  month's hours, they went down by just that much.
- **Carrying hours.** A month has its own hours and just what the month before left. Unused hours
  expire when their terms say, or when the agreement ends. No more than the limit is carried over,
  and only the excess is dropped, oldest first.
- **Fees.** Each day of a month is counted once, under that day's fee and hours. A day that's paused
  or outside the agreement adds nothing. The month's fee and hours are each rounded once, and the
  share for each part of a month is less than a cent and a minute from exact.
- **Invoices.** An invoice's fee lines add up to the month's fee. It has each charged minute once,
  on one line for each rate, priced to the nearest cent. After those comes a line for each
  correction that isn't 0.00, and then any discount. All of its lines add up to its total.
- **Discounts.** The percentage that applies on a month's first day comes off that month's fee and
  overage, to the nearest cent, with half a cent going to the client. It's at most one line, which
  is negative, and it's never more than those charges. At 0% there's no line, and nothing comes off.
- **The books.** An invoice goes in the books unless it comes to 0.00 and has no correction line.
  Each of its lines makes one row, with its client, invoice number and amount. The rows add up to
  all of the bills, credits included. A row's account and dates are only tested.
- **Corrections.** A client's difference for a saved month is what today's two files say, less all
  that they've been billed for it, earlier corrections included. It's counted once, and a month that
  isn't saved has none. That `--adjust` bills just the earlier months' differences is only tested,
  and so are a correction's hours and which statements are revised.
- **Refusals.** No month is saved if either file was refused, or if another month's billed.json says
  that it has been corrected. Nothing is corrected without `--adjust`, or while another saved
  month's billed.json can't be read. No month is saved while a later one's can't be read.
- **Changed ids.** While an id that's recorded for a month is missing from the agreements, that month
  is corrected only for ids that are recorded for it. The refusal's exit code and the ids that it
  names are only tested, and so is accepting other runs that add or remove clients.
- **Saving.** The files to be saved include a statement for each client whose agreement covers the
  month, and each invoice that goes in the books. Writing them, and protecting files of yours from
  `--replace`, are only tested.
- **Skipped months.** The months that count as skipped are just the unsaved ones between the
  earliest saved month and the one being billed, oldest first. Their amounts are only tested.

## What's only tested
- **Whole runs,** for up to four clients with or without discounts, are compared with a
  minute-by-minute model, from the inputs' text to the figures on the pages, in import.csv and
  billed.json, and in the summary. So are the lines about unbilled months, with any of the earlier
  months saved. A discount has to leave every statement, and other clients' invoices, as they were.
- **Corrections over many runs** are compared with a model, as months are billed and replaced in any
  order and the files change between them. After each `--adjust`, the import files together have to
  charge each earlier saved month what today's files say. No run may change another month's folder.
  Clients are renamed too, and no month may be charged under two of their ids.
- **Reading the two files:** finding their mistakes and the log's separator, refusing work that's
  outside its agreement, and filing each row under its client. A row that stray quotes have hidden
  is found by how it looks, so one with several mistakes of its own could still be missed.
- **Finding the saved months,** and reading back what each one billed and corrected.
- The order of work within a day, the due date, the wording, and the warnings, including the one for
  a month that has changed since it was billed. A corrected month's warnings about rows are compared
  with those of billing it by itself, and how long a statement says its hours last with the model.
- That an option which names a file or folder is refused if it's given twice.
- That a month's folder gets all its files, and is whole or unchanged after a crash, a power cut or
  two runs at once. That `--replace` refuses a folder that holds a file of yours. It doesn't notice
  edits to a file that a run wrote, and replaces that too.
- That a `--replace` which changes a bill says so, even if standard output or any one change to the
  disk fails.
- A script bills 200 clients from a log of 480,000 rows, which takes about a second, and then
  corrects their months for a new rate and for a backdated discount.

## What's checked as it runs
Arithmetic that would overflow, or a value outside its range, stops the run and never gives a wrong
amount. It isn't proved that a run can't stop that way.
