# retainer

This command bills an agency's clients for a month. Each client pays a retainer, which is a monthly
fee that includes some hours. Work beyond those hours is charged as overage, and unused hours may
carry over to later months.

You keep two files: the clients' agreements and a log of the work. The command calculates forward
from each agreement's start, and writes invoices that explain every charge, statements of hours, and
an import file for the books.

## Billing a month
The examples on this page follow on from each other. Start at the top of a fresh checkout, build the
command, and make a copy of the example's two files to work on.

```sh
stet release -o out/retainer
cp -R example demo
cd demo
```

The example's agreements begin in October 2026, so bill that month first.

```sh
../out/retainer 2026-10 --agreements agreements.txt --log work.csv --out invoices
```

The command saves the month's files in a new folder, and prints a summary.

```text
Client  Logged  Covered  Charged  Carried       USD
birch     6:00     6:00     0:00     2:00  1,200.00
Total                                      1,200.00

Check before you send:
- Left for later months: 15 entries, up to 2027-01-28.

Saved in invoices/2026-10
```

The hours that were logged are either covered by the retainer or charged as overage, and the carried
hours are left for later months. Read any lines under "Check before you send". Here they only say
that the log already has later work. Then send each client their invoice and statement, and import
import.csv into the books.

| File in invoices/2026-10 | What it is |
|-|-|
| 2026-10-birch-invoice.html | The invoice, to print or save as a PDF from a browser |
| 2026-10-birch-statement.html | The hours used, lost and remaining, and what covered each piece of work |
| import.csv | A row for each invoice line, for the books |
| billed.json | What was billed and corrected, for later runs to check against |

Bill each later month in the same way. Always use the same `--out` folder, and keep the whole
history in the log. This bills the next three months, and prints a summary for each.

```sh
for month in 2026-11 2026-12 2027-01; do
  ../out/retainer $month --agreements agreements.txt --log work.csv --out invoices
done
```

The last summary is January's, which has nothing to check.

```text
Client  Logged  Covered  Charged  Carried       USD
acme     39:15    32:10     7:05     0:00  4,718.21
birch     1:30     1:30     0:00     9:00    812.90
cove      3:15     2:35     0:40     0:00    510.00
Total                                      6,041.11

Saved in invoices/2027-01
```

## The agreements
[example/agreements.txt](example/agreements.txt) is a whole file. Each section has a heading and
lines of `key: value`, and a line that starts with # is a comment. Keys in bold are required.

| Heading | Key | Value |
|-|-|-|
| `[agency]` | **name**, address | Repeat `address` for each of its lines |
| | **currency** | A label, such as `USD` |
| | payment days, payment note | Days until an invoice is due (30 unless you say), and lines to end it with |
| | fee account, overage account | Account codes for import.csv |
| | correction account | The code for corrections (the overage account unless you say) |
| | discount account | The code for discounts (the fee account unless you say) |
| `[client ID]` | **name**, address | As for the agency |
| | **start**, end | The first and last days to bill, such as `2026-11-16` |
| | pause | `2026-12-21 to 2027-01-10`, or `from 2026-12-21`. It may be repeated |
| | **fee**, **hours** | The monthly fee, and the hours that it includes |
| | **overage** | The rate for each hour beyond those |
| | overage for KIND | Another rate for one kind of work, or `none` to remove it |
| | carryover months | How many more months unused hours last (0 unless you say) |
| | carryover limit | The most hours that pass a month's end, or `none`. It needs `carryover months` |
| | discount | From `0%` to `100%`, with at most two decimals, such as `12.5%`. `0%` ends it |
| `[change ID DATE]` | Any from `fee` down | New values from that date on. The others stay as they were. One that sets `discount` has to be dated the first of a month |

## The work log
The log is a UTF-8 CSV file, such as [example/work.csv](example/work.csv), with the columns `date`,
`client` (the ID) and `hours` (`1:30` or `1.5`). It may have `description` and `kind`, and needs
`kind` if a rate depends on it. Other columns are ignored. [NOTES.md](NOTES.md) has the finer rules.

## Correcting a billed month
Late work belongs to the month in which it was done. If it changes a month that you've billed, or if
an edit to the agreements does, the summary says so. You can correct that on your next invoices with
`--adjust`. Or you can bill that month again with `--replace`, which lists the clients whose bills
have changed, and send them the new invoices.

Say that Acme's seven hours on 20 November turn up now. Add them to the log, under the day that they
were worked, and bill February with `--adjust`.

```sh
echo '2026-11-20,acme,7,,Late entry' >> work.csv
../out/retainer 2027-02 --agreements agreements.txt --log work.csv --out invoices --adjust
```

The late work used hours that November had carried over, so it changes December and January too. The
amounts in the table include the corrections.

```text
Client  Logged  Covered  Charged  Carried       USD
acme      0:00     0:00     0:00    10:00  5,118.75
birch     0:00     0:00     0:00     9:00  1,200.00
Total                                      6,318.75

Check before you send:
- acme's 2026-11 was billed as 1,500.00 (6:00 logged, 4:00 carried), but is now 1,950.00 (13:00 logged, 0:00 carried). Corrected by 450.00.
- acme's 2026-12 was billed as 3,000.00 (17:00 logged, 7:00 carried), but is now 3,000.00 (17:00 logged, 3:00 carried). Corrected by 0.00.
- acme's 2027-01 was billed as 4,718.21 (39:15 logged, 0:00 carried), but is now 5,386.96 (39:15 logged, 0:00 carried). Corrected by 668.75.

Saved in invoices/2027-02
```

Acme's invoice has a line for November and one for January. Send it with the revised statements,
such as 2027-02-acme-revised-2026-11.html, and import import.csv as usual. An invoice below zero is
a credit note, and a client who has left is billed for just their corrections.

The summary also warns of the corrected months' identical rows, paused work and kinds without a
rate. If a correction comes from a mistake, mend the files and run the month again with
`--replace --adjust`. `--replace` discards the corrections that a month billed, and `--adjust` works
them out afresh.

`--adjust` charges or credits every difference in the earlier saved months, whether or not you meant
it. It relies on you to do these things:

- **Change a fee by a dated change,** such as `[change birch 2027-02-01]`. A `fee` that's edited in
  the `[client]` section applies from their start.
- **Keep every month's folder.** A correction is recorded only in the folder of the month that
  billed it, so if that folder is deleted or moved away, its corrections are billed again.
- **Keep each client's id,** since a new id counts as a client who was left out of every saved
  month.
- **Give a returning client a new id, beside their old one.** Keep the old section, with its `end`,
  and its rows in the log. Moving its `start` would refund their old months.

## Discounts
A client's `discount` comes off each month's fees and overage, as one last line of the invoice and a
row of import.csv. Every amount in the summary is after it. A correction has the discount of the
month that it corrects, and the invoice that bills it takes no more off.

A `discount` in a `[client]` section applies from their start, so `--adjust` would credit it for
every saved month. **If you've already given it by hand, start it with a change instead,** dated the
first month that you haven't billed:

    [change acme 2027-02-01]
    discount: 10%

Late work in the months before that is then corrected at the full price.

## Skipped months
A month counts as saved if `--out` holds a folder named for it. If you skip a month that comes to
more than 0.00, the summary of each later month names it, with its amount, until it's saved. If you
billed it by hand, quiet that line by running the month and sending nothing. Leave out `--adjust`
when you do, or the corrections would be recorded on invoices that you never send.

Months before the earliest saved one are taken as billed some other way. A run that finds no earlier
month saved asks you to check them, but later runs don't mention them, even if a row is misdated
into one.

## When a run fails
The command exits with 1 for mistakes in the input, which it lists by line.

It exits with 2 if it can't start, as when a saved month is billed again without `--replace`, or
when `--agreements`, `--log` or `--out` is given twice. It does so in these cases too, and names the
months or ids at fault:

- A month that another has corrected can't be billed again.
- No month can be billed or replaced while a later month's billed.json can't be read, and `--adjust`
  won't run while any other month's can't.
- `--adjust` won't add a client to a month while one of that month's ids has gone from the
  agreements. Restore the old id in both files.

It exits with 3 if it can't write. If it's the summary that can't be written, its lines to check go
to standard error. They also go there if a `--replace` fails to save after it has changed a bill.

## Known limits
- A misspelled kind in a change, such as `overage for desing`, leaves the old rate in force, with no
  warning.
- A `#` after a value in the agreements is part of the value, and doesn't start a comment.
- Renaming a month's folder is like moving it away: its corrections are billed again.
- If you bill a later month by mistake, such as 2028-02 for 2027-02, its folder keeps its
  corrections, and earlier months' runs don't mention them.
- A corrected month whose folder is moved away is called unbilled, though it can't be billed again.
- `--replace` doesn't report a bill whose total and hours are unchanged, even if its lines differ.
- A `--replace` that's killed, or loses power, between saving and printing can't list the bills that
  it changed.
- `--adjust` doesn't notice ids that have been swapped, or reused for another client.

## What's proved
The rules below are proved, so they hold for any run that gets as far as a bill, and not just for
those that a test tries. The proofs start from the agreements, the log and the saved months as they
were read. They don't say that good input is accepted. They cover the figures that are worked out,
and not how the pages, import.csv, billed.json or the summary show them.

- **Clients.** Each client whose agreement covers some of the month, or who has a correction, has
  just one bill, and nobody else has any. Its statement comes from their own agreement and the
  entries under their id, which no other client has. Putting that statement's invoice and their own
  corrections on the bill is only tested.
- **Work.** Each entry in a month of its agreement is on that month's statement once, in date order.
  Its covered and charged minutes add up to its length, and it has its day's rate for its kind.
- **Using hours.** Work uses a month's hours only when all older ones are gone, and is charged only
  when none are left. It never uses hours that have expired. When a statement says that work used a
  month's hours, they went down by just that much.
- **Carrying hours.** A month has its own hours and just what the month before left. Unused hours
  expire when their terms say, or when the agreement ends. No more than the limit is carried over,
  and only the excess is dropped, oldest first.
- **Fees.** Each day of a month is counted once, under that day's fee and hours. A day that's paused
  or outside the agreement adds nothing. The month's fee and hours are each rounded once, and the
  share for each part of a month is less than a cent and a minute from exact.
- **Invoices.** An invoice's fee lines add up to the month's fee. It has each charged minute once,
  on one line for each rate, priced to the nearest cent. After those comes a line for each
  correction that isn't 0.00, and then any discount. All of its lines add up to its total.
- **Discounts.** The percentage that applies on a month's first day comes off that month's fee and
  overage, to the nearest cent, with half a cent going to the client. It's at most one line, which
  is negative, and it's never more than those charges. At 0% there's no line, and nothing comes off.
- **The books.** An invoice goes in the books unless it comes to 0.00 and has no correction line.
  Each of its lines makes one row, with its client, invoice number and amount. The rows add up to
  all of the bills, credits included. A row's account and dates are only tested.
- **Corrections.** A client's difference for a saved month is what today's two files say, less all
  that they've been billed for it, earlier corrections included. It's counted once, and a month that
  isn't saved has none. That `--adjust` bills just the earlier months' differences is only tested,
  and so are a correction's hours and which statements are revised.
- **Refusals.** No month is saved if either file was refused, or if another month's billed.json says
  that it has been corrected. Nothing is corrected without `--adjust`, or while another saved
  month's billed.json can't be read. No month is saved while a later one's can't be read.
- **Changed ids.** While an id that's recorded for a month is missing from the agreements, that
  month is corrected only for ids that are recorded for it. The refusal's exit code and the ids that
  it names are only tested, and so is accepting other runs that add or remove clients.
- **Saving.** The files to be saved include a statement for each client whose agreement covers the
  month, and each invoice that goes in the books. Writing them, and protecting files of yours from
  `--replace`, are only tested.
- **Skipped months.** The months that count as skipped are just the unsaved ones between the
  earliest saved month and the one being billed, oldest first. Their amounts are only tested.

## What's only tested
- **Whole runs,** for up to four clients with or without discounts, are compared with a
  minute-by-minute model, from the inputs' text to the figures on the pages, in import.csv and
  billed.json, and in the summary. So are the lines about unbilled months, with any of the earlier
  months saved. A discount has to leave every statement, and other clients' invoices, as they were.
- **Corrections over many runs** are compared with a model, as months are billed and replaced in any
  order and the files change between them. After each `--adjust`, the import files together have to
  charge each earlier saved month what today's files say. No run may change another month's folder.
  Clients are renamed too, and no month may be charged under two of their ids.
- **Reading the two files** is tested. That covers finding their mistakes and the log's separator,
  refusing work that's outside its agreement, and filing each row under its client. A row that stray
  quotes have hidden is found by how it looks, so one with several mistakes could still be missed.
- **Finding the saved months** is tested, and so is reading back what each one billed and corrected.
- **The wording and the warnings** are tested, including the one for a month that has changed since
  it was billed. So are the due date and the order of work within a day. A corrected month's
  warnings about rows are compared with those of billing it by itself, and how long a statement says
  its hours last is compared with the model.
- **The order** of the summary's lines and of the refusals is tested, and so is refusing an option
  that names a file or folder if it's given twice.
- **Saving** is tested: a month's folder gets all its files, and is whole or unchanged after a
  crash, a power cut or two runs at once. `--replace` refuses a folder that holds a file of yours.
  It doesn't notice edits to a file that a run wrote, and replaces that too.
- **Failing writes** are tested. A `--replace` that changes a bill says so, even if standard output
  or any one change to the disk fails.
- A script bills 200 clients from a log of 480,000 rows, which takes about a second, and then
  corrects their months for a new rate and for a backdated discount. Another runs the examples on
  this page.

## What's checked as it runs
Arithmetic that would overflow, or a value outside its range, stops the run and never gives a wrong
amount. It isn't proved that a run can't stop that way.

## Finding your way around the code
Start at `run` in src/main.stet, which lists a run's steps in order. Each module in src/ begins by
saying what it's for, and has its claims beside its code. A module's own tests are in the .tests
file of the same name. The tests of whole runs are in src/runs/, with a file for each subject, and
the scripts in test/ try the built command.

`stet prove` proves the claims, and `stet test --scripts` runs all of the tests.
