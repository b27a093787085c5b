# retainer

Bills an agency's clients for a month. It reads their retainer agreements and the work log,
calculates forward from each agreement's start, and writes invoices that explain every charge,
statements of hours, and an import file for the books.

    stet release -o out/retainer
    out/retainer 2027-01 --agreements example/agreements.txt --log example/work.csv --out /tmp/invoices

That prints:

    Client  Logged  Covered  Charged  Carried       USD
    acme     39:15    32:10     7:05     0:00  4,718.21
    birch     1:30     1:30     0:00     9:00    812.90
    cove      3:15     2:35     0:40     0:00    510.00
    Total                                      6,041.11

    Saved in /tmp/invoices/2027-01

| File | What it is |
|-|-|
| 2027-01-acme-invoice.html | An invoice, to print or save as a PDF from a browser |
| 2027-01-acme-statement.html | The hours used, lost and remaining, and what covered each piece of work |
| import.csv | A row for each invoice line, for the books |
| billed.json | What was billed, for later runs to check against |

Use the same `--out` folder every month, and keep the whole history in the log. If late work or an
edit changes a month that's in that folder, the summary says so. Bill that month again with
`--replace`, and send the corrected invoice, since no later invoice makes up the difference.

It exits with 1 for mistakes in the input, which it lists by line, with 2 if it can't start, and
with 3 if it can't write.

## The agreements
[example/agreements.txt](example/agreements.txt) is a whole file. Each section has a heading and
lines of `key: value`, and a line that starts with # is a comment. Keys in bold are required.

| Heading | Key | Value |
|-|-|-|
| `[agency]` | **name**, address | Repeat `address` for each of its lines |
| | **currency** | A label, such as `USD` |
| | payment days, payment note | Days until an invoice is due (30 unless you say), and lines to end it with |
| | fee account, overage account | Account codes for import.csv |
| `[client ID]` | **name**, address | As for the agency |
| | **start**, end | The first and last days to bill, such as `2026-11-16` |
| | pause | `2026-12-21 to 2027-01-10`, or `from 2026-12-21`. It may be repeated |
| | **fee**, **hours** | The monthly fee, and the hours that it includes |
| | **overage** | The rate for each hour beyond those |
| | overage for KIND | Another rate for one kind of work, or `none` to remove it |
| | carryover months | How many more months unused hours last (0 unless you say) |
| | carryover limit | The most hours that pass a month's end, or `none`. It needs `carryover months` |
| `[change ID DATE]` | Any from `fee` down | New values from that date on. The others stay as they were |

## The work log
A UTF-8 CSV file, such as [example/work.csv](example/work.csv), with the columns `date`, `client`
(the ID) and `hours` (`1:30` or `1.5`). It may have `description` and `kind`, and needs `kind` if a
rate depends on it. Other columns are ignored. [NOTES.md](NOTES.md) has the finer rules.

## What's proved
- Each entry is on its own month's statement once, and its covered and charged minutes add up to
  its length. Only the time beyond the month's available hours is charged.
- The oldest hours are used first, and expired hours never are. A month's hours are its own and
  what the month before left, which is never over the carryover limit.
- Each day of a month is in exactly one period, with that day's fee and hours. A period's share of
  them is less than a cent and a minute from exact, and is nothing if it's paused or outside the
  agreement.
- An invoice has each charged minute once, priced at its rate to the nearest cent. Its lines add up
  to its total.
- No month is saved if either input was refused.

## What's only tested
Reading the two files, matching a kind of work to its rate, choosing which terms set a month's
carryover, and the order in which work uses hours. Joining the proved steps, which is compared with
a minute-by-minute model from the inputs' text to the amounts in import.csv. The wording, the pages
and the warnings. That a month's folder is whole or unchanged after a crash, a power cut or two runs
at once. A script bills 200 clients from a log of 480,000 rows, which takes about a second.
