# Reviews

## 2027-01-07, of commit 80040f6
One bug was found, a set of missing warnings. No amount was miscalculated.

### What was tried
- 5,600 runs of the built program, in 400 random histories of three clients with discounts, pauses,
  changes and late work. Months were billed, replaced and adjusted in any order. After each run that
  saved, the import files matched a separately written model to the cent.
- The edges of `discount`, half cents, the largest rates and hours, and a 2,000-year-old agreement.
- Logs with other separators, a BOM, doubled columns and headers, short rows, stray quotes and
  descriptions that look like rows. Markup in names, a piped log, and import.csv given as the log.
- Month folders that were linked, copied, nested, moved or damaged. Four runs at once, a killed
  `--replace`, and a write that fails.
- 200 clients with 120 saved months, all corrected in one run (1.4 s), and a 300 MB log.

The pages were read as text, and not seen in a browser.

Unless it says otherwise, each case below starts from the files in example/, with 2026-10 through
2027-01 billed into one folder.

### Bug: `--adjust` charges for late work without any of the warnings about its rows
**Input.** Add any one of these rows to the log, and bill `2027-02 --adjust`.

| Row | What it is | Correction | The warning that's missing |
|-|-|-|-|
| `2027-01-19,acme,8,,Search filters` | A copy of line 14 | 1,308.75 | Line 18 of the log is the same as line 14 |
| `2027-01-29,acme,3,desing,Late artwork` | A misspelled kind | 480.00, where `design` gives 525.00 | acme has no rate for "desing" |
| `2027-01-05,birch,20,,Late` | Work on a paused day | 991.67 | birch was paused on 2027-01-05 |

**The right answer** is that correction, with the warning. NOTES.md says "The summary warns of
identical rows, work on a paused day, charged work of a kind that's missing from a client's rates".
This is the run that first charges for the row, and `2027-01 --replace` gives all three warnings for
the same rows.

**What it did.** It exits with 0 and puts the correction on the invoice and in import.csv. The only
line to check is the usual "was billed as ... Corrected by ...", which looks like any other late
work. So a row that's pasted twice is charged twice, and the next month's run says nothing either.

### For the owner to decide
Each of these follows README.md or NOTES.md, but could hurt someone. The costliest come first.

1. **Should `--adjust` stop when a saved client's id has gone and a new one has appeared?** With
   `acme` renamed `acme2` in both files, `2027-02 --adjust` bills 9,218.21 again. The summary lists
   the three corrections, but doesn't say that `acme` has gone.
2. **Should a month that's run only to quiet its "hasn't been billed" line carry corrections?**
   README.md says to run such a month and send nothing, and also that `--adjust` is safe to give
   every month. Bill 2027-03, add `2026-11-20,acme,7,,Late`, and quiet February with `--adjust`.
   Corrections of 1,118.75 are recorded on an invoice that's never sent, and April doesn't mention
   them.
3. **Should `--adjust` stop when a month between the saved ones has no folder?** Correct that late
   row with `2027-02 --adjust`, and rename the folder `2027-02 sent`. `2027-03 --adjust` bills the
   1,118.75 again. It says that February hasn't been billed, but not that it may hold corrections.
4. **Should new work before the earliest saved month be reported?** With `carryover months: 0`, bill
   only 2026-12, and then add that late row. `2027-01 --adjust` has nothing to check, and November's
   450.00 of overage is never billed.
5. **Should a discount come off correction lines?** (NOTES.md's first question.) With 10% from
   2027-02-01 and that late row, Acme's February has 5,118.75 of charges and a discount of 400.00.
   The ticket's "comes off the invoice's total" would give 511.88.
6. **Should a month with no folder be refused while a later record can't be read?** (NOTES.md's
   second question.) Correct the late row in February, empty February's billed.json, and move
   November away. `2026-11` then charges the 450.00 again, and warns only that February "couldn't
   be checked".
7. **Should a discount that reaches back into saved months need confirming?** With `discount: 10%`
   in `[client birch]`, `2027-02 --adjust` credits 398.71 for four months, which the owner may have
   discounted by hand already. The summary lists each credit.
8. **Should a corrected month that has been moved away still be called unbilled?** If November's
   billed.json is lost after February has corrected it, `--adjust` won't run until November is moved
   away. Later runs then say "2026-11 hasn't been billed. It comes to 3,150.00", though it was, and
   billing it to quiet the line is refused.
9. **Should `--replace` report an invoice that changes but keeps its total and hours?** Birch's fee
   of 1,200 was changed to 1,500 with 20% off. `2026-10 --replace` gave import.csv different rows
   and didn't say so. Nor did it report a change of currency from USD to EUR. It also overwrites an
   invoice that was edited by hand, without a word.
10. **Is the check for stray quotes strict enough?** After `2027-01-29,acme,1,,"Fixes`, the line
    `30 Jan, Acme Corp, 2h, , Banner 24"` is taken for part of the description, and its two hours
    aren't billed. It takes a row with several mistakes, as README.md says.

### What's called proved
In a scratch copy, all 147 claims were still proved with both of these slips in src/billing.stet:
`own_invoice` gave a blank invoice for a month with no work, and `Corrections.of` looked clients up
by name. The claims of `bill_month` share both helpers with its code. The committed helpers are
right, and README.md now says that those two steps are only tested.

## 2027-01-07, second review, of commit 2e1e23a
Three small bugs were found. Only the first changes an amount, by a minute's charge for each row.
The code hasn't changed since the review above, so its bug and its questions are still open.

### What was tried
- The pages, in 300 random histories that cross a leap day. Each of 3,691 invoices was worked out
  again from its own explanations, and compared with import.csv. The tables of 6,260 statements add
  up, and 1,089 revised ones match the same month billed afresh. Bug 3 was the only mismatch.
- Earlier builds. In the 150 of those histories with no discount, every file is byte for byte what
  the build before discounts writes. Folders saved by the build before `--adjust` can be replaced
  and corrected.
- Logs with semicolons, tabs, blank columns and descriptions of several lines, and hours as
  spreadsheets write them. Edits that a user might make to the agreements, and repeated options.
- `--out` with `..`, links, wildcards and names that aren't UTF-8. A closed standard output.
- 10,000 clients, 200,000 rows for one client's month, 9,800 changes, 1,000 kinds of work, 30 years
  of hours that never expire, a 10 MB cell and 480,000 bad rows. No run took more than 4 s.

The pages still haven't been seen in a browser, or printed, since none was available.

Each case below starts from the files in example/.

### Bug 1: long decimal hours can go to the wrong minute
**Input.** Add `2027-01-29,acme,1.04166666666667,,Call` to the log, and bill `2027-01`. That's how a
spreadsheet writes 1:02:30 as hours.

**The right answer** is 63 minutes, and 4,886.21 for Acme. NOTES.md says "Decimal hours go to the
nearest minute", and this is just over 62.5 minutes. The shorter `1.041667` does give 63.

**What it did.** It counts 62 minutes, and bills 4,883.54. Likewise, `0.0416666666666667` gives 2
minutes in place of 3, and `0.141666666666667` gives 8 in place of 9.

### Bug 2: a short, valid log is refused for lacking columns that it has
**Input.** Bill `2026-10` with this as the whole log.

    date,client,hours,kind,description
    2026-10-14,birch,6,,"Drafted the copy;
    chose the photos;
    sent the proof;
    fixed links;
    done"

**The right answer** is 6:00 logged and 1,200.00 for Birch, as it is with full stops in place of the
semicolons. NOTES.md says "A cell of the log may have several lines", unless it seems to hide a row,
and this one has no date, id, hours or comma.

**What it did.** It exits with 1 and bills nothing. It says `the first row needs a column named
"date"`, and the same of `client`, `hours` and `kind`, so nothing leads the user to the description.
A pasted list of eight items, each with a tab after its bullet, does the same in a log of up to six
rows. No log of 17 rows or more was refused this way, so it's a new user who would meet it.

### Bug 3: a statement tells a leaving client that their hours last beyond the agreement
**Input.** Add `carryover months: 3` to `[client cove]`, whose agreement ends on 2027-01-20. Delete
the row `2026-12-08,cove,4,,Winter menu`, and bill `2026-12`.

**The right answer** is a statement that gives 20 January as the only deadline. NOTES.md says "All
hours expire when the agreement ends, with no refund".

**What it did.** The table rightly says to use the 4:00 by 20 January 2027, but the sentence under it
says "This month's unused hours last for 3 more months". No amount is affected.

### For the owner to decide
None of these breaks a written rule, but each could hurt someone. Unless it says otherwise, 2026-10
through 2027-01 have been billed into one folder.

1. **Should a second `--log` be refused?** Only the last is read, and nothing says so. Move the
   `design` rows to a file of their own, and bill each month with `--log design.csv --log rest.csv`.
   January comes to 4,839.03 in place of 6,041.11, with nothing to check. A second `--out` also wins
   without a word.
2. **Should a change warn when it names a kind that the client has no rate for, and no work of?**
   Add `[change acme 2027-01-20]` with `overage for desing: 250`. Design stays at 175, and January is
   4,718.21 in place of 5,061.96, with no warning. `overage for desing: none` is accepted too, though
   there's no such rate to remove.
3. **How should a client who comes back be entered?** README.md doesn't say. If Cove's `end` is
   removed and their `start` moved to 2027-02-01, the run is refused until their two old rows are
   deleted. `2027-02 --adjust` then refunds all 1,130.00 that they were billed, and gives a credit
   note for 510.00 in place of an invoice for 620.00. The summary lists both credits.
4. **Should README.md warn against editing a fee in place,** as it does for a discount? Change
   Birch's `fee` to 1,500, meaning from February. `2027-02 --adjust` charges 996.78 more for the four
   saved months. The summary lists each correction.
5. **Should a run mention corrections that a later month carries?** Add `2026-11-20,acme,7,,Late`,
   and mistype the year, as `2028-02 --adjust`. That run does list the unbilled months before it. But
   if its folder is left there, `2027-02 --adjust` has nothing to check, and the 1,118.75 stays on an
   invoice that's never sent.
6. **Should a `#` later in a line of the agreements be warned of?** It's part of the value, so
   `name: Acme Corp # always pays late` becomes the client's name, and `fee account: 4000 # sales`
   becomes the account in import.csv. An address may need a real `#`.
