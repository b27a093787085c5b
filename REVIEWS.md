# Reviews

## 2027-01-07, of commit 80040f6
One bug was found, a set of missing warnings. No amount was miscalculated.

### What was tried
- 5,600 runs of the built program, in 400 random histories of three clients with discounts, pauses,
  changes and late work. Months were billed, replaced and adjusted in any order. After each run that
  saved, the import files matched a separately written model to the cent.
- The edges of `discount`, half cents, the largest rates and hours, and a 2,000-year-old agreement.
- Logs with other separators, a BOM, doubled columns and headers, short rows, stray quotes and
  descriptions that look like rows. Markup in names, a piped log, and import.csv given as the log.
- Month folders that were linked, copied, nested, moved or damaged. Four runs at once, a killed
  `--replace`, and a write that fails.
- 200 clients with 120 saved months, all corrected in one run (1.4 s), and a 300 MB log.

The pages were read as text, and not seen in a browser.

Unless it says otherwise, each case below starts from the files in example/, with 2026-10 through
2027-01 billed into one folder.

### Bug: `--adjust` charges for late work without any of the warnings about its rows
**Input.** Add any one of these rows to the log, and bill `2027-02 --adjust`.

| Row | What it is | Correction | The warning that's missing |
|-|-|-|-|
| `2027-01-19,acme,8,,Search filters` | A copy of line 14 | 1,308.75 | Line 18 of the log is the same as line 14 |
| `2027-01-29,acme,3,desing,Late artwork` | A misspelled kind | 480.00, where `design` gives 525.00 | acme has no rate for "desing" |
| `2027-01-05,birch,20,,Late` | Work on a paused day | 991.67 | birch was paused on 2027-01-05 |

**The right answer** is that correction, with the warning. NOTES.md says "The summary warns of
identical rows, work on a paused day, charged work of a kind that's missing from a client's rates".
This is the run that first charges for the row, and `2027-01 --replace` gives all three warnings for
the same rows.

**What it did.** It exits with 0 and puts the correction on the invoice and in import.csv. The only
line to check is the usual "was billed as ... Corrected by ...", which looks like any other late
work. So a row that's pasted twice is charged twice, and the next month's run says nothing either.

### For the owner to decide
Each of these follows README.md or NOTES.md, but could hurt someone. The costliest come first.

1. **Should `--adjust` stop when a saved client's id has gone and a new one has appeared?** With
   `acme` renamed `acme2` in both files, `2027-02 --adjust` bills 9,218.21 again. The summary lists
   the three corrections, but doesn't say that `acme` has gone.
2. **Should a month that's run only to quiet its "hasn't been billed" line carry corrections?**
   README.md says to run such a month and send nothing, and also that `--adjust` is safe to give
   every month. Bill 2027-03, add `2026-11-20,acme,7,,Late`, and quiet February with `--adjust`.
   Corrections of 1,118.75 are recorded on an invoice that's never sent, and April doesn't mention
   them.
3. **Should `--adjust` stop when a month between the saved ones has no folder?** Correct that late
   row with `2027-02 --adjust`, and rename the folder `2027-02 sent`. `2027-03 --adjust` bills the
   1,118.75 again. It says that February hasn't been billed, but not that it may hold corrections.
4. **Should new work before the earliest saved month be reported?** With `carryover months: 0`, bill
   only 2026-12, and then add that late row. `2027-01 --adjust` has nothing to check, and November's
   450.00 of overage is never billed.
5. **Should a discount come off correction lines?** (NOTES.md's first question.) With 10% from
   2027-02-01 and that late row, Acme's February has 5,118.75 of charges and a discount of 400.00.
   The ticket's "comes off the invoice's total" would give 511.88.
6. **Should a month with no folder be refused while a later record can't be read?** (NOTES.md's
   second question.) Correct the late row in February, empty February's billed.json, and move
   November away. `2026-11` then charges the 450.00 again, and warns only that February "couldn't
   be checked".
7. **Should a discount that reaches back into saved months need confirming?** With `discount: 10%`
   in `[client birch]`, `2027-02 --adjust` credits 398.71 for four months, which the owner may have
   discounted by hand already. The summary lists each credit.
8. **Should a corrected month that has been moved away still be called unbilled?** If November's
   billed.json is lost after February has corrected it, `--adjust` won't run until November is moved
   away. Later runs then say "2026-11 hasn't been billed. It comes to 3,150.00", though it was, and
   billing it to quiet the line is refused.
9. **Should `--replace` report an invoice that changes but keeps its total and hours?** Birch's fee
   of 1,200 was changed to 1,500 with 20% off. `2026-10 --replace` gave import.csv different rows
   and didn't say so. Nor did it report a change of currency from USD to EUR. It also overwrites an
   invoice that was edited by hand, without a word.
10. **Is the check for stray quotes strict enough?** After `2027-01-29,acme,1,,"Fixes`, the line
    `30 Jan, Acme Corp, 2h, , Banner 24"` is taken for part of the description, and its two hours
    aren't billed. It takes a row with several mistakes, as README.md says.

### What's called proved
In a scratch copy, all 147 claims were still proved with both of these slips in src/billing.stet:
`own_invoice` gave a blank invoice for a month with no work, and `Corrections.of` looked clients up
by name. The claims of `bill_month` share both helpers with its code. The committed helpers are
right, and README.md now says that those two steps are only tested.
