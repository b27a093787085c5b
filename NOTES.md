# Notes

## Open questions
SPEC.md doesn't settle these. Each has the answer that the program uses today.

- **Is the fee billed in advance?** No. A month's invoice has that month's fee and overage, and is
  dated on its last day.
- **After a midmonth change, may earlier work use the later days' hours?** Yes. Each day adds its
  share to one allowance for the month. Otherwise a client could pay overage in a month whose own
  hours went unused.
- **Does a pause stop hours from expiring?** No. It stops only the fee and the new hours. Work on a
  paused day uses the hours that are left, and is charged beyond them.
- **What about work before an agreement starts, or after it ends?** No terms price it, so the log is
  refused.
- **Is there tax?** No. Invoices and the import file have none.

## Rules that must always hold
1. Every logged minute is either covered or charged, exactly once.
2. Nobody pays overage while they have hours left, and the oldest unexpired hours are used first.
3. Expired hours are never used, no more than the limit is carried over, and no hour goes missing
   from a statement.
4. Each day is billed under just one set of terms, and nobody pays a fee for a day that's paused or
   outside their agreement.
5. Invoice lines add up to the total in whole cents, and the books get the same amounts.
6. A mistake in the input never turns into an invoice, and a month's files are written whole or not
   at all.
