#!/bin/sh
# Runs the built program, $PROGRAM, on the example's files. It starts in an empty folder.
set -eu
example=$(dirname "$0")/../example

"$PROGRAM" 2027-01 --agreements "$example/agreements.txt" --log "$example/work.csv" \
  --out out > summary
grep -q '^Total  *6,041.11$' summary
grep -q '^Acme Corp,2027-01-acme,' out/2027-01/import.csv

# With standard output on a full disk, a changed bill is still reported.
{ cat "$example/work.csv"; echo 2027-01-20,cove,1,,Late; } > late.csv
code=0
"$PROGRAM" 2027-01 --agreements "$example/agreements.txt" --log late.csv --out out --replace \
  > /dev/full 2> errors || code=$?
test "$code" -eq 3
grep -q "^- cove's 2027-01 was billed as 510.00 .* but is now 675.00 " errors
