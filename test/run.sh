#!/bin/sh
# Runs the built program, $PROGRAM, on the example's files. It starts in an empty folder.
set -eu
example=$(dirname "$0")/../example

"$PROGRAM" 2027-01 --agreements "$example/agreements.txt" --log "$example/work.csv" \
  --out out > summary
grep -q '^Total  *6,041.11$' summary
grep -q '^Acme Corp,2027-01-acme,' out/2027-01/import.csv
