#!/bin/sh
# Runs README.md's `sh` blocks in order. What each prints has to end with the `text` block after it.
set -eu
top=$(dirname "$0")/..
cp -R "$top/example" .

# The program is already built, so it's linked where `stet release` would put it.
mkdir out
ln -s "$PROGRAM" out/retainer

awk '
  /^```sh$/ { block = "sh"; print "{"; next }
  /^```text$/ { block = "text"; print "cat > \"$shown\" << \"END\""; next }
  /^```$/ {
    if (block == "sh") print "} > \"$printed\""
    if (block == "text") print "END\ntail -n $(wc -l < \"$shown\") \"$printed\" | diff \"$shown\" -"
    block = ""
  }
  block != "" && $0 != "stet release -o out/retainer"
' "$top/README.md" > steps.sh

printed=$PWD/printed shown=$PWD/shown sh -eu steps.sh
test -e demo/invoices/2027-02/2027-02-acme-revised-2026-11.html
