#!/bin/sh
# Bills 200 clients who have ten years of history each, from a log of 480,000 rows.
set -eu

awk 'BEGIN {
  print "[agency]\nname: Large\ncurrency: USD"
  for (c = 1; c <= 200; c++) {
    print "[client c" c "]\nname: Client " c "\nstart: 2017-01-01"
    print "fee: 1000\nhours: 25\noverage: 120\ncarryover months: 3\ncarryover limit: 20"
    for (y = 2018; y <= 2026; y++) print "[change c" c " " y "-06-15]\nfee: " y
  }
}' > agreements.txt

# The newest rows come first. Odd months use 20 hours and leave 5, and even months use 40.
awk 'BEGIN {
  print "date,client,hours,description"
  for (y = 2026; y >= 2017; y--) for (m = 12; m >= 1; m--) for (d = 20; d >= 1; d--)
    for (c = 1; c <= 200; c++) printf "%d-%02d-%02d,c%d,%d,Some work\n", y, m, d, c, 2 - m % 2
}' > work.csv

"$PROGRAM" 2026-11 --agreements agreements.txt --log work.csv --out out > november
"$PROGRAM" 2026-12 --agreements agreements.txt --log work.csv --out out > december

# Each client pays 2,026 and 10 hours at 120, and November still comes out as it was billed.
grep -q '^c200  *40:00  *30:00  *10:00  *0:00  *3,226.00$' december
grep -q '^Total  *645,200.00$' december
test "$(grep -c 'Check before' december)" = 0
test "$(ls out/2026-12 | wc -l)" -eq 402
test "$(wc -l < out/2026-12/import.csv)" -eq 401

# With only the first month saved before it, October names the 116 between them.
"$PROGRAM" 2017-01 --agreements agreements.txt --log work.csv --out out > first
"$PROGRAM" 2026-10 --agreements agreements.txt --log work.csv --out out > october
test "$(grep -c "hasn't been billed" october)" -eq 116
grep -q "^- 2026-08 hasn't been billed. It comes to 645,200.00.$" october

# An overage rate that's 1.00 dearer adds 10.00 to each client's October and December, once.
sed 's/^overage: 120$/overage: 121/' agreements.txt > dearer.txt
"$PROGRAM" 2027-01 --agreements dearer.txt --log work.csv --out out --adjust > january
"$PROGRAM" 2027-02 --agreements dearer.txt --log work.csv --out out --adjust > february
grep -q '^Total  *409,200.00$' january
test "$(grep -c 'Corrected by 10.00.$' january)" -eq 400
test "$(ls out/2027-01 | wc -l)" -eq 802
grep -q '^Total  *405,200.00$' february
test "$(grep -c 'was billed as' february)" = 0

# From December, every client has 10% off. That's credited for three saved months, which came to
# 3,236.00, 2,026.00 and 2,026.00, and March's own 2,026.00 is discounted too.
awk 'BEGIN { for (c = 1; c <= 200; c++) print "[change c" c " 2026-12-01]\ndiscount: 10%" }' \
  | cat dearer.txt - > discounted.txt
"$PROGRAM" 2027-03 --agreements discounted.txt --log work.csv --out out --adjust > march
grep -q '^c200 .* 1,094.60$' march
grep -q '^Total  *218,920.00$' march
test "$(grep -c '"Discount, 10%.*,-202.60,' out/2027-03/import.csv)" -eq 200

# With every id changed, nobody is billed again.
sed -E 's/^\[(client|change) c/[\1 d/' discounted.txt > renamed.txt
sed -E 's/,c([0-9])/,d\1/' work.csv > renamed.csv
code=0
"$PROGRAM" 2027-04 --agreements renamed.txt --log renamed.csv --out out --adjust 2> errors \
  || code=$?
test "$code" -eq 2
grep -q ' d200 for months that were billed to c1 and .* c200, ' errors
test ! -e out/2027-04

# The 4,000 rows of December 2026 are pasted again, and each is warned of.
grep '^2026-12' work.csv | cat work.csv - > pasted.csv
"$PROGRAM" 2027-04 --agreements discounted.txt --log pasted.csv --out out --adjust > april
test "$(grep -c 'Both were counted.$' april)" -eq 4000
