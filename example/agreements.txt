[agency]
name: Northlight Studio
address: 12 Harbor Row
address: Portland, ME 04101
currency: USD
payment days: 30
payment note: Please pay by bank transfer, and quote the invoice number.
fee account: 4000
overage account: 4010

# Started midmonth, and moves to a larger retainer in January.
[client acme]
name: Acme Corp
address: 1 Desert Road
address: Phoenix, AZ 85001
start: 2026-11-16
fee: 3,000
hours: 20
overage: 150
overage for design: 175
carryover months: 2
carryover limit: 10

[change acme 2027-01-16]
fee: 4,000
hours: 30
overage: 160

# Closes for the holidays.
[client birch]
name: Birch & Daughters
start: 2026-10-01
fee: 1,200
hours: 8
overage: 140
carryover months: 2
carryover limit: 9
pause: 2026-12-21 to 2027-01-10

# Leaves in January.
[client cove]
name: Cove Café
start: 2026-12-01
end: 2027-01-20
fee: 620
hours: 4
overage: 165
