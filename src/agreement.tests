import ./samples { change, date, month, pause, starting, terms }

test "a change applies from its own date until the next one" {
  changes = [change("2027-01-16", terms(4000, 1800)), change("2027-01-17", terms(500, 0))]
  agreement = Agreement { ..starting("2027-01-01"), changes }
  expect agreement.terms_on(date("2027-01-15")).retainer.fee == 3000
  expect agreement.terms_on(date("2027-01-16")).retainer.fee == 4000
  expect agreement.terms_on(date(each("2027-01-17", "9999-12-31"))).retainer.fee == 500
}

test "the start, the end and both ends of a pause are included" {
  agreement = Agreement {
    ..starting("2027-01-05"),
    end: date("2027-02-10"),
    pauses: [pause("2027-01-20", "2027-02-02")],
  }

  expect agreement.standing_on(date(each("2027-01-04", "2027-02-11"))) == :outside
  expect agreement.standing_on(date(each("2027-01-20", "2027-02-02"))) == :paused
  for day in ["2027-01-05", "2027-01-19", "2027-02-03", "2027-02-10"] {
    expect agreement.standing_on(date(day)) == :active(Retainer { fee: 3000, minutes: 1200 })
  }
}

test "a kind of work gets its own rate in any letter case, or else the standard one" {
  design = Rate { kind: "Design", hourly: 175 }
  with_design = Terms { ..terms(3000, 1200), rates_by_kind: [design] }
  expect with_design.rate_for("DESIGN") == design
  expect with_design.rate_for(each("", "meeting")) == Rate { hourly: 150 }
}

test "the agreement's end is the hours' deadline only if it comes before their expiry" {
  january = month("2027-01")
  var agreement = starting("2027-01-01")
  expect agreement.deadline(january, 2) == :expiry(date("2027-03-31"))
  expect agreement.deadline(january, 1 << 56) == :after_year_9999

  agreement.end = date("2027-03-31")
  expect agreement.deadline(january, 2) == :expiry(date("2027-03-31"))
  expect agreement.deadline(january, each(3, 1 << 56)) == :agreement_end(date("2027-03-31"))
}
