import ./agreement { Carryover }
import ./samples { change, date, pause, starting, terms }

const basics = "[client]\nstart: 2027-01-01\nfee: 3,000\nhours: 20\noverage: 150\n"

// Reads `basics` and then `rest`, in which a change's heading is just its date.
fn read_text(rest: Str, first: Str = basics) -> (Agreement?, List<Text>) {
  var mistakes = List<Problem>()
  found = sections.parse("{first}{rest}", edit mistakes)
  changes = found[1..].map(section => ChangeSection { date: date(section.heading[0]), section })
  agreement = read(found[0], changes, edit mistakes)
  (agreement, mistakes.map(mistake => mistake.describe("f")))
}

test "an agreement needs only a start, a fee, hours and a rate" {
  expect read_text("") == (starting("2027-01-01"), [])
  expect read_text("", first: "[client]\n").1.size == 4
}

test "reads an end, pauses and carryover" {
  rest = """
    end: 2027-06-30
    pause: 2027-02-01 to 2027-02-01
    pause: from 2027-05-10
    carryover months: 2
    carryover limit: 7:30
    """
  expected = Agreement {
    ..starting("2027-01-01", Carryover { months: 2, limit: 450 }),
    end: date("2027-06-30"),
    pauses: [pause("2027-02-01", "2027-02-01"), pause("2027-05-10", "9999-12-31")],
  }

  expect read_text(rest) == (expected, [])
}

test "changes apply in date order, and keep what they don't mention" {
  (agreement, mistakes) = read_text("[2027-03-01]\nhours: 30\n[2027-02-10]\nfee: 4000\n")
  expect mistakes.is_empty()
  expect agreement?.changes
    == [change("2027-02-10", terms(4000, 1200)), change("2027-03-01", terms(4000, 1800))]
}

test "a change can replace or remove a rate and a limit" {
  rest = """
    overage for Design: 175
    overage for copy: 90
    carryover months: 1
    carryover limit: 5
    [2027-02-01]
    overage for design: 180
    overage for copy: none
    carryover limit: none
    """
  (some(agreement), []) = read_text(rest) else panic("it's valid")
  expect agreement.terms.rate_for("copy").hourly == 90
  expect agreement.changes[0].terms.rates_by_kind == [Rate { kind: "design", hourly: 180 }]
  expect agreement.changes[0].terms.carryover == Carryover { months: 1 }
}

test "a discount lasts until a change sets another, and 0% ends it" {
  rest = """
    discount: 10%
    [2027-02-16]
    fee: 4000
    [2027-03-01]
    Discount: 12.5%
    [2027-04-01]
    discount: 0%
    """
  (some(agreement), []) = read_text(rest) else panic("it's valid")
  expect agreement.terms.discount == 10
  expect agreement.changes.map(each => each.terms.discount) == [10, 12.5, 0]
}

table Mistake    | rest: Str                                    | message: Str {
  early_end      | "end: 2026-12-31"                            | "f:1: the agreement ends on 2026-12-31, before it starts"
  early_pause    | "pause: 2026-01-05 to 2026-01-09"            | "f:1: the pause from 2026-01-05 is over before"
  reversed_pause | "pause: 2027-01-09 to 2027-01-05"            | "f:6: pause should be"
  open_pause     | "pause: 2027-01-09"                          | "f:6: pause should be"
  no_such_day    | "end: 2027-02-29"                            | "f:6: end should be a date"
  limit_alone    | "carryover limit: 5"                         | `f:1: this section needs a line for "carryover months"`
  later_limit    | "[2027-02-01]\ncarryover limit: 5"           | "f:6: this section needs a line for"
  misspelled     | "carry over months: 2"                       | `f:6: "carry over months" doesn't belong`
  early_change   | "[2027-01-01]\nfee: 1"                       | "f:6: a change has to come after the start"
  same_day       | "[2027-02-01]\nfee: 1\n[2027-02-01]\nfee: 2" | "f:8: this client has another change"
  changed_end    | "[2027-02-01]\nend: 2027-03-01"              | `f:7: "end" doesn't belong`
  changed_amount | "[2027-02-01]\noverage for design: 1,50"     | "f:7: overage for design should be"
  empty_change   | "[2027-02-01]"                               | "f:6: this change is empty"
  no_sign        | "discount: 10"                               | "f:6: discount should be a percentage"
  over_the_whole | "[2027-02-01]\ndiscount: 100.01%"            | "f:7: discount should be a percentage"
  midmonth       | "[2027-02-16]\ndiscount: 10%"                | "f:6: a change of discount has to be dated the first"
  midmonth_same  | "[2027-02-02]\ndiscount: 0%"                 | "f:6: a change of discount has to be dated the first"
}

test "each mistake is reported at its line" {
  mistake = each(Mistake.all)
  messages = read_text(mistake.rest).1
  expect messages.size == 1
  expect messages[0].starts_with(mistake.message)
}

test "every letter of a kind matches however it's encoded, and can't be given twice" {
  for code in 0x41..0x2200 {
    letter = Char.of(u32(code)) else continue
    if not unicode.is_upper(letter) and not unicode.is_lower(letter) { continue }
    kind = "x{letter}"
    (some(agreement), []) = read_text("overage for {kind}: 175") else panic("it's valid")
    for spelling in [kind, unicode.nfc(kind), unicode.nfd(kind), unicode.lower(kind)] {
      expect agreement.terms.rate_for(spelling).hourly == 175
      expect read_text("overage for {kind}: 175\noverage for {spelling}: 90").1.size == 1
    }
  }
}
