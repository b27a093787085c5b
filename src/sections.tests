fn describe(mistakes: [Problem]) -> List<Text> { mistakes.map(mistake => mistake.describe("f")) }

test "reads headings and fields, whatever the case, spacing and line endings" {
  var mistakes = List<Problem>()
  text = "\u{feff}# A comment\r\n[ Client  ACME ]\r\n\r\n  Carryover   Limit :  1:30 #2 \r\n"
  var sections = parse(text, edit mistakes)
  expect sections.map(section => section.heading) == [["client", "acme"]]
  expect sections[0].required("carryover limit", "text", value => some("{value}")) == "1:30 #2"
  expect mistakes.is_empty() and sections[0].finish().is_empty()
}

test "reports each line that isn't a heading or a field of one" {
  var mistakes = List<Problem>()
  _ = parse("fee: 1\n[a]\nfee 2\n[b\n", edit mistakes)
  expect describe(mistakes) == [
    "f:1: this line needs a [heading] above it",
    `f:3: expected a [heading] or a line such as "fee: 3000"`,
    `f:4: expected a [heading] or a line such as "fee: 3000"`,
  ]
}

test "a lone CR, which an editor shows as a new line, can't hide what follows it" {
  var mistakes = List<Problem>()
  _ = parse("[a]\n{each("# Left early", "address: 1 Quay")}\rend: 2027-01-10\n", edit mistakes)
  expect describe(mistakes) == ["f:2: this line has a break in it that isn't an LF or a CR LF"]
}

test "reports keys that are repeated, unreadable, missing or unknown" {
  var mistakes = List<Problem>()
  var sections = parse("[s]\na: 1\na: 2\nb: x\nd: 4\n", edit mistakes)
  for key in ["a", "b", "c"] {
    _ = sections[0].required(key, "a number", value => value.to_int())
  }

  expect describe(sections[0].finish()) == [
    "f:3: a was already given on line 2",
    `f:4: b should be a number, not "x"`,
    `f:1: this section needs a line for "c"`,
    `f:5: "d" doesn't belong in this section`,
  ]
}
