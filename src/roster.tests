import unicode

const agency = "[agency]\nname: Northlight\ncurrency: USD\n"

const acme =
  "[client Acme]\nname: Acme Corp\nstart: 2027-01-01\nfee: 3000\nhours: 20\noverage: 150\n"

fn mistakes_in(text: Str) -> List<Text> {
  _ = read(text) catch invalid {
    return invalid.problems.map(problem => problem.describe("f"))
  }

  []
}

test "reads the agency and its clients, with sections in any order" {
  details = "address: 1 Quay\naddress: Portland\npayment days: 14\nfee account: 4000\n"
  roster = read("[change acme 2027-02-01]\nfee: 4000\n{acme}{agency}{details}")
  expect roster.agency == Agency {
    party: Party { name: "Northlight", address: ["1 Quay", "Portland"] },
    currency: "USD",
    payment_days: 14,
    fee_account: "4000",
  }

  expect roster.clients.map(client => "{client.id}: {client.party.name}") == ["acme: Acme Corp"]
  expect roster.clients[0].agreement.changes.size == 1
}

test "the agency may have an account for corrections" {
  expect read("{agency}correction account: 4090\n{acme}").agency.correction_account == "4090"
}

test "reports every wrong heading at once, in the file's order" {
  headings = """
    [change nobody 2027-02-01]
    [client ACME]
    [agency]
    [client ../x]
    [change acme soon]
    [customer b]
    """
  expect mistakes_in("{agency}{acme}{headings}") == [
    "f:10: there's no [client nobody]",
    "f:11: acme was already given on line 4",
    "f:12: [agency] was already given on line 1",
    "f:13: a client's id may have only a to z, digits, _ and inner -",
    "f:14: a change's heading should end with a date such as 2027-01-31",
    "f:15: a heading should be [agency], [client ID] or [change ID DATE]",
  ]
}

test "the agency has to be there, and a client needs a name" {
  expect mistakes_in("") == ["f: the file needs an [agency] section"]
  expect mistakes_in(agency + acme.replace("Acme Corp", ""))
    == [`f:5: name should be some text, not ""`]
}

test "a mistake in an optional line of the agency's is refused too" {
  line = each(
    "payment days: soon",
    "payment day: 14",
    "fee account:",
    "correction account:",
    "discount account:",
  )
  expect mistakes_in("{agency}{line}\n{acme}").size == 1
}

test "a word processor's soft line break can't hide an end date" {
  expect mistakes_in("{agency}{acme}# Left early\u{2028}end: 2027-01-10\n")
    == ["f:10: this line has a break in it that isn't an LF or a CR LF"]
}

// Unicode's white space, less the tab and the kinds that stay on one line.
fn line_ends() -> List<Char> {
  List
    .filled_by(0x1_0000, code => Char.of(u32(code)))
    .filter_map(c => c)
    .filter(c => c.is_space() and c != '\t' and unicode.category(c) != :space_separator)
}

test "however one of its lines ends, a file is refused or reads the same" {
  text = "{agency}payment note: Thanks\npayment days: 14\n{acme}# Left\nend: 2027-03-10\naddress: 1 Quay\npause: from 2027-03-01\n"
  lines = text.lines()
  (at, ending) = (each(1..lines.size), each(line_ends()))
  found = read("{lines[..at].join("\n")}{ending}{lines[at..].join("\n")}") catch _ { return }
  expect found == read(text)
}

test "a damaged file is refused, or still has its client" (position: u16, new_byte: Ascii) {
  var bytes = copy "{agency}{acme}[change acme 2027-02-01]\nfee: 4000\n".bytes
  bytes[Int(position) % bytes.size] = new_byte
  roster = read(bytes.utf8_lossy()) catch invalid {
    expect not invalid.problems.is_empty()
    return
  }

  expect roster.clients.size == 1
}
