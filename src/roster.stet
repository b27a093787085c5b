// The agreements file as a whole: the agency, and each of its clients.
import time { Date }
import ./agreement { Agreement }
import ./agreement_reader { ChangeSection }
import ./problems { Problem }
import ./sections { Section }

pub data Party { name: Text, address: List<Text> = [] }

// The accounts are the ones that the import file posts to.
pub data Agency {
  party: Party,
  currency: Text,
  payment_days: Size = default_payment_days,
  payment_notes: List<Text> = [],
  fee_account: Text = "",
  overage_account: Text = "",
  correction_account: Text? = none,
  discount_account: Text? = none,
}

// An id goes into file names and invoice numbers.
pub type ClientId = Text where is_id(it)

pub data Client { id: ClientId, party: Party, agreement: Agreement }

pub type Roster { pub readonly agency: Agency, pub readonly clients: List<Client> }
  // No two clients share an id, and so a log entry or an invoice number.
  claim every j in 0..@clients.size {
    every i in 0..j { @clients[i].id != @clients[j].id }
  }

const default_payment_days = 30
const some_text = "some text"

fn is_id(text: Str) -> Bool {
  not text.is_empty()
    and not text.starts_with("-")
    and text.bytes.all(byte => byte is 'a'..='z' | '0'..='9' | '-' | '_')
}

// The file's sections, by what their headings say they are.
data Outline {
  agency: Section? = none,
  clients: Map<ClientId, Section> = Map(),
  changes: Map<Text, List<ChangeSection>> = Map(),
}

// Files the section under its heading, or returns what's wrong with that heading.
fn Outline.add(edit self, section: Section) -> Text? {
  match section.heading {
    ["agency"] => {
      if @agency is some(first) { return "[agency] was already given on line {first.line}" }
      @agency = section
    }
    ["client", word] => {
      id = ClientId.of(word) else return "a client's id may have only a to z, digits, _ and inner -"
      if @clients.get(id) is some(first) { return "{id} was already given on line {first.line}" }
      @clients[id] = section
    }
    ["change", id, day] => {
      date = Date.parse(day) else return "a change's heading should end with {problems.a_date}"
      @changes.get_or_insert(id, []).push(ChangeSection { date, section })
    }
    else => return "a heading should be [agency], [client ID] or [change ID DATE]"
  }

  none
}

// Fails with all of the file's mistakes, if it has any.
pub fn read(text: Str) -> Roster {
  var mistakes = List<Problem>(), outline = Outline {}
  for section in sections.parse(text, edit mistakes) {
    if outline.add(section) is some(message) {
      mistakes.push(Problem { line: section.line, message })
    }
  }

  for id, changes in outline.changes {
    if not outline.clients.has(id) {
      mistakes.push(Problem { line: changes[0].section.line, message: "there's no [client {id}]" })
    }
  }

  agency = read_agency(outline.agency, edit mistakes)
  var clients = List<Client>()
  for id, section in outline.clients {
    invariant every client in clients { not _rest.has(client.id) }

    changes = outline.changes.get(id) else []
    if read_client(id, section, changes, edit mistakes) is some(client) { clients.push(client) }
  }

  problems.refuse_if_any(mistakes)
  Roster { agency: agency else panic("a missing agency was reported"), clients }
}

fn read_agency(found: Section?, edit mistakes: List<Problem>) -> Agency? {
  var section = copy found else {
    mistakes.push(Problem { line: none, message: "the file needs an [agency] section" })
    return none
  }

  party = read_party(edit section)
  currency = section.required("currency", some_text, filled)
  payment_days = section.optional("payment days", "a whole number", agreement_reader.read_count)
  payment_notes = section.all("payment note", some_text, filled)
  fee_account = section.optional("fee account", some_text, filled)
  overage_account = section.optional("overage account", some_text, filled)
  correction_account = section.optional("correction account", some_text, filled)
  discount_account = section.optional("discount account", some_text, filled)
  mistakes.append(section.finish())
  Agency {
    party: try party,
    currency: try currency,
    payment_days: payment_days else default_payment_days,
    payment_notes,
    fee_account: fee_account else "",
    overage_account: overage_account else "",
    correction_account,
    discount_account,
  }
}

fn read_client(
  id: ClientId,
  take section: Section,
  changes: [ChangeSection],
  edit mistakes: List<Problem>,
) -> Client? {
  party = read_party(edit section)
  agreement = agreement_reader.read(section, changes, edit mistakes)
  Client { id, party: try party, agreement: try agreement }
}

fn read_party(edit section: Section) -> Party? {
  name = section.required("name", some_text, filled)
  address = section.all("address", some_text, filled)
  Party { name: try name, address }
}

fn filled(text: Str) -> Text? {
  if text.is_empty() { none } else { text }
}
