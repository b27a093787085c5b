// The syntax of the agreements file: a [heading] and then lines of `key: value`.
import unicode
import ./line_breaks
import ./problems { Problem }

pub data Field { line: Size, key: Text, value: Text }

// A key may name a kind of work, so it's compared as those are.
fn Field.has_key(self, key: Str) -> Bool { unicode.name_key(@key) == unicode.name_key(key) }

// Reading a field removes it, so that `finish` can report the ones that nothing asked for. Keys and
// the heading's words are in lower case.
pub type Section {
  pub readonly line: Size,
  pub readonly heading: List<Text>,
  fields: List<Field> = [],
  mistakes: List<Problem> = [],
}

pub fn parse(text: Str, edit mistakes: List<Problem>) -> List<Section> {
  var sections = List<Section>()
  for index, raw in text.trim_prefix("\u{feff}").lines() {
    line = index + 1
    content = unicode.trim(raw)

    // An editor shows it as a new line, but what follows would be lost in a comment or a value.
    if line_breaks.has_unusual(content) {
      mistakes.push(Problem {
        line,
        message: "this line has a break in it that isn't an LF or a CR LF",
      })
    }

    if content.is_empty() or content.starts_with("#") { continue }

    if content.strip_prefix("[")?.strip_suffix("]") is some(heading) {
      sections.push(Section { line, heading: lower_words(heading) })
    } else if content.cut(':') is not (key, some(value)) {
      mistakes.push(Problem {
        line,
        message: "expected a [heading] or a line such as \"fee: 3000\"",
      })
    } else if edit sections.last() is some(section) {
      field = Field { line, key: lower_words(key).join(" "), value: unicode.trim(value) }
      section.fields.push(field)
    } else {
      mistakes.push(Problem { line, message: "this line needs a [heading] above it" })
    }
  }

  sections
}

fn lower_words(text: Str) -> List<Text> { unicode.words(text).map(word => unicode.lower(word)) }

pub fn Section.report(edit self, line: Size, take message: Text) {
  @mistakes.push(Problem { line, message })
}

pub fn Section.has(self, key: Str) -> Bool { @fields.any(field => field.has_key(key)) }

pub fn Section.report_missing(edit self, key: Str) {
  @report(@line, "this section needs a line for \"{key}\"")
}

pub fn Section.require_key(edit self, key: Str) {
  if not @has(key) { @report_missing(key) }
}

pub fn Section.keys(self) -> List<Text> { Set.of(@fields.map(field => field.key)).keys() }

fn Section.remove(edit self, key: Str) -> List<Field> {
  found = @fields.filter(field => field.has_key(key))
  @fields.retain(field => not field.has_key(key))
  found
}

// Reads a key that may be repeated. `expected` says what `convert` accepts.
pub fn Section.all<T: Owned>(
  edit self,
  key: Str,
  expected: Str,
  convert: fn(Str) -> T?,
) -> List<T> {
  var values = List<T>()
  for field in @remove(key) {
    match convert(field.value) {
      some(value) => values.push(value)
      none => @mistakes.push(problems.misfit(field.line, key, field.value, expected))
    }
  }

  values
}

pub fn Section.optional<T: Owned>(
  edit self,
  key: Str,
  expected: Str,
  convert: fn(Str) -> T?,
) -> T? {
  if @fields.filter(field => field.has_key(key)) is [first, second, ..] {
    @report(second.line, "{key} was already given on line {first.line}")
  }

  var values = @all(key, expected, convert)
  values.pop()
}

// It returns none only after it has reported why.
pub fn Section.required<T: Owned>(
  edit self,
  key: Str,
  expected: Str,
  convert: fn(Str) -> T?,
) -> T? {
  @require_key(key)
  @optional(key, expected, convert)
}

// Returns the section's mistakes, including each key that wasn't read.
pub fn Section.finish(self) -> List<Problem> {
  @mistakes + @fields.map(field => Problem {
    line: field.line,
    message: "\"{field.key}\" doesn't belong in this section",
  })
}
