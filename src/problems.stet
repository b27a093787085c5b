// Mistakes in an input file. Readers collect them all, so that one round of edits can fix the file.

// `line` is none for a mistake in the file as a whole.
pub data Problem { line: Size?, message: Text }

// The failure for a file that has mistakes, in the order of their lines.
pub data Invalid { problems: List<Problem> }

pub fn refuse_if_any(problems: [Problem]) {
  claim fails == (problems.size > 0)

  if problems.size > 0 {
    fail Invalid { problems: problems.sorted_by(problem => problem.line else 0) }
  }
}

// Describes a value that couldn't be read.
pub fn misfit(line: Size, name: Str, value: Str, expected: Str) -> Problem {
  Problem { line, message: "{name} should be {expected}, not \"{value}\"" }
}

pub const a_date = "a date such as 2027-01-31"
pub const some_hours = "a time such as 1.5 or 1:30, up to a million hours"

pub fn Problem.describe(self, file: Str) -> Text {
  if @line is some(line) { "{file}:{line}: {@message}" } else { "{file}: {@message}" }
}
