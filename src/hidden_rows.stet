// Notices rows of the log that have been swallowed by a cell.
//
// Two stray quotes are valid CSV. They make one cell of the rows between them, whose work would go
// unbilled. A real description may have several lines too, so this looks for what a row holds.
import csv
import time { Date }
import unicode
import ./hours
import ./line_breaks
import ./problems { Problem }

// `ids` are the clients'.
pub data Layout { separator: csv.Separator, ids: Set<Text> }

// Signs that some lines are rows. A separator is tight if no space follows it, as one would in
// prose.
data Clues { has_date: Bool, has_client: Bool, has_hours: Bool, has_tight_separator: Bool }

fn Clues.any(self) -> Bool {
  @has_date or @has_client or @has_hours or @has_tight_separator
}

fn Layout.clues_in(self, lines: [Str]) -> Clues {
  parts = lines.flat_map(line => line.split(@separator).map(part => unicode.trim(part)))
  Clues {
    has_date: parts.any(part => Date.parse(part) is not none),
    has_client: parts.any(part => @ids.has(unicode.lower(part))),
    has_hours: parts.any(part => hours.read(part) is not none),
    has_tight_separator: lines.any(
      line => line.split(@separator).list()[1..].any(part => not part.starts_with(" "))
    ),
  }
}

pub fn Layout.header_hides_a_row(self, names: [Text]) -> Bool {
  names.any(
    name => line_breaks.has_unusual(name) or (name.has('\n') and @clues_in(name.lines()).any())
  )
}

pub fn Layout.row_hides_another(self, row: [Text]) -> Bool {
  for column, cell in row {
    lines = line_breaks.split(cell)
    [first, .., last] = lines else continue
    clues = @clues_in(lines)
    if clues.has_date and clues.has_client { return true }

    // The cell's first line could finish this row, and its last could begin another.
    has_row_shape = column + first.split(@separator).count() >= row.size
      and last.split(@separator).count() > column
    if has_row_shape and clues.any() { return true }
  }

  false
}

pub fn problem(line: Size) -> Problem {
  Problem { line, message: "a cell seems to hold another row. Is there a stray quote?" }
}
