// Reads what earlier runs have left in --out.
import io
import json
import time { YearMonth }
import ./output
import ./saved_record { Record, Records }

// Something that has a month's name, but no record that can be read. It counts as a saved month
// only if it's a folder.
pub data Unread { month: YearMonth, reason: Text, is_folder: Bool }

// What --out holds, for a run that bills `current`. Each other month that's there is in either
// `records` or `unread`, oldest first.
pub data SavedMonths {
  current: YearMonth,
  is_current_saved: Bool = false,
  records: Records = Map(),
  unread: List<Unread> = [],
}

// The saved months, other than the current one, whose records can't be read.
pub fn SavedMonths.unreadable(self) -> List<YearMonth> {
  @unread.filter(each => each.is_folder).map(each => each.month)
}

// Every saved month but the current one, whatever its folder holds.
pub fn SavedMonths.others(self) -> List<YearMonth> { @records.keys() + @unreadable() }

pub fn read(out: Path, current: YearMonth) -> SavedMonths {
  claim if succeeds { result.current == current }

  // No other month is passed over, even if its record can't be read.
  claim if succeeds {
    last io.list_names returned names and every name in names {
      if YearMonth.parse(name) is some(month) and month != current {
        result.records.has(month) or result.unread.any(each => each.month == month)
      }
    }
  }

  var saved = SavedMonths { current }
  for name in io.list_names(out) {
    month = YearMonth.parse(name) else continue
    folder: Path = "{out}/{name}"
    if month == current {
      saved.is_current_saved = is_folder(folder)
      continue
    }

    saved.records[month] = read_record(folder) catch e {
      reason = match e {
        io.Error(failure) => failure.unquoted()
        json.Error(_) => "its {saved_record.file_name} is damaged"
      }

      saved.unread.push(Unread { month, reason, is_folder: is_folder(folder) })
      continue
    }
  }

  saved
}

// A name that can't be looked up, such as a link to another disk, is taken for a folder.
fn is_folder(path: Path) -> Bool {
  (io.stat(path)?.kind == :folder) catch _ { true }
}

fn read_record(folder: Path) -> Record {
  json.decode<Record>(io.read("{folder}/{saved_record.file_name}"))
}

pub fn readable_record(folder: Path) -> Record? {
  some(read_record(folder)) catch _ { none }
}

// Finds something in a month's folder that its record doesn't account for, such as a printed
// invoice. The files that a Mac or Windows leaves in a folder that it has shown don't count.
pub fn find_foreign(folder: Path, month: YearMonth, record: Record?) -> Text? {
  var disposable: Set<Text> = Set.of([".DS_Store", "Thumbs.db"])
  if record is some(saved) { disposable.extend(output.names_saved_with(saved, month)) }
  io.list_names(folder)
    .first_where(name => not disposable.has(name) or io.stat("{folder}/{name}")?.kind != :file)
}
