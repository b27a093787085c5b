// The reasons to refuse a run because of what's already in --out. Each check stands alone, and
// main.stet chooses their order.
import io
import time { YearMonth }
import ./difference { Differences }
import ./renames
import ./roster { Client }
import ./saved_months { SavedMonths }
import ./saved_record { Record, Records }

// The failure for a run that's refused, with what to tell the user.
pub data Refused { message: Text }

fn refuse(message: Str) { fail Refused { message } }

fn listed(months: [YearMonth]) -> Text { months.map(month => "{month}").join(" and ") }

pub fn check_is_new(folder: Path) {
  if io.exists(folder) {
    refuse("{folder} already exists. To bill that month again, add --replace")
  }
}

fn refuse_unreadable(months: [YearMonth], advice: Str) {
  if months.is_empty() { return }
  refuse("billed.json can't be read in {listed(months)}, and may hold corrections. {advice}")
}

// Only a later month can hold a correction to the one that's being billed.
pub fn check_later_records(saved: SavedMonths) {
  claim succeeds == every each in saved.unread { each.month <= saved.current or not each.is_folder }

  later = saved.unreadable().filter(month => month > saved.current)
  action = if saved.is_current_saved { "replace" } else { "bill" }
  refuse_unreadable(later, "Restore it before you {action} {saved.current}")
}

// Any month's record may change what --adjust has to bill.
pub fn check_all_records(saved: SavedMonths) {
  claim succeeds == every each in saved.unread { not each.is_folder }

  refuse_unreadable(saved.unreadable(), "Restore it, or leave out --adjust")
}

// A correction stands even if the corrected month's folder has been moved away.
pub fn check_uncorrected(records: Records, month: YearMonth) {
  claim succeeds == saved_record.is_uncorrected(records, month)

  correctors = saved_record.correctors(records, month)
  if correctors.is_empty() { return }
  refuse(
    "{month} was corrected in {listed(correctors)}, so billing it again would charge the difference twice. Bill a later month with --adjust"
  )
}

// `record` is the folder's own. Without one, all of its files count as the user's.
pub fn check_no_foreign_files(folder: Path, month: YearMonth, record: Record?) {
  if not io.exists(folder) { return }
  name = saved_months.find_foreign(folder, month, record) else return
  advice = if record is none {
    "The folder has no readable record of a run, so move all of it away first"
  } else {
    "Move that out first"
  }

  refuse("replacing {folder} would delete {name}. {advice}")
}

pub fn check_not_renamed(records: Records, clients: [Client], corrections: Differences) {
  claim succeeds == renames.bills_no_new_id(records, clients, corrections)

  rename = renames.suspected(records, clients, corrections) else return
  old_ids = rename.old_ids.keys().join(" and ")
  new_ids = rename.new_ids.keys().join(" and ")
  refuse(
    "--adjust would bill {new_ids} for months that were billed to {old_ids}, which the agreements no longer have. Restore the old id, in both files"
  )
}
