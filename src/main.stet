// retainer MONTH --agreements FILE --log FILE --out FOLDER [--replace] [--adjust]
//
// Reads the files, has the other modules bill the month, saves its folder and prints a summary.
import cli
import io
import system
import time { YearMonth }
import ./billing { Batch }
import ./difference { Differences }
import ./history
import ./money
import ./output
import ./problems { Invalid }
import ./refusals { Refused }
import ./renames
import ./roster { Client, Roster }
import ./saved_months { SavedMonths }
import ./saved_record { Record }
import ./summary
import ./unbilled
import ./warnings
import ./work_log { WorkLog }

// Only `run` saves a month, and the program has no other way to write a file.
claim never uses output.save except [run]

claim never uses files except [
  io.read,
  io.read_text,
  io.exists,
  io.stat,
  io.list_names,
  io.make_folders,
  io.lock,
  output.save,
]

// Bills a month, such as 2027-01, from retainer agreements and a work log.
data Options {
  month: YearMonth,
  agreements: cli.File,  // the agency's details and its clients' terms
  log: cli.File,         // a CSV file with the columns date, client and hours
  out: cli.File,         // each month gets a folder of its own in here
  replace: Bool,         // bill a month again, and replace its files
  adjust: Bool,          // correct earlier months that have changed, on this month's invoices
}

Options is cli.Cli {
  month as "MONTH"
  agreements as "--agreements FILE"
  log as "--log FILE"
  out as "--out FOLDER"
}

// The ways that a run can fail, with the lines to show the user.
type Failure = mistakes(List<Text>) | cannot_start(Text) | write_failed(Text, to_check: List<Text>)

fn read_input(file: cli.File) -> Text {
  io.read_text(file.path()) catch e {
    hint = if e.reason is :not_utf8 { ". Save it again, and choose UTF-8" } else { "" }
    fail Failure.cannot_start("{e.unquoted()}{hint}")
  }
}

fn mistakes_in(file: cli.File, invalid: Invalid) -> Failure {
  :mistakes(invalid.problems.map(problem => problem.describe(file.text())))
}

fn read_inputs(options: Options) -> (Roster, WorkLog) {
  // Neither reader's refusal is swallowed.
  claim if succeeds { roster.read returned _ and work_log.read returned _ }
  claim if succeeds { roster.read never failed and work_log.read never failed }

  (agreements_text, log_text) = (read_input(options.agreements), read_input(options.log))
  agreed = roster.read(agreements_text) catch e { fail mistakes_in(options.agreements, e) }
  log = work_log.read(log_text, agreed.clients) catch e { fail mistakes_in(options.log, e) }
  (agreed, log)
}

fn uncovered(month: YearMonth) -> Failure { :mistakes(["no agreement covers {month}"]) }

// What --adjust bills: the differences in the months before this one.
fn corrections_from(changed: Differences, saved: SavedMonths, clients: [Client]) -> Differences {
  refusals.check_all_records(saved)
  corrections = changed.earlier_than(saved.current)
  refusals.check_not_renamed(saved.records, clients, corrections)
  corrections
}

fn run(options: Options) {
  // Nothing is saved unless both inputs were free of mistakes, and nothing is replaced unasked.
  claim before output.save(_, _, replace) { read_inputs returned _ and replace == options.replace }

  // Nor is anything saved until the month's folder has been checked for files of the user's.
  claim before output.save(target, _, _) {
    refusals.check_no_foreign_files(target, _, _) returned _
      and (options.replace or refusals.check_is_new(target) returned _)
  }

  // What's saved is the files for the month that was asked for, billed from those inputs.
  claim before billing.draft(billed_roster, billed_log, month) {
    month == options.month
      and last read_inputs returned inputs
      and identical(inputs, (billed_roster, billed_log))
  }

  claim before billing.Draft.finish(finished, billed_log, _) {
    last billing.draft returned drafted
      and last read_inputs returned inputs
      and identical((drafted, inputs.1), (finished, billed_log))
  }

  claim before output.save(_, contents, _) {
    last billing.Draft.finish returned billed and contents == output.files(billed)
  }

  // A month that a readable record has corrected is never saved again.
  claim before output.save(_, _, _) {
    last saved_months.read returned found
      and saved_record.is_uncorrected(found.records, options.month)
  }

  // No month is saved while a later one's record can't be read.
  claim before output.save(_, _, _) {
    last saved_months.read returned found and every each in found.unread {
      if each.month > options.month { not each.is_folder }
    }
  }

  // Nothing is corrected without --adjust, or while another saved month's record can't be read.
  claim before billing.Draft.finish(_, _, corrected) {
    corrected.by_client.is_empty()
      or (options.adjust
        and last saved_months.read returned found
        and every each in found.unread { not each.is_folder })
  }

  // A month that was billed under an id that has gone is never billed again under a new one.
  claim before billing.Draft.finish(_, _, corrected) {
    corrected.by_client.is_empty()
      or (last saved_months.read returned found
        and last read_inputs returned inputs
        and renames.bills_no_new_id(found.records, inputs.0.clients, corrected))
  }

  claim if succeeds { output.save returned _ }

  (agreed, log) = read_inputs(options)
  draft = billing.draft(agreed, log, options.month)
  out = options.out.path()

  // A month that no agreement covers can bill only corrections. If it can have none, it's refused
  // before any folder is made.
  may_correct = options.adjust and io.exists(out)
  if draft.covers_nobody() and not may_correct { fail uncovered(options.month) }

  folder: Path = "{out}/{options.month}"
  io.make_folders(out)
  _lock = io.lock("{out}/")

  saved = saved_months.read(out, options.month)

  // If several refusals apply, the user is told of the first.
  if not options.replace { refusals.check_is_new(folder) }
  refusals.check_later_records(saved)
  refusals.check_uncorrected(saved.records, options.month)
  replaced = saved_months.readable_record(folder)
  refusals.check_no_foreign_files(folder, options.month, replaced)

  changed = history.differences(saved.records, agreed.clients, log)
  corrections = if options.adjust {
    corrections_from(changed, saved, agreed.clients)
  } else {
    Differences {}
  }

  batch = draft.finish(log, corrections)
  if batch.bills.is_empty() { fail uncovered(options.month) }

  to_check = unbilled.warnings(saved.others(), options.month, agreed.clients, log)
    + warnings.changed_bills(replaced, batch)
    + warnings.changed_months(changed, corrections)
    + warnings.about_rows(batch, log)
    + warnings.unchecked_months(saved)

  save_and_print(folder, batch, to_check, options.replace, replaced)
}

// `replaced` is the record that the folder held before this run.
fn save_and_print(folder: Path, batch: Batch, to_check: [Text], replace: Bool, replaced: Record?) {
  output.save(folder, output.files(batch), replace) catch e {
    // A save can fail after it has replaced the folder, and then no later run could list the
    // changes.
    is_old_record_gone = replaced is not none and saved_months.readable_record(folder) != replaced
    fail Failure.write_failed(
      "couldn't save {folder}: {e}",
      if is_old_record_gone { to_check } else { [] },
    )
  }

  io.write_stdout("{summary.of(batch, to_check)}\nSaved in {folder}\n") catch e {
    fail Failure.write_failed(
      "{folder} is saved, but the summary was lost: {e.unquoted()}",
      to_check,
    )
  }
}

// Prints the message on standard error, with any control characters escaped, and returns the code.
fn report(exit_code: u8, message: Str) -> u8 {
  io.report(exit_code, "retainer: {system.unquoted_line(message)}")
}

fn report_mistakes(messages: [Text]) -> u8 {
  for message in messages { _ = report(1, message) }
  report(1, "nothing was billed")
}

fn report_failed_write(message: Str, to_check: [Text]) -> u8 {
  exit_code = report(3, message)
  for warning in to_check { io.print_error(summary.line(warning)) }
  exit_code
}

fn main() -> u8 {
  options = cli.read<Options>("retainer", reject_repeats: true) catch e { return cli.report(e) }
  run(options) catch e {
    return match e {
      Failure(:mistakes(messages)) => report_mistakes(messages)
      money.TooLarge(_) => report_mistakes(["the charges are too large to add up"])
      billing.DueTooLate(_) => report_mistakes(["the invoices would be due after the year 9999"])
      Failure(:cannot_start(message)) => report(2, message)
      Refused(refused) => report(2, refused.message)
      Failure(:write_failed(message, to_check)) => report_failed_write(message, to_check)
      io.Error(failure) => report(3, failure.unquoted())
    }
  }

  0
}
