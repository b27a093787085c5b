// retainer MONTH --agreements FILE --log FILE --out FOLDER [--replace]
//
// Reads the files, has the other modules bill the month, saves its folder and prints a summary.
import cli
import io
import system
import time { YearMonth }
import ./billing { Batch }
import ./money
import ./output
import ./problems { Invalid }
import ./roster
import ./summary
import ./warnings
import ./work_log

// Bills a month, such as 2027-01, from retainer agreements and a work log.
data Options {
  month: YearMonth,
  agreements: cli.File,  // the agency's details and its clients' terms
  log: cli.File,         // a CSV file with the columns date, client and hours
  out: cli.File,         // each month gets a folder of its own in here
  replace: Bool,         // bill a month again, and replace everything in its folder
}

Options is cli.Cli {
  month as "MONTH", agreements as "--agreements FILE", log as "--log FILE"
}

// The ways that a run can fail, with the lines to show the user.
type Failure = mistakes(List<Text>) | cannot_start(Text) | write_failed(Text)

fn read_input(file: cli.File) -> Text {
  io.read_text(file.path()) catch e { fail Failure.cannot_start(e.unquoted()) }
}

fn mistakes_in(file: cli.File, invalid: Invalid) -> Failure {
  :mistakes(invalid.problems.map(problem => problem.describe(file.text())))
}

// Returns the month's bills, and any warnings about them.
fn calculate(options: Options) -> (Batch, List<Text>) {
  (agreements_text, log_text) = (read_input(options.agreements), read_input(options.log))
  agreed = roster.read(agreements_text) catch e { fail mistakes_in(options.agreements, e) }
  log = work_log.read(log_text, agreed.clients) catch e { fail mistakes_in(options.log, e) }
  batch = billing.bill_month(agreed, log, options.month) catch e {
    fail Failure.mistakes([
      match e {
        money.TooLarge(_) => "the charges are too large to add up"
        billing.DueTooLate(_) => "the invoices would be due after the year 9999"
      },
    ])
  }

  if batch.bills.is_empty() {
    fail Failure.mistakes(["no agreement covers {options.month}"])
  }

  (batch, warnings.about(batch, log))
}

fn check_destination(options: Options, folder: Path) {
  if not io.exists(folder) { return }
  if not options.replace {
    fail Failure.cannot_start("{folder} already exists. To bill that month again, add --replace")
  }

  for input in [options.agreements, options.log] {
    if io.is_within(input.path(), folder) {
      fail Failure.cannot_start("replacing {folder} would delete {input.text()}")
    }
  }
}

fn run(options: Options) {
  // Nothing is saved unless both inputs were free of mistakes, and nothing is replaced unasked.
  claim before output.save(_, _, replace) { calculate returned _ and replace == options.replace }

  (batch, to_check) = calculate(options)
  out = options.out.path()
  folder: Path = "{out}/{options.month}"
  io.make_folders(out)
  _lock = io.lock("{out}/")
  check_destination(options, folder)
  output.save(folder, output.files(batch), options.replace) catch e {
    fail Failure.write_failed("couldn't save {folder}: {e}")
  }

  io.write_stdout("{summary.of(batch, to_check)}\nSaved in {folder}\n") catch e {
    fail Failure.write_failed("{folder} is saved, but the summary was lost: {e.unquoted()}")
  }
}

// Prints the message on standard error, with any control characters escaped, and returns the code.
fn report(exit_code: u8, message: Str) -> u8 {
  io.report(exit_code, "retainer: {system.unquoted_line(message)}")
}

fn main() -> u8 {
  options = cli.read<Options>("retainer") catch e { return cli.report(e) }
  (run(options) catch io.Error(e) { fail Failure.write_failed(e.unquoted()) }) catch failure {
    return match failure {
      :mistakes(messages) => {
        for message in messages { _ = report(1, message) }
        report(1, "nothing was billed")
      }
      :cannot_start(message) => report(2, message)
      :write_failed(message) => report(3, message)
    }
  }

  0
}
