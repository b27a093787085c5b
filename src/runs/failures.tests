// Crashes, failing disks, two runs at once, and a summary that can't be printed.
import server/scenarios {
  CommandResult, check_all_or_nothing, check_concurrent, read_file, write_file,
}
import ./fixtures {
  late_work, leaving_birch, no_earlier, no_work, northlight, resend, with_changed_months,
  with_example, work,
}
import ./harness { bill, files, warnings_in }

test "whatever fails, a new month's folder is whole or missing" with scenarios {
  with_example(() => check_all_or_nothing("2026-10 {files}"))
}

test "whatever fails, a replaced folder is the old one or the new one" with scenarios {
  with_example(() => {
    _ = bill("2026-10")
    write_file("work", "{work}2026-10-20,birch,5,,\n")
    check_all_or_nothing("2026-10 --replace {files}")
  })
}

test "two runs at once act as if one ran after the other" with scenarios {
  second = each("2026-10", "2026-10 --replace")
  with_example(() => check_concurrent("2026-10 {files}", "{second} {files}"))
}

// One client is owed a credit for October. Each file that a run writes makes these tests slower.
fn with_credit_owed(scene: fn()) {
  with_example(() => {
    _ = bill("2026-10")
    write_file("terms", northlight + leaving_birch)
    write_file("work", no_work)
    scene()
  })
}

test "whatever fails, corrections are saved with their invoices or not at all" with scenarios {
  set_time_limit(120s)
  with_credit_owed(() => check_all_or_nothing("2026-12 --adjust {files}"))
}

test "two runs at once don't both settle a difference" with scenarios {
  set_time_limit(120s)
  second = each("2027-01 --adjust", "2026-10 --replace")
  with_credit_owed(() => check_concurrent("2026-12 --adjust {files}", "{second} {files}"))
}

// Runs with a standard output that can't be written.
fn bill_unheard(arguments: Str) -> CommandResult {
  process = scenarios.start_command("{arguments} {files}")
  process.close_output()
  exit_code = process.wait_for_exit(60s) else panic("it's still running")
  CommandResult { exit_code, stdout: process.stdout(), stderr: process.stderr() }
}

fn summary_lost(month: Str) -> Text {
  "retainer: out/{month} is saved, but the summary was lost: standard output: it's closed\n"
}

const acme_corrected = "- acme's 2026-11 was billed as 1,500.00 (6:00 logged, 4:00 carried), but is now 1,950.00 (13:00 logged, 0:00 carried). Send them the correction, and update the books.\n"

test "if the summary is lost, its lines to check go to standard error" with scenarios {
  with_example(() => {
    _ = bill("2026-11")
    write_file("work", "{work}{late_work}")
    expect bill_unheard("2026-11 --replace") == CommandResult {
      exit_code: 3,
      stderr: "{summary_lost("2026-11")}- {no_earlier}\n{acme_corrected}- Left for later months: 13 entries, up to 2027-01-28.\n",
    }
  })
}

test "a lost summary's lines arrive as they'd be printed, whatever they hold" with scenarios {
  kind = each("design", "\u{1b}[31m", "\u{202e}", "long".repeat(2000))
  with_example(() => {
    _ = bill("2026-10")
    if each(true, false) {
      _ = bill("2026-11")
      _ = bill("2026-12")
    }

    write_file("work", "{work}2027-01-29,acme,1,{kind},\n")
    lines = warnings_in(bill("2027-01")).map(line => "- {line}\n").join("")
    expect bill_unheard("2027-01 --replace")
      == CommandResult { exit_code: 3, stderr: summary_lost("2027-01") + lines }
  })
}

test "a --replace that only discards corrections says so, even if the summary is lost"
    with scenarios {
  with_changed_months(() => {
    _ = bill("2026-12 --adjust")
    result = bill_unheard("2026-12 --replace")
    expect result.exit_code == 3
      and result.stderr.contains(
        "- birch's 2026-12 was billed as -60.00 (0:00 logged, 0:00 carried), but is now 0.00 (0:00 logged, 0:00 carried). {resend}\n"
      )
  })
}

const most_changes = 50

test "whatever fails, a --replace says that a bill has changed just when it has" with scenarios {
  (can_print, changes_that_work) = (each(true, false), each(0..=most_changes))
  with_example(() => {
    _ = bill("2026-11")
    before = read_file("out/2026-11/billed.json")
    write_file("work", "{work}{late_work}")
    scenarios.main_host().edit_disk(disk => { disk.failing_changes = [changes_that_work] })
    result = if can_print { bill("2026-11 --replace") } else { bill_unheard("2026-11 --replace") }
    has_changed = read_file("out/2026-11/billed.json") != before
    expect (result.stdout + result.stderr).contains(acme_corrected) == has_changed

    // The last choice comes after all of a run's changes, so each of them has failed in turn.
    if changes_that_work == most_changes {
      expect has_changed and scenarios.main_host().edit_disk(disk => disk.failing_changes.size) == 1
    }
  })
}
