// Runs that are refused because a month has been corrected or a record can't be read, and which
// refusal comes first.
import server/scenarios { CommandResult, remove_file, write_file }
import ./fixtures {
  acme, client, late_log, late_work, leaving_birch, no_work, northlight, with_changed_months,
  with_example, work,
}
import ./harness {
  Held, bill, billed, check_refused, correction, damage_record, move_away, refusal, save_record,
  with_files,
}

fn corrected_in(month: Str, correctors: Str) -> Text {
  "{month} was corrected in {correctors}, so billing it again would charge the difference twice. Bill a later month with --adjust"
}

test "a corrected month can't be replaced, until its corrections are discarded" with scenarios {
  with_changed_months(() => {
    _ = bill("2026-12 --adjust")
    check_refused("2026-10 --replace", corrected_in("2026-10", "2026-12"))
    write_file("work", late_log.replace("acme,7:00", "acme,5:00"))
    _ = bill("2027-01 --adjust")
    check_refused("2026-10 --replace --adjust", corrected_in("2026-10", "2026-12 and 2027-01"))
    for month in ["2026-12", "2027-01", "2026-10"] {
      expect bill("{month} --replace").exit_code == 0
    }
  })
}

test "a month can't be replaced after a correction of 0.00, even for a client who's been removed"
    with scenarios {
  with_example(() => {
    _ = bill("2026-11")
    write_file("work", "{work}2026-11-20,acme,1,,\n")
    _ = bill("2026-12 --adjust")
    write_file("terms", northlight + leaving_birch)
    write_file("work", no_work)
    check_refused("2026-11 --replace", corrected_in("2026-11", "2026-12"))
  })
}

test "a corrected month can't be billed again by moving its folder away" with scenarios {
  with_changed_months(() => {
    _ = bill("2026-12 --adjust")
    move_away("2026-10")
    expect not scenarios.main_host().edit_disk(disk => disk.is_folder("out/2026-10"))
    check_refused("2026-10", corrected_in("2026-10", "2026-12"))
  })
}

fn unreadable(months: Str) -> Text {
  "billed.json can't be read in {months}, and may hold corrections. Restore it, or leave out --adjust"
}

fn unreadable_after(month: Str, later: Str, action: Str = "replace") -> Text {
  "billed.json can't be read in {later}, and may hold corrections. Restore it before you {action} {month}"
}

test "--adjust needs the record of every other saved month, earlier or later" with scenarios {
  (month, held) =
    (each("2026-09", "2027-01"), each(Held.damaged_record, :empty_folder, :plain_file))
  with_changed_months(() => {
    held.put_in_place(month)
    if held.is_saved() and month == "2027-01" {
      check_refused("2026-12 --adjust", unreadable_after("2026-12", month, "bill"))
    } else if held.is_saved() {
      check_refused("2026-12 --adjust", unreadable(month))
      expect bill("2026-12").exit_code == 0
    } else {
      expect bill("2026-12 --adjust").stdout.contains(" 1,690.00\n")
    }
  })
}

test "--adjust names each month whose record can't be read" with scenarios {
  with_changed_months(() => {
    damage_record("2026-11")
    check_refused("2026-12 --adjust", unreadable("2026-11"))
    scenarios.main_host().edit_disk(disk => { disk.denied = ["out/2026-10"] })
    check_refused("2026-12 --adjust", unreadable("2026-10 and 2026-11"))
  })
}

test "late work isn't charged twice while the record of its correction can't be read"
    with scenarios {
  with_example(() => {
    _ = bill("2026-11")
    write_file("work", "{work}{late_work}")
    expect bill("2026-12 --adjust").stdout.contains("Corrected by 450.00.")
    damage_record("2026-12")
    check_refused("2026-11 --replace", unreadable_after("2026-11", "2026-12"))
  })
}

test "replacing a saved month needs the record of every later one" with scenarios {
  (flags, held) = (each("--replace", "--replace --adjust"), each(Held.all))
  with_changed_months(() => {
    held.put_in_place("2027-01")
    if held.is_unreadable() {
      check_refused("2026-10 {flags}", unreadable_after("2026-10", "2027-01"))
    } else {
      expect bill("2026-10 {flags}").exit_code == 0
    }
  })
}

test "billing a month that has no folder needs the record of every later one" with scenarios {
  (flags, held) = (each("", " --replace", " --adjust"), each(Held.all))
  with_files(northlight + acme, "date,client,hours\n2026-10-05,acme,13\n", () => {
    held.put_in_place("2026-11")
    result = bill("2026-10{flags}")
    if held.is_unreadable() {
      message = unreadable_after("2026-10", "2026-11", "bill")
      expect result == CommandResult { exit_code: 2, stderr: "retainer: {message}\n" }
      expect not scenarios.main_host().edit_disk(disk => disk.is_folder("out/2026-10"))
    } else {
      expect result.exit_code == 0
    }
  })
}

test "each later unreadable record is named, before any advice to move the month's folder away"
    with scenarios {
  with_changed_months(() => {
    for month in ["2026-10", "2026-12"] { damage_record(month) }
    scenarios.main_host().edit_disk(disk => { disk.denied = ["out/2026-11"] })
    check_refused("2026-10 --replace", unreadable_after("2026-10", "2026-11 and 2026-12"))
  })
}

test "a plain --replace needs no earlier record" with scenarios {
  with_changed_months(() => {
    damage_record("2026-10")
    expect bill("2026-11 --replace").exit_code == 0
    expect bill("2026-12 --replace").exit_code == 0
  })
}

const october_exists = "out/2026-10 already exists. To bill that month again, add --replace"

fn with_october_saved(scene: fn()) {
  with_files(northlight + acme, "date,client,hours\n2026-10-05,acme,13\n", () => {
    save_record("2026-10", [billed("acme", 1000, 360)])
    scene()
  })
}

test "a missing --replace, or a missing agreement, comes before a later unreadable record"
    with scenarios {
  with_october_saved(() => {
    damage_record("2026-11")
    check_refused("2026-10", october_exists)
    expect bill("2026-09") == refusal(["no agreement covers 2026-09"])

    // With --adjust, it takes the records to tell whether there's anything to bill.
    check_refused("2026-09 --adjust", unreadable_after("2026-09", "2026-11", "bill"))
  })
}

test "a month's refusals come in order, each once the one before has been dealt with"
    with scenarios {
  fix = correction("2026-10", 450, 780, 1)
  with_october_saved(() => {
    write_file("out/2026-10/signed.pdf", "Signed.\n")
    save_record("2026-11", [billed("acme", 1000, 0, corrections: [fix])])
    for month in ["2026-09", "2026-12"] { damage_record(month) }

    check_refused("2026-10 --adjust", october_exists)
    check_refused("2026-10 --replace --adjust", unreadable_after("2026-10", "2026-12"))
    move_away("2026-12")
    check_refused("2026-10 --replace --adjust", corrected_in("2026-10", "2026-11"))
    move_away("2026-11")
    for flags in ["--replace", "--replace --adjust"] {
      check_refused(
        "2026-10 {flags}",
        "replacing out/2026-10 would delete signed.pdf. Move that out first",
      )
    }

    remove_file("out/2026-10/signed.pdf")
    check_refused("2026-10 --replace --adjust", unreadable("2026-09"))
  })
}

test "a month that can't be worked out is refused before its folder is looked at" with scenarios {
  flag = each("", " --adjust")
  dear = ["acme", "birch"].map(id => client(id, 1000, 10, 1_000_000_000))

  // Either one invoice is too large, or only the sum of two is.
  rows = "2026-10-05,acme,1000000\n2026-10-05,{each("acme", "birch")},1000000\n".repeat(50)
  with_october_saved(() => {
    write_file("terms", northlight + "payment days: 9999999\n" + acme)
    expect bill("2026-10{flag}") == refusal(["the invoices would be due after the year 9999"])

    write_file("terms", northlight + dear.join(""))
    write_file("work", no_work + rows)
    expect bill("2026-10{flag}") == refusal(["the charges are too large to add up"])
  })
}
