// These tests run the real main on a simulated machine, with the files in example/.
import csv
import server/scenarios { CommandResult, read_file, run_command, write_file }
import ./adjust_model { Inputs, MonthIndex, Revision, Saved, Verdict }
import ./model { Account, Deal, DrawnAccounts, Job, World }
import ./runs/fixtures {
  acme, agreements, client, january_totals, no_earlier, no_work, northlight, resend, with_example,
  with_example_billed, work,
}
import ./runs/harness {
  bill, bill_from, billed, check_refused, check_summary, correction, files, posted, refusal,
  save_record, saved_files, warnings_in, with_files,
}

test "lists an input's mistakes with their lines" with scenarios {
  with_example(() => {
    write_file("work", "{work}2027-01-29,acne,1,,\n2027-01-29,cove,1,,\n")
    expect bill("2027-01") == refusal([
      `work:18: no agreement has the id "acne"`,
      "work:19: cove's agreement ends on 2027-01-20, before this work on 2027-01-29",
    ])

    write_file("terms", "{agreements}fee: 1\n")
    expect bill("2027-01") == refusal(["terms:48: fee was already given on line 45"])
    expect read_file("out/2027-01/import.csv") is none
  })
}

test "a due date has to be on the calendar" with scenarios {
  with_example(() => {
    write_file("terms", agreements.replace("payment days: 30", "payment days: 9999999"))
    expect bill("2027-01") == refusal(["the invoices would be due after the year 9999"])
  })
}

test "charges that are too large to add up are refused" with scenarios {
  with_example(() => {
    write_file("terms", agreements.replace("overage: 165", "overage: 1,000,000,000"))
    write_file("work", "{work}" + "2027-01-13,cove,1000000,,\n".repeat(100))
    expect bill("2027-01") == refusal(["the charges are too large to add up"])
    expect read_file("out/2027-01/import.csv") is none
  })
}

test "a missing or unreadable file, or a wrong month, exits with 2" with scenarios {
  with_example(() => {
    expect run_command("2027-01 --agreements x --log work --out out")
      == CommandResult { exit_code: 2, stderr: "retainer: x: no such file or folder\n" }
    expect bill("2027-13").exit_code == 2
    expect run_command("--help").stdout.contains("usage")

    write_file("work", [0xe9])
    expect bill("2027-01") == CommandResult {
      exit_code: 2,
      stderr: "retainer: work: it isn't UTF-8 text. Save it again, and choose UTF-8\n",
    }
  })
}

// What a run did, in the model's terms.
fn verdict(result: CommandResult, month: Str) -> Verdict {
  if result.exit_code != 0 { return Verdict { exit_code: result.exit_code } }
  totals = result.stdout.cut_text("\n\n").0.lines()
  changes = warnings_in(result).filter(line => line.contains(" was billed as "))
  Verdict {
    rows: totals[1..].map(row => "{row.cut(' ').0} {row.split_text("  ").last()?.trim() else ""}"),
    changed_bills: Set.of(
      changes.filter_map(line => line.strip_suffix(" {resend}").map(start => "{start}"))
    ),
    changed_months: changes.filter(line => not line.ends_with(resend)),
    pages: Set.of(saved_files().keys().filter_map(path => {
      path.strip_prefix("out/{month}/{month}-")?.strip_suffix(".html").map(page => "{page}")
    })),
  }
}

// All that the import files charge some ids for one month, in cents.
fn booked(month: Int, except_in: Int?, is_wanted: fn(Str) -> Bool) -> Int {
  var cents = 0
  for carrier, name in model.month_names {
    if except_in == carrier { continue }
    for row in csv.rows(read_file("out/{name}/import.csv") else continue, ',') {
      corrected =
        model.calendar.find_where(((title, _)) => row[4].starts_with("Correction to {title}."))
      if is_wanted(row[1].trim_prefix("{name}-")) and (corrected else carrier) == month {
        cents += row[6].replace(".", "").to_int() else panic("not an amount")
      }
    }
  }

  cents
}

data Turn { revision: Revision, month: MonthIndex, adjust: Bool }

fn check_turns(original: [Account], turns: [Turn]) {
  with_example(() => {
    // With --out already there, a run that's refused for two reasons gives the model's.
    write_file("out/notes.txt", "")
    var inputs = Inputs { accounts: original }, saved = Saved()
    for turn in turns {
      inputs.revise(turn.revision, original)
      (world, name, before) = (inputs.world(), model.month_names[turn.month], saved_files())
      result = bill_from(world, "{name} --replace{if turn.adjust { " --adjust" } else { "" }}")
      expect verdict(result, name) == saved.bill(world, turn.month, turn.adjust)

      // No other month's folder changes, and a refused run changes none.
      after = saved_files()
      for path in before.keys() + after.keys() {
        if result.exit_code == 0 and path.starts_with("out/{name}/") { continue }
        expect after.get(path) == before.get(path)
      }

      // Nothing has been billed twice or lost, going by the books alone.
      if not turn.adjust or result.exit_code == 2 { continue }

      // A month that no agreement covers keeps its corrections, if it would only withdraw them.
      refused: Int? = if result.exit_code == 1 { turn.month } else { none }
      for month, clients in adjust_model.todays(world)[..turn.month] {
        if not saved.has(month) { continue }
        for id, _ in world.accounts {
          owed = clients.get(id)?.cents else 0
          expect booked(month, refused, other => other == id) == owed

          // Nor has a client who owes for the month been charged for it under another id.
          if owed == 0 { continue }
          expect booked(month, refused, other => model.first_id(other) == model.first_id(id))
            == owed
        }
      }
    }
  })
}

test "in whatever order months are billed and replaced, --adjust settles each earlier one" (
  first: Account,
  others: DrawnAccounts,
  turns: [Turn; 8],
) with scenarios {
  set_time_limit(120s)
  check_turns(World.drawn([(first, true)] + others.first_items(2)).accounts.values(), turns)
}

// The second leaves at the end of the first month.
fn one_stays_and_one_leaves() -> List<Account> {
  deal = Deal { fee: 10_000, minutes: 60, rate: 6000, design_rate: none, lifetime: 0, limit: none }
  stays = Account { start: 0, end: none, deal, changes: [], pauses: [], jobs: [] }
  [stays, Account { ..stays, end: 30 }]
}

// Drawn turns seldom correct one month twice. Here the first month gets late work before each run,
// which changes only its hours the first time.
test "--adjust settles a month in every order of four runs that correct it" with scenarios {
  set_time_limit(120s)
  late = Revision.late_work(each(0, 1), Job { day: 5, minutes: 40, is_design: false })
  var turns: List<Turn> = [Turn { revision: :unchanged, month: 0, adjust: false }]
  for _ in 0..3 {
    turns.push(Turn { revision: late, month: each(1, 2, 3), adjust: true })
  }

  turns.push(Turn { revision: :all_undone, month: each(0, 1, 2, 3), adjust: each(true, false) })
  check_turns(one_stays_and_one_leaves(), turns)
}

// The second client may be left out of the first month, so that only a correction records them.
test "whenever an id changes, no month is billed under both ids" with scenarios {
  set_time_limit(120s)
  check_turns(one_stays_and_one_leaves(), [
    Turn { revision: each(:unchanged, :last_client_removed), month: 0, adjust: false },
    Turn { revision: :all_undone, month: each(1, 3), adjust: true },
    Turn { revision: :new_id(each(0, 1)), month: each(0, 1, 2), adjust: each(true, false) },
    Turn { revision: each(:unchanged, :all_undone), month: 3, adjust: true },
  ])
}

fn renamed(old_ids: Str, new_ids: Str) -> Text {
  "--adjust would bill {new_ids} for months that were billed to {old_ids}, which the agreements no longer have. Restore the old id, in both files"
}

test "a renamed client isn't billed again" with scenarios {
  with_example_billed(() => {
    write_file("terms", agreements.replace("acme", "acme2"))
    write_file("work", work.replace("acme", "acme2"))
    check_refused("2027-02 --adjust", renamed("acme", "acme2"))

    // Having a later month under the new id doesn't help.
    expect bill("2027-02").exit_code == 0
    check_refused("2027-03 --adjust", renamed("acme", "acme2"))

    write_file("terms", agreements)
    write_file("work", work)
    expect bill("2027-02 --replace --adjust").exit_code == 0
    expect posted("2027-02", "acme") == ["4000.00 to 4000"]
  })
}

test "a refused rename names just the ids that came and went, and a later newcomer is welcome"
    with scenarios {
  totals = """
    Client  Logged  Covered  Charged  Carried       USD
    birch     0:00     0:00     0:00     0:00    740.00
    cove      2:00     2:00     0:00     0:00    500.00
    Total                                      1,240.00
    """
  (apex, birch) = (client("apex", 1000, 10, 150), client("birch", 620, 4, 120))
  log = "date,client,hours\n2026-10-05,apex,8\n2026-10-06,birch,1\n"
  with_files(northlight + apex + birch, log, () => {
    save_record("2026-10", [billed("acme", 1000, 480), billed("birch", 620, 60)])
    check_refused("2026-11 --adjust", renamed("acme", "apex"))

    write_file("terms", northlight + apex + birch.replace("birch", "beech"))
    write_file("work", no_work)
    check_refused("2026-11 --adjust", renamed("acme and birch", "apex and beech"))

    write_file("terms", northlight + birch + client("cove", 500, 5, 100, "2026-11-01"))
    write_file(
      "work",
      "date,client,hours\n2026-10-06,birch,1\n2026-10-21,birch,4\n2026-11-03,cove,2\n",
    )
    check_summary("2026-11 --adjust", totals, [
      "birch's 2026-10 was billed as 620.00 (1:00 logged, 0:00 carried), but is now 740.00 (5:00 logged, 0:00 carried). Corrected by 120.00.",
    ])
  })
}

test "a saved correction records an id for its month, unless the run replaces that correction"
    with scenarios {
  beech = client("beech", 620, 4, 120) + "end: 2026-10-31\n"
  birch_corrected =
    billed("birch", 0, 0, has_statement: false, corrections: [correction("2026-10", 620, 60, 1)])
  log = "date,client,hours\n2026-10-05,acme,8\n2026-10-06,beech,1\n"
  with_files(northlight + acme + beech, log, () => {
    save_record("2026-10", [billed("acme", 1000, 480)])
    save_record("2026-11", [billed("acme", 1000, 0), birch_corrected])
    check_refused("2026-12 --adjust", renamed("birch", "beech"))
    expect bill("2026-11 --replace --adjust").exit_code == 0
    expect posted("2026-11", "beech") == ["620.00 to 4010"]
  })
}

test "a file or folder that's given twice is refused, in any form" with scenarios {
  (option, value) = each(("--log", "work"), ("--agreements", "terms"), ("--out", "out"))
  again = "{option}{each(" ", "=")}{value}{each("", "2")}"
  arguments = each("{again} 2027-01 {files}", "2027-01 {files} {again}")
  with_example(() => {
    write_file("terms2", agreements)
    write_file("work2", "date,client,hours,kind\n2027-01-07,acme,5,design\n")
    result = run_command(arguments)
    expect result.exit_code == 2 and result.stdout == ""
    expect result.stderr.starts_with("retainer: {option} was given twice")
    expect read_file("out/2027-01/import.csv") is none
    expect read_file("out2/2027-01/import.csv") is none
  })
}

test "a flag may be given twice, since that drops nothing" with scenarios {
  flag = each("--replace", "--adjust")
  with_example(() => {
    check_summary("2027-01 {flag} {flag}", january_totals, [no_earlier])
  })
}
