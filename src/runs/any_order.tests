// Compares series of runs with adjust_model, as months are billed, replaced and corrected in any
// order, and the two files change between them.
import csv
import server/scenarios { CommandResult, read_file, write_file }
import ../adjust_model { Inputs, MonthIndex, Revision, Saved, Verdict }
import ../model { Account, Deal, DrawnAccounts, Job, World }
import ./fixtures { resend, with_example }
import ./harness { bill_from, saved_files, warnings_in }

// What a run did, in the model's terms.
fn verdict(result: CommandResult, month: Str) -> Verdict {
  if result.exit_code != 0 { return Verdict { exit_code: result.exit_code } }
  totals = result.stdout.cut_text("\n\n").0.lines()
  changes = warnings_in(result).filter(line => line.contains(" was billed as "))
  Verdict {
    rows: totals[1..].map(row => "{row.cut(' ').0} {row.split_text("  ").last()?.trim() else ""}"),
    changed_bills: Set.of(
      changes.filter_map(line => line.strip_suffix(" {resend}").map(start => "{start}"))
    ),
    changed_months: changes.filter(line => not line.ends_with(resend)),
    pages: Set.of(saved_files().keys().filter_map(path => {
      path.strip_prefix("out/{month}/{month}-")?.strip_suffix(".html").map(page => "{page}")
    })),
  }
}

// All that the import files charge some ids for one month, in cents.
fn booked(month: Int, except_in: Int?, is_wanted: fn(Str) -> Bool) -> Int {
  var cents = 0
  for billed_in, name in model.month_names {
    if except_in == billed_in { continue }
    for row in csv.rows(read_file("out/{name}/import.csv") else continue, ',') {
      corrected =
        model.calendar.find_where(((title, _)) => row[4].starts_with("Correction to {title}."))
      if is_wanted(row[1].trim_prefix("{name}-")) and (corrected else billed_in) == month {
        cents += row[6].replace(".", "").to_int() else panic("not an amount")
      }
    }
  }

  cents
}

data Turn { revision: Revision, month: MonthIndex, adjust: Bool }

fn check_turns(original: [Account], turns: [Turn]) {
  with_example(() => {
    // With --out already there, a run that's refused for two reasons gives the model's.
    write_file("out/notes.txt", "")
    var inputs = Inputs { accounts: original }, saved = Saved()
    for turn in turns {
      inputs.revise(turn.revision, original)
      (world, name, before) = (inputs.world(), model.month_names[turn.month], saved_files())
      result = bill_from(world, "{name} --replace{if turn.adjust { " --adjust" } else { "" }}")
      expect verdict(result, name) == saved.bill(world, turn.month, turn.adjust)

      // No other month's folder changes, and a refused run changes none.
      after = saved_files()
      for path in before.keys() + after.keys() {
        if result.exit_code == 0 and path.starts_with("out/{name}/") { continue }
        expect after.get(path) == before.get(path)
      }

      // Nothing has been billed twice or lost, going by the books alone.
      if not turn.adjust or result.exit_code == 2 { continue }

      // A month that no agreement covers keeps its corrections, if it would only withdraw them.
      refused: Int? = if result.exit_code == 1 { turn.month } else { none }
      for month, clients in adjust_model.todays(world)[..turn.month] {
        if not saved.has(month) { continue }
        for id, _ in world.accounts {
          owed = clients.get(id)?.cents else 0
          expect booked(month, refused, other => other == id) == owed

          // Nor has a client who owes for the month been charged for it under another id.
          if owed == 0 { continue }
          expect booked(month, refused, other => model.first_id(other) == model.first_id(id))
            == owed
        }
      }
    }
  })
}

test "in whatever order months are billed and replaced, --adjust settles each earlier one" (
  first: Account,
  others: DrawnAccounts,
  turns: [Turn; 8],
) with scenarios {
  set_time_limit(120s)
  check_turns(World.drawn([(first, true)] + others.first_items(2)).accounts.values(), turns)
}

// The second leaves at the end of the first month.
fn one_stays_and_one_leaves() -> List<Account> {
  deal = Deal { fee: 10_000, minutes: 60, rate: 6000, design_rate: none, lifetime: 0, limit: none }
  stays = Account { start: 0, end: none, deal, changes: [], pauses: [], jobs: [] }
  [stays, Account { ..stays, end: 30 }]
}

// Drawn turns seldom correct one month twice. Here the first month gets late work before each run,
// which changes only its hours the first time.
test "--adjust settles a month in every order of four runs that correct it" with scenarios {
  set_time_limit(120s)
  late = Revision.late_work(each(0, 1), Job { day: 5, minutes: 40, is_design: false })
  var turns: List<Turn> = [Turn { revision: :unchanged, month: 0, adjust: false }]
  for _ in 0..3 {
    turns.push(Turn { revision: late, month: each(1, 2, 3), adjust: true })
  }

  turns.push(Turn { revision: :all_undone, month: each(0, 1, 2, 3), adjust: each(true, false) })
  check_turns(one_stays_and_one_leaves(), turns)
}

// The second client may be left out of the first month, so that only a correction records them.
test "whenever an id changes, no month is billed under both ids" with scenarios {
  set_time_limit(120s)
  check_turns(one_stays_and_one_leaves(), [
    Turn { revision: each(:unchanged, :last_client_removed), month: 0, adjust: false },
    Turn { revision: :all_undone, month: each(1, 3), adjust: true },
    Turn { revision: :new_id(each(0, 1)), month: each(0, 1, 2), adjust: each(true, false) },
    Turn { revision: each(:unchanged, :all_undone), month: 3, adjust: true },
  ])
}
