// Naming the earlier months that haven't been billed, and which months count as saved.
import server/scenarios { write_file }
import ../model { Account, DrawnAccounts, World }
import ./fixtures {
  acme, agreements, client, first_run, no_december, no_earlier, northlight, with_example, work,
}
import ./harness {
  Held, bill, check_summary, damage_record, move_away, subjects, warnings_in, with_files,
}

test "a skipped month is named by every later run, until it's saved" with scenarios {
  with_example(() => {
    for month in ["2026-10", "2026-11"] { _ = bill(month) }
    for later in ["2027-01", "2027-02", "2027-01 --replace"] {
      expect warnings_in(bill(later)) == [no_december]
    }

    expect bill("2026-12").stdout.contains(" 4,394.19\n")
    expect warnings_in(bill("2027-03")).is_empty()
  })
}

test "a skipped month's amount is from today's files, and it comes before a correction"
    with scenarios {
  with_example(() => {
    for month in ["2026-11", "2027-01"] { _ = bill(month) }
    write_file("work", "{work}2026-12-30,cove,2,,\n2027-01-13,cove,1,,\n")
    expect subjects(bill("2027-01 --replace"))
      == ["2026-12 hasn't been billed. It comes to 4,724.19.", "cove's 2027-01"]
  })
}

test "a skipped month that's too large to add up stops nothing" with scenarios {
  // Either one invoice is too large, or only the sum of two is.
  rows = each(
    "2026-12-13,cove,1000000,,\n".repeat(100),
    "2026-12-13,cove,1000000,,\n2026-12-13,birch,1000000,,\n".repeat(50),
  )
  with_example(() => {
    dear = "overage: 1,000,000,000"
    write_file("terms", agreements.replace("overage: 165", dear).replace("overage: 140", dear))
    _ = bill("2026-11")
    write_file("work", "{work}{rows}")
    result = bill("2027-01")
    expect result.exit_code == 0
    expect warnings_in(result)
      == ["2026-12 hasn't been billed. Its charges are too large to add up."]
  })
}

test "a month that can't be looked up counts as saved, with a warning" with scenarios {
  with_example(() => {
    _ = bill("2026-11")
    scenarios.main_host().edit_disk(disk => { disk.denied = ["out/2026-11"] })
    expect warnings_in(bill("2027-01")) == [
      no_december,
      "2026-11 couldn't be checked for late changes: out/2026-11/billed.json: access is denied",
    ]
  })
}

// The first to start isn't the first in the file, and January comes to nothing.
fn with_two_clients(scene: fn()) {
  clients = [
    client("birch", 600, 4, 120, "2026-11-16") + "end: 2026-12-31\n",
    acme + "pause: 2027-01-01 to 2027-01-31\n",
  ]
  log = """
    date,client,hours
    2026-10-05,acme,4
    2026-11-10,acme,12
    2026-11-20,birch,2:30
    2026-12-08,acme,10
    """
  with_files(northlight + clients.join(""), log, scene)
}

const november_totals = """
  Client  Logged  Covered  Charged  Carried       USD
  birch     2:30     2:00     0:30     0:00    360.00
  acme     12:00    10:00     2:00     0:00  1,300.00
  Total                                      1,660.00
  """

const february_totals = """
  Client  Logged  Covered  Charged  Carried       USD
  acme      0:00     0:00     0:00     0:00  1,000.00
  Total                                      1,000.00
  """

const november_owed = "2026-11 hasn't been billed. It comes to 1,660.00."
const december_owed = "2026-12 hasn't been billed. It comes to 1,600.00."
const left_for_december = "Left for later months: 1 entry, up to 2026-12-08."

test "skipped months come oldest first, without one that comes to nothing" with scenarios {
  october_totals = """
    Client  Logged  Covered  Charged  Carried       USD
    acme      4:00     4:00     0:00     0:00  1,000.00
    Total                                      1,000.00
    """
  with_two_clients(() => {
    check_summary("2026-10", october_totals, [
      "Left for later months: 3 entries, up to 2026-12-08.",
    ])
    check_summary("2027-02", february_totals, [november_owed, december_owed])
    check_summary("2026-11", november_totals, [left_for_december])
    check_summary("2027-02 --replace", february_totals, [december_owed])
  })
}

test "months before the earliest saved one are mentioned only by a run with none before it"
    with scenarios {
  december_totals = """
    Client  Logged  Covered  Charged  Carried       USD
    birch     0:00     0:00     0:00     0:00    600.00
    acme     10:00    10:00     0:00     0:00  1,000.00
    Total                                      1,600.00
    """
  with_two_clients(() => {
    check_summary("2026-12", december_totals, [no_earlier])
    check_summary("2027-02", february_totals, [])
    check_summary("2026-11", november_totals, [no_earlier, left_for_december])
  })
}

test "a month whose record is damaged counts as saved" with scenarios {
  with_two_clients(() => {
    damage_record("2026-11")
    damaged = "2026-11 couldn't be checked for late changes: its billed.json is damaged"
    check_summary("2027-02", february_totals, [december_owed, damaged])
  })
}

// What the model says of the months before `current`. `held` has an item for each of its months.
fn reminders(world: World, held: [Held], current: Int) -> List<Text> {
  var lines = List<Text>(), has_begun = false
  for month, clients in world.model()[..current] {
    cents = clients.values().sum(expected => expected.figures.owed())
    if held[month].is_saved() {
      has_begun = true
    } else if has_begun and cents > 0 {
      amount = model.amount_text(cents)
      lines.push("{model.month_names[month]} hasn't been billed. It comes to {amount}.")
    }
  }

  first = world.model()[..current].find_where(clients => not clients.is_empty())
  if not has_begun and first is some(month) { return [first_run(model.month_names[month])] }
  lines
}

test "whatever is saved, a run begins by naming just the months that may be unbilled" (
  drawn: DrawnAccounts,
  held: [Held; 4],
  stays: Account,
) with scenarios {
  // One client stays to the end, so that the month after the model's can be billed.
  world = World.drawn([(Account { ..stays, end: none }, false)] + drawn.first_items(3))
  months = model.month_names.map(name => "{name}") + ["2028-04"]
  is_covered = world.model().map(clients => not clients.is_empty()) + [true]
  var there = held.map(each => each) + [Held.nothing]
  for at in 0..held.size {
    if there[at] is :billed and not is_covered[at] { there[at] = :empty_folder }
  }

  with_example(() => {
    write_file("terms", world.agreements_text())
    write_file("work", world.log_text())
    for at, month in months { there[at].put_in_place(month) }

    // The latest goes first, so that no run saves a month that the next one looks at.
    for at, month in reverse months {
      if not is_covered[at] or there[at] is :damaged_record | :plain_file { continue }
      for later in at + 1..months.size {
        if not there[later].is_unreadable() { continue }
        expect bill("{month} --replace").exit_code == 2
        move_away(months[later])
        there[later] = :nothing
      }

      result = bill("{month} --replace")
      there[at] = :billed
      (lines, expected) = (warnings_in(result), reminders(world, there, at))
      expect result.exit_code == 0 and lines.first_items(expected.size) == expected
      expect lines.count(line => line.contains("been billed") or line.starts_with("No earlier"))
        == expected.size
    }
  })
}
