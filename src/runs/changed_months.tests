// Noticing that a saved month no longer comes out as it was billed.
import server/scenarios { remove_file, write_file }
import ../adjust_model { Told }
import ../model { Account, DrawnAccounts, World }
import ./fixtures { agreements, no_december, no_earlier, with_example, work }
import ./harness { bill, bill_from, damage_record, subjects, warnings_in }

test "warns when late work changes a month that was billed, until it's billed again"
    with scenarios {
  with_example(() => {
    _ = bill("2026-12")
    expect warnings_in(bill("2027-01")).is_empty()

    write_file("work", "{work}2026-12-30,cove,2,,Late entry\n")
    expect warnings_in(bill("2027-02")) == [
      "cove's 2026-12 was billed as 620.00 (4:00 logged, 0:00 carried), but is now 950.00 (6:00 logged, 0:00 carried). Undo that edit, or bill a later month with --adjust.",
    ]

    _ = bill("2026-12 --replace")
    expect warnings_in(bill("2027-03")).is_empty()
  })
}

test "billing a month again for one client says who else's bill has changed" with scenarios {
  with_example(() => {
    _ = bill("2026-12")
    write_file("work", "{work}2026-12-30,cove,2,,The correction\n2026-12-30,acme,20,,Unnoticed\n")
    expect warnings_in(bill("2026-12 --replace")) == [
      no_earlier,
      "acme's 2026-12 was billed as 3,000.00 (17:00 logged, 7:00 carried), but is now 4,950.00 (37:00 logged, 0:00 carried). Send them the correction, and update the books.",
      "cove's 2026-12 was billed as 620.00 (4:00 logged, 0:00 carried), but is now 950.00 (6:00 logged, 0:00 carried). Send them the correction, and update the books.",
      "Left for later months: 9 entries, up to 2027-01-28.",
    ]
  })
}

test "correcting a month warns of the later ones that it changes" with scenarios {
  with_example(() => {
    _ = bill("2027-01")
    write_file("work", "{work}2026-12-30,acme,1,,Late entry\n")
    lines = warnings_in(bill("2026-12"))
    expect lines[0] == no_earlier and lines[1].starts_with("acme's 2027-01 was billed as 4,718.21")
  })
}

test "warns of a client who was left out of a month, and of a damaged record" with scenarios {
  with_example(() => {
    _ = bill("2026-11")
    write_file("terms", agreements.replace("start: 2026-12-01", "start: 2026-11-01"))
    lines = warnings_in(bill("2027-01"))
    expect lines[0] == no_december and lines[1].starts_with("cove's 2026-11 was billed as 0.00")

    damage_record("2026-11", "[")
    expect warnings_in(bill("2027-02"))
      == [no_december, "2026-11 couldn't be checked for late changes: its billed.json is damaged"]
  })
}

test "warns of a client who was billed for a month before their new start" with scenarios {
  with_example(() => {
    _ = bill("2026-12")
    write_file("terms", agreements.replace("start: 2026-12-01", "start: 2027-01-01"))
    write_file("work", work.replace("2026-12-08,cove", "2027-01-08,cove"))
    expect subjects(bill("2027-01")) == ["cove's 2026-12"]
  })
}

table Edit     | before: Str      | after: Str          | client: Str {
  only_total   | "fee: 620"       | "fee: 630"          | "cove"
  only_carried | "limit: 9"       | "limit: 8"          | "birch"
  only_logged  | "12-10,birch,1," | "12-10,birch,1:01," | "birch"
}

test "a change to just a month's total, hours carried or hours logged is noticed" with scenarios {
  made = each(Edit.all)
  with_example(() => {
    _ = bill("2026-12")
    write_file("terms", agreements.replace(made.before, made.after))
    write_file("work", work.replace(made.before, made.after))
    expect subjects(bill("2027-01")) == ["{made.client}'s 2026-12"]
  })
}

test "every client and month is checked, whatever else is in the folder" with scenarios {
  with_example(() => {
    for month in ["2026-10", "2026-11", "2026-12", "2027-01"] { _ = bill(month) }
    write_file("out/2026 notes.txt", "")
    remove_file("out/2026-10/billed.json")
    write_file("terms", agreements.replace("fee: 1,200", "fee: 1,300").replace("620", "630"))
    expect subjects(bill("2026-11 --replace")) == [
      "birch's 2026-11",
      "birch's 2026-12",
      "birch's 2027-01",
      "cove's 2026-12",
      "cove's 2027-01",
      "Left for later months: 13 entries, up to 2027-01-28.",
      "2026-10 couldn't be checked for late changes: out/2026-10/billed.json: no such file or folder",
    ]
  })
}

// One client stays as they are. The others are added, removed, or changed in any way.
test "the next run names just the clients whose bill has changed, whichever month it's for" (
  kept: Account,
  first: DrawnAccounts,
  second: DrawnAccounts,
  is_same_month: Bool,
) with scenarios {
  before = World.drawn([(kept, true)] + first.first_items(3))
  after = World.drawn([(kept, true)] + second.first_items(3))
  var ids = Set.of(after.accounts.keys())

  // A client who has left the agreements matters only once their pages are about to be deleted.
  if is_same_month { ids.extend(before.accounts.keys()) }
  (then, now) = (adjust_model.todays(before)[1], adjust_model.todays(after)[1])
  changed = ids.filter(id => (then.get(id) else Told {}) != (now.get(id) else Told {}))
  with_example(() => {
    expect bill_from(before, "2028-01").exit_code == 0
    result = bill_from(after, if is_same_month { "2028-01 --replace" } else { "2028-02" })
    expect subjects(result)
        .filter_map(subject => subject.strip_suffix("'s 2028-01").map(id => "{id}"))
        .sorted()
      == changed.keys().sorted()
  })
}
