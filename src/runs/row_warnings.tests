// The summary's warnings about rows of the log, in the billed month and in corrected ones.
import server/scenarios { CommandResult, run_command, write_file }
import ./fixtures { acme, client, no_earlier, northlight, with_example, with_example_billed, work }
import ./harness { bill, billed, check_summary, save_record, subjects, warnings_in, with_files }

test "warns of repeated rows, paused work, unknown kinds and work that's left" with scenarios {
  with_example(() => {
    rows = """
      2026-12-10,birch,1,,Holiday opening hours
      2027-01-14,birch,1:30,,January sale banner
      2027-01-04,birch,0:10,,Urgent fix
      2027-01-29,acme,1,desgin,Poster
      2027-02-01,acme,1,,Planning
      2072-01-30,acme,1,,Poster
      """
    write_file("work", "{work}{rows}")
    expect warnings_in(bill("2027-01")) == [
      no_earlier,
      "Line 19 of the log is the same as line 13. Both were counted.",
      `acme has no rate for "desgin", so the standard one was charged.`,
      "birch was paused on 2027-01-04, but 0:10 was logged and counted.",
      "Left for later months: 2 entries, up to 2072-01-30.",
    ]
  })
}

test "doesn't warn of work on the last day, or of a kind that changes no price" with scenarios {
  with_example(() => {
    rows = "2027-01-31,birch,1,,\n2027-01-02,acme,1,meeting,\n2027-01-19,cove,1,meeting,\n"
    write_file("work", "{work}{rows}")
    result = bill("2027-01")
    expect result.exit_code == 0 and warnings_in(result) == [no_earlier]
  })
}

test "the log's text can't send commands to the terminal" with scenarios {
  with_example(() => {
    write_file("work", "{work}2027-01-29,acme,1,\u{1b}[2J,\n")
    result = bill("2027-01")
    expect warnings_in(result).size == 2 and warnings_in(result)[0] == no_earlier
    expect not result.stdout.contains("\u{1b}")
  })
}

fn row_warnings(result: CommandResult) -> List<Text> {
  warnings_in(result).filter(line => line.ends_with(" counted.") or line.ends_with(" charged."))
}

test "--adjust warns of a row that was pasted again into a billed month" with scenarios {
  with_example_billed(() => {
    write_file("work", "{work}{work.lines()[13]}\n")
    result = bill("2027-02 --adjust")
    expect result.stdout.contains("Corrected by 1,308.75.")
    expect row_warnings(result) == ["Line 18 of the log is the same as line 14. Both were counted."]
  })
}

test "--adjust warns of the rows of each month that it corrects, even by 0.00, and no other earlier ones"
    with scenarios {
  clients = [
    acme + "overage for design: 175\n",
    client("birch", 620, 4, 120) + "pause: 2026-10-17 to 2026-10-31\n",
    client("cove", 500, 5, 100),
  ]
  log = """
    date,client,hours,kind,description
    2026-10-05,acme,8,,Site audit
    2026-10-06,birch,1,,Newsletter
    2026-10-07,cove,1,,Call
    2026-10-07,cove,1,,Call
    2026-11-10,acme,10,,Pages
    2026-12-02,cove,2,,Menu
    2026-10-05,acme,8,,Site audit
    2026-12-02,cove,2,,Menu
    2026-10-29,acme,1,desing,Logo
    2026-11-24,acme,3,desing,Artwork
    2026-10-20,birch,0:30,,Urgent fix
    """
  totals = """
    Client  Logged  Covered  Charged  Carried       USD
    acme      0:00     0:00     0:00     0:00  2,500.00
    birch     0:00     0:00     0:00     0:00    620.00
    cove      4:00     4:00     0:00     0:00    500.00
    Total                                      3,620.00
    """
  with_files(northlight + clients.join(""), log, () => {
    save_record("2026-10", [
      billed("acme", 1000, 480),
      billed("birch", 320, 60),
      billed("cove", 500, 120),
    ])
    save_record("2026-11", [
      billed("acme", 1000, 600),
      billed("birch", 620, 0),
      billed("cove", 500, 0),
    ])
    check_summary("2026-12 --adjust", totals, [
      "acme's 2026-10 was billed as 1,000.00 (8:00 logged, 0:00 carried), but is now 2,050.00 (17:00 logged, 0:00 carried). Corrected by 1,050.00.",
      "acme's 2026-11 was billed as 1,000.00 (10:00 logged, 0:00 carried), but is now 1,450.00 (13:00 logged, 0:00 carried). Corrected by 450.00.",
      "birch's 2026-10 was billed as 320.00 (1:00 logged, 0:00 carried), but is now 320.00 (1:30 logged, 0:00 carried). Corrected by 0.00.",
      "Line 8 of the log is the same as line 2. Both were counted.",
      "Line 9 of the log is the same as line 7. Both were counted.",
      `acme has no rate for "desing", so the standard one was charged.`,
      "birch was paused on 2026-10-20, but 0:30 was logged and counted.",
    ])
  })
}

test "a client's paused work comes by date, and before their kinds, across the months"
    with scenarios {
  paused = client("acme", 1000, 0, 150) + "overage for design: 175\npause: from 2026-10-20\n"
  with_files(northlight + paused, "date,client,hours,kind\n", () => {
    _ = bill("2026-10")
    write_file("work", "date,client,hours,kind\n2026-11-02,acme,2,art\n2026-10-21,acme,1,copy\n")
    expect row_warnings(bill("2026-11 --adjust")) == [
      "acme was paused on 2026-10-21, but 1:00 was logged and counted.",
      "acme was paused on 2026-11-02, but 2:00 was logged and counted.",
      `acme has no rate for "copy", so the standard one was charged.`,
      `acme has no rate for "art", so the standard one was charged.`,
    ]
  })
}

// Any of these may be repeated. Acme's hours are used up in each month where it has a kind.
table Doubtful    | row: Str {
  acme_november   | "2026-11-20,acme,20,desing,"
  acme_december   | "2026-12-20,acme,40,copy,"
  acme_january    | "2027-01-29,acme,1,desing,"
  acme_february   | "2027-02-03,acme,40,copy,"
  birch_october   | "2026-10-15,birch,0:10,,"
  birch_christmas | "2026-12-25,birch,0:10,,"
  birch_december  | "2026-12-22,birch,0:10,,"
  birch_january   | "2027-01-04,birch,0:10,,"
  cove_december   | "2026-12-09,cove,1,,"
  cove_january    | "2027-01-09,cove,0,,"
}

type DoubtfulRows = List<Doubtful> where it.size <= 8

fn repeated_line(warning: Str) -> Int? { (try warning.strip_prefix("Line ")).cut(' ').0.to_int() }

// What billing just this month, in another folder, would say of one client's rows.
fn warned_alone(id: Str, month: Str, log: Str) -> List<Text> {
  result = run_command("{month} --agreements terms --log work --out {id}-{month}")
  row_warnings(result).filter(line => {
    if repeated_line(line) is some(number) {
      log.lines()[number - 1].contains(",{id},")
    } else {
      line.starts_with("{id} ")
    }
  })
}

test "a run warns of each month that it bills or corrects as billing that month would" (
  early: DoubtfulRows,
  late: DoubtfulRows,
) with scenarios {
  set_time_limit(120s)
  earlier_months = ["2026-10", "2026-11", "2026-12", "2027-01"]
  billed_log = work + early.map(each => "{each.row}\n").join("")
  log = billed_log + late.map(each => "{each.row}\n").join("")
  with_example(() => {
    write_file("work", billed_log)
    for month in earlier_months { _ = bill(month) }
    write_file("work", log)
    result = bill("2027-02 --adjust")

    var expected = List<Text>()
    for id in ["acme", "birch", "cove"] {
      corrected = earlier_months.filter(month => subjects(result).has("{id}'s {month}"))
      for line in (corrected + ["2027-02"]).flat_map(month => warned_alone(id, month, log)) {
        if not (line.contains("no rate") and expected.has(line)) { expected.push(line) }
      }
    }

    expect result.exit_code == 0
    expect row_warnings(result)
      == expected.sorted_by(line => repeated_line(line) else Int.max_value())
  })
}
