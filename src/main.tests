// The command line, and the input that a run refuses. The other tests of whole runs are in runs/.
import server/scenarios { CommandResult, read_file, run_command, write_file }
import ./runs/fixtures {
  acme, agreements, january_totals, no_earlier, northlight, with_example, work,
}
import ./runs/harness { bill, check_summary, files, refusal, with_files }

test "lists an input's mistakes with their lines" with scenarios {
  with_example(() => {
    write_file("work", "{work}2027-01-29,acne,1,,\n2027-01-29,cove,1,,\n")
    expect bill("2027-01") == refusal([
      `work:18: no agreement has the id "acne"`,
      "work:19: cove's agreement ends on 2027-01-20, before this work on 2027-01-29",
    ])

    write_file("terms", "{agreements}fee: 1\n")
    expect bill("2027-01") == refusal(["terms:48: fee was already given on line 45"])
    expect read_file("out/2027-01/import.csv") is none
  })
}

test "a log whose ditto marks hide a row is refused" with scenarios {
  log = """
    date,client,hours,description
    2026-10-05,acme,8,Site audit
    2026-10-06,acme,2,"
    2026-10-07,acme,5,"

    """
  with_files(northlight + acme, log, () => {
    expect bill("2026-10")
      == refusal(["work:3: a cell seems to hold another row. Is there a stray quote?"])
  })
}

test "a due date has to be on the calendar" with scenarios {
  with_example(() => {
    write_file("terms", agreements.replace("payment days: 30", "payment days: 9999999"))
    expect bill("2027-01") == refusal(["the invoices would be due after the year 9999"])
  })
}

test "charges that are too large to add up are refused" with scenarios {
  with_example(() => {
    write_file("terms", agreements.replace("overage: 165", "overage: 1,000,000,000"))
    write_file("work", "{work}" + "2027-01-13,cove,1000000,,\n".repeat(100))
    expect bill("2027-01") == refusal(["the charges are too large to add up"])
    expect read_file("out/2027-01/import.csv") is none
  })
}

test "a missing or unreadable file, or a wrong month, exits with 2" with scenarios {
  with_example(() => {
    expect run_command("2027-01 --agreements x --log work --out out")
      == CommandResult { exit_code: 2, stderr: "retainer: x: no such file or folder\n" }
    expect bill("2027-13").exit_code == 2
    expect run_command("--help").stdout.contains("usage")

    write_file("work", [0xe9])
    expect bill("2027-01") == CommandResult {
      exit_code: 2,
      stderr: "retainer: work: it isn't UTF-8 text. Save it again, and choose UTF-8\n",
    }
  })
}

test "a file or folder that's given twice is refused, in any form" with scenarios {
  (option, value) = each(("--log", "work"), ("--agreements", "terms"), ("--out", "out"))
  again = "{option}{each(" ", "=")}{value}{each("", "2")}"
  arguments = each("{again} 2027-01 {files}", "2027-01 {files} {again}")
  with_example(() => {
    write_file("terms2", agreements)
    write_file("work2", "date,client,hours,kind\n2027-01-07,acme,5,design\n")
    result = run_command(arguments)
    expect result.exit_code == 2 and result.stdout == ""
    expect result.stderr.starts_with("retainer: {option} was given twice")
    expect read_file("out/2027-01/import.csv") is none
    expect read_file("out2/2027-01/import.csv") is none
  })
}

test "a flag may be given twice, since that drops nothing" with scenarios {
  flag = each("--replace", "--adjust")
  with_example(() => {
    check_summary("2027-01 {flag} {flag}", january_totals, [no_earlier])
  })
}
