// These tests run the real main on a simulated machine, with the files in example/.
import server/scenarios { CommandResult, run_command, write_file }

const agreements: Str = embed "../example/agreements.txt"
const work: Str = embed "../example/work.csv"

fn with_example(scene: fn()) {
  scenarios.run(main, autostart: false, files: [("terms", agreements), ("work", work)], scene)
}

fn bill(month: Str) -> CommandResult { run_command("{month} --agreements terms --log work") }

fn refusal(messages: [Str]) -> CommandResult {
  lines = messages.map(message => "retainer: {message}\n").join("")
  CommandResult { exit_code: 1, stderr: "{lines}retainer: nothing was billed\n" }
}

// Acme pays 1,451.61 and 2,064.52 in fees, 4:35 of design at 175, and 2:30 at 160.
const january_summary = """
  Client  Logged  Covered  Charged  Carried       USD
  acme     39:15    32:10     7:05     0:00  4,718.21
  birch     1:30     1:30     0:00     9:00    812.90
  cove      3:15     2:35     0:40     0:00    510.00
  Total                                      6,041.11

  """

test "bills the example's January" with scenarios {
  with_example(() => {
    expect bill("2027-01") == CommandResult { stdout: january_summary }
  })
}

test "leaves out clients who haven't started or have left" with scenarios {
  with_example(() => {
    expect not bill("2026-11").stdout.contains("cove")
    expect not bill("2027-02").stdout.contains("cove")
    expect bill("2026-09") == refusal(["no agreement covers 2026-09"])
  })
}

test "lists an input's mistakes with their lines" with scenarios {
  with_example(() => {
    write_file("work", "{work}2027-01-29,acne,1,,\n2027-01-29,cove,1,,\n")
    expect bill("2027-01") == refusal([
      `work:18: no agreement has the id "acne"`,
      "work:19: cove's agreement ends on 2027-01-20, before this work on 2027-01-29",
    ])

    write_file("terms", "{agreements}fee: 1\n")
    expect bill("2027-01") == refusal(["terms:48: fee was already given on line 45"])
  })
}

test "a due date has to be on the calendar" with scenarios {
  with_example(() => {
    write_file("terms", agreements.replace("payment days: 30", "payment days: 9999999"))
    expect bill("2027-01") == refusal(["the invoices would be due after the year 9999"])
  })
}

test "a missing file or a wrong month exits with 2" with scenarios {
  with_example(() => {
    expect run_command("2027-01 --agreements x --log work")
      == CommandResult { exit_code: 2, stderr: "retainer: x: no such file or folder\n" }
    expect bill("2027-13").exit_code == 2
    expect run_command("--help").stdout.contains("usage")
  })
}
