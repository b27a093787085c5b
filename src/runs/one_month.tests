// Billing one month: its summary, its import file and its pages.
import time { YearMonth }
import server/scenarios { read_file, write_file }
import ../billing
import ../output
import ../roster
import ../work_log
import ./fixtures {
  acme, agreements, client, first_run, january_totals, no_earlier, northlight, resend, undo,
  with_example, work,
}
import ./harness { bill, billed, check_summary, refusal, save_record, with_files }

test "bills the example's January" with scenarios {
  with_example(() => { check_summary("2027-01", january_totals, [no_earlier]) })
}

test "leaves out clients who haven't started or have left" with scenarios {
  with_example(() => {
    expect not bill("2026-11").stdout.contains("cove")
    expect not bill("2027-02").stdout.contains("cove")
    expect bill("2026-09") == refusal(["no agreement covers 2026-09"])
  })
}

test "bills a leap year's February, with a change, a pause and carried hours" with scenarios {
  clients = [
    client("acme", 2900, 10, 150, "2027-12-01"),
    "overage for design: 180\ncarryover months: 2\ncarryover limit: 12\n",
    "[change acme 2028-02-20]\nfee: 5,800\nhours: 20\noverage: 160\n",
    client("birch", 580, 4, 120, "2027-12-01"),
    "carryover months: 1\npause: 2028-02-01 to 2028-02-14\n",
  ]
  log = """
    date,client,hours,kind
    2028-02-29,acme,0:30,
    2027-12-06,acme,3,
    2028-01-10,acme,2,
    2028-02-07,acme,24,
    2028-02-15,birch,1,
    2028-02-21,acme,2:27,Design
    """
  totals = """
    Client  Logged  Covered  Charged  Carried       USD
    acme     26:57    25:27     1:30     0:00  4,160.00
    birch     1:00     1:00     0:00     2:04    300.00
    Total                                      4,460.00
    """
  with_files(northlight + clients.join(""), log, () => {
    check_summary("2028-02", totals, [first_run("2027-12")])
  })
}

test "each kind of line to check has its place in the summary" with scenarios {
  terms =
    client("acme", 930, 15.5, 150) + "overage for design: 175\npause: 2027-01-31 to 2027-01-31\n"
  log = """
    date,client,hours,kind
    2026-10-05,acme,16:30,
    2027-01-12,acme,7:30,
    2027-01-12,acme,7:30,
    2027-01-31,acme,1,desing
    2027-02-02,acme,1,
    """
  totals = """
    Client  Logged  Covered  Charged  Carried       USD
    acme     16:00    15:00     1:00     0:00  1,050.00
    Total                                      1,050.00
    """
  with_files(northlight + terms, log, () => {
    save_record("2026-10", [billed("acme", 930, 360)])
    write_file("out/2026-11", "A plain file.\n")
    save_record("2027-01", [billed("acme", 900, 450), billed("birch", 620, 60)])
    check_summary("2027-01 --replace", totals, [
      "2026-11 hasn't been billed. It comes to 930.00.",
      "2026-12 hasn't been billed. It comes to 930.00.",
      "acme's 2027-01 was billed as 900.00 (7:30 logged, 0:00 carried), but is now 1,050.00 (16:00 logged, 0:00 carried). {resend}",
      "birch's 2027-01 was billed as 620.00 (1:00 logged, 0:00 carried), but is now 0.00 (0:00 logged, 0:00 carried). {resend}",
      "acme's 2026-10 was billed as 930.00 (6:00 logged, 0:00 carried), but is now 1,080.00 (16:30 logged, 0:00 carried). {undo}",
      "Line 4 of the log is the same as line 3. Both were counted.",
      "acme was paused on 2027-01-31, but 1:00 was logged and counted.",
      `acme has no rate for "desing", so the standard one was charged.`,
      "Left for later months: 1 entry, up to 2027-02-02.",
      "2026-11 couldn't be checked for late changes: out/2026-11/billed.json: it isn't a folder",
    ])
  })
}

// Some programs write an accented letter as two characters.
test "a kind with an accent gets its own rate" with scenarios {
  (agreed, logged) = each(("İzleme", "İzleme"), ("r\u{e9}daction", "re\u{301}daction"))
  with_example(() => {
    write_file("terms", agreements.replace("design", agreed))
    write_file("work", work.replace("design", logged))
    check_summary("2027-01", january_totals, [no_earlier])
  })
}

test "a short log may have a description whose lines end in semicolons" with scenarios {
  log = """
    date,client,hours,kind,description
    2026-10-14,birch,6,,"Drafted the copy;
    chose the photos;
    sent the proof;
    fixed links;
    done"

    """
  totals = """
    Client  Logged  Covered  Charged  Carried       USD
    birch     6:00     6:00     0:00     0:00  1,200.00
    Total                                      1,200.00
    """
  with_files(northlight + client("birch", 1200, 8, 140), log, () => {
    check_summary("2026-10", totals, [])
  })
}

test "later rows choose between two separators, and long decimal hours are cut" with scenarios {
  log = """
    date,client,hours,x;date;client;hours
    x;2026-10-05;acme;10
    x;2026-10-06;acme;1.04166666666667
    """
  totals = """
    Client  Logged  Covered  Charged  Carried       USD
    acme     11:02    10:00     1:02     0:00  1,155.00
    Total                                      1,155.00
    """
  with_files(northlight + acme, log, () => check_summary("2026-10", totals, []))
}

test "every one of the month's files reaches its folder unaltered" with scenarios {
  agreed = roster.read(agreements)
  log = work_log.read(work, agreed.clients)
  january = billing.draft(agreed, log, YearMonth { year: 2027, month: 1 }).finish(log)
  expected = output.files(january)
  expect expected.size == 8
  with_example(() => {
    _ = bill("2027-01")
    for file in expected { expect read_file("out/2027-01/{file.name}") == file.text }
  })
}

test "the import file has each invoice's lines" with scenarios {
  with_example(() => {
    _ = bill("2027-01")
    rows =
      (read_file("out/2027-01/import.csv") else panic("it's missing")).lines().map(row => "{row}")
    expect rows[0]
      == "ContactName,InvoiceNumber,InvoiceDate,DueDate,Description,Quantity,UnitAmount,AccountCode,Currency"
    expect rows[1].starts_with(
      `Acme Corp,2027-01-acme,2027-01-31,2027-03-02,"Retainer, 1 to 15 Jan`
    )
    expect rows[1..].map(row => "{row.cut_last('"').1 else ""}") == [
      ",1,1451.61,4000,USD",
      ",1,2064.52,4000,USD",
      ",1,802.08,4010,USD",
      ",1,400.00,4010,USD",
      ",1,812.90,4000,USD",
      ",1,400.00,4000,USD",
      ",1,110.00,4010,USD",
    ]
  })
}

fn page_of(name: Str) -> Text {
  read_file("out/2027-01/2027-01-{name}.html") else panic("it's missing")
}

test "an invoice shows each charge, its reason and the total" with scenarios {
  with_example(() => {
    _ = bill("2027-01")
    invoice = page_of("acme-invoice")
    for amount in ["1,451.61", "2,064.52", "802.08", "400.00", "USD 4,718.21"] {
      expect invoice.contains(`<td class="number">` + amount + "</td>")
    }

    expect invoice.contains(
      "4:35 hours (275 minutes) beyond the included hours, at 175.00 an hour."
    )
    expect invoice.contains("Due 2 March 2027")
    expect page_of("birch-invoice").contains("Birch &amp; Daughters")
    expect page_of("birch-invoice").contains("1 to 10 January 2027: paused")
  })
}

test "a client who owes nothing gets no invoice, and isn't in the books" with scenarios {
  with_example(() => {
    write_file("terms", agreements.replace("to 2027-01-10", "to 2027-01-31"))
    expect bill("2027-01").stdout.contains("no invoice")
    expect read_file("out/2027-01/2027-01-birch-invoice.html") is none
    expect read_file("out/2027-01/import.csv") is some(rows) and not rows.contains("birch")
  })
}

const until_cove_leaves =
  "This month&#39;s unused hours last until the agreement ends, on 20 January 2027.</p>"

test "a leaving client's hours last until they leave, on a revised statement too" with scenarios {
  with_example(() => {
    write_file("terms", "{agreements}carryover months: 3\n")
    write_file("work", work.replace("2026-12-08,cove,4,,Winter menu\n", ""))
    _ = bill("2026-12")
    expect read_file("out/2026-12/2026-12-cove-statement.html") is some(page)
      and page.contains(until_cove_leaves)

    write_file("work", work.replace("12-08,cove,4", "12-08,cove,1"))
    _ = bill("2027-01 --adjust")
    expect page_of("cove-revised-2026-12").contains(until_cove_leaves)
  })
}

test "hours that expire on the agreement's last day keep their usual sentence" with scenarios {
  clients = [
    client("cove", 620, 4, 165, "2026-12-01") + "end: 2027-01-20\ncarryover months: 3\n",
    client("dune", 500, 2, 100, "2026-12-01") + "end: 2027-01-31\ncarryover months: 1\n",
  ]
  totals = """
    Client  Logged  Covered  Charged  Carried       USD
    cove      0:00     0:00     0:00     4:00    620.00
    dune      0:30     0:30     0:00     1:30    500.00
    Total                                      1,120.00
    """
  (id, sentence) = each(("cove", until_cove_leaves), ("dune", "last for 1 more month.</p>"))
  with_files(northlight + clients.join(""), "date,client,hours\n2026-12-08,dune,0:30\n", () => {
    check_summary("2026-12", totals, [])
    expect read_file("out/2026-12/2026-12-{id}-statement.html") is some(page)
      and page.contains(sentence)
  })
}
