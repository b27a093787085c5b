// What --adjust bills for the months that have changed.
import server/scenarios { read_file, write_file }
import ./fixtures {
  acme, changed_terms, late_log, late_work, leaving_birch, no_work, northlight, resend, undo,
  with_changed_months, with_example, work,
}
import ./harness {
  bill, billed, check_summary, correction, posted, refusal, save_record, saved_files, warnings_in,
  with_files,
}

test "late work is corrected on the next invoice, and only once" with scenarios {
  fees_alone = """
    Client  Logged  Covered  Charged  Carried       USD
    acme      0:00     0:00     0:00    10:00  4,000.00
    birch     0:00     0:00     0:00     9:00  1,200.00
    Total                                      5,200.00
    """
  with_example(() => {
    for month in ["2026-10", "2026-11", "2026-12", "2027-01"] { _ = bill(month) }
    write_file("work", "{work}{late_work}")
    endings = warnings_in(bill("2027-02 --adjust")).map(line => "{line.cut_text("). ").1 else ""}")
    expect endings == ["Corrected by 450.00.", "Corrected by 0.00.", "Corrected by 668.75."]
    expect posted("2027-02", "acme") == ["4000.00 to 4000", "450.00 to 4010", "668.75 to 4010"]
    expect read_file("out/2027-02/2027-02-acme-revised-2026-11.html") is some(page)
      and page.contains("Late")
    check_summary("2027-03", fees_alone, [])
    check_summary("2027-04 --adjust", fees_alone, [])
  })
}

const acme_october = "acme's 2026-10 was billed as 1,000.00 (6:00 logged, 4:00 carried), but is now 1,450.00 (13:00 logged, 0:00 carried)."
const acme_november = "acme's 2026-11 was billed as 1,000.00 (12:00 logged, 2:00 carried), but is now 1,300.00 (12:00 logged, 0:00 carried)."
const birch_october = "birch's 2026-10 was billed as 600.00 (2:00 logged, 0:00 carried), but is now 600.00 (3:00 logged, 0:00 carried)."
const birch_november = "birch's 2026-11 was billed as 720.00 (5:00 logged, 0:00 carried), but is now 660.00 (4:30 logged, 0:00 carried)."

test "changed months are only warned of, until a run has --adjust" with scenarios {
  plain = """
    Client  Logged  Covered  Charged  Carried       USD
    acme      9:00     9:00     0:00     1:00  1,000.00
    Total                                      1,000.00
    """
  adjusted = """
    Client  Logged  Covered  Charged  Carried       USD
    acme      9:00     9:00     0:00     1:00  1,750.00
    birch     0:00     0:00     0:00     0:00    -60.00
    Total                                      1,690.00
    """
  with_changed_months(() => {
    changed = [acme_october, acme_november, birch_october, birch_november]
    check_summary("2026-12", plain, changed.map(line => "{line} {undo}"))
    check_summary("2026-12 --replace --adjust", adjusted, [
      "acme's 2026-12 was billed as 1,000.00 (9:00 logged, 1:00 carried), but is now 1,750.00 (9:00 logged, 1:00 carried). {resend}",
      "birch's 2026-12 was billed as 0.00 (0:00 logged, 0:00 carried), but is now -60.00 (0:00 logged, 0:00 carried). {resend}",
      "{acme_october} Corrected by 450.00.",
      "{acme_november} Corrected by 300.00.",
      "{birch_october} Corrected by 0.00.",
      "{birch_november} Corrected by -60.00.",
    ])
  })
}

test "a month that changes again is corrected again, and --replace discards that" with scenarios {
  adjusted = """
    Client  Logged  Covered  Charged  Carried     USD
    acme      0:00     0:00     0:00    10:00  700.00
    Total                                      700.00
    """
  plain = """
    Client  Logged  Covered  Charged  Carried       USD
    acme      0:00     0:00     0:00    10:00  1,000.00
    Total                                      1,000.00
    """
  again = "acme's 2026-10 was billed as 1,450.00 (13:00 logged, 0:00 carried), but is now 1,150.00 (11:00 logged, 0:00 carried)."
  with_changed_months(() => {
    _ = bill("2026-12 --adjust")
    write_file("work", late_log.replace("acme,7:00", "acme,5:00"))
    check_summary("2027-01 --adjust", adjusted, ["{again} Corrected by -300.00."])
    check_summary("2027-01 --replace", plain, [
      "acme's 2027-01 was billed as 700.00 (0:00 logged, 10:00 carried), but is now 1,000.00 (0:00 logged, 10:00 carried). {resend}",
      "{again} {undo}",
    ])
  })
}

test "a month's hours are those of its latest correction, even if an earlier month has it"
    with scenarios {
  totals = """
    Client  Logged  Covered  Charged  Carried       USD
    acme      0:00     0:00     0:00     0:00  1,150.00
    Total                                      1,150.00
    """
  (first, second) = (correction("2026-10", 150, 660, 1), correction("2026-10", 150, 720, 2))
  with_files(northlight + acme, "date,client,hours\n2026-10-05,acme,13\n", () => {
    save_record("2026-10", [billed("acme", 1000, 360)])
    save_record("2026-11", [billed("acme", 1000, 0, corrections: [second])])
    save_record("2026-12", [billed("acme", 1000, 0, corrections: [first])])
    check_summary("2027-01 --adjust", totals, [
      "acme's 2026-10 was billed as 1,300.00 (12:00 logged, 0:00 carried), but is now 1,450.00 (13:00 logged, 0:00 carried). Corrected by 150.00.",
    ])
  })
}

test "a skipped month isn't corrected, and an invoice for 0.00 is still booked" with scenarios {
  totals = """
    Client  Logged  Covered  Charged  Carried   USD
    acme      9:00     9:00     0:00     1:00  0.00
    Total                                      0.00
    """
  paused = acme + "carryover months: 1\npause: 2026-10-01 to 2026-10-31\n"
  terms = "{northlight}correction account: 4090\n{paused}"
  with_files(terms, "date,client,hours\n2026-11-10,acme,12:00\n2026-12-08,acme,9:00\n", () => {
    save_record("2026-10", [billed("acme", 1000, 0, 600)])
    check_summary("2026-12 --adjust", totals, [
      "2026-11 hasn't been billed. It comes to 1,300.00.",
      "acme's 2026-10 was billed as 1,000.00 (0:00 logged, 10:00 carried), but is now 0.00 (0:00 logged, 0:00 carried). Corrected by -1,000.00.",
    ])
    expect posted("2026-12", "acme") == ["1000.00 to ", "-1000.00 to 4090"]
  })
}

test "a month that no agreement covers is refused only if it corrects nothing" with scenarios {
  totals = """
    Client  Logged  Covered  Charged  Carried     USD
    birch     0:00     0:00     0:00     0:00  240.00
    Total                                      240.00
    """
  log = "date,client,hours\n2026-11-12,birch,5:00\n2026-11-27,birch,2:00\n2026-10-27,birch,9:00\n"
  with_files(northlight + leaving_birch, log, () => {
    expect bill("2026-12 --adjust") == refusal(["no agreement covers 2026-12"])
    expect not scenarios.main_host().edit_disk(disk => disk.is_folder("out"))

    save_record("2026-11", [billed("birch", 720, 300)])
    expect bill("2026-12") == refusal(["no agreement covers 2026-12"])
    check_summary("2026-12 --adjust", totals, [
      "birch's 2026-11 was billed as 720.00 (5:00 logged, 0:00 carried), but is now 960.00 (7:00 logged, 0:00 carried). Corrected by 240.00.",
    ])
    expect bill("2027-01 --adjust") == refusal(["no agreement covers 2027-01"])
  })
}

test "a month that no agreement covers can't be replaced just to withdraw what it billed"
    with scenarios {
  flags = each("--replace", "--replace --adjust")
  with_files(northlight + leaving_birch, no_work, () => {
    _ = bill("2026-11")
    write_file("work", "date,client,hours\n2026-11-12,birch,5:00\n")
    expect bill("2026-12 --adjust").stdout.contains("Corrected by 120.00.")

    write_file("work", no_work)
    before = saved_files()
    expect bill("2026-12 {flags}") == refusal(["no agreement covers 2026-12"])
    expect saved_files() == before
    expect bill("2027-01 --adjust").stdout.contains("Corrected by -120.00.")
  })
}

test "a difference that's too large to add up is refused" with scenarios {
  with_changed_months(() => {
    write_file("terms", changed_terms.replace("120", "1,000,000,000"))
    rows = "\n2026-10-13,birch,1000000\n2026-11-13,birch,1000000".repeat(50)
    write_file("work", "{late_log}{rows}")
    expect bill("2026-12 --adjust") == refusal(["the charges are too large to add up"])
    expect bill("2026-12").exit_code == 0
  })
}
