// --adjust, when a client's id has changed since their months were billed.
import server/scenarios { write_file }
import ./fixtures { acme, agreements, client, no_work, northlight, with_example_billed, work }
import ./harness {
  bill, billed, check_refused, check_summary, correction, posted, save_record, with_files,
}

fn renamed(old_ids: Str, new_ids: Str) -> Text {
  "--adjust would bill {new_ids} for months that were billed to {old_ids}, which the agreements no longer have. Restore the old id, in both files"
}

test "a renamed client isn't billed again" with scenarios {
  with_example_billed(() => {
    write_file("terms", agreements.replace("acme", "acme2"))
    write_file("work", work.replace("acme", "acme2"))
    check_refused("2027-02 --adjust", renamed("acme", "acme2"))

    // Having a later month under the new id doesn't help.
    expect bill("2027-02").exit_code == 0
    check_refused("2027-03 --adjust", renamed("acme", "acme2"))

    write_file("terms", agreements)
    write_file("work", work)
    expect bill("2027-02 --replace --adjust").exit_code == 0
    expect posted("2027-02", "acme") == ["4000.00 to 4000"]
  })
}

test "a refused rename names just the ids that came and went, and a later newcomer is welcome"
    with scenarios {
  totals = """
    Client  Logged  Covered  Charged  Carried       USD
    birch     0:00     0:00     0:00     0:00    740.00
    cove      2:00     2:00     0:00     0:00    500.00
    Total                                      1,240.00
    """
  (apex, birch) = (client("apex", 1000, 10, 150), client("birch", 620, 4, 120))
  log = "date,client,hours\n2026-10-05,apex,8\n2026-10-06,birch,1\n"
  with_files(northlight + apex + birch, log, () => {
    save_record("2026-10", [billed("acme", 1000, 480), billed("birch", 620, 60)])
    check_refused("2026-11 --adjust", renamed("acme", "apex"))

    write_file("terms", northlight + apex + birch.replace("birch", "beech"))
    write_file("work", no_work)
    check_refused("2026-11 --adjust", renamed("acme and birch", "apex and beech"))

    write_file("terms", northlight + birch + client("cove", 500, 5, 100, "2026-11-01"))
    write_file(
      "work",
      "date,client,hours\n2026-10-06,birch,1\n2026-10-21,birch,4\n2026-11-03,cove,2\n",
    )
    check_summary("2026-11 --adjust", totals, [
      "birch's 2026-10 was billed as 620.00 (1:00 logged, 0:00 carried), but is now 740.00 (5:00 logged, 0:00 carried). Corrected by 120.00.",
    ])
  })
}

test "a saved correction records an id for its month, unless the run replaces that correction"
    with scenarios {
  beech = client("beech", 620, 4, 120) + "end: 2026-10-31\n"
  birch_corrected =
    billed("birch", 0, 0, has_statement: false, corrections: [correction("2026-10", 620, 60, 1)])
  log = "date,client,hours\n2026-10-05,acme,8\n2026-10-06,beech,1\n"
  with_files(northlight + acme + beech, log, () => {
    save_record("2026-10", [billed("acme", 1000, 480)])
    save_record("2026-11", [billed("acme", 1000, 0), birch_corrected])
    check_refused("2026-12 --adjust", renamed("birch", "beech"))
    expect bill("2026-11 --replace --adjust").exit_code == 0
    expect posted("2026-11", "beech") == ["620.00 to 4010"]
  })
}
