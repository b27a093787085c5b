// Discounts, in the summary, in the import file and in corrections.
import server/scenarios { read_file, write_file }
import ./fixtures { acme, client, northlight, undo }
import ./harness { bill, check_summary, posted, refusal, with_files }

// Cove comes last, so that a test can give it a discount by adding a line.
const discounts = [
  northlight + "fee account: 4000\ndiscount account: 4900\n",
  acme + "discount: 10%\n",
  "[change acme 2026-11-16]\nfee: 2,000\n",
  "[change acme 2026-12-01]\ndiscount: 0%\n",
  client("birch", 600.20, 4, 120) + "discount: 12.5%\n",
  client("cove", 620, 4, 165),
].join("")

const discounted_work = """
  date,client,hours
  2026-10-05,acme,12:00
  2026-10-06,birch,2:00
  2026-10-07,cove,5:00

  """

fn with_discounts(scene: fn()) { with_files(discounts, discounted_work, scene) }

test "the summary's amounts are after the discount, for skipped and changed months too"
    with scenarios {
  october = """
    Client  Logged  Covered  Charged  Carried       USD
    acme     12:00    10:00     2:00     0:00  1,170.00
    birch     2:00     2:00     0:00     0:00    525.17
    cove      5:00     4:00     1:00     0:00    785.00
    Total                                      2,480.17
    """
  december = """
    Client  Logged  Covered  Charged  Carried       USD
    acme      0:00     0:00     0:00     0:00  2,000.00
    birch     0:00     0:00     0:00     0:00    525.17
    cove      0:00     0:00     0:00     0:00    620.00
    Total                                      3,145.17
    """
  november = """
    Client  Logged  Covered  Charged  Carried       USD
    acme      0:00     0:00     0:00     0:00  1,350.00
    birch     0:00     0:00     0:00     0:00    525.17
    cove      0:00     0:00     0:00     0:00    589.00
    Total                                      2,464.17
    """
  with_discounts(() => {
    check_summary("2026-10", october, [])
    expect posted("2026-10", "acme") == ["1000.00 to 4000", "300.00 to 4010", "-130.00 to 4900"]
    check_summary("2026-12", december, ["2026-11 hasn't been billed. It comes to 2,495.17."])

    write_file("terms", "{discounts}discount: 5%\n")
    check_summary("2026-11", november, [
      "cove's 2026-10 was billed as 785.00 (5:00 logged, 0:00 carried), but is now 745.75 (5:00 logged, 0:00 carried). {undo}",
      "cove's 2026-12 was billed as 620.00 (0:00 logged, 0:00 carried), but is now 589.00 (0:00 logged, 0:00 carried). {undo}",
    ])
  })
}

test "a whole discount leaves no invoice, and one of 0.00 leaves no line" with scenarios {
  clients = [
    client("dune", 500, 2, 100) + "discount: 100%\n",
    client("elm", 100.05, 1, 100.05) + "discount: 10%\n",
    client("fir", 62, 0, 90, "2026-10-17") + "discount: 0.01%\n",
  ]
  totals = """
    Client  Logged  Covered  Charged  Carried         USD
    dune      3:00     2:00     1:00     0:00  no invoice
    elm       2:00     1:00     1:00     0:00      180.09
    fir       0:00     0:00     0:00     0:00       30.00
    Total                                          210.09
    """
  terms = northlight + "fee account: 4000\n" + clients.join("")
  with_files(terms, "date,client,hours\n2026-10-05,dune,3:00\n2026-10-06,elm,2:00\n", () => {
    check_summary("2026-10", totals, [])
    expect read_file("out/2026-10/2026-10-dune-invoice.html") is none
    expect posted("2026-10", "dune").is_empty()
    expect posted("2026-10", "elm") == ["100.05 to 4000", "100.05 to 4010", "-20.01 to 4000"]
    expect posted("2026-10", "fir") == ["30.00 to 4000"]
    check_summary("2026-10 --replace", totals, [])
  })
}

test "a correction has its own month's discount, once, and not the later month's" with scenarios {
  january = """
    Client  Logged  Covered  Charged  Carried       USD
    acme      0:00     0:00     0:00     0:00  2,000.00
    birch     0:00     0:00     0:00     0:00    525.17
    cove      0:00     0:00     0:00     0:00    310.00
    Total                                      2,835.17
    """
  with_discounts(() => {
    for month in ["2026-10", "2026-11"] { _ = bill(month) }

    // By December acme's discount has ended, birch's goes on, and cove's has begun.
    write_file("terms", "{discounts}[change cove 2026-12-01]\ndiscount: 50%\n")
    late = "2026-10-20,acme,1\n2026-10-20,birch,3\n2026-10-20,cove,1\n"
    write_file("work", "{discounted_work}{late}")
    _ = bill("2026-12 --adjust")
    expect posted("2026-12", "acme") == ["2000.00 to 4000", "135.00 to 4010"]
    expect posted("2026-12", "birch") == ["600.20 to 4000", "105.00 to 4010", "-75.03 to 4900"]
    expect posted("2026-12", "cove") == ["620.00 to 4000", "165.00 to 4010", "-310.00 to 4900"]
    check_summary("2027-01 --adjust", january, [])
  })
}

test "a discount that's malformed, or that changes midmonth, is a mistake" with scenarios {
  expected =
    "discount should be a percentage such as 12.5%, from 0% to 100%, with at most two decimals"
  (lines, message) = each(
    ("discount: 10", "{expected}, not \"10\""),
    ("discount: 100.01%", "{expected}, not \"100.01%\""),
    (
      "[change acme 2026-10-16]\ndiscount: 10%",
      "a change of discount has to be dated the first of a month",
    ),
  )
  terms = northlight + acme + "carryover months: 1\n" + lines
  with_files(terms, "date,client,hours\n2026-10-05,acme,12:00\n", () => {
    expect bill("2026-10") == refusal(["terms:12: {message}"])
  })
}
