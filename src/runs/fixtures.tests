// The inputs, and the sentences of the summary, that several subjects' tests share.
import ../money { Money }
import ./harness { bill, billed, save_record, with_files }

pub const agreements: Str = embed "../../example/agreements.txt"
pub const work: Str = embed "../../example/work.csv"
pub const late_work = "2026-11-20,acme,7,,Late\n"

pub fn with_example(scene: fn()) { with_files(agreements, work, scene) }

pub fn with_example_billed(scene: fn()) {
  with_example(() => {
    for month in ["2026-10", "2026-11", "2026-12", "2027-01"] { _ = bill(month) }
    scene()
  })
}

// Acme pays 1,451.61 and 2,064.52 in fees, 4:35 of design at 175, and 2:30 at 160.
pub const january_totals = """
  Client  Logged  Covered  Charged  Carried       USD
  acme     39:15    32:10     7:05     0:00  4,718.21
  birch     1:30     1:30     0:00     9:00    812.90
  cove      3:15     2:35     0:40     0:00    510.00
  Total                                      6,041.11
  """

pub const northlight = "[agency]\nname: Northlight Studio\ncurrency: USD\noverage account: 4010\n"

// A client's section of the agreements. More lines can be added to its end.
pub fn client(id: Str, fee: Money, hours: F64, overage: Money, start: Str = "2026-10-01") -> Text {
  "[client {id}]\nname: Client {id}\nstart: {start}\nfee: {fee}\nhours: {hours}\noverage: {overage}\n"
}

pub const acme = client("acme", 1000, 10, 150)
pub const leaving_birch = client("birch", 600, 4, 120) + "end: 2026-11-30\n"
pub const no_work = "date,client,hours\n"
pub const changed_terms = northlight + acme + "carryover months: 1\n" + leaving_birch

pub const late_log = """
  date,client,hours
  2026-10-05,acme,6:00
  2026-10-06,birch,2:00
  2026-11-10,acme,12:00
  2026-11-12,birch,4:30
  2026-12-08,acme,9:00
  2026-10-21,birch,1:00
  2026-10-20,acme,7:00
  """

// October and November were saved before there were corrections, and both have changed since.
pub fn with_changed_months(scene: fn()) {
  with_files(changed_terms, late_log, () => {
    save_record("2026-10", [billed("acme", 1000, 360, 240), billed("birch", 600, 120)])
    save_record("2026-11", [billed("acme", 1000, 720, 120), billed("birch", 720, 300)])
    scene()
  })
}

pub fn first_run(start: Str) -> Text {
  "No earlier month is saved here, though the agreements begin in {start}. Check that those months were billed, and that the log has their work."
}

// What the example's later months begin with, in a folder that has no earlier one.
pub const no_earlier = first_run("2026-10")
pub const no_december = "2026-12 hasn't been billed. It comes to 4,394.19."
pub const undo = "Undo that edit, or bill a later month with --adjust."
pub const resend = "Send them the correction, and update the books."
