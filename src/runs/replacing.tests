// --replace, and the files of the user's that it must never delete.
import server/scenarios { CommandResult, read_file, remove_file, run_command, write_file }
import ./fixtures { agreements, client, january_totals, no_earlier, resend, with_example, work }
import ./harness { bill, check_summary, damage_record }

test "a month that has been billed is replaced only on request, and then wholly" with scenarios {
  with_example(() => {
    write_file("terms", agreements + client("gone", 1, 1, 1, "2027-01-01"))
    _ = bill("2027-01")
    write_file("terms", agreements)
    expect bill("2027-01") == CommandResult {
      exit_code: 2,
      stderr: "retainer: out/2027-01 already exists. To bill that month again, add --replace\n",
    }

    expect read_file("out/2027-01/2027-01-gone-invoice.html") is not none
    check_summary("2027-01 --replace", january_totals, [
      no_earlier,
      "gone's 2027-01 was billed as 1.00 (0:00 logged, 0:00 carried), but is now 0.00 (0:00 logged, 0:00 carried). {resend}",
    ])
    expect read_file("out/2027-01/2027-01-gone-invoice.html") is none
  })
}

test "replacing a month never deletes an input, or any other file of the user's" with scenarios {
  with_example(() => {
    _ = bill("2027-01")
    write_file("out/2027-01/work", work)
    expect run_command("2027-01 --agreements terms --log out/2027-01/work --out out --replace")
      == CommandResult {
        exit_code: 2,
        stderr: "retainer: replacing out/2027-01 would delete work. Move that out first\n",
      }
  })
}

test "a file is the user's even if its name is close to a page's" with scenarios {
  name = each("2027-01-acme-invoice.pdf", "2026-12-acme-invoice.html")
  with_example(() => {
    _ = bill("2027-01")
    write_file("out/2027-01/{name}", "mine")
    expect bill("2027-01 --replace").exit_code == 2
    expect read_file("out/2027-01/{name}") == "mine"
  })
}

test "replacing a month keeps a signed copy of an invoice" with scenarios {
  with_example(() => {
    _ = bill("2027-01")
    write_file("out/2027-01/2027-01-acme-signed-invoice.html", "signed")
    expect bill("2027-01 --replace") == CommandResult {
      exit_code: 2,
      stderr: "retainer: replacing out/2027-01 would delete 2027-01-acme-signed-invoice.html. Move that out first\n",
    }
  })
}

test "a log named import.csv, in a folder that the user made, isn't overwritten" with scenarios {
  with_example(() => {
    log = "out/2027-01/import.csv"
    write_file(log, work)
    expect run_command("2027-01 --agreements terms --log {log} --out out --replace").exit_code == 2
    expect read_file(log) == work
  })
}

// Whose page a file may look like, if birch is paused and owes nothing, and cove hasn't started.
const lookalikes: [Str; 5] = ["acme", "birch", "cove", "acme-signed", ""]

test "a file that no run wrote outlives a --replace, whatever it's called" with scenarios {
  pages =
    lookalikes.flat_map(id => ["invoice", "statement"].map(page => "2026-11-{id}-{page}.html"))
  name = each(pages + ["import.csv", "billed.json"])
  (was_billed, is_folder) = (each(true, false), each(true, false))
  with_example(() => {
    write_file("terms", agreements.replace("2026-12-21 to", "2026-11-01 to"))
    if was_billed { expect bill("2026-11").exit_code == 0 }

    var path = "out/2026-11/{name}"
    if read_file(path) is not none {
      if not is_folder { return }
      remove_file(path)
    }

    if is_folder { path += "/notes" }
    write_file(path, "mine")
    expect bill("2026-11 --replace").exit_code == 2
    expect read_file(path) == "mine"
  })
}

test "a month whose record is damaged has to be moved away" with scenarios {
  with_example(() => {
    _ = bill("2027-01")
    damage_record("2027-01", "[")
    expect bill("2027-01 --replace") == CommandResult {
      exit_code: 2,
      stderr: "retainer: replacing out/2027-01 would delete 2027-01-acme-invoice.html. The folder has no readable record of a run, so move all of it away first\n",
    }
  })
}

test "what a file browser leaves behind doesn't stop a month from being replaced" with scenarios {
  with_example(() => {
    _ = bill("2027-01")
    for name in [".DS_Store", "Thumbs.db"] { write_file("out/2027-01/{name}", "") }
    check_summary("2027-01 --replace", january_totals, [no_earlier])
  })
}
