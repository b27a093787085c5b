// Runs the real main on a simulated machine, and reads back what it printed and saved.
//
// The other files in this folder use it to test whole runs, with a file for each subject.
import csv
import server/scenarios { CommandResult, read_file, remove_file, run_command, write_file }
import ../main
import ../model { World }
import ../money { Money }

// Starts a machine whose agreements are in `terms`, and whose log is in `work`.
pub fn with_files(terms: Str, log: Str, scene: fn()) {
  scenarios.run(main.main, autostart: false, files: [("terms", terms), ("work", log)], scene)
}

pub const files = "--agreements terms --log work --out out"

pub fn bill(month: Str) -> CommandResult { run_command("{month} {files}") }

pub fn bill_from(world: World, arguments: Str) -> CommandResult {
  write_file("terms", world.agreements_text())
  write_file("work", world.log_text())
  bill(arguments)
}

pub fn warnings_in(result: CommandResult) -> List<Text> {
  result.stdout.lines().filter_map(line => line.strip_prefix("- ").map(text => "{text}"))
}

pub fn subjects(result: CommandResult) -> List<Text> {
  warnings_in(result).map(warning => "{warning.cut_text(" was billed").0}")
}

// The amount and the account of each of an invoice's rows in the import file.
pub fn posted(month: Str, id: Str) -> List<Text> {
  csv.rows(read_file("out/{month}/import.csv") else panic("it's missing"), ',')
    .filter(row => row[1] == "{month}-{id}")
    .map(row => "{row[6]} to {row[7]}")
}

// Each file that's saved, by its path.
pub fn saved_files() -> Map<Text, List<u8>> {
  var all = scenarios.main_host().edit_disk(disk => copy disk.files)
  all.retain((path, _) => path.starts_with("out/"))
  all
}

// Bills a month, and expects just this summary: a table of totals, and then any lines to check.
pub fn check_summary(arguments: Str, totals: Str, to_check: [Text]) {
  var stdout = "{totals}\n"
  if not to_check.is_empty() { stdout += "\nCheck before you send:\n" }
  for line in to_check { stdout += "- {line}\n" }
  stdout += "\nSaved in out/{arguments.cut(' ').0}\n"
  expect bill(arguments) == CommandResult { stdout }
}

pub fn check_refused(arguments: Str, message: Str) {
  before = saved_files()
  expect bill(arguments) == CommandResult { exit_code: 2, stderr: "retainer: {message}\n" }
  expect not before.is_empty() and saved_files() == before
}

pub fn refusal(messages: [Str]) -> CommandResult {
  lines = messages.map(message => "retainer: {message}\n").join("")
  CommandResult { exit_code: 1, stderr: "{lines}retainer: nothing was billed\n" }
}

// These write billed.json without the program's code, so they also show that old records still
// open.
pub fn save_record(month: Str, clients: [Text]) {
  write_file("out/{month}/billed.json", `{"clients":{` + clients.join(",") + `}}`)
}

// A client's part of a record. The times are in minutes.
pub fn billed(
  id: Str,
  total: Money,
  logged: Int,
  remaining: Int = 0,
  has_statement: Bool = true,
  corrections: List<Text> = [],
) -> Text {
  var fields = "\"total\":{total},\"logged\":{logged},\"remaining\":{remaining}"
  if not has_statement { fields += `,"has_statement":false` }
  if not corrections.is_empty() { fields += `,"corrections":[` + corrections.join(",") + "]" }
  "\"{id}\":\{{fields}}"
}

// It leaves the corrected month with no hours remaining.
pub fn correction(month: Str, amount: Money, logged: Int, revision: Int) -> Text {
  "\{\"month\":\"{month}\",\"amount\":{amount},\"logged\":{logged},\"remaining\":0,\"revision\":{revision},\"has_statement\":true}"
}

pub fn damage_record(month: Str, text: Str = "oops\n") {
  write_file("out/{month}/billed.json", text)
}

pub fn move_away(month: Str) {
  scenarios.main_host().edit_disk(disk => {
    disk.files.retain((path, _) => not path.starts_with("out/{month}/"))
    _ = disk.folders.swap_remove("out/{month}")
  })
}

// What --out holds under a month's name.
pub type Held = nothing | billed | damaged_record | empty_folder | plain_file

pub fn Held.is_saved(self) -> Bool { self is :billed | :damaged_record | :empty_folder }

pub fn Held.is_unreadable(self) -> Bool { self is :damaged_record | :empty_folder }

pub fn Held.put_in_place(self, month: Str) {
  match self {
    :nothing => {}
    :billed => expect bill(month).exit_code == 0
    :damaged_record => damage_record(month, "[")
    :empty_folder => {
      write_file("out/{month}/billed.json", "")
      remove_file("out/{month}/billed.json")
    }
    :plain_file => write_file("out/{month}", "")
  }
}
