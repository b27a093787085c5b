// A model of what's saved as months are billed, corrected and replaced. It keeps the runs in the
// order that they were made, and calls none of the program's code.
import ./model { Account, Job, World, amount_text, clock_text, month_names }

pub type MonthIndex = Int where 0 <= it < 4
type ClientIndex = Int where 0 <= it < 3

// What happens to the two files before a run.
pub type Revision =
  | unchanged
  | late_work(ClientIndex, Job)
  | new_agreement(ClientIndex, Account)
  | new_id(ClientIndex)
  | last_client_removed
  | all_undone

// What the two files hold.
pub data Inputs { accounts: List<Account>, renames: List<Int> = [] }

pub fn Inputs.revise(edit self, revision: Revision, original: [Account]) {
  match revision {
    :unchanged => {}
    :late_work(at, job) => @accounts[at % @accounts.size].jobs.push(job)
    :new_agreement(at, account) => @accounts[at % @accounts.size] = account
    :new_id(at) => @renames.push(at % @accounts.size)
    :last_client_removed => @accounts.truncate(max(@accounts.size - 1, 1))
    :all_undone => self = Inputs { accounts: original }
  }
}

pub fn Inputs.world(self) -> World { World(@accounts).renamed(@renames) }

pub data Told { cents: Int = 0, logged: Int = 0, carried: Int = 0 }

fn Told.shown(self) -> Text {
  "{amount_text(@cents)} ({clock_text(@logged)} logged, {clock_text(@carried)} carried)"
}

fn contrast(id: Str, month: Int, then: Told, now: Told) -> Text {
  "{id}'s {month_names[month]} was billed as {then.shown()}, but is now {now.shown()}."
}

// What the two files say of each month, for the clients whose agreements cover it.
pub fn todays(world: World) -> List<Map<Text, Told>> {
  world.model().map(clients => Map.of_pairs(clients.map((id, expected) => {
    figures = expected.figures
    logged = expected.work.sum(done => done.job.minutes)
    ("{id}", Told { cents: figures.owed(), logged, carried: figures.carried })
  })))
}

data Fix { id: Text, month: Int, cents: Int, now: Told }
data Run { month: Int, own: Map<Text, Told>, fixes: List<Fix> = [] }

fn Run.invoice(self, id: Str) -> Told {
  own = @own.get(id) else Told {}
  Told { ..own, cents: own.cents + @fixes.filter(fix => fix.id == id).sum(fix => fix.cents) }
}

fn billed_as(runs: [Run], id: Str, month: Int) -> Told {
  var told = Told {}
  for run in runs {
    if run.month == month { told = run.own.get(id) else Told {} }
    for fix in run.fixes {
      if fix.id == id and fix.month == month {
        told = Told { ..fix.now, cents: told.cents + fix.cents }
      }
    }
  }

  told
}

// Whether fixing this month for this id would add it to a month that has lost another.
fn takes_over(runs: [Run], world: World, id: Str, month: Int) -> Bool {
  var recorded = List<Text>()
  for run in runs {
    if run.month == month { recorded.append(run.own.keys()) }
    for fix in run.fixes {
      if run.month == month or fix.month == month { recorded.push(fix.id) }
    }
  }

  not recorded.has(id) and recorded.any(other => not world.accounts.has(other))
}

// `rows` is the first and last cell of each row of the summary. `changed_bills` is in no order.
pub data Verdict {
  exit_code: Int = 0,
  rows: List<Text> = [],
  changed_bills: Set<Text> = Set(),
  changed_months: List<Text> = [],
  pages: Set<Text> = Set(),
}

pub type Saved { runs: List<Run> }

pub fn Saved.new() -> Saved { Saved { runs: [] } }

pub fn Saved.has(self, month: Int) -> Bool { @runs.any(run => run.month == month) }

// A run that has --replace.
pub fn Saved.bill(edit self, world: World, month: Int, adjust: Bool) -> Verdict {
  today = todays(world)
  others = @runs.filter(run => run.month != month)
  if today[month].is_empty() and not adjust { return Verdict { exit_code: 1 } }
  if others.any(run => run.fixes.any(fix => fix.month == month)) { return Verdict { exit_code: 2 } }

  var run = Run { month, own: today[month] }, verdict = Verdict {}
  for id, _ in world.accounts {
    for other in 0..month_names.size {
      (then, now) = (billed_as(others, id, other), today[other].get(id) else Told {})
      if other == month or not @has(other) or then == now { continue }
      var ending = "Undo that edit, or bill a later month with --adjust."
      if adjust and other < month {
        if takes_over(others, world, id, other) { return Verdict { exit_code: 2 } }
        run.fixes.push(Fix { id, month: other, cents: now.cents - then.cents, now })
        ending = "Corrected by {amount_text(now.cents - then.cents)}."
        if today[other].has(id) { verdict.pages.add("{id}-revised-{month_names[other]}") }
      }

      verdict.changed_months.push("{contrast(id, other, then, now)} {ending}")
    }

    cents = run.invoice(id).cents
    if run.own.has(id) { verdict.pages.add("{id}-statement") }
    if cents > 0 or run.fixes.any(fix => fix.id == id and fix.cents != 0) {
      verdict.pages.add("{id}-invoice")
      verdict.rows.push("{id} {amount_text(cents)}")
    } else if run.own.has(id) {
      verdict.rows.push("{id} no invoice")
    }
  }

  if run.own.is_empty() and run.fixes.is_empty() { return Verdict { exit_code: 1 } }
  verdict.rows.push("Total {amount_text(world.accounts.keys().sum(id => run.invoice(id).cents))}")

  if @runs.first_where(each => each.month == month) is some(replaced) {
    for id in world.accounts.keys() + replaced.own.keys() + replaced.fixes.map(fix => fix.id) {
      (then, now) = (replaced.invoice(id), run.invoice(id))
      if then != now { verdict.changed_bills.add(contrast(id, month, then, now)) }
    }
  }

  @runs = others + [run]
  verdict
}
