// Reads a district's CSV files from a folder, and prints who still needs a call. It also records
// the office's own contacts there.

import cli
import io
import system
import time
import ./bulletins { Bulletin, read_bulletins }
import ./contact { Contact, Response }
import ./groups
import ./histories { histories }
import ./logs { Logs, read_logs }
import ./message { Message, Version }
import ./office { Office, Rejected, read_office, with_contact }
import ./report
import ./roster { Roster, read_roster }
import ./sheet { Place, Problem }

// Shows which households heard a school bulletin. FOLDER holds students.csv, guardians.csv,
// bulletins.csv, sends.csv and results.csv, and may hold office.csv.
data Options {
  bulletin: Text?,  // show only this bulletin. record needs it
  command: Command,
}

type Command =
  // list the homes that were missed or have an outdated version
  | calls(folder: cli.File, CallsOptions)
  | history(folder: cli.File, HistoryOptions)  // show each home's sends, results and contacts
  // add a contact to office.csv, and show that home's history
  | record(folder: cli.File, household: Text, result: Text, RecordOptions)

data CallsOptions {
  is_by_school: Bool,  // group the list by school, for each office to call its own homes
}

data HistoryOptions {
  household: Text?,  // show only this home
}

data RecordOptions {
  version: Version,     // the version that was given out
  staff: Text,          // who made the contact
  phone: Text?,         // the number that was called. Without it, the home was told in person
  note: cli.AnyText?,   // anything that the next caller should know
  at: time.Timestamp?,  // when, if not just now, as in 2027-01-07T09:30:00-06:00
}

Options is cli.Cli { bulletin as "--bulletin ID", command as "COMMAND" }
CallsOptions is cli.Cli { is_by_school as "--by-school" }
HistoryOptions is cli.Cli { household as "--household ID" }

RecordOptions is cli.Cli {
  version as "--version N",
  staff as "--by NAME",
  phone as "--phone P",
  note as "--note TEXT",
  at as "--time T"
}

// What the five files other than office.csv hold.
data Exports { roster: Roster, bulletins: Map<Text, Bulletin>, logs: Logs }

// What to print of each bulletin.
type View = calls(is_by_school: Bool) | history(household: Text?)

// The command line names a bulletin or a household that the files don't have.
type UnknownId { kind: Text, id: Text }

type DeadLink { name: Text }

const exit_bad_data: u8 = 1
const exit_cant_run: u8 = 2
const exit_with_warnings: u8 = 3
const exit_pipe_closed: u8 = 141

// Returns the whole report, so that a refused run prints no part of a list.
fn run(options: Options) -> (Text, List<Problem>) {
  // Rule 11. A report never writes anything, or consults the clock.
  claim if options.command is not :record(_, _, _, _) {
    record never called and Clock.now never called
  }

  claim never uses files except [files.read, record]

  // Nothing is grouped without --by-school.
  claim if not (options.command is :calls(_, view) and view.is_by_school) {
    groups.by_school never called
  }

  // Rule 12. A report goes without office.csv only if nothing at all has that name.
  claim if succeeds { read_office returned _ or io.exists returned false }

  match options.command {
    :calls(folder, given) =>
      report_on_folder(folder.path(), options.bulletin, :calls(given.is_by_school))
    :history(folder, given) =>
      report_on_folder(folder.path(), options.bulletin, :history(given.household))
    :record(operand, household, word, details) => {
      folder = operand.path()
      now = Clock.now()
      typed = typed_contact(options.bulletin, household, word, details, now)
      exports = read_exports(folder)
      office = record("{folder}/office.csv", typed, now, exports)
      make_report(exports, office, options.bulletin, :history(household))
    }
  }
}

fn read_exports(folder: Path) -> Exports {
  roster =
    read_roster(io.read_text("{folder}/students.csv"), io.read_text("{folder}/guardians.csv"))

  bulletins = read_bulletins(io.read_text("{folder}/bulletins.csv"), roster)
  logs = read_logs(
    io.read_text("{folder}/sends.csv"),
    io.read_text("{folder}/results.csv"),
    roster,
    bulletins,
  )

  Exports { roster, bulletins, logs }
}

fn report_on_folder(folder: Path, only_bulletin: Text?, view: View) -> (Text, List<Problem>) {
  exports = read_exports(folder)
  office = if read_if_there("{folder}/office.csv") is some(text) {
    read_office(text, exports.roster, exports.bulletins)
  } else {
    Office {}
  }

  make_report(exports, office, only_bulletin, view)
}

fn make_report(
  exports: Exports,
  office: Office,
  only_bulletin: Text?,
  view: View,
) -> (Text, List<Problem>) {
  check_ids(exports, only_bulletin, view)

  var sections = List<Text>()
  for id, bulletin in exports.bulletins {
    if only_bulletin is some(wanted) and wanted != id { continue }
    messages: [Message] = exports.logs.by_bulletin.get(id) else []
    all = histories(bulletin, messages, office.about(id), exports.roster)
    sections.push(match view {
      :calls(is_by_school) => report.calls(id, bulletin, all, exports.roster, is_by_school)
      :history(household) => report.history(id, bulletin, all, household)
    })
  }

  (sections.join("\n\n"), exports.roster.warnings + exports.logs.warnings + office.warnings)
}

fn check_ids(exports: Exports, only_bulletin: Text?, view: View) {
  if only_bulletin is some(id) and not exports.bulletins.has(id) {
    fail UnknownId { kind: "bulletin", id }
  }

  if view is :history(some(id)) and not exports.roster.homes.has(id) {
    fail UnknownId { kind: "household", id }
  }
}

// Returns the contact that record's command line gives.
fn typed_contact(
  bulletin_id: Text?,
  household: Text,
  word: Text,
  details: RecordOptions,
  now: Moment,
) -> Contact {
  bulletin = bulletin_id else fail Rejected { reason: "--bulletin is needed" }
  response = Response.from_name(word) else {
    words = Response.all.map(each => copy each.name).join(", ")
    fail Rejected { reason: "the result has to be one of {words}" }
  }

  Contact {
    at: details.at?.moment() else now,
    bulletin,
    version: details.version,
    household,
    response,
    phone: details.phone,
    staff: details.staff,
    note: details.note?.text(),
  }
}

// Adds the contact to office.csv, and returns what the file then holds.
fn record(path: Path, typed: Contact, now: Moment, exports: Exports) -> Office {
  // Rule 12. A new file is begun only if nothing at all has that name.
  claim before with_contact(had, _, _, _, _) { had is not none or last io.exists returned false }

  saved = save_contact(path, typed, now, exports)
  var office = read_office(saved.text, exports.roster, exports.bulletins)
  if saved.sync_failure is some(cause) {
    place = Place { file: "office.csv", line: saved.text.count("\n") }
    office.warnings.push(
      place.problem("this was recorded, but a power cut may lose it ({cause.unquoted()})")
    )
  }

  office
}

// The text that's now in office.csv, and why it may not survive a power cut.
data Saved { text: Text, sync_failure: io.Error? = none }

// Other runs wait their turn, and the file is replaced whole, so neither a report nor a crash can
// see part of a row.
fn save_contact(path: Path, typed: Contact, now: Moment, exports: Exports) -> Saved {
  // This stops at a broken link before the update can make its lock file where that leads.
  _ = read_if_there(path)

  var new_text: Text? = none  // This stays none if the update fails before the text is made.
  io.update(path, contents => {
    had = contents.map(bytes => copy (bytes.utf8() else fail io.error(path, :not_utf8)))

    // A link may also have broken while this run waited for its turn.
    text = with_contact(had else read_if_there(path), typed, now, exports.roster, exports.bulletins)
    bytes = copy text.bytes
    new_text = text
    bytes
  }) catch io.Error(cause) {
    text = new_text else fail cause
    if not is_in_place(path, text) { fail cause }
    return Saved { text, sync_failure: cause }
  }

  Saved { text: new_text else panic("an update that succeeds has made the new text") }
}

// A save's last sync can fail when the new file is already there, and others may since have added
// to it.
fn is_in_place(path: Path, saved: Str) -> Bool {
  has = read_if_there(path) catch cause {
    Log.line("heard: the contact may have been recorded, so check the home's history")
    fail cause
  }

  has is some(text) and text.starts_with(saved)
}

// A read can't tell a link that leads nowhere from a missing file. The name is looked up first,
// since another run could create the file just after a read had failed.
fn read_if_there(path: Path) -> Text? {
  if not io.exists(path) { return none }

  io.read_text(path) catch io.Error { reason: :missing, path: name, .. } { fail DeadLink { name } }
}

fn complain(code: u8, reason: Str) -> u8 {
  io.report(code, "heard: {system.unquoted_line(reason)}")
}

fn warn(warnings: [Problem]) {
  for warning in warnings {
    Log.line("heard: warning: {system.unquoted_line("{warning}")}")
  }
}

pub fn main() -> u8 {
  claim never uses files except [run]

  options = cli.read<Options>("heard") catch e { return cli.report(e) }
  (output, warnings) = run(options) catch e {
    return match e {
      Problem(problem) => complain(exit_bad_data, "{problem}")
      UnknownId(unknown) => complain(exit_cant_run, "there's no {unknown.kind} called {unknown.id}")
      DeadLink(link) =>
        complain(exit_cant_run, "{link.name} is a link to a file that can't be found")
      Rejected(why) => complain(exit_cant_run, "nothing was recorded: {why.reason}")
      io.Error(cause) => io.report(exit_cant_run, "heard: {cause}")
    }
  }

  // Unlike a buffered print, this doesn't end the program if the reader stops early, as `head`
  // does.
  io.write_stdout(output) catch e {
    warn(warnings)
    if e.reason is :closed { return exit_pipe_closed }
    if options.command is :record(_, _, _, _) { Log.line("heard: the contact was recorded") }
    return io.report(exit_cant_run, "heard: the output is incomplete: {e}")
  }

  // These come last, so that a long list doesn't scroll them out of sight.
  warn(warnings)
  if warnings.is_empty() { 0 } else { exit_with_warnings }
}
