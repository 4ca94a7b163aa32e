// Reads a district's CSV files from a folder, and prints who still needs a call.

import cli
import io
import system
import ./bulletins { read_bulletins }
import ./histories { histories }
import ./logs { read_logs }
import ./message { Message }
import ./office { Office, read_office }
import ./report
import ./roster { read_roster }
import ./sheet { Problem }

// Shows which households heard a school bulletin. FOLDER holds students.csv, guardians.csv,
// bulletins.csv, sends.csv and results.csv, and may hold office.csv.
data Options {
  bulletin: Text?,  // show only this bulletin
  command: Command,
}

type Command =
  | calls(folder: cli.File)  // list the homes that were missed or have an outdated version
  | history(folder: cli.File, HistoryOptions)  // show each home's sends, results and contacts

data HistoryOptions {
  household: Text?,  // show only this home
}

Options is cli.Cli { bulletin as "--bulletin ID", command as "COMMAND" }
HistoryOptions is cli.Cli { household as "--household ID" }

type NotFound { reason: Text }

const exit_bad_data: u8 = 1
const exit_cant_run: u8 = 2
const exit_with_warnings: u8 = 3
const exit_pipe_closed: u8 = 141

// Returns the whole report, so that a refused run prints no part of a list.
fn run(options: Options) -> (Text, List<Problem>) {
  folder = match options.command {
    :calls(operand) | :history(operand, _) => operand.path()
  }

  district =
    read_roster(io.read_text("{folder}/students.csv"), io.read_text("{folder}/guardians.csv"))

  known = read_bulletins(io.read_text("{folder}/bulletins.csv"), district)
  log = read_logs(
    io.read_text("{folder}/sends.csv"),
    io.read_text("{folder}/results.csv"),
    district,
    known,
  )

  contacted = if read_if_there("{folder}/office.csv") is some(text) {
    read_office(text, district, known)
  } else {
    Office {}
  }

  if options.bulletin is some(id) and not known.has(id) {
    fail NotFound { reason: "there's no bulletin called {id}" }
  }

  if options.command is :history(_, view)
      and view.household is some(id)
      and not district.homes.has(id) {
    fail NotFound { reason: "there's no household called {id}" }
  }

  var sections = List<Text>()
  for id, bulletin in known {
    if options.bulletin is some(wanted) and wanted != id { continue }
    messages: [Message] = log.by_bulletin.get(id) else []
    all = histories(bulletin, messages, contacted.about(id), district)
    sections.push(match options.command {
      :calls(_) => report.calls(id, bulletin.current, all)
      :history(_, view) => report.history(id, bulletin.current, all, view.household)
    })
  }

  (sections.join("\n\n"), district.warnings + log.warnings + contacted.warnings)
}

fn read_if_there(path: Path) -> Text? {
  some(io.read_text(path)) catch io.Error { reason: :missing, .. } { none }
}

fn complain(code: u8, reason: Str) -> u8 {
  io.report(code, "heard: {system.unquoted_line(reason)}")
}

fn warn(warnings: [Problem]) {
  for warning in warnings {
    Log.line("heard: warning: {system.unquoted_line("{warning}")}")
  }
}

pub fn main() -> u8 {
  options = cli.read<Options>("heard") catch e { return cli.report(e) }
  (output, warnings) = run(options) catch e {
    return match e {
      Problem(problem) => complain(exit_bad_data, "{problem}")
      NotFound(missing) => complain(exit_cant_run, missing.reason)
      io.Error(cause) => io.report(exit_cant_run, "heard: {cause}")
    }
  }

  // Unlike a buffered print, this doesn't end the program if the reader stops early, as `head`
  // does.
  io.write_stdout(output) catch e {
    warn(warnings)
    if e.reason is :closed { return exit_pipe_closed }
    return io.report(exit_cant_run, "heard: the output is incomplete: {e}")
  }

  // These come last, so that a long list doesn't scroll them out of sight.
  warn(warnings)
  if warnings.is_empty() { 0 } else { exit_with_warnings }
}
