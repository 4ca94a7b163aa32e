// What the tests in this folder share. They run the real main on a simulated machine, whose folder
// day/ holds a `Day`, the files in example/ or those of a generated district.

import server/scenarios { CommandResult, read_file, run_command, write_file }
import ../main

pub fn with_files(files: [(Text, Text)], scene: fn()) {
  scenarios.run(main.main, autostart: false, () => {
    for (name, text) in files { write_file("day/{name}", text) }
    scene()
  })
}

// The rows of bulletins.csv for an early closing at these schools, which is then corrected.
pub fn closing(schools: Str) -> Text {
  """
    close,1,2026-01-07T09:00:00-06:00,{schools},Closing at 1:30.
    close,2,2026-01-07T10:00:00-06:00,{schools},Closing at 12:30.
    """
}

// The rows of each file, without its header.
pub data Day {
  students: Text,
  guardians: Text = "",
  bulletins: Text = closing("all"),
  sends: Text = "",
  results: Text = "",
  office: Text? = none,  // With none, there's no office.csv.
}

// A day on which nothing was sent to this many homes, each with one child and one guardian.
pub fn quiet_day(homes: Int) -> Day {
  names = [("Mia", "Ana"), ("Zoe", "Kim"), ("Leo", "Ben"), ("Ivy", "Joy")]
  var students = List<Text>(), guardians = List<Text>()
  for at, (child, guardian) in names[..homes] {
    n = at + 1
    students.push("H{n},{child},Oak Middle")
    guardians.push("G{n},H{n},{guardian},312-555-010{n},")
  }

  Day {
    students: students.join("\n"),
    guardians: guardians.join("\n"),
    bulletins: closing("Oak Middle"),
  }
}

pub const office_header = "time,bulletin,version,household,result,phone,by,note\n"

pub fn write_office(rows: Str) { write_file("day/office.csv", "{office_header}{rows}\n") }

pub fn on(day: Day, scene: fn()) {
  files: List<(Text, Text)> = [
    ("students.csv", "household,name,school\n{day.students}\n"),
    ("guardians.csv", "guardian,household,name,phone,email\n{day.guardians}\n"),
    ("bulletins.csv", "bulletin,version,issued,schools,text\n{day.bulletins}\n"),
    ("sends.csv", "send,time,bulletin,version,guardian,channel,to\n{day.sends}\n"),
    ("results.csv", "send,time,result\n{day.results}\n"),
  ]

  with_files(files, () => {
    if day.office is some(rows) { write_office(rows) }
    scene()
  })
}

pub fn run_on(day: Day, command: Str) -> CommandResult {
  var heard = CommandResult {}
  on(day, () => { heard = run_command(command) })
  heard
}

const heading = """
  close: version 2, issued 2026-01-07 10:00:00 (times are UTC-06:00)
  > Closing at 12:30.

  """

// A run with no warnings, which prints these words after the closing's text.
pub fn printed(words: Str) -> CommandResult { CommandResult { stdout: "{heading}{words}\n" } }

pub fn refused(reason: Str) -> CommandResult {
  CommandResult { exit_code: 1, stderr: "heard: {reason}\n" }
}

const example_files = embed "../../example/"
pub const example_calls: Str = embed "../../test/expected/calls.txt"

pub fn with_example(scene: fn()) {
  with_files([], () => {
    for (name, bytes) in example_files { write_file("day/{name}", bytes) }
    scene()
  })
}

pub fn append(name: Str, rows: Str) {
  had = read_file("day/{name}") else panic("the example has this file")
  write_file("day/{name}", "{had}{rows}\n")
}

pub fn rewrite(name: Str, part: Str, replacement: Str) {
  had = read_file("day/{name}") else panic("the example has this file")
  expect had.count(part) == 1
  write_file("day/{name}", had.replace(part, replacement))
}

// The example's call list, once one more of its homes counts as reached.
pub fn example_calls_without(household: Str, counts: Str) -> Text {
  entries = example_calls.trim_suffix("\n").split_text("\n\n")
  kept = entries.filter(entry => not entry.starts_with(household)).join("\n\n")
  "{kept.replace("2 reached, 1 outdated, 2 missed", counts)}\n"
}
