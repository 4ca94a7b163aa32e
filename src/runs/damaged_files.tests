// Files that are missing, unreadable, contradictory, cut short or joined, or whose text is hostile.

import server/scenarios { CommandResult, run_command }
import ./days {
  Day, append, closing, example_calls, example_calls_without, quiet_day, refused, rewrite, run_on,
  with_example,
}

test "a row or a file that can't be read stops the run, and no list is printed" with scenarios {
  with_example(() => {
    append("results.csv", "s1,2027-01-07T16:20:00Z")
    expect run_command("calls day") == CommandResult {
      exit_code: 1,
      stderr: "heard: results.csv, line 14: a row has a different number of cells than the header\n",
    }

    expect run_command("calls night") == CommandResult {
      exit_code: 2,
      stderr: "heard: \"night/students.csv\": no such file or folder\n",
    }
  })
}

test "a log that's cut short gets a warning, and its last row counts as written" with scenarios {
  with_example(() => {
    rewrite("results.csv", "voicemail_full\n", "voicemail")
    expect run_command("calls day") == CommandResult {
      exit_code: 3,
      stdout: example_calls_without("H2", "3 reached, 1 outdated, 1 missed"),
      stderr: "heard: warning: results.csv, line 13: this line has no line break, so the file may"
        + " be cut short\n",
    }
  })
}

test "the files that aren't logs need no last line break" with scenarios {
  with_example(() => {
    rewrite("students.csv", "Ash High\n", "Ash High")
    rewrite("guardians.csv", "312-555-0106,\n", "312-555-0106,")
    rewrite("bulletins.csv", "\"\n", "\"")
    expect run_command("calls day") == CommandResult { stdout: example_calls }
  })
}

test "a repeated header is refused, and doesn't become a home" with scenarios {
  students = "H1,Mia,Oak Middle\nhousehold,name,school\nH2,Zoe,Ash High"
  bulletins = closing("all")
  expect run_on(Day { ..quiet_day(homes: 2), students, bulletins }, "calls day")
    == refused("students.csv, line 3: the header is repeated")

  guardians = """
    G1,H1,Ana,312-555-0101,
    \u{feff}Household,Guardian,Name,Phone,Email
    H2,G2,Kim,312-555-0102,
    """
  expect run_on(Day { ..quiet_day(homes: 2), guardians }, "history day")
    == refused("guardians.csv, line 3: the header is repeated")
}

test "a second export's header is refused as that, though its mark and quotes aren't valid CSV"
    with scenarios {
  students = """
    H1,Mia,Elm
    \u{feff}"School","Grade","Name","Household"
    "Oak","6","Zoe","H2"
    """
  expect run_on(Day { students, guardians: "G1,H1,Ana,312-555-0101," }, "calls day")
    == refused("students.csv, line 3: the header is repeated")
}

test "a guardian in two homes is refused" with scenarios {
  day = Day {
    students: "H1,Mia,Elm\nH2,Mia,Elm",
    guardians: "G1,H1,Ana,312-555-0101,\nG1,H2,Ana,312-555-0101,",
    bulletins: closing("Elm"),
  }

  expect run_on(day, "calls day")
    == refused("guardians.csv, line 3: guardian G1 is already in household H1")
}

test "text from a file can't drive the terminal or forge a line" with scenarios {
  with_example(() => {
    append("students.csv", "\"H7\u{1b}[2J\",\"Al\nH8: MISSED\",Oak Middle")
    output = run_command("calls day").stdout
    expect output.contains("H7") and not output.contains("\u{1b}") and not output.contains("\nH8")
  })
}
