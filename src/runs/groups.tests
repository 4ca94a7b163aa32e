// The call list grouped by school.

import server/scenarios { CommandResult, read_file, run_command }
import ./days { Day, closing, on, printed, run_on }

const three_schools = Day {
  students: """
    H1,Ivy,Ash High
    H2,Zoe,Oak Middle
    H3,Mia,Elm Elementary
    H3,Leo,Elm Elementary
    H4,Tess,OAK MIDDLE
    H5,Mia,Elm Elementary
    """,
  guardians: """
    G1,H1,Joy,312-555-0101,
    G2,H2,Kim,312-555-0102,
    G3,H3,Ana,312-555-0103,
    G5,H5,Ben,312-555-0105,
    """,
  sends: """
    s1,2026-01-07T10:01:00-06:00,close,2,G1,text,312-555-0101
    s2,2026-01-07T09:01:00-06:00,close,1,G2,text,312-555-0102
    s3,2026-01-07T10:01:00-06:00,close,2,G3,text,312-555-0103
    """,
  results: """
    s1,2026-01-07T10:01:05-06:00,delivered
    s2,2026-01-07T09:01:05-06:00,delivered
    s3,2026-01-07T10:01:05-06:00,bounced
    """,
}

test "each school with a home to call has a group, with its missed homes first" with scenarios {
  calls = """
    5 homes: 1 reached, 1 outdated, 3 missed

    == Oak Middle: 2 homes to call ==

    H4: MISSED
      Child     Tess (OAK MIDDLE)
      Guardian  none on file
      Tried     nothing was sent

    H2: OUTDATED, last received version 1 at 2026-01-07 09:01:05 (text delivered)
      Child     Zoe (Oak Middle)
      Guardian  Kim: 312-555-0102
      Tried     v1 to Kim: text delivered

    == Elm Elementary: 2 homes to call ==

    H3: MISSED
      Child     Mia (Elm Elementary)
      Child     Leo (Elm Elementary)
      Guardian  Ana: 312-555-0103
      Tried     v2 to Ana: text bounced

    H5: MISSED
      Child     Mia (Elm Elementary)
      Guardian  Ben: 312-555-0105
      Tried     nothing was sent
    """
  on(three_schools, () => {
    expect run_command("calls day --by-school") == printed(calls)
  })
}

test "without --by-school, the whole district has one list" with scenarios {
  calls = """
    5 homes: 1 reached, 1 outdated, 3 missed

    H3: MISSED
      Child     Mia (Elm Elementary)
      Child     Leo (Elm Elementary)
      Guardian  Ana: 312-555-0103
      Tried     v2 to Ana: text bounced

    H4: MISSED
      Child     Tess (OAK MIDDLE)
      Guardian  none on file
      Tried     nothing was sent

    H5: MISSED
      Child     Mia (Elm Elementary)
      Guardian  Ben: 312-555-0105
      Tried     nothing was sent

    H2: OUTDATED, last received version 1 at 2026-01-07 09:01:05 (text delivered)
      Child     Zoe (Oak Middle)
      Guardian  Kim: 312-555-0102
      Tried     v1 to Kim: text delivered
    """
  on(three_schools, () => { expect run_command("calls day") == printed(calls) })
}

test "history and record don't take --by-school" with scenarios {
  command = each("history day", "record day H3 told --bulletin close --version 2 --by Pat")
  on(three_schools, () => {
    expect run_command("{command} --by-school")
      == CommandResult { exit_code: 2, stderr: "heard: unknown option --by-school (see --help)\n" }
    expect read_file("day/office.csv") is none
  })
}

test "a school has the place and spelling of its first row, though that home was told"
    with scenarios {
  day = Day {
    students: "H1,Ivy,elm\nH2,Zoe,Oak\nH3,Mia,Elm",
    guardians: "G2,H2,Kim,312-555-0102,",
    bulletins: closing("Elm; Oak"),
    office: """
      2026-01-07T10:10:00-06:00,close,2,H1,told,,Pat,
      2026-01-07T10:20:00-06:00,close,2,H2,no_answer,312-555-0102,Pat,try after 11
      """,
  }

  calls = """
    3 homes: 1 reached, 0 outdated, 2 missed

    == elm: 1 home to call ==

    H3: MISSED
      Child     Mia (Elm)
      Guardian  none on file
      Tried     nothing was sent

    == Oak: 1 home to call ==

    H2: MISSED
      Child     Zoe (Oak)
      Guardian  Kim: 312-555-0102
      Tried     nothing was sent
      Office    2026-01-07 10:20:00 v2 by Pat: call 312-555-0102, no answer; try after 11
    """
  on(day, () => {
    expect run_command("calls day --by-school") == printed(calls)
  })
}

test "a school that the bulletin doesn't name has a group, and so does having none" with scenarios {
  day = Day {
    students: "H1,Ivy,Ash\nH2,Mia,Elm\nH3,Sam,Ash",
    guardians: "G9,H9,Lou,312-555-0109,\nG1,H1,Joy,312-555-0101,",
    bulletins: closing("Elm"),
    sends: """
      s1,2026-01-07T09:01:00-06:00,close,1,G1,text,312-555-0101
      s2,2026-01-07T10:01:00-06:00,close,2,G9,text,312-555-0109
      """,
    results: """
      s1,2026-01-07T09:01:05-06:00,delivered
      s2,2026-01-07T10:01:05-06:00,bounced
      s7,2026-01-07T10:01:05-06:00,delivered
      """,
  }

  calls = """
    3 homes: 0 reached, 1 outdated, 2 missed

    == Ash: 1 home to call ==

    H1: OUTDATED, last received version 1 at 2026-01-07 09:01:05 (text delivered)
      Child     Ivy (Ash)
      Guardian  Joy: 312-555-0101
      Tried     v1 to Joy: text delivered

    == Elm: 1 home to call ==

    H2: MISSED
      Child     Mia (Elm)
      Guardian  none on file
      Tried     nothing was sent

    == No school on file: 1 home to call ==

    H9: MISSED
      Guardian  Lou: 312-555-0109
      Tried     v2 to Lou: text bounced
    """
  on(day, () => {
    expect run_command("calls day --by-school") == CommandResult {
      ..printed(calls),
      exit_code: 3,
      stderr: "heard: warning: results.csv, line 4: s7 isn't in sends.csv, so this result is left out\n",
    }
  })
}

test "each bulletin is grouped on its own" with scenarios {
  day = Day {
    students: "H1,Zoe,Oak\nH2,Mia,Elm",
    guardians: "G1,H1,Kim,312-555-0101,",
    bulletins: """
      close,1,2026-01-07T09:00:00-06:00,all,Closing at 1:30.
      close,2,2026-01-07T10:00:00-06:00,all,Closing at 12:30.
      bus,1,2026-01-07T07:00:00-06:00,Oak,Bus 4 is late.
      """,
    sends: "s1,2026-01-07T07:01:00-06:00,bus,1,G1,text,312-555-0101",
    results: "s1,2026-01-07T07:01:05-06:00,delivered",
  }

  close = """
    2 homes: 0 reached, 0 outdated, 2 missed

    == Oak: 1 home to call ==

    H1: MISSED
      Child     Zoe (Oak)
      Guardian  Kim: 312-555-0101
      Tried     nothing was sent

    == Elm: 1 home to call ==

    H2: MISSED
      Child     Mia (Elm)
      Guardian  none on file
      Tried     nothing was sent
    """
  bus = """
    bus: version 1, issued 2026-01-07 07:00:00 (times are UTC-06:00)
    > Bus 4 is late.
    1 home: 1 reached, 0 outdated, 0 missed

    There's nobody to call.
    """
  on(day, () => {
    expect run_command("calls day --by-school") == printed("{close}\n\n\n{bus}")
    expect run_command("calls day --by-school --bulletin close") == printed(close)
  })
}

test "siblings at two schools make one entry, under the school that's closing" with scenarios {
  day = Day { students: "H1,Leo,Oak\nH1,Mia,Elm", bulletins: closing("Elm") }
  calls = """
    1 home: 0 reached, 0 outdated, 1 missed

    == Elm: 1 home to call ==

    H1: MISSED
      Child     Leo (Oak)
      Child     Mia (Elm)
      Guardian  none on file
      Tried     nothing was sent
    """
  on(day, () => {
    expect run_command("calls day --by-school") == printed(calls)
  })
}

test "of two schools that are closing, a home goes under its first child's" with scenarios {
  day = Day {
    students: "H1,Leo,Ash\nH2,Zoe,Elm\nH1,Mia,Oak\nH1,Ivy,Elm",
    guardians: "G1,H1,Ana,312-555-0101,",
    bulletins: closing("Elm; Oak"),
  }

  calls = """
    2 homes: 0 reached, 0 outdated, 2 missed

    == Elm: 1 home to call ==

    H2: MISSED
      Child     Zoe (Elm)
      Guardian  none on file
      Tried     nothing was sent

    == Oak: 1 home to call ==

    H1: MISSED
      Child     Leo (Ash)
      Child     Mia (Oak)
      Child     Ivy (Elm)
      Guardian  Ana: 312-555-0101
      Tried     nothing was sent
    """
  expect run_on(day, "calls day --by-school") == printed(calls)
}

test "a school's name can't take the homes that have none, or forge a line" with scenarios {
  day = Day {
    students: "H1,Mia,No school on file\nH2,Leo,\"Oak\u{1b}[2J\nH8: MISSED\"",
    guardians: "G9,H9,Lou,312-555-0109,",
    sends: "s1,2026-01-07T10:01:00-06:00,close,2,G9,text,312-555-0109",
  }

  on(day, () => {
    output = run_command("calls day --by-school").stdout
    expect output.count("== No school on file: 1 home to call ==") == 2
    expect output.contains("\n== Oak")
    expect not output.contains("\u{1b}") and not output.contains("\nH8")
  })
}
