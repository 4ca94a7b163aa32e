// Messages that were sent before their version was issued.

import server/scenarios { CommandResult, read_file, run_command, write_file }
import ./days { Day, closing, printed, quiet_day, run_on, with_example }

fn early_warning(line: Int, version: Int) -> Text {
  "heard: warning: sends.csv, line {line}: this is dated before version {version} of close was"
    + " issued, and no such send clears a home\n"
}

test "a send from before its version was issued clears no home, and one at that instant does"
    with scenarios {
  sends = """
    s1,2025-12-10T10:01:00-06:00,close,2,G1,text,312-555-0101
    s2,2026-01-07T16:00:00Z,close,2,G2,text,312-555-0102
    s3,2026-01-07T09:01:00-06:00,close,1,G3,text,312-555-0103
    s4,2026-01-07T09:59:59-06:00,close,2,G3,text,312-555-0103
    """
  results = """
    s1,2025-12-10T10:01:05-06:00,delivered
    s2,2026-01-07T10:00:05-06:00,delivered
    s3,2026-01-07T09:01:05-06:00,delivered
    s4,2026-01-07T10:00:05-06:00,delivered
    """
  calls = """
    3 homes: 1 reached, 1 outdated, 1 missed

    H1: MISSED
      Child     Mia (Oak Middle)
      Guardian  Ana: 312-555-0101
      Tried     v2 to Ana: text delivered at 312-555-0101 (sent too early)

    H3: OUTDATED, last received version 1 at 2026-01-07 09:01:05 (text delivered)
      Child     Leo (Oak Middle)
      Guardian  Ben: 312-555-0103
      Tried     v1 to Ben: text delivered
      Tried     v2 to Ben: text delivered at 312-555-0103 (sent too early)
    """
  expect run_on(Day { ..quiet_day(homes: 3), sends, results }, "calls day")
    == CommandResult { ..printed(calls), exit_code: 3, stderr: early_warning(2, version: 2) }
}

test "a superseded version that was sent too early still outdates its home" with scenarios {
  sends = """
    s1,2026-01-07T10:01:00-06:00,close,2,G1,text,312-555-0101
    s2,2026-01-07T08:59:00-06:00,close,1,G1,text,312-555-0101
    s3,2026-01-07T09:30:00-06:00,close,2,G2,text,312-555-0102
    s4,2026-01-07T10:01:00-06:00,close,2,G2,text,312-555-0102
    """
  results = """
    s1,2026-01-07T10:01:05-06:00,delivered
    s2,2026-01-07T10:12:00-06:00,delivered
    s3,2026-01-07T09:30:05-06:00,delivered
    s4,2026-01-07T10:01:05-06:00,delivered
    """
  history = """
    2 homes: 1 reached, 1 outdated, 0 missed

    H1: OUTDATED, last received version 1 at 2026-01-07 10:12:00 (text delivered)
      Child     Mia (Oak Middle)
      Guardian  Ana: 312-555-0101
      2026-01-07 08:59:00  v1  s2  Ana  text 312-555-0101 (sent too early)  sent
      2026-01-07 10:01:00  v2  s1  Ana  text 312-555-0101                   sent
      2026-01-07 10:01:05  v2  s1  Ana  text 312-555-0101                   delivered
      2026-01-07 10:12:00  v1  s2  Ana  text 312-555-0101 (sent too early)  delivered

    H2: reached with version 2 at 2026-01-07 10:01:05 (text delivered)
      Child     Zoe (Oak Middle)
      Guardian  Kim: 312-555-0102
      2026-01-07 09:30:00  v2  s3  Kim  text 312-555-0102 (sent too early)  sent
      2026-01-07 09:30:05  v2  s3  Kim  text 312-555-0102 (sent too early)  delivered
      2026-01-07 10:01:00  v2  s4  Kim  text 312-555-0102                   sent
      2026-01-07 10:01:05  v2  s4  Kim  text 312-555-0102                   delivered
    """
  expect run_on(Day { ..quiet_day(homes: 2), sends, results }, "history day") == CommandResult {
    ..printed(history),
    exit_code: 3,
    stderr: early_warning(3, version: 1) + early_warning(4, version: 2),
  }
}

test "an early send still outdates a home that shares its phone, and another mark comes first"
    with scenarios {
  day = Day {
    students: "H1,Mia,Elm\nH2,Mia,Elm",
    guardians: """
      G1,H1,Ana,312-555-0101,
      G2,H2,Ben,312-555-0102; 312-555-0101,
      """,
    bulletins: closing("Elm"),
    sends: """
      s1,2026-01-07T08:59:00-06:00,close,1,G1,text,312-555-0101
      s2,2026-01-07T10:01:00-06:00,close,2,G2,text,312-555-0102
      s3,2026-01-07T09:30:00-06:00,close,2,G1,text,312-555-0177
      """,
    results: """
      s1,2026-01-07T10:12:00-06:00,delivered
      s2,2026-01-07T10:01:05-06:00,delivered
      s3,2026-01-07T09:30:05-06:00,delivered
      """,
  }

  calls = """
    2 homes: 0 reached, 1 outdated, 1 missed

    H1: MISSED
      Child     Mia (Elm)
      Guardian  Ana: 312-555-0101
      Tried     v1 to Ana: text delivered at 312-555-0101 (sent too early)
      Tried     v2 to Ana: text delivered at 312-555-0177 (not on file)

    H2: OUTDATED, last received version 1 at 2026-01-07 10:12:00 (text delivered)
      Child     Mia (Elm)
      Guardian  Ben: 312-555-0102, 312-555-0101
      Tried     v1 to someone else: text delivered at 312-555-0101 (shared)
      Tried     v2 to Ben: text delivered
    """
  expect run_on(day, "calls day") == CommandResult {
    ..printed(calls),
    exit_code: 3,
    stderr: early_warning(2, version: 1) + early_warning(4, version: 2),
  }
}

test "last month's messages clear no home of a bulletin whose id is used again" with scenarios {
  with_example(() => {
    for name in ["sends.csv", "results.csv"] {
      had = read_file("day/{name}") else panic("the example has this file")
      write_file("day/{name}", had.replace("2027-01-07", "2026-12-10"))
    }

    calls = run_command("calls day")
    expect calls.stdout.contains("5 homes: 0 reached, 0 outdated, 5 missed")
    expect calls.exit_code == 3 and calls.stderr.count("\n") == 2
  })
}
