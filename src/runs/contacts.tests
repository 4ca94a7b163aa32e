// What the contacts in office.csv count for, and how the reports show them.

import server/scenarios { CommandResult, run_command, write_file }
import ./days { Day, closing, on, printed, write_office }

const crowded_day = Day {
  students: "H1,Mia,Elm\nH2,Leo,Elm\nH3,Zoe,Oak\nH4,Amir,Oak\nH5,Tess,Oak\nH6,Ivy,Ash",
  guardians: """
    G1,H1,Ana,312-555-0100,
    G2,H2,Ben,312-555-0100,
    G3,H3,Kim,312-555-0100; 312-555-0103,
    G4,H4,Rana,312-555-0100; 312-555-0104,
    G5,H5,Eva,312-555-0100,
    G6,H6,Joy,312-555-0106,
    """,
  bulletins: closing("Elm; Oak"),
}

test "told counts at any phone, and a voicemail only at one on file" with scenarios {
  contacts = """
    2026-01-07T10:10:00-06:00,close,2,H1,told,312-555-0100,Pat,
    2026-01-07T10:11:00-06:00,close,2,H2,voicemail,312-555-0100,Pat,
    2026-01-07T10:14:00-06:00,close,2,H3,voicemail,312-555-0199,Pat,
    2026-01-07T10:12:00-06:00,close,2,H3,voicemail_full,312-555-0103,Lee,
    2026-01-07T10:15:00-06:00,close,2,H4,voicemail,+13125550104,Pat,
    2026-01-07T10:16:00-06:00,close,2,H5,told,312-555-0198,Pat,new number
    2026-01-07T10:17:00-06:00,close,2,H6,busy,312-555-0106,Pat,
    """
  calls = """
    6 homes: 3 reached, 0 outdated, 3 missed

    H2: MISSED
      Child     Leo (Elm)
      Guardian  Ben: 312-555-0100
      Tried     nothing was sent
      Office    2026-01-07 10:11:00 v2 by Pat: call 312-555-0100 (shared by too many homes), voicemail left

    H3: MISSED
      Child     Zoe (Oak)
      Guardian  Kim: 312-555-0100, 312-555-0103
      Tried     nothing was sent
      Office    2026-01-07 10:12:00 v2 by Lee: call 312-555-0103, voicemail full
      Office    2026-01-07 10:14:00 v2 by Pat: call 312-555-0199 (not on file), voicemail left

    H6: MISSED
      Child     Ivy (Ash)
      Guardian  Joy: 312-555-0106
      Tried     nothing was sent
      Office    2026-01-07 10:17:00 v2 by Pat: call 312-555-0106, busy
    """
  on(crowded_day, () => {
    write_office(contacts)
    expect run_command("calls day") == printed(calls)
  })
}

const sharing_day = Day {
  students: "H1,Mia,Elm\nH2,Leo,Elm\nH3,Zoe,Oak\nH4,Amir,Oak\nH5,Tess,Oak",
  guardians: """
    G1,H1,Ana,312-555-0101,ana@example.org
    G2,H2,Ben,312-555-0102,
    G3,H3,Kim,312-555-0102,kim@example.org
    G4,H4,Rana,312-555-0104,
    G5,H5,Eva,312-555-0104,eva@example.org
    """,
  bulletins: closing("Elm; Oak"),
  sends: """
    s1,2026-01-07T09:01:00-06:00,close,1,G1,email,ana@example.org
    s2,2026-01-07T10:01:00-06:00,close,2,G3,email,kim@example.org
    s3,2026-01-07T10:01:00-06:00,close,2,G5,email,eva@example.org
    """,
  results: """
    s1,2026-01-07T10:20:00-06:00,delivered
    s2,2026-01-07T10:01:05-06:00,delivered
    s3,2026-01-07T10:01:05-06:00,delivered
    """,
}

const old_news = """
  2026-01-07T10:20:00-06:00,close,2,H1,told,,Pat,
  2026-01-07T10:06:00-06:00,close,1,H2,voicemail,312-555-0102,Lee,Ben works nights
  2026-01-07T10:07:00-06:00,close,1,H4,told,312-555-0104,Lee,
  """

test "an old version outdates its home, and by voicemail those that share the phone"
    with scenarios {
  calls = """
    5 homes: 1 reached, 4 outdated, 0 missed

    H1: OUTDATED, last received version 1 at 2026-01-07 10:20:00 (email delivered)
      Child     Mia (Elm)
      Guardian  Ana: 312-555-0101, ana@example.org
      Tried     v1 to Ana: email delivered
      Office    2026-01-07 10:20:00 v2 by Pat: in person, told

    H2: OUTDATED, last received version 1 at 2026-01-07 10:06:00 (office voicemail left)
      Child     Leo (Elm)
      Guardian  Ben: 312-555-0102
      Tried     nothing was sent
      Office    2026-01-07 10:06:00 v1 by Lee: call 312-555-0102, voicemail left; Ben works nights

    H3: OUTDATED, last received version 1 at 2026-01-07 10:06:00 (office voicemail left)
      Child     Zoe (Oak)
      Guardian  Kim: 312-555-0102, kim@example.org
      Tried     v2 to Kim: email delivered
      Office    2026-01-07 10:06:00 v1 by Lee: call 312-555-0102 (shared), voicemail left

    H4: OUTDATED, last received version 1 at 2026-01-07 10:07:00 (office told)
      Child     Amir (Oak)
      Guardian  Rana: 312-555-0104
      Tried     nothing was sent
      Office    2026-01-07 10:07:00 v1 by Lee: call 312-555-0104, told
    """
  on(sharing_day, () => {
    write_office(old_news)
    expect run_command("calls day") == printed(calls)
  })
}

test "a history shows another home's voicemail without its note" with scenarios {
  history = """
    5 homes: 1 reached, 4 outdated, 0 missed

    H3: OUTDATED, last received version 1 at 2026-01-07 10:06:00 (office voicemail left)
      Child     Zoe (Oak)
      Guardian  Kim: 312-555-0102, kim@example.org
      2026-01-07 10:01:00  v2  s2      Kim     email kim@example.org       sent
      2026-01-07 10:01:05  v2  s2      Kim     email kim@example.org       delivered
      2026-01-07 10:06:00  v1  office  by Lee  call 312-555-0102 (shared)  voicemail left
    """
  on(sharing_day, () => {
    write_office(old_news)
    expect run_command("history day --household H3") == printed(history)
  })
}

test "an office.csv that's there but can't be read stops a report" with scenarios {
  command = each("calls day", "history day")
  on(sharing_day, () => {
    write_office("2026-01-07T10:20:00-06:00,close,2,H1,busy,,Pat,")
    expect run_command(command)
      == CommandResult { exit_code: 1, stderr: "heard: office.csv, line 2: busy needs a phone\n" }

    write_file("day/office.csv", [0xff])
    heard = run_command(command)
    expect heard.exit_code == 2 and heard.stdout == "" and heard.stderr.contains("office.csv")
  })
}

test "whatever the disk fails to do, a report has all of the contacts or exits with 2"
    with scenarios {
  on(sharing_day, () => {
    write_office(old_news)
    whole = run_command("calls day")
    heard = simulate(only: [:error], () => run_command("calls day"))
    expect heard == whole or (heard.exit_code == 2 and whole.stdout.starts_with(heard.stdout))
  })
}
