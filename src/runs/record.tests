// Adding a contact to office.csv, even while others do or the disk fails.

import tasks
import time
import server/scenarios {
  check_concurrent, main_host, CommandResult, read_file, run_command, start_command, write_file,
}
import ./days { Day, closing, office_header, on, printed, with_example, write_office }

const readme: Str = embed "../../README.md"

test "README.md's example takes H3 off the list, and prints what it shows" with scenarios {
  with_example(() => {
    calls = run_command("calls day")
    recorded = run_command(
      "record day H3 told --bulletin early-close --version 2 --by Pat --phone 312-555-0103"
        + " --time 2027-01-07T10:30:00-06:00"
    )

    for heard in [calls, recorded] {
      expect heard.exit_code == 0 and heard.stdout.contains("H3")
      expect readme.replace("\n    ", "\n").contains("\n{heard.stdout}\n")
    }

    expect run_command("calls day").stdout.lines().filter(line => line.starts_with("H"))
      == ["H2: MISSED", "H5: MISSED"]
  })
}

const small_day = Day {
  students: "H1,Tess,Oak\nH2,Mia,Elm\nH3,Zoe,Oak",
  guardians: "G2,H2,Ben,312-555-0102,\nG3,H3,Kim,312-555-0103,",
  bulletins: closing("Elm; Oak"),
  sends: """
    s1,2026-01-07T09:01:00-06:00,close,1,G3,text,312-555-0103
    s2,2026-01-07T10:01:00-06:00,close,2,G2,text,312-555-0102
    s3,2026-01-07T10:25:00-06:00,close,2,G2,call,312-555-0102
    """,
  results: """
    s1,2026-01-07T09:01:05-06:00,delivered
    s2,2026-01-07T10:01:05-06:00,bounced
    s3,2026-01-07T10:25:30-06:00,busy
    """,
}

const tell_h1 =
  "record day H1 told --bulletin close --version 2 --by Pat --time 2026-01-07T10:30:00-06:00"

const h1_told = "2026-01-07T10:30:00-06:00,close,2,H1,told,,Pat,"

test "the office works through its list" with scenarios {
  h1 = """
    3 homes: 1 reached, 1 outdated, 1 missed

    H1: reached with version 2 at 2026-01-07 10:30:00 (office told)
      Child     Tess (Oak)
      Guardian  none on file
      2026-01-07 10:30:00  v2  office  by Pat  in person  told
    """
  h2 = """
    3 homes: 1 reached, 1 outdated, 1 missed

    H2: MISSED
      Child     Mia (Elm)
      Guardian  Ben: 312-555-0102
      2026-01-07 10:01:00  v2  s2      Ben     text 312-555-0102  sent
      2026-01-07 10:01:05  v2  s2      Ben     text 312-555-0102  bounced
      2026-01-07 10:25:00  v2  s3      Ben     call 312-555-0102  sent as a fallback (text bounced)
      2026-01-07 10:25:00  v2  office  by Lee  call 312-555-0102  no answer; try "work", after 11
      2026-01-07 10:25:30  v2  s3      Ben     call 312-555-0102  busy
    """
  calls = """
    3 homes: 1 reached, 1 outdated, 1 missed

    H2: MISSED
      Child     Mia (Elm)
      Guardian  Ben: 312-555-0102
      Tried     v2 to Ben: text bounced -> call busy
      Office    2026-01-07 10:25:00 v2 by Lee: call 312-555-0102, no answer; try "work", after 11

    H3: OUTDATED, last received version 1 at 2026-01-07 09:01:05 (text delivered)
      Child     Zoe (Oak)
      Guardian  Kim: 312-555-0103
      Tried     v1 to Kim: text delivered
    """
  try_h2 = "record day H2 no_answer --bulletin close --version 2 --by Lee --phone 312-555-0102"
    + ` --note 'try "work", after 11' --time 2026-01-07T16:25:00Z`
  h2_tried =
    `2026-01-07T10:25:00-06:00,close,2,H2,no_answer,312-555-0102,Lee,"try ""work"", after 11"`
  on(small_day, () => {
    expect run_command(tell_h1) == printed(h1)
    expect run_command(try_h2) == printed(h2)
    expect run_command(tell_h1.replace("H1", "H3").replace("10:30:00", "09:59:59"))
      == CommandResult {
        exit_code: 2,
        stderr: "heard: nothing was recorded: the time is before version 2 was issued\n",
      }

    expect run_command("calls day") == printed(calls)
    expect read_file("day/office.csv") == "{office_header}{h1_told}\n{h2_tried}\n"
  })
}

test "record keeps to a file that was mended by hand, and warns as history does" with scenarios {
  had = """
    household,by,desk,result,note,phone,version,bulletin,time
    H3,Lee,front,busy,,312-555-0103,2,close,2026-01-07T10:10:00-06:00
    H9,Lee,front,told,,,2,close,2026-01-07T10:11:00-06:00
    H2,Lee,front,told,,,2,close,2026-01-07T09:30:00-06:00
    H3,Lee,front,busy,,312-555-0103,2,close,2026-01-07T10:10:00-06:00
    """
  h3 = """
    3 homes: 1 reached, 0 outdated, 2 missed

    H3: reached with version 2 at 2026-01-07 10:40:00 (office told)
      Child     Zoe (Oak)
      Guardian  Kim: 312-555-0103
      2026-01-07 09:01:00  v1  s1      Kim     text 312-555-0103                sent
      2026-01-07 09:01:05  v1  s1      Kim     text 312-555-0103                delivered
      2026-01-07 10:10:00  v2  office  by Lee  call 312-555-0103                busy
      2026-01-07 10:40:00  v2  office  by Pat  call 312-555-0177 (not on file)  told; new number
    """
  on(small_day, () => {
    write_file("day/office.csv", had)
    heard = run_command(
      "record day H3 told --bulletin close --version 2 --by Pat --phone 312-555-0177"
        + " --note 'new number' --time 2026-01-07T10:40:00-06:00"
    )

    expect heard == CommandResult {
      ..printed(h3),
      exit_code: 3,
      stderr: "heard: warning: office.csv, line 3: there's no household called H9, so this row is left out\n"
        + "heard: warning: office.csv, line 4: the time is before version 2 was issued, so this row is left out\n",
    }

    expect heard == run_command("history day --bulletin close --household H3")
    expect read_file("day/office.csv")
      == "{had}\nH3,Pat,,told,new number,312-555-0177,2,close,2026-01-07T10:40:00-06:00\n"
  })
}

test "nothing is recorded if any file is refused" with scenarios {
  had = """
    time,bulletin,version,household,result,phone,by,note
    2026-01-07T10:10:00-06:00,close,2,H3,told,,Lee,
    2026-01-07T10:11:00-06:00,close,2,H2,voicemail,,Lee,

    """
  on(small_day, () => {
    write_file("day/office.csv", had)
    expect run_command(tell_h1) == CommandResult {
      exit_code: 1,
      stderr: "heard: office.csv, line 3: voicemail needs a phone\n",
    }

    expect read_file("day/office.csv") == had
  })

  on(Day { ..small_day, results: "s1,noon,delivered" }, () => {
    expect run_command(tell_h1).exit_code == 1
    expect read_file("day/office.csv") is none
  })
}

test "a contact that's wrong in any way exits with 2, and isn't recorded" with scenarios {
  (part, typed_as, reason) = each(
    ("H1", "H9", "there's no household called H9"),
    ("H1", "' '", "there's no household called"),
    ("close", "snow", "snow isn't in bulletins.csv"),
    ("close", "''", "isn't in bulletins.csv"),
    ("--bulletin close", "", "--bulletin is needed"),
    ("--version 2", "--version 3", "bulletins.csv has no version 3 of close"),
    ("--version 2", "--version 0", "--version"),
    ("--version 2", "", "--version is needed"),
    ("told", "answered", "the result has to be one of told, voicemail, no_answer, busy"),
    ("told", "busy", "busy needs a phone"),
    ("told", "voicemail --phone ' '", "voicemail needs a phone"),
    ("--by Pat", "", "--by is needed"),
    ("Pat", "' '", "by: can't be blank"),
    ("-06:00", "", "--time must be a date and time"),
    ("2026", "2999", "the time is in the future"),
  )

  had: Text? = each(none, "{office_header}{h1_told}")
  on(small_day, () => {
    if had is some(text) { write_file("day/office.csv", text) }
    heard = run_command(tell_h1.replace(part, typed_as))
    expect heard.exit_code == 2 and heard.stdout == "" and heard.stderr.contains(reason)
    expect read_file("day/office.csv") == had
  })
}

test "the time is now unless it's given, and a note may look like an option" with scenarios {
  on(small_day, () => {
    before = Clock.now()
    heard = run_command("record day H1 told --bulletin close --version 2 --by Pat --note --help")
    expect heard.exit_code == 0 and heard.stdout.ends_with("in person  told; --help\n")

    text = read_file("day/office.csv") else panic("it was just made")
    expect time.parse(text.lines()[1].cut(',').0) is some(at) and before <= at <= Clock.now()
  })
}

test "a contact is kept when the reader of its history stops early" with scenarios {
  on(small_day, () => {
    heard = start_command(tell_h1)
    heard.close_output()
    expect heard.wait_for_exit(1s) == 141
    expect read_file("day/office.csv") == "{office_header}{h1_told}\n"
  })
}

const earlier = "2026-01-07T10:10:00-06:00,close,2,H3,told,,Lee,"

fn tell(household: Str) -> Text { tell_h1.replace("H1", household) }

test "a record and another command at once act as if one had waited" with scenarios {
  second = each(tell("H2"), "history day")
  has_file = each(false, true)
  on(small_day, () => {
    if has_file { write_file("day/office.csv", "{office_header}{earlier}") }
    check_concurrent(tell_h1, second)
  })
}

test "three staff who record at once lose nothing, even if there's no file yet" with scenarios {
  homes: List<Text> = ["H1", "H2", "H3"]
  on(small_day, () => {
    runs = simulate(only: [], () => tasks.map(homes, home => run_command(tell(home))))
    expect runs.all(run => run.exit_code == 0)

    text = read_file("day/office.csv") else panic("it was just made")
    expect text.starts_with(office_header)
    expect text.lines()[1..].sorted().join("\n")
      == homes.map(home => h1_told.replace("H1", home)).join("\n")
  })
}

test "whatever fails, a contact is recorded whole or not at all" with scenarios {
  had: Text? = each(none, "{office_header}{earlier}\n")
  on(small_day, () => {
    if had is some(text) { write_file("day/office.csv", text) }
    heard = simulate(() => run_command(tell_h1))
    has = read_file("day/office.csv")
    is_recorded = has == "{had else office_header}{h1_told}\n"
    expect is_recorded or has == had
    if heard.exit_code == 0 { expect is_recorded }
    if heard.exit_code == 3 { expect heard.stderr.contains("a power cut may lose it") }

    // Nothing is left behind that would stop the next caller.
    expect run_command(tell("H2")).exit_code == 0
  })
}

test "whatever the disk fails to do, record says truly whether it recorded" with scenarios {
  on(small_day, () => {
    write_office(earlier)
    heard = simulate(only: [:error], () => run_command(tell_h1))

    // As for history, the exit code is also 2 if the output can't be written.
    is_output_lost = heard.stderr.contains("the output is incomplete")
    expect heard.stderr.contains("the contact was recorded") == is_output_lost
    (had, has) = ("{office_header}{earlier}\n", read_file("day/office.csv"))
    if heard.stderr.contains("may have been recorded") {
      // It can't tell only if the write fails, and then so does reading the file back.
      expect heard.exit_code == 2 and (has == had or has == "{had}{h1_told}\n")
    } else {
      expect has
        == if heard.exit_code is 0 | 3 or is_output_lost { "{had}{h1_told}\n" } else { had }
    }
  })
}

test "a full disk records nothing, and the reports don't need to write" with scenarios {
  on(small_day, () => {
    write_office(earlier)
    main_host().edit_disk(disk => { disk.free_bytes = 0 })
    heard = run_command(tell_h1)
    expect heard.exit_code == 2 and heard.stdout == "" and heard.stderr.contains("office.csv")
    expect not heard.stderr.contains("recorded")
    expect read_file("day/office.csv") == "{office_header}{earlier}\n"

    changes = main_host().edit_disk(disk => disk.changes_tried)
    expect run_command("calls day").exit_code == 0 and run_command("history day").exit_code == 0
    expect main_host().edit_disk(disk => disk.changes_tried) == changes
  })
}
