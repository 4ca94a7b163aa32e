// These tests run the real main on a simulated machine that holds the files in example/, or those
// of a generated district.
import server/scenarios { CommandResult, read_file, run_command, start_command, write_file }
import ./districts {
  District, Spelled, busy_district, crowded_district, hasty_district, office_district,
  sibling_district,
}
import ./report_model { call_lines, history_lines, warning_count, without_layout }
import ./runs/days {
  Day, append, closing, example_calls, example_calls_without, printed, rewrite, run_on,
  with_example, with_files,
}

const example_history: Str = embed "../test/expected/history.txt"

test "the example's call list" with scenarios {
  with_example(() => {
    expect run_command("calls day") == CommandResult { stdout: example_calls }
  })
}

test "each bulletin has its own list" with scenarios {
  with_example(() => {
    append("bulletins.csv", "game,1,2027-01-07T11:00:00+01:00,Ash High,\"No game.\nGo home.\"")
    append("sends.csv", "g1,2027-01-07T11:01:00+01:00,game,1,G6,text,312-555-0106")
    append("results.csv", "g1,2027-01-07T11:02:00+01:00,delivered")
    game = """
      game: version 1, issued 2027-01-07 11:00:00 (times are UTC+01:00)
      > No game.
      > Go home.
      1 home: 1 reached, 0 outdated, 0 missed

      There's nobody to call.

      """
    expect run_command("calls day --bulletin game") == CommandResult { stdout: game }
    expect run_command("calls day") == CommandResult { stdout: "{example_calls}\n\n{game}" }
    expect run_command("calls day --bulletin gam")
      == CommandResult { exit_code: 2, stderr: "heard: there's no bulletin called gam\n" }
  })
}

test "two numbers without a ; get a warning, since they hide an old version" with scenarios {
  with_example(() => {
    append("guardians.csv", "G7,H4,Sami Haddad,\"312-555-0107, 312-555-0103\",")
    append("sends.csv", "s12,2027-01-07T09:01:00-06:00,early-close,1,G4,text,+13125550103")
    append("results.csv", "s12,2027-01-07T10:30:00-06:00,delivered")
    calls = run_command("calls day")
    expect calls.exit_code == 3
    expect calls.stderr
      == "heard: warning: guardians.csv, line 8: 312-555-0107, 312-555-0103 isn't just one phone"
        + " number or email address, so messages may not be matched to it\n"
  })
}

test "a number without its area code gets a warning, and matches nothing" with scenarios {
  entry = """
    H4: MISSED
      Child     Amir Haddad (Elm Elementary)
      Guardian  Rana Haddad: 555-0104
      Tried     v1 to Rana Haddad: call answered at +13125550104 (not on file)
      Tried     v2 to Rana Haddad: text bounced at +13125550104 (not on file) -> call voicemail left at +13125550104 (not on file)
    """
  with_example(() => {
    rewrite("guardians.csv", "312-555-0104", "555-0104")
    expect run_command("calls day") == CommandResult {
      exit_code: 3,
      stdout: example_calls
        .replace("2 reached, 1 outdated, 2 missed", "1 reached, 1 outdated, 3 missed")
        .replace("H5:", "{entry}\n\nH5:"),
      stderr: "heard: warning: guardians.csv, line 6: 555-0104 has too few digits, so messages may"
        + " not be matched to it\n",
    }
  })
}

test "warnings aren't lost when the reader of the list stops early" with scenarios {
  with_example(() => {
    append("results.csv", "s99,2027-01-07T16:20:00Z,delivered")
    heard = start_command("calls day")
    heard.close_output()
    expect heard.wait_for_exit(1s) == 141
    expect heard.stderr()
      == "heard: warning: results.csv, line 14: s99 isn't in sends.csv, so this result is left out\n"
  })
}

test "the example's histories" with scenarios {
  with_example(() => {
    expect run_command("history day") == CommandResult { stdout: example_history }
  })
}

test "--household shows one home's history" with scenarios {
  with_example(() => {
    one = run_command("history day --household H4").stdout
    expect one.contains("H4: reached") and one.count("Child") == 1
    expect run_command("history day --household H6").stdout
      .ends_with("H6: this bulletin isn't for this home\n")
    expect run_command("history day --household H9")
      == CommandResult { exit_code: 2, stderr: "heard: there's no household called H9\n" }
  })
}

test "a history marks a retry, and a number that isn't on file" with scenarios {
  with_example(() => {
    append("sends.csv", "s12,2027-01-07T10:30:00-06:00,early-close,2,G2,call,312-555-0177")
    append("results.csv", "s12,2027-01-07T10:30:20-06:00,answered")
    output = run_command("history day --household H2").stdout
    expect output.contains("H2: MISSED")
    expect output.contains("call 312-555-0177 (not on file)  sent as a retry (call voicemail full)")
  })
}

// What people and exports write around an address.
table Wrapping | before: Str | after: Str {
  label        | "cell: "    | ""
  remark       | ""          | " (work)"
  numbered     | ""          | " (line 2)"
  extension    | ""          | " x12"
  spelled_out  | ""          | " Ext. 4"
  pause        | ""          | ",,4"
  pound        | ""          | "#4"
  named        | "Kim <"     | ">"
  link         | "mailto:"   | ""
}

table Separator | text: Str {
  semicolon     | ";"
  comma         | ","
  slash         | "/"
  word          | " or "
  space         | " "
  line_break    | "\n"
}

type Addition = around(Wrapping) | before(Spelled, Separator) | after(Spelled, Separator)

fn with_additions(address: Spelled, additions: [Addition]) -> Text {
  var cell = address.text()
  for addition in additions {
    cell = match addition {
      :around(wrapping) => "{wrapping.before}{cell}{wrapping.after}"
      :before(other, separator) => "{other.text()}{separator.text}{cell}"
      :after(other, separator) => "{cell}{separator.text}{other.text()}"
    }
  }

  cell
}

test "an old version at a home's address outdates it, or the row that hides this gets a warning" (
  address: Spelled,
  additions: List<Addition>,
  is_in_roster: Bool,
) with scenarios {
  (cell, plain) = ("\"{with_additions(address, additions)}\"", address.address.plain)
  (listed, dialed) = if is_in_roster { (cell, plain) } else { (plain, cell) }
  (columns, channel) = if address.is_email() {
    (",{listed}", "email")
  } else {
    ("{listed},", "text")
  }

  place = if is_in_roster { "guardians.csv, line 8:" } else { "sends.csv, line 13:" }
  with_example(() => {
    append("guardians.csv", "G7,H4,Sami Haddad,{columns}")
    append("sends.csv", "s12,2027-01-07T09:01:00-06:00,early-close,1,G4,{channel},{dialed}")
    append("results.csv", "s12,2027-01-07T10:30:00-06:00,delivered")
    calls = run_command("calls day")
    expect calls.stdout.contains("H4: OUTDATED")
      or (calls.exit_code == 3 and calls.stderr.contains(place))
    if additions.is_empty() { expect calls.exit_code == 0 }
  })
}

type Position = Int where 0 <= it <= 9
type Losses = List<Position> where it.size <= 9

test "a phone is matched while it's whole, and has a warning once it has lost any digits" (
  losses: Losses,
  is_spaced_out: Bool,
  is_in_roster: Bool,
) with scenarios {
  whole = "3125550199"
  var digits = whole.char_list().map(digit => "{digit}")
  for position in losses { _ = digits.remove(position % digits.size) }
  cell = digits.join(if is_spaced_out { " - " } else { "" })

  (listed, dialed) = if is_in_roster { (cell, whole) } else { (whole, cell) }
  place = if is_in_roster { "guardians.csv, line 8" } else { "sends.csv, line 13" }
  with_example(() => {
    append("guardians.csv", "G7,H4,Sami Haddad,{listed},")
    append("sends.csv", "s12,2027-01-07T09:01:00-06:00,early-close,1,G4,text,{dialed}")
    append("results.csv", "s12,2027-01-07T10:30:00-06:00,delivered")
    calls = run_command("calls day")
    if losses.is_empty() {
      expect calls.exit_code == 0 and calls.stdout.contains("H4: OUTDATED")
    } else {
      reason = "{cell} has too few digits, so messages may not be matched to it"
      expect (calls.exit_code, calls.stderr) == (3, "heard: warning: {place}: {reason}\n")
    }
  })
}

test "a placeholder that many homes list doesn't swamp the call list" with scenarios {
  with_example(() => {
    for n in 0..100 {
      append("students.csv", "N{n},Child {n},Oak Middle")
      append("guardians.csv", "P{n},N{n},Parent {n},,noemail@example.org")
      append("sends.csv", "e{n},2027-01-07T15:01:00Z,early-close,1,P{n},email,noemail@example.org")
      append("results.csv", "e{n},2027-01-07T15:01:05Z,delivered")
    }

    output = run_command("calls day").stdout
    expect output.contains("105 homes: 2 reached, 1 outdated, 102 missed")
    expect output.count("noemail@example.org (shared by too many homes)") == 100
    expect not output.contains("noemail@example.org (shared)")
  })
}

// Five guardians list one email. Pat's home decides whether that makes five homes or four.
fn noemail_guardians(pats_home: Str) -> Text {
  """
    G1,H1,Ana,312-555-0101,noemail@district.org
    G2,H2,Ben,312-555-0102,noemail@district.org
    G3,H3,Kim,312-555-0103,noemail@district.org
    G4,H4,Rana,312-555-0104,noemail@district.org
    G5,{pats_home},Pat,312-555-0105,NoEmail@District.org
    """
}

const four_students = "H1,Mia,Elm\nH2,Leo,Elm\nH3,Zoe,Oak\nH4,Amir,Oak"
const five_students = "{four_students}\nH5,Tess,Oak"

fn elm_closes(students: Str, guardians: Str, sends: Str, results: Str) -> Day {
  Day { students, guardians, bulletins: closing("Elm"), sends, results }
}

const correction_to_noemail = "s1,2026-01-07T10:01:00-06:00,close,2,G1,email,noemail@district.org"

test "a placeholder in five homes clears none, and isn't shown in the others" with scenarios {
  outcome = each("delivered", "confirmed")
  results = "s1,2026-01-07T10:01:05-06:00,{outcome}"
  day = elm_closes(five_students, noemail_guardians("H5"), correction_to_noemail, results)
  expect run_on(day, "calls day") == printed("""
    2 homes: 0 reached, 0 outdated, 2 missed

    H1: MISSED
      Child     Mia (Elm)
      Guardian  Ana: 312-555-0101, noemail@district.org
      Tried     v2 to Ana: email {outcome} at noemail@district.org (shared by too many homes)

    H2: MISSED
      Child     Leo (Elm)
      Guardian  Ben: 312-555-0102, noemail@district.org
      Tried     nothing was sent
    """)
}

test "five guardians in four homes don't make a placeholder" with scenarios {
  results = "s1,2026-01-07T10:01:05-06:00,delivered"
  day = elm_closes(four_students, noemail_guardians("H4"), correction_to_noemail, results)
  expect run_on(day, "calls day") == printed("""
    2 homes: 1 reached, 0 outdated, 1 missed

    H2: MISSED
      Child     Leo (Elm)
      Guardian  Ben: 312-555-0102, noemail@district.org
      Tried     v2 to someone else: email delivered at noemail@district.org (shared)
    """)
}

test "a late old version at a placeholder outdates only its addressee's home" with scenarios {
  sends = """
    s1,2026-01-07T09:01:00-06:00,close,1,G1,email,noemail@district.org
    s2,2026-01-07T10:01:00-06:00,close,2,G1,text,+13125550101
    s3,2026-01-07T10:01:00-06:00,close,2,G2,text,+13125550102
    """
  results = """
    s1,2026-01-07T10:12:00-06:00,delivered
    s2,2026-01-07T10:01:05-06:00,delivered
    s3,2026-01-07T10:01:06-06:00,delivered
    """
  day = elm_closes(five_students, noemail_guardians("H5"), sends, results)
  expect run_on(day, "calls day") == printed("""
    2 homes: 1 reached, 1 outdated, 0 missed

    H1: OUTDATED, last received version 1 at 2026-01-07 10:12:00 (email delivered)
      Child     Mia (Elm)
      Guardian  Ana: 312-555-0101, noemail@district.org
      Tried     v1 to Ana: email delivered at noemail@district.org (shared by too many homes)
      Tried     v2 to Ana: text delivered
    """)
}

test "a history marks a placeholder phone, however each home spells it" with scenarios {
  students = five_students.replace("Leo,Elm", "Leo,Oak")
  guardians = """
    G1,H1,Ana,312-555-0100,
    G2,H2,Ben,(312) 555-0100,
    G3,H3,Kim,+13125550100,
    G4,H4,Rana,312-555-0104; 312.555.0100,
    G5,H5,Pat,1 312 555 0100,
    """
  sends = "s1,2026-01-07T10:01:00-06:00,close,2,G1,call,+13125550100"
  results = "s1,2026-01-07T10:01:30-06:00,answered"
  day = elm_closes(students, guardians, sends, results)
  expect run_on(day, "history day") == printed("""
    1 home: 0 reached, 0 outdated, 1 missed

    H1: MISSED
      Child     Mia (Elm)
      Guardian  Ana: 312-555-0100
      2026-01-07 10:01:00  v2  s1  Ana  call +13125550100 (shared by too many homes)  sent
      2026-01-07 10:01:30  v2  s1  Ana  call +13125550100 (shared by too many homes)  answered
    """)
}

// Each entry of a call list, and each bulletin's opening lines, exactly as they're printed.
fn paragraphs(output: Str) -> List<Text> {
  all = output.split_text("\n\n").map(paragraph => copy paragraph.trim())
  all.filter(paragraph => not paragraph.starts_with("== ")).sorted()
}

fn expect_model(district: District) {
  with_files(district.files(), () => {
    calls = run_command("calls day")
    expect without_layout(calls.stdout) == call_lines(district)
    expect calls.stderr.count("\n") == warning_count(district)
    expect calls.exit_code == if warning_count(district) == 0 { 0 } else { 3 }

    grouped = run_command("calls day --by-school")
    expect without_layout(grouped.stdout) == call_lines(district, is_by_school: true)
    expect paragraphs(grouped.stdout) == paragraphs(calls.stdout)
    expect grouped.stderr == calls.stderr and grouped.exit_code == calls.exit_code

    history = run_command("history day")
    expect without_layout(history.stdout) == history_lines(district)
    expect history.stderr == calls.stderr and history.exit_code == calls.exit_code
  })
}

test "a generated district's reports match the model" (district: District) with scenarios {
  expect_model(district)
}

test "a generated busy day's reports match the model" (seed: u64) with scenarios {
  expect_model(busy_district(seed))
}

test "a generated day with placeholders matches the model" (seed: u64) with scenarios {
  expect_model(crowded_district(seed))
}

test "a generated day with the office's contacts matches the model" (seed: u64) with scenarios {
  expect_model(office_district(seed))
}

test "a generated day with siblings at several schools matches the model" (seed: u64)
    with scenarios {
  expect_model(sibling_district(seed))
}

test "a generated day with messages that were sent too early matches the model" (seed: u64)
    with scenarios {
  expect_model(hasty_district(seed))
}
