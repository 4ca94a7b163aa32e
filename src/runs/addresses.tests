// Phones and emails that are unclear, too short or not on file.

import server/scenarios { CommandResult, run_command }
import ./districts { Spelled }
import ./days { append, example_calls, rewrite, with_example }

test "two numbers without a ; get a warning, since they hide an old version" with scenarios {
  with_example(() => {
    append("guardians.csv", "G7,H4,Sami Haddad,\"312-555-0107, 312-555-0103\",")
    append("sends.csv", "s12,2027-01-07T09:01:00-06:00,early-close,1,G4,text,+13125550103")
    append("results.csv", "s12,2027-01-07T10:30:00-06:00,delivered")
    calls = run_command("calls day")
    expect calls.exit_code == 3
    expect calls.stderr
      == "heard: warning: guardians.csv, line 8: 312-555-0107, 312-555-0103 isn't just one phone"
        + " number or email address, so messages may not be matched to it\n"
  })
}

test "a number without its area code gets a warning, and matches nothing" with scenarios {
  entry = """
    H4: MISSED
      Child     Amir Haddad (Elm Elementary)
      Guardian  Rana Haddad: 555-0104
      Tried     v1 to Rana Haddad: call answered at +13125550104 (not on file)
      Tried     v2 to Rana Haddad: text bounced at +13125550104 (not on file) -> call voicemail left at +13125550104 (not on file)
    """
  with_example(() => {
    rewrite("guardians.csv", "312-555-0104", "555-0104")
    expect run_command("calls day") == CommandResult {
      exit_code: 3,
      stdout: example_calls
        .replace("2 reached, 1 outdated, 2 missed", "1 reached, 1 outdated, 3 missed")
        .replace("H5:", "{entry}\n\nH5:"),
      stderr: "heard: warning: guardians.csv, line 6: 555-0104 has too few digits, so messages may"
        + " not be matched to it\n",
    }
  })
}

test "a history marks a retry, and a number that isn't on file" with scenarios {
  with_example(() => {
    append("sends.csv", "s12,2027-01-07T10:30:00-06:00,early-close,2,G2,call,312-555-0177")
    append("results.csv", "s12,2027-01-07T10:30:20-06:00,answered")
    output = run_command("history day --household H2").stdout
    expect output.contains("H2: MISSED")
    expect output.contains("call 312-555-0177 (not on file)  sent as a retry (call voicemail full)")
  })
}

// What people and exports write around an address.
table Wrapping | before: Str | after: Str {
  label        | "cell: "    | ""
  remark       | ""          | " (work)"
  numbered     | ""          | " (line 2)"
  extension    | ""          | " x12"
  spelled_out  | ""          | " Ext. 4"
  pause        | ""          | ",,4"
  pound        | ""          | "#4"
  named        | "Kim <"     | ">"
  link         | "mailto:"   | ""
}

table Separator | text: Str {
  semicolon     | ";"
  comma         | ","
  slash         | "/"
  word          | " or "
  space         | " "
  line_break    | "\n"
}

type Addition = around(Wrapping) | before(Spelled, Separator) | after(Spelled, Separator)

fn with_additions(address: Spelled, additions: [Addition]) -> Text {
  var cell = address.text()
  for addition in additions {
    cell = match addition {
      :around(wrapping) => "{wrapping.before}{cell}{wrapping.after}"
      :before(other, separator) => "{other.text()}{separator.text}{cell}"
      :after(other, separator) => "{cell}{separator.text}{other.text()}"
    }
  }

  cell
}

test "an old version at a home's address outdates it, or the row that hides this gets a warning" (
  address: Spelled,
  additions: List<Addition>,
  is_in_roster: Bool,
) with scenarios {
  (cell, plain) = ("\"{with_additions(address, additions)}\"", address.address.plain)
  (listed, dialed) = if is_in_roster { (cell, plain) } else { (plain, cell) }
  (columns, channel) = if address.is_email() {
    (",{listed}", "email")
  } else {
    ("{listed},", "text")
  }

  place = if is_in_roster { "guardians.csv, line 8:" } else { "sends.csv, line 13:" }
  with_example(() => {
    append("guardians.csv", "G7,H4,Sami Haddad,{columns}")
    append("sends.csv", "s12,2027-01-07T09:01:00-06:00,early-close,1,G4,{channel},{dialed}")
    append("results.csv", "s12,2027-01-07T10:30:00-06:00,delivered")
    calls = run_command("calls day")
    expect calls.stdout.contains("H4: OUTDATED")
      or (calls.exit_code == 3 and calls.stderr.contains(place))
    if additions.is_empty() { expect calls.exit_code == 0 }
  })
}

type Position = Int where 0 <= it <= 9
type Losses = List<Position> where it.size <= 9

test "a phone is matched while it's whole, and has a warning once it has lost any digits" (
  losses: Losses,
  is_spaced_out: Bool,
  is_in_roster: Bool,
) with scenarios {
  whole = "3125550199"
  var digits = whole.char_list().map(digit => "{digit}")
  for position in losses { _ = digits.remove(position % digits.size) }
  cell = digits.join(if is_spaced_out { " - " } else { "" })

  (listed, dialed) = if is_in_roster { (cell, whole) } else { (whole, cell) }
  place = if is_in_roster { "guardians.csv, line 8" } else { "sends.csv, line 13" }
  with_example(() => {
    append("guardians.csv", "G7,H4,Sami Haddad,{listed},")
    append("sends.csv", "s12,2027-01-07T09:01:00-06:00,early-close,1,G4,text,{dialed}")
    append("results.csv", "s12,2027-01-07T10:30:00-06:00,delivered")
    calls = run_command("calls day")
    if losses.is_empty() {
      expect calls.exit_code == 0 and calls.stdout.contains("H4: OUTDATED")
    } else {
      reason = "{cell} has too few digits, so messages may not be matched to it"
      expect (calls.exit_code, calls.stderr) == (3, "heard: warning: {place}: {reason}\n")
    }
  })
}
