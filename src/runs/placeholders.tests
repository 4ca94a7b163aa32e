// Addresses that five or more homes list.

import server/scenarios { run_command }
import ./days { Day, append, closing, printed, run_on, with_example }

test "a placeholder that many homes list doesn't swamp the call list" with scenarios {
  with_example(() => {
    for n in 0..100 {
      append("students.csv", "N{n},Child {n},Oak Middle")
      append("guardians.csv", "P{n},N{n},Parent {n},,noemail@example.org")
      append("sends.csv", "e{n},2027-01-07T15:01:00Z,early-close,1,P{n},email,noemail@example.org")
      append("results.csv", "e{n},2027-01-07T15:01:05Z,delivered")
    }

    output = run_command("calls day").stdout
    expect output.contains("105 homes: 2 reached, 1 outdated, 102 missed")
    expect output.count("noemail@example.org (shared by too many homes)") == 100
    expect not output.contains("noemail@example.org (shared)")
  })
}

// Five guardians list one email. Pat's home decides whether that makes five homes or four.
fn noemail_guardians(pats_home: Str) -> Text {
  """
    G1,H1,Ana,312-555-0101,noemail@district.org
    G2,H2,Ben,312-555-0102,noemail@district.org
    G3,H3,Kim,312-555-0103,noemail@district.org
    G4,H4,Rana,312-555-0104,noemail@district.org
    G5,{pats_home},Pat,312-555-0105,NoEmail@District.org
    """
}

const four_students = "H1,Mia,Elm\nH2,Leo,Elm\nH3,Zoe,Oak\nH4,Amir,Oak"
const five_students = "{four_students}\nH5,Tess,Oak"

fn elm_closes(students: Str, guardians: Str, sends: Str, results: Str) -> Day {
  Day { students, guardians, bulletins: closing("Elm"), sends, results }
}

const correction_to_noemail = "s1,2026-01-07T10:01:00-06:00,close,2,G1,email,noemail@district.org"

test "a placeholder in five homes clears none, and isn't shown in the others" with scenarios {
  outcome = each("delivered", "confirmed")
  results = "s1,2026-01-07T10:01:05-06:00,{outcome}"
  day = elm_closes(five_students, noemail_guardians("H5"), correction_to_noemail, results)
  expect run_on(day, "calls day") == printed("""
    2 homes: 0 reached, 0 outdated, 2 missed

    H1: MISSED
      Child     Mia (Elm)
      Guardian  Ana: 312-555-0101, noemail@district.org
      Tried     v2 to Ana: email {outcome} at noemail@district.org (shared by too many homes)

    H2: MISSED
      Child     Leo (Elm)
      Guardian  Ben: 312-555-0102, noemail@district.org
      Tried     nothing was sent
    """)
}

test "five guardians in four homes don't make a placeholder" with scenarios {
  results = "s1,2026-01-07T10:01:05-06:00,delivered"
  day = elm_closes(four_students, noemail_guardians("H4"), correction_to_noemail, results)
  expect run_on(day, "calls day") == printed("""
    2 homes: 1 reached, 0 outdated, 1 missed

    H2: MISSED
      Child     Leo (Elm)
      Guardian  Ben: 312-555-0102, noemail@district.org
      Tried     v2 to someone else: email delivered at noemail@district.org (shared)
    """)
}

test "a late old version at a placeholder outdates only its addressee's home" with scenarios {
  sends = """
    s1,2026-01-07T09:01:00-06:00,close,1,G1,email,noemail@district.org
    s2,2026-01-07T10:01:00-06:00,close,2,G1,text,+13125550101
    s3,2026-01-07T10:01:00-06:00,close,2,G2,text,+13125550102
    """
  results = """
    s1,2026-01-07T10:12:00-06:00,delivered
    s2,2026-01-07T10:01:05-06:00,delivered
    s3,2026-01-07T10:01:06-06:00,delivered
    """
  day = elm_closes(five_students, noemail_guardians("H5"), sends, results)
  expect run_on(day, "calls day") == printed("""
    2 homes: 1 reached, 1 outdated, 0 missed

    H1: OUTDATED, last received version 1 at 2026-01-07 10:12:00 (email delivered)
      Child     Mia (Elm)
      Guardian  Ana: 312-555-0101, noemail@district.org
      Tried     v1 to Ana: email delivered at noemail@district.org (shared by too many homes)
      Tried     v2 to Ana: text delivered
    """)
}

test "a history marks a placeholder phone, however each home spells it" with scenarios {
  students = five_students.replace("Leo,Elm", "Leo,Oak")
  guardians = """
    G1,H1,Ana,312-555-0100,
    G2,H2,Ben,(312) 555-0100,
    G3,H3,Kim,+13125550100,
    G4,H4,Rana,312-555-0104; 312.555.0100,
    G5,H5,Pat,1 312 555 0100,
    """
  sends = "s1,2026-01-07T10:01:00-06:00,close,2,G1,call,+13125550100"
  results = "s1,2026-01-07T10:01:30-06:00,answered"
  day = elm_closes(students, guardians, sends, results)
  expect run_on(day, "history day") == printed("""
    1 home: 0 reached, 0 outdated, 1 missed

    H1: MISSED
      Child     Mia (Elm)
      Guardian  Ana: 312-555-0100
      2026-01-07 10:01:00  v2  s1  Ana  call +13125550100 (shared by too many homes)  sent
      2026-01-07 10:01:30  v2  s1  Ana  call +13125550100 (shared by too many homes)  answered
    """)
}
