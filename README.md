# Did the Family Hear

`heard` joins a school district's logs of texts, emails and calls into one history for each
household, and prints a call list of the homes that missed a bulletin or last received a superseded
version of it. The office records its own calls with it too, and so works through the list.

    stet build -o tmp/heard

    tmp/heard calls example                          # who still needs a call
    tmp/heard calls example --bulletin early-close   # for just one bulletin
    tmp/heard calls example --by-school              # in a group for each school's office
    tmp/heard history example                        # every home's sends, fallbacks and results
    tmp/heard history example --household H4         # for just one home

In example/, an early closing is announced and then corrected. One home got the correction by text
at 10:01, but the first email was held up until 10:12, so it's on the call list:

    H3: OUTDATED, last received version 1 at 2027-01-07 10:12:00 (email delivered)
      Child     Zoe Chen (Oak Middle)
      Guardian  Kim Chen: 312-555-0103, kim@example.org
      Guardian  Wei Chen: 312-555-0103
      Tried     v1 to Kim Chen: email delivered
      Tried     v2 to Wei Chen: text delivered

An arrow marks a fallback, as in `text bounced -> email got no result -> call voicemail full`.

An address is *on file* for a home if a guardian there lists it, and fewer than five homes do. One
that five or more list, such as `noemail@district.org`, is a *placeholder*. A message there never
clears a home, and is marked `(shared by too many homes)` if the addressee's home lists it.

Nor is a home ever cleared by a message that was sent before its version was issued, as when the logs
still hold an earlier bulletin with the same id. That's marked `(sent too early)`, unless it has
another mark. A superseded one can still leave the home outdated.

## A list for each school
`calls --by-school` prints the same entries in groups, so that the list can be cut up and handed to
each school's office. Each group has a heading:

    == Oak Middle: 2 homes to call ==

Schools come in the order of students.csv, and homes with no child come last, under
`No school on file`. A misspelled school gets a group of its own.

A home whose children attend different schools is listed just once, with all of them, so that two
offices don't phone it. It goes under the school of its first child in students.csv who attends one
of the bulletin's schools, or of its first child if none does.

## Recording the office's calls
    heard record FOLDER HOUSEHOLD RESULT --bulletin ID --version N --by NAME [--phone P] [--note TEXT] [--time T]

This adds one contact to the folder's office.csv, creating it if need be, and then shows that home's
history. The time is now unless it's given. The version has no default, since a correction can come
out mid-call. Only `told` may leave out the phone, which means in person.

| Result | What it counts for |
|-|-|
| `told` | Staff spoke to an adult of the home, so it received that version, whatever the phone. No other home is affected. |
| `voicemail` | The same as a call's voicemail. It can clear the home only at a phone on file. A superseded version can outdate it, and other homes that have the phone on file. |
| `no_answer`, `busy`, `voicemail_full` | Nothing was received. |

A home that's still on the call list shows its contacts, for the next caller:

      Office    2027-01-07 10:20:00 v2 by Pat: call 312-555-0102, no answer; try after 11

Several staff can record at once on one machine. To mend a mistake, edit office.csv by hand, while
nobody is recording: an editor saves what it opened, without any contacts that were added since.

## The files
The folder holds five CSV files in UTF-8, each with a header, and may hold office.csv too. Rows and
columns may come in any order, and other columns are ignored, as is any white space around a cell. A
time needs its offset, as in `2027-01-07T09:30:00-06:00`. If you join two exports, keep just one
header, since a repeated one is refused.

| File | Columns | One row for each |
|-|-|-|
| students.csv | household, name, school | child in a home, so a child with two homes has two |
| guardians.csv | guardian, household, name, phone, email | guardian. Put `;` between several phones or emails |
| bulletins.csv | bulletin, version, issued, schools, text | version, of which the highest is current. `schools` is `all`, or names with `;` between them |
| sends.csv | send, time, bulletin, version, guardian, channel, to | message. `send` is its id, and `channel` is `text`, `email` or `call` |
| results.csv | send, time, result | thing that became of a message |
| office.csv | time, bulletin, version, household, result, phone, by, note | contact by the office |

| Channel | Results that count as received | Results that don't |
|-|-|-|
| text, email | `delivered` (unless it then bounces), `confirmed` | `sent`, `bounced` |
| call | `answered` or `voicemail` (unless the mailbox is then full), `confirmed` | `sent`, `bounced`, `voicemail_full`, `no_answer`, `busy` |

| Exit code | Meaning |
|-|-|
| 0 | The report was printed. |
| 1 | A row was refused. The message gives its file and line, and nothing is printed or recorded. |
| 2 | The command line was wrong, a file couldn't be read, or the output couldn't be written. For `record`, also an unknown home, bulletin, version or result, a missing or blank value, a time that's unreadable, in the future or before that version was issued, or a failed write. Nothing is recorded, unless the message says otherwise, as it does if only the output was lost. |
| 3 | The report was printed, with warnings. Each gives the file and line of a row that doesn't match the other files, an unclear phone or email, a phone with too few digits, a version's first send that's dated before it was issued, a result dated before its send or more than 7 days after it, the end of a log that may be cut short, or a contact that was recorded but may not survive a power cut. |
| 141 | The report's reader stopped early, as `head` does. Any warnings are still printed. |

## What can go unnoticed
Each of these can keep a home off the call list, with no warning:
- A placeholder in four homes or fewer, which is taken for a real address.
- A log or office.csv that's cut just at a line break. The other three files aren't checked for a cut
  at all. `record` supplies office.csv's missing last line break, which ends the warning about it.
- A time that's wrong by less than a week. The reports never consult the clock, so a send and its
  results can also be wrong together by any amount, unless that dates the send before its version.
- A future time that's typed into office.csv. Only `record` checks for one, in the contact it adds.
- A misspelled school in students.csv. Case and spacing don't matter, but a zero-width character
  isn't white space, so it's a misspelling there, and passes for an id in a cell of its own.

## Other limits
- Thousands of bulletins in one folder are slow, since each one looks at every home. `--bulletin`
  helps.
- Two families with one household id, such as `NULL`, are one home, so reaching either clears both.
- office.csv must have just that name, so an Office.csv is ignored on a disk that tells case apart.
  `record` breaks a hard link to it, so share it by a symbolic link.
- Bulletin ids that differ in case are two bulletins.
- Two stray quotes can make several rows read as one, with no warning.
- If an option is repeated, the last one counts.
- An email is accepted as a call's phone.
- A tab or a direction mark in a bulletin's text, or a line break in a note, is printed as U+FFFD.

## What's proved
The proofs begin once the files have been split into rows and cells, and end before anything is
printed or saved. They take the files at their word, so a mistyped school, time or phone number can
still keep a home off the list.

**Who is called.** src/rules.stet states the rules of the call list.

- A message counts as received exactly when its results show it, by the table above. Being sent is
  never enough, and nor is a call that ended at a full mailbox and wasn't confirmed. It's dated by
  its latest delivery that wasn't taken back, or else by its first confirmation.
- A bulletin *concerns* a home exactly when a child there attends one of its schools, a guardian
  there was sent it, or the office contacted the home about it. No other home is called.
- Such a home has exactly one entry, unless it surely received the current version later than it may
  have received any other. Then it has none.
  - It *surely* received what the office told it, and a message or an office voicemail that was meant
    for it and arrived at an address on file, unless that message was sent too early.
  - It *may* also have received any other of its own, and anyone else's at an address on file.
- So it's called if its guardians received nothing and the office never got through, whatever a
  child's other home received. It's also called if it may have received an old version last.
- It's MISSED exactly when it surely received nothing. Otherwise, the version and time on its first
  line are those of the latest arrival that counts for or against it.
- No message that was sent before its version was issued takes a home off the call list.
- A contact can take only its own home off the call list, and only with the current version. It can
  put another home on the list only if it's a superseded version's voicemail.
- An address is a placeholder exactly when five or more different homes list it. No message or office
  voicemail there takes a home off the call list, or puts on it any home but the addressee's.
- A guardian has one home. Phone numbers match by their digits, without the 1 that begins an 11-digit
  number.

**Groups.**

- Grouping by school never changes who is called: a home on the list has one entry in just one group,
  and no other home has any. No group is empty, no school has two, and each keeps the list's order.
- A home is grouped under the school of its first child who attends one of the bulletin's schools, or
  of its first child if none does. Only a home with no child is grouped under no school.

**Histories.**

- Each home that a bulletin concerns has one history, with its own children and guardians.
- It has every message to those guardians, and the last arrival of each version at each address that
  the home has on file. It has someone else's message only if that arrived at such an address.
- It has every contact with its home. Of other homes' contacts, it has just the voicemails that left a
  superseded version at a phone that it has on file.
- Each message and contact is rightly marked as the home's own, not on file, shared, shared by too
  many homes, or sent too early.

**Rows,** if their cells can be read.

- A student's row adds that child to that home alone. A guardian's row adds just its own addresses, to
  that home alone, and is refused only if the guardian already has another home.
- A bulletin's row, unless it's refused, adds just the schools that it names, and leaves the highest
  version current, with that version's own text. Each version keeps its own time.
- A send, unless it's refused, is kept as it was written, under its own bulletin, with all of its own
  results and no others.
- These get a warning: a result for an unknown send, a send to an unknown guardian, the first send of
  an unknown bulletin, and each version's first send that's dated before it was issued.
- A result that's kept gets a warning about its date exactly when that's before its send, or more
  than 168 hours after it.
- A contact is refused exactly when its `by` is blank, it needs a phone and has none, or it gives a
  version that its bulletin lacks. It's left out with a warning if its home or bulletin is unknown, or
  it's dated before its version was issued. Any other is kept.
- No send, result or contact displaces another.

**Commands.**

- The new text that `record` makes for office.csv begins with all of the old, byte for byte. `record`
  accepts no contact that would be refused or left out, or that's in the future. Reading and saving
  the file, and turning the command line into a contact, are only tested.
- A report goes without office.csv, and `record` begins a new one, only if the system has said that
  nothing has that name, not even a link.
- `calls` and `history` write no file, and don't consult the clock.
- Nothing is grouped without `--by-school`.

## What's only tested
- Splitting the files into rows, cells and lists, refusing a repeated header, handing each row on, and
  reading times.
- Which rows of bulletins.csv, sends.csv and results.csv are refused, and the warnings for an unclear
  phone or email, a phone with too few digits and a log that may be cut short.
- That `record` accepts a good contact, and that its row reads back as that contact and changes how no
  other row is read, whatever its note holds.
- That staff who record at once lose nothing, and that a kill, a power cut or a failing disk leaves a
  contact recorded whole or not at all.
- That an office.csv that leads to nothing readable is named in the message, and nothing is created.
- That white space around a cell is ignored, that emails match in any case, and that school names do
  in any case and spacing. The proofs take Unicode's folding and white space as they come.
- That a command works out each bulletin from that bulletin's messages and contacts, and shows just
  the bulletins and homes that were asked for.
- The order of entries and events, that a history shows a message only once and leaves out other
  people's earlier arrivals, and linking fallbacks.
- The order of the groups, how their schools are spelled, and that a home's children keep the order
  of students.csv.
- That a repeated contact is shown once, and that another home's note isn't shown.
- That every entry, group and warning is printed, all of their wording, and the exit codes.

Both reports, and the call list by school, are run on generated districts, with their own rosters,
bulletins, versions, phones, emails, placeholders, contacts and time zones, and every line of each is
compared with an independent model (src/models/every_line.tests). Generated and damaged logs check that
each row is kept, warned of or refused at its line, and that no cut inside a line goes unnoticed
(src/logs.tests).

The program only reads the folder that it's given, and only changes office.csv there, which is
enforced as it runs. But if office.csv is a link, the file that it leads to is read and changed, even
outside the folder. If it leads nowhere, as when a shared drive isn't mounted, all three commands
exit with 2, print no report and create nothing.

A day with 200,000 homes, 600,000 sends and 200,000 contacts takes about 5 seconds and 1.2 GB of
memory, for any of the three commands.
