# Did the Family Hear

`heard` tells a school office which families still need a phone call. When a district announces
something, such as an early closing, and then corrects it, some homes hear nothing and others are left
with the old version. `heard` reads the district's logs of texts, emails and calls, and prints a call
list of those homes. Staff record their own calls with it too, and so work through the list.

## Try it
From the top of this project, build the program and copy the example, since recording a call writes
to the folder. Then print the call list.

    $ stet build -o tmp/heard
    $ cp -r example tmp/day
    $ tmp/heard calls tmp/day
    early-close: version 2, issued 2027-01-07 10:00:00 (times are UTC-06:00)
    > School closes at 12:30 today, not 1:30.
    5 homes: 2 reached, 1 outdated, 2 missed

    H2: MISSED
      Child     Mia Ortiz (Elm Elementary)
      Guardian  Ben Ortiz: 312-555-0102, 312-555-0101, ben@example.org
      Tried     v1 to someone else: text delivered at +13125550101 (shared)
      Tried     v1 to Ben Ortiz: text bounced
      Tried     v2 to someone else: text confirmed at +13125550101 (shared)
      Tried     v2 to Ben Ortiz: text bounced -> email got no result -> call voicemail full

    H5: MISSED
      Child     Tess Novak (Oak Middle)
      Guardian  none on file
      Tried     nothing was sent

    H3: OUTDATED, last received version 1 at 2027-01-07 10:12:00 (email delivered)
      Child     Zoe Chen (Oak Middle)
      Guardian  Kim Chen: 312-555-0103, kim@example.org
      Guardian  Wei Chen: 312-555-0103
      Tried     v1 to Kim Chen: email delivered
      Tried     v2 to Wei Chen: text delivered

H2 and H5 received nothing of their own. An arrow marks a fallback from one message to the next. H3
got the correction at 10:01, but the first email was held up until 10:12, so the wrong time is the
last that it heard. Pat phones H3, speaks to a parent and records the call, which prints that home's
history.

    $ tmp/heard record tmp/day H3 told --bulletin early-close --version 2 --by Pat \
        --phone 312-555-0103 --time 2027-01-07T10:30:00-06:00
    early-close: version 2, issued 2027-01-07 10:00:00 (times are UTC-06:00)
    > School closes at 12:30 today, not 1:30.
    5 homes: 3 reached, 0 outdated, 2 missed

    H3: reached with version 2 at 2027-01-07 10:30:00 (office told)
      Child     Zoe Chen (Oak Middle)
      Guardian  Kim Chen: 312-555-0103, kim@example.org
      Guardian  Wei Chen: 312-555-0103
      2027-01-07 09:01:00  v1  s3      Kim Chen  email kim@example.org  sent
      2027-01-07 10:01:00  v2  s7      Wei Chen  text +13125550103      sent
      2027-01-07 10:01:05  v2  s7      Wei Chen  text +13125550103      delivered
      2027-01-07 10:12:00  v1  s3      Kim Chen  email kim@example.org  delivered
      2027-01-07 10:30:00  v2  office  by Pat    call 312-555-0103      told

Now H3 has left the list.

    $ tmp/heard calls tmp/day | grep '^H'
    H2: MISSED
    H5: MISSED

## The files
The folder holds five CSV files in UTF-8, each with a header. It may also hold office.csv, which
`record` writes. The layout is the program's own, so a vendor's export has to be mapped onto it.

| File | Columns | One row for each |
|-|-|-|
| students.csv | household, name, school | child in a home, so a child with two homes has two |
| guardians.csv | guardian, household, name, phone, email | guardian. Put `;` between several phones or emails |
| bulletins.csv | bulletin, version, issued, schools, text | version, of which the highest is current. `schools` is `all`, or names with `;` between them |
| sends.csv | send, time, bulletin, version, guardian, channel, to | message. `send` is its id, and `channel` is `text`, `email` or `call` |
| results.csv | send, time, result | thing that became of a message |
| office.csv | time, bulletin, version, household, result, phone, by, note | contact by the office |

Rows and columns may come in any order. Other columns are ignored, and so is any white space around a
cell. A time needs its offset, as in `2027-01-07T09:30:00-06:00`. If you join two exports, keep just
one header, since a repeated one is refused.

## The commands
Each of the three commands takes such a folder.

    heard calls FOLDER [--bulletin ID] [--by-school]
    heard history FOLDER [--bulletin ID] [--household ID]
    heard record FOLDER HOUSEHOLD RESULT --bulletin ID --version N --by NAME [--phone P] [--note TEXT] [--time T]

**`calls`** prints a call list for each bulletin, or just for the one that you name. With
`--by-school`, each school that has homes to call gets a group, under a heading such as
`== Oak Middle: 2 homes to call ==`, so that the list can be cut up and handed to each office. Schools
come in the order of students.csv, and homes with no child come last, under `No school on file`. A
misspelled school gets a group of its own. A home whose children attend different schools is listed
just once, with all of them. It goes under the school of its first child in students.csv who attends
one of the bulletin's schools, or of its first child if none does.

**`history`** prints the sends, fallbacks, results and contacts of every home, or just of the one that
you name.

**`record`** adds one contact to office.csv, creating the file if need be. RESULT is `told`,
`voicemail`, `no_answer`, `busy` or `voicemail_full`. The time is now unless you give it. The version
has no default, since a correction can come out mid-call. Only `told` may leave out the phone, which
means in person. A home that stays on the call list shows its contacts and their notes, for the next
caller.

Several staff can record at once on one machine. To mend a mistake, edit office.csv by hand while
nobody is recording, since an editor saves what it opened, without any contacts that were added since.

The program only reads the folder that it's given, and only changes office.csv there, which is
enforced as it runs. But if office.csv is a symbolic link, the file that it leads to is read and
changed, even outside the folder. If it leads nowhere, as when a shared drive isn't mounted, all three
commands exit with 2, print no report and create nothing.

| Exit code | Meaning |
|-|-|
| 0 | The report was printed. |
| 1 | A row was refused. The message gives its file and line, and nothing is printed or recorded. |
| 2 | The command line was wrong, a file couldn't be read, or the output couldn't be written. For `record`, also an unknown home, bulletin, version or result, a missing or blank value, a time that's unreadable, in the future or before that version was issued, or a failed write. Nothing is recorded, unless the message says otherwise, as it does if only the output was lost. |
| 3 | The report was printed, with warnings. Each gives the file and line of a row that doesn't match the other files, an unclear phone or email, a phone with too few digits, a version's first send that's dated before it was issued, a result dated before its send or more than 7 days after it, the end of a log that may be cut short, or a contact that was recorded but may not survive a power cut. |
| 141 | The report's reader stopped early, as `head` does. Any warnings are still printed. |

## Who is called
A bulletin *concerns* a home if a child there attends one of its schools, a guardian there was sent
it, or the office contacted the home about it. No other home is called. Such a home is called unless
it surely received the current version later than it may have received any other, so a tie goes to the
old version. It's MISSED if it surely received nothing, and OUTDATED otherwise.

A message is *received* only if its results show that. It's dated by its latest delivery that wasn't
taken back, or else by its first confirmation.

| Channel | Results that count as received | Results that don't |
|-|-|-|
| text, email | `delivered` (unless it then bounces), `confirmed` | `sent`, `bounced` |
| call | `answered` or `voicemail` (unless the mailbox is then full), `confirmed` | `sent`, `bounced`, `voicemail_full`, `no_answer`, `busy` |

An address is *on file* for a home if a guardian there lists it, and fewer than five homes do. One
that five or more list, such as `noemail@district.org`, is a *placeholder*. Phone numbers match by
their digits, without the 1 that begins an 11-digit number.

A home *surely* received a message that arrived for one of its guardians at an address on file, unless
it was sent before its version was issued. It only *may* have received these others, which can leave
it outdated but never clear it. Each is shown with the first mark that fits.

| Mark | The message went to |
|-|-|
| `(shared)` | someone outside the home, at an address that this home has on file too |
| `(not on file)` | one of its guardians, at an address that the home doesn't list |
| `(shared by too many homes)` | one of its guardians, at a placeholder. No other home is shown it |
| `(sent too early)` | one of its guardians, before its version was issued, as when the logs still hold an earlier bulletin with the same id |

The office's contacts are weighed together with the messages, by time.

| Result | What it counts for |
|-|-|
| `told` | Staff spoke to an adult of the home, so it surely received that version, whatever the phone, and even with no guardian on file. No other home is affected. |
| `voicemail` | It counts like a call's voicemail, so it can clear the home only at a phone on file. A superseded version can outdate that home, and others that have the phone on file. |
| `no_answer`, `busy`, `voicemail_full` | Nothing was received. |

## What can go unnoticed
Each of these can keep a home off the call list, with no warning:
- A placeholder in four homes or fewer, which is taken for a real address.
- A log or office.csv that's cut just at a line break. The other three files aren't checked for a cut
  at all. `record` supplies office.csv's missing last line break, which ends the warning about it.
- A time that's wrong by less than a week. The reports never consult the clock, so a send and its
  results can also be wrong together by any amount, unless that dates the send before its version.
- A future time that's typed into office.csv. Only `record` checks for one, in the contact it adds.
- A misspelled school in students.csv. Case and spacing don't matter, but a zero-width character
  isn't white space, so it's a misspelling there, and passes for an id in a cell of its own.

## Other limits
- A day with 200,000 homes, 600,000 sends and 200,000 contacts takes about 5 seconds and 1.2 GB of
  memory, for any of the three commands.
- Thousands of bulletins in one folder are slow, since each one looks at every home. `--bulletin`
  helps.
- Two families with one household id, such as `NULL`, are one home, so reaching either clears both.
- office.csv must have just that name, so an Office.csv is ignored on a disk that tells case apart.
  `record` breaks a hard link to it, so share it by a symbolic link.
- Bulletin ids that differ in case are two bulletins.
- Two stray quotes can make several rows read as one, with no warning.
- If an option is repeated, the last one counts.
- An email is accepted as a call's phone.
- A tab or a direction mark in a bulletin's text, or a line break in a note, is printed as U+FFFD.

## What's proved
The compiler proves the following for every input. The proofs begin once the files have been split
into rows and cells, and end before anything is printed or saved. They take the files at their word,
so a mistyped school, time or phone number can still keep a home off the list.

- **Who is called.** A home has one entry on the call list if "Who is called" above says so, and
  otherwise none. The entry is rightly MISSED or OUTDATED, and an outdated one has the version and
  time of the latest arrival that counts for or against the home.
- **What must never happen.** A home that a bulletin concerns is never left off the list if it
  received nothing or heard an old version last, whatever a child's other home received. No message
  that went to a placeholder or was sent too early takes a home off the list. A contact takes off only
  its own home, and only with the current version. src/rules.stet states these rules.
- **Groups.** Grouping never changes who is called, and each home goes under the school that's
  described above. Nothing is grouped without `--by-school`.
- **Histories.** Each home that a bulletin concerns has one history, with its own children and
  guardians, and all of its own messages and contacts. It has someone else's only if they arrived at
  an address that it has on file. Each has the right mark.
- **Rows that aren't refused.** A child, and a guardian's addresses, join their own home alone, and a
  guardian has one home. A bulletin covers just the schools that its rows name, and its highest
  version is current. A send is kept with just its own results, and no send, result or contact
  displaces another.
- **Warnings.** A result for an unknown send, a send to an unknown guardian, the first send of an
  unknown bulletin, each version's first early send, a result that's dated before its send or over 7
  days after it, and a contact that's left out each get a warning.
- **office.csv.** The new text that `record` makes begins with all of the old, byte for byte, and
  `record` accepts no contact that would be refused or left out, or that's in the future. The file is
  taken for missing only if the system has said that nothing has that name. `calls` and `history`
  write no file, and don't consult the clock.

## What's only tested
The tests check these jobs, which no proof covers:
- Splitting the files into rows and cells, handing each row on, reading times and the command line,
  and keeping a home's children in the order of students.csv.
- Ignoring white space, and matching emails and school names in any case. The proofs take Unicode's
  folding and white space as they come.
- Refusing a repeated header or a bad row of bulletins.csv, sends.csv or results.csv, and warning of a
  doubtful address or a log that may be cut short.
- Giving each bulletin its own messages and contacts, and showing just the bulletins and homes that
  were asked for.
- Linking fallbacks, and all that's printed: that every entry, group and warning appears just once,
  their order and wording, that another home's note is left out, and the exit codes.
- Reading and saving office.csv. The tests check that `record` accepts a good contact, that its row
  reads back whatever its note holds, and that staff who record at once lose nothing. They also check
  that a kill, a power cut or a failing disk leaves a contact recorded whole or not at all.

The reports are compared with two independent models on generated input. One, in
src/models/who_is_called.tests, predicts just who is called, and the other, in
src/models/every_line.tests, predicts every line.

To check all of this, run `stet prove --thorough`, and then `stet test --thorough --scripts`.
