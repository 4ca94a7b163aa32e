# Did the Family Hear

`heard` joins a school district's logs of texts, emails and calls into one history for each
household, and prints a call list of the homes that missed a bulletin or last received a superseded
version of it.

    stet build -o tmp/heard

    tmp/heard calls example                          # who still needs a call
    tmp/heard calls example --bulletin early-close   # for just one bulletin
    tmp/heard history example                        # every home's sends, fallbacks and results
    tmp/heard history example --household H4         # for just one home

In example/, an early closing is announced and then corrected. One home got the correction by text
at 10:01, but the first email was held up until 10:12, so it's on the call list:

    H3: OUTDATED, last received version 1 at 2027-01-07 10:12:00 (email delivered)
      Child     Zoe Chen (Oak Middle)
      Guardian  Kim Chen: 312-555-0103, kim@example.org
      Guardian  Wei Chen: 312-555-0103
      Tried     v1 to Kim Chen: email delivered
      Tried     v2 to Wei Chen: text delivered

An arrow marks a fallback, as in `text bounced -> email got no result -> call voicemail full`. When
the office gets through to a home, add that call to sends.csv and its result to results.csv, and the
home leaves the list.

An address is *on file* for a home if a guardian there lists it, and fewer than five homes do. One
that five or more list, such as `noemail@district.org`, is a *placeholder*. A message there never
clears a home, and is marked `(shared by too many homes)` if the addressee's home lists it.

## The files
The folder holds five CSV files in UTF-8, each with a header. Rows and columns may come in any order,
and other columns are ignored. A time needs its offset, as in `2027-01-07T09:30:00-06:00`.

| File | Columns | One row for each |
|-|-|-|
| students.csv | household, name, school | child in a home, so a child with two homes has two |
| guardians.csv | guardian, household, name, phone, email | guardian. Put `;` between several phones or emails |
| bulletins.csv | bulletin, version, issued, schools, text | version, of which the highest is current. `schools` is `all`, or names with `;` between them |
| sends.csv | send, time, bulletin, version, guardian, channel, to | message. `send` is its id, and `channel` is `text`, `email` or `call` |
| results.csv | send, time, result | thing that became of a message |

| Channel | Results that count as received | Results that don't |
|-|-|-|
| text, email | `delivered` (unless it then bounces), `confirmed` | `sent`, `bounced` |
| call | `answered`, `voicemail`, `confirmed` | `sent`, `bounced`, `voicemail_full`, `no_answer`, `busy` |

| Exit code | Meaning |
|-|-|
| 0 | The report was printed. |
| 1 | A row was refused. The message gives its file and line, and no report is printed. |
| 2 | The command line was wrong, a file couldn't be read, or the output couldn't be written. |
| 3 | The report was printed, with warnings. Each gives the file and line of a row that doesn't match the other files, an unclear phone or email, a phone with too few digits, a result dated before its send or more than 7 days after it, or the end of a log that may be cut short. |
| 141 | The report's reader stopped early, as `head` does. Any warnings are still printed. |

## What can go unnoticed
Each of these can keep a home off the call list, with no warning:
- A placeholder in four homes or fewer, which is taken for a real address.
- A log that's cut just at a line break. The other three files aren't checked for a cut at all.
- A time that's wrong by less than a week. Nothing is compared with the clock, so a send and its
  results can also be wrong together by any amount.
- A misspelled school in students.csv.

## What's proved
These hold for any roster, bulletin and messages, once they've been read from the files. They take
the files at their word, so a mistyped school, time or phone number can still keep a home off the
list.

- A message counts as received exactly when its results show it, by the table above. Being sent is
  never enough. It's dated by its latest delivery, or else by its first confirmation.
- A bulletin concerns a home exactly when a child there attends one of its schools, or a guardian
  there was sent it. Each such home has one history, with its own children and guardians.
- A history has every message to the home's guardians, and the last arrival of each version at each
  address that the home has on file. It has someone else's message only if that arrived at such an
  address. Each is rightly marked as the home's own, not on file, shared, or shared by too many homes.
- A home that the bulletin concerns is left off the call list exactly when one of its guardians
  received the current version at an address on file, later than any other version came to any of
  its guardians or to such an address. Otherwise it has exactly one entry, and no other home has any.
- So a home whose guardians received nothing is called, whatever a child's other home received. So is
  one that got an old version last, whether that came to its own guardian at any address, or to
  someone else at an address on file.
- No message to a placeholder takes a home off the call list, or puts on it any home but the
  addressee's. src/rules.stet states these rules of the call list.
- An address is a placeholder exactly when five or more different homes list it.
- A home is MISSED exactly when none of its guardians received anything at an address on file. For
  any other home, the receipt that's chosen to be shown is the latest that counts for or against it.
- A guardian has one home. Looking up a guardian or an address finds just the homes that list it.
  Phone numbers match by their digits, without the 1 that begins an 11-digit number.

These hold of each row, once it's been split into cells and decoded.

- A student's row adds that child to that home alone. A guardian's row puts just its own addresses
  on file, and is refused only if the guardian already has another home.
- A bulletin's row, unless it's refused, adds just the schools that it names, and leaves the highest
  version current, with that version's own text.
- A send or a result, unless it's refused, is kept as it was written and displaces no other, except
  that a result for an unknown send gets a warning instead. A new send to an unknown guardian gets a
  warning too, as does an unknown bulletin's first. Each send ends up under its own bulletin, with
  all of its own results and no others.
- A result that's kept gets a warning about its date exactly when that's before its send, or more
  than 168 hours after it.

## What's only tested
- Splitting the files into rows, cells and lists, handing each row on, and reading times.
- Which rows of bulletins.csv, sends.csv and results.csv are refused, and the warnings for an unclear
  phone or email, a phone with too few digits and a log that may be cut short.
- That emails and school names match in any case. The proofs take Unicode's folding as it comes.
- Giving each bulletin its messages, the order of entries and events, that a history shows a message
  only once and leaves out other people's earlier arrivals, and linking fallbacks.
- All printed text, including the warnings, and the exit codes.

Both commands are run on generated districts, with their own rosters, bulletins, versions, phones,
emails, placeholders and time zones, and every line of each report is compared with an independent
model (src/report_model.tests). Generated and damaged logs check that each row is kept, warned of or
refused at its line, and that no cut inside a line goes unnoticed (src/log_rows.tests).

The program only reads the folder that it's given, which is enforced as it runs. A day with 200,000
homes and 600,000 sends takes about 5 seconds and 1.1 GB of memory.
