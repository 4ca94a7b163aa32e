# Did the Family Hear

`heard` joins a school district's logs of texts, emails and calls into one history for each
household, and prints a call list of the homes that missed a bulletin or last received a superseded
version of it.

    stet build -o tmp/heard

    tmp/heard calls example                          # who still needs a call
    tmp/heard calls example --bulletin early-close   # for just one bulletin
    tmp/heard history example                        # every home's sends, fallbacks and results
    tmp/heard history example --household H4         # for just one home

In example/, an early closing is announced and then corrected. One home got the correction by text
at 10:01, but the first email was held up until 10:12, so it's on the call list:

    H3: OUTDATED, last received version 1 at 2027-01-07 10:12:00 (email delivered)
      Child     Zoe Chen (Oak Middle)
      Guardian  Kim Chen: 312-555-0103, kim@example.org
      Guardian  Wei Chen: 312-555-0103
      Tried     v1 to Kim Chen: email delivered
      Tried     v2 to Wei Chen: text delivered

An arrow marks a fallback, as in `text bounced -> email got no result -> call voicemail full`. When
the office gets through to a home, add that call to sends.csv and its result to results.csv, and the
home leaves the list.

## The files
The folder holds five CSV files in UTF-8, each with a header. Rows and columns may come in any order,
and other columns are ignored. A time needs its offset, as in `2027-01-07T09:30:00-06:00`.

| File | Columns | One row for each |
|-|-|-|
| students.csv | household, name, school | child in a home, so a child with two homes has two |
| guardians.csv | guardian, household, name, phone, email | guardian. Put `;` between several phones or emails |
| bulletins.csv | bulletin, version, issued, schools, text | version, of which the highest is current. `schools` is `all`, or names with `;` between them |
| sends.csv | send, time, bulletin, version, guardian, channel, to | message. `send` is its id, and `channel` is `text`, `email` or `call` |
| results.csv | send, time, result | thing that became of a message |

| Channel | Results that count as received | Results that don't |
|-|-|-|
| text, email | `delivered` (unless it then bounces), `confirmed` | `sent`, `bounced` |
| call | `answered`, `voicemail`, `confirmed` | `sent`, `bounced`, `voicemail_full`, `no_answer`, `busy` |

| Exit code | Meaning |
|-|-|
| 0 | The report was printed. |
| 1 | A row was refused. The message gives its file and line, and no report is printed. |
| 2 | The command line was wrong, a file couldn't be read, or the output couldn't be written. |
| 3 | The report was printed, with warnings about rows that don't match the other files. |
| 141 | The report's reader stopped early, as `head` does. Any warnings are still printed. |

## What's proved
These hold for any roster and any messages, once they've been read from the files.

- A message counts as received exactly when its results show it, by the table above. Being sent is
  never enough.
- A home counts as reached only if one of its own guardians received the current version, later than
  any of its guardians received another version. So a message to a child's other home never clears it.
- Given the messages that were matched to a home, it is reached exactly when one to its own guardian,
  at an address on file, brought the current version after every other version that arrived.
- Each home that a bulletin is for has exactly one history, however many children it has. The call
  list has each history that isn't reached, once, and no others.

## What's only tested
Reading and joining the files, their warnings, deciding which homes a bulletin is for, matching phone
numbers and emails (and so finding the ones that are shared or not on file), dating a message that
has only confirmations, linking fallbacks, and the printed text. The printed call list is compared
with an independent model on generated logs.

The program only reads the folder that it's given, which is enforced as it runs. A day with 200,000
homes and 600,000 sends takes about 3 seconds and 1.3 GB of memory.
