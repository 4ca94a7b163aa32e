# Notes

## Open questions
None.

## Rules that must always hold
Comments in the code cite these by number.

1. A message that was merely sent never counts as received. Nor does a call that ended at a full
   mailbox and wasn't confirmed.
2. A home that the bulletin concerns and that received nothing is on the call list, even if nobody
   ever tried to reach it.
3. A home whose latest delivery was a superseded version stays on the call list, even if it had the
   correction earlier. If it came to the home's own guardian, that's so whatever the address.
4. Reaching one of a child's homes never takes the other off the call list.
5. Siblings in one home make one entry, whichever schools they attend. Grouping by school never
   changes who needs a call. It puts that entry under the school of the home's first child in
   students.csv who attends one of the bulletin's schools, or of its first child if none does, and no
   other school's group shows or counts it.
6. A home that got the current version last, at an address on file, isn't called. But no message that
   was sent before its version was issued ever takes a home off the call list.
7. A log row that can't be read or placed is never dropped in silence.
8. No message or office voicemail to an address that five or more homes list ever takes a home off
   the call list, or puts on it any home but the addressee's. A home that staff told is another
   matter: it received that version, whatever the phone.
9. Recording a contact never loses or alters another, whatever its note holds, even when several
   staff record at once.
10. A contact clears only its own home, and only with the current version. A superseded version that
    arrives later puts that home back on the list.
11. `calls` and `history` never write anything.
12. An office.csv that can't be read is never taken for a missing one.

## Other rules
These are the ones that neither SPEC.md nor README.md gives.

### Who is called
- A version replaces the whole bulletin, for every school that any version named. News that differs
  by school is two bulletins.
- A bounce or a full mailbox also takes back an arrival of the same instant. A full mailbox takes back
  no other call and no contact by the office, and the office's own `voicemail_full` takes back nothing.
- Each household that lists an address counts once toward making it a placeholder, whatever its
  schools, and even if it has no student.
- A send at the very instant that its version was issued is on time. For other homes and for
  fallbacks, an early send is like any other.
- A home that's in guardians.csv alone gets no warning, and is in no list unless it was sent the
  bulletin or contacted.
- Ids have to match exactly, and emails match in any case. Any run of white space inside a school's
  name counts as one space, for matching and for grouping.

### What's shown
- The call list has missed homes first, and then outdated ones, each in the order of students.csv.
  With `--by-school`, that's the order within each group, and a bulletin's opening lines still count
  the whole district.
- A group's heading spells its school as students.csv first does, even if that row's home isn't
  called. A school that the bulletin doesn't name has a group like any other, and so does one that's
  really called `No school on file`.
- A child's school is printed as it's spelled. A child whose rows spell it in two ways is shown with
  each, in the home's one entry.
- Guardian lines still show a placeholder, and being one gets it no warning.
- Times are shown at the offset of the current version's `issued` time.
- If several things that could be a home's receipt came at one instant, its first line shows a message
  before a contact, and the first contact in the file.
- A send is a fallback if that guardian hadn't yet received that version, and an earlier message of
  it had failed or had gone a minute without arriving. On the same channel it's called a retry.
  Only the results dated up to the send count for this, at any address, on file or not. Sends of one
  instant are taken in the alphabetical order of their ids.
- A home's history shows someone else's message to a shared address only if it was the last to bring
  its version there, and doesn't name them. Of several at one instant, it's the first that was sent.
- Contacts play no part in fallbacks, or in which of other people's messages a home is shown.
- Contacts are shown in order of time, after the logs' events of the same instant, and those of one
  instant keep the file's order.
- A home is shown every superseded voicemail that the office left for another home at a phone that it
  has on file, without the note, and no other contact with another home.

### Reading the files
- White space is any that Unicode counts as such, so a cell with nothing else is blank. For a quoted
  cell, it's ignored inside the quotes. A row whose cells are all blank is skipped.
- Further rows for the same guardian add phones and emails.
- A repeated row in sends.csv or results.csv counts once. So does one in office.csv, where it first
  appears, if it has the same instant and the same other seven cells.
- A later row of students.csv or guardians.csv is a repeated header if it would itself serve as that
  file's header: it names each needed column once, in any order or case, with or without other
  columns or a byte-order mark.
- These are refused: a needed column that's there twice, a guardian in two households, two different
  sends with one id, a version that's listed twice, a send of a version that bulletins.csv lacks, a
  school that no student attends, a result that doesn't suit its channel, and a file of students or
  bulletins with no rows.
- A row of office.csv with an unknown version or result, an unreadable time or a blank required cell
  is refused, even if it would have been left out. So is an office.csv that's empty or lacks any of
  its eight columns.

### Warnings
- The rows that don't match the other files are a result for an unknown send, a send to an unknown
  guardian, and the first send of an unknown bulletin. That bulletin's sends are left out, so a
  mistyped id on a late old version leaves its home off the list.
- Each row of office.csv for an unknown home or bulletin, or dated before its version was issued, is
  left out with a warning.
- A result whose date gets a warning still counts. The 7 days are 168 hours.
- Each version of each bulletin gets one warning if it was sent too early, at its first such row in
  sends.csv, whatever that send's guardian, address or results.
- A phone or an email, in guardians.csv, sends.csv or office.csv, is unclear if it isn't just one
  address: two without a `;`, an extension, `Kim <kim@example.org>`, or too many digits for a North
  American number with no `+` or 0 in front. It's still matched as it's written, so
  `312-555-0104 x12` doesn't match a call to `312-555-0104`.
- Any other phone there has too few digits if it has one to nine and no `+`. It's matched as it's
  written too, so `555-0104` isn't `312-555-0104`. Whatever has a digit and no `@` is taken for a
  phone, in any of those columns.
- sends.csv, results.csv or office.csv may be cut short if its last line has no line break, unless
  that's only white space. That goes for a header and a line of commas too. Its row still counts as
  written, or is refused if it can't be read.

### Recording
- `record` adds a repeat, and a contact with a doubtful phone. A blank `--phone` is the same as none.
- It writes the time at the offset of the current version's `issued` time, and keeps fractions of a
  second. It leaves any other columns of office.csv blank.
- Once its row is in the file, it ends as `history` does. If a write fails and the file can't be read
  back, it exits with 2 and says that the contact may have been recorded.
