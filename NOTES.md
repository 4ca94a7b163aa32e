# Notes

## Open questions
None.

## Rules that must always hold
1. A message that was merely sent never counts as received.
2. A home that the bulletin concerns and that received nothing is on the call list, even if nobody
   ever tried to reach it.
3. A home whose latest delivery was a superseded version stays on the call list, even if it had the
   correction earlier. If it came to the home's own guardian, that's so whatever the address.
4. Reaching one of a child's homes never takes the other off the call list.
5. Siblings in one home make one entry, whichever schools they attend, even with `--by-school`.
6. A home that got the current version last, at an address on file, isn't called, unless that message
   was sent before the version was issued.
7. A log row that can't be read or placed is never dropped in silence.
8. No message or office voicemail to an address that five or more homes list ever takes a home off
   the call list, or puts on it any home but the addressee's. A home that staff told is another
   matter: it received that version, whatever the phone.
9. Recording a contact never loses or alters another, whatever its note holds, even when several
   staff record at once.
10. A contact clears only its own home, and only with the current version. A superseded version that
    arrives later puts that home back on the list.
11. Without office.csv, the reports go by the other five files alone. Neither ever writes anything.
12. Grouping by school never changes who needs a call.
13. Without `--by-school`, nothing is grouped, and no command's output depends on the grouping.
14. No message that was sent before its version was issued ever takes a home off the call list.
15. A call that ended at a full mailbox, and wasn't confirmed, never counts as received.
16. An office.csv that can't be read is never taken for a missing one.
17. With `--by-school`, a home goes under the school of its first child in students.csv who attends
    one of the bulletin's schools, or of its first child if none does. No other school's group shows
    or counts it.

## Other rules
- The program reads CSV files of its own design. A vendor's export has to be mapped onto them.
- A voicemail that was left counts as received, like a text that was delivered and may be unread. A
  full mailbox doesn't.
- A call's `voicemail_full` takes back its `answered` or `voicemail` of the same instant or earlier,
  whatever the version. It takes back no `confirmed`, no other call and no contact by the office, and
  the office's own `voicemail_full` takes back nothing.
- A confirmation dates a message only if the log has no delivery for it, so a late one doesn't change
  which version was delivered last.
- A version replaces the whole bulletin, for every school that any version named. News that differs
  by school is two bulletins.
- A guardian belongs to one household, and a roster that puts one in two is refused. Further rows
  for the same guardian add phones and emails.
- A message to an address that two to four homes share clears only the home of the guardian it was
  sent to. But if it was a superseded version, it can put the others back on the call list.
- A message to an address that the guardian's home doesn't list is treated like one to a shared
  phone: it can't clear the home, but can leave it outdated.
- An address that five or more households list in guardians.csv is a placeholder, and is on file for
  none of them. Every household counts once, whatever its schools, and even if it has no student.
- A message to a placeholder is shown only in the addressee's home, marked `(shared by too many
  homes)`, or `(not on file)` if that home doesn't list it. Guardian lines still show the address,
  and being a placeholder gets it no warning.
- A send that's dated before its own version was issued is weighed for its own home like one to an
  unlisted address, whenever it arrives. One at that very instant is on time. For other homes and for
  fallbacks, it's like any other send. It's marked `(sent too early)` unless it has another mark.
- A home that received nothing of its own is MISSED, whatever came to a shared, unlisted or
  placeholder address, or was sent too early.
- If a current and a superseded version arrive at the same instant, the home is outdated. If a
  delivery and its bounce do, the message wasn't received.
- A home at none of a bulletin's schools is tracked too, if one of its guardians was sent it or the
  office contacted it, with any result.
- A misspelled school in students.csv gets no warning, and nor does a home that's in guardians.csv
  alone. Either can leave a home off the list, if nobody there was sent the bulletin or contacted.
- Phone numbers match by their digits, without the 1 that begins an 11-digit number. Emails and
  school names match in any case. Any run of white space inside a school's name counts as one space,
  for matching and for grouping, but the name is printed as it's spelled. Ids have to match exactly.
- A child whose rows spell one school in two ways is shown with each, in the home's one entry.
- Any Unicode white space around a cell is ignored, in all six files, so a cell with nothing else is
  blank. For a quoted cell, that's inside the quotes. A zero-width space isn't white space.
- A send is a fallback if that guardian hadn't yet received that version, and an earlier message of
  it had failed or had gone a minute without arriving. On the same channel it's called a retry.
  Only the results dated up to the send count for this, at any address, on file or not. Sends of one
  instant are taken in the alphabetical order of their ids.
- A home's history shows someone else's message to a shared address only if it was the last to bring
  its version there, and doesn't name them. Of several at one instant, it's the first that was sent.
- The call list has missed homes first, and then outdated ones, each in the order of students.csv.
  Each bulletin has its own list. With `--by-school`, that's the order within each group.
- Groups come in the order in which students.csv first names their schools, spelled as they are
  there, even if that row's home isn't called. A school with nobody to call has no group, and one that
  the bulletin doesn't name has one like any other.
- Homes with no child come last, under `No school on file`. A school that's really called that has a
  group of its own.
- A bulletin's opening lines count the whole district, with or without `--by-school`.
- Times are shown at the offset of the current version's `issued` time. The reports never compare
  them with the clock.
- A repeated row in sends.csv or results.csv counts once.
- These get a warning: a result for an unknown send, a result dated before its send or more than 168
  hours after it (which still counts), a send to an unknown guardian, and the first send of an
  unknown bulletin. That bulletin's sends are left out, so a mistyped id on a late old version leaves
  its home off the list.
- Each version of each bulletin gets one warning if it was sent too early, at its first such row in
  sends.csv, whatever that send's guardian, address or results.
- A phone or an email, in guardians.csv, sends.csv or office.csv, gets a warning if it isn't just one
  address: two without a `;`, an extension, `Kim <kim@example.org>`, or too many digits for a North
  American number with no `+` or 0 in front. It's still matched as it's written, so
  `312-555-0104 x12` doesn't match a call to `312-555-0104`.
- Any other phone there with one to nine digits and no `+` gets a warning that it has too few. It's
  matched as it's written too, so `555-0104` isn't `312-555-0104`. Whatever has a digit and no `@` is
  taken for a phone, in any of those columns.
- The last line of sends.csv, results.csv or office.csv gets a warning if it has no line break,
  unless it's only white space. That goes for a header and a line of commas too. Its row still counts
  as written, or is refused if it can't be read. The other three files get no such warning.
- A row whose cells are all blank is skipped.
- A later row of students.csv or guardians.csv is refused as a repeated header if it would itself serve
  as that file's header: it names each needed column once, in any order or case, with or without other
  columns or a byte-order mark.
- These are refused: a needed column that's there twice, two different sends with one id, a version
  that's listed twice, a send of a version that bulletins.csv lacks, a school that no student
  attends, a result that doesn't suit its channel, and a file of students or bulletins with no rows.
- The office's `told` gives that version to its own home, even with no guardian on file, and affects
  no other. Its `voicemail` counts like a call's voicemail to the home's guardian at that phone. Its
  `no_answer`, `busy` and `voicemail_full` never count as received.
- Contacts and messages are weighed together by time. If several that could be a home's receipt came
  at one instant, its first line shows a message before a contact, and the first contact in the file.
- Contacts play no part in fallbacks, or in which of other people's messages a home is shown.
- Contacts are shown in order of time, after the logs' events of the same instant, and those of one
  instant keep the file's order.
- Another home shows a contact only if it's a superseded version's voicemail at a phone that it has
  on file. It shows every such one, marked `(shared)` and without the note.
- A row of office.csv is a repeat if it has the same instant and the same other seven cells, apart
  from white space around them. It counts once, where it first appears.
- Each row of office.csv for an unknown home or bulletin, or dated before its version was issued, is
  left out with a warning. One with an unknown version or result, an unreadable time or a blank
  required cell is refused, even if it would have been left out. So is an office.csv that's empty or
  lacks any of its eight columns.
- `record` adds no row that would be refused or left out, or that's in the future. It does add a
  repeat, and one with a doubtful phone. A blank `--phone` is the same as none.
- `record` writes the time at the offset of the current version's `issued` time, and keeps fractions
  of a second. It leaves any other columns of office.csv blank.
- Once its row is in the file, `record` ends as `history` does, so output that can't be written exits
  with 2, and it then says that the contact was recorded. If the disk takes the row but can't sync
  it, that's a warning. If a write fails and the file can't be read back, it exits with 2 and says
  that the contact may have been recorded.
