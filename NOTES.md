# Notes

## Open questions
SPEC.md leaves these open. Each has the answer that the program gives today.

- **What do the district's logs look like?** No format is given, so the program reads five CSV
  files of its own design. A vendor's export has to be mapped onto them.
- **Does a voicemail count as received?** One that was left does, like a text that was delivered
  and may be unread. A full mailbox doesn't.
- **Does one message to a phone that two homes share reach both?** No. It clears only the home of
  the guardian it was sent to, since an extra call costs less than a missed family. But if it was a
  superseded version, it can put the other home back on the call list.
- **Does a late confirmation change which version came last?** No, since SPEC.md goes by the latest
  delivery. A confirmation dates a message only if the log has no delivery for it.
- **Can a correction apply to some of a bulletin's schools?** No. A version replaces the whole
  bulletin, for every school that any version named. News that differs by school is two bulletins.

## Rules that must always hold
1. A message that was merely sent never counts as received.
2. A home that the bulletin concerns and that received nothing is on the call list, even if nobody
   ever tried to reach it.
3. A home whose latest delivery was a superseded version stays on the call list, even if it had the
   correction earlier.
4. Reaching one of a child's homes never takes the other off the call list.
5. Siblings in one home make one entry, whichever schools they attend.
6. A home that got the current version last isn't called.
7. A log row that can't be read or placed is never dropped in silence.
