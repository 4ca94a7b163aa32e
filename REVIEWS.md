# Reviews

## 2027-01-08, at 15654cc
Two bugs, both in reading the files. None was found in deciding who is called, or in `--by-school`.

### What was tried
All of it ran on the built program.
- 3,000 random districts against a separate model, with and without `--by-school`, with ties, shared
  phones, placeholders, contacts, repeated rows, shuffled columns and mixed offsets. Every entry's
  home and verdict, every group's heading, and their order agreed.
- Byte-order marks, CR and CR LF, stray quotes, odd ids and notes, text that resembles a heading or
  an entry, times a microsecond apart, files cut short or given twice, and a full output device.
- `record` through links, 80 runs at once from two folders onto one file, and kills during a run.
  No contact was lost or torn.
- 200,000 homes: 5 to 6 s for a report, and 23 s with 300 more bulletins. 10,000 retries to one
  guardian took under 1 s, and 50,000 children in one home 3 s.

Each case below starts from a fresh copy of example/, called `d`.

### Bugs
1. **If office.csv is a link whose file is out of reach, the reports drop every contact in silence.**
   That could happen when it's kept on a shared drive that isn't mounted.

       echo time,bulletin,version,household,result,phone,by,note > kept.csv
       ln -s ../kept.csv d/office.csv
       heard record d H1 told --bulletin early-close --version 1 --by Pat
       heard calls d            # lists H1 as OUTDATED, rightly
       mv kept.csv away.csv
       heard calls d

   - Right: exit 2, as README.md says for a file that couldn't be read. The folder still has an
     office.csv, and H1 last heard the old version (rule 10).
   - Seen: exit 0 with no warning, and H1 is off the list. `history` calls it reached. The next
     `record` starts a new kept.csv without the earlier contacts. If the link's folder is missing too,
     `record` exits with 2, but `calls` still exits with 0.

2. **A repeated header in students.csv becomes a home to call.** Joining two schools' exports with
   `cat` gives such a file.

       sed -i 's/Elm Elementary; Oak Middle/all/' d/bulletins.csv
       printf 'household,name,school\nH7,Sam Lee,Ash High\n' >> d/students.csv
       heard calls d --by-school

   - Right: 7 homes with 4 missed, since there are only H1 to H7. Or else refuse that line, as
     happens to a repeated header in sends.csv.
   - Seen: exit 0 with no warning, `8 homes: 2 reached, 1 outdated, 5 missed`, and an entry
     `household: MISSED` under `== school: 1 home to call ==`. A repeated header in guardians.csv
     gives that home a guardian, `name: phone, email`. No real home is lost.

### For the owner to decide
Each of these can hurt a family, and exits 0 with no warning unless it says otherwise. README.md or
NOTES.md names all but the last.

| Case | What was seen | Question |
|-|-|-|
| H5's school is `Oak Midle`, or `Oak Middle` with two spaces or a no-break space in it | H5 heard nothing, and is in no list or count | Should spacing be ignored, and a near match get a warning? |
| H3 has a second child, at Elm Elementary | Elm's group doesn't show H3 | Which office calls? This is the open question in NOTES.md |
| results.csv is cut at the line break before s3 | H3 had the old version last, and is reached | Can the exports give a row count to check? |
| students.csv is cut at `H5,Tess Novak,Oak`, or bulletins.csv at `School closes at 1` | H5 leaves the list, or staff are given the cut text to read out | Should these files get the logs' warning too? |
| office.csv ends with its result column, and H2's `voicemail_full` is cut to `voicemail` | Exit 3, but the next `record` ends the warning without showing it, and H2 stays reached | Should `record` refuse, or warn? |
| s7's result has `-06:00` for `Z` | It's six hours late, and H3 is reached | Is a week too long before a warning? |
| office.csv has H3 told version 2 in 2028 | H3 stays reached, even once it's told version 1 today | Should the reports warn of a time so far ahead? |
| Only H2 lists `noemail@district.org`, and an email there is delivered | H2 is reached | Should a district be able to name its placeholders? |
| A home is in guardians.csv alone, and was sent nothing | It's in no list | Should that get a warning? |
| A late version 1 to H1 is logged under `Early-close` | Exit 3 with a warning, but H1 stays reached | Is the warning enough? |
| An editor saves office.csv over a newer `record` | That contact is lost | Should there be a command for corrections? |
| students.csv has two stray quotes, `"Amir Haddad` and `Ivy Brooks"` | Three rows are read as one, which is valid CSV, and H5 leaves the list | Should a line break in a name get a warning? |

### What's called proved
Each rule that README.md calls proved has claims behind it. README.md now also says that:
- the proofs end before a list is printed, and choosing the bulletins and homes to show, and handing
  each bulletin its contacts, are only tested;
- a guardian's row adds addresses to a home, which isn't always to put them *on file*;
- an office.csv that's a link is read and changed even outside the folder. It had said that nothing
  outside is.

## 2027-01-08, a second review, at 7a4290e
Three more bugs. The first two keep a home off the call list with no warning. The code is the same as
in the review above, so its two bugs are still open.

### What was tried
All of it ran on the built program, and was chosen to go where the first review didn't.
- `history` on 3,000 random districts, each with two bulletins of three versions, against a separate
  model. All 152,229 event lines agreed, with their fallbacks, retries, marks and notes, and were in
  order of time. The contacts were added by `record`, which always printed just what `history` did.
- 20,000 damaged folders through all three commands. Nothing panicked, and no terminal escape got
  through. `record` kept the old bytes, and added to them exactly when it exited with 0 or 3.
- Years 0 and 9999, a leap second, odd offsets, odd spellings of results and versions, repeated
  options, odd folder names, and a note that isn't UTF-8.
- An office.csv that's a folder, a loop of links or a hard link, output sent onto it, a write that
  fails partway, a `record` that's suspended in its turn, and 200,000 warnings to a slow reader.
- Logs from another day, ids that collide, cells that only look blank, and thousands of bulletins.

Staff with different logins weren't tried. Each case below starts from a fresh copy of example/,
called `d`.

### Bugs
1. **A message from weeks before a version was issued clears a home of that version.** That happens
   if the district uses the id `early-close` again, and the logs still hold the last closing's rows.

       sed -i 's/2027-01-07/2026-12-10/' d/sends.csv d/results.csv
       heard calls d
       heard history d --household H1

   - Right: all five homes are missed, since nothing was sent after the bulletin came out on 7 January
     (rule 2). At the least it should exit with 3, for rows that don't match the other files (rule 7).
     A row of office.csv with that date is left out with a warning. README.md says that a send and its
     results can be wrong together unnoticed, for want of a clock. But these times are true, and the
     files alone show that they're too early.
   - Seen: exit 0 with no warning, and H1 and H4 are off the list. Under `version 2, issued 2027-01-07
     10:00:00`, `history` says `H1: reached with version 2 at 2026-12-10 10:01:04 (text delivered)`.

2. **A required cell with only a no-break space passes for filled, and can join two families.** An
   empty cell that's pasted from a web page's table often holds one.

       sed -i 's/H[45],/\xc2\xa0,/' d/students.csv d/guardians.csv
       heard calls d

   - Right: exit 1 with `students.csv, line 6: household: can't be blank`, as for a plain space. A
     no-break space is refused as blank in office.csv's `by`.
   - Seen: exit 0 with no warning. Amir Haddad and Tess Novak make one home with no visible id, and
     it's reached. So the Novaks, who were sent nothing, are off the list. Such a cell for H5's school
     hides them too, and one for the correction's text gives staff nothing to read out.

3. **A report takes minutes when each school has its own bulletins.** This is README.md's district of
   200,000 homes, with 300 schools that have sent ten bulletins each.

       cd d && sed -i '2,$d' *.csv && awk 'BEGIN {
         s = "César Chávez Elementary "; t = "2026-01-07T09:0"
         for (n = 0; n < 200000; n++) {
           print "H" n ",A " n "," s n % 300 "\nH" n ",B " n "," s n % 300 >> "students.csv"
           printf "G%d,H%d,G %d,312%07d,\n", n, n, n, n >> "guardians.csv"
         }
         for (k = 0; k < 10; k++) for (c = 0; c < 300; c++) {
           print "b" k "-" c ",1," t "0:00Z," s c ",x" >> "bulletins.csv"
           for (n = c; n < 200000; n += 300) {
             printf "s%d-%d,%s1:00Z,b%d-%d,1,G%d,text,312%07d\n", k, n, t, k, c, n, n >> "sends.csv"
             print "s" k "-" n "," t "1:05Z," (n % 97 ? "delivered" : "bounced") >> "results.csv"
           }
         }
       }' && time heard calls .

   - Right: about 10 s. That's what the same 2,000,000 sends take as ten bulletins for all schools,
     which also give 20,620 entries.
   - Seen: 209 s, and 226 s for `history --household H5`, which shows just one home. With no accent in
     any school's name, `calls` takes 70 s, or 6 s with `--bulletin`.

### For the owner to decide
Each of these exits with 0 and no warning, unless it says otherwise.

| Case | What was seen | Question |
|-|-|-|
| H4 and H5 both have the household `NULL`, or a second family also has the id H1 | They're one home, and reaching one family clears the other | Should ids such as `NULL` be refused, and can two schools use one id? |
| s11 has `answered` or `voicemail`, and `voicemail_full` 30 s later | H2 is reached | Does a provider log `answered` when a machine picks up? If so, should a full mailbox take it back? |
| s3, the late version 1, bounces a minute after its delivery | H3 is reached | Should an old version that may have been read still count against the home? |
| s1 is delivered again at 10:30, and H4 lists that phone as `+1 555-0101`, `+1 312-555-010` or in full-width digits | H4 stays reached, though it's outdated if the number is written plainly. The same goes for `011 52 …` against `+52 …` | Should these match, or get a warning? |
| `record d H2 voicemail --phone ben@example.org`, or a call to that email in sends.csv that's answered | H2 is reached | Should an email be refused as a phone? |
| `calls d --bulletin early-close --bulletin bus`, with a second bulletin | Only `bus` is listed. `record --version 1 --version 2` also takes the last | Should a repeated option be refused? |
| A script records H3 told version 2 with `--note $NOTE --time=2027-01-07T10:05:00-06:00`, and NOTE is empty | The time becomes the note, the contact is dated now, and H3 is reached | Should a note that's one of the options be refused? |
| Two folders share office.csv by a hard link, and one records H1 told version 1 | The link is broken, and the other folder has H1 reached | Should README.md say that only symbolic links work? |
| office.csv is saved as Office.csv | Every contact is dropped | Should that get a warning? |
| Version 3 is entered in bulletins.csv as `Early-close` | `--bulletin early-close` gives version 2 as current, with H1 and H4 reached | Should ids that differ only in case get a warning? |
| A second row for G1 names Carl Diaz, with his own phone | It's shown as Ana Ortiz's phone, and he isn't shown | Should a second name get a warning? |
| The bulletin's text has a tab or direction marks, as Arabic text often does around numbers | Each is printed as U+FFFD in the words that staff read out | Should a tab be a space, and the marks be left out? |
| A `record` is suspended in its turn | The next waits until it's resumed, and says what it's waiting for. Nothing is lost, and the reports still run | Should it give up after a while? |
