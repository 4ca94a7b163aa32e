# Reviews

## 2027-01-08, at 15654cc
Two bugs, both in reading the files. None was found in deciding who is called, or in `--by-school`.

### What was tried
All of it ran on the built program.
- 3,000 random districts against a separate model, with and without `--by-school`, with ties, shared
  phones, placeholders, contacts, repeated rows, shuffled columns and mixed offsets. Every entry's
  home and verdict, every group's heading, and their order agreed.
- Byte-order marks, CR and CR LF, stray quotes, odd ids and notes, text that resembles a heading or
  an entry, times a microsecond apart, files cut short or given twice, and a full output device.
- `record` through links, 80 runs at once from two folders onto one file, and kills during a run.
  No contact was lost or torn.
- 200,000 homes: 5 to 6 s for a report, and 23 s with 300 more bulletins. 10,000 retries to one
  guardian took under 1 s, and 50,000 children in one home 3 s.

Each case below starts from a fresh copy of example/, called `d`.

### Bugs
1. **If office.csv is a link whose file is out of reach, the reports drop every contact in silence.**
   That could happen when it's kept on a shared drive that isn't mounted.

       echo time,bulletin,version,household,result,phone,by,note > kept.csv
       ln -s ../kept.csv d/office.csv
       heard record d H1 told --bulletin early-close --version 1 --by Pat
       heard calls d            # lists H1 as OUTDATED, rightly
       mv kept.csv away.csv
       heard calls d

   - Right: exit 2, as README.md says for a file that couldn't be read. The folder still has an
     office.csv, and H1 last heard the old version (rule 10).
   - Seen: exit 0 with no warning, and H1 is off the list. `history` calls it reached. The next
     `record` starts a new kept.csv without the earlier contacts. If the link's folder is missing too,
     `record` exits with 2, but `calls` still exits with 0.

2. **A repeated header in students.csv becomes a home to call.** Joining two schools' exports with
   `cat` gives such a file.

       sed -i 's/Elm Elementary; Oak Middle/all/' d/bulletins.csv
       printf 'household,name,school\nH7,Sam Lee,Ash High\n' >> d/students.csv
       heard calls d --by-school

   - Right: 7 homes with 4 missed, since there are only H1 to H7. Or else refuse that line, as
     happens to a repeated header in sends.csv.
   - Seen: exit 0 with no warning, `8 homes: 2 reached, 1 outdated, 5 missed`, and an entry
     `household: MISSED` under `== school: 1 home to call ==`. A repeated header in guardians.csv
     gives that home a guardian, `name: phone, email`. No real home is lost.

### For the owner to decide
Each of these can hurt a family, and exits 0 with no warning unless it says otherwise. README.md or
NOTES.md names all but the last.

| Case | What was seen | Question |
|-|-|-|
| H5's school is `Oak Midle`, or `Oak Middle` with two spaces or a no-break space in it | H5 heard nothing, and is in no list or count | Should spacing be ignored, and a near match get a warning? |
| H3 has a second child, at Elm Elementary | Elm's group doesn't show H3 | Which office calls? This is the open question in NOTES.md |
| results.csv is cut at the line break before s3 | H3 had the old version last, and is reached | Can the exports give a row count to check? |
| students.csv is cut at `H5,Tess Novak,Oak`, or bulletins.csv at `School closes at 1` | H5 leaves the list, or staff are given the cut text to read out | Should these files get the logs' warning too? |
| office.csv ends with its result column, and H2's `voicemail_full` is cut to `voicemail` | Exit 3, but the next `record` ends the warning without showing it, and H2 stays reached | Should `record` refuse, or warn? |
| s7's result has `-06:00` for `Z` | It's six hours late, and H3 is reached | Is a week too long before a warning? |
| office.csv has H3 told version 2 in 2028 | H3 stays reached, even once it's told version 1 today | Should the reports warn of a time so far ahead? |
| Only H2 lists `noemail@district.org`, and an email there is delivered | H2 is reached | Should a district be able to name its placeholders? |
| A home is in guardians.csv alone, and was sent nothing | It's in no list | Should that get a warning? |
| A late version 1 to H1 is logged under `Early-close` | Exit 3 with a warning, but H1 stays reached | Is the warning enough? |
| An editor saves office.csv over a newer `record` | That contact is lost | Should there be a command for corrections? |
| students.csv has two stray quotes, `"Amir Haddad` and `Ivy Brooks"` | Three rows are read as one, which is valid CSV, and H5 leaves the list | Should a line break in a name get a warning? |

### What's called proved
Each rule that README.md calls proved has claims behind it. README.md now also says that:
- the proofs end before a list is printed, and choosing the bulletins and homes to show, and handing
  each bulletin its contacts, are only tested;
- a guardian's row adds addresses to a home, which isn't always to put them *on file*;
- an office.csv that's a link is read and changed even outside the folder. It had said that nothing
  outside is.
