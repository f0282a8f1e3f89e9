# Reviews

The three bugs below have since been fixed, and so have the second review's gaps 1 and 2, and its gap 7
in part.

## 2027-01-09, at 1d38f9e

One bug was found. All of this was run through the built program:
- Times from the year 0 to 9999, the largest numbers in study.json, blank lines, names and IDs that
  aren't UTF-8, 70,000 columns, and answers of 9 MB.
- Rows cut in an ID or an answer, files joined end to end, links, a pipe, and status/ copied into data/.
- Four booths at once with a plan, through 42 kills of the watcher. All 60 verdicts were right. Then a
  second watcher, data/ taken away and put back, and status/ deleted.
- A million rows in one file and in 20,000, 20,000 copies of one file, and 30,000 pictures in excluded/.
  No pass took 3 seconds.

### Bug: resuming after a cut in a quoted ID counts one person twice, with no warning

The study is `{"versions":["A","B"],"booths":["b1","b2"],"trials":2,"planned_per_version":2}`. The booth
quotes its IDs, as many CSV writers do. It crashes after writing `"an`, and Ann resumes in the same file,
data/ann.csv:

    session,booth,ticket,version,time,trial,attention
    "ann",b1,t1,A,100,,
    "ann",b1,t1,A,101,1,
    "an"ann",b1,t1,A,200,,
    "ann",b1,t1,A,201,2,

**The right answer** is one session, `ann`, complete, with line 4 reported and left out. b1 is free, and A
has 1 more to seat. The program gives that if the quotes are taken out. SPEC.md says that a session counts
once, however often it's resumed. NOTES.md says that a row added straight after half of another is reported
and left out, and that a cut in the ID is known by the shared ticket. README.md advises resuming in a new
file, but says that a cut row "invents no session if the ID is its first cell".

**The program** (`--once`) lists no problem, counts two people for A, and gives b1 no assignment:

    Plan: 2 per version, open, 2 more to seat (A 0, B 2)
      b1: in use by "an"ann"
      "an"ann" (A, b1): running, counted: 0 of 2 trials [data/ann.csv]
      ann (A, b1): complete, counted: did every trial [data/ann.csv]

Cuts after `"` and after `"ann` do the same. A running watcher still counted both after more than a minute.
If line 4 says `fail`, Ann is complete, and the failed check goes to the invented session. If it's trial 1
and is marked in `ends_session`, the invented session is complete, and is `yes` in status/sessions.csv.

### Gaps for the owner to decide

README.md or NOTES.md names each of these. Each was tried, and could hurt a lab. The study has 5 trials.

1. **A later row reopens a finished session while one of its files can't be read.** Ann ends at trial 3,
   and her file is then replaced by a link. She stays complete. A questionnaire row of hers then arrives in
   another file, and she's `running, 0 of 5 trials`, and holds b1. The ticket says that later rows don't
   reopen a session. The link is reported.
2. **A failed check in a row that's left out doesn't hold its session back.** After five good trials,
   `ann,b1,,A,110,,fail,yes` is reported, and Ann is complete and counted. A booth that puts its mark on a
   closing attention check would lose every such failure.
3. **A mark after a gap doesn't free the booth.** With trials 2 and 3, and `yes` at 3, Ann is running and
   holds b1, and the tally doesn't say why. This is the open question in NOTES.md.
4. **A cut in an unquoted ID can still invent a session.** If the tickets are empty, `anann` is running,
   counted and holds the booth, and nothing is reported. With tickets, it's counted once a file has that
   row twice, as when a file and its copy are joined into one.
5. **A real row can be taken for a torn one,** if two people share a ticket and one's ID ends with the
   other's. A file in excluded/ with the starting rows of `1` and `11` excludes only `1`. In a shared
   questionnaire file with two rows of `ann`, the one row of `joann` says `fail`, and she stays complete.
   Both are reported, but as a row that "runs on from half of another".
6. **A last line with no line break doesn't count,** though many editors save files that way. A file that's
   typed like that to exclude someone is reported, and they stay counted.

## 2027-01-09, at 44f1b3e

A second review, which looked where the first didn't. Two more bugs were found, and the one above is still
open. All of this was run through the built program:
- 14,400 files from a standard CSV writer, each with a row cut at random, in three styles of quoting and
  with one or two columns of answers. Then files that were joined after a crash.
- 180 random labs whose ledgers came from builds of 02969a6, fd58860 and 4882502. Each opened and kept its
  assignments. With the last two builds, the tally was the same before and after.
- 80 seconds of renaming folders and rewriting files under a running watcher, which changed no verdict. A
  ledger that can't be saved, a restart while a mark is gone, `nohup`, odd file names and dates, and dates
  before the year 0 through a restart. A real full disk and a network share weren't tried.
- Many versions. With 120 versions and 2,000 sessions, drawing for 24 booths at once takes 2.4 seconds.
  With 720 and 5,000 it takes 46, and for 200 booths over 5 minutes. That seems beyond a real lab.

### Bug 1: joining files after a crash reads an answer as an end mark, and puts a quitter in the sample

The study is `{"versions":["A","B"],"booths":["b1","b2"],"trials":2,"planned_per_version":1}`, and the files
are an hour old. Ann's booth crashed, so data/ann.csv has no final line break:

    session,booth,ticket,version,time,trial,attention,ends_session
    ann,b1,t1,A,100,,,
    ann,b1,t1,A,10

Bob quit after answering `yes` in trial 1. This is data/bob.csv:

    session,booth,ticket,version,time,trial,attention,answer
    bob,b2,t2,B,200,1,,yes

data/cat.csv has Bob's header, `cat,b2,t3,B,300,1,,no` and `cat,b2,t3,B,301,2,,no`. Bob is abandoned, and
Cat is in the sample. Now staff run `cat ann.csv bob.csv cat.csv > all.csv` in data/.

**The right answer** is that no verdict changes, since no booth marked Bob and he didn't do trial 2. Rules
2, 4 and 10 in NOTES.md each rule out anything else, and README.md says that files that are joined end to
end keep their rows. The program gets it right if Ann's file ends with a line break.

**The program** completes Bob, and gives him Cat's place in status/sessions.csv:

    bob (B, b2): complete, counted: ended early, at trial 1 of 2; one session in 2 files [...]
    cat (B, b2): complete, counted: did every trial; one session in 2 files; spare [...]

If Bob answered `no`, he stays abandoned, so the outcome decides the sample. The only new problem is that
line 3 of all.csv has the wrong number of cells, which is Ann's torn row. A whole last row with no line
break does the same. It also goes the other way: if a booth crashes in its own log, and its next header has
`ends_session` in place of `answer`, the next person's mark is ignored, and they stay running.

### Bug 2: after a cut in quotes, a whole, valid row is lost if its answer has a line break

The study has 2 trials, and data/ann.csv is an hour old. The booth crashed in a quoted cell, and resumed on
a new line. Lines 3 and 4 are one correctly quoted row:

    session,booth,ticket,version,time,trial,attention,stimulus,answer
    ann,b1,t1,A,101,1,,"red, ro
    ann,b1,t1,A,200,1,,"red, round","one
    two"
    ann,b1,t1,A,202,2,,blue,ok

**The right answer** is that only line 2 is left out, and Ann is complete. NOTES.md says that a row whose
quotes are broken costs only its first line. README.md says that a row that's cut off anywhere costs no
later line, and that quoting makes a line break safe. With the answer `"one two"`, she is complete.

**The program** leaves out the valid row too, so she's replaced because of what she typed, against rule 2:

    data/ann.csv: line 2: there's text after a cell's closing quote (and 2 more)
    ann (A, b1): abandoned, not counted: 1 of 2 trials, no trial 1, quiet since ...

If that row is a failed check with no trial, and she does trial 1 afterwards, she's complete and counted,
against rule 4. With `"one two"` she has failed. A booth that quotes all its text needs only one column of
answers for this, and the row that's lost may be the next person's.

### More gaps for the owner to decide

Each follows from a rule in README.md or NOTES.md, was tried, and could hurt a lab.

1. **Mending a shared ID leaves the wrong person failed.** Two people are `ann`, and one fails a check. Staff
   see the warning, and change that one to `ann2`. The warning goes, but the real Ann keeps the other's
   failed check and earlier start. Only a rescore clears them, and it drops the waiting assignments.
2. **A new lab inherits the old one's ledger,** if the old folder is renamed and a new one is made under its
   name before the watcher is stopped. After a restart, participant `1` passes every check, and is failed
   for the pilot's `1`. Nothing is reported.
3. **Rounding the times in a file doubles a failed check that has no trial.** With one check allowed, saving
   `1799500000.123456` as `1799500000.12346`, as a spreadsheet may, turns complete into failed. Putting the
   file back doesn't undo it.
4. **A made-up time in an exclusion changes the sample for good.** Staff exclude Bob by typing a row with
   the time `0`, and later delete it. He then takes the place of Ann, who started first.
5. **Two stray quotes can hide a failed check, with no report.** One unquoted answer is `"hm`, and the next
   row, a failed check with no trial, has the answer `5"`. They're read as one row, and she's complete.
6. **Mending a line that the tally names revives someone who left a week ago.** She's running, counted and
   holds her booth for another quiet spell, and her line says that she resumed. So does copying back a file
   with her last trial, once it's been gone for a minute.
7. **A crash in a file's first header costs the whole file,** even if a whole header follows on the next
   line. It's reported, but nobody in that file counts.
8. **data/ and excluded/ can't be links to another disk,** as to a network share. The watcher exits with 1,
   and its message tells staff to edit package.stet.
