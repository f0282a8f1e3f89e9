# Reviews

## 2027-01-09, at 1d38f9e

One bug was found. All of this was run through the built program:
- Times from the year 0 to 9999, the largest numbers in study.json, blank lines, names and IDs that
  aren't UTF-8, 70,000 columns, and answers of 9 MB.
- Rows cut in an ID or an answer, files joined end to end, links, a pipe, and status/ copied into data/.
- Four booths at once with a plan, through 42 kills of the watcher. All 60 verdicts were right. Then a
  second watcher, data/ taken away and put back, and status/ deleted.
- A million rows in one file and in 20,000, 20,000 copies of one file, and 30,000 pictures in excluded/.
  No pass took 3 seconds.

### Bug: resuming after a cut in a quoted ID counts one person twice, with no warning

The study is `{"versions":["A","B"],"booths":["b1","b2"],"trials":2,"planned_per_version":2}`. The booth
quotes its IDs, as many CSV writers do. It crashes after writing `"an`, and Ann resumes in the same file,
data/ann.csv:

    session,booth,ticket,version,time,trial,attention
    "ann",b1,t1,A,100,,
    "ann",b1,t1,A,101,1,
    "an"ann",b1,t1,A,200,,
    "ann",b1,t1,A,201,2,

**The right answer** is one session, `ann`, complete, with line 4 reported and left out. b1 is free, and A
has 1 more to seat. The program gives that if the quotes are taken out. SPEC.md says that a session counts
once, however often it's resumed. NOTES.md says that a row added straight after half of another is reported
and left out, and that a cut in the ID is known by the shared ticket. README.md advises resuming in a new
file, but says that a cut row "invents no session if the ID is its first cell".

**The program** (`--once`) lists no problem, counts two people for A, and gives b1 no assignment:

    Plan: 2 per version, open, 2 more to seat (A 0, B 2)
      b1: in use by "an"ann"
      "an"ann" (A, b1): running, counted: 0 of 2 trials [data/ann.csv]
      ann (A, b1): complete, counted: did every trial [data/ann.csv]

Cuts after `"` and after `"ann` do the same. A running watcher still counted both after more than a minute.
If line 4 says `fail`, Ann is complete, and the failed check goes to the invented session. If it's trial 1
and is marked in `ends_session`, the invented session is complete, and is `yes` in status/sessions.csv.

### Gaps for the owner to decide

README.md or NOTES.md names each of these. Each was tried, and could hurt a lab. The study has 5 trials.

1. **A later row reopens a finished session while one of its files can't be read.** Ann ends at trial 3,
   and her file is then replaced by a link. She stays complete. A questionnaire row of hers then arrives in
   another file, and she's `running, 0 of 5 trials`, and holds b1. The ticket says that later rows don't
   reopen a session. The link is reported.
2. **A failed check in a row that's left out doesn't hold its session back.** After five good trials,
   `ann,b1,,A,110,,fail,yes` is reported, and Ann is complete and counted. A booth that puts its mark on a
   closing attention check would lose every such failure.
3. **A mark after a gap doesn't free the booth.** With trials 2 and 3, and `yes` at 3, Ann is running and
   holds b1, and the tally doesn't say why. This is the open question in NOTES.md.
4. **A cut in an unquoted ID can still invent a session.** If the tickets are empty, `anann` is running,
   counted and holds the booth, and nothing is reported. With tickets, it's counted once a file has that
   row twice, as when a file and its copy are joined into one.
5. **A real row can be taken for a torn one,** if two people share a ticket and one's ID ends with the
   other's. A file in excluded/ with the starting rows of `1` and `11` excludes only `1`. In a shared
   questionnaire file with two rows of `ann`, the one row of `joann` says `fail`, and she stays complete.
   Both are reported, but as a row that "runs on from half of another".
6. **A last line with no line break doesn't count,** though many editors save files that way. A file that's
   typed like that to exclude someone is reported, and they stay counted.
