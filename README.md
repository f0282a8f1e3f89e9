# Next Participant's Condition

A watcher for a behavioral lab, on Linux. It follows every booth's trial files, judges who really
completed the experiment, and writes each free booth's next assignment. That goes to a version with
the fewest completed, running and reserved sessions, and chance breaks a tie. If the study has a
planned sample size, it stops there, and lists who is in the sample.

## Try it

    stet build -o tmp/next-condition

    mkdir -p tmp/lab/data tmp/lab/excluded
    echo '{"versions": ["A", "B"], "booths": ["b1", "b2"], "trials": 5}' > tmp/lab/study.json
    tmp/next-condition tmp/lab &

    demo/booth.sh tmp/lab b1 ann 5      # Ann finishes.
    demo/booth.sh tmp/lab b1 bob 5 3    # Bob fails the attention check at trial 3.
    demo/booth.sh tmp/lab b2 cat 2      # Cat's program crashes after trial 2,
    demo/booth.sh tmp/lab b2 cat 5      # and she resumes.
    mv tmp/lab/data/b1-ann.csv tmp/lab/excluded/
    sleep 1; cat tmp/lab/status/tally.txt
    kill $!

`next-condition LAB` runs until it gets a signal, and logs each verdict, assignment and change in the
plan's state. With `--once` it updates everything once, prints the tally and exits. The exit code is 2
for a bad command line or study, and 1 for any other failure.

## The lab's folder

| Path | What it is |
|-|-|
| `study.json` | The design. Restart the watcher after you change it |
| `data/` | Trial files, under any names and in any subfolders |
| `excluded/` | Move any of a session's files here to exclude it, and back to undo that |
| `status/next/BOOTH.json` | The booth's next assignment, as in `{"ticket":"b1-640c4f640231f36d","version":"B"}` |
| `status/tally.txt` | The totals, the reason for every verdict and assignment, and any problems with files or IDs |
| `status/plan.json` | The plan's state, as in `{"state":"open","to_seat":3}`. It's there only if there's a plan |
| `status/sessions.csv` | A row for each session, which says whether it's in the sample |
| `status/ledger.json` | The watcher's memory |

study.json needs `versions`, `booths` and `trials`. It may also have `allowed_failed_checks` (0 by
default) and `abandoned_after_seconds` (600). Make that longer than any break in the experiment.
`planned_per_version`, a whole number from 1, is the sample size. Without it, assignments never stop.

**To start a new study,** stop the watcher, make a new folder with study.json and an empty `data/` and
`excluded/`, and start a watcher there. To reuse the name, rename the old folder first. Don't copy
`status/`, and don't just empty the old `data/`, since the ledger remembers the old sessions by their IDs.

A watcher serves only the folder that it started in. While nothing is at that path, it keeps trying and
creates nothing. If another folder is there, it writes nothing in it, says why and exits with 1.

## What a booth's program does

It reads its assignment when a participant sits down, and waits if there's none yet. With a plan, none
may come, and status/plan.json says why. Then it adds a row to a CSV file as the session starts and
after each trial, and flushes it. The header needs these columns, except the last. Put `session` first
(see Limits), and the rest in any order. All others are the lab's own, and are ignored.

| Column | What it holds |
|-|-|
| `session` | An ID that no other session in the study has |
| `booth` | The booth's name |
| `ticket`, `version` | Those of the assignment |
| `time` | When the row was written, in seconds since 1970 or like `2027-01-09T14:30:00Z` |
| `trial` | The trial's number, from 1. Leave it empty in the starting row, to show life in a break, or for a check that isn't a trial |
| `attention` | `pass` or `fail` if the row is an attention check, and otherwise empty |
| `ends_session` | Optional. `yes` in the row of the person's last trial, and otherwise `no` or empty |

A session is all the rows that have the same `session` cell, in whatever files they are.
A resumed session keeps its ID, ticket and version. If a crash may have left half a row, resume in a
new file, or the next row is lost too. demo/booth.sh is a small example.

If people do different numbers of trials, set `trials` to the most that anyone can do, and have the booth
mark each person's last one in `ends_session`. Case and surrounding spaces don't matter. Any other value,
or `yes` in a row with no trial, makes the row unreadable. The trials after the lowest mark aren't owed,
and later rows don't reopen the session. With every trial up to the mark, it's complete in that pass, its
booth is free, and it counts toward the plan like any other. Its reason in the tally is `ended early, at
trial 3 of 5`, or `did every trial` if it has all of the study's. A mark that's gone from the files stops
counting within a minute, as a lost trial does.

A check in the instructions or a questionnaire has no trial number, and is known by its time. Each one
that's failed is added to those in the trials, and a session's rows with the same time are one check.

Two people who are given one ID are judged and counted as one session. If its files show two or more
tickets, and it isn't excluded, the tally's Problems has a line like this until they no longer do:

    session ann has 2 tickets (t1, t2), so two people may share this ID

An empty ticket isn't one.

**To mend a shared ID,** give one of the two a new ID in all of their rows, copies included, and leave
the tickets as they are. Once that ticket has left the session's files and is under the new ID, the session
takes its failed checks and its start afresh from its files. That happens once, within a minute, but not
while one of its files can't be read. Waiting assignments stay. Just deleting the other's file clears nothing.

A mend with no such ticket needs a rescore: the tickets were empty or the same, or no pass of this version
of the program saw the shared ID. **To rescore,** stop the watcher and delete `status/ledger.json`. That also
drops the waiting assignments, the list of past ones, the times of lifted exclusions, and any failed check
or start whose row is gone.

A file may hold many sessions, and moving it to `excluded/` excludes them all. To exclude just one, put
a file there that has the header and any of that session's rows.

Taking the file out of `excluded/` in any way, even by deleting or zipping it, lifts the exclusion if
the session has rows in `data/`. From then on, unless it's excluded again, its line in the tally says
`was excluded until` and the time of the pass that last lifted it.

## Verdicts

The first that fits applies. Only complete and running sessions count.

| Verdict | When |
|-|-|
| excluded | One of its files is in `excluded/` |
| missing | Its rows have been gone from every file for a minute |
| invalid | Its rows name two versions, or one that isn't in the study |
| failed | It failed more attention checks than the study allows |
| complete | It has every trial from 1 to `trials`, or from 1 to one that's marked in `ends_session` |
| running | It had a new row within `abandoned_after_seconds` |
| abandoned | It didn't |

## The plan and the sample

With a plan, an assignment is drawn only while some version's total of complete, running and reserved
is below it. If free booths outnumber the places, those listed first in the study get them, and the
others read `free, no place left`. A place that opens is offered in the same pass, if a booth can take
it. Under its table, the tally has a line like this:

    Plan: 20 per version, open, 3 more to seat (A 1, B 2)

A version's number to seat is the plan less its complete and running sessions, and never below 0. The
study is `done` when every version has the planned number complete. Otherwise it's `full` if there's
nobody to seat, and else `open`. So a booth that has no assignment in an `open` study is in use, or the
remaining places are waiting in other booths.

status/sessions.csv lists the tally's sessions, in the same order:

    session,version,verdict,trials,failed_checks,started,sample
    ann,A,complete,40,0,2027-01-09T14:30:00Z,yes

`trials` is the number done. `started` is the earliest time that the session's valid rows have ever shown,
or have since its ID was mended. Each pass ranks every version's complete sessions by that, to the
microsecond, and then by ID, so ending early makes no difference. `sample` is `yes` for the first of them,
up to the plan, `spare` for the rest, and `no` for a session that isn't complete. With no plan, every
complete session is `yes`. A spare still counts in the totals, and the tally notes it as `spare`.

## Limits

- **A waiting assignment is never drawn again,** since its booth may have read it. So a booth that
  nobody uses keeps one place reserved, until it's taken out of the study. It stays even if the plan
  is lowered or someone else fills its place, so look at the plan's state before you seat anyone.
- **The last places may be waiting in particular booths,** while the others have none. The tally says
  which, so seat the last people there.
- **People who resume still count, so a version can exceed the plan.** If they started earlier than
  someone in the sample, they take that place once they're complete, even after the study is `done`.
- **A session whose files are all deleted stops counting,** after a minute.
- **Booths score the attention checks.** The watcher sees `pass` or `fail`, and never an answer.
- **Booths decide who has ended,** and the watcher can't tell why. So don't mark someone who quits.
- **A mark doesn't excuse an earlier trial or a failed check.** A session with a gap before its mark is
  running and holds its booth, and is then abandoned, unless the missing row turns up.
- **A row that can't be read is reported and left out,** even if an answer is what broke it. It gives
  no trial and no failed check, and doesn't hold its session back. So quote any answer that may hold a
  comma, a quote or a line break, and mend the lines that the tally names.
- **A crash can cost more than the row that it cuts,** in two ways. A row that's written straight after
  the cut, on the same line, is reported and left out with it. And if the cut is inside quotes, a later
  quote may happen to close it into a valid row. The lines between are then its answer, and nothing is
  reported. If a header was among them, the rows after that are read by the header before it.
- **Rows whose header can't be made out are reported and left out,** up to the next header. Files may be
  joined with `cat`, even after a crash, when a header lands on the same line as half a row. It's made out
  if its first column is a required one, such as `session`, or is the same as in an earlier header with as
  many columns. It may not be if it starts with `ends_session` or a column of the lab's own, or if a
  name has a line break. Nor is one that's misspelled or cut short. Put a whole header on a line of its
  own to get the rows back.
- **Some joins can't be seen.** A line that names fewer than four of the required columns is only a bad
  row, so don't join other tables to a trial file. And where a header could begin at more than one cell,
  the first row that fits settles it, so a stray comma in that row can misplace the header. Start each
  session with a row that has no answers.
- **The booths' clocks must be in step,** with each other and with the one that dates the files.
  Someone who resumes in a booth whose clock is behind can stay abandoned, and that booth free, until
  they pass their furthest trial. If files are dated too far in the past, nobody is running. The sample goes
  by the booths' clocks too, so a slow one puts its people ahead.
- **Moving a file by copy and delete gives it a new date.** That doesn't change anyone's booth if a pass has
  seen its rows. If none has, as while the watcher is stopped, it looks like a resumption in a slow booth,
  and can put the person back there until their next row.
- **Put `session` first.** If a crash cuts a row within its first cell, and the booth goes on in the
  same file, the next row runs on from it and may look valid. With `trial` first, a row that's cut
  after `2` turns the next starting row into trial 2, so a session can be complete that never recorded
  it. With `ends_session` first, a cut after `yes` can mark the next row. The file can't settle that.
  With `session` first, the cut spoils only the ID, so the row adds nothing to that session.
- **A cut in an ID can invent a session,** such as `anann` or `"an"ann"`, whether or not IDs are quoted.
  That row is reported and left out if it's the file's only one with that ID, and the file has the same
  ticket in rows of `ann`. With empty tickets, or the same spoiled ID twice, the file can't settle it.
  The invented session then counts like any other, until you delete its row.

## What's proved

The proofs begin with the rows that were read, and end with the ledger, and the progress and sample that
are worked out from it. A session's *record* is what the ledger remembers of it. These gaps apply to all
the rules below:
- Reading the disk, and writing the files in `status/`, is only tested. So is turning a line into a row:
  splitting it, picking out each cell, reading its time and trial, and deciding whether it's valid.
- A row that's reported and left out shows nothing, so its ticket, time, mark, failed check and exclusion
  aren't covered.
- A session is an ID, and it isn't proved that each ID is a real person's. A row that's cut by a crash
  can invent one, which then counts (see Limits).
- Where a rule needs every file to be readable, that means the whole lab's. A link in `data/`, or a
  note or recording in `excluded/`, counts as unreadable, and then that rule isn't proved for anyone.

**Balance**
- Each new assignment goes to a version with the fewest complete, running and reserved sessions in
  the ledger, counting the assignments just before it. One random number chooses among all those that
  tie. A draw never puts a version more than one ahead of another, unless it was already that far
  ahead, and then it doesn't widen the gap.
- An assignment stays reserved until a row names its ticket, or its booth or version leaves the study,
  and no longer. That a new ticket isn't one that's been used rests on its 64 random bits.
- A booth is busy exactly when a session's record puts it there, unfinished, recently heard from, and
  neither excluded nor missing. Every other booth has an assignment, unless there's a plan and no
  version is below it. None is drawn for a busy booth, or for one that has an assignment already.

**The plan and the sample** (src/plan.stet, src/sample.stet)
- No new assignment takes its version's total above the plan. Which booths get the last places is only
  tested.
- Each version's number to seat, and the study's state, are exactly as described above. Adding up those
  numbers is only tested.
- A version's sample has as many of its complete sessions as the plan allows, and nobody else. Each of
  them is ahead of every spare, by start and then by ID, and those with no start are last. So among
  complete sessions, ending early gives nobody a better or worse place.
- Apart from a mend, a session's start is the earliest of the one in the ledger and those that its files
  show. A row can only make its own session's start earlier, and leaves it no later than that row's time.

**Outcomes** (src/outcomes.stet)
- If two sets of files differ only in the cells of the lab's own columns, then with the same luck a
  pass gives the same ledger, and so the same verdicts, assignments and sample. This is proved for files
  that have one header, with a simpler reader that's tested against the real one. It doesn't cover an
  answer that breaks its row, as an unquoted comma does (see Limits).

**Counting once** (src/copies.stet)
- Copying and renaming files leaves every verdict, each version's count of sessions, each session's
  failed checks and start, the sample and the IDs that are warned of as they were. Later passes also give
  the same of those, and the same free booths and used tickets, as they would have without that. This
  covers whole copies that are no older than their originals and stay on their side of `excluded/`, while
  no original is deleted and every file can be read. Other copies are only tested.
- A row adds its version, ticket, trial, mark and failed check to its own session, and to no other. The
  check is known by its trial, or by the row's time if it has none.
- A session with two or more rows in a file is never taken for a torn row and left out. One with a single
  row there can be.
- Putting a session's files together loses nothing and adds nothing, and one excluded file excludes it.
  The ledger has one entry for each session ID that was ever found.
- An ID is taken to be shared exactly when its files show two different tickets that aren't empty, and
  it isn't excluded. The line in the tally is only tested.

**Verdicts**
- A session's record is judged complete, running or abandoned exactly as in the table.
- When a session's files bring a later time or more trials, every file can be read, and nothing is
  against it, it's complete if they have every trial that's owed, and otherwise running if those rows
  are recent. It counts for the version that they name. Dating a row is only tested.
- Nobody is complete whose files show an exclusion, or whose files and record have too many failed checks,
  numbered or not. A valid row has failed a check exactly when its `attention` cell says `fail`.
- A record forgets no failed check or ticket, except in a mend: it has shown two tickets, one has left its
  files and is under another ID, and its files can all be read. It then has just the failed checks, tickets
  and start that its files show, once it has waited at most a minute for lost rows.
- Nobody is complete unless their files show every trial that's owed, or their record already did.
- A valid row is marked exactly when its `ends_session` cell says `yes`, and then it has a trial. A
  session's lowest mark counts from the pass that finds it.
- Once a mark is seen to be gone, no pass a minute or more later counts it, provided that the session's
  own files can all be read and still have rows of it.
- An exclusion isn't lifted while one of the session's files can't be read. A pass that lifts one puts
  its time in the ledger, and nothing else changes that time.
- Unless a session's files show a later time or more trials than its record, it stays in the same
  booth, and its quiet spell doesn't start again. It moves only to the booth of a row whose time or trial
  is beyond its record, and a later time alone always moves it, whatever the files' dates. Finding its
  newest row is only tested, and so is how long a record outlasts rows that are gone, and that it still
  knows them when they come back.

## What's only tested, or checked at run time

- A model lab runs the real watcher on a fake disk. At random, people sit down, share an ID, take
  checks between trials, skip trials, end early, tear rows, start over and resume in the other booth, whose
  clock is slow. Files are copied, renamed, touched, excluded, locked, spoiled, written over, taken away
  and deleted, marks and IDs are edited, and the watcher is stopped and restarted, with another plan or
  none. After each pass the verdicts, the reasons for being complete, the numbers of failed checks, the
  warnings about IDs, the times of lifted exclusions, the totals, the booths' files, plan.json and
  sessions.csv have to match the model's, and the scanner has to agree with one that remembers nothing.
- Splitting a file into cells, whatever its answers hold, and what those cells mean.
- Within the Limits above, a row that's cut off anywhere costs no later line, whatever the answers hold,
  and invents no session if the ID is its first cell, quoted or not. Files that are joined end to end keep
  their rows and what those say, wherever the first was cut.
- Only one watcher goes on, even if `status/` is cleared. If the lab's folder is renamed or replaced at
  any point in a pass, nothing is written in the new one, and the old ledger learns nothing from it.
- A ledger from before checks could lack a trial keeps its assignments and its failed checks. One from
  before plans keeps its assignments, and its sessions get their starts from their files. One from before
  `ends_session` keeps its assignments, and its sessions get their marks from their files. One from before
  mends keeps its assignments, failed checks and starts.
- Tied versions have equal chances.
- Assignments outlast kills, power cuts and a full disk, in simulation. There plan.json and sessions.csv
  stay whole, and are never behind the tally.
- Booths that work at the same time stop at the plan, and every ID is listed as its file has it.
- The tally's wording, finding the files, and reacting to real booths and signals.
- A study of 2,000 sessions and a million rows, which takes about a second to read, and a million broken
  rows, which take a few.
- The runtime refuses any write outside `status/`, so the trial files can't be changed.
