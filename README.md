# Next Participant's Condition

A behavioral lab needs equal numbers of participants in each version of an experiment, but people quit
and programs crash. This Linux program, the *watcher*, follows the files that the lab's booths write,
judges who really completed the experiment, and tells each free booth which version to run next.

- A *session* is one person's run through the experiment. The booth's program gives it an ID, and writes
  a row for each of its trials to a CSV file, called a *trial file*.
- An *assignment* is the version that a booth should run next. It has a unique name, its *ticket*, which
  the booth copies into its rows. Until a row has that ticket, the assignment *reserves* a place.
- A *pass* is one look at all the trial files. The watcher makes one whenever they change, and also as
  time goes by. It gives each session a *verdict*, such as complete, running or abandoned.
- The *tally* is the watcher's report to the staff, and the *ledger* is its own memory. What the ledger
  remembers of a session is that session's *record*.

Each new assignment goes to a version with the fewest complete, running and reserved sessions, and chance
breaks a tie. The watcher ignores what people answered, and a session counts once, however often its
file is copied, renamed or resumed.

## Try it

Run this in the project's folder. The script demo/booth.sh plays one participant in a booth.

    stet build -o tmp/next-condition

    mkdir -p tmp/lab/data tmp/lab/excluded
    echo '{"versions": ["A", "B"], "booths": ["b1", "b2"], "trials": 5}' > tmp/lab/study.json
    tmp/next-condition tmp/lab 2> tmp/log &

    demo/booth.sh tmp/lab b1 ann 5      # Ann does all five trials.
    demo/booth.sh tmp/lab b1 bob 5 3    # Bob fails an attention check at trial 3.
    demo/booth.sh tmp/lab b2 cat 2      # Cat has done two trials so far.
    sleep 1; kill $!
    cut -d, -f1,3,4 tmp/lab/status/sessions.csv

The last command prints this:

    session,verdict,trials
    ann,complete,5
    bob,failed,5
    cat,running,2

The tally, in tmp/lab/status/tally.txt, has each version's total and the reason for every verdict and
assignment. It shows that b1 has its next assignment, and that b2 is still in use by Cat.

## Running a study

### 1. Make the lab's folder

It needs an empty `data/` for the trial files, an empty `excluded/` for those that shouldn't count, and
a file `study.json` with these fields. Restart the watcher whenever you change that file.

| Field | What it says |
|-|-|
| `versions`, `booths` | Their names, in two lists |
| `trials` | How many trials a session has |
| `allowed_failed_checks` | How many attention checks a person may fail. It's 0 if you leave it out |
| `abandoned_after_seconds` | How long a session may go without a new row. It's 600 if you leave it out, and should be longer than any break |
| `planned_per_version` | The *plan*: how many complete sessions each version needs, from 1. If you leave it out, assignments never stop |

### 2. Start the watcher

`next-condition LAB` runs until it gets a signal, and logs each verdict, assignment and change in the
plan's state. With `--once` it makes one pass, prints the tally and exits. The exit code is 2 for a bad
command line or study, and 1 for any other failure. It writes only in the lab's `status/`.

| File in `status/` | What it holds |
|-|-|
| `next/BOOTH.json` | The booth's assignment, as in `{"ticket":"b1-640c4f640231f36d","version":"B"}` |
| `tally.txt` | The tally, which also lists any problems with files or IDs under Problems |
| `sessions.csv` | A row for each of the tally's sessions, in the same order |
| `plan.json` | The plan's state, as in `{"state":"open","to_seat":3}`, if there's a plan |
| `ledger.json` | The ledger |

### 3. Have each booth write its rows

When a participant sits down, the booth's program reads its assignment, and waits if there's none yet.
With a plan, none may come, and plan.json says why. The program then adds a row to a trial file as the
session starts and after each trial, and flushes it. The file may have any name, in any folder under `data/`.

Its header needs these columns, except the last. Put `session` first, and the rest in any order. Any other
column is the lab's own, and is ignored. Quote an answer that may hold a comma, a quote or a line break.

| Column | What it holds |
|-|-|
| `session` | An ID that no other session in the study has |
| `booth` | The booth's name |
| `ticket`, `version` | Those of the assignment |
| `time` | When the row was written, in seconds since 1970 or like `2027-01-09T14:30:00Z` |
| `trial` | The trial's number, from 1. Leave it empty in the starting row, to show life in a break, or for a check that isn't a trial |
| `attention` | `pass` or `fail` if the row is an attention check, and otherwise empty |
| `ends_session` | `yes` in the row of the person's last trial, and otherwise `no` or empty |

A row that fits this table is *valid*, and any other is reported in the tally and left out. A session is
all the valid rows that have its ID, in whatever files they are. If it's resumed, it keeps its ID, ticket
and version. A crash may leave half a row, called a *torn row*, so resume in a new file.

A `yes` in `ends_session` is an *end mark*, for studies in which people do different numbers of trials.
Set `trials` to the most that anyone can do. A session doesn't owe the trials after its lowest end mark.

### 4. Read the verdicts

A session gets the first verdict that fits. Only complete and running sessions count.

| Verdict | When |
|-|-|
| excluded | One of its files is in `excluded/` |
| missing | Its rows have been gone from every file for a minute |
| invalid | Its rows name two versions, or one that isn't in the study |
| failed | It failed more attention checks than the study allows |
| complete | It has every trial from 1 to `trials`, or from 1 to an end mark |
| running | It had a new row within `abandoned_after_seconds` |
| abandoned | It didn't |

### 5. Stop at the plan, and take the sample

With a plan, an assignment is drawn only while some version's total of complete, running and reserved is
below it. The tally says how many people are left to seat, which for each version is the plan less its
complete and running sessions, and never below 0:

    Plan: 20 per version, open, 3 more to seat (A 1, B 2)

The study is `done` when every version has the planned number complete. Otherwise it's `full` if there's
nobody to seat, and `open` if there is.

A session's *start* is the earliest time that its valid rows have shown. A version's *sample* is its
complete sessions that started first, up to the plan, and the ID breaks a tie. sessions.csv lists it:

    session,version,verdict,trials,failed_checks,started,sample
    ann,A,complete,40,0,2027-01-09T14:30:00Z,yes

The last column is `yes` for the sample, `spare` for other complete sessions, and `no` for the rest. A spare
still counts in the totals. With no plan, every complete session is `yes`.

## What's proved

The proofs begin with the rows that were read, and end with the ledger, the plan's state and the sample.
Reading the disk, turning a line into a row, and writing `status/` are only tested. A row that's reported
and left out isn't covered, and it isn't proved that each ID is a real person's. Where a rule needs every
file to be readable, that means the whole lab's, and a link in `data/` or a note in `excluded/`
counts as unreadable.

**Balance** (src/balance.stet, src/ledger.stet)
- Each new assignment goes to a version with the fewest complete, running and reserved sessions, counting
  the assignments just before it. One random number chooses among all those that tie. A draw never puts a
  version more than one ahead of another, unless it was already, and then it doesn't widen the gap.
- An assignment stays reserved until a row names its ticket, or its booth or version leaves the study,
  and no longer. That a new ticket hasn't been used rests on its 64 random bits.
- A booth is busy exactly when a session's record puts it there, unfinished, recently heard from, and
  neither excluded nor missing. Every other booth has an assignment, unless there's a plan and no version
  is below it. None is drawn for a busy booth, or for one that has an assignment already.

**Answers don't matter** (src/outcomes.stet)
- If two sets of files differ only in the lab's own columns, then with the same luck a pass gives the same
  ledger. This is proved for files that have one header, with a simpler reader that's tested against the
  real one. It doesn't cover an answer that breaks its row, as an unquoted comma does.

**A session counts once** (src/copies.stet, src/digest.stet, src/evidence.stet, src/shared_ids.stet)
- Copying and renaming files changes no verdict, count, failed check, start, place in the sample or warning
  of a shared ID. It changes none in later passes either, nor which booths are free and which tickets are
  used. This covers whole copies that are no older than their originals and stay on their side of
  `excluded/`, while no original is deleted and every file can be read. Other copies are only tested.
- A row adds its version, ticket, trial, end mark and failed check to its own session, and to no other.
  Putting a session's files together loses nothing and adds nothing, and one excluded file excludes it.
  The ledger has one record for each ID that was ever found.
- A session with two or more rows in a file is never taken for a torn row there.
- An ID is taken to be shared by two people exactly when its files show two different tickets that aren't
  empty, and it isn't excluded.

**Verdicts** (src/sessions.stet, src/ledger.stet, src/rows.stet)
- A record is judged complete, running or abandoned exactly as in the table.
- Nobody is complete whose files show an exclusion, or whose files and record have too many failed checks.
  Nor is anybody, unless their files show every trial that's owed, or their record already did.
- When a session's files bring a later time or more trials, every file can be read, and nothing is against
  it, it's complete if they have every trial that's owed, and otherwise running if those rows are recent.
  Either way, it counts for the version that they name. Dating a row is only tested.
- A valid row has failed a check exactly when its `attention` cell says `fail`. It's an end mark exactly
  when its `ends_session` cell says `yes`, and then it has a trial.
- The lowest end mark counts from the pass that finds it. A minute after it's seen to be gone, it no longer
  does, provided that the session's own files can all be read and still have rows of it.
- A record forgets no failed check or ticket, except in a *mend*: it has shown two tickets, one has left its
  files and is under another ID, and its files can all be read. It then has just the failed checks, tickets
  and start that its files show, once it has waited at most a minute for lost rows.
- An exclusion isn't lifted while one of the session's files can't be read. A pass that lifts one puts its
  time in the ledger, and nothing else changes that time.
- Unless a session's files show a later time or more trials than its record, it stays in the same booth,
  and isn't taken to have been heard from again. It moves only to the booth of a row whose time or trial
  is beyond its record, and a later time alone always moves it, whatever the files' dates. Finding its newest
  row is only tested, and so are how long a record outlasts lost rows, and that it knows them if they return.

**The plan and the sample** (src/plan.stet, src/sample.stet)
- No new assignment takes its version's total above the plan. Each version's number to seat, and the
  study's state, are exactly as described above. Adding up those numbers is only tested, and so is which
  booths get the last places.
- A version's sample has as many of its complete sessions as the plan allows, and nobody else. Each of them
  is ahead of every spare, by start and then by ID, and those with no start are last. So ending early gives
  no complete session a better or worse place.
- Apart from a mend, a session's start is the earliest of the one in the ledger and those that its files
  show. A row can only make its own session's start earlier, and leaves it no later than that row's time.

## What's only tested

- A model lab (src/watcher.tests) runs the real watcher on a fake disk. At random, people skip trials, end
  early, share IDs, tear rows and resume in a booth whose clock is slow. Files are copied, moved, locked,
  edited and deleted, and the watcher is restarted with other plans. After each pass, the verdicts, totals,
  warnings, assignments, plan and sample have to match the model's.
- Drawn files test the reader (src/trial_file.tests, src/digest.tests). Within the Limits below, a torn row
  costs no later line, and invents no session if the ID is its first cell. Joined files keep their rows,
  wherever the first was cut.
- Scenarios (src/scenarios/) run the whole program on a simulated machine. They test that:
  - Assignments outlast kills, power cuts and a full disk. Meanwhile plan.json and sessions.csv stay whole,
    and are never behind the tally.
  - Booths that work at the same time stay balanced, and stop at the plan.
  - Only one watcher goes on, even if `status/` is cleared. If the lab's folder is replaced at any point in
    a pass, nothing is written in the new one, and the old ledger learns nothing from it.
  - Ledgers from earlier versions of the program still open, and keep their assignments and records.
- Smaller tests cover the tally's wording, finding the files, and that tied versions have equal chances.
- The scripts in test/ run the built program beside real booths and signals. They also give it a million
  rows, which take about a second to read, and a million broken rows, which take a few.

As the watcher runs, Stet refuses any write outside `status/`, so the trial files can't be changed.

## The staff's chores

**To exclude a session,** move any of its files to `excluded/`. That excludes every session in the file. To
exclude just one, put a file there that has the header and any of that session's rows.

Taking the file out again, even by deleting or zipping it, lifts the exclusion if the session has rows in
`data/`. Unless it's excluded again, its line in the tally then says `was excluded until` and the time.

**To mend a shared ID,** give one of the two people a new ID in all of their rows, copies included, and
leave the tickets as they are. Until you do, they're judged and counted as one session. If their tickets
differ, the tally warns you:

    session ann has 2 tickets (t1, t2), so two people may share this ID

Within a minute of the mend, the session takes its failed checks and its start afresh from its files. That
happens once, and not while one of them can't be read. Waiting assignments stay. Just deleting the other
person's file clears nothing. If a ticket was empty, or the two were the same, the watcher can't see the
mend, so you also have to rescore, as follows.

**To rescore,** stop the watcher, delete `status/ledger.json` and start it again. Every session is then
judged by its files alone. That also drops the waiting assignments, the list of past ones, the times of
lifted exclusions, and any failed check or start whose row is gone.

**To start a new study,** stop the watcher, make a new folder as in step 1, and start a watcher there. To
reuse the name, rename the old folder first. Don't copy `status/`, and don't just empty the old `data/`,
since the ledger remembers the old sessions by their IDs.

## Limits

Those that an ordinary lab meets come first.

### Seating people
- **A waiting assignment is never drawn again,** since its booth may have read it. So a booth that nobody
  uses keeps one place reserved, until it's taken out of the study. The assignment stays even if the plan is
  lowered or someone else fills its place, so look at the plan's state before you seat anyone.
- **The last places may be waiting in particular booths,** while the others have none. The tally says which,
  so seat the last people there.
- **People who resume still count, so a version can exceed the plan.** If they started earlier than someone
  in the sample, they take that place once they're complete, even after the study is `done`.

### The booths' programs
- **Booths score the attention checks, and decide who has ended.** The watcher never sees an answer, and
  can't tell why someone has an end mark. So don't give one to someone who quits.
- **An end mark doesn't excuse an earlier trial or a failed check.** A session with a gap before its mark is
  running and holds its booth, and is then abandoned, unless the missing row turns up.
- **A row that can't be read is reported and left out,** even if an answer is what broke it. It gives no trial
  and no failed check, and doesn't hold its session back. So correct the lines that the tally names.
- **The booths' clocks must be in step,** with each other and with the one that dates the files. Someone who
  resumes in a booth whose clock is behind can stay abandoned, and that booth free, until they pass their
  furthest trial. A slow clock also puts its people ahead in the sample. If files are dated too far in the
  past, nobody is running.

### Editing and moving files
- **A last line with no line break doesn't count,** even in an exclusion that you type.
- **A made-up time in a typed exclusion stays as that session's start** if it's the earliest, until you rescore.
- **Correcting an old line can make its session running again,** since the row looks new.
- **Rounding times, as a spreadsheet may, doubles a failed check that has no trial,** since such a check is
  known by its time.
- **A session whose files are all deleted stops counting,** after a minute.
- **Moving a file by copy and delete gives it a new date.** That doesn't change anyone's booth if a pass has
  seen its rows. If none has, as while the watcher is stopped, it can put the person back in that file's booth
  until their next row.
- **A lab that's copied with its `status/` is the same study,** as a backup has to be.
- **`data/` and `excluded/` can't be links to another disk.**
- **A later row can reopen a session that ended early,** while one of its files can't be read.

### Torn rows, stray quotes and joined files
- **A crash can cost more than the row that it tears.** A row that's written straight after the cut, on the
  same line, is reported and left out with it.
- **Two stray quotes can hide the rows between them, unreported,** since those are then read as one answer.
  The same goes for a row that's cut inside quotes, if a later quote happens to close it into a valid row.
- **A header inside a valid row's answer is an answer,** since a participant could have typed it. So if stray
  quotes hide a header, the rows after that are read by the header before it.
- **A torn row can spoil the next, unless `session` is first.** If a crash cuts a row within its first cell, the
  next row in that file runs on from it and may look valid. With `trial` first, a cut after `2` turns the next
  starting row into trial 2, so a session can be complete that never recorded it. With `ends_session` first, a
  cut after `yes` can mark the next row. With `session` first, the cut spoils only the ID.
- **A cut in an ID can invent a session,** such as `anann` or `"an"ann"`. That row is reported and left out if
  it's the file's only one with that ID, and the file has the same ticket in rows of `ann`. With empty tickets,
  or the same spoiled ID twice, the invented session counts like any other, until you delete its row.
- **A real row can be taken for a torn one,** if two people share a ticket and one's ID ends with the other's.
- **Rows whose header can't be made out are reported and left out,** up to the next header. Files may be joined
  with `cat`, even if a header then lands on the same line as a torn row. It's made out if its first column is
  a required one, or is the same as in an earlier header with as many columns. It may not be if it starts with
  `ends_session` or a column of the lab's own, or if a name has a line break. Nor is one that's misspelled or
  cut short. Put a whole header on a line of its own to get the rows back.
- **Some joins can't be seen.** A line that names fewer than four of the required columns is only a bad row,
  so don't join other tables to a trial file. And where a header could begin at more than one cell, the first
  row that fits settles it, so a stray comma in that row can misplace the header. Start each session with a
  row that has no answers.
