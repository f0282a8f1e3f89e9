# Notes

README.md explains the terms, and has the Limits that are named here.

## Rules that must always hold
1. Each new assignment goes to a version with the fewest completed, running and reserved sessions,
   and chance alone breaks a tie.
2. What a participant answered, or how they scored, never influences an assignment or who is in the
   sample, and joining files never turns it into an end mark or an attention check. The exceptions are
   in the Limits: an answer that breaks its row, and a join that the file can't show.
3. A session counts once, however often its file is copied, renamed or resumed. Copying or renaming a
   file within data/ never adds a failed check or a warning about tickets, or changes who is in the sample.
4. Nobody counts as complete who skipped a trial or is excluded, or whose valid rows show more failed
   checks than the study allows, numbered or not. The trials after a session's lowest end mark aren't
   owed, so they aren't skipped.
5. A booth has at most one assignment, which stays the same until it's used, even through a crash.
   Only taking its booth or its version out of the study withdraws it.
6. No new assignment takes a version's total above the plan, and no free booth goes without one while
   a version is below it, or if there's no plan.
7. Each version's sample is its earliest-started complete sessions, as many as the plan allows. Ending
   early gives nobody a better or worse place in it.
8. A row that's cut by a crash costs no later whole row, except as the Limits say.
9. The watcher never changes a trial file.
10. No study's verdicts come from another study's ledger. A watcher serves only the folder that it
    started in.

## Other rules

### Booths and assignments
- A booth is in use while an unfinished session's newest row names it and isn't too old, even if that
  session has failed or is invalid. Excluding the session frees the booth at once. A session is
  finished once it has every trial that it owes.
- If free booths outnumber the plan's places, those listed first in the study get them, and the others read
  `free, no place left`. A place that opens is offered in the same pass, if a booth can take it.
- If a session resumes in a booth that already has its next assignment, that assignment stays.
- A session counts for the version in its rows, even if its ticket is empty, unknown or for another
  version. While the watcher is stopped, nothing replaces a used ticket, and everyone who shares it
  counts.

### Where and when a session was last heard from
- A quiet spell is timed from the date of the file that brought the newest row, and not by the booth's
  clock. So an unfinished file that the watcher has never seen is running if its date is recent. If
  other sessions' rows from the same booth follow in that file, the time that they took is added.
- The newest row is the one with the latest time, or the one with the highest trial if its file is
  newer. So in a booth whose clock is behind, a resumed session is noticed at its first further trial.
- Only a new row changes a session's booth. If just one of those two rows is new, it decides the booth and
  the quiet spell, unless it's the highest trial and its file is dated before the session was last heard
  from. If neither is, as when a gap is filled or a file comes back, the booth stays.

### Checks and end marks
- A failed check stays on a session's record, even if the trial is repeated or the file is edited, unless
  a shared ID is mended.
- Failed checks that have no trial are added to those in the trials, and a session's rows with the same
  time are one check. Their times are compared to the microsecond, and shown to the second. Finer digits
  are rounded in seconds since 1970, and dropped in the other form.
- A session with every trial up to its end mark is complete in that pass, and later rows don't reopen it,
  except as the Limits say. Its reason in the tally is like `ended early, at trial 3 of 5`, or is `did every
  trial` if it has all of the study's.
- An end mark past the study's last trial changes nothing. One that's added to an old row counts at
  once, even while the old record stands, but it isn't a sign of life or a resumption.

### Lost rows, exclusions and mends
- When a session's files lose rows or its end mark, and gain no rows, its old record stands for a minute.
  It stands for as long as one of its files can't be read. Meanwhile a failed check or an exclusion still
  counts at once. New rows replace the record, mark and all, but don't lift an exclusion while a file
  can't be read.
- If a file that leaves excluded/ takes away a trial, the end mark or the session's newest row, the
  exclusion is lifted a minute later, when those are given up. One that comes and goes between two passes
  leaves no trace. The tally's `was excluded until` gives the time of the pass that last lifted one.
- A file in excluded/ that has no valid rows is reported as one that can't be read.
- A file that's renamed while it can't be read is taken to be gone. An excluded session whose files are
  all gone stays excluded.
- A mend is known by a ticket that's now under any other ID, even one that's excluded or always had it. It
  counts when the session's record is next taken from its files, so it waits if rows were lost. The session
  then forgets all tickets but those in its files. If it has no rows left, it has no start or failed check.

### The plan and the sample
- `"planned_per_version": null` is a bad study. To have no plan, leave the field out.
- A watcher with a plan also logs the state that it finds as it starts.
- A session's start is by its booth's clock, is compared to the microsecond, and only a mend moves it later.
  Rows in excluded/ count, and correcting a time that was too early changes nothing until you rescore. That
  goes for a torn row too, if it was taken for that session's for a while.
- Sessions from an older ledger get their starts, end marks and tickets from their files. Until those are
  seen, they have no start. An ID that's mended before its tickets are in the ledger needs a rescore.
- The tally notes a spare as `spare`.
- In status/sessions.csv, `trials` counts different trial numbers, even those past the study's last. An
  ID has the bytes that it has in the trial files, even if they aren't UTF-8 or look like a formula.

### Rows and headers
- Session IDs and versions are compared exactly, apart from spaces around them. Column names, `pass`,
  `fail`, `yes` and `no` may be in any case, and have spaces around them too.
- Any other value in `ends_session`, or `yes` in a row with no trial, makes the row unreadable.
- A file may have several headers, and a row is read only by the last one above it, even if an earlier
  one would fit.
- A line that isn't a valid row is taken for a header if it names four of the seven required columns. A
  valid row is only if six of its cells do, and the next line has another number of cells.
- A file whose first header is cut or misspelled is read from the next header that can be made out, if
  its first line begins with `session` and names four of those columns. Otherwise the file is refused.
- A header with two `ends_session` columns is refused, as with any column that the watcher reads.
- A row whose quotes are broken costs only its first line. The lines that it took in are read as rows,
  even if they were part of an answer that's been cut off. So are those of any row that can't be read,
  unless it has the right number of cells, and its line breaks come after all that the watcher reads.
- A row that's added straight after half of another is reported and left out. If the cut was in the ID,
  so that `ann` reads as `anann` or `"an"ann"`, that's known by their shared ticket, once the file shows
  `ann` too. An `anann` that was seen before then counts for one more minute. If its row has a trial or
  a failed check, it's taken for a person until the file has two rows of `ann`.

### Files and folders
- Names that begin with a dot are passed over, and links are reported and not followed. A file that
  isn't named .csv is a trial file only if its first 64 KB begin with a valid header.
- A file is read again only when its size, its date or its inode changes.
- Changes that Linux doesn't report, as on a network share, are noticed in about two seconds.
- data/ and excluded/ must exist. If one can't be listed, or status/ can't be written, a watcher that's
  starting exits. One that's running logs it, makes no new assignments, and keeps trying.
- A running watcher knows its folder by its inode, so even a copy of the lab is another folder, and so is
  the target of a link that has been changed. If another folder is at the lab's path, it writes nothing
  there, says why and exits with 1. While nothing or a plain file is, it keeps trying and creates nothing.
- Links inside status/ aren't followed, though status/ itself may be one.
- Only one watcher may use a lab at a time, and a damaged ledger stops it from starting. If status/
  is deleted and another starts before the first has noticed, the first exits.
