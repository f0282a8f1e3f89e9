# Notes

## Open questions about the spec
- **What is a session?** SPEC.md gives no file format. A session is all the rows that have the same
  `session` cell, in whatever files they are. Two people who are given one ID become one session.
- **Should a waiting assignment be drawn again when the tally changes?** It isn't, since a booth may
  have read it already. So a booth that nobody uses keeps one place reserved, until it's taken out
  of the study.
- **Does a session still count once its files are deleted?** It doesn't, since the lab can't analyze
  data that it no longer has.
- **When is the study over?** SPEC.md gives no sample size, so assignments never stop.

## Rules that must always hold
1. Each new assignment goes to a version with the fewest completed, running and reserved sessions,
   and chance alone breaks a tie.
2. What a participant answered, or how they scored, never influences an assignment.
3. A session counts once, however often its file is copied, renamed or resumed.
4. Nobody counts as complete who skipped a trial, failed the attention checks or was excluded.
5. A free booth has one assignment, which stays the same until it's used, even through a crash.
6. The watcher never changes a trial file.
