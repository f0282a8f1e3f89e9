import ./helpers { at, record_after, small_study }
import ./ledger { Closed }
import ./sessions { Record }

fn assignment(ticket: Str, version: Str, a: Int, b: Int) -> Assignment {
  var totals = Map<Text, Int>()
  totals["A"] = a
  totals["B"] = b
  Assignment { ticket, booth: ticket.cut('-').0, version, drawn: at(0s), totals }
}

test "the tally explains every kind of session and assignment" {
  done = record_after(3, 0s)
  var state = Ledger {
    reserved: [assignment("b2-z", "B", 2, 0)],
    closed: [
      Closed { assignment: assignment("b3-y", "B", 1, 0), used_by: none },
      Closed { assignment: assignment("b1-x", "A", 0, 0), used_by: "ann" },
    ],
  }

  for (id, record) in [
    ("ann", Record { ..done, files: ["data/a.csv", "data/b.csv"] }),
    ("bob", record_after(1, 1h)),
    ("cat", Record { ..record_after(2, 0s), first_missing_trial: 2, booth: "b9" }),
    ("dan", Record { ..done, failed_checks: Set.of([:in_trial(3), :in_trial(1)]) }),
    ("eve", Record { ..done, is_excluded: true, files: ["excluded/a\nb"] }),
    ("fay", Record { ..done, versions: ["A", "B"] }),
    ("gus", Record { ..done, is_missing: true }),
  ] {
    state.sessions[id] = Session.new(record, small_study(), at(1h))
  }

  state.sessions["bob"].was_resumed = true
  expect text(state, ["data/x.csv: bad"], small_study(), at(1h)) == """
    Version  Complete  Running  Reserved  Total
    A               1        1         0      2
    B               0        0         1      1

    Problems
      data/x.csv: bad

    Booths
      b1: in use by bob
      b2: free, next is B

    Sessions
      ann (A, b1): complete, counted: did every trial; one session in 2 files [data/a.csv, data/b.csv]
      bob (A, b1): running, counted: 1 of 3 trials; resumed after it had been abandoned [data/a.csv]
      cat (A, b9): abandoned, not counted: 2 of 3 trials, no trial 2, quiet since 1970-01-01T00:00:00Z; its booth isn't in the study [data/a.csv]
      dan (A, b1): failed, not counted: failed 2 attention checks (trial 1, trial 3), and the study allows 0 [data/a.csv]
      eve (A, b1): excluded, not counted: a file of it was put in excluded/ [excluded/a\u{fffd}b]
      fay (A and B, b1): invalid, not counted: it didn't run exactly one of the study's versions [data/a.csv]
      gus (A, b1): missing, not counted: its rows are no longer in any file [data/a.csv]

    Assignments
      1970-01-01T00:00:00Z b1-x: A, drawn from a tie for the fewest (A 0, B 0); used by ann
      1970-01-01T00:00:00Z b3-y: B, which had the fewest (A 1, B 0); withdrawn, as the study changed
      1970-01-01T00:00:00Z b2-z: B, which had the fewest (A 2, B 0); waiting

    """
}
