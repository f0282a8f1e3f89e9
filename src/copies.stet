// The proof that copies and new names change no verdict, total, warning or place in the sample.
// Nothing here is run.
import ./balance { Assignment }
import ./digest { Check }
import ./evidence { Evidence, Findings, TrialFile }
import ./ledger { Ledger }
import ./sample
import ./sessions { Record, Session, Sighting }
import ./shared_ids
import ./study { Study }

part proofs/copies

// Each of `files` has the rows of one of `originals`, on the same side of excluded/, and isn't
// older. Their names, their order and how many there are of each don't come into it.
pub spec fn are_copies(files: [TrialFile], originals: [TrialFile]) -> Bool {
  every file in files {
    any original in originals {
      identical(file.digest, original.digest)
        and file.source.is_excluded == original.source.is_excluded
        and file.source.modified >= original.source.modified
    }
  }
}

// A record lists its files, so those are all that may differ.
spec fn same_record(a: Record, b: Record) -> Bool { Record { ..a, files: b.files } == b }

spec fn same_session(a: Session, b: Session) -> Bool {
  same_record(a.record, b.record) and Session { ..a, record: b.record } == b
}

spec fn same_sessions(a: Map<Text, Session>, b: Map<Text, Session>) -> Bool {
  every id: Text {
    a.has(id) == b.has(id) and (not a.has(id) or same_session(a[id], b[id]))
  }
}

spec fn same_total(version: Str, a: Map<Text, Session>, b: Map<Text, Session>) -> Bool {
  balance.places_taken(version, a, []) == balance.places_taken(version, b, [])
}

spec fn same_sample(design: Study, a: Map<Text, Session>, b: Map<Text, Session>) -> Bool {
  every id: Text {
    sample.standing_of(id, design, a) == sample.standing_of(id, design, b)
  }
}

// Copying or renaming files after a pass leaves the verdicts, totals and sample as they were. It
// adds no failed check, since the records are the same, and no warning about tickets.
pub fn copies_change_nothing(
  edit state: Ledger,
  files: [TrialFile],
  others: [TrialFile],
  design: Study,
  now: Moment,
) -> ProofOnly<Bool> {
  proved require are_copies(files, others), are_copies(others, files)
  claim result

  (found_a, found_b) = (Findings.of(files, []), Findings.of(others, []))
  proof findings_agree(files, others, found_a, found_b)
  spec first = state.sessions
  state.update(found_a, design, now)
  spec before = state.sessions
  spec earlier = state
  state.update(found_b, design, now)

  prove every id: Text {
    if first.has(id) { same_session(before[id], state.sessions[id]) }
  } by {
    second_pass_is_idle(id, first[id], before[id], found_a, found_b, design, now)
  }

  prove every id: Text {
    if found_a.sessions.has(id) and not first.has(id) {
      same_session(before[id], state.sessions[id])
    }
  } by {
    second_sight_is_idle(id, before[id], found_a, found_b, design, now)
  }

  prove every version: Text { same_total(version, before, state.sessions) } by {
    totals_agree(before, state.sessions, version)
  }

  proof samples_agree(before, state.sessions, design)
  proof_only(
    same_sessions(before, state.sessions)
      and same_sample(design, before, state.sessions)
      and (every version: Text { same_total(version, before, state.sessions) })
      and every id: Text {
        shared_ids.may_be_shared(id, earlier.sessions, found_a)
          == shared_ids.may_be_shared(id, state.sessions, found_b)
      }
  )
}

// Nor do copies and names matter later. If two labs agree, and their files differ in nothing else,
// they still agree after a pass, whatever new rows it brings. The same booths are then free, the
// same tickets are used, the same IDs are warned of, and the same people are in the sample.
pub fn copies_make_no_difference(
  edit a: Ledger,
  edit b: Ledger,
  files: [TrialFile],
  others: [TrialFile],
  design: Study,
  now: Moment,
) -> ProofOnly<Bool> {
  proved require are_copies(files, others), are_copies(others, files)
  proved require same_sessions(a.sessions, b.sessions)
  claim result

  (found_a, found_b) = (Findings.of(files, []), Findings.of(others, []))
  proof findings_agree(files, others, found_a, found_b)
  spec old_a = a.sessions
  spec old_b = b.sessions
  a.update(found_a, design, now)
  b.update(found_b, design, now)

  prove every id: Text {
    if old_a.has(id) { same_session(a.sessions[id], b.sessions[id]) }
  } by {
    sessions_agree(id, old_a[id], old_b[id], found_a, found_b, design, now)
  }

  prove every id: Text {
    if found_a.sessions.has(id) and not old_a.has(id) {
      same_session(a.sessions[id], b.sessions[id])
    }
  } by {
    new_sessions_agree(found_a.sessions[id], found_b.sessions[id], design, now)
  }

  prove every version: Text { same_total(version, a.sessions, b.sessions) } by {
    totals_agree(a.sessions, b.sessions, version)
  }

  prove every one: Assignment {
    ledger.is_waiting(one, found_a, design) == ledger.is_waiting(one, found_b, design)
  } by {
    tickets_agree(found_a, found_b, one, design)
  }

  proof samples_agree(a.sessions, b.sessions, design)
  proof_only(
    same_sessions(a.sessions, b.sessions)
      and same_sample(design, a.sessions, b.sessions)
      and (every version: Text { same_total(version, a.sessions, b.sessions) })
      and (every id: Text {
        shared_ids.may_be_shared(id, a.sessions, found_a)
          == shared_ids.may_be_shared(id, b.sessions, found_b)
      })
      and (every booth: Text {
        balance.is_busy(booth, design, a.sessions, now)
          == balance.is_busy(booth, design, b.sessions, now)
      })
      and every one: Assignment {
        ledger.is_waiting(one, found_a, design) == ledger.is_waiting(one, found_b, design)
      }
  )
}
