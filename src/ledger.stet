// All that the watcher knows, and how one pass over the trial files changes it.
import json { Json }
import ./balance { Assignment }
import ./digest { Check }
import ./evidence { Evidence, Findings }
import ./sessions { Record, Session, Sighting, has_unseen_time, has_unseen_trial }
import ./shared_ids
import ./study { Study }

part specs/ledger

// An assignment that's no longer waiting. If nobody used it, its booth or version left the study.
pub data Closed { assignment: Assignment, used_by: Text? }

pub data Ledger {
  sessions: Map<Text, Session> = Map(),
  reserved: List<Assignment> = [],
  closed: List<Closed> = [],
}

pub Ledger is Json { is_saved = true }

pub fn Ledger.update(edit self, found: Findings, design: Study, now: Moment) {
  // Every session that was ever found has one entry, and a verdict that's up to date.
  claim every id: Text {
    @sessions.has(id) == ((old @sessions).has(id) or found.sessions.has(id))
  }

  claim every _, session in @sessions { session.status == session.record.judge(design, now) }

  claim every id, session in @sessions {
    is_complete_only_if_usable(session, (old @sessions).get(id), found.sessions.get(id), design)
  }

  claim every id, seen in found.sessions {
    if found.unreadable.is_empty() {
      counts_if_new_rows_are_sound(@sessions[id], (old @sessions).get(id), seen, design, now)
    }
  }

  claim every id, session in @sessions {
    forgets_only_in_a_mend(session, id, (old @sessions).get(id), found, now)
  }

  // A mark counts in the pass that finds it, even if it was added to an old row.
  claim every id, seen in found.sessions { ends_by_its_lowest_mark(@sessions[id], seen) }

  // No exclusion ends without a trace, and no trace is made up or lost.
  claim every id, session in @sessions {
    before = (old @sessions).get(id)
    is_lifted = before?.record.is_excluded == true and session.status != :excluded
    session.exclusion_lifted == if is_lifted { some(now) } else { before?.exclusion_lifted }
  }

  // Each session is followed by itself, whatever order the files came in.
  claim every id, known in old @sessions {
    followed(id, known, found, design, now) returns _
      and identical(@sessions[id], followed(id, known, found, design, now))
  }

  claim every id, seen in found.sessions {
    (old @sessions).has(id)
      or (first_seen(seen, design, now) returns _
        and identical(@sessions[id], first_seen(seen, design, now)))
  }

  // A ticket stops being reserved as soon as any row names it, so nobody holds two places.
  spec kept = (old @reserved).filter(one => is_waiting(one, found, design))
  claim @reserved.size >= kept.size and identical(@reserved[..kept.size], kept)

  // Any other is new. It was drawn by the tally as it now stands, for a free booth that had none.
  claim every at in kept.size..@reserved.size {
    balance.has_fewest(@reserved[at].version, design, @sessions, @reserved[..at])
      and balance.is_within_plan(@reserved[at].version, design, @sessions, @reserved[..at + 1])
      and design.booths.has(@reserved[at].booth)
      and not balance.is_busy(@reserved[at].booth, design, @sessions, now)
      and every earlier in 0..at { @reserved[earlier].booth != @reserved[at].booth }
  }

  // Only the plan can leave a free booth without one.
  claim balance.is_all_taken(design, @sessions, @reserved) or every booth in design.booths {
    balance.is_busy(booth, design, @sessions, now) or @reserved.any(one => one.booth == booth)
  }

  // Nobody who has finished or left holds up a booth.
  claim balance.is_all_taken(design, @sessions, @reserved) or every booth in design.booths {
    @reserved.any(one => one.booth == booth) or any _, session in @sessions {
      session.record.booth == booth and session.status is :running | :failed | :invalid
    }
  }

  // No booth is told that it's free for the next person while someone is running there.
  claim every at in kept.size..@reserved.size {
    every _, session in @sessions {
      not (session.status == :running and session.record.booth == @reserved[at].booth)
    }
  }

  follow_sessions(edit @sessions, found, design, now)

  for assignment in @reserved {
    if not is_waiting(assignment, found, design) {
      @closed.push(Closed { assignment, used_by: found.user_of(assignment.ticket) })
    }
  }

  @reserved.retain(assignment => is_waiting(assignment, found, design))
  balance.fill_booths(design, @sessions, edit @reserved, now)
}

fn follow_sessions(edit all: Map<Text, Session>, found: Findings, design: Study, now: Moment) {
  claim every id: Text { all.has(id) == ((old all).has(id) or found.sessions.has(id)) }
  claim every _, session in all { session.status == session.record.judge(design, now) }
  claim every id, session in all {
    is_complete_only_if_usable(session, (old all).get(id), found.sessions.get(id), design)
  }

  claim every id, known in old all {
    followed(id, known, found, design, now) returns _
      and identical(all[id], followed(id, known, found, design, now))
  }

  claim every id, seen in found.sessions {
    (old all).has(id)
      or (first_seen(seen, design, now) returns _
        and identical(all[id], first_seen(seen, design, now)))
  }

  for id, edit session in all { session = followed(id, session, found, design, now) }

  for id, seen in found.sessions {
    if not all.has(id) { all[id] = first_seen(seen, design, now) }
  }
}

pub fn followed(id: Str, known: Session, found: Findings, design: Study, now: Moment) -> Session {
  claim result.status == result.record.judge(design, now)
  claim is_complete_only_if_usable(result, known, found.sessions.get(id), design)
  claim forgets_only_in_a_mend(result, id, known, found, now)
  claim if found.sessions.get(id) is some(seen) { ends_by_its_lowest_mark(result, seen) }
  claim if found.sessions.get(id) is some(seen) and found.unreadable.is_empty() {
    counts_if_new_rows_are_sound(result, known, seen, design, now)
  }

  claim if known.record.is_excluded
      and (any name in known.record.files { found.is_unreadable(name) }) {
    result.status == :excluded
  }

  spec has_new_rows = found.sessions.get(id) is some(seen)
    and (seen.newest.row.rank > known.record.newest_row
      or seen.facts.trials.size > known.record.trial_count)
  claim if not has_new_rows {
    result.record.booth == known.record.booth
      and result.record.last_heard <= known.record.last_heard
  }

  // Only a row that hasn't been seen takes a session to another booth, whatever the files' dates.
  // A later time does so at once, unless a further trial comes with it.
  claim if found.sessions.get(id) is some(seen) {
    booth = result.record.booth
    (is_later, is_further) =
      (has_unseen_time(known.record, seen), has_unseen_trial(known.record, seen))
    (is_later and booth == seen.newest.row.booth)
      or (is_further and booth == seen.furthest.row.booth)
      or (not is_later and booth == known.record.booth)
  }

  sighting = sighting_of(id, known.record, found)
  prove may_start_afresh(id, known, found)
    == (sighting.is_mended and sighting.unreadable_files.is_empty())

  known.after(sighting, design, now)
}

pub fn sighting_of(id: Str, known: Record, found: Findings) -> Sighting {
  Sighting {
    record: found.sessions.get(id).map(seen => known.next(seen)),
    unreadable_files: known.files.filter(name => found.is_unreadable(name)),
    is_mended: shared_ids.is_mended(id, known, found),
  }
}

pub fn first_seen(seen: Evidence, design: Study, now: Moment) -> Session {
  claim result.status == result.record.judge(design, now)
  claim is_complete_only_if_usable(result, none, seen, design)
  claim remembers(result, none, seen)
  claim ends_by_its_lowest_mark(result, seen)
  claim counts_if_new_rows_are_sound(result, none, seen, design, now)

  Session.new(Record.of(seen), design, now)
}

pub fn is_waiting(assignment: Assignment, found: Findings, design: Study) -> Bool {
  // An assignment waits until it's used, for as long as the study has its booth and its version.
  claim result
    == (design.booths.has(assignment.booth)
      and design.versions.has(assignment.version)
      and every _, seen in found.sessions { not seen.facts.tickets.has(assignment.ticket) })

  found.user_of(assignment.ticket) is none
    and design.booths.has(assignment.booth)
    and design.versions.has(assignment.version)
}

pub fn Ledger.assignment_of(self, booth: Str) -> read Assignment? {
  @reserved.first_where(assignment => assignment.booth == booth)
}
