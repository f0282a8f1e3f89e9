// All that the watcher knows, and how one pass over the trial files changes it.
import json { Json }
import ./balance { Assignment }
import ./digest { Check }
import ./evidence { Evidence, Findings }
import ./sessions { Record, Session, Sighting, has_unseen_time, has_unseen_trial }
import ./study { Study }

// An assignment that's no longer waiting. If nobody used it, its booth or version left the study.
pub data Closed { assignment: Assignment, used_by: Text? }

pub data Ledger {
  sessions: Map<Text, Session> = Map(),
  reserved: List<Assignment> = [],
  closed: List<Closed> = [],
}

pub Ledger is Json { is_saved = true }

spec fn is_after_a_mark(trial: Int, shown: Evidence) -> Bool {
  any mark in shown.facts.end_marks { mark < trial }
}

spec fn shows_all_owed(shown: Evidence, design: Study) -> Bool {
  every trial in 1..=design.trials {
    shown.facts.trials.has(trial) or is_after_a_mark(trial, shown)
  }
}

spec fn shows_ticket(seen: Evidence?, ticket: Text) -> Bool {
  seen is some(shown) and shown.facts.tickets.has(ticket)
}

// The session has shown two tickets, and one of them has left its files for another ID's.
pub spec fn has_lost_a_ticket(id: Str, known: Record, found: Findings) -> Bool {
  seen = found.sessions.get(id)
  (known.tickets.size > 1 or (seen is some(shown) and shown.facts.tickets.size > 0))
    and any moved in known.tickets {
      not shows_ticket(seen, moved)
        and any _, other in found.sessions { other.facts.tickets.has(moved) }
    }
}

spec fn may_start_afresh(id: Str, before: Session?, found: Findings) -> Bool {
  before is some(Session { record, .. })
    and has_lost_a_ticket(id, record, found)
    and every name in record.files { not found.is_unreadable(name) }
}

// The session remembers nothing but what its files show, not even the ticket that left.
spec fn is_afresh(session: Session, seen: Evidence?) -> Bool {
  Record { failed_checks, tickets, started, .. } = session.record
  shown = seen else return failed_checks.is_empty() and tickets.is_empty() and started is none
  failed_checks == shown.facts.failed_checks
    and tickets == shown.facts.tickets
    and started == shown.started
}

// It has just the failed checks and tickets that it had or its files show, and the earliest start.
spec fn remembers(session: Session, before: Session?, seen: Evidence?) -> Bool {
  has_earliest_start(session, before, seen)
    and (every check: Check {
      session.record.failed_checks.has(check)
        == ((before is some(known) and known.record.failed_checks.has(check))
          or (seen is some(shown) and shown.facts.failed_checks.has(check)))
    })
    and every ticket: Text {
      session.record.tickets.has(ticket)
        == ((before is some(known) and known.record.tickets.has(ticket))
          or shows_ticket(seen, ticket))
    }
}

// Only a mend makes a session forget, and a mend waits less than a minute for lost rows.
spec fn is_own_record(
  session: Session,
  id: Str,
  before: Session?,
  found: Findings,
  now: Moment,
) -> Bool {
  opaque

  seen = found.sessions.get(id)
  if not may_start_afresh(id, before, found) { return remembers(session, before, seen) }
  since = min(before?.doubted_since else now, now)
  is_afresh(session, seen)
    or (remembers(session, before, seen) and session.doubted_since == since and now - since < 1m)
}

// Nobody is complete whose files show an exclusion, or whose files and record have too many failed
// checks. And either the files have every trial that's owed, or the earlier record did.
spec fn is_earned(session: Session, before: Session?, seen: Evidence?, design: Study) -> Bool {
  opaque

  failed = session.record.failed_checks
  if seen is some(shown) and not failed.has_all(shown.facts.failed_checks) { return false }
  if session.status != :complete { return true }

  had_finished = before is some(Session { record, .. })
    and (record.first_missing_trial > min(record.end_mark else design.trials, design.trials)
      or (seen is some(shown) and is_after_a_mark(record.first_missing_trial, shown)))
  failed.size <= design.allowed_failed_checks
    and if seen is some(shown) {
      not shown.is_excluded and (had_finished or shows_all_owed(shown, design))
    } else {
      had_finished
    }
}

// If only one of the two leading rows is new, the date of the other's file doesn't count.
spec fn date_of_news(before: Session?, shown: Evidence) -> Moment {
  if before is some(Session { record, .. }) {
    (is_later, is_further) = (has_unseen_time(record, shown), has_unseen_trial(record, shown))
    if is_later and not is_further { return shown.newest.written }
    if is_further and not is_later { return max(shown.furthest.written, record.last_heard) }
  }

  max(shown.newest.written, shown.furthest.written)
}

// Nobody is left out of the count, either. When a session's files bring new rows and nothing is
// against it, it counts for its version if it owes no trial or those rows are recent.
spec fn is_credited(
  session: Session,
  before: Session?,
  shown: Evidence,
  design: Study,
  now: Moment,
) -> Bool {
  opaque

  facts = shown.facts
  has_new_rows = before is not some(known)
    or shown.newest.row.rank > known.record.newest_row
    or facts.trials.size > known.record.trial_count
  is_sound = not shown.is_excluded
    and facts.versions.size == 1
    and (every name in facts.versions { design.versions.has(name) })
    and session.record.failed_checks.size <= design.allowed_failed_checks
  if not (has_new_rows and is_sound) { return true }

  quiet_for = now - date_of_news(before, shown)
  version = session.record.versions.first() else return false
  facts.versions.has(version)
    and if shows_all_owed(shown, design) {
      session.status == :complete
    } else if quiet_for < Duration.from_seconds(design.abandoned_after_seconds) {
      session.status == :running
    } else {
      session.status == :abandoned
    }
}

spec fn is_let_off(session: Session, shown: Evidence) -> Bool {
  every mark in shown.facts.end_marks { session.record.end_mark is some(end) and end <= mark }
}

spec fn has_earliest_start(session: Session, before: Session?, seen: Evidence?) -> Bool {
  known = before?.record.started
  shown = seen else return session.record.started == known
  session.record.started == min(known else shown.started, shown.started)
}

pub fn Ledger.update(edit self, found: Findings, design: Study, now: Moment) {
  // Every session that was ever found has one entry, and a verdict that's up to date.
  claim every id: Text {
    @sessions.has(id) == ((old @sessions).has(id) or found.sessions.has(id))
  }

  claim every _, session in @sessions { session.status == session.record.judge(design, now) }

  claim every id, session in @sessions {
    is_earned(session, (old @sessions).get(id), found.sessions.get(id), design)
  }

  claim every id, seen in found.sessions {
    if found.unreadable.is_empty() {
      is_credited(@sessions[id], (old @sessions).get(id), seen, design, now)
    }
  }

  claim every id, session in @sessions {
    is_own_record(session, id, (old @sessions).get(id), found, now)
  }

  // A mark counts in the pass that finds it, even if it was added to an old row.
  claim every id, seen in found.sessions { is_let_off(@sessions[id], seen) }

  // No exclusion ends without a trace, and no trace is made up or lost.
  claim every id, session in @sessions {
    before = (old @sessions).get(id)
    is_lifted = before?.record.is_excluded == true and session.status != :excluded
    session.exclusion_lifted == if is_lifted { some(now) } else { before?.exclusion_lifted }
  }

  // Each session is followed by itself, whatever order the files came in.
  claim every id, known in old @sessions {
    followed(id, known, found, design, now) returns _
      and identical(@sessions[id], followed(id, known, found, design, now))
  }

  claim every id, seen in found.sessions {
    (old @sessions).has(id)
      or (first_seen(seen, design, now) returns _
        and identical(@sessions[id], first_seen(seen, design, now)))
  }

  // A ticket stops being reserved as soon as any row names it, so nobody holds two places.
  spec kept = (old @reserved).filter(one => is_waiting(one, found, design))
  claim @reserved.size >= kept.size and identical(@reserved[..kept.size], kept)

  // Any other is new. It was drawn by the tally as it now stands, for a free booth that had none.
  claim every at in kept.size..@reserved.size {
    balance.has_fewest(@reserved[at].version, design, @sessions, @reserved[..at])
      and balance.is_within_plan(@reserved[at].version, design, @sessions, @reserved[..at + 1])
      and design.booths.has(@reserved[at].booth)
      and not balance.is_busy(@reserved[at].booth, design, @sessions, now)
      and every earlier in 0..at { @reserved[earlier].booth != @reserved[at].booth }
  }

  // Only the plan can leave a free booth without one.
  claim balance.is_all_taken(design, @sessions, @reserved) or every booth in design.booths {
    balance.is_busy(booth, design, @sessions, now) or @reserved.any(one => one.booth == booth)
  }

  // Nobody who has finished or left holds up a booth.
  claim balance.is_all_taken(design, @sessions, @reserved) or every booth in design.booths {
    @reserved.any(one => one.booth == booth) or any _, session in @sessions {
      session.record.booth == booth and session.status is :running | :failed | :invalid
    }
  }

  // No booth is told that it's free for the next person while someone is running there.
  claim every at in kept.size..@reserved.size {
    every _, session in @sessions {
      not (session.status == :running and session.record.booth == @reserved[at].booth)
    }
  }

  follow_sessions(edit @sessions, found, design, now)

  for assignment in @reserved {
    if not is_waiting(assignment, found, design) {
      @closed.push(Closed { assignment, used_by: user_of(assignment.ticket, found) })
    }
  }

  @reserved.retain(assignment => is_waiting(assignment, found, design))
  balance.fill_booths(design, @sessions, edit @reserved, now)
}

fn follow_sessions(edit all: Map<Text, Session>, found: Findings, design: Study, now: Moment) {
  claim every id: Text { all.has(id) == ((old all).has(id) or found.sessions.has(id)) }
  claim every _, session in all { session.status == session.record.judge(design, now) }
  claim every id, session in all {
    is_earned(session, (old all).get(id), found.sessions.get(id), design)
  }

  claim every id, known in old all {
    followed(id, known, found, design, now) returns _
      and identical(all[id], followed(id, known, found, design, now))
  }

  claim every id, seen in found.sessions {
    (old all).has(id)
      or (first_seen(seen, design, now) returns _
        and identical(all[id], first_seen(seen, design, now)))
  }

  for id, edit session in all { session = followed(id, session, found, design, now) }

  for id, seen in found.sessions {
    if not all.has(id) { all[id] = first_seen(seen, design, now) }
  }
}

pub fn followed(id: Str, known: Session, found: Findings, design: Study, now: Moment) -> Session {
  claim result.status == result.record.judge(design, now)
  claim is_earned(result, known, found.sessions.get(id), design)
  claim is_own_record(result, id, known, found, now)
  claim if found.sessions.get(id) is some(seen) { is_let_off(result, seen) }
  claim if found.sessions.get(id) is some(seen) and found.unreadable.is_empty() {
    is_credited(result, known, seen, design, now)
  }

  claim if known.record.is_excluded
      and (any name in known.record.files { found.is_unreadable(name) }) {
    result.status == :excluded
  }

  spec has_new_rows = found.sessions.get(id) is some(seen)
    and (seen.newest.row.rank > known.record.newest_row
      or seen.facts.trials.size > known.record.trial_count)
  claim if not has_new_rows {
    result.record.booth == known.record.booth
      and result.record.last_heard <= known.record.last_heard
  }

  // Only a row that hasn't been seen takes a session to another booth, whatever the files' dates.
  // A later time does so at once, unless a further trial comes with it.
  claim if found.sessions.get(id) is some(seen) {
    booth = result.record.booth
    (is_later, is_further) =
      (has_unseen_time(known.record, seen), has_unseen_trial(known.record, seen))
    (is_later and booth == seen.newest.row.booth)
      or (is_further and booth == seen.furthest.row.booth)
      or (not is_later and booth == known.record.booth)
  }

  sighting = sighting_of(id, known.record, found)
  prove may_start_afresh(id, known, found)
    == (sighting.is_mended and sighting.unreadable_files.is_empty())

  known.after(sighting, design, now)
}

pub fn sighting_of(id: Str, known: Record, found: Findings) -> Sighting {
  Sighting {
    record: found.sessions.get(id).map(seen => known.next(seen)),
    unreadable_files: known.files.filter(name => found.is_unreadable(name)),
    is_mended: is_mended(id, known, found),
  }
}

// Returns true if a session has shown two tickets, and one of them is now only under other IDs.
fn is_mended(id: Str, known: Record, found: Findings) -> Bool {
  claim result == has_lost_a_ticket(id, known, found)

  shown = found.sessions.get(id)?.facts.tickets else Set()
  (known.tickets.size > 1 or not shown.is_empty())
    and known.tickets.any(ticket => not shown.has(ticket) and user_of(ticket, found) is not none)
}

pub fn first_seen(seen: Evidence, design: Study, now: Moment) -> Session {
  claim result.status == result.record.judge(design, now)
  claim is_earned(result, none, seen, design)
  claim remembers(result, none, seen)
  claim is_let_off(result, seen)
  claim is_credited(result, none, seen, design, now)

  Session.new(Record.of(seen), design, now)
}

fn user_of(ticket: Str, found: Findings) -> Text? {
  for id, seen in found.sessions {
    if seen.facts.tickets.has(ticket) { return id }
  }

  none
}

pub fn is_waiting(assignment: Assignment, found: Findings, design: Study) -> Bool {
  // An assignment waits until it's used, for as long as the study has its booth and its version.
  claim result
    == (design.booths.has(assignment.booth)
      and design.versions.has(assignment.version)
      and every _, seen in found.sessions { not seen.facts.tickets.has(assignment.ticket) })

  not found.sessions.any((_, seen) => seen.facts.tickets.has(assignment.ticket))
    and design.booths.has(assignment.booth)
    and design.versions.has(assignment.version)
}

pub fn Ledger.assignment_of(self, booth: Str) -> read Assignment? {
  @reserved.first_where(assignment => assignment.booth == booth)
}

// Two people who are given one ID become one session, and only their tickets show it. Those come
// from the files and not the record, which outlasts them.
pub fn Ledger.may_be_shared(self, id: Str, found: Findings) -> Bool {
  spec has_two_tickets = found.sessions.get(id) is some(seen) and any first in seen.facts.tickets {
    any second in seen.facts.tickets { first != second }
  }

  claim result == (has_two_tickets and @sessions.get(id)?.status != :excluded)

  seen = found.sessions.get(id) else return false
  seen.facts.tickets.size > 1 and @sessions.get(id)?.status != :excluded
}
