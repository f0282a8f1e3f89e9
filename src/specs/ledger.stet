// The rules that ledger.stet's claims name. Nothing here is run.
part of ledger

// Who is complete, and who counts

// Nobody is complete whose files show an exclusion, or whose files and record have too many failed
// checks. And either the files have every trial that's owed, or the earlier record did.
spec fn is_complete_only_if_usable(
  session: Session,
  before: Session?,
  seen: Evidence?,
  design: Study,
) -> Bool {
  opaque

  failed = session.record.failed_checks
  if seen is some(shown) and not failed.has_all(shown.facts.failed_checks) { return false }
  if session.status != :complete { return true }

  had_finished = before is some(Session { record, .. })
    and (record.first_missing_trial > min(record.end_mark else design.trials, design.trials)
      or (seen is some(shown) and is_after_a_mark(record.first_missing_trial, shown)))
  failed.size <= design.allowed_failed_checks
    and if seen is some(shown) {
      not shown.is_excluded and (had_finished or shows_all_owed(shown, design))
    } else {
      had_finished
    }
}

// Nobody is left out of the count, either. When a session's files bring new rows and nothing is
// against it, it counts for its version if it owes no trial or those rows are recent.
spec fn counts_if_new_rows_are_sound(
  session: Session,
  before: Session?,
  shown: Evidence,
  design: Study,
  now: Moment,
) -> Bool {
  opaque

  facts = shown.facts
  has_new_rows = before is not some(known)
    or shown.newest.row.rank > known.record.newest_row
    or facts.trials.size > known.record.trial_count
  is_sound = not shown.is_excluded
    and facts.versions.size == 1
    and (every name in facts.versions { design.versions.has(name) })
    and session.record.failed_checks.size <= design.allowed_failed_checks
  if not (has_new_rows and is_sound) { return true }

  quiet_for = now - date_of_news(before, shown)
  version = session.record.versions.first() else return false
  facts.versions.has(version)
    and if shows_all_owed(shown, design) {
      session.status == :complete
    } else if quiet_for < Duration.from_seconds(design.abandoned_after_seconds) {
      session.status == :running
    } else {
      session.status == :abandoned
    }
}

// No trial is owed after an end mark that the files show.
spec fn ends_by_its_lowest_mark(session: Session, shown: Evidence) -> Bool {
  every mark in shown.facts.end_marks { session.record.end_mark is some(end) and end <= mark }
}

spec fn shows_all_owed(shown: Evidence, design: Study) -> Bool {
  every trial in 1..=design.trials {
    shown.facts.trials.has(trial) or is_after_a_mark(trial, shown)
  }
}

spec fn is_after_a_mark(trial: Int, shown: Evidence) -> Bool {
  any mark in shown.facts.end_marks { mark < trial }
}

// If only one of the two leading rows is new, the date of the other's file doesn't count.
spec fn date_of_news(before: Session?, shown: Evidence) -> Moment {
  if before is some(Session { record, .. }) {
    (is_later, is_further) = (has_unseen_time(record, shown), has_unseen_trial(record, shown))
    if is_later and not is_further { return shown.newest.written }
    if is_further and not is_later { return max(shown.furthest.written, record.last_heard) }
  }

  max(shown.newest.written, shown.furthest.written)
}

// What a session remembers

// Only a mend makes a session forget, and a mend waits less than a minute for lost rows.
spec fn forgets_only_in_a_mend(
  session: Session,
  id: Str,
  before: Session?,
  found: Findings,
  now: Moment,
) -> Bool {
  opaque

  seen = found.sessions.get(id)
  if not may_start_afresh(id, before, found) { return remembers(session, before, seen) }
  since = min(before?.doubted_since else now, now)
  is_afresh(session, seen)
    or (remembers(session, before, seen) and session.doubted_since == since and now - since < 1m)
}

// It has just the failed checks and tickets that it had or its files show, and the earliest start.
spec fn remembers(session: Session, before: Session?, seen: Evidence?) -> Bool {
  has_earliest_start(session, before, seen)
    and (every check: Check {
      session.record.failed_checks.has(check)
        == ((before is some(known) and known.record.failed_checks.has(check))
          or (seen is some(shown) and shown.facts.failed_checks.has(check)))
    })
    and every ticket: Text {
      session.record.tickets.has(ticket)
        == ((before is some(known) and known.record.tickets.has(ticket))
          or shared_ids.shows_ticket(seen, ticket))
    }
}

spec fn has_earliest_start(session: Session, before: Session?, seen: Evidence?) -> Bool {
  known = before?.record.started
  shown = seen else return session.record.started == known
  session.record.started == min(known else shown.started, shown.started)
}

// The session remembers nothing but what its files show, not even the ticket that left.
spec fn is_afresh(session: Session, seen: Evidence?) -> Bool {
  Record { failed_checks, tickets, started, .. } = session.record
  shown = seen else return failed_checks.is_empty() and tickets.is_empty() and started is none
  failed_checks == shown.facts.failed_checks
    and tickets == shown.facts.tickets
    and started == shown.started
}

spec fn may_start_afresh(id: Str, before: Session?, found: Findings) -> Bool {
  before is some(Session { record, .. })
    and shared_ids.has_lost_a_ticket(id, record, found)
    and every name in record.files { not found.is_unreadable(name) }
}
