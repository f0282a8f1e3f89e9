// The lemmas behind copies.stet.
part of copies

spec fn same_evidence(a: Evidence, b: Evidence) -> Bool {
  a.facts == b.facts
    and a.started == b.started
    and a.newest == b.newest
    and a.furthest == b.furthest
    and a.is_excluded == b.is_excluded
}

spec fn same_findings(a: Findings, b: Findings) -> Bool {
  every id: Text {
    a.sessions.has(id) == b.sessions.has(id)
      and (not a.sessions.has(id) or same_evidence(a.sessions[id], b.sessions[id]))
  }
}

// Joining the files

proof fn copies_add_nothing(
  files: [TrialFile],
  originals: [TrialFile],
  a: Findings,
  b: Findings,
  id: Text,
) {
  require are_copies(files, originals), a.sum_up(files), b.sum_up(originals), a.sessions.has(id)
  claim b.sessions.has(id) and evidence.includes(b.sessions[id], a.sessions[id])
}

proof fn includes_both_ways(a: Evidence, b: Evidence) {
  require evidence.includes(a, b), evidence.includes(b, a)
  claim same_evidence(a, b)

  prove every version: Text {
    a.facts.has(:version(version)) == b.facts.has(:version(version))
  }

  prove every ticket: Text { a.facts.has(:ticket(ticket)) == b.facts.has(:ticket(ticket)) }
  prove every trial: Int { a.facts.has(:trial(trial)) == b.facts.has(:trial(trial)) }
  prove every trial: Int {
    a.facts.has(:end_mark(trial)) == b.facts.has(:end_mark(trial))
  }

  prove every check: Check {
    a.facts.has(:failed_check(check)) == b.facts.has(:failed_check(check))
  }
}

proof fn findings_agree(files: [TrialFile], others: [TrialFile], a: Findings, b: Findings) {
  require are_copies(files, others), are_copies(others, files), a.sum_up(files), b.sum_up(others)
  claim same_findings(a, b)

  prove every id: Text {
    if b.sessions.has(id) { a.sessions.has(id) }
  } by {
    copies_add_nothing(others, files, b, a, id)
  }

  prove every id: Text {
    if a.sessions.has(id) {
      b.sessions.has(id) and same_evidence(a.sessions[id], b.sessions[id])
    }
  } by {
    includes_both_ways(a.sessions[id], b.sessions[id])
  }
}

proof fn tickets_agree(a: Findings, b: Findings, one: Assignment, design: Study) {
  require same_findings(a, b)
  claim ledger.is_waiting(one, a, design) == ledger.is_waiting(one, b, design)

  prove every id, seen in a.sessions {
    b.sessions.has(id) and b.sessions[id].facts.tickets == seen.facts.tickets
  }
}

// Following one session

proof fn sorted_keys_agree(a: Set<Text>, b: Set<Text>) {
  require a == b
  claim a.keys().sorted() == b.keys().sorted()

  (xs, ys) = (a.keys().sorted(), b.keys().sorted())
  permutation_has_same_items(ys, b.keys())
  prove every x in xs { b.has(x) }
  prove every x in xs {
    any y in b.keys() { y == x }
  }

  prove every y in ys { a.has(y) }
  prove every y in ys {
    any x in a.keys() { y == x }
  }

  prove every y in ys { xs.has(y) }
  same_members_sorted(xs, ys, (x, y) => x < y)
}

proof fn records_agree(a: Evidence, b: Evidence) {
  require same_evidence(a, b)
  claim same_record(Record.of(a), Record.of(b))

  (x, y) = (Record.of(a), Record.of(b))
  sorted_keys_agree(a.facts.versions, b.facts.versions)
  prove x.first_missing_trial == y.first_missing_trial
}

proof fn mends_agree(id: Text, x: Record, y: Record, a: Findings, b: Findings) {
  require x.tickets == y.tickets, same_findings(a, b)
  claim shared_ids.has_lost_a_ticket(id, x, a) == shared_ids.has_lost_a_ticket(id, y, b)

  prove every other, seen in a.sessions {
    b.sessions.has(other) and b.sessions[other].facts.tickets == seen.facts.tickets
  }

  prove every other, seen in b.sessions {
    a.sessions.has(other) and a.sessions[other].facts.tickets == seen.facts.tickets
  }
}

proof fn new_sessions_agree(a: Evidence, b: Evidence, design: Study, now: Moment) {
  require same_evidence(a, b)
  claim same_session(ledger.first_seen(a, design, now), ledger.first_seen(b, design, now))

  records_agree(a, b)
}

proof fn next_records_agree(x: Record, y: Record, a: Evidence, b: Evidence) {
  require same_record(x, y), same_evidence(a, b)
  claim same_record(x.next(a), y.next(b))

  records_agree(a, b)
  prove x.next(a).latest_times == y.next(b).latest_times
}

spec fn same_sighting(s: Sighting, t: Sighting) -> Bool {
  s.is_mended == t.is_mended
    and s.unreadable_files.is_empty()
    and t.unreadable_files.is_empty()
    and match (s.record, t.record) {
      (some(one), some(other)) => same_record(one, other)
      (none, none) => true
      else => false
    }
}

proof fn sightings_agree(id: Text, x: Record, y: Record, a: Findings, b: Findings) {
  require same_record(x, y), same_findings(a, b), a.unreadable.is_empty(), b.unreadable.is_empty()
  claim same_sighting(ledger.sighting_of(id, x, a), ledger.sighting_of(id, y, b))

  prove x.files.filter(name => a.is_unreadable(name)).is_empty()
  prove y.files.filter(name => b.is_unreadable(name)).is_empty()

  if a.sessions.has(id) { next_records_agree(x, y, a.sessions[id], b.sessions[id]) }
  mends_agree(id, x, y, a, b)
}

proof fn steps_agree(x: Session, y: Session, s: Sighting, t: Sighting, design: Study, now: Moment) {
  require same_session(x, y), same_sighting(s, t)
  claim same_session(x.after(s, design, now), y.after(t, design, now))

  (p, q) = (x.after(s, design, now), y.after(t, design, now))
  prove p.was_resumed == q.was_resumed
  prove p.doubted_since == q.doubted_since
  prove p.record.trial_count == q.record.trial_count
  prove p.record.versions == q.record.versions
  prove every check: Check {
    p.record.failed_checks.has(check) == q.record.failed_checks.has(check)
  }

  prove every ticket: Text { p.record.tickets.has(ticket) == q.record.tickets.has(ticket) }
  prove p.record.failed_checks == q.record.failed_checks
  prove p.record.tickets == q.record.tickets
  prove p.record.started == q.record.started
  prove p.record.latest_times == q.record.latest_times
  prove same_record(p.record, q.record)
  prove p.status == q.status
}

proof fn sessions_agree(
  id: Text,
  x: Session,
  y: Session,
  a: Findings,
  b: Findings,
  design: Study,
  now: Moment,
) {
  require same_session(x, y), same_findings(a, b), a.unreadable.is_empty(), b.unreadable.is_empty()
  claim same_session(ledger.followed(id, x, a, design, now), ledger.followed(id, y, b, design, now))

  sightings_agree(id, x.record, y.record, a, b)
  (s, t) = (ledger.sighting_of(id, x.record, a), ledger.sighting_of(id, y.record, b))
  steps_agree(x, y, s, t, design, now)
}

proof fn second_sight_is_idle(
  id: Text,
  y: Session,
  a: Findings,
  b: Findings,
  design: Study,
  now: Moment,
) {
  require same_findings(a, b), b.unreadable.is_empty(), a.sessions.has(id)
  require identical(y, ledger.first_seen(a.sessions[id], design, now))
  claim same_session(y, ledger.followed(id, y, b, design, now))

  t = ledger.sighting_of(id, y.record, b)
  prove y.record.files.filter(name => b.is_unreadable(name)).is_empty()
  records_agree(a.sessions[id], b.sessions[id])
  prove not t.is_mended
  prove t.record is some(seen) and same_rows(y.record, seen)
  unchanged_rows_are_idle(y, t, design, now)
}

proof fn unchanged_rows_are_idle(y: Session, t: Sighting, design: Study, now: Moment) {
  require t.record is some(seen) and same_rows(y.record, seen)
  require not t.is_mended, t.unreadable_files.is_empty(), y.doubted_since is none
  require y.record.last_heard <= now, y.status == y.record.judge(design, now)
  claim same_session(y, y.after(t, design, now))

  z = y.after(t, design, now)
  prove y.record.failed_checks == z.record.failed_checks
  prove y.record.tickets == z.record.tickets
  prove same_record(y.record, z.record)
}

// The second sighting may differ in what only counts when the files bring news.
spec fn is_seen_again(s: Sighting, t: Sighting) -> Bool {
  s.unreadable_files.is_empty()
    and t.unreadable_files.is_empty()
    and (s.is_mended or not t.is_mended)
    and match (s.record, t.record) {
      (some(one), some(other)) => same_rows(one, other)
      (none, none) => true
      else => false
    }
}

spec fn same_rows(a: Record, b: Record) -> Bool {
  Record { booth, last_heard, highest_trial, latest_times, .. } = b
  same_record(Record { ..a, booth, last_heard, highest_trial, latest_times }, b)
}

proof fn second_step_is_idle(
  x: Session,
  y: Session,
  s: Sighting,
  t: Sighting,
  design: Study,
  now: Moment,
) {
  require is_seen_again(s, t), identical(y, x.after(s, design, now))
  claim same_session(y, y.after(t, design, now))

  z = y.after(t, design, now)
  prove y.was_resumed == z.was_resumed
  prove y.doubted_since == z.doubted_since
  prove y.record.failed_checks == z.record.failed_checks
  prove y.record.tickets == z.record.tickets
  prove y.record.started == z.record.started
  prove y.record.latest_times == z.record.latest_times
  prove same_record(y.record, z.record)
}

proof fn second_pass_is_idle(
  id: Text,
  x: Session,
  y: Session,
  a: Findings,
  b: Findings,
  design: Study,
  now: Moment,
) {
  require same_findings(a, b), a.unreadable.is_empty(), b.unreadable.is_empty()
  require identical(y, ledger.followed(id, x, a, design, now))
  claim same_session(y, ledger.followed(id, y, b, design, now))

  (s, t) = (ledger.sighting_of(id, x.record, a), ledger.sighting_of(id, y.record, b))
  prove x.record.files.filter(name => a.is_unreadable(name)).is_empty()
  prove y.record.files.filter(name => b.is_unreadable(name)).is_empty()
  if a.sessions.has(id) { records_agree(a.sessions[id], b.sessions[id]) }
  mends_agree(id, y.record, y.record, a, b)
  prove if shared_ids.has_lost_a_ticket(id, y.record, a) {
    shared_ids.has_lost_a_ticket(id, x.record, a)
  }

  second_step_is_idle(x, y, s, t, design, now)
}

// Adding up. The two ledgers may list their sessions in different orders.

proof fn counts_no_more(a: Map<Text, Session>, b: Map<Text, Session>, version: Text) {
  require same_sessions(a, b)
  claim a.values().count(one => one.counts_for(version))
    <= b.values().count(one => one.counts_for(version))

  xs = a.entry_list().filter(entry => entry.value.counts_for(version))
  ys = b.entry_list().filter(entry => entry.value.counts_for(version))
  prove every x in xs {
    any y in ys { y.key == x.key }
  }

  pigeonhole(xs, entry => entry.key, ys.map(entry => entry.key))
}

proof fn totals_agree(a: Map<Text, Session>, b: Map<Text, Session>, version: Text) {
  require same_sessions(a, b)
  claim same_total(version, a, b)

  counts_no_more(a, b, version)
  counts_no_more(b, a, version)
}

// Ranking

proof fn rivals_agree(a: Map<Text, Session>, b: Map<Text, Session>, id: Text, version: Text) {
  require same_sessions(a, b)
  claim sample.has_completed(id, version, a) == sample.has_completed(id, version, b)
  claim sample.rivals_ahead(id, version, a).size == sample.rivals_ahead(id, version, b).size

  prove every other: Text {
    sample.has_completed(other, version, a) == sample.has_completed(other, version, b)
  }

  prove every other: Text {
    sample.is_ahead(other, id, a) == sample.is_ahead(other, id, b)
  }

  (xs, ys) = (sample.rivals_ahead(id, version, a), sample.rivals_ahead(id, version, b))
  prove every x in xs { ys.has(x) }
  prove every y in ys { xs.has(y) }
  sample.same_size(xs, ys)
}

proof fn standings_agree(a: Map<Text, Session>, b: Map<Text, Session>, id: Text, design: Study) {
  require same_sessions(a, b)
  claim sample.standing_of(id, design, a) == sample.standing_of(id, design, b)

  if design.planned_per_version is some(plan) {
    prove every version in design.versions {
      sample.is_spare(id, version, plan, a) == sample.is_spare(id, version, plan, b)
    } by {
      rivals_agree(a, b, id, version)
    }
  }
}

proof fn samples_agree(a: Map<Text, Session>, b: Map<Text, Session>, design: Study) {
  require same_sessions(a, b)
  claim same_sample(design, a, b)

  prove every id: Text {
    sample.standing_of(id, design, a) == sample.standing_of(id, design, b)
  } by {
    standings_agree(a, b, id, design)
  }
}
