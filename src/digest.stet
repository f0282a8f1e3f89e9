// What one trial file's rows say about each session. Nothing here knows the file's name or date, so
// a copy has the same digest as its original.
import ./rows { Row }
import ./trial_file

// An attention check is known by its trial, or by its row's time if it has none. Neither depends on
// the file that the row is in.
pub type Check = in_trial(Int) | unnumbered(Moment)

// These are all sets, so a row that turns up again adds nothing.
pub data Facts {
  versions: Set<Text> = Set(),
  tickets: Set<Text> = Set(),
  trials: Set<Int> = Set(),
  failed_checks: Set<Check> = Set(),
  end_marks: Set<Int> = Set(),  // the trials that a booth marked as the last
}

pub type Fact = version(Text) | ticket(Text) | trial(Int) | failed_check(Check) | end_mark(Int)

pub spec fn Facts.has(self, fact: Fact) -> Bool {
  match fact {
    :version(version) => @versions.has(version)
    :ticket(ticket) => @tickets.has(ticket)
    :trial(trial) => @trials.has(trial)
    :failed_check(check) => @failed_checks.has(check)
    :end_mark(trial) => @end_marks.has(trial)
  }
}

spec fn states(row: Row, fact: Fact) -> Bool {
  match fact {
    :version(version) => row.version == version
    :ticket(ticket) => row.ticket == ticket and ticket != ""
    :trial(trial) => row.trial is some(number) and number == trial
    :failed_check(:in_trial(trial)) => row.has_failed_check and row.trial == trial
    :failed_check(:unnumbered(time)) =>
      row.has_failed_check and row.trial is none and row.time == time
    :end_mark(trial) => row.ends_session and row.trial == trial
  }
}

fn Facts.add(edit self, row: Row) {
  claim every fact: Fact { @has(fact) == ((old self).has(fact) or states(row, fact)) }

  // No failed check goes unrecorded, whatever else its row has or lacks.
  claim if row.has_failed_check { not @failed_checks.is_empty() }

  @versions.add(row.version)
  if row.ticket != "" { @tickets.add(row.ticket) }
  if row.trial is some(trial) { @trials.add(trial) }
  if row.ends_session and row.trial is some(trial) { @end_marks.add(trial) }
  if row.has_failed_check {
    @failed_checks.add(
      if row.trial is some(trial) { :in_trial(trial) } else { :unnumbered(row.time) }
    )
  }
}

pub fn Facts.add_all(edit self, other: Facts) {
  claim every fact: Fact { @has(fact) == ((old self).has(fact) or other.has(fact)) }

  @versions.add_all(other.versions)
  @tickets.add_all(other.tickets)
  @trials.add_all(other.trials)
  @failed_checks.add_all(other.failed_checks)
  @end_marks.add_all(other.end_marks)
}

// The row of a session that ranks highest in some way.
pub data Leader<Rank> { rank: Rank, booth: Text }

pub data Summary {
  facts: Facts = Facts {},
  row_count: Int = 0,
  started: Moment,         // the earliest time in any row
  newest: Leader<Moment>,  // the row with the latest time, by its booth's clock
  furthest: Leader<Int>,   // the row with the highest trial, or 0 if there's none yet
  last: Leader<Moment>,    // the row that's last in the file, whatever its time
}

pub data Digest {
  sessions: Map<Text, Summary> = Map(),
  last_times: Map<Text, Moment> = Map(),  // the time of each booth's last row
}

// How long the file went on growing after a session's last row. Only the same booth's rows can show
// that, since another's clock may differ.
pub fn Digest.time_after(self, summary: Summary) -> Duration {
  claim result >= 0s

  Leader { rank: time, booth } = summary.last
  if @last_times.get(booth) is some(end) and end > time { end - time } else { 0s }
}

spec fn Digest.has(self, id: Str, fact: Fact) -> Bool {
  @sessions.get(id) is some(summary) and summary.facts.has(fact)
}

pub fn Digest.add(edit self, row: Row) {
  // A row adds what it states to its own session, and nothing else.
  claim every id: Text {
    @sessions.has(id) == ((old @sessions).has(id) or id == row.session)
  }

  claim every id: Text {
    every fact: Fact {
      @has(id, fact) == ((old self).has(id, fact) or (id == row.session and states(row, fact)))
    }
  }

  claim @sessions[row.session].row_count == ((old @sessions).get(row.session)?.row_count else 0) + 1
  claim every id, summary in old @sessions { @sessions[id].row_count >= summary.row_count }

  // Its session starts no later than it does, and no other session's start moves.
  claim @sessions[row.session].started
    == min((old @sessions).get(row.session)?.started else row.time, row.time)
  claim every id, summary in old @sessions {
    id == row.session or @sessions[id].started == summary.started
  }

  @last_times[row.booth] = row.time
  timed = Leader { rank: row.time, booth: row.booth }
  edit summary = @sessions.get_or_insert_by(row.session, () => Summary {
    started: row.time,
    newest: timed,
    furthest: Leader { rank: 0, booth: row.booth },
    last: timed,
  })

  summary.facts.add(row)
  summary.row_count += 1
  summary.started = min(summary.started, row.time)
  if row.time >= summary.newest.rank { summary.newest = timed }
  summary.last = timed
  if row.trial is some(trial) and trial >= summary.furthest.rank {
    summary.furthest = Leader { rank: trial, booth: row.booth }
  }
}

// If a crash cuts a row within its ID and the booth goes on in the same file, the next row runs on
// from it, and `ann` reads as `anann`. This leaves out such rows, and returns the IDs they made up.
pub fn Digest.drop_run_on_rows(edit self) -> List<Text> {
  // It changes no session, and can only drop one that has a single row.
  claim every id, summary in @sessions { identical((old @sessions).get(id), some(summary)) }
  claim every id, summary in old @sessions { @sessions.has(id) or summary.row_count == 1 }

  // Looking up each size of ending is quicker than comparing every two sessions.
  sizes = Set.of(@sessions.map((id, _) => id.size))
  made_up = Set.of(@sessions.keys().filter(id => {
    [copy id, without_closing_quote(id)].any(spelling => {
      sizes.any(size => size < spelling.size and @is_row_of(id, spelling.last_bytes(size)))
    })
  }))

  @sessions.retain((id, _) => not made_up.has(id))
  made_up.keys()
}

// A quoted ID that runs on from half of another keeps its quotes, as `"an"ann"` does.
fn without_closing_quote(id: Str) -> Text {
  inside = id.strip_suffix(`"`) else return id
  inside.replace(`""`, `"`).trim()
}

// Two people can share a ticket too, so two IDs with one row each are taken to be two people if the
// longer one's has a trial or a failed check.
fn Digest.is_row_of(self, id: Str, other_id: Str) -> Bool {
  lone = @sessions[id]
  other = @sessions.get(other_id) else return false
  lone.row_count == 1
    and lone.facts.tickets.has_any(other.facts.tickets)
    and (other.row_count > 1
      or (lone.facts.trials.is_empty() and lone.facts.failed_checks.is_empty()))
}

// Also returns what was wrong with the rows that were left out.
pub fn Digest.of(contents: [u8]) -> (Digest, List<Text>) {
  // The digest is given nothing but what Header.read picks out.
  claim before Digest.add(_, row) {
    last rows.Header.read returned reading and reading == :row(row)
  }

  var all = Digest {}
  report = trial_file.read(contents, row => all.add(row))
  run_on = all.drop_run_on_rows().map(id => {
    // A power cut can put any number of zeros before the ID.
    "the row of {id.last_bytes(60)} runs on from half of another"
  })

  (all, report.problems + run_on)
}
