// What the trial files say about each session. It's all kept in sets, so a row that turns up again
// in a copy adds nothing.
import ./rows { Row }
import ./study { Positive }
import ./trial_file

pub data Source {
  name: Text,  // the file's path in the lab's folder
  modified: Moment,
  is_excluded: Bool,
}

// The row of a session that ranks highest in some way. `written` is the date of its file.
pub data Mark<Rank> { rank: Rank, booth: Text, written: Moment }

// Of two copies of a row, the older file's is the one that says when it was written. The booth only
// breaks a tie, which the order of the files' names would do otherwise.
fn Mark.is_replaced_by<Rank: Ordered>(self, other: Mark<Rank>) -> Bool {
  if other.rank != @rank { return other.rank > @rank }
  if other.written != @written { return other.written < @written }
  other.booth < @booth
}

pub data Evidence {
  versions: Set<Text> = Set(),
  tickets: Set<Text> = Set(),
  trials: Set<Int> = Set(),
  failed_checks: Set<Int> = Set(),  // the numbers of those trials
  newest: Mark<Moment>,             // the row with the latest time, by its booth's clock
  furthest: Mark<Int>,              // the row with the highest trial, or 0 if there's none yet
  files: List<Text>,
  is_excluded: Bool,
}

fn Evidence.add_row(edit self, row: Row, written: Moment) {
  @versions.add(row.version)
  @tickets.add(row.ticket)
  if row.trial is some(trial) {
    @trials.add(trial)
    if row.has_failed_check { @failed_checks.add(trial) }
  }

  if row.time >= @newest.rank { @newest = Mark { rank: row.time, booth: row.booth, written } }
  if row.trial is some(trial) and trial >= @furthest.rank {
    @furthest = Mark { rank: trial, booth: row.booth, written }
  }
}

fn Evidence.merge(edit self, other: Evidence) {
  // A trial or a failure is there once if any file has it, and a second file can't hide it.
  claim every trial: Int {
    @trials.has(trial) == ((old @trials).has(trial) or other.trials.has(trial))
  }

  claim every trial: Int {
    @failed_checks.has(trial) == ((old @failed_checks).has(trial) or other.failed_checks.has(trial))
  }

  claim @is_excluded == (old @is_excluded or other.is_excluded)

  // A later copy doesn't make the session look recent.
  claim if other.newest.rank <= old @newest.rank and other.newest.written >= old @newest.written {
    @newest == Mark { ..old @newest, booth: @newest.booth }
  }

  @versions.add_all(other.versions)
  @tickets.add_all(other.tickets)
  @trials.add_all(other.trials)
  @failed_checks.add_all(other.failed_checks)
  if @newest.is_replaced_by(other.newest) { @newest = other.newest }
  if @furthest.is_replaced_by(other.furthest) { @furthest = other.furthest }
  @files.extend(other.files)
  @is_excluded = @is_excluded or other.is_excluded
}

// Returns where and when the session was last at work. If a booth's clock is slow or is put back,
// its rows don't look the newest, but a further trial still shows that they are.
pub fn Evidence.last_activity(self) -> (Text, Moment) {
  if @furthest.written > @newest.written {
    (@furthest.booth, @furthest.written)
  } else {
    (@newest.booth, @newest.written)
  }
}

pub fn Evidence.first_missing_trial(self) -> Positive {
  claim not @trials.has(result) and every trial in 1..result { @trials.has(trial) }

  var next: Positive = 1
  while @trials.has(next) { next += 1 }
  next
}

// What was found in one file, or in several. Sessions are known by their IDs, and never by a file.
pub data Findings {
  sessions: Map<Text, Evidence> = Map(),
  problems: List<Text> = [],
  unreadable: List<Text> = [],  // files and folders whose contents are unknown
}

pub fn Findings.is_unreadable(self, file: Str) -> Bool {
  @unreadable.any(name => file == name or file.starts_with("{name}/"))
}

pub fn Findings.of_file(source: Source, contents: [u8]) -> Findings {
  var sessions = Map<Text, Evidence>()
  report = trial_file.read(contents, row => {
    edit found = sessions.get_or_insert_by(row.session, () => Evidence {
      newest: Mark { rank: row.time, booth: row.booth, written: source.modified },
      furthest: Mark { rank: 0, booth: row.booth, written: source.modified },
      files: [source.name],
      is_excluded: source.is_excluded,
    })

    found.add_row(row, source.modified)
  })

  Findings { sessions, problems: summarize(source.name, report.problems) }
}

// A booth that makes one mistake usually makes it in every row, so a file gets only one line.
fn summarize(name: Str, problems: [Text]) -> List<Text> {
  first = problems.first() else return []
  more = if problems.size > 1 { " (and {problems.size - 1} more)" } else { "" }
  ["{name}: {first}{more}"]
}

pub fn Findings.merge(edit self, other: Findings) {
  for id, more in other.sessions {
    if edit @sessions.get(id) is some(known) { known.merge(more) } else { @sessions[id] = more }
  }

  @problems.extend(other.problems)
  @unreadable.extend(other.unreadable)
}
