// What all the trial files together say about each session.
import ./digest { Digest, Facts, Leader, Summary }
import ./study { Positive }

pub data Source {
  name: Text,  // the file's path in the lab's folder
  modified: Moment,
  is_excluded: Bool,
}

pub data TrialFile { source: Source, digest: Frozen<Digest> }

// A leading row, with the date of its file.
pub data Mark<Rank> { row: Leader<Rank>, written: Moment }

// Of two copies of a row, the older file's is the one that says when it was written. The booth only
// breaks a tie, which the order of the files' names would do otherwise.
fn Mark.is_replaced_by<Rank: Ordered>(self, other: Mark<Rank>) -> Bool {
  if other.row.rank != @row.rank { return other.row.rank > @row.rank }
  if other.written != @written { return other.written < @written }
  other.row.booth < @row.booth
}

pub data Evidence {
  facts: Facts,
  newest: Mark<Moment>,
  furthest: Mark<Int>,
  files: List<Text>,
  is_excluded: Bool,
}

fn Evidence.of(summary: Summary, source: Source) -> Evidence {
  Evidence {
    facts: summary.facts,
    newest: Mark { row: summary.newest, written: source.modified },
    furthest: Mark { row: summary.furthest, written: source.modified },
    files: [source.name],
    is_excluded: source.is_excluded,
  }
}

fn Evidence.merge(edit self, other: Evidence) {
  // A fact is there once if any file has it, and a second file can't hide it.
  claim every fact: digest.Fact {
    @facts.has(fact) == ((old @facts).has(fact) or other.facts.has(fact))
  }

  claim @is_excluded == (old @is_excluded or other.is_excluded)

  // A later copy doesn't make the session look recent.
  claim if other.newest.row.rank <= old @newest.row.rank
      and other.newest.written >= old @newest.written {
    @newest.row.rank == old @newest.row.rank and @newest.written == old @newest.written
  }

  @facts.add_all(other.facts)
  if @newest.is_replaced_by(other.newest) { @newest = other.newest }
  if @furthest.is_replaced_by(other.furthest) { @furthest = other.furthest }
  @files.extend(other.files)
  @is_excluded = @is_excluded or other.is_excluded
}

// Returns where and when the session was last at work. If a booth's clock is slow or is put back,
// its rows don't look the newest, but a further trial still shows that they are.
pub fn Evidence.last_activity(self) -> (Text, Moment) {
  if @furthest.written > @newest.written {
    (@furthest.row.booth, @furthest.written)
  } else {
    (@newest.row.booth, @newest.written)
  }
}

pub fn Evidence.first_missing_trial(self) -> Positive {
  claim not @facts.trials.has(result) and every trial in 1..result { @facts.trials.has(trial) }

  var next: Positive = 1
  while @facts.trials.has(next) { next += 1 }
  next
}

// All that the ledger is told. Sessions are known by their IDs, and never by a file.
pub data Findings {
  sessions: Map<Text, Evidence> = Map(),
  unreadable: List<Text> = [],  // files and folders whose contents are unknown
}

pub fn Findings.is_unreadable(self, file: Str) -> Bool {
  @unreadable.any(name => file == name or file.starts_with("{name}/"))
}

pub fn Findings.of(files: [TrialFile], take unreadable: List<Text>) -> Findings {
  var sessions = Map<Text, Evidence>()
  for file in files { add_file(edit sessions, file) }
  Findings { sessions, unreadable }
}

fn add_file(edit all: Map<Text, Evidence>, file: TrialFile) {
  for id, summary in file.digest.sessions {
    more = Evidence.of(summary, file.source)
    if edit all.get(id) is some(known) { known.merge(more) } else { all[id] = more }
  }
}
