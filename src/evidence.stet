// What all the trial files together say about each session.
import ./digest { Digest, Fact, Facts, Leader, Summary }
import ./study { Positive }

pub data Source {
  name: Text,  // the file's path in the lab's folder
  modified: Moment,
  is_excluded: Bool,
}

pub data TrialFile { source: Source, digest: Frozen<Digest> }

// A leading row, and when its session last wrote to that file.
pub data DatedRow<Rank> { row: Leader<Rank>, written: Moment }

// Of two copies of a row, the older file's is the one that says when it was written. The booth only
// breaks a tie, which the order of the files' names would do otherwise.
fn DatedRow.is_replaced_by<Rank: Ordered>(self, other: DatedRow<Rank>) -> Bool {
  if other.row.rank != @row.rank { return other.row.rank > @row.rank }
  if other.written != @written { return other.written < @written }
  other.row.booth < @row.booth
}

pub data Evidence {
  facts: Facts,
  started: Moment,
  newest: DatedRow<Moment>,
  furthest: DatedRow<Int>,
  files: List<Text>,
  is_excluded: Bool,
}

fn Evidence.of(summary: Summary, file: TrialFile) -> Evidence {
  spec date = file.source.modified - file.digest.time_after(summary)
  claim result.facts == summary.facts and result.is_excluded == file.source.is_excluded
  claim result.newest.written == date and result.furthest.written == date
  claim result.started == summary.started

  // A booth may keep all its sessions in one file, whose date is then only the latest one's.
  written = file.source.modified - file.digest.time_after(summary)
  Evidence {
    facts: summary.facts,
    started: summary.started,
    newest: DatedRow { row: summary.newest, written },
    furthest: DatedRow { row: summary.furthest, written },
    files: [file.source.name],
    is_excluded: file.source.is_excluded,
  }
}

fn Evidence.merge(edit self, other: Evidence) {
  // A fact is there once if any file has it, and a second file can't hide it.
  claim every fact: Fact {
    @facts.has(fact) == ((old @facts).has(fact) or other.facts.has(fact))
  }

  claim @is_excluded == (old @is_excluded or other.is_excluded)
  claim @started == min(old @started, other.started)

  // A later copy doesn't make the session look recent.
  claim if other.newest.row.rank <= old @newest.row.rank
      and other.newest.written >= old @newest.written {
    @newest.row.rank == old @newest.row.rank and @newest.written == old @newest.written
  }

  @facts.add_all(other.facts)
  @started = min(@started, other.started)
  if @newest.is_replaced_by(other.newest) { @newest = other.newest }
  if @furthest.is_replaced_by(other.furthest) { @furthest = other.furthest }
  @files.extend(other.files)
  @is_excluded = @is_excluded or other.is_excluded
}

// Returns where and when the session was last at work. If a booth's clock is slow or is put back,
// its rows don't look the newest, but a further trial still shows that they are.
pub fn Evidence.last_activity(self) -> (Text, Moment) {
  if @furthest.written > @newest.written {
    (@furthest.row.booth, @furthest.written)
  } else {
    (@newest.row.booth, @newest.written)
  }
}

pub fn Evidence.first_missing_trial(self) -> Positive {
  claim not @facts.trials.has(result) and every trial in 1..result { @facts.trials.has(trial) }

  var next: Positive = 1
  while @facts.trials.has(next) { next += 1 }
  next
}

// All that the ledger is told. Sessions are known by their IDs, and never by a file.
pub data Findings {
  sessions: Map<Text, Evidence> = Map(),
  unreadable: List<Text> = [],  // files and folders whose contents are unknown
}

pub fn Findings.is_unreadable(self, file: Str) -> Bool {
  // A file can't be read if it's listed, or a folder above it is.
  claim result == any name in @unreadable {
    file == name or (file.starts_with(name) and file.size > name.size and file[name.size] == '/')
  }

  @unreadable.any(name => file.starts_with(name) and file.get(name.size) is none | some('/'))
}

// Returns the first session whose rows name this ticket.
pub fn Findings.user_of(self, ticket: Str) -> Text? {
  for id, seen in @sessions {
    if seen.facts.tickets.has(ticket) { return id }
  }

  none
}

// What a file would show of a session if it were the only one.
pub spec fn TrialFile.evidence_of(self, id: Str) -> Evidence? {
  Evidence.of(try @digest.sessions.get(id), self)
}

// `whole` has all that `part` does, so joining them would change only its list of files.
pub spec fn includes(whole: Evidence, part: Evidence) -> Bool {
  (every fact: Fact {
    if part.facts.has(fact) { whole.facts.has(fact) }
  })
    and (whole.is_excluded or not part.is_excluded)
    and whole.started <= part.started
    and not whole.newest.is_replaced_by(part.newest)
    and not whole.furthest.is_replaced_by(part.furthest)
}

// All that `seen` has is in one of the files.
pub spec fn comes_from(seen: Evidence, id: Str, files: [TrialFile]) -> Bool {
  (every fact: Fact {
    if seen.facts.has(fact) {
      any file in files { file.evidence_of(id) is some(part) and part.facts.has(fact) }
    }
  })
    and (not seen.is_excluded
      or any file in files { file.evidence_of(id) is some(part) and part.is_excluded })
    and (any file in files {
      file.evidence_of(id) is some(part) and part.started == seen.started
    })
    and (any file in files {
      file.evidence_of(id) is some(part) and part.newest == seen.newest
    })
    and (any file in files {
      file.evidence_of(id) is some(part) and part.furthest == seen.furthest
    })
}

// Nothing that a file shows is lost, and nothing is made up.
pub spec fn Findings.sum_up(self, files: [TrialFile]) -> Bool {
  (every file in files {
    every id: Text {
      if file.evidence_of(id) is some(part) {
        @sessions.get(id) is some(seen) and includes(seen, part)
      }
    }
  }) and every id, seen in @sessions { comes_from(seen, id, files) }
}

pub fn Findings.of(files: [TrialFile], take unreadable: List<Text>) -> Findings {
  claim result.sum_up(files)
  claim result.unreadable == old unreadable

  var sessions = Map<Text, Evidence>()
  for at, file in files {
    invariant every earlier in files[..at] {
      every id: Text {
        if earlier.evidence_of(id) is some(part) {
          sessions.get(id) is some(seen) and includes(seen, part)
        }
      }
    }

    invariant every id, seen in sessions { comes_from(seen, id, files) }

    add_file(edit sessions, file)
  }

  Findings { sessions, unreadable }
}

spec fn is_join(both: Evidence, a: Evidence, b: Evidence) -> Bool {
  (every fact: Fact {
    both.facts.has(fact) == (a.facts.has(fact) or b.facts.has(fact))
  })
    and both.is_excluded == (a.is_excluded or b.is_excluded)
    and both.started == min(a.started, b.started)
    and both.newest == (if a.newest.is_replaced_by(b.newest) { b.newest } else { a.newest })
    and both.furthest
      == (if a.furthest.is_replaced_by(b.furthest) { b.furthest } else { a.furthest })
}

spec fn is_joined(both: Evidence?, a: Evidence?, b: Evidence?) -> Bool {
  known = a else return identical(both, b)
  more = b else return identical(both, a)
  both is some(all) and is_join(all, known, more)
}

fn add_file(edit all: Map<Text, Evidence>, file: TrialFile) {
  claim every id: Text {
    is_joined(all.get(id), (old all).get(id), file.evidence_of(id))
  }

  for id, summary in file.digest.sessions {
    more = Evidence.of(summary, file)
    if edit all.get(id) is some(known) { known.merge(more) } else { all[id] = more }
  }
}
