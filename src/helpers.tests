import ./digest { Digest }
import ./evidence { Source, TrialFile }
import ./sessions { Record }
import ./study { Study }

pub fn small_study() -> Study {
  Study { versions: ["A", "B"], booths: ["b1", "b2"], trials: 3 }
}

pub fn at(time: Duration) -> Moment { Moment.epoch() + time }

// A session in version A and booth b1, which has done this many trials by this time.
pub fn record_after(trials: Size, time: Duration) -> Record {
  Record {
    versions: ["A"],
    booth: "b1",
    trial_count: trials,
    first_missing_trial: trials + 1,
    failed_checks: Set(),
    newest_row: at(time),
    last_heard: at(time),
    files: ["data/a.csv"],
    is_excluded: false,
  }
}

// A trial file that has the required columns, and these rows.
pub fn file_of(name: Str, modified: Moment, lines: [Text]) -> TrialFile {
  source = Source { name, modified, is_excluded: name.starts_with("excluded/") }
  header = "session,booth,ticket,version,time,trial,attention\n"
  contents = header + lines.map(line => "{line}\n").join("")
  TrialFile { source, digest: Frozen.of(Digest.of(contents).0) }
}
