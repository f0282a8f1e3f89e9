// Finds and reads the trial files below data/ and excluded/. A file is known by its header and not
// by its name, since people rename them to anything.
import io
import ./digest { Digest }
import ./evidence { Findings, Source, TrialFile }
import ./rows { BadHeader }
import ./trial_file

table Area | folder_name: Str {
  active   | "data"
  excluded | "excluded"
}

// Remembers what each file held, so that only those that have changed are read again.
pub type Scanner { lab: Path, known: Map<Text, Known> = Map() }

type Known { stat: io.Stat, file: TrialFile, problem: Text? }

// The problems are only for the staff to read. A line number can depend on what someone answered,
// so they're kept out of what the ledger is told.
pub data Scan { found: Findings, problems: List<Text> }

pub fn Scanner.new(lab: Path) -> Scanner { Scanner { lab } }

// Fails if data/ or excluded/ can't be listed. Trouble with anything in them is in the result.
pub fn Scanner.scan(edit self) -> Scan {
  // A file that's moved during one look may be missed in both places, but the next look finds it.
  // Finding it under both names does no harm.
  var present = Set<Text>(), unreadable = Map<Text, Text>()
  for _ in 0..2 {
    for area in Area.all { @look(area, edit present, edit unreadable) }
  }

  @known.retain((name, _) => present.has(name))

  names = present.keys().sorted()
  Scan {
    found: Findings.of(names.map(name => copy @known[name].file), unreadable.keys()),
    problems: names.filter_map(name => copy @known[name].problem)
      + unreadable.map((name, reason) => "{name}: can't be read: {reason}"),
  }
}

fn Scanner.look(edit self, area: Area, edit present: Set<Text>, edit unreadable: Map<Text, Text>) {
  top: Path = "{@lab}/{area.folder_name}"
  entries = io.walk(top, below => not is_hidden(below), on_failure: (below, e) => {
    unreadable["{area.folder_name}/{below}"] = "{e.reason}"
  })

  for entry in entries {
    if is_hidden(entry.name) { continue }
    name = "{area.folder_name}/{entry.name}"
    if entry.stat.kind is :link { unreadable[name] = "links aren't followed" }
    if entry.stat.kind is not :file { continue }

    if @known.get(name)?.stat != entry.stat {
      source = Source {
        name,
        modified: entry.stat.modified.moment(),
        is_excluded: area is :excluded,
      }

      (digest, problem) = read_file(entry.path, name) catch e {
        if e.reason is :canceled { fail e }
        if e.reason is not :missing { unreadable[name] = "{e.reason}" }
        continue
      }

      file = TrialFile { source, digest: Frozen.of(digest) }
      @known[name] = Known { stat: entry.stat, file, problem }
    }

    present.add(name)

    // It was put there to exclude someone, and may have done so before it was edited.
    if area is :excluded and @known[name].file.digest.sessions.is_empty() {
      unreadable[name] = "it has no valid trial rows"
    }
  }
}

// This leaves out a desktop's trash, and the temporary files of editors and of rsync.
fn is_hidden(below: Str) -> Bool { below.starts_with(".") or below.contains("/.") }

fn read_file(path: Path, name: Str) -> (Digest, Text?) {
  is_csv = name.lower_ascii().ends_with(".csv")
  (all, problems) = digest_of(io.open(path), is_csv) catch BadHeader { column } {
    if not is_csv { return (Digest {}, none) }
    return (Digest {}, "{name}: the header needs exactly one column named {column}")
  }

  (all, summarize(name, problems))
}

const start_size = 1 << 16

// Recordings may be kept beside the trial files, even as CSV, and are too large to read whole.
fn digest_of(file: io.File, is_csv: Bool) -> (Digest, List<Text>) {
  if not is_csv or file.size() > start_size {
    var start = List.filled(start_size, u8(0))
    size = file.read_at(0, edit start)
    has_header = trial_file.starts_with_header(start[..size])
    if not has_header and not is_csv { return (Digest {}, []) }
  }

  Digest.of(file.read_all())
}

// A booth that makes one mistake usually makes it in every row, so a file gets only one line.
fn summarize(name: Str, problems: [Text]) -> Text? {
  first = try problems.first()
  more = if problems.size > 1 { " (and {problems.size - 1} more)" } else { "" }
  "{name}: {first}{more}"
}
