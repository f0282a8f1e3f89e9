// The proof that what people answered never influences an assignment. Nothing here is run.
import ./digest { Digest }
import ./evidence { Findings, Source, TrialFile }
import ./ledger { Ledger }
import ./rows { BadHeader, Header, Reading }
import ./study { Study }

// A trial file that has been split into cells.
pub data Sheet { source: Source, header: List<Text>, lines: List<List<Text>> }

spec fn differ_only_in_outcomes(a: Sheet, b: Sheet) -> Bool {
  a.source == b.source
    and a.header == b.header
    and a.lines.size == b.lines.size
    and every at in 0..a.lines.size { rows.agree_where_needed(a.header, a.lines[at], b.lines[at]) }
}

// Whatever is in the lab's own columns, the same luck gives the same ledger, and so the same
// verdicts and assignments. That carries over to the next pass, which begins from it.
pub proof fn outcomes_never_matter(
  state: Ledger,
  a: [Sheet],
  b: [Sheet],
  unreadable: List<Text>,
  design: Study,
  now: Moment,
  luck: Luck,
) {
  require a.size == b.size, every at in 0..a.size { differ_only_in_outcomes(a[at], b[at]) }
  claim identical(
    after_pass(state, files_of(a), unreadable, design, now, luck),
    after_pass(state, files_of(b), unreadable, design, now, luck),
  )

  prove every at in 0..a.size { identical(file_of(a[at]), file_of(b[at])) } by {
    files_agree(a[at], b[at])
  }
}

proof fn files_agree(a: Sheet, b: Sheet) {
  require differ_only_in_outcomes(a, b)
  claim identical(file_of(a), file_of(b))

  if Header.of(a.header) returns header {
    prove every at in 0..a.lines.size {
      identical(header.read(a.lines[at]), header.read(b.lines[at]))
    } by {
      // All the rest follows from this, since nothing after it sees a cell.
      rows.outcome_is_ignored(header, a.lines[at], b.lines[at])
    }
  }
}

// These make the calls that the scanner and the watcher do.

fn files_of(sheets: [Sheet]) -> List<TrialFile> { sheets.map(file_of) }

fn file_of(sheet: Sheet) -> TrialFile {
  all = digest_of(readings_of(Header.of(sheet.header), sheet.lines)) catch BadHeader { .. } {
    Digest {}
  }

  TrialFile { source: sheet.source, digest: Frozen.of(all) }
}

fn readings_of(header: Header, lines: [List<Text>]) -> List<Reading> {
  lines.map(cells => header.read(cells))
}

fn digest_of(readings: [Reading]) -> Digest {
  var all = Digest {}
  for reading in readings {
    if reading is :row(row) { all.add(row) }
  }

  _ = all.drop_run_on_rows()
  all
}

fn after_pass(
  take state: Ledger,
  files: [TrialFile],
  unreadable: List<Text>,
  design: Study,
  now: Moment,
  take luck: Luck,
) -> Ledger {
  with Random = take luck { state.update(Findings.of(files, unreadable), design, now) }
  state
}

// All the answers that Random is going to give.
pub data Luck { numbers: List<Int>, tokens: List<List<u8>> }

Luck is Random {
  fn below(edit self, n: Int) -> Int {
    if @numbers.pop() is some(number) and 0 <= number < n { number } else { 0 }
  }

  fn bytes(edit self, n: Int) -> List<u8> {
    if @tokens.pop() is some(token) and token.size == n { token } else { List.filled(n, u8(0)) }
  }
}
