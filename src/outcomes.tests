import csv
import ./helpers { at, small_study }

// Each pair is what one trial has in the lab's two columns.
fn sheet_of(answers: [(Text, Text)]) -> Sheet {
  var lines = List<List<Text>>()
  for index, (first, last) in answers {
    attention = if index == 4 { "fail" } else { "" }
    lines.push([
      first,
      "p{index / 3}",
      "b1",
      "t",
      "A",
      "{index}",
      "{index % 3 + 1}",
      attention,
      last,
      if index == 7 { "yes" } else { "" },
    ])
  }

  Sheet {
    source: Source { name: "data/a.csv", modified: at(0s), is_excluded: false },
    header: [
      "rt", "Session", "booth", "ticket", "version", "time", "trial", "attention", "answer",
      "ends_session",
    ],
    lines,
  }
}

// The proof begins with cells, and this covers the step before it.
test "a file with any answers is digested as the proof supposes" (answers: List<(Text, Text)>) {
  sheet = sheet_of(answers)
  var writer = csv.Writer.for_programs(',', each(:lf, :crlf))
  for cells in [sheet.header] + sheet.lines { writer.write_row(cells) }

  (all, problems) = Digest.of(writer.take_text())
  expect all == file_of(sheet).digest.value and problems.is_empty()
  expect all.sessions.size == answers.size.ceil_div(3)
}

test "the pass that the proof is about counts sessions, and draws by its luck" {
  files = files_of([sheet_of(List.filled(6, ("", "")))])
  roll = each(0, 1)
  luck = Luck { numbers: [roll, 0], tokens: [] }
  state = after_pass(Ledger {}, files, [], small_study(), at(0s), luck)
  expect state.sessions["p0"].status == :complete and state.sessions["p1"].status == :failed
  expect state.reserved.map(one => copy one.version) == ["B", ["A", "B"][roll]]
}
