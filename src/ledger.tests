import ./digest { Digest }
import ./evidence { Source, TrialFile }
import ./helpers { at, small_study }

const header = "session,booth,ticket,version,time,trial,attention\n"

fn file_of(name: Str, lines: Str, modified: Moment) -> TrialFile {
  source = Source { name, modified, is_excluded: false }
  TrialFile { source, digest: Frozen.of(Digest.of(header + lines).0) }
}

test "a used assignment is closed in its session's name" {
  var ledger = Ledger {}
  ledger.update(Findings {}, small_study(), at(0s))
  used = copy ledger.reserved[0]
  file = file_of("data/a.csv", "ann,b1,{used.ticket},{used.version},1,,\n", at(1s))
  ledger.update(Findings.of([file], []), small_study(), at(1s))
  expect ledger.closed == [Closed { assignment: used, used_by: "ann" }]
}

test "an assignment is withdrawn when its booth or its version leaves the study" {
  var ledger = Ledger {}
  ledger.update(Findings {}, small_study(), at(0s))
  ledger.update(Findings {}, Study { versions: ["C"], booths: ["b1"], trials: 3 }, at(1s))
  expect ledger.reserved.size == 1 and ledger.assignment_of("b1")?.version == "C"
  expect ledger.closed.size == 2 and ledger.closed.all(one => one.used_by is none)
}

test "someone who quit yesterday isn't running because their booth's file has grown since" {
  lines = "ann,b1,t1,A,0,1,\nbob,b1,t2,B,86398,1,\nbob,b1,t2,B,86399,2,\nbob,b1,t2,B,86400,3,\n"
  var ledger = Ledger {}
  ledger.update(Findings.of([file_of("data/b1.csv", lines, at(24h))], []), small_study(), at(24h))
  expect ledger.sessions["ann"].status == :abandoned and ledger.assignment_of("b1") is not none
}

data Turn { person: u8, pause_in_minutes: u8 }
type Layout = by_person | by_booth | all_in_one

test "a session is timed from its own last row, however files are shared" (turns: List<Turn>) {
  layout = each(Layout.all)
  error_of_b1 = each(0h, -5h, 5h)
  var now = at(100h), last_rows = Map<Text, Moment>(), contents = Map<Text, (Text, Moment)>()
  for index, turn in turns {
    now += 1m * Int(turn.pause_in_minutes)
    (id, booth) = ("p{turn.person % 6}", "b{turn.person % 2 + 1}")
    name = match layout {
      :by_person => copy id
      :by_booth => copy booth
      :all_in_one => "all"
    }

    time = if booth == "b1" { now + error_of_b1 } else { now }
    contents[name] = ("{contents.get(name)?.0 else ""}{id},{booth},,A,{time},{index + 1},\n", now)
    last_rows[id] = now
  }

  var ledger = Ledger {}
  files = contents.map((name, held) => file_of(name, held.0, held.1))
  ledger.update(Findings.of(files, []), small_study(), now)
  for id, written in last_rows {
    // One booth's rows can't date another's, since their clocks may differ.
    heard = ledger.sessions[id].record.last_heard
    expect if layout is :all_in_one { heard >= written } else { heard == written }
  }
}
