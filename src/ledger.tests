import ./digest { Digest }
import ./evidence { Source, TrialFile }
import ./helpers { at, small_study }

const header = "session,booth,ticket,version,time,trial,attention\n"

fn file_of(name: Str, lines: Str, modified: Moment) -> TrialFile {
  source = Source { name, modified, is_excluded: false }
  TrialFile { source, digest: Frozen.of(Digest.of(header + lines).0) }
}

test "a used assignment is closed in its session's name" {
  var ledger = Ledger {}
  ledger.update(Findings {}, small_study(), at(0s))
  used = copy ledger.reserved[0]
  file = file_of("data/a.csv", "ann,b1,{used.ticket},{used.version},1,,\n", at(1s))
  ledger.update(Findings.of([file], []), small_study(), at(1s))
  expect ledger.closed == [Closed { assignment: used, used_by: "ann" }]
}

test "an assignment is withdrawn when its booth or its version leaves the study" {
  var ledger = Ledger {}
  ledger.update(Findings {}, small_study(), at(0s))
  ledger.update(Findings {}, Study { versions: ["C"], booths: ["b1"], trials: 3 }, at(1s))
  expect ledger.reserved.size == 1 and ledger.assignment_of("b1")?.version == "C"
  expect ledger.closed.size == 2 and ledger.closed.all(one => one.used_by is none)
}

test "someone who quit yesterday isn't running because their booth's file has grown since" {
  lines = "ann,b1,t1,A,0,1,\nbob,b1,t2,B,86398,1,\nbob,b1,t2,B,86399,2,\nbob,b1,t2,B,86400,3,\n"
  var ledger = Ledger {}
  ledger.update(Findings.of([file_of("data/b1.csv", lines, at(24h))], []), small_study(), at(24h))
  expect ledger.sessions["ann"].status == :abandoned and ledger.assignment_of("b1") is not none
}
