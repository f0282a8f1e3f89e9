import ./digest { Digest }
import ./evidence { Source, TrialFile }
import ./helpers { at, small_study }

test "a used assignment is closed in its session's name" {
  var ledger = Ledger {}
  ledger.update(Findings {}, small_study(), at(0s))
  used = copy ledger.reserved[0]
  source = Source { name: "data/a.csv", modified: at(1s), is_excluded: false }
  contents = "session,booth,ticket,version,time,trial,attention\n"
    + "ann,b1,{used.ticket},{used.version},1,,\n"
  file = TrialFile { source, digest: Frozen.of(Digest.of(contents).0) }
  ledger.update(Findings.of([file], []), small_study(), at(1s))
  expect ledger.closed == [Closed { assignment: used, used_by: "ann" }]
}

test "an assignment is withdrawn when its booth or its version leaves the study" {
  var ledger = Ledger {}
  ledger.update(Findings {}, small_study(), at(0s))
  ledger.update(Findings {}, Study { versions: ["C"], booths: ["b1"], trials: 3 }, at(1s))
  expect ledger.reserved.size == 1 and ledger.assignment_of("b1")?.version == "C"
  expect ledger.closed.size == 2 and ledger.closed.all(one => one.used_by is none)
}
