import ./helpers { at, file_of }

fn merged(files: [TrialFile]) -> Findings { Findings.of(files, []) }

test "one file may hold several sessions" {
  found = merged([
    file_of("data/b1.csv", at(9s), [
      "ann,b1,t1,A,1,1,", "bob,b1,t2,B,2,1,fail", "ann,b1,t1,A,3,2,",
    ]),
  ])
  expect found.sessions.keys() == ["ann", "bob"]
  expect found.sessions["ann"].first_missing_trial() == 3
  expect found.sessions["ann"].facts.failed_checks.is_empty()
  expect found.sessions["bob"].facts.failed_checks == Set.of([:in_trial(1)])
}

test "a copy adds no session, trial or failure, and isn't newer than its original" {
  lines: List<Text> = ["ann,b1,t1,A,1,1,fail", "ann,b1,t1,A,2,2,"]
  var files: List<TrialFile> = [
    file_of("data/ann.csv", at(2s), lines),
    file_of("data/copy.csv", at(500s), lines),
    file_of("data/early-copy.csv", at(1s), lines[..1]),
  ]
  files.swap(0, each(0..3))
  found = merged(files)
  ann = found.sessions["ann"]
  expect found.sessions.size == 1
    and ann.facts.trials.size == 2
    and ann.facts.failed_checks.size == 1
  expect ann.newest.written == Moment.from_seconds(2) and ann.files.size == 3
}

test "a session that's resumed in another booth is joined up, and keeps its failed check" {
  ann = copy merged([
    file_of("data/a.csv", at(2s), ["ann,b1,t1,A,1,1,", "ann,b1,t1,A,2,2,fail"]),
    file_of("data/b.csv", at(9s), ["ann,b2,t1,A,8,2,pass", "ann,b2,t1,A,9,3,"]),
  ]).sessions["ann"]
  expect ann.first_missing_trial() == 4
    and ann.facts.failed_checks.size == 1
    and ann.newest.row.booth == "b2"
}

test "a gap is found, whatever order the trials came in" {
  found = merged([
    file_of("data/a.csv", at(3s), ["ann,b1,t1,A,1,4,", "ann,b1,t1,A,2,1,", "ann,b1,t1,A,3,2,"]),
  ])
  expect found.sessions["ann"].first_missing_trial() == 3
}

test "one excluded file excludes the session" {
  lines: List<Text> = ["ann,b1,t1,A,1,1,"]
  found = merged([file_of("excluded/a.csv", at(1s), lines), file_of("data/a.csv", at(1s), lines)])
  expect found.sessions["ann"].is_excluded
}

test "a further trial shows activity, though its booth's clock is behind" {
  before: List<Text> = ["ann,b1,t1,A,5000,1,"]
  after = each(before + ["ann,b1,t1,A,4000,2,"], ["ann,b2,t1,A,4000,2,"])
  found = merged([file_of("data/a.csv", at(1s), before), file_of("data/b.csv", at(900s), after)])
  booth = if after.size == 2 { "b1" } else { "b2" }
  expect found.sessions["ann"].last_activity() == (booth, Moment.from_seconds(900))
}

test "the order of the files doesn't decide between two rows of the same time" {
  (a, b) = (
    file_of("data/a", at(1s), ["ann,b1,t1,A,1,1,"]),
    file_of("data/b", at(1s), ["ann,b2,t1,A,1,2,"]),
  )
  expect merged([a, b]).sessions["ann"].last_activity()
    == merged([b, a]).sessions["ann"].last_activity()
}

test "a session starts at its earliest row, wherever that is" {
  var files: List<TrialFile> = [
    file_of("data/a.csv", at(9s), ["ann,b1,t1,A,7,,", "bob,b1,t2,B,1,,"]),
    file_of("excluded/b.csv", at(9s), ["ann,b1,t1,A,8,1,", "ann,b1,t1,A,5,2,", "ann,b1,t1,A,2,0,"]),
  ]
  files.swap(0, each(0, 1))
  expect merged(files).sessions["ann"].started == Moment.from_seconds(5)
}
