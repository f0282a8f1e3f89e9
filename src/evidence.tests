fn file(name: Str, modified: Int, lines: [Text]) -> TrialFile {
  source = Source {
    name,
    modified: Moment.epoch() + 1s * modified,
    is_excluded: name.starts_with("excluded/"),
  }

  header = "session,booth,ticket,version,time,trial,attention\n"
  contents = header + lines.map(line => "{line}\n").join("")
  TrialFile { source, digest: Frozen.of(Digest.of(contents).0) }
}

fn merged(files: [TrialFile]) -> Findings { Findings.of(files, []) }

test "one file may hold several sessions" {
  found = merged([
    file("data/b1.csv", 9, ["ann,b1,t1,A,1,1,", "bob,b1,t2,B,2,1,fail", "ann,b1,t1,A,3,2,"]),
  ])
  expect found.sessions.keys() == ["ann", "bob"]
  expect found.sessions["ann"].first_missing_trial() == 3
  expect found.sessions["ann"].facts.failed_checks.is_empty()
  expect found.sessions["bob"].facts.failed_checks == Set.of([:in_trial(1)])
}

test "a copy adds no session, trial or failure, and isn't newer than its original" {
  lines: List<Text> = ["ann,b1,t1,A,1,1,fail", "ann,b1,t1,A,2,2,"]
  var files: List<TrialFile> = [
    file("data/ann.csv", 2, lines),
    file("data/copy.csv", 500, lines),
    file("data/early-copy.csv", 1, lines[..1]),
  ]
  files.swap(0, each(0..3))
  found = merged(files)
  ann = found.sessions["ann"]
  expect found.sessions.size == 1
    and ann.facts.trials.size == 2
    and ann.facts.failed_checks.size == 1
  expect ann.newest.written == Moment.from_seconds(2) and ann.files.size == 3
}

test "a session that's resumed in another booth is joined up, and keeps its failed check" {
  ann = copy merged([
    file("data/a.csv", 2, ["ann,b1,t1,A,1,1,", "ann,b1,t1,A,2,2,fail"]),
    file("data/b.csv", 9, ["ann,b2,t1,A,8,2,pass", "ann,b2,t1,A,9,3,"]),
  ]).sessions["ann"]
  expect ann.first_missing_trial() == 4
    and ann.facts.failed_checks.size == 1
    and ann.newest.row.booth == "b2"
}

test "a gap is found, whatever order the trials came in" {
  found =
    merged([file("data/a.csv", 3, ["ann,b1,t1,A,1,4,", "ann,b1,t1,A,2,1,", "ann,b1,t1,A,3,2,"])])
  expect found.sessions["ann"].first_missing_trial() == 3
}

test "one excluded file excludes the session" {
  lines: List<Text> = ["ann,b1,t1,A,1,1,"]
  found = merged([file("excluded/a.csv", 1, lines), file("data/a.csv", 1, lines)])
  expect found.sessions["ann"].is_excluded
}

test "a further trial shows activity, though its booth's clock is behind" {
  before: List<Text> = ["ann,b1,t1,A,5000,1,"]
  after = each(before + ["ann,b1,t1,A,4000,2,"], ["ann,b2,t1,A,4000,2,"])
  found = merged([file("data/a.csv", 1, before), file("data/b.csv", 900, after)])
  booth = if after.size == 2 { "b1" } else { "b2" }
  expect found.sessions["ann"].last_activity() == (booth, Moment.from_seconds(900))
}

test "the order of the files doesn't decide between two rows of the same time" {
  (a, b) = (file("data/a", 1, ["ann,b1,t1,A,1,1,"]), file("data/b", 1, ["ann,b2,t1,A,1,2,"]))
  expect merged([a, b]).sessions["ann"].last_activity()
    == merged([b, a]).sessions["ann"].last_activity()
}

test "a session starts at its earliest row, wherever that is" {
  var files: List<TrialFile> = [
    file("data/a.csv", 9, ["ann,b1,t1,A,7,,", "bob,b1,t2,B,1,,"]),
    file("excluded/b.csv", 9, ["ann,b1,t1,A,8,1,", "ann,b1,t1,A,5,2,", "ann,b1,t1,A,2,0,"]),
  ]
  files.swap(0, each(0, 1))
  expect merged(files).sessions["ann"].started == Moment.from_seconds(5)
}
