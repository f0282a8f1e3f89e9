import ./helpers { at, record_after, small_study }

fn started(record: Record) -> Session { Session.new(record, small_study(), at(0s)) }

fn Session.see(edit self, record: Record?, time: Duration) -> Status {
  @follow(Sighting { record }, small_study(), at(time))
  @status
}

test "a quiet session is abandoned after exactly the study's time, and can be resumed" {
  var session = started(record_after(1, 0s))
  expect session.see(record_after(1, 0s), 10m - 1us) == :running
  expect session.see(record_after(1, 0s), 10m) == :abandoned and not session.was_resumed
  expect session.see(record_after(2, 1h), 1h) == :running and session.was_resumed
  expect session.see(record_after(3, 2h), 100h) == :complete
}

test "a session that starts over is running while it repeats its trials" {
  var session = started(record_after(2, 0s))
  expect session.see(record_after(2, 0s), 1h) == :abandoned
  expect session.see(record_after(each(1, 2), 1h), 1h) == :running
}

test "a newer copy doesn't revive a session" {
  var session = started(record_after(1, 0s))
  expect session.see(Record { ..record_after(1, 0s), last_heard: at(1h) }, 1h) == :abandoned
}

test "a file that's dated in the future doesn't run for ever" {
  future = record_after(1, 9000h)
  var session = started(future)
  expect session.status == :running and session.see(future, 10m) == :abandoned
}

test "a session goes on running when its booth's clock is put back" {
  var session = started(Record { ..record_after(1, 0s), newest_row: at(9000h) })
  expect session.see(Record { ..record_after(2, 9m), newest_row: at(9000h) }, 15m) == :running
}

test "someone who fails a check stops counting, but stays in the booth" {
  record = Record { ..record_after(1, 0s), failed_checks: Set.of([:in_trial(1)]) }
  expect record.judge(small_study(), at(0s)) == :failed
  expect record.occupies("b1", small_study(), at(0s))
  expect not record.occupies("b2", small_study(), at(0s))
  expect record.judge(Study { ..small_study(), allowed_failed_checks: 1 }, at(0s)) == :running
}

test "writing over the file doesn't undo a failed check" {
  var session = started(Record { ..record_after(1, 0s), failed_checks: Set.of([:in_trial(1)]) })
  expect session.see(record_after(3, 5m), 5m) == :failed
}

test "two versions, or an unknown one, make a session invalid" {
  versions = each("A B", "C", "?!").words().map(word => copy word)
  expect started(Record { ..record_after(3, 0s), versions }).status == :invalid
}

test "an exclusion frees the booth, and can be taken back" {
  excluded = Record { ..record_after(1, 0s), is_excluded: true }
  var session = started(record_after(1, 0s))
  expect session.see(excluded, 1s) == :excluded
  expect not session.record.occupies("b1", small_study(), at(1s))
  expect session.see(record_after(1, 0s), 2s) == :running
}

test "rows that disappear are given up after a minute, and count again if they come back" {
  var session = started(record_after(3, 0s))
  (left, verdict) = each<(Record?, Status)>((none, :missing), (record_after(1, 0s), :abandoned))
  expect session.see(left, 1h) == :complete and session.see(left, 1h + 59s) == :complete
  expect session.see(left, 1h + 1m) == verdict
  expect session.see(record_after(3, 0s), 2h) == :complete
  expect session.see(left, 3h) == :complete
}

test "a session keeps its record for as long as its file can't be read" {
  var session = started(record_after(3, 0s))
  for time in [1h, 2h] {
    session.follow(
      Sighting { record: none, unreadable_files: ["data/a.csv"] },
      small_study(),
      at(time),
    )
  }

  expect session.status == :complete
}

test "new rows don't lift an exclusion whose file can't be read" {
  var session = started(Record { ..record_after(1, 0s), files: ["excluded/a"], is_excluded: true })
  sighting = Sighting { record: record_after(3, 1m), unreadable_files: ["excluded/a"] }
  session.follow(sighting, small_study(), at(1m))
  expect session.status == :excluded and session.record.files == ["data/a.csv", "excluded/a"]
  expect session.see(record_after(3, 1m), 2m) == :complete
}

test "a failed check counts at once, even while other rows are lost" {
  var session = started(record_after(3, 0s))
  expect session.see(Record { ..record_after(1, 0s), failed_checks: Set.of([:in_trial(1)]) }, 1s)
    == :failed
  expect session.see(record_after(3, 0s), 2s) == :failed
}

test "a start moves earlier at once and never later, whether rows come, stay or go" {
  var session = started(Record { ..record_after(2, 0s), started: each(some(at(9s)), none) })
  record = record_after(each(1, 2, 3), 0s)
  _ = session.see(Record { ..record, started: at(5s) }, 1s)
  expect session.record.started == at(5s)

  for time in [1h, 2h] {
    _ = session.see(each(some(Record { ..record, started: at(7s) }), none), time)
    expect session.record.started == at(5s)
  }
}

test "a mark that disappears is given up after a minute, even if a later one is left" {
  marked = Record { ..record_after(2, 0s), end_mark: 1 }
  (left, verdict) = each<(Int?, Status)>((none, :running), (2, :complete), (3, :running))
  edited = Record { ..marked, end_mark: left }
  var session = started(marked)
  expect session.see(edited, 1s) == :complete and session.see(edited, 1m) == :complete
  expect session.record.end_mark == 1
  expect session.see(edited, 1m + 1s) == verdict and session.record.end_mark == left
  expect session.see(marked, 2m) == :complete and session.see(edited, 5m) == :complete
}

test "a new mark counts at once, even while other rows are lost or can't be read" {
  var session = started(Record { ..record_after(2, 0s), end_mark: each(none, some(3)) })
  expect session.see(record_after(2, 0s), 1h) == :abandoned
  record = Record { ..record_after(2, each(0s, -1s)), end_mark: 2 }
  unreadable_files = each<List<Text>>([], ["data/b.csv"])
  session.follow(Sighting { record, unreadable_files }, small_study(), at(1h))
  expect session.status == :complete and not session.was_resumed
}
