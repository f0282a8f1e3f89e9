import ./helpers { at, file_of, small_study }

test "a used assignment is closed in its session's name" {
  var ledger = Ledger {}
  ledger.update(Findings {}, small_study(), at(0s))
  used = copy ledger.reserved[0]
  file = file_of("data/a.csv", at(1s), ["ann,b1,{used.ticket},{used.version},1,,"])
  ledger.update(Findings.of([file], []), small_study(), at(1s))
  expect ledger.closed == [Closed { assignment: used, used_by: "ann" }]
}

test "an assignment is withdrawn when its booth or its version leaves the study" {
  var ledger = Ledger {}
  ledger.update(Findings {}, small_study(), at(0s))
  ledger.update(Findings {}, Study { versions: ["C"], booths: ["b1"], trials: 3 }, at(1s))
  expect ledger.reserved.size == 1 and ledger.assignment_of("b1")?.version == "C"
  expect ledger.closed.size == 2 and ledger.closed.all(one => one.used_by is none)
}

test "someone who quit yesterday isn't running because their booth's file has grown since" {
  lines: List<Text> = [
    "ann,b1,t1,A,0,1,", "bob,b1,t2,B,86398,1,", "bob,b1,t2,B,86399,2,", "bob,b1,t2,B,86400,3,",
  ]
  var ledger = Ledger {}
  ledger.update(Findings.of([file_of("data/b1.csv", at(24h), lines)], []), small_study(), at(24h))
  expect ledger.sessions["ann"].status == :abandoned and ledger.assignment_of("b1") is not none
}

data Turn { person: u8, pause_in_minutes: u8 }
type Layout = by_person | by_booth | all_in_one

test "a session is timed from its own last row, however files are shared" (turns: List<Turn>) {
  layout = each(Layout.all)
  error_of_b1 = each(0h, -5h, 5h)
  var now = at(100h), last_rows = Map<Text, Moment>(), contents = Map<Text, (Moment, List<Text>)>()
  for index, turn in turns {
    now += 1m * Int(turn.pause_in_minutes)
    (id, booth) = ("p{turn.person % 6}", "b{turn.person % 2 + 1}")
    name = match layout {
      :by_person => copy id
      :by_booth => copy booth
      :all_in_one => "all"
    }

    time = if booth == "b1" { now + error_of_b1 } else { now }
    line = "{id},{booth},,A,{time},{index + 1},"
    contents[name] = (now, (contents.get(name)?.1 else []) + [line])
    last_rows[id] = now
  }

  var ledger = Ledger {}
  files = contents.map((name, held) => file_of(name, held.0, held.1))
  ledger.update(Findings.of(files, []), small_study(), now)
  for id, written in last_rows {
    // One booth's rows can't date another's, since their clocks may differ.
    heard = ledger.sessions[id].record.last_heard
    expect if layout is :all_in_one { heard >= written } else { heard == written }
  }
}

// Ann writes one row, and before the next pass the staff may move files that she has left.
data Beat { row: NextRow, chores: List<Chore>, is_after_a_pause: Bool }
type NextRow = trial | resume | start_over    // The last two are in the other booth.
data Chore { file: u8, takes_it_away: Bool }  // If not, it's moved or put back, and is dated anew.
data Stay { booth: Text, lines: List<Text> = [], date: Moment, is_away: Bool = false }

// Returns her booth after each pass, as the ledger has it and as it really is.
fn booths_after(beats: [Beat], error_of_b2: Duration) -> List<(Text, Text)> {
  design = Study { ..small_study(), trials: 1000 }
  var ledger = Ledger {}, now = at(100h), trial = 0, booths = List<(Text, Text)>()
  var stays: List<Stay> = [Stay { booth: "b1", date: now }]
  for Beat { row, chores, is_after_a_pause } in beats {
    now += if is_after_a_pause { 2m } else { 1s }
    if row is not :trial {
      stays.push(Stay { booth: "b{stays.size % 2 + 1}", date: now })
    }

    if row is :start_over { trial = 0 }
    if row is :trial { trial += 1 }

    current = stays.size - 1
    booth = copy stays[current].booth
    time = if booth == "b2" { now + error_of_b2 } else { now }
    stays[current].lines.push(
      "ann,{booth},t1,A,{time},{if row is :trial { "{trial}" } else { "" }},"
    )
    stays[current].date = now

    now += 1s
    for chore in chores.first_items(if current > 0 { 2 } else { 0 }) {
      edit left = stays[Int(chore.file) % current]
      (left.date, left.is_away) = (now, chore.takes_it_away)
    }

    files = stays.filter(stay => not stay.is_away).map(stay => file_of("a", stay.date, stay.lines))
    ledger.update(Findings.of(files, []), design, now)
    booths.push((ledger.sessions["ann"].record.booth, booth))
  }

  booths
}

test "however her old files are moved, someone is in the booth of her last row" (
  beats: List<Beat>,
) {
  for (believed, actual) in booths_after(beats, 0s) { expect believed == actual }
}

test "moving old files makes no difference in a booth whose clock is slow" (beats: List<Beat>) {
  moved =
    beats.map(beat => Beat { ..beat, chores: beat.chores.filter(one => not one.takes_it_away) })
  unmoved = beats.map(beat => Beat { ..beat, chores: [] })
  expect booths_after(moved, -5h) == booths_after(unmoved, -5h)
}
