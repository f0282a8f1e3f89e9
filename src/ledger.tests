import clock { FakeRandom }
import ./evidence { Source }
import ./helpers { at, small_study }
import ./sessions { Status }

const header = "session,booth,ticket,version,time,trial,attention,score\n"

// A lab in memory. Beside its files it keeps the truth about each person, which it never works out
// from those files.
type Lab {
  ledger: Ledger = Ledger {},
  files: List<File> = [],
  people: List<Person> = [],
  now: Moment = at(0s),
}

type File { owner: Size, text: Text, modified: Moment, is_excluded: Bool = false }

type Person {
  assignment: Assignment,
  file: Size,
  last_seen: Moment,
  done: Size = 0,
  has_failed: Bool = false,
}

type Step =
  | seat(is_first_booth: Bool)
  | answer(person: u8, attention: u8, score: Int)
  | resume_in_new_file(person: u8)
  | copy_file(file: u8)
  | move_across(file: u8)  // into the exclusion folder, or back
  | wait_minutes(u8)

fn Lab.write_row(edit self, who: Size, rest: Str) {
  edit person = @people[who]
  edit file = @files[person.file]
  Assignment { booth, ticket, version, .. } = person.assignment
  file.text.add("p{who},{booth},{ticket},{version},{@now},{rest}\n")
  file.modified = @now
  person.last_seen = @now
}

fn Lab.play(edit self, step: Step) {
  @now += 1s
  match step {
    :seat(is_first_booth) => {
      assignment =
        copy (@ledger.assignment_of(if is_first_booth { "b1" } else { "b2" }) else return)
      @people.push(Person { assignment, file: @files.size, last_seen: @now })
      @files.push(File { owner: @people.size - 1, text: header, modified: @now })
      @write_row(@people.size - 1, ",,")
    }
    :wait_minutes(minutes) => @now += 1m * (Int(minutes) % 12)
    _ if @people.is_empty() => {}
    :answer(person, attention, score) => {
      who = Int(person) % @people.size
      is_failure = attention % 8 == 7
      @people[who].done += 1
      if is_failure { @people[who].has_failed = true }
      @write_row(who, "{@people[who].done},{if is_failure { "fail" } else { "pass" }},{score}")
    }
    :resume_in_new_file(person) => {
      who = Int(person) % @people.size
      @people[who].file = @files.size
      @files.push(File { owner: who, text: header, modified: @now })
      @write_row(who, ",,")
    }
    :copy_file(file) => @files.push(File { ..@files[Int(file) % @files.size], modified: @now })
    :move_across(file) => {
      edit moved = @files[Int(file) % @files.size]
      moved.is_excluded = not moved.is_excluded
    }
  }
}

// Every file has a new name at each pass.
fn Lab.pass(edit self) {
  var found = Findings {}
  for index, file in @files {
    name = "{index}-{@now}"
    source = Source { name, modified: file.modified, is_excluded: file.is_excluded }
    found.merge(Findings.of_file(source, file.text))
  }

  @ledger.update(found, small_study(), @now)
}

fn Lab.is_excluded(self, who: Size) -> Bool {
  @files.any(file => file.owner == who and file.is_excluded)
}

fn Lab.is_working(self, who: Size) -> Bool {
  @people[who].done < 3 and @now - @people[who].last_seen < 10m and not @is_excluded(who)
}

fn Lab.true_status(self, who: Size) -> Status {
  if @is_excluded(who) { return :excluded }
  if @people[who].has_failed { return :failed }
  if @people[who].done >= 3 { return :complete }
  if @is_working(who) { :running } else { :abandoned }
}

fn Lab.check(self, waiting_before: [Assignment]) {
  var totals = Map.of_pairs([("A", 0), ("B", 0)]), busy = Set<Text>()
  expect @ledger.sessions.size == @people.size
  for who, person in @people {
    status = @true_status(who)
    expect @ledger.sessions["p{who}"].status == status
    if status is :complete | :running { totals.increment(person.assignment.version) }
    if @is_working(who) { busy.add(person.assignment.booth) }
  }

  unused = waiting_before.filter(one => not @people.any(person => person.assignment == one))
  expect @ledger.reserved.first_items(unused.size) == unused
  for index, one in @ledger.reserved {
    if index >= unused.size {
      expect totals[one.version] == min(totals["A"], totals["B"]) and not busy.has(one.booth)
    }

    totals.increment(one.version)
  }

  for booth in ["b1", "b2"] {
    count = @ledger.reserved.count(one => one.booth == booth)
    expect count == 1 or (count == 0 and busy.has(booth))
  }
}

test "whatever happens in the lab, the ledger agrees with the truth" (steps: List<Step>) {
  var lab = Lab {}
  lab.pass()
  for step in steps {
    waiting_before = copy lab.ledger.reserved
    lab.play(step)
    lab.pass()
    lab.check(waiting_before)
  }

  expect json.decode_saved<Ledger>(json.encode(lab.ledger)) == lab.ledger
}

test "a used assignment is closed in its session's name" {
  var lab = Lab {}
  lab.pass()
  lab.play(:seat(true))
  lab.pass()
  expect lab.ledger.closed == [Closed { assignment: lab.people[0].assignment, used_by: "p0" }]
}

test "an assignment is withdrawn when its booth or its version leaves the study" {
  var ledger = Ledger {}
  ledger.update(Findings {}, small_study(), at(0s))
  ledger.update(Findings {}, Study { versions: ["C"], booths: ["b1"], trials: 3 }, at(1s))
  expect ledger.reserved.size == 1 and ledger.assignment_of("b1")?.version == "C"
  expect ledger.closed.size == 2 and ledger.closed.all(one => one.used_by is none)
}

fn ledger_after(steps: [Step]) -> Ledger {
  var lab = Lab {}
  with Random = FakeRandom.new() {
    lab.pass()
    for step in steps {
      lab.play(step)
      lab.pass()
    }
  }

  lab.ledger
}

test "with the same luck, other scores lead to the same ledger" (steps: List<Step>, score: Int) {
  rescored = steps.map(step => {
    if step is :answer(person, attention, _) { Step.answer(person, attention, score) } else { step }
  })

  expect ledger_after(rescored) == ledger_after(steps)
}
