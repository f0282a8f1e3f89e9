// A model lab, which runs the real watcher on a fake disk. Beside its files it keeps the truth
// about each person, which it never works out by reading them.
import clock { FakeClock, FakeRandom }
import file_details
import io
import json { Json }
import system { FakeDisk, FileTime }
import ./helpers { at, small_study }
import ./sessions { Status }

with Fs, Disk, FileInfo, FileControl = FakeDisk.new()

const header = "session,booth,ticket,version,time,trial,attention,score\n"
const booths: List<Text> = ["b1", "b2"]

data Offer is Json { ticket: Text, version: Text }

type Lab {
  watcher: Watcher,
  offers: Map<Text, Offer> = Map(),  // what each booth was offered after the last pass
  files: List<File> = [],
  people: List<Person> = [],
  names_used: Size = 0,
  now: Moment = at(1000h),
}

type File { owner: Size, name: Text, text: Text, is_excluded: Bool = false }

type Person {
  offer: Offer,
  booth: Text,
  file: Size,
  last_seen: Moment,
  done: Size = 0,
  has_failed: Bool = false,
}

type Step =
  | seat(is_first_booth: Bool)
  | answer(person: u8, attention: u8, score: Int)
  | resume_in_new_file(person: u8)
  | copy_file(file: u8)
  | rename_file(file: u8)
  | move_across(file: u8)  // into the exclusion folder, or back
  | restart
  | wait_minutes(u8)

fn start_watcher() -> Watcher {
  Watcher.new("lab", small_study(), StatusFolder.create("lab"))
}

fn Lab.open() -> Lab {
  io.make_folders("lab/data")
  io.make_folders("lab/excluded")
  var lab = Lab { watcher: start_watcher() }
  lab.pass()
  lab
}

// Every other name lacks .csv, and a new name may sort before or after the old ones.
fn Lab.new_name(edit self) -> Text {
  @names_used += 1
  "{@names_used * 7 % 10}-{@names_used}{if @names_used % 2 == 0 { ".csv" } else { "" }}"
}

fn File.path(self) -> Path {
  "lab/{if @is_excluded { "excluded" } else { "data" }}/{@name}"
}

fn Lab.set_date(self, file: File) {
  file_details.set_times(file.path(), FileTime.of(@now), FileTime.of(@now))
}

fn Lab.add_file(edit self, take file: File) -> Size {
  io.save(file.path(), file.text)
  @set_date(file)
  @files.push(file)
  @files.size - 1
}

fn Lab.new_file(edit self, owner: Size) -> Size {
  name = @new_name()
  @add_file(File { owner, name, text: header })
}

fn Lab.move_file(edit self, index: Size, take moved: File) {
  io.rename(@files[index].path(), moved.path())
  @files[index] = moved
}

fn Lab.write_row(edit self, who: Size, rest: Str) {
  Person { offer, booth, file, .. } = @people[who]
  line = "p{who},{booth},{offer.ticket},{offer.version},{@now},{rest}\n"
  io.append_lines(@files[file].path(), line)
  @set_date(@files[file])
  @files[file].text.add(line)
  @people[who].last_seen = @now
}

fn Lab.play(edit self, step: Step) {
  @now += 1s
  match step {
    :seat(is_first_booth) => {
      booth = if is_first_booth { "b1" } else { "b2" }
      offer = copy (@offers.get(booth) else return)
      file = @new_file(@people.size)
      @people.push(Person { offer, booth, file, last_seen: @now })
      @write_row(@people.size - 1, ",,")
    }
    :wait_minutes(minutes) => @now += 1m * (Int(minutes) % 12)
    :restart => @watcher = start_watcher()
    _ if @people.is_empty() => {}
    :answer(person, attention, score) => {
      who = Int(person) % @people.size
      is_failure = attention % 8 == 7
      @people[who].done += 1
      if is_failure { @people[who].has_failed = true }
      @write_row(who, "{@people[who].done},{if is_failure { "fail" } else { "pass" }},{score}")
    }
    :resume_in_new_file(person) => {
      who = Int(person) % @people.size
      file = @new_file(who)
      @people[who].file = file
      @write_row(who, ",,")
    }
    :copy_file(file) => {
      name = @new_name()
      _ = @add_file(File { ..@files[Int(file) % @files.size], name })
    }
    :rename_file(file) => {
      (index, name) = (Int(file) % @files.size, @new_name())
      @move_file(index, File { ..@files[index], name })
    }
    :move_across(file) => {
      index = Int(file) % @files.size
      @move_file(index, File { ..@files[index], is_excluded: not @files[index].is_excluded })
    }
  }
}

fn Lab.is_excluded(self, who: Size) -> Bool {
  @files.any(file => file.owner == who and file.is_excluded)
}

fn Lab.is_working(self, who: Size) -> Bool {
  @people[who].done < 3 and @now - @people[who].last_seen < 10m and not @is_excluded(who)
}

fn Lab.true_status(self, who: Size) -> Status {
  if @is_excluded(who) { return :excluded }
  if @people[who].has_failed { return :failed }
  if @people[who].done >= 3 { return :complete }
  if @is_working(who) { :running } else { :abandoned }
}

// Has the watcher make one pass, and compares what the booths and the staff are told with the
// truth.
fn Lab.pass(edit self) {
  shown = with Clock = FakeClock { ms: @now.ms(), frozen: true } { @watcher.pass() }
  var totals = Map.of(small_study().versions, version => (copy version, 0)), busy = Set<Text>()
  expect @watcher.state.sessions.size == @people.size
  for who, person in @people {
    status = @true_status(who)
    expect @watcher.state.sessions["p{who}"].status == status
    if status is :complete | :running { totals.increment(person.offer.version) }
    if @is_working(who) { busy.add(person.booth) }
  }

  @check_offers(edit totals, busy)
  for line in shown.lines()[1..3] { expect line.ends_with(" {totals[line[..1]]}") }

  expect @watcher.status.load() == @watcher.state
  expect @watcher.scanner.scan() == Scanner.new("lab").scan()
  for file in @files { expect io.read_text(file.path()) == file.text }
}

fn offer_at(booth: Str) -> Offer? {
  file: Path = "lab/status/next/{booth}.json"
  if io.exists(file) { json.decode<Offer>(io.read(file)) } else { none }
}

// Adds the reserved places to the totals.
fn Lab.check_offers(edit self, edit totals: Map<Text, Int>, busy: Set<Text>) {
  @offers.retain((_, offer) => not @people.any(person => person.offer == offer))
  for _, offer in @offers { totals.increment(offer.version) }

  for booth in booths {
    if @offers.has(booth) or busy.has(booth) {
      expect offer_at(booth) == @offers.get(booth)
      continue
    }

    offer = offer_at(booth) else panic("{booth} is free, and has no offer")
    expect totals[offer.version] == min(totals["A"], totals["B"])
    expect not @people.any(person => person.offer.ticket == offer.ticket)
    totals.increment(offer.version)
    @offers[booth] = offer
  }

  expect @watcher.state.reserved.size == @offers.size
}

fn lab_after(steps: [Step]) -> Lab {
  var lab = Lab.open()
  for step in steps {
    lab.play(step)
    lab.pass()
  }

  lab
}

test "whatever happens in the lab, the watcher agrees with the truth" (steps: List<Step>) {
  _ = lab_after(steps)
}

fn ledger_after(steps: [Step]) -> Ledger {
  with Random = FakeRandom.new() {
    with Fs, Disk, FileInfo, FileControl = FakeDisk.new() { lab_after(steps).watcher.state }
  }
}

test "with the same luck, other scores lead to the same ledger" (steps: List<Step>, score: Int) {
  rescored = steps.map(step => {
    if step is :answer(person, attention, _) { Step.answer(person, attention, score) } else { step }
  })

  expect ledger_after(rescored) == ledger_after(steps)
}
