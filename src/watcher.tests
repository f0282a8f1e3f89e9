// A model lab, which runs the real watcher on a fake disk. It keeps its own list of the rows in
// each file, and works out from those what the watcher should say, without any of the watcher's
// code.
import clock { FakeClock, FakeRandom }
import file_details
import io
import json { Json }
import random
import system { FakeDisk, FileTime }
import time
import ./helpers { at, small_study }
import ./sessions { Status }
import ./study { Positive }

with Fs, Disk, FileInfo, FileControl = FakeDisk.new()

const header = "session,booth,ticket,version,time,trial,attention,score"
const booths: List<Text> = ["b1", "b2"]

// The half second keeps any two rows from having the same time.
const slowness_of_b2 = 5m + 500ms

data Offer is Json { ticket: Text, version: Text }

type Lab {
  watcher: Watcher?,
  plan: Positive? = none,            // that of the watcher that was started last
  offers: Map<Text, Offer> = Map(),  // what each booth was offered after the last pass
  used_tickets: Set<Text> = Set(),
  files: List<File> = [],
  people: List<Person> = [],
  names_used: Size = 0,
  now: Moment = at(1000h),
}

type Row {
  offer: Offer,
  booth: Text,
  time: Moment,
  trial: Int?,
  has_failed: Bool,
  line: Text,
  is_marked: Bool = false,
}

type File {
  owner: Size,
  name: Text,
  date: Moment,
  rows: List<Row> = [],
  torn: (Row, Size)? = none,  // a last row, and how many of its bytes have been written
  is_open: Bool = true,       // Its owner's next row goes here.
  is_excluded: Bool = false,
  is_away: Bool = false,
  is_locked: Bool = false,   // The watcher may not open its folder.
  is_spoiled: Bool = false,  // Someone has written a note above its header.
}

type Person {
  offer: Offer,
  booth: Text,
  last_trial: Size = 0,
  known: Known? = none,
  failed_checks: Set<Text> = Set(),  // all that were there to be seen at some pass
  times: Set<Moment> = Set(),        // likewise
  tickets: Set<Text> = Set(),        // likewise
  exclusion_ended: Moment? = none,
  newest_rows: List<Row> = [],  // one for each pass that brought news
  highest_trial: Int = 0,       // at any such pass
}

// What the watcher should believe about a person.
type Known {
  rows: List<Row>,
  marks: Set<Int>,
  booth: Text,
  last_heard: Moment,
  is_excluded: Bool,
  places: Set<Text>,  // the folders of the files that this came from
  is_missing: Bool = false,
  lost_rows_at: Moment? = none,
}

type Step =
  | seat(booth: u8)
  | answer(person: u8, attention: u8, score: Int)
  | check(person: u8, attention: u8)        // an attention check that isn't a trial
  | last_answer(person: u8, attention: u8)  // It's marked, if their files have the column.
  | skip_trial(person: u8)
  // Their next answer ends the row, unless they resume.
  | tear(person: u8, attention: u8, size: u8)
  | resume(person: u8, booth: u8, starts_over: Bool)
  | reuse_id(person: u8, booth: u8)  // Someone new is given their ID, and may have no ticket.
  | write_over(person: u8)           // Their program starts again, and empties its file.
  | change_file(file: u8, Change)
  | stop_watcher
  | start_watcher  // This restarts one that's running.
  | set_plan(u8)   // So does this. The plan is from 1 to 3, or there's none.
  | wait_seconds(u8)
  | wait_minutes(u8)

type Change =
  | duplicate(keeps_date: Bool)
  | rename
  | touch
  | move_across  // into the exclusion folder, or back
  | move_away    // out of the lab, or back
  | lock         // or unlock
  | spoil        // or mend
  | delete
  | replace_with(other: u8)
  | edit_mark(row: u8)  // from no to yes, or back
  | give_new_id         // to the rows of this file alone

// The steps

fn start_watcher(plan: Positive?) -> Watcher {
  design = Study { ..small_study(), planned_per_version: plan }
  Watcher.new(LabFolder.open("lab"), design)
}

fn Lab.open(plan: Positive?) -> Lab {
  for folder in ["data", "excluded", "away"] { io.make_folders("lab/{folder}") }
  var lab = Lab { watcher: start_watcher(plan), plan }
  lab.pass()
  lab
}

// Every other name lacks .csv, and a new name may sort before or after the old ones.
fn Lab.new_name(edit self) -> Text {
  @names_used += 1
  "{@names_used * 7 % 10}-{@names_used}{if @names_used % 2 == 0 { ".csv" } else { "" }}"
}

// Each file has a folder to itself.
fn File.folder(self) -> Path {
  area = if @is_away { "away" } else if @is_excluded { "excluded" } else { "data" }
  "lab/{area}/{@name}"
}

fn File.path(self) -> Path { "{@folder()}/{@name}" }

// Every other person's files have ends_session.
fn has_end_column(who: Size) -> Bool { who % 2 == 0 }

fn Row.flip_mark(edit self, owner: Size) {
  if not has_end_column(owner) or @trial is none { return }
  @is_marked = not @is_marked
  @line = "{@line.cut_last(',').0},{if @is_marked { "yes" } else { "no" }}\n"
}

fn File.text(self) -> Text {
  note = if @is_spoiled { "A note\n" } else { "" }
  header_end = if has_end_column(@owner) { ",ends_session\n" } else { "\n" }
  whole = note + header + header_end + @rows.map(row => copy row.line).join("")
  if @torn is some((row, size)) { whole + row.line[..size] } else { whole }
}

// Writes in place, so that the file keeps its identity.
fn File.write(edit self, date: Moment) {
  @date = date
  io.make_folders(@folder())
  var file = io.open_to_write(@path())
  file.resize(0)
  file.add(@text())
  file_details.set_times(@path(), FileTime.of(date), FileTime.of(date))
}

fn Lab.row_for(self, who: Size, trial: Int?, attention: Str, score: Int) -> Row {
  Person { offer, booth, .. } = @people[who]
  rest = "{trial.map(number => "{number}") else ""},{attention},{score}{if has_end_column(who) { "," } else { "" }}"
  time = if booth == "b2" { @now - slowness_of_b2 } else { @now }
  line = "p{who},{booth},{offer.ticket},{offer.version},{time},{rest}\n"
  Row { offer, booth, time, trial, has_failed: attention == "fail", line }
}

fn Lab.next_trial(edit self, who: Size, attention: u8, score: Int) -> Row {
  @people[who].last_trial += 1
  @row_for(who, @people[who].last_trial, if attention % 8 == 7 { "fail" } else { "pass" }, score)
}

// Returns the index of the file that a person is writing, which may have to be a new one.
fn Lab.open_file(edit self, who: Size) -> Size {
  if @files.find_where(file => file.owner == who and file.is_open) is some(index) { return index }
  name = @new_name()
  @files.push(File { owner: who, name, date: @now })
  @files.size - 1
}

fn Lab.add_row(edit self, who: Size, take row: Row) {
  index = @open_file(who)
  @files[index].rows.push(row)
  @files[index].write(@now)
}

// Ends the person's torn row, or else adds their next trial.
fn Lab.answer(edit self, who: Size, attention: u8, score: Int, is_last: Bool = false) {
  index = @open_file(who)
  var row = @files[index].torn.take()?.0 else @next_trial(who, attention, score)
  if is_last { row.flip_mark(who) }
  @add_row(who, row)
}

fn Lab.take_check(edit self, who: Size, attention: u8) {
  index = @open_file(who)
  if @files[index].torn is not none { return }
  @add_row(who, @row_for(who, none, if attention % 3 == 1 { "fail" } else { "pass" }, 0))
}

fn Lab.tear(edit self, who: Size, attention: u8, size: u8) {
  index = @open_file(who)
  if @files[index].torn is not none { return }
  row = @next_trial(who, attention, 0)
  @files[index].torn = (row, row.line.size - 1 - Int(size) % row.line.size)
  @files[index].write(@now)
}

fn Lab.start_session(edit self, who: Size) {
  index = @open_file(who)
  row = @row_for(who, none, "", 0)
  (@files[index].rows, @files[index].torn) = ([row], none)
  @files[index].write(@now)
}

fn Lab.resume(edit self, who: Size, booth: Str, starts_over: Bool) {
  for edit file in @files {
    if file.owner == who { file.is_open = false }
  }

  @people[who].booth = booth
  if starts_over { @people[who].last_trial = 0 }
  @start_session(who)
}

fn Lab.play(edit self, step: Step) {
  @now += 1s
  match step {
    :seat(choice) => {
      booth = booths[Int(choice) % booths.size]
      @people.push(Person { offer: offer_at(booth) else return, booth })
      @start_session(@people.size - 1)
    }
    :stop_watcher => @watcher = none
    :start_watcher => @watcher = start_watcher(@plan)
    :set_plan(choice) => {
      @plan = Positive.of(Int(choice) % 4)
      @watcher = start_watcher(@plan)
    }
    :wait_seconds(seconds) => @now += 1s * (Int(seconds) % 61)
    :wait_minutes(minutes) => @now += 1m * (Int(minutes) % 12)
    :change_file(file, change) => if not @files.is_empty() {
      @change_file(Int(file) % @files.size, change)
    }
    _ if @people.is_empty() => {}
    :answer(person, attention, score) => @answer(@person_for(person), attention, score)
    :last_answer(person, attention) => @answer(@person_for(person), attention, 0, is_last: true)
    :skip_trial(person) => {
      who = @person_for(person)
      @people[who].last_trial += 1
    }
    :check(person, attention) => @take_check(@person_for(person), attention)
    :tear(person, attention, size) => @tear(@person_for(person), attention, size)
    :resume(person, booth, starts_over) => {
      @resume(@person_for(person), booths[Int(booth) % booths.size], starts_over)
    }
    :reuse_id(person, choice) => {
      (who, booth) = (@person_for(person), booths[Int(choice) % booths.size])
      @people[who].offer = offer_at(booth) else Offer { ..@people[who].offer, ticket: "" }
      @resume(who, booth, starts_over: true)
    }
    :write_over(person) => {
      who = @person_for(person)
      @people[who].last_trial = 0
      @start_session(who)
    }
  }
}

// Small numbers choose those who came last.
fn Lab.person_for(self, choice: u8) -> Size { @people.size - 1 - Int(choice) % @people.size }

fn Lab.change_file(edit self, index: Size, change: Change) {
  var file = copy @files[index]
  match change {
    :duplicate(keeps_date) => {
      (file.name, file.is_open) = (@new_name(), false)
      file.write(if keeps_date { file.date } else { @now })
      @files.push(file)
    }
    :rename => {
      name = @new_name()
      @move_file(index, File { ..file, name })
    }
    :touch => @files[index].write(@now)
    :move_across => @move_file(index, File { ..file, is_excluded: not file.is_excluded })
    :move_away => @move_file(index, File { ..file, is_away: not file.is_away })
    :lock => @files[index].is_locked = not file.is_locked
    :spoil => {
      @files[index].is_spoiled = not file.is_spoiled
      @files[index].write(@now)
    }
    :delete => io.remove_tree(@files.remove(index).folder())
    :replace_with(other) => {
      File { owner, rows, torn, .. } = @files[Int(other) % @files.size]
      @files[index] = File { ..file, owner, rows, torn, is_open: false }
      @files[index].write(@now)
    }
    :edit_mark(row) => if not file.rows.is_empty() {
      @files[index].rows[Int(row) % file.rows.size].flip_mark(file.owner)
      @files[index].write(@now)
    }
    :give_new_id => {
      // Someone who hasn't begun may come first, so that the file keeps its columns.
      newcomer = Person { offer: @people[file.owner].offer, booth: @people[file.owner].booth }
      if has_end_column(@people.size) != has_end_column(file.owner) { @people.push(newcomer) }
      (file.owner, file.is_open) = (@people.size, false)
      @people.push(newcomer)
      for edit row in file.rows { row.give_to(file.owner) }
      if edit file.torn is some((row, _)) { row.give_to(file.owner) }
      file.write(@now)
      @files[index] = file
    }
  }
}

fn Row.give_to(edit self, who: Size) { @line = "p{who}{@line[@line.find_or_end(',')..]}" }

fn Lab.move_file(edit self, index: Size, take moved: File) {
  if moved.folder().display() != @files[index].folder().display() {
    io.make_folders(moved.folder())
    io.rename(@files[index].path(), moved.path())
    io.remove(@files[index].folder())
  }

  @files[index] = moved
}

// What the watcher should make of them

fn trials_in(rows: [Row]) -> Set<Int> { Set.of(rows.filter_map(row => row.trial)) }

fn tickets_in(files: [File]) -> List<Text> {
  all = files.flat_map(file => file.rows.map(row => copy row.offer.ticket))
  Set.of(all.filter(ticket => ticket != "")).keys().sorted()
}

fn check_name(row: Row) -> Text { row.trial.map(trial => "trial {trial}") else "{row.time}" }

fn goes_beyond(rows: [Row], others: [Row]) -> Bool {
  rows.any(row => others.all(other => row.time > other.time))
    or trials_in(rows).size > trials_in(others).size
}

// Returns the date of the oldest file that has a row of the highest rank, and that row.
fn first_written(files: [File], rank: fn(Row) -> Int) -> (Moment, Row) {
  all = files.flat_map(file => file.rows.map(row => (file.date, copy row)))
  copy (all.min_by(((date, row)) => (-rank(row), date, row.booth[..])) else panic("there's a row"))
}

// Returns when and where they were last at work, by files that have brought news.
fn Person.locate(edit self, files: [File]) -> (Moment, Text) {
  (time_date, newest) = first_written(files, row => row.time.ms())
  (trial_date, furthest) = first_written(files, row => row.trial else 0)
  by_dates = if trial_date > time_date {
    (trial_date, furthest.booth)
  } else {
    (time_date, newest.booth)
  }

  trial = furthest.trial else 0
  rivals = (@known?.rows else []) + @newest_rows.filter(row => row.booth == newest.booth)
  is_later = rivals.all(row => row.time < newest.time)
  is_further =
    trial > @highest_trial and trials_in(@known?.rows else []).count(done => done <= trial) < trial
  @newest_rows.push(newest)
  @highest_trial = max(@highest_trial, trial)

  known = @known else return by_dates
  if is_later and is_further { return by_dates }
  if is_later { return (time_date, newest.booth) }
  if not is_further { return (by_dates.0, known.booth) }
  if trial_date < known.last_heard {
    (known.last_heard, known.booth)
  } else {
    (trial_date, furthest.booth)
  }
}

fn File.shows_rows(self) -> Bool { not @is_locked and not @is_spoiled and @rows.size > 0 }

fn places_of(files: [File]) -> Set<Text> { Set.of(files.map(file => file.folder().display())) }

// `files` are those that can be read, and hold any of this person's rows. `in_use` has the tickets
// in everyone's.
fn Person.notice(edit self, files: [File], in_use: [Text], locked: Set<Text>, now: Moment) {
  places = places_of(files)
  unreadable = @known?.places.intersection(locked) else Set()
  rows = files.flat_map(file => copy file.rows)
  marks = trials_in(rows.filter(row => row.is_marked))
  is_excluded = files.any(file => file.is_excluded)
  @remember(files)
  is_mended = unreadable.is_empty()
    and @tickets.size >= 2
    and @tickets.any(ticket => in_use.has(ticket) and not tickets_in(files).has(ticket))

  if goes_beyond(rows, @known?.rows else []) {
    (last_heard, booth) = @locate(files)
    stays_excluded = @known?.is_excluded == true and not unreadable.is_empty()
    @known = Known {
      rows,
      marks,
      booth,
      last_heard,
      is_excluded: is_excluded or stays_excluded,
      places: places.union(unreadable),
    }

    if is_mended { @start_afresh(files) }
    return
  }

  edit known = @known else return
  if is_excluded { known.is_excluded = true }
  known.places.add_all(places)
  known.marks.add_all(marks)
  if not unreadable.is_empty() { return }
  if goes_beyond(known.rows, rows) or known.marks.keys().min() != marks.keys().min() {
    since = known.lost_rows_at else now
    known.lost_rows_at = since
    if now - since < 1m { return }
  }

  if rows.is_empty() {
    known.is_missing = true
  } else {
    known = Known {
      rows,
      marks,
      booth: known.booth,
      last_heard: known.last_heard,
      is_excluded,
      places,
    }
  }

  if is_mended { @start_afresh(files) }
}

fn Person.remember(edit self, files: [File]) {
  rows = files.flat_map(file => copy file.rows)
  @failed_checks.extend(rows.filter(row => row.has_failed).map(check_name))
  @times.extend(rows.map(row => row.time))
  @tickets.extend(tickets_in(files))
}

fn Person.start_afresh(edit self, files: [File]) {
  (@failed_checks, @times, @tickets) = (Set(), Set(), Set())
  (@newest_rows, @highest_trial) = ([], 0)
  @remember(files)
}

fn Known.version(self) -> Text { @rows[0].offer.version }

fn Known.has_finished(self) -> Bool {
  [1, 2, 3].all(trial => trials_in(@rows).has(trial) or @marks.any(mark => mark < trial))
}

fn Known.why_complete(self) -> Text {
  if trials_in(@rows).has_all(Set.of([1, 2, 3])) { return "did every trial" }
  "ended early, at trial {@marks.keys().min() else panic("there's a mark")} of 3"
}

fn Known.is_working(self, now: Moment) -> Bool {
  not (@is_excluded or @is_missing or @has_finished()) and now - @last_heard < 10m
}

fn Person.status(self, now: Moment) -> Status? {
  known = try @known
  if known.is_excluded { return :excluded }
  if known.is_missing { return :missing }
  if known.rows.any(row => row.offer.version != known.version()) { return :invalid }
  if not @failed_checks.is_empty() { return :failed }
  if known.has_finished() { return :complete }
  if known.is_working(now) { :running } else { :abandoned }
}

fn Person.has_completed(self, version: Str, now: Moment) -> Bool {
  @status(now) == :complete and @known?.version() == version
}

fn Lab.readable_files(self) -> List<File> {
  @files.filter(file => not file.is_away and file.shows_rows())
}

// Moves the model on by one pass.
fn Lab.notice(edit self) {
  readable = @readable_files()
  in_use = tickets_in(readable)
  @used_tickets.extend(in_use)

  // Nobody can tell whom an excluded file that shows no rows was meant to exclude.
  unknown =
    places_of(@files.filter(file => file.is_locked or (file.is_excluded and not file.shows_rows())))
  for who, edit person in @people {
    was_excluded = person.status(@now) == :excluded
    person.notice(readable.filter(file => file.owner == who), in_use, unknown, @now)
    if was_excluded and person.status(@now) != :excluded { person.exclusion_ended = @now }
  }
}

// Returns each version's number of complete and running sessions.
fn Lab.seated(self) -> Map<Text, Int> {
  var totals = Map.of(small_study().versions, version => (copy version, 0))
  for person in @people {
    known = person.known else continue
    if person.status(@now) is some(:complete | :running) { totals.increment(known.version()) }
  }

  totals
}

fn Lab.is_busy(self, booth: Str) -> Bool {
  @people.any(
    person => person.known is some(known) and known.booth == booth and known.is_working(@now)
  )
}

fn Person.start(self) -> Moment { @times.keys().min() else panic("they've been seen") }

fn Lab.is_spare(self, who: Size) -> Bool {
  size = @plan else return false
  me = @people[who]
  version = me.known?.version() else return false
  if not me.has_completed(version, @now) { return false }
  var ahead = 0
  for index, other in @people {
    if not other.has_completed(version, @now) { continue }
    if (other.start(), "p{index}") < (me.start(), "p{who}") { ahead += 1 }
  }

  ahead >= size
}

// Comparing the watcher with the model

// If the watcher is running, has it make one pass, and checks all that it then shows or saves.
fn Lab.pass(edit self) {
  (shown, state) = @run_watcher() else return
  @notice()

  for file in @files { expect io.read_text(file.path()) == file.text() }
  @check_sessions(state, shown)
  @check_warnings(shown)
  @check_progress(shown)
  @check_sample(shown)
  @check_offers(state, shown)
}

// Returns the tally and the ledger. It also checks that the watcher's memory is what a new one
// would load and scan, which has to be done while the folders are locked.
fn Lab.run_watcher(edit self) -> (Text, Ledger)? {
  edit watcher = @watcher else return none
  locked = @files.filter(file => file.is_locked)
  for file in locked { file_details.chmod(file.folder(), 0) }
  shown = with Clock = FakeClock { ms: @now.ms(), frozen: true } { watcher.pass() }
  expect watcher.status.load() == watcher.state
  expect watcher.scanner.scan() == Scanner.new("lab").scan()
  for file in locked { file_details.chmod(file.folder(), 0o755) }
  (shown, copy watcher.state)
}

fn Lab.check_sessions(self, state: Ledger, shown: Str) {
  expect state.sessions.size == @people.count(person => person.known is not none)
  for who, person in @people {
    (session, status) = (state.sessions.get("p{who}"), person.status(@now))
    expect session?.status == status
    expect (session?.record.failed_checks.size else 0) == person.failed_checks.size
    expect session?.record.started == person.times.keys().min()
    expect excluded_until(shown, "p{who}")
      == if status == :excluded { none } else { person.exclusion_ended }
    if status == :complete and person.known is some(known) {
      expect shown.contains(
        "  p{who} ({known.version()}, {known.booth}): complete, counted: {known.why_complete()}"
      )
    }
  }
}

fn excluded_until(shown: Str, id: Str) -> Moment? {
  line = try shown.lines().first_where(line => line.starts_with("  {id} ("))
  rest = try line.cut_text("was excluded until ").1
  time.parse(rest.first_bytes(20)) else panic("a time follows")
}

fn Lab.check_warnings(self, shown: Str) {
  readable = @readable_files()
  var warnings = List<Text>()
  for who, person in @people {
    tickets = tickets_in(readable.filter(file => file.owner == who))
    if tickets.size > 1 and person.status(@now) != :excluded {
      has = "has {tickets.size} tickets ({tickets.join(", ")})"
      warnings.push("  session p{who} {has}, so two people may share this ID")
    }
  }

  warned = shown.lines().filter(line => line.starts_with("  session ")).map(line => copy line)
  expect warned == warnings.sorted()
}

fn Lab.check_progress(self, shown: Str) {
  size = @plan else {
    expect not shown.contains("Plan:") and not io.exists("lab/status/plan.json")
    return
  }

  seated = @seated()
  (a, b) = (max(size - seated["A"], 0), max(size - seated["B"], 0))
  is_done =
    ["A", "B"].all(version => @people.count(one => one.has_completed(version, @now)) >= size)
  state = if is_done { "done" } else if a + b == 0 { "full" } else { "open" }
  expect shown.lines()[3]
    == "Plan: {size} per version, {state}, {a + b} more to seat (A {a}, B {b})"
  file = json.parse(io.read("lab/status/plan.json"))
  expect file.at("state").text() == state and file.at("to_seat").int() == a + b
}

fn Lab.check_sample(self, shown: Str) {
  var rows = List<Text>()
  for who, person in @people {
    (some(known), some(status)) = (person.known, person.status(@now)) else continue
    versions = Set.of(known.rows.map(row => copy row.offer.version)).keys().sorted().join(" and ")
    counts = "{trials_in(known.rows).size},{person.failed_checks.size}"
    start = if person.times.is_empty() { "" } else { "{person.start()}".first_bytes(19) + "Z" }
    place = if @is_spare(who) { "spare" } else if status == :complete { "yes" } else { "no" }
    rows.push("p{who},{versions},{status.name},{counts},{start},{place}\n")
    expect shown.lines().any(line => line.starts_with("  p{who} (") and line.contains("; spare ["))
      == @is_spare(who)
  }

  expect io.read_text("lab/status/sessions.csv").cut('\n').1 == rows.sorted().join("")[..]
}

fn offer_at(booth: Str) -> Offer? {
  file: Path = "lab/status/next/{booth}.json"
  if io.exists(file) { json.decode<Offer>(io.read(file)) } else { none }
}

// Chance breaks a tie, so the model takes each new offer from the watcher, once it has checked it.
fn Lab.check_offers(edit self, state: Ledger, shown: Str) {
  var totals = @seated()
  @offers.retain((_, offer) => not @used_tickets.has(offer.ticket))
  for _, offer in @offers { totals.increment(offer.version) }

  for booth in booths {
    if @offers.has(booth) or @is_busy(booth) {
      expect offer_at(booth) == @offers.get(booth)
      continue
    }

    if @plan is some(plan) and totals["A"] >= plan and totals["B"] >= plan {
      expect offer_at(booth) is none and shown.contains("  {booth}: free, no place left\n")
      continue
    }

    offer = offer_at(booth) else panic("{booth} is free, and has no offer")
    expect totals[offer.version] == min(totals["A"], totals["B"])
      and not @used_tickets.has(offer.ticket)
    totals.increment(offer.version)
    @offers[booth] = offer
  }

  expect state.reserved.size == @offers.size
  for line in shown.lines()[1..3] { expect line.ends_with(" {totals[line[..1]]}") }
}

// The days that are tried

fn lab_after(steps: [Step], plan: Positive? = none) -> Lab {
  var lab = Lab.open(plan)
  for step in steps + [:start_watcher] {
    lab.play(step)
    lab.pass()
  }

  lab
}

test "whatever happens in the lab, the watcher agrees with the model" (steps: List<Step>) {
  _ = lab_after(steps)
}

// Generated lists are short, and seldom do several things to one session. These steps dwell on the
// last two people.
fn busy_day(seed: Int, length: Size) -> List<Step> {
  var rng = random.new(seed), steps: List<Step> = [:seat(0)]
  for _ in 0..length {
    (person, a, b) = (u8(rng.below(2)), u8(rng.below(256)), u8(rng.below(256)))
    changes: List<Change> = [
      :duplicate(a < 128),
      :rename,
      :touch,
      :move_across,
      :move_away,
      :lock,
      :spoil,
      :delete,
      :replace_with(a),
    ]
    steps.push(match rng.below(27) {
      0 => :seat(a)
      1..=5 => :answer(person, a % 32, 0)
      6 => :tear(person, a, b)
      7..=8 => :resume(person, a, b < 128)
      9 => :write_over(person)
      10 => :stop_watcher
      11..=13 => :start_watcher
      14..=15 => :wait_seconds(a)
      16..=17 => :wait_minutes(a)
      18..=19 => :check(person, a)
      20 => :reuse_id(person, a)
      else => :change_file(b, rng.choice(changes) else panic("there are changes"))
    })
  }

  steps
}

test "the watcher agrees with the model all through a busy day" (seed: Int) {
  set_time_limit(120s)
  _ = lab_after(busy_day(seed, 60))
}

// A busy day that has more steps drawn after each of its own.
fn busy_day_with(
  seed: Int,
  length: Size,
  draw_more: fn(edit random.Rng) -> List<Step>,
) -> List<Step> {
  var rng = random.new(seed)
  busy_day(seed, length).flat_map(step => [copy step] + draw_more(edit rng))
}

// Many people come, and most of them finish, while the plan keeps changing.
fn plans_and_finishers(edit rng: random.Rng) -> List<Step> {
  choice = u8(rng.below(256))
  match rng.below(8) {
    0 => [:set_plan(choice)]
    1..=3 => [Step.seat(choice)] + List.filled(3, Step.answer(0, 0, 0))
    else => []
  }
}

test "the watcher agrees with the model as a planned study fills up" (seed: Int) {
  set_time_limit(120s)
  _ = lab_after(busy_day_with(seed, 15, plans_and_finishers), plan: 2)
}

// Booths end sessions early, people skip trials, and the staff edit marks.
fn early_ends(edit rng: random.Rng) -> List<Step> {
  (person, a, b) = (u8(rng.below(2)), u8(rng.below(256)), u8(rng.below(256)))
  match rng.below(12) {
    0 => [:seat(a), :last_answer(0, 0)]
    1..=2 => [:last_answer(person, a % 32)]
    3 => [:skip_trial(person)]
    4..=7 => [:change_file(a, :edit_mark(b))]
    else => []
  }
}

test "the watcher agrees with the model when sessions end early" (seed: Int) {
  set_time_limit(120s)
  _ = lab_after(busy_day_with(seed, 25, early_ends), plan: Positive.of(seed.floor_mod(3)))
}

// People share IDs and fail checks, and the staff give files new IDs, rightly or not.
fn mends(edit rng: random.Rng) -> List<Step> {
  (person, a, b) = (u8(rng.below(4)), u8(rng.below(256)), u8(rng.below(256)))
  match rng.below(12) {
    0..=2 => [:reuse_id(person, a)]
    3 => [:answer(person, 7, 0)]
    4..=6 => [:change_file(b, :give_new_id)]
    else => []
  }
}

test "the watcher agrees with the model when shared IDs are mended" (seed: Int) {
  set_time_limit(120s)
  _ = lab_after(busy_day_with(seed, 20, mends), plan: Positive.of(seed.floor_mod(4)))
}

fn ledger_after(steps: [Step]) -> Ledger? {
  with Random = FakeRandom.new() {
    with Fs, Disk, FileInfo, FileControl = FakeDisk.new() { lab_after(steps).watcher?.state }
  }
}

test "with the same luck, other scores lead to the same ledger" (steps: List<Step>, score: Int) {
  set_time_limit(120s)
  rescored = steps.map(step => {
    if step is :answer(person, attention, _) { Step.answer(person, attention, score) } else { step }
  })

  expect ledger_after(rescored) == ledger_after(steps)
}
