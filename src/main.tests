// These tests run the real main on a simulated machine.
import file_details
import sim
import server/scenarios {
  CommandResult, HostProcess, becomes_true, main_host, read_file, read_file_bytes, remove_file,
  run_command, set_disk_fault, start_command, wait, write_file,
}

with scenarios

const columns = "session,booth,ticket,version,time,trial,attention"
const header = "{columns}\n"

// What study.json says. The plan is JSON, so that a test can give a bad one.
data Design {
  versions: List<Text> = ["A", "B"],
  booths: List<Text> = ["b1", "b2"],
  trials: Int = 2,
  allowed_failed_checks: Int? = none,
  plan: Text? = none,
}

const two_trials = Design {}
const three_trials = Design { trials: 3 }
const five_trials = Design { trials: 5 }
const one_booth = Design { booths: ["b1"] }
const one_check_allowed = Design { ..one_booth, allowed_failed_checks: 1 }
const plan_of_one = Design { booths: ["b1", "b2", "b3"], plan: "1" }

fn set_study(design: Design) {
  var fields: List<Text> = [
    "\"versions\": {json.encode(design.versions)}",
    "\"booths\": {json.encode(design.booths)}",
    "\"trials\": {design.trials}",
  ]
  if design.allowed_failed_checks is some(count) {
    fields.push("\"allowed_failed_checks\": {count}")
  }

  if design.plan is some(size) { fields.push("\"planned_per_version\": {size}") }
  write_file("lab/study.json", "\{{fields.join(", ")}}")
}

fn make_lab(design: Design) {
  set_study(design)
  for area in ["data", "excluded"] { write_file("lab/{area}/.keep", "") }
}

// Plays a scene on a new machine, whose folder lab/ has this study and no trial files.
fn in_lab(design: Design, scene: fn()) {
  scenarios.run(main, autostart: false, () => {
    make_lab(design)
    scene()
  })
}

data Offer is json.Json { ticket: Text, version: Text }

fn offer_at(booth: Str) -> Offer? {
  json.try_decode<Offer>(try read_file("lab/status/next/{booth}.json")) else panic("a torn offer")
}

fn write_data(name: Str, contents: [u8]) { write_file("lab/data/{name}", contents) }

data Person {
  id: Text,
  version: Text = "A",
  start: F64 = 100.0,
  booth: Text = "b1",
  ticket: Text = "",
}

const ann = Person { id: "ann" }
const bob = Person { id: "bob", version: "B", start: 200.0 }
const cat = Person { id: "cat", start: 300.0 }

// Someone who takes the offer that's waiting at a booth.
fn seat(id: Str, booth: Str) -> Person {
  Offer { ticket, version } = offer_at(booth) else panic("no offer at {booth}")
  Person { id, version, booth, ticket }
}

// A starting row and then a trial each second, with a score after the required columns. In a marked
// file, ends_session comes after that, and says yes in the last trial.
fn Person.file(self, trials: Size, is_marked: Bool = false) -> Text {
  var contents = "{columns},score{if is_marked { ",ends_session" } else { "" }}\n"
  for trial in 0..=trials {
    number = if trial == 0 { "" } else { "{trial}" }
    contents.add("{@id},{@booth},{@ticket},{@version},{@start + F64(trial)},{number},,7")
    if is_marked {
      contents.add(if trial == trials { ",yes" } else { ",no" })
    }

    contents.add("\n")
  }

  contents
}

// Writes that file as data/ID.csv.
fn Person.does(self, trials: Size, is_marked: Bool = false) {
  write_data("{@id}.csv", @file(trials, is_marked))
}

fn once() -> Text {
  result = run_command("lab --once")
  expect result.exit_code == 0 and result.stderr == ""
  expect read_file("lab/status/tally.txt") == result.stdout
  result.stdout
}

test "assignments outlast a restart, and each is replaced only once it's used" {
  in_lab(three_trials, () => {
    _ = once()
    first = offer_at("b1") else panic("no offer")
    second = offer_at("b2") else panic("no offer")
    expect first.version != second.version

    remove_file("lab/status/next/b1.json")
    write_file("lab/status/next/b2.json", "scribbled on")
    _ = once()
    expect offer_at("b1") == first and offer_at("b2") == second

    seat("ann", "b1").does(1)
    expect once().contains("ann ({first.version}, b1): running")
    expect offer_at("b1") is none and offer_at("b2") == second

    wait(11m)
    expect once().contains("ann ({first.version}, b1): abandoned")
    expect offer_at("b1") is some(new) and new.version == first.version and new != first
  })
}

fn tally_has(text: Str) -> Bool { read_file("lab/status/tally.txt")?.contains(text) else false }

fn start_watching() -> HostProcess {
  process = start_command("lab")
  expect becomes_true(1s, () => tally_has("b2: free"))
  process
}

test "a session is followed as it runs, stalls, resumes and is excluded" {
  in_lab(three_trials, () => {
    process = start_watching()
    version = copy (offer_at("b1") else panic("no offer")).version
    whole = seat("ann", "b1").file(3)

    seat("ann", "b1").does(1)
    expect becomes_true(3s, () => tally_has("running, counted") and offer_at("b1") is none)
    wait(9m)
    expect offer_at("b1") is none
    wait(2m)
    expect tally_has("abandoned, not counted") and offer_at("b1")?.version == version

    write_data("ann-again.csv", whole)
    expect becomes_true(3s, () => tally_has("complete, counted: did every trial; resumed"))
    write_file("lab/excluded/ann.csv", whole)
    expect becomes_true(3s, () => tally_has("excluded, not counted"))

    process.signal(:term)
    expect process.wait_for_exit(1s) == 143
    expect process.stderr().count("ann ({version}, b1)") == 4
  })
}

test "a second watcher is turned away" {
  in_lab(three_trials, () => {
    _ = start_watching()
    expect run_command(each("lab", "lab --once")) == CommandResult {
      exit_code: 1,
      stderr: "next-condition: another watcher is using this lab\n",
    }
  })
}

test "while the disk is full, a used ticket is withdrawn and no new one is offered" {
  in_lab(three_trials, () => {
    process = start_watching()
    seat("ann", "b1").does(3)
    set_disk_fault(:full)
    wait(20s)
    expect offer_at("b1") is none and process.stderr().count("still trying") == 1

    set_disk_fault(:ok)
    expect becomes_true(3s, () => offer_at("b1") is not none and tally_has("complete, counted"))
  })
}

test "the files are polled if the system has run out of watches" {
  in_lab(three_trials, () => {
    main_host().edit_disk(disk => disk.max_watches = 0)
    process = start_watching()
    seat("ann", "b1").does(3)
    expect becomes_true(3s, () => tally_has("complete, counted"))
    expect process.stderr().contains("can't watch for changes")
  })
}

test "a lab with no data folder is refused at the start" {
  in_lab(three_trials, () => {
    main_host().run_function(() => io.remove_tree("lab/data"))
    if each(false, true) {
      main_host().run_function(() => io.remove_tree("lab/excluded"))
    }

    expect run_command("lab") == CommandResult {
      exit_code: 1,
      stderr: "next-condition: \"lab/data\": no such file or folder\n",
    }
  })
}

test "two people who share a ticket while the watcher is stopped both count" {
  in_lab(three_trials, () => {
    _ = once()
    for id in ["ann", "bob"] { seat(id, "b1").does(3) }
    expect once().count("complete, counted") == 2
    expect offer_at("b1")?.version == offer_at("b2")?.version
  })
}

test "a booth that leaves the study loses its assignment" {
  in_lab(three_trials, () => {
    _ = once()
    set_study(Design { ..three_trials, booths: ["b1"] })
    expect once().contains("withdrawn") and offer_at("b2") is none
  })
}

test "a damaged ledger is left for someone to look at" {
  in_lab(three_trials, () => {
    write_file("lab/status/ledger.json", "\{")
    result = run_command("lab --once")
    expect result.exit_code == 1 and result.stderr.contains("status/ledger.json is damaged")
    expect read_file("lab/status/ledger.json") == "\{" and offer_at("b1") is none
  })
}

test "a study that's missing or wrong is refused, with the reason" {
  in_lab(three_trials, () => {
    expect run_command("elsewhere") == CommandResult {
      exit_code: 2,
      stderr: "next-condition: \"elsewhere/study.json\": no such file or folder\n",
    }

    set_study(Design { versions: ["A", "A"] })
    expect run_command("lab") == CommandResult {
      exit_code: 2,
      stderr: "next-condition: study.json: \"versions\": must be one or more different names, made of letters, digits, - and _\n",
    }
  })
}

test "whatever fails, an assignment that a booth could have read is never changed" {
  in_lab(three_trials, () => {
    _ = once()
    waiting = offer_at("b2") else panic("no offer")
    used = offer_at("b1") else panic("no offer")
    seat("ann", "b1").does(3)

    var shown: Offer? = none
    simulate(() => {
      _ = run_command("lab --once")
      shown = offer_at("b1")
    })

    tally = once()
    next = offer_at("b1") else panic("a free booth has no offer")
    expect next != used and (shown is none or shown == used or shown == next)
    expect offer_at("b2") == waiting
    expect tally.count("complete, counted") == 1 and tally.count("; waiting") == 2
  })
}

test "booths that work at the same time end up with equal numbers" {
  in_lab(three_trials, () => {
    _ = start_watching()
    simulate(only: [], () => {
      // One second is less than the polling interval, so a missed change fails this test.
      sim.set_max_delay(5ms)
      _ = tasks.map(["b1", "b2"], booth => {
        for turn in 0..3 {
          person = seat("{booth}-{turn}", booth)
          person.does(1)
          expect becomes_true(1s, () => offer_at(booth) is none)
          person.does(3)
          expect becomes_true(1s, () => offer_at(booth) is not none)
        }
      })
    })

    // Six sessions and two reservations make four places for each version.
    expect becomes_true(3s, () => tally_has("b1: free") and tally_has("b2: free"))
    tally = read_file("lab/status/tally.txt") else panic("no tally")
    expect tally.count("complete, counted") == 6
    expect tally.lines()[1..3].all(line => line.ends_with(" 4"))
  })
}

test "a note at the top of an excluded file doesn't lift the exclusion" {
  in_lab(three_trials, () => {
    _ = once()
    contents = seat("ann", "b1").file(3)
    write_data("backup.csv", contents)
    write_file("lab/excluded/ann", contents)
    expect once().contains("excluded, not counted")

    write_file("lab/excluded/ann", "She fell asleep.\n" + contents)
    tally = once()
    expect tally.contains("excluded, not counted") and tally.contains("excluded/ann: can't be read")
  })
}

test "a second watcher is turned away after the lock file has been deleted" {
  in_lab(three_trials, () => {
    _ = start_watching()
    remove_file("lab/status/lock")
    wait(5s)
    expect run_command("lab --once").stderr == "next-condition: another watcher is using this lab\n"
  })
}

test "however status/ is cleared and whenever another watcher starts, only one goes on" {
  in_lab(three_trials, () => {
    first = start_watching()
    remove_file("lab/status/lock")
    for name in ["ledger.json", "next/b1.json", "next/b2.json"].first_items(each(0..=3)) {
      remove_file("lab/status/{name}")
    }

    if each(false, true) { write_file("lab/status/lock", "") }
    wait(each(0s, 1s, 5s))
    second = start_command("lab")
    wait(5s)
    offers = (offer_at("b1") else panic("no offer"), offer_at("b2") else panic("no offer"))
    for _ in 0..10 {
      wait(700ms)
      expect offer_at("b1") == offers.0 and offer_at("b2") == offers.1
    }

    first.signal(:term)
    second.signal(:term)
    exit_codes = [first.wait_for_exit(1s), second.wait_for_exit(1s)]
    expect exit_codes.has(1) and exit_codes.has(143)
  })
}

const anns_file = header + "ann,b1,t1,A,100,,\nann,b1,t1,A,101,1,\nann,b1,t1,A,102,2,\n"

fn complete_in_a(tally: Str) -> Int? { (try tally.lines()[1].words().get(1)).to_int() }

test "a failed check outside the trials counts, and stays on the record" {
  in_lab(one_booth, () => {
    for contents in [anns_file + "ann,b1,t1,A,103,,fail\n", anns_file, anns_file] {
      write_data("a.csv", contents)
      tally = once()
      expect tally.contains("failed, not counted: failed 1 attention check (1970-01-01T00:01:43Z),")
      expect complete_in_a(tally) == 0 and not tally.contains("Problems")
      wait(2m)
    }
  })
}

test "failed checks outside the trials are one if they have the same time" {
  in_lab(one_check_allowed, () => {
    contents = anns_file + "ann,b1,t1,A,103,,fail\n"
    write_data("a.csv", contents)
    write_data("b.csv", contents)
    write_data("c.csv", header + "ann,b1,t1,A,1970-01-01T00:01:43Z,,fail\n")
    expect once().contains("ann (A, b1): complete, counted")

    write_data("a.csv", contents + "ann,b1,t1,A,104,,fail\n")
    expect once().contains("ann (A, b1): failed, not counted: failed 2 attention checks")
  })
}

test "a failed check outside the trials is added to one in a trial, even at the same time" {
  in_lab(one_check_allowed, () => {
    write_data("a.csv", anns_file + "ann,b1,t1,A,103,2,fail\nann,b1,t1,A,103,,fail\n")
    expect once().contains("failed 2 attention checks (trial 2, 1970-01-01T00:01:43Z)")
  })
}

test "a check outside the trials shows life and uses its ticket, but adds no trial" {
  in_lab(one_booth, () => {
    write_data("a.csv", anns_file)
    _ = once()
    Offer { ticket, version } = offer_at("b1") else panic("no offer")
    write_data("b.csv", header + "bob,b1,{ticket},{version},200,,pass\n")
    tally = once()
    expect tally.contains("bob (B, b1): running, counted: 0 of 2 trials")
    expect offer_at("b1") is none and not tally.contains("Problems")
  })
}

test "a failed check in trial 0 is reported and left out" {
  in_lab(one_booth, () => {
    write_data("a.csv", anns_file + "ann,b1,t1,A,103,0,fail\n")
    tally = once()
    expect tally.contains("data/a.csv: line 5: trial must be empty or a whole number from 1")
    expect tally.contains("ann (A, b1): complete, counted")
  })
}

test "a failed check is still one check after a restart, however finely it's timed" {
  in_lab(one_check_allowed, () => {
    time = each("1800000000.123456789", "2027-01-15T08:00:00.000001Z", "0000-01-01T00:00:00Z")
    write_data("a.csv", anns_file + "ann,b1,t1,A,{time},,fail\n")
    for _ in 0..2 { expect once().contains("ann (A, b1): complete, counted") }
  })
}

// The program wrote this when a failed check was only a trial's number.
const first_version_ledger = `{"sessions":{"ann":{"record":{"versions":["A"],"booth":"b1","trial_count":2,"first_missing_trial":3,"failed_checks":[2],"newest_row":"1970-01-01T00:01:42.000Z","last_heard":"2027-01-09T11:46:30.413934Z","files":["data/a.csv"],"is_excluded":false,"is_missing":false},"status":"complete","was_resumed":false}},"reserved":[{"ticket":"b1-ea72019fd5aaa291","booth":"b1","version":"B","drawn":"2027-01-09T11:46:30.422787Z","totals":{"A":1,"B":0}}],"closed":[]}`

test "an older ledger keeps its waiting assignments and its failed checks" {
  in_lab(one_check_allowed, () => {
    write_file("lab/status/ledger.json", first_version_ledger)
    write_data("a.csv", anns_file + each("", "ann,b1,t1,A,102,2,fail\n"))
    expect once().contains("ann (A, b1): complete, counted")
    expect offer_at("b1") == Offer { ticket: "b1-ea72019fd5aaa291", version: "B" }

    write_data("a.csv", anns_file + "ann,b1,t1,A,103,,fail\n")
    expect once().contains("failed 2 attention checks (trial 2, 1970-01-01T00:01:43Z)")
  })
}

test "two people with one ID are reported, until one of them is given another" {
  in_lab(one_booth, () => {
    write_data("a.csv", anns_file)
    second = header + "ann,b1,t2,A,900,,\nann,b1,t2,A,901,1,\nann,b1,t2,A,902,2,\n"
    write_data("b.csv", second)
    shared = once()
    expect shared.contains("ann (A, b1): complete, counted") and complete_in_a(shared) == 1
    expect shared.contains(
      "\nProblems\n  session ann has 2 tickets (t1, t2), so two people may share this ID\n\n"
    )

    write_data("b.csv", second.replace("ann", "amy"))
    mended = once()
    expect not mended.contains("Problems") and complete_in_a(mended) == 2
  })
}

test "an empty ticket isn't a second one, and an excluded session's tickets aren't reported" {
  in_lab(one_booth, () => {
    write_data("a.csv", anns_file)
    write_data("b.csv", header + "ann,b1,,A,900,,\n")
    expect not once().contains("Problems")

    contents = header + "ann,b1,,A,900,,\nann,b1,t0,B,901,,\n"
    write_data("b.csv", contents)
    shared = once()
    expect shared.contains("invalid, not counted") and shared.contains("2 tickets (t0, t1)")

    remove_file("lab/data/b.csv")
    write_file("lab/excluded/b.csv", contents)
    excluded = once()
    expect excluded.contains("excluded, not counted") and not excluded.contains("Problems")
  })
}

test "a lifted exclusion stays in the tally, except while the session is excluded again" {
  in_lab(one_booth, () => {
    write_data("backup.csv", anns_file)
    write_file("lab/excluded/a.csv", anns_file)
    expect once().contains("ann (A, b1): excluded, not counted")

    // The simulated clock starts at 2027-03-01T09:00:00Z.
    wait(1h)
    remove_file("lab/excluded/a.csv")
    lifted = "complete, counted: did every trial; was excluded until 2027-03-01T10:00:00Z"
    expect once().contains(lifted)
    wait(1h)
    expect once().contains(lifted)

    remove_file("lab/data/backup.csv")
    write_file("lab/excluded/backup.csv", anns_file)
    again = once()
    expect again.contains("ann (A, b1): excluded, not counted") and not again.contains("until")

    wait(1h)
    remove_file("lab/excluded/backup.csv")
    write_data("a.csv", anns_file)
    expect once().contains("did every trial; was excluded until 2027-03-01T12:00:00Z [")
  })
}

test "a failed check in a shared questionnaire file isn't taken for a torn row" {
  in_lab(one_booth, () => {
    write_data("a.csv", anns_file)

    // They share a ticket, as people do while the watcher is stopped.
    write_data("b.csv", anns_file.replace("ann", "joann"))
    write_data("c.csv", header + "ann,b1,t1,A,103,,pass\njoann,b1,t1,A,200,,fail\n")
    tally = once()
    expect tally.contains("joann (A, b1): failed, not counted") and not tally.contains("Problems")
  })
}

fn move_file(name: Str, from: Str, to: Str) {
  write_file("lab/{to}/{name}", read_file("lab/{from}/{name}") else panic("no such file"))
  remove_file("lab/{from}/{name}")
}

fn offers() -> List<Offer?> { ["b1", "b2", "b3"].map(offer_at) }

// The version that's waiting in each booth, or a dash.
fn offered() -> Text { offers().map(offer => offer?.version else "-").join("") }

fn plan_line() -> Text? {
  tally = try read_file("lab/status/tally.txt")
  copy try tally.lines().first_where(line => line.contains("Plan:"))
}

fn plan_file() -> Text? {
  read_file("lab/status/plan.json").map(text => copy text.trim_end())
}

// The rows of status/sessions.csv, without its header.
fn listed() -> List<Text> {
  text = read_file("lab/status/sessions.csv") else panic("no list")
  rows = text.strip_prefix("session,version,verdict,trials,failed_checks,started,sample\n")
  (rows else panic("no header")).lines().map(row => copy row)
}

fn sample_column() -> Text { listed().map(row => row.cut_last(',').1 else "").join(" ") }

test "the booths that are listed first get the places" {
  in_lab(plan_of_one, () => {
    tally = once()
    expect offered() is "AB-" | "BA-" and tally.contains("\n  b3: free, no place left\n")
    expect tally.lines()[3] == "Plan: 1 per version, open, 2 more to seat (A 1, B 1)"
    expect plan_file() == `{"state":"open","to_seat":2}` and listed().is_empty()

    before = offers()
    set_study(Design { ..plan_of_one, booths: ["b2", "b3"] })
    _ = once()
    expect offer_at("b1") is none and offer_at("b2") == before[1]
    expect offer_at("b3")?.version == before[0]?.version
  })
}

test "the place of someone who fails is offered at once, in another booth" {
  in_lab(plan_of_one, () => {
    ann.does(2)
    bob.does(0)
    full = once()
    expect offered() == "---" and full.contains("\n  b1: in use by bob\n")
    expect plan_line() == "Plan: 1 per version, full, 0 more to seat (A 0, B 0)"
    expect plan_file() == `{"state":"full","to_seat":0}`

    write_data("bob.csv", bob.file(0) + "bob,b1,,B,201,1,fail,7\n")
    _ = once()
    expect offered() == "-B-"
    expect plan_line() == "Plan: 1 per version, open, 1 more to seat (A 0, B 1)"
    expect listed() == [
      "ann,A,complete,2,0,1970-01-01T00:01:40Z,yes",
      "bob,B,failed,1,1,1970-01-01T00:03:20Z,no",
    ]
  })
}

test "an exclusion opens a place, whose assignment stays when that's undone" {
  in_lab(plan_of_one, () => {
    ann.does(2)
    bob.does(2)
    _ = once()
    expect offered() == "---" and plan_file() == `{"state":"done","to_seat":0}`

    move_file("ann.csv", from: "data", to: "excluded")
    _ = once()
    expect offered() == "A--" and plan_file() == `{"state":"open","to_seat":1}`
    expect listed()[0] == "ann,A,excluded,2,0,1970-01-01T00:01:40Z,no"

    before = offers()
    move_file("ann.csv", from: "excluded", to: "data")
    _ = once()
    expect offers() == before and plan_file() == `{"state":"done","to_seat":0}`
    expect sample_column() == "yes yes"
  })
}

test "the plan can be raised, lowered and dropped, and waiting assignments stay" {
  in_lab(plan_of_one, () => {
    ann.does(2)
    bob.does(2)
    _ = once()

    set_study(Design { ..plan_of_one, plan: "2" })
    _ = once()
    expect offered() is "AB-" | "BA-"
    expect plan_line() == "Plan: 2 per version, open, 2 more to seat (A 1, B 1)"

    before = offers()
    set_study(plan_of_one)
    _ = once()
    expect offers() == before and plan_file() == `{"state":"done","to_seat":0}`

    set_study(Design { ..plan_of_one, plan: none })
    _ = once()
    expect offers()[..2] == before[..2] and offer_at("b3") is not none
    expect plan_line() is none and plan_file() is none
  })
}

test "a plan that isn't a whole number from 1 is refused" {
  plan = each("0", "1.5", "-1", "null", "true", `"2"`, "[1]")
  in_lab(Design { ..plan_of_one, plan }, () => {
    result = run_command("lab --once")
    expect result.exit_code == 2 and result.stderr.contains("planned_per_version")
  })
}

test "the largest plan is added up exactly" {
  in_lab(Design { ..plan_of_one, plan: "{Int.max_value()}" }, () => {
    _ = once()
    expect plan_file() == `{"state":"open","to_seat":18446744073709551614}`
  })
}

test "a running watcher logs each change of state, and no other progress" {
  in_lab(plan_of_one, () => {
    process = start_watching()
    ann.does(2)
    wait(5s)
    for trials in 0..=2 {
      bob.does(trials)
      wait(5s)
    }

    move_file("ann.csv", from: "data", to: "excluded")
    wait(5s)
    log = process.stderr()
    expect log.lines().filter_map(line => line.cut_text("Plan: 1 per version, ").1) == [
      "open, 2 more to seat (A 1, B 1)",
      "full, 0 more to seat (A 0, B 0)",
      "done, 0 more to seat (A 0, B 0)",
      "open, 1 more to seat (A 1, B 0)",
    ]
  })
}

test "booths that work at the same time stop at the plan" {
  in_lab(Design { ..plan_of_one, plan: "4" }, () => {
    _ = start_watching()
    simulate(only: [], () => {
      sim.set_max_delay(5ms)
      _ = tasks.map(["b1", "b2", "b3"], booth => {
        for turn in 0..9 {
          if not becomes_true(5s, () => offer_at(booth) is not none) { break }
          person = seat("{booth}-{turn}", booth)
          person.does(1)
          expect becomes_true(1s, () => offer_at(booth) is none)
          person.does(2)
        }
      })
    })

    expect plan_line() == "Plan: 4 per version, done, 0 more to seat (A 0, B 0)"
    expect read_file("lab/status/tally.txt")?.count("complete, counted") == 8 and offered() == "---"
  })
}

test "someone who resumes takes back their place in the sample, and leaves a spare" {
  in_lab(plan_of_one, () => {
    ann.does(1)
    wait(1h)
    bob.does(2)
    expect once().contains("ann (A, b1): abandoned") and offered() == "A--"

    Person { ..seat("cat", "b1"), start: 300.0 }.does(2)
    expect not once().contains("spare") and sample_column() == "no yes yes"
    expect plan_file() == `{"state":"done","to_seat":0}`

    write_data("ann.csv", ann.file(1) + "ann,b1,,A,900,2,,7\n")
    tally = once()
    expect complete_in_a(tally) == 2 and sample_column() == "yes yes spare"
    expect tally.contains("cat (A, b1): complete, counted: did every trial; spare [data/cat.csv]")

    move_file("ann.csv", from: "data", to: "excluded")
    expect not once().contains("spare") and sample_column() == "no yes yes"
    expect plan_file() == `{"state":"done","to_seat":0}` and offered() == "---"
  })
}

test "starts are ranked finely, and outlast a copy, a lost row and a restart" {
  in_lab(plan_of_one, () => {
    Person { id: "amy" }.does(2)
    ann.does(2)
    Person { id: "abe", start: each(100.5, 100.000001) }.does(2)
    _ = once()
    rows = listed()
    expect rows == [
      "abe,A,complete,2,0,1970-01-01T00:01:40Z,spare",
      "amy,A,complete,2,0,1970-01-01T00:01:40Z,yes",
      "ann,A,complete,2,0,1970-01-01T00:01:40Z,spare",
    ]
    expect offered() == "B--"
    expect plan_line() == "Plan: 1 per version, open, 1 more to seat (A 0, B 1)"

    write_data("0.csv", ann.file(2))
    _ = once()
    expect listed() == rows

    write_data("amy.csv", header + "amy,b1,,A,101,1,\namy,b1,,A,102,2,\n")
    for _ in 0..2 {
      _ = once()
      expect listed() == rows
      wait(2m)
    }
  })
}

test "with no plan everyone complete is in the sample, and cells are quoted" {
  in_lab(Design { ..plan_of_one, plan: none }, () => {
    ann.does(2)
    write_data("o.csv", Person { id: `"o""neil, jr"`, start: 200.0 }.file(2))
    _ = once()
    expect offered() == "BBA" or offered() == "BBB"
    expect listed() == [
      "ann,A,complete,2,0,1970-01-01T00:01:40Z,yes",
      `"o""neil, jr",A,complete,2,0,1970-01-01T00:03:20Z,yes`,
    ]
  })
}

test "an ID is listed as its file has it, whatever bytes it holds" {
  in_lab(plan_of_one, () => {
    id = each(
      concat(["zo", [0xeb]]),
      concat(["zoë"]),
      concat(["\"a\nb\""]),
      concat(["=1\t\u{1b}2"]),
    )
    write_data("a.csv", concat([header, id, ",b1,,A,100,,\n", id, ",b1,,B,101,,\n"]))
    _ = once()
    contents = read_file_bytes("lab/status/sessions.csv") else panic("no list")
    expect contents.cut('\n').1
      == concat([id, ",A and B,invalid,0,0,1970-01-01T00:01:40Z,no\n"])[..]
  })
}

// The program wrote this before it knew of plans and starts.
const planless_ledger = `{"sessions":{"ann":{"record":{"stet_version":2,"versions":["A"],"booth":"b1","trial_count":2,"first_missing_trial":3,"failed_checks":[],"newest_row":"1970-01-01T00:01:42.000Z","last_heard":"2027-01-09T12:16:33.658431Z","files":["data/ann.csv"],"is_excluded":false,"is_missing":false},"status":"complete","was_resumed":false},"cat":{"record":{"stet_version":2,"versions":["A"],"booth":"b1","trial_count":2,"first_missing_trial":3,"failed_checks":[],"newest_row":"1970-01-01T00:05:02.000Z","last_heard":"2027-01-09T12:16:33.658431Z","files":["data/cat.csv"],"is_excluded":false,"is_missing":false},"status":"complete","was_resumed":false}},"reserved":[{"ticket":"b1-c211b697365154e6","booth":"b1","version":"B","drawn":"2027-01-09T12:16:33.660676Z","totals":{"A":2,"B":0}},{"ticket":"b2-bc9526fde69192d8","booth":"b2","version":"B","drawn":"2027-01-09T12:16:33.660676Z","totals":{"A":2,"B":1}},{"ticket":"b3-e2af59b2fd34317f","booth":"b3","version":"B","drawn":"2027-01-09T12:16:33.660676Z","totals":{"A":2,"B":2}}],"closed":[]}`

test "an older ledger's sessions rank last until their files show when they started" {
  in_lab(plan_of_one, () => {
    write_file("lab/status/ledger.json", planless_ledger)
    cat.does(2)
    _ = once()
    expect offers().map(offer => offer?.ticket else "")
      == ["b1-c211b697365154e6", "b2-bc9526fde69192d8", "b3-e2af59b2fd34317f"]
    expect listed() == ["ann,A,complete,2,0,,spare", "cat,A,complete,2,0,1970-01-01T00:05:00Z,yes"]

    ann.does(2)
    _ = once()
    expect listed() == [
      "ann,A,complete,2,0,1970-01-01T00:01:40Z,yes",
      "cat,A,complete,2,0,1970-01-01T00:05:00Z,spare",
    ]
  })
}

test "whatever fails, the plan's file and the list are whole, and never behind the tally" {
  in_lab(plan_of_one, () => {
    ann.does(2)
    _ = once()
    bob.does(2)
    simulate(() => { _ = run_command("lab --once") })

    is_listed = sample_column() == "yes yes"
    is_done = plan_file() == `{"state":"done","to_seat":0}`
    expect is_listed or sample_column() == "yes"
    expect is_done or plan_file() == `{"state":"open","to_seat":1}`
    if tally_has("bob (B") { expect is_listed and is_done }
  })
}

const marked_header = "{columns},ends_session\n"
const ann_goes_on = marked_header + "ann,b1,,A,100,,,\nann,b1,,A,101,1,,\nann,b1,,A,102,2,,no\n"
const ann_ends = ann_goes_on + "ann,b1,,A,103,3,,yes\n"
const ann_ended = "ann (A, b1): complete, counted: ended early, at trial 3 of 5"

test "a marked trial completes its session and frees its booth, in the same pass" {
  in_lab(five_trials, () => {
    write_data("ann.csv", ann_goes_on)
    expect once().contains("ann (A, b1): running") and offered() == "-B-"

    write_data("ann.csv", ann_ends)
    tally = once()
    before = offers()
    expect tally.contains("\n  {ann_ended} [data/ann.csv]\n") and offer_at("b1") is not none
    expect listed() == ["ann,A,complete,3,0,1970-01-01T00:01:40Z,yes"]

    expect once() == tally and offers() == before
    expect listed() == ["ann,A,complete,3,0,1970-01-01T00:01:40Z,yes"]
  })
}

test "a session may end at its first trial, in an old file" {
  in_lab(five_trials, () => {
    reordered = "session,Ends_Session,booth,ticket,version,time,trial,attention\n"
    write_data("cat.csv", reordered + "cat,,b1,,B,100,,\ncat, YES ,b1,,B,101,1,\n")
    wait(1h)
    expect once().contains("cat (B, b1): complete, counted: ended early, at trial 1 of 5 [")
    expect offered() is "AA-" | "AB-"
  })
}

test "someone who does all the trials did every trial, marked or not" {
  in_lab(five_trials, () => {
    write_data(
      "ann.csv",
      each(
        ann.file(5, is_marked: true),
        ann.file(6, is_marked: true),
        ann_ends + "ann,b1,,A,104,4,,\nann,b1,,A,105,5,,\n",
      ),
    )
    bob.does(5)
    expect once().count("complete, counted: did every trial [") == 2
  })
}

test "the lowest mark is the end, and later rows don't reopen the session" {
  in_lab(five_trials, () => {
    write_data("ann.csv", ann_ends)
    _ = once()
    write_data("ann.csv", ann_ends + "ann,b1,,A,104,4,,{each("yes", "no")}\n")
    tally = once()
    expect tally.contains("{ann_ended} [") and tally.contains("b1: free")
    expect listed() == ["ann,A,complete,4,0,1970-01-01T00:01:40Z,yes"]
  })
}

test "someone who resumes in a file that has the column can end early, and counts once" {
  in_lab(five_trials, () => {
    ann.does(2)
    wait(1h)
    expect once().contains("ann (A, b1): abandoned")

    for name in ["ann2.csv", "0.csv"] {
      write_data("{name}", marked_header + "ann,b2,,A,900,3,,yes\n")
      tally = once()
      expect tally.contains("ann (A, b2): complete, counted: ended early, at trial 3 of 5;")
      expect complete_in_a(tally) == 1
    }
  })
}

test "ending early counts toward the plan, and changes nobody's place in the sample" {
  in_lab(Design { ..five_trials, plan: "1" }, () => {
    write_data("ann.csv", each(ann.file(4) + "ann,b1,,A,900,5,,7\n", ann_ends))
    Person { ..cat, start: 200.0 }.does(each(2, 5), is_marked: true)
    Person { ..bob, start: 300.0 }.does(1, is_marked: true)
    _ = once()
    expect sample_column() == "yes yes spare" and offered() == "---"
    expect plan_file() == `{"state":"done","to_seat":0}`
  })
}

test "a mark that can't be read is reported, and ends nothing" {
  in_lab(five_trials, () => {
    write_data("ann.csv", ann_goes_on + each("ann,b1,,A,103,3,,maybe\n", "ann,b1,,A,103,,,yes\n"))
    tally = once()
    expect tally.contains("\nProblems\n  data/ann.csv: line 5: ends_session ")
    expect tally.contains("ann (A, b1): running, counted: 2 of 5 trials [")
  })
}

test "a mark that's edited away stops counting after a minute" {
  in_lab(five_trials, () => {
    write_data("ann.csv", ann_ends)
    expect once().contains(ann_ended)
    before = offers()
    write_data("ann.csv", ann_ends.replace("yes", "no"))
    expect once().contains(ann_ended)

    wait(61s)
    tally = once()
    expect tally.contains("ann (A, b1): running, counted: 3 of 5 trials [")
    expect complete_in_a(tally) == 0 and offers() == before
  })
}

test "a mark doesn't excuse an earlier trial" {
  in_lab(five_trials, () => {
    second = "ann,b1,,A,102,2,,no\n"
    write_data("ann.csv", ann_ends.replace(second, ""))
    expect once().contains("ann (A, b1): running, counted: 2 of 5 trials [") and offered() == "-B-"
    wait(11m)
    expect once().contains("ann (A, b1): abandoned, not counted: 2 of 5 trials, no trial 2,")

    write_data("found.csv", marked_header + second)
    expect once().contains(ann_ended)
  })
}

test "a mark doesn't excuse a failed check, but frees the booth" {
  in_lab(five_trials, () => {
    write_data(
      "ann.csv",
      each(ann_goes_on + "ann,b1,,A,103,3,fail,yes\n", ann_ends + "ann,b1,,A,104,4,fail,\n"),
    )
    expect once().contains("ann (A, b1): failed, not counted") and offered() is "AB-" | "BA-"
  })
}

// The program wrote this before it knew of marks, when Ann's file already had one.
const markless_ledger = `{"sessions":{"ann":{"record":{"stet_version":2,"versions":["A"],"booth":"b1","trial_count":3,"first_missing_trial":4,"failed_checks":[],"newest_row":"1970-01-01T00:01:43.000Z","last_heard":"2027-01-09T11:34:37.989828Z","files":["data/ann.csv"],"is_excluded":false,"is_missing":false,"started":"1970-01-01T00:01:40.000Z"},"status":"abandoned","was_resumed":false}},"reserved":[{"ticket":"b1-bf016aa1258c3ca0","booth":"b1","version":"A","drawn":"2027-01-09T12:34:37.994145Z","totals":{"A":0,"B":0}},{"ticket":"b2-f0da73d8867575e5","booth":"b2","version":"B","drawn":"2027-01-09T12:34:37.994145Z","totals":{"A":1,"B":0}}],"closed":[]}`

test "an older ledger keeps its assignments, and its sessions get their marks from their files" {
  in_lab(five_trials, () => {
    write_file("lab/status/ledger.json", markless_ledger)
    write_data("ann.csv", ann_ends)
    expect once().contains("{ann_ended} [data/ann.csv]")
    expect offer_at("b1") == Offer { ticket: "b1-bf016aa1258c3ca0", version: "A" }
    expect offer_at("b2") == Offer { ticket: "b2-f0da73d8867575e5", version: "B" }
  })
}

fn problems_in(tally: Str) -> List<Text> {
  section = tally.cut_text("\nProblems\n").1 else return []
  section.cut_text("\n\n").0.lines().map(line => copy line.trim())
}

test "a crash inside quotes doesn't cost the next row, whose answer has a line break" {
  in_lab(two_trials, () => {
    (start, extra, verdict) = each(
      ("ann,b1,t1,A,200,1,,", "", "ann,A,complete,2,0,1970-01-01T00:03:20Z,yes"),
      (
        "ann,b1,t1,A,200,,fail,",
        "ann,b1,t1,A,201,1,,blue,ok\n",
        "ann,A,failed,2,1,1970-01-01T00:03:20Z,no",
      ),
    )
    write_data(
      "ann.csv",
      "{columns},stimulus,answer\nann,b1,t1,A,101,1,,\"red, ro\n{start}\"red, round\",\"one\ntwo\"\n"
        + "{extra}ann,b1,t1,A,202,2,,blue,ok\n",
    )
    wait(1h)
    expect problems_in(once())
      == ["data/ann.csv: line 2: there's text after a cell's closing quote"]
    expect listed() == [verdict]
  })
}

test "a crash inside a quoted ID doesn't count one person twice" {
  in_lab(Design { plan: "2" }, () => {
    cut = each(`"an`, `"`, `"ann`, `"ann"`)
    write_data(
      "ann.csv",
      "{columns}\n\"ann\",b1,t1,A,100,,\n\"ann\",b1,t1,A,101,1,\n"
        + "{cut}\"ann\",b1,t1,A,200,,\n\"ann\",b1,t1,A,201,2,\n",
    )
    tally = once()
    expect listed() == ["ann,A,complete,2,0,1970-01-01T00:01:40Z,yes"]
    expect problems_in(tally) is [problem] and problem.starts_with("data/ann.csv: ")
    expect tally.contains("b1: free, next is") and tally.contains("3 more to seat (A 1, B 2)")
  })
}

test "joining files after a crash changes no verdict" {
  in_lab(Design { plan: "1" }, () => {
    cut = each("ann,b1,t1,A,10", "ann,b1,t1,A,101,1,,", "ann,b1,\"t")
    files: List<(Text, Text)> = [
      ("ann.csv", "{columns},ends_session\nann,b1,t1,A,100,,,\n{cut}"),
      ("bob.csv", "{columns},answer\nbob,b2,t2,B,200,1,,yes\n"),
      ("cat.csv", "{columns},answer\ncat,b2,t3,B,300,1,,no\ncat,b2,t3,B,301,2,,no\n"),
    ]
    for (name, contents) in files { write_data(name, contents) }
    wait(1h)
    _ = once()
    verdicts = listed()
    expect verdicts == [
      "ann,A,abandoned,0,0,1970-01-01T00:01:40Z,no",
      "bob,B,abandoned,1,0,1970-01-01T00:03:20Z,no",
      "cat,B,complete,2,0,1970-01-01T00:05:00Z,yes",
    ]

    write_data("all.csv", files.map(file => copy file.1).join(""))
    problems = problems_in(once())
    expect listed() == verdicts and problems.size == 2
    expect problems[0].starts_with("data/all.csv: line 3: ") and not problems[0].contains("more)")
  })
}

test "an end mark counts under a header that runs on from half a row" {
  in_lab(two_trials, () => {
    write_data(
      "log.csv",
      "{columns},answer\nann,b1,t1,A,100,,,\nann,b1,t1,A,10{columns},ends_session\nbob,b2,t2,B,200,1,,yes\n",
    )
    tally = once()
    expect tally.contains("bob (B, b2): complete, counted: ended early, at trial 1 of 2 [")
    expect tally.contains("ann (A, b1): running, counted: 0 of 2 trials [")
    expect tally.contains("b2: free")
  })
}

fn rename(from: Path, to: Path) { main_host().run_function(() => io.rename(from, to)) }
fn exists(path: Path) -> Bool { main_host().run_function(() => io.exists(path)) }

const failed_pilot = "{columns}\n1,b1,t1,A,100,1,fail\n1,b1,t1,A,101,2,\n"
const replaced = "next-condition: the lab's folder was replaced by another\n"

test "a new study under the pilot's name doesn't inherit its ledger" {
  in_lab(two_trials, () => {
    write_data("1.csv", failed_pilot)
    process = start_watching()
    rename("lab", "pilot")
    wait(5s)
    expect process.exit_code() is none and not exists("lab")

    make_lab(two_trials)
    expect process.wait_for_exit(5s) == 1 and process.stderr().ends_with(replaced)
    expect not exists("lab/status")

    write_data("1.csv", "{columns}\n1,b1,t9,A,900,1,pass\n1,b1,t9,A,901,2,\n")
    expect once().contains("1 (A, b1): complete")
  })
}

test "a watcher goes on if its folder is renamed back" {
  in_lab(two_trials, () => {
    write_data("1.csv", failed_pilot)
    process = start_watching()
    before = offers()
    rename("lab", "pilot")
    wait(5s)
    expect not exists("lab")

    rename("pilot", "lab")
    Person { ..ann, start: 200.0 }.does(2)
    expect becomes_true(5s, () => tally_has("ann (A, b1): complete"))
    expect offers() == before and process.exit_code() is none
  })
}

test "whenever in a pass the folder is taken away or replaced, the two labs stay apart" {
  in_lab(two_trials, () => {
    write_data("1.csv", failed_pilot)
    _ = once()
    Person { ..ann, start: 200.0 }.does(2)

    // Before its first operation, the watcher hasn't started in any folder.
    (operation, is_replaced) = (each(2..=160), each(false, true))
    (_, swap) = sim.pause_at_file_operation(
      operation,
      1m,
      () => run_command("lab --once"),
      _ => {
        rename("lab", "pilot")
        if is_replaced {
          make_lab(two_trials)
          Person { id: "newcomer", version: "B", start: 900.0 }.does(2)
        }
      },
    )

    if operation == 160 { expect swap is none }  // So no operation was left out.
    if swap is none { return }
    expect not exists(if is_replaced { "lab/status" } else { "lab" })
    expect read_file("pilot/status/ledger.json")?.contains("newcomer") == false
  })
}

const failing_ann = "{columns}\nann,b1,t1,A,100,,\nann,b1,t1,A,101,1,fail\nann,b1,t1,A,102,2,\n"
const real_ann = "{columns}\nann,b1,t2,A,900,,\nann,b1,t2,A,901,1,\nann,b1,t2,A,902,2,\n"
const failed_ann = "ann,A,failed,2,1,1970-01-01T00:01:40Z,no"

// Two people have the ID `ann`, and the one who started first has failed a check.
fn share_an_id() {
  write_data("a.csv", failing_ann)
  write_data("b.csv", real_ann)
  Person { ..cat, start: 500.0, ticket: "t3" }.does(2)
  expect once().contains("session ann has 2 tickets") and listed()[0] == failed_ann
}

fn tally_a_minute_later() -> Text {
  _ = once()
  wait(61s)
  once()
}

test "mending a shared ID gives each person their own checks and start" {
  in_lab(Design { plan: "1" }, () => {
    share_an_id()
    before = offers()
    is_watching = each(false, true)
    if is_watching { _ = start_watching() }
    write_data("a.csv", failing_ann.replace("ann", "ann2"))
    if is_watching { wait(61s) } else { _ = tally_a_minute_later() }

    expect not tally_has("Problems") and offers() == before
    expect listed() == [
      "ann,A,complete,2,0,1970-01-01T00:15:00Z,spare",
      "ann2,A,failed,2,1,1970-01-01T00:01:40Z,no",
      "cat,A,complete,2,0,1970-01-01T00:08:20Z,yes",
    ]
  })
}

test "deleting one of two people's files doesn't clear its failed check" {
  in_lab(Design { plan: "1" }, () => {
    share_an_id()
    remove_file("lab/data/a.csv")
    _ = tally_a_minute_later()
    expect listed()[0] == failed_ann
  })
}

test "someone who failed stays failed when the other person is given a new ID" {
  in_lab(Design { plan: "1" }, () => {
    share_an_id()
    write_data("b.csv", real_ann.replace("ann", "ann2"))
    _ = tally_a_minute_later()
    expect listed()[..2] == [failed_ann, "ann2,A,complete,2,0,1970-01-01T00:15:00Z,spare"]
  })
}

test "a mend clears the record once, and later failed checks are remembered" {
  in_lab(Design { plan: "1" }, () => {
    share_an_id()
    write_data("a.csv", failing_ann.replace("ann", "ann2"))
    _ = tally_a_minute_later()
    for contents in [real_ann.replace("902,2,", "902,2,fail"), real_ann] {
      write_data("b.csv", contents)
      _ = tally_a_minute_later()
      expect listed()[0] == "ann,A,failed,2,1,1970-01-01T00:15:00Z,no"
    }
  })
}

fn set_mode(path: Path, mode: u16) {
  main_host().run_function(() => file_details.chmod(path, mode))
}

test "a mend waits while one of the session's files can't be read" {
  in_lab(Design { plan: "1" }, () => {
    share_an_id()
    write_data("a.csv", failing_ann.replace("ann", "ann2"))
    write_data("c.csv", real_ann)
    set_mode("lab/data/b.csv", 0)
    expect tally_a_minute_later().contains("data/b.csv: can't be read")
      and listed()[0] == failed_ann

    set_mode("lab/data/b.csv", 0o644)
    _ = tally_a_minute_later()
    expect listed()[0] == "ann,A,complete,2,0,1970-01-01T00:15:00Z,spare"
  })
}

test "a mend doesn't clear someone's own failed check while their file is briefly away" {
  in_lab(Design { plan: "1" }, () => {
    share_an_id()
    write_data("b.csv", real_ann.replace("ann", "ann2"))
    remove_file("lab/data/a.csv")
    _ = once()
    expect listed()[0] == failed_ann

    write_data("a.csv", failing_ann)
    _ = tally_a_minute_later()
    expect listed()[0] == failed_ann
  })
}

// The program wrote this when two people were `ann`, and before it remembered tickets.
const ticketless_ledger = `{"sessions":{"ann":{"record":{"stet_version":2,"versions":["A"],"booth":"b1","trial_count":2,"first_missing_trial":3,"failed_checks":[{"in_trial":1}],"newest_row":"1970-01-01T00:15:02.000Z","last_heard":"2027-01-09T14:16:37.285635Z","files":["data/a.csv","data/b.csv"],"is_excluded":false,"is_missing":false,"started":"1970-01-01T00:01:40.000Z"},"status":"failed","was_resumed":false}},"reserved":[{"ticket":"b1-5d24471133093f0a","booth":"b1","version":"B","drawn":"2027-01-09T14:16:37.295530Z","totals":{"A":0,"B":0}},{"ticket":"b2-3a3a32143e8dbcb7","booth":"b2","version":"A","drawn":"2027-01-09T14:16:37.295530Z","totals":{"A":0,"B":1}}],"closed":[]}`

test "a ledger from before tickets were remembered keeps its failed checks and starts" {
  in_lab(Design { plan: "1" }, () => {
    write_file("lab/status/ledger.json", ticketless_ledger)
    write_data("b.csv", real_ann)
    _ = tally_a_minute_later()
    expect listed() == [failed_ann]
    expect offers().map(offer => offer?.ticket else "")
      == ["b1-5d24471133093f0a", "b2-3a3a32143e8dbcb7", ""]
  })
}

test "moving an old file doesn't put someone back in the booth that she left" {
  in_lab(five_trials, () => {
    first_try = Person { ..ann, ticket: "t1" }.file(3)
    write_data("a.csv", first_try)
    _ = once()
    wait(5s)
    write_data("b.csv", "{columns}\nann,b2,t1,A,900,,\nann,b2,t1,A,901,1,\n")
    wait(5s)
    write_data("c.csv", first_try)
    remove_file("lab/data/a.csv")

    tally = once()
    expect tally.contains("ann (A, b2): running, counted: 3 of 5 trials;")
    expect tally.contains("b1: free, next is") and tally.contains("b2: in use by ann")
  })
}

test "an old file that turns up late doesn't put someone back in the booth that she left" {
  in_lab(five_trials, () => {
    write_file("lab/elsewhere.csv", ann.file(3))
    wait(1h)
    write_data("b.csv", "{columns}\nann,b2,,A,900,,\nann,b2,,A,901,1,\n")
    _ = once()
    rename("lab/elsewhere.csv", "lab/data/a.csv")
    expect once().contains("ann (A, b2): running, counted: 3 of 5 trials;")
  })
}
