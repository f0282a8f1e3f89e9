// Runs the real main on a simulated machine. The tests in scenarios/ use these helpers, and have a
// file for each subject.
import server/scenarios {
  CommandResult, HostProcess, becomes_true, main_host, read_file, run_command, start_command, wait,
  write_file,
}

with scenarios

// Setting up a lab

// What study.json says. The plan is JSON, so that a test can give a bad one.
pub data Design {
  versions: List<Text> = ["A", "B"],
  booths: List<Text> = ["b1", "b2"],
  trials: Int = 2,
  allowed_failed_checks: Int? = none,
  plan: Text? = none,
}

pub const two_trials = Design {}
pub const three_trials = Design { trials: 3 }
pub const five_trials = Design { trials: 5 }
pub const one_booth = Design { booths: ["b1"] }
pub const one_check_allowed = Design { ..one_booth, allowed_failed_checks: 1 }
pub const plan_of_one = Design { booths: ["b1", "b2", "b3"], plan: "1" }

pub fn set_study(design: Design) {
  var fields: List<Text> = [
    "\"versions\": {json.encode(design.versions)}",
    "\"booths\": {json.encode(design.booths)}",
    "\"trials\": {design.trials}",
  ]
  if design.allowed_failed_checks is some(count) {
    fields.push("\"allowed_failed_checks\": {count}")
  }

  if design.plan is some(size) { fields.push("\"planned_per_version\": {size}") }
  write_file("lab/study.json", "\{{fields.join(", ")}}")
}

pub fn make_lab(design: Design) {
  set_study(design)
  for area in ["data", "excluded"] { write_file("lab/{area}/.keep", "") }
}

// Plays a scene on a new machine, whose folder lab/ has this study and no trial files.
pub fn in_lab(design: Design, scene: fn()) {
  scenarios.run(main, autostart: false, () => {
    make_lab(design)
    scene()
  })
}

// Writing trial files

pub const columns = "session,booth,ticket,version,time,trial,attention"
pub const header = "{columns}\n"

pub fn write_data(name: Str, contents: [u8]) { write_file("lab/data/{name}", contents) }
pub fn rename(from: Path, to: Path) { main_host().run_function(() => io.rename(from, to)) }

pub data Person {
  id: Text,
  version: Text = "A",
  start: F64 = 100.0,
  booth: Text = "b1",
  ticket: Text = "",
}

pub const ann = Person { id: "ann" }
pub const bob = Person { id: "bob", version: "B", start: 200.0 }
pub const cat = Person { id: "cat", start: 300.0 }

// Someone who takes the offer that's waiting at a booth.
pub fn seat(id: Str, booth: Str) -> Person {
  Offer { ticket, version } = offer_at(booth) else panic("no offer at {booth}")
  Person { id, version, booth, ticket }
}

// A starting row and then a trial each second, with a score after the required columns. In a marked
// file, ends_session comes after that, and says yes in the last trial.
pub fn Person.file(self, trials: Size, is_marked: Bool = false) -> Text {
  var contents = "{columns},score{if is_marked { ",ends_session" } else { "" }}\n"
  for trial in 0..=trials {
    number = if trial == 0 { "" } else { "{trial}" }
    contents.add("{@id},{@booth},{@ticket},{@version},{@start + F64(trial)},{number},,7")
    if is_marked {
      contents.add(if trial == trials { ",yes" } else { ",no" })
    }

    contents.add("\n")
  }

  contents
}

// Writes that file as data/ID.csv.
pub fn Person.does(self, trials: Size, is_marked: Bool = false) {
  write_data("{@id}.csv", @file(trials, is_marked))
}

// Ann has done two trials, with the ticket t1.
pub const anns_file = header + "ann,b1,t1,A,100,,\nann,b1,t1,A,101,1,\nann,b1,t1,A,102,2,\n"

// Running the program

pub fn once() -> Text {
  result = run_command("lab --once")
  expect result.exit_code == 0 and result.stderr == ""
  expect read_file("lab/status/tally.txt") == result.stdout
  result.stdout
}

pub fn tally_a_minute_later() -> Text {
  _ = once()
  wait(61s)
  once()
}

pub fn start_watching() -> HostProcess {
  process = start_command("lab")
  expect becomes_true(1s, () => tally_has("b2: free"))
  process
}

// Reading what it wrote

pub data Offer is json.Json { ticket: Text, version: Text }

pub fn offer_at(booth: Str) -> Offer? {
  json.try_decode<Offer>(try read_file("lab/status/next/{booth}.json")) else panic("a torn offer")
}

pub fn offers() -> List<Offer?> { ["b1", "b2", "b3"].map(offer_at) }

// The version that's waiting in each booth, or a dash.
pub fn offered() -> Text { offers().map(offer => offer?.version else "-").join("") }

pub fn tally_has(text: Str) -> Bool { read_file("lab/status/tally.txt")?.contains(text) else false }

pub fn problems_in(tally: Str) -> List<Text> {
  section = tally.cut_text("\nProblems\n").1 else return []
  section.cut_text("\n\n").0.lines().map(line => copy line.trim())
}

pub fn complete_in_a(tally: Str) -> Int? { (try tally.lines()[1].words().get(1)).to_int() }

pub fn plan_file() -> Text? {
  read_file("lab/status/plan.json").map(text => copy text.trim_end())
}

// The rows of status/sessions.csv, without its header.
pub fn listed() -> List<Text> {
  text = read_file("lab/status/sessions.csv") else panic("no list")
  rows = text.strip_prefix("session,version,verdict,trials,failed_checks,started,sample\n")
  (rows else panic("no header")).lines().map(row => copy row)
}

pub fn sample_column() -> Text { listed().map(row => row.cut_last(',').1 else "").join(" ") }

// Labs that it refuses to start in

test "a study that's missing or wrong is refused, with the reason" {
  in_lab(three_trials, () => {
    expect run_command("elsewhere") == CommandResult {
      exit_code: 2,
      stderr: "next-condition: \"elsewhere/study.json\": no such file or folder\n",
    }

    set_study(Design { versions: ["A", "A"] })
    expect run_command("lab") == CommandResult {
      exit_code: 2,
      stderr: "next-condition: study.json: \"versions\": must be one or more different names, made of letters, digits, - and _\n",
    }
  })
}

test "a lab with no data folder is refused at the start" {
  in_lab(three_trials, () => {
    main_host().run_function(() => io.remove_tree("lab/data"))
    if each(false, true) {
      main_host().run_function(() => io.remove_tree("lab/excluded"))
    }

    expect run_command("lab") == CommandResult {
      exit_code: 1,
      stderr: "next-condition: \"lab/data\": no such file or folder\n",
    }
  })
}

test "a damaged ledger is left for someone to look at" {
  in_lab(three_trials, () => {
    write_file("lab/status/ledger.json", "\{")
    result = run_command("lab --once")
    expect result.exit_code == 1 and result.stderr.contains("status/ledger.json is damaged")
    expect read_file("lab/status/ledger.json") == "\{" and offer_at("b1") is none
  })
}
