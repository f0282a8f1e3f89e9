// These tests run the real main on a simulated machine.
import server/scenarios { CommandResult, read_file, remove_file, run_command, wait, write_file }

with scenarios

const study_json = `{"versions": ["A", "B"], "booths": ["b1", "b2"], "trials": 3}`
const header = "session,booth,ticket,version,time,trial,attention,score\n"

fn in_lab(scene: fn()) {
  files = [("lab/study.json", study_json), ("lab/data/.keep", ""), ("lab/excluded/.keep", "")]
  scenarios.run(main, autostart: false, files: files.map(x => (x.0, x.1.bytes)), scene)
}

data Offer is json.Json { ticket: Text, version: Text }

fn offer_at(booth: Str) -> Offer? {
  json.try_decode<Offer>(try read_file("lab/status/next/{booth}.json")) else panic("a torn offer")
}

// The trial file of someone who takes the offer that's waiting at a booth.
fn trials_for(session: Str, booth: Str, count: Size) -> Text {
  Offer { ticket, version } = offer_at(booth) else panic("no offer at {booth}")
  var contents = copy header
  for trial in 1..=count {
    contents.add("{session},{booth},{ticket},{version},{trial},{trial},,7\n")
  }

  contents
}

fn once() -> Text {
  result = run_command("lab --once")
  expect result.exit_code == 0 and result.stderr == ""
  expect read_file("lab/status/tally.txt") == result.stdout
  result.stdout
}

test "assignments outlast a restart, and each is replaced only once it's used" {
  in_lab(() => {
    _ = once()
    first = offer_at("b1") else panic("no offer")
    second = offer_at("b2") else panic("no offer")
    expect first.version != second.version

    remove_file("lab/status/next/b1.json")
    write_file("lab/status/next/b2.json", "scribbled on")
    _ = once()
    expect offer_at("b1") == first and offer_at("b2") == second

    write_file("lab/data/ann.csv", trials_for("ann", "b1", 1))
    expect once().contains("ann ({first.version}, b1): running")
    expect offer_at("b1") is none and offer_at("b2") == second

    wait(11m)
    expect once().contains("ann ({first.version}, b1): abandoned")
    expect offer_at("b1") is some(new) and new.version == first.version and new != first
  })
}

test "a booth that leaves the study loses its assignment" {
  in_lab(() => {
    _ = once()
    write_file("lab/study.json", study_json.replace(`, "b2"`, ""))
    expect once().contains("withdrawn") and offer_at("b2") is none
  })
}

test "a damaged ledger is left for someone to look at" {
  in_lab(() => {
    write_file("lab/status/ledger.json", "\{")
    result = run_command("lab --once")
    expect result.exit_code == 1 and result.stderr.contains("status/ledger.json is damaged")
    expect read_file("lab/status/ledger.json") == "\{" and offer_at("b1") is none
  })
}

test "a study that's missing or wrong is refused, with the reason" {
  in_lab(() => {
    expect run_command("elsewhere") == CommandResult {
      exit_code: 2,
      stderr: "next-condition: \"elsewhere/study.json\": no such file or folder\n",
    }

    write_file("lab/study.json", study_json.replace("B", "A"))
    expect run_command("lab") == CommandResult {
      exit_code: 2,
      stderr: "next-condition: study.json: \"versions\": must be one or more different names, made of letters, digits, - and _\n",
    }
  })
}
