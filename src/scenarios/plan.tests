// The planned sample size, and who is in the sample.
import sim
import tasks
import server/scenarios {
  becomes_true, read_file, read_file_bytes, remove_file, run_command, wait, write_file,
}
import ../main {
  Design, Person, ann, bob, complete_in_a, header, in_lab, listed, offer_at, offered, offers, once,
  plan_file, plan_of_one, sample_column, seat, set_study, start_watching, tally_has, write_data,
}

with scenarios

fn move_file(name: Str, from: Str, to: Str) {
  write_file("lab/{to}/{name}", read_file("lab/{from}/{name}") else panic("no such file"))
  remove_file("lab/{from}/{name}")
}

fn plan_line() -> Text? {
  tally = try read_file("lab/status/tally.txt")
  copy try tally.lines().first_where(line => line.contains("Plan:"))
}

test "the booths that are listed first get the places" {
  in_lab(plan_of_one, () => {
    tally = once()
    expect offered() is "AB-" | "BA-" and tally.contains("\n  b3: free, no place left\n")
    expect tally.lines()[3] == "Plan: 1 per version, open, 2 more to seat (A 1, B 1)"
    expect plan_file() == `{"state":"open","to_seat":2}` and listed().is_empty()

    before = offers()
    set_study(Design { ..plan_of_one, booths: ["b2", "b3"] })
    _ = once()
    expect offer_at("b1") is none and offer_at("b2") == before[1]
    expect offer_at("b3")?.version == before[0]?.version
  })
}

test "the place of someone who fails is offered at once, in another booth" {
  in_lab(plan_of_one, () => {
    ann.does(2)
    bob.does(0)
    full = once()
    expect offered() == "---" and full.contains("\n  b1: in use by bob\n")
    expect plan_line() == "Plan: 1 per version, full, 0 more to seat (A 0, B 0)"
    expect plan_file() == `{"state":"full","to_seat":0}`

    write_data("bob.csv", bob.file(0) + "bob,b1,,B,201,1,fail,7\n")
    _ = once()
    expect offered() == "-B-"
    expect plan_line() == "Plan: 1 per version, open, 1 more to seat (A 0, B 1)"
    expect listed() == [
      "ann,A,complete,2,0,1970-01-01T00:01:40Z,yes",
      "bob,B,failed,1,1,1970-01-01T00:03:20Z,no",
    ]
  })
}

test "an exclusion opens a place, whose assignment stays when that's undone" {
  in_lab(plan_of_one, () => {
    ann.does(2)
    bob.does(2)
    _ = once()
    expect offered() == "---" and plan_file() == `{"state":"done","to_seat":0}`

    move_file("ann.csv", from: "data", to: "excluded")
    _ = once()
    expect offered() == "A--" and plan_file() == `{"state":"open","to_seat":1}`
    expect listed()[0] == "ann,A,excluded,2,0,1970-01-01T00:01:40Z,no"

    before = offers()
    move_file("ann.csv", from: "excluded", to: "data")
    _ = once()
    expect offers() == before and plan_file() == `{"state":"done","to_seat":0}`
    expect sample_column() == "yes yes"
  })
}

test "the plan can be raised, lowered and dropped, and waiting assignments stay" {
  in_lab(plan_of_one, () => {
    ann.does(2)
    bob.does(2)
    _ = once()

    set_study(Design { ..plan_of_one, plan: "2" })
    _ = once()
    expect offered() is "AB-" | "BA-"
    expect plan_line() == "Plan: 2 per version, open, 2 more to seat (A 1, B 1)"

    before = offers()
    set_study(plan_of_one)
    _ = once()
    expect offers() == before and plan_file() == `{"state":"done","to_seat":0}`

    set_study(Design { ..plan_of_one, plan: none })
    _ = once()
    expect offers()[..2] == before[..2] and offer_at("b3") is not none
    expect plan_line() is none and plan_file() is none
  })
}

test "a plan that isn't a whole number from 1 is refused" {
  plan = each("0", "1.5", "-1", "null", "true", `"2"`, "[1]")
  in_lab(Design { ..plan_of_one, plan }, () => {
    result = run_command("lab --once")
    expect result.exit_code == 2 and result.stderr.contains("planned_per_version")
  })
}

test "the largest plan is added up exactly" {
  in_lab(Design { ..plan_of_one, plan: "{Int.max_value()}" }, () => {
    _ = once()
    expect plan_file() == `{"state":"open","to_seat":18446744073709551614}`
  })
}

test "a running watcher logs each change of state, and no other progress" {
  in_lab(plan_of_one, () => {
    process = start_watching()
    ann.does(2)
    wait(5s)
    for trials in 0..=2 {
      bob.does(trials)
      wait(5s)
    }

    move_file("ann.csv", from: "data", to: "excluded")
    wait(5s)
    log = process.stderr()
    expect log.lines().filter_map(line => line.cut_text("Plan: 1 per version, ").1) == [
      "open, 2 more to seat (A 1, B 1)",
      "full, 0 more to seat (A 0, B 0)",
      "done, 0 more to seat (A 0, B 0)",
      "open, 1 more to seat (A 1, B 0)",
    ]
  })
}

test "booths that work at the same time stop at the plan" {
  in_lab(Design { ..plan_of_one, plan: "4" }, () => {
    _ = start_watching()
    simulate(only: [], () => {
      sim.set_max_delay(5ms)
      _ = tasks.map(["b1", "b2", "b3"], booth => {
        for turn in 0..9 {
          if not becomes_true(5s, () => offer_at(booth) is not none) { break }
          person = seat("{booth}-{turn}", booth)
          person.does(1)
          expect becomes_true(1s, () => offer_at(booth) is none)
          person.does(2)
        }
      })
    })

    expect plan_line() == "Plan: 4 per version, done, 0 more to seat (A 0, B 0)"
    expect read_file("lab/status/tally.txt")?.count("complete, counted") == 8 and offered() == "---"
  })
}

test "someone who resumes takes back their place in the sample, and leaves a spare" {
  in_lab(plan_of_one, () => {
    ann.does(1)
    wait(1h)
    bob.does(2)
    expect once().contains("ann (A, b1): abandoned") and offered() == "A--"

    Person { ..seat("cat", "b1"), start: 300.0 }.does(2)
    expect not once().contains("spare") and sample_column() == "no yes yes"
    expect plan_file() == `{"state":"done","to_seat":0}`

    write_data("ann.csv", ann.file(1) + "ann,b1,,A,900,2,,7\n")
    tally = once()
    expect complete_in_a(tally) == 2 and sample_column() == "yes yes spare"
    expect tally.contains("cat (A, b1): complete, counted: did every trial; spare [data/cat.csv]")

    move_file("ann.csv", from: "data", to: "excluded")
    expect not once().contains("spare") and sample_column() == "no yes yes"
    expect plan_file() == `{"state":"done","to_seat":0}` and offered() == "---"
  })
}

test "starts are ranked finely, and outlast a copy, a lost row and a restart" {
  in_lab(plan_of_one, () => {
    Person { id: "amy" }.does(2)
    ann.does(2)
    Person { id: "abe", start: each(100.5, 100.000001) }.does(2)
    _ = once()
    rows = listed()
    expect rows == [
      "abe,A,complete,2,0,1970-01-01T00:01:40Z,spare",
      "amy,A,complete,2,0,1970-01-01T00:01:40Z,yes",
      "ann,A,complete,2,0,1970-01-01T00:01:40Z,spare",
    ]
    expect offered() == "B--"
    expect plan_line() == "Plan: 1 per version, open, 1 more to seat (A 0, B 1)"

    write_data("0.csv", ann.file(2))
    _ = once()
    expect listed() == rows

    write_data("amy.csv", header + "amy,b1,,A,101,1,\namy,b1,,A,102,2,\n")
    for _ in 0..2 {
      _ = once()
      expect listed() == rows
      wait(2m)
    }
  })
}

test "with no plan everyone complete is in the sample, and cells are quoted" {
  in_lab(Design { ..plan_of_one, plan: none }, () => {
    ann.does(2)
    write_data("o.csv", Person { id: `"o""neil, jr"`, start: 200.0 }.file(2))
    _ = once()
    expect offered() == "BBA" or offered() == "BBB"
    expect listed() == [
      "ann,A,complete,2,0,1970-01-01T00:01:40Z,yes",
      `"o""neil, jr",A,complete,2,0,1970-01-01T00:03:20Z,yes`,
    ]
  })
}

test "an ID is listed as its file has it, whatever bytes it holds" {
  in_lab(plan_of_one, () => {
    id = each(
      concat(["zo", [0xeb]]),
      concat(["zoë"]),
      concat(["\"a\nb\""]),
      concat(["=1\t\u{1b}2"]),
    )
    write_data("a.csv", concat([header, id, ",b1,,A,100,,\n", id, ",b1,,B,101,,\n"]))
    _ = once()
    contents = read_file_bytes("lab/status/sessions.csv") else panic("no list")
    expect contents.cut('\n').1
      == concat([id, ",A and B,invalid,0,0,1970-01-01T00:01:40Z,no\n"])[..]
  })
}

test "whatever fails, the plan's file and the list are whole, and never behind the tally" {
  in_lab(plan_of_one, () => {
    ann.does(2)
    _ = once()
    bob.does(2)
    simulate(() => { _ = run_command("lab --once") })

    is_listed = sample_column() == "yes yes"
    is_done = plan_file() == `{"state":"done","to_seat":0}`
    expect is_listed or sample_column() == "yes"
    expect is_done or plan_file() == `{"state":"open","to_seat":1}`
    if tally_has("bob (B") { expect is_listed and is_done }
  })
}
