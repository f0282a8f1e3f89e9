// Offering assignments, and keeping them whatever fails.
import sim
import tasks
import server/scenarios {
  becomes_true, read_file, remove_file, run_command, set_disk_fault, wait, write_file,
}
import ../main {
  Design, Offer, Person, in_lab, listed, offer_at, once, problems_in, seat, set_study,
  start_watching, tally_has, three_trials,
}

with scenarios

test "assignments outlast a restart, and each is replaced only once it's used" {
  in_lab(three_trials, () => {
    _ = once()
    first = offer_at("b1") else panic("no offer")
    second = offer_at("b2") else panic("no offer")
    expect first.version != second.version

    remove_file("lab/status/next/b1.json")
    write_file("lab/status/next/b2.json", "scribbled on")
    _ = once()
    expect offer_at("b1") == first and offer_at("b2") == second

    seat("ann", "b1").does(1)
    expect once().contains("ann ({first.version}, b1): running")
    expect offer_at("b1") is none and offer_at("b2") == second

    wait(11m)
    expect once().contains("ann ({first.version}, b1): abandoned")
    expect offer_at("b1") is some(new) and new.version == first.version and new != first
  })
}

test "two people who share a ticket while the watcher is stopped both count" {
  in_lab(three_trials, () => {
    _ = once()
    for id in ["ann", "bob"] { seat(id, "b1").does(3) }
    expect once().count("complete, counted") == 2
    expect offer_at("b1")?.version == offer_at("b2")?.version
  })
}

test "a booth that leaves the study loses its assignment" {
  in_lab(three_trials, () => {
    _ = once()
    set_study(Design { ..three_trials, booths: ["b1"] })
    expect once().contains("withdrawn") and offer_at("b2") is none
  })
}

test "while the disk is full, a used ticket is withdrawn and no new one is offered" {
  in_lab(three_trials, () => {
    process = start_watching()
    seat("ann", "b1").does(3)
    set_disk_fault(:full)
    wait(20s)
    expect offer_at("b1") is none and process.stderr().count("still trying") == 1

    set_disk_fault(:ok)
    expect becomes_true(3s, () => offer_at("b1") is not none and tally_has("complete, counted"))
  })
}

test "whatever fails, an assignment that a booth could have read is never changed" {
  in_lab(three_trials, () => {
    _ = once()
    waiting = offer_at("b2") else panic("no offer")
    used = offer_at("b1") else panic("no offer")
    seat("ann", "b1").does(3)

    var shown: Offer? = none
    simulate(() => {
      _ = run_command("lab --once")
      shown = offer_at("b1")
    })

    tally = once()
    next = offer_at("b1") else panic("a free booth has no offer")
    expect next != used and (shown is none or shown == used or shown == next)
    expect offer_at("b2") == waiting
    expect tally.count("complete, counted") == 1 and tally.count("; waiting") == 2
  })
}

test "booths that work at the same time end up with equal numbers" {
  in_lab(three_trials, () => {
    _ = start_watching()
    simulate(only: [], () => {
      // One second is less than the polling interval, so a missed change fails this test.
      sim.set_max_delay(5ms)
      _ = tasks.map(["b1", "b2"], booth => {
        for turn in 0..3 {
          person = seat("{booth}-{turn}", booth)
          person.does(1)
          expect becomes_true(1s, () => offer_at(booth) is none)
          person.does(3)
          expect becomes_true(1s, () => offer_at(booth) is not none)
        }
      })
    })

    // Six sessions and two reservations make four places for each version.
    expect becomes_true(3s, () => tally_has("b1: free") and tally_has("b2: free"))
    tally = read_file("lab/status/tally.txt") else panic("no tally")
    expect tally.count("complete, counted") == 6
    expect tally.lines()[1..3].all(line => line.ends_with(" 4"))
  })
}

test "someone counts for the version in her rows, even if her ticket was for another" {
  in_lab(Design { plan: "1" }, () => {
    _ = once()
    used = offer_at("b1") else panic("no offer")
    other = offer_at("b2") else panic("no offer")
    expect used.version != other.version

    Person { ..seat("ann", "b1"), version: other.version }.does(2)
    tally = once()
    expect listed() == ["ann,{other.version},complete,2,0,1970-01-01T00:01:40Z,yes"]
    expect tally.lines().any(line => line.contains(used.ticket) and line.ends_with("used by ann"))
    expect problems_in(tally).is_empty() and offer_at("b2") == other
    expect offer_at("b1") is some(new) and new.version == used.version and new.ticket != used.ticket
  })
}
