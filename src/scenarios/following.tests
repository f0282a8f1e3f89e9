// Following a session as its files grow, move and are excluded.
import server/scenarios { becomes_true, main_host, remove_file, wait, write_file }
import ../main {
  Person, ann, anns_file, columns, five_trials, header, in_lab, listed, offer_at, once, one_booth,
  problems_in, rename, seat, start_watching, tally_has, three_trials, two_trials, write_data,
}

with scenarios

test "a session is followed as it runs, stalls, resumes and is excluded" {
  in_lab(three_trials, () => {
    process = start_watching()
    version = copy (offer_at("b1") else panic("no offer")).version
    whole = seat("ann", "b1").file(3)

    seat("ann", "b1").does(1)
    expect becomes_true(3s, () => tally_has("running, counted") and offer_at("b1") is none)
    wait(9m)
    expect offer_at("b1") is none
    wait(2m)
    expect tally_has("abandoned, not counted") and offer_at("b1")?.version == version

    write_data("ann-again.csv", whole)
    expect becomes_true(3s, () => tally_has("complete, counted: did every trial; resumed"))
    write_file("lab/excluded/ann.csv", whole)
    expect becomes_true(3s, () => tally_has("excluded, not counted"))

    process.signal(:term)
    expect process.wait_for_exit(1s) == 143
    expect process.stderr().count("ann ({version}, b1)") == 4
  })
}

test "the files are polled if the system has run out of watches" {
  in_lab(three_trials, () => {
    main_host().edit_disk(disk => disk.max_watches = 0)
    process = start_watching()
    seat("ann", "b1").does(3)
    expect becomes_true(3s, () => tally_has("complete, counted"))
    expect process.stderr().contains("can't watch for changes")
  })
}

test "a note at the top of an excluded file doesn't lift the exclusion" {
  in_lab(three_trials, () => {
    _ = once()
    contents = seat("ann", "b1").file(3)
    write_data("backup.csv", contents)
    write_file("lab/excluded/ann", contents)
    expect once().contains("excluded, not counted")

    write_file("lab/excluded/ann", "She fell asleep.\n" + contents)
    tally = once()
    expect tally.contains("excluded, not counted") and tally.contains("excluded/ann: can't be read")
  })
}

test "a lifted exclusion stays in the tally, except while the session is excluded again" {
  in_lab(one_booth, () => {
    write_data("backup.csv", anns_file)
    write_file("lab/excluded/a.csv", anns_file)
    expect once().contains("ann (A, b1): excluded, not counted")

    // The simulated clock starts at 2027-03-01T09:00:00Z.
    wait(1h)
    remove_file("lab/excluded/a.csv")
    lifted = "complete, counted: did every trial; was excluded until 2027-03-01T10:00:00Z"
    expect once().contains(lifted)
    wait(1h)
    expect once().contains(lifted)

    remove_file("lab/data/backup.csv")
    write_file("lab/excluded/backup.csv", anns_file)
    again = once()
    expect again.contains("ann (A, b1): excluded, not counted") and not again.contains("until")

    wait(1h)
    remove_file("lab/excluded/backup.csv")
    write_data("a.csv", anns_file)
    expect once().contains("did every trial; was excluded until 2027-03-01T12:00:00Z [")
  })
}

test "moving an old file doesn't put someone back in the booth that she left" {
  in_lab(five_trials, () => {
    first_try = Person { ..ann, ticket: "t1" }.file(3)
    write_data("a.csv", first_try)
    _ = once()
    wait(5s)
    write_data("b.csv", "{columns}\nann,b2,t1,A,900,,\nann,b2,t1,A,901,1,\n")
    wait(5s)
    write_data("c.csv", first_try)
    remove_file("lab/data/a.csv")

    tally = once()
    expect tally.contains("ann (A, b2): running, counted: 3 of 5 trials;")
    expect tally.contains("b1: free, next is") and tally.contains("b2: in use by ann")
  })
}

test "an old file that turns up late doesn't put someone back in the booth that she left" {
  in_lab(five_trials, () => {
    write_file("lab/elsewhere.csv", ann.file(3))
    wait(1h)
    write_data("b.csv", "{columns}\nann,b2,,A,900,,\nann,b2,,A,901,1,\n")
    _ = once()
    rename("lab/elsewhere.csv", "lab/data/a.csv")
    expect once().contains("ann (A, b2): running, counted: 3 of 5 trials;")
  })
}

test "IDs and versions are compared exactly, apart from the spaces around them" {
  in_lab(two_trials, () => {
    lower = "ann,b1,t1,A,100,1,\n ann ,b1,t1, A ,101,2,\n"
    upper = "Ann,b1,t2,a,200,1,\nAnn,b1,t2,a,201,2,\n"
    write_data("a.csv", header + lower + upper)
    expect problems_in(once()).is_empty()
    expect listed() == [
      "Ann,a,invalid,2,0,1970-01-01T00:03:20Z,no",
      "ann,A,complete,2,0,1970-01-01T00:01:40Z,yes",
    ]
  })
}

test "mending an old line makes its session running again" {
  in_lab(five_trials, () => {
    misspelled = header + "ann,b1,t1,A,101,1,\nann,b1,t1,A,102,2,pas\n"
    write_data("a.csv", misspelled)
    wait(1h)
    before = once()
    expect problems_in(before) == ["data/a.csv: line 3: attention must be empty, pass or fail"]
    expect before.contains("ann (A, b1): abandoned")
    waiting = offer_at("b1") else panic("no offer")

    write_data("a.csv", misspelled.replace("pas", "pass"))
    after = once()
    expect problems_in(after).is_empty() and after.contains("b1: in use by ann")
    expect after.contains("running, counted: 2 of 5 trials; resumed after it had been abandoned")
    expect offer_at("b1") == waiting
  })
}
