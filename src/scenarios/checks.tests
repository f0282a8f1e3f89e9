// Attention checks that aren't in a trial.
import server/scenarios { wait }
import ../main {
  Offer, anns_file, complete_in_a, header, in_lab, offer_at, once, one_booth, one_check_allowed,
  write_data,
}

with scenarios

test "a failed check outside the trials counts, and stays on the record" {
  in_lab(one_booth, () => {
    for contents in [anns_file + "ann,b1,t1,A,103,,fail\n", anns_file, anns_file] {
      write_data("a.csv", contents)
      tally = once()
      expect tally.contains("failed, not counted: failed 1 attention check (1970-01-01T00:01:43Z),")
      expect complete_in_a(tally) == 0 and not tally.contains("Problems")
      wait(2m)
    }
  })
}

test "failed checks outside the trials are one if they have the same time" {
  in_lab(one_check_allowed, () => {
    contents = anns_file + "ann,b1,t1,A,103,,fail\n"
    write_data("a.csv", contents)
    write_data("b.csv", contents)
    write_data("c.csv", header + "ann,b1,t1,A,1970-01-01T00:01:43Z,,fail\n")
    expect once().contains("ann (A, b1): complete, counted")

    write_data("a.csv", contents + "ann,b1,t1,A,104,,fail\n")
    expect once().contains("ann (A, b1): failed, not counted: failed 2 attention checks")
  })
}

test "a failed check outside the trials is added to one in a trial, even at the same time" {
  in_lab(one_check_allowed, () => {
    write_data("a.csv", anns_file + "ann,b1,t1,A,103,2,fail\nann,b1,t1,A,103,,fail\n")
    expect once().contains("failed 2 attention checks (trial 2, 1970-01-01T00:01:43Z)")
  })
}

test "a check outside the trials shows life and uses its ticket, but adds no trial" {
  in_lab(one_booth, () => {
    write_data("a.csv", anns_file)
    _ = once()
    Offer { ticket, version } = offer_at("b1") else panic("no offer")
    write_data("b.csv", header + "bob,b1,{ticket},{version},200,,pass\n")
    tally = once()
    expect tally.contains("bob (B, b1): running, counted: 0 of 2 trials")
    expect offer_at("b1") is none and not tally.contains("Problems")
  })
}

test "a failed check in trial 0 is reported and left out" {
  in_lab(one_booth, () => {
    write_data("a.csv", anns_file + "ann,b1,t1,A,103,0,fail\n")
    tally = once()
    expect tally.contains("data/a.csv: line 5: trial must be empty or a whole number from 1")
    expect tally.contains("ann (A, b1): complete, counted")
  })
}

test "a failed check is still one check after a restart, however finely it's timed" {
  in_lab(one_check_allowed, () => {
    time = each("1800000000.123456789", "2027-01-15T08:00:00.000001Z", "0000-01-01T00:00:00Z")
    write_data("a.csv", anns_file + "ann,b1,t1,A,{time},,fail\n")
    for _ in 0..2 { expect once().contains("ann (A, b1): complete, counted") }
  })
}

test "a failed check in a shared questionnaire file isn't taken for a torn row" {
  in_lab(one_booth, () => {
    write_data("a.csv", anns_file)

    // They share a ticket, as people do while the watcher is stopped.
    write_data("b.csv", anns_file.replace("ann", "joann"))
    write_data("c.csv", header + "ann,b1,t1,A,103,,pass\njoann,b1,t1,A,200,,fail\n")
    tally = once()
    expect tally.contains("joann (A, b1): failed, not counted") and not tally.contains("Problems")
  })
}
