// Two people who are given one ID, and how the staff mend that.
import file_details
import server/scenarios { main_host, remove_file, wait, write_file }
import ../main {
  Design, Person, anns_file, cat, columns, complete_in_a, header, in_lab, listed, offers, once,
  one_booth, problems_in, start_watching, tally_a_minute_later, tally_has, two_trials, write_data,
}

with scenarios

test "two people with one ID are reported, until one of them is given another" {
  in_lab(one_booth, () => {
    write_data("a.csv", anns_file)
    second = header + "ann,b1,t2,A,900,,\nann,b1,t2,A,901,1,\nann,b1,t2,A,902,2,\n"
    write_data("b.csv", second)
    shared = once()
    expect shared.contains("ann (A, b1): complete, counted") and complete_in_a(shared) == 1
    expect shared.contains(
      "\nProblems\n  session ann has 2 tickets (t1, t2), so two people may share this ID\n\n"
    )

    write_data("b.csv", second.replace("ann", "amy"))
    mended = once()
    expect not mended.contains("Problems") and complete_in_a(mended) == 2
  })
}

test "an empty ticket isn't a second one, and an excluded session's tickets aren't reported" {
  in_lab(one_booth, () => {
    write_data("a.csv", anns_file)
    write_data("b.csv", header + "ann,b1,,A,900,,\n")
    expect not once().contains("Problems")

    contents = header + "ann,b1,,A,900,,\nann,b1,t0,B,901,,\n"
    write_data("b.csv", contents)
    shared = once()
    expect shared.contains("invalid, not counted") and shared.contains("2 tickets (t0, t1)")

    remove_file("lab/data/b.csv")
    write_file("lab/excluded/b.csv", contents)
    excluded = once()
    expect excluded.contains("excluded, not counted") and not excluded.contains("Problems")
  })
}

pub const failing_ann = "{columns}\nann,b1,t1,A,100,,\nann,b1,t1,A,101,1,fail\nann,b1,t1,A,102,2,\n"
pub const real_ann = "{columns}\nann,b1,t2,A,900,,\nann,b1,t2,A,901,1,\nann,b1,t2,A,902,2,\n"
pub const failed_ann = "ann,A,failed,2,1,1970-01-01T00:01:40Z,no"

// Two people have the ID `ann`, and the one who started first has failed a check.
fn share_an_id() {
  write_data("a.csv", failing_ann)
  write_data("b.csv", real_ann)
  Person { ..cat, start: 500.0, ticket: "t3" }.does(2)
  expect once().contains("session ann has 2 tickets") and listed()[0] == failed_ann
}

test "mending a shared ID gives each person their own checks and start" {
  in_lab(Design { plan: "1" }, () => {
    share_an_id()
    before = offers()
    is_watching = each(false, true)
    if is_watching { _ = start_watching() }
    write_data("a.csv", failing_ann.replace("ann", "ann2"))
    if is_watching { wait(61s) } else { _ = tally_a_minute_later() }

    expect not tally_has("Problems") and offers() == before
    expect listed() == [
      "ann,A,complete,2,0,1970-01-01T00:15:00Z,spare",
      "ann2,A,failed,2,1,1970-01-01T00:01:40Z,no",
      "cat,A,complete,2,0,1970-01-01T00:08:20Z,yes",
    ]
  })
}

test "deleting one of two people's files doesn't clear its failed check" {
  in_lab(Design { plan: "1" }, () => {
    share_an_id()
    remove_file("lab/data/a.csv")
    _ = tally_a_minute_later()
    expect listed()[0] == failed_ann
  })
}

test "someone who failed stays failed when the other person is given a new ID" {
  in_lab(Design { plan: "1" }, () => {
    share_an_id()
    write_data("b.csv", real_ann.replace("ann", "ann2"))
    _ = tally_a_minute_later()
    expect listed()[..2] == [failed_ann, "ann2,A,complete,2,0,1970-01-01T00:15:00Z,spare"]
  })
}

test "a mend clears the record once, and later failed checks are remembered" {
  in_lab(Design { plan: "1" }, () => {
    share_an_id()
    write_data("a.csv", failing_ann.replace("ann", "ann2"))
    _ = tally_a_minute_later()
    for contents in [real_ann.replace("902,2,", "902,2,fail"), real_ann] {
      write_data("b.csv", contents)
      _ = tally_a_minute_later()
      expect listed()[0] == "ann,A,failed,2,1,1970-01-01T00:15:00Z,no"
    }
  })
}

fn set_mode(path: Path, mode: u16) {
  main_host().run_function(() => file_details.chmod(path, mode))
}

test "a mend waits while one of the session's files can't be read" {
  in_lab(Design { plan: "1" }, () => {
    share_an_id()
    write_data("a.csv", failing_ann.replace("ann", "ann2"))
    write_data("c.csv", real_ann)
    set_mode("lab/data/b.csv", 0)
    expect tally_a_minute_later().contains("data/b.csv: can't be read")
      and listed()[0] == failed_ann

    set_mode("lab/data/b.csv", 0o644)
    _ = tally_a_minute_later()
    expect listed()[0] == "ann,A,complete,2,0,1970-01-01T00:15:00Z,spare"
  })
}

test "a mend doesn't clear someone's own failed check while their file is briefly away" {
  in_lab(Design { plan: "1" }, () => {
    share_an_id()
    write_data("b.csv", real_ann.replace("ann", "ann2"))
    remove_file("lab/data/a.csv")
    _ = once()
    expect listed()[0] == failed_ann

    write_data("a.csv", failing_ann)
    _ = tally_a_minute_later()
    expect listed()[0] == failed_ann
  })
}

// Someone does both trials without a starting row.
fn two_rows(id: Str, ticket: Str, start: Int, attention: Str = "") -> Text {
  "{header}{id},b1,{ticket},A,{start},1,{attention}\n{id},b1,{ticket},A,{start + 1},2,\n"
}

test "if both people are given new IDs, the old one is missing, and has nothing on its record" {
  in_lab(two_trials, () => {
    write_data("a.csv", two_rows("ann", "t1", 100, "fail"))
    write_data("b.csv", two_rows("ann", "t2", 900))
    _ = once()

    write_data("a.csv", two_rows("ann1", "t1", 100, "fail"))
    write_data("b.csv", two_rows("ann2", "t2", 900))
    _ = tally_a_minute_later()
    expect listed() == [
      "ann,A,missing,2,0,,no",
      "ann1,A,failed,2,1,1970-01-01T00:01:40Z,no",
      "ann2,A,complete,2,0,1970-01-01T00:15:00Z,yes",
    ]
  })
}

test "if the two people share a ticket too, a mend needs a rescore" {
  in_lab(two_trials, () => {
    write_data("a.csv", two_rows("ann", "t1", 100, "fail"))
    write_data("b.csv", two_rows("ann", "t1", 900))
    expect problems_in(once()).is_empty()

    write_data("a.csv", two_rows("ann2", "t1", 100, "fail"))
    _ = tally_a_minute_later()
    expect listed()[0] == failed_ann

    before = offers()
    remove_file("lab/status/ledger.json")
    _ = once()
    for at in 0..2 {
      expect offers()[at] is some(new) and new.ticket != before[at]?.ticket
    }

    expect listed() == [
      "ann,A,complete,2,0,1970-01-01T00:15:00Z,yes",
      "ann2,A,failed,2,1,1970-01-01T00:01:40Z,no",
    ]
  })
}
