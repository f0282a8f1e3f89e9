// Sessions that a booth ends early, by a yes in ends_session.
import server/scenarios { wait }
import ../main {
  Design, Person, ann, bob, cat, columns, complete_in_a, five_trials, in_lab, listed, offer_at,
  offered, offers, once, plan_file, sample_column, write_data,
}

with scenarios

const marked_header = "{columns},ends_session\n"
const ann_goes_on = marked_header + "ann,b1,,A,100,,,\nann,b1,,A,101,1,,\nann,b1,,A,102,2,,no\n"
pub const ann_ends = ann_goes_on + "ann,b1,,A,103,3,,yes\n"
pub const ann_ended = "ann (A, b1): complete, counted: ended early, at trial 3 of 5"

test "a marked trial completes its session and frees its booth, in the same pass" {
  in_lab(five_trials, () => {
    write_data("ann.csv", ann_goes_on)
    expect once().contains("ann (A, b1): running") and offered() == "-B-"

    write_data("ann.csv", ann_ends)
    tally = once()
    before = offers()
    expect tally.contains("\n  {ann_ended} [data/ann.csv]\n") and offer_at("b1") is not none
    expect listed() == ["ann,A,complete,3,0,1970-01-01T00:01:40Z,yes"]

    expect once() == tally and offers() == before
    expect listed() == ["ann,A,complete,3,0,1970-01-01T00:01:40Z,yes"]
  })
}

test "a session may end at its first trial, in an old file" {
  in_lab(five_trials, () => {
    reordered = "session,Ends_Session,booth,ticket,version,time,trial,attention\n"
    write_data("cat.csv", reordered + "cat,,b1,,B,100,,\ncat, YES ,b1,,B,101,1,\n")
    wait(1h)
    expect once().contains("cat (B, b1): complete, counted: ended early, at trial 1 of 5 [")
    expect offered() is "AA-" | "AB-"
  })
}

test "someone who does all the trials did every trial, marked or not" {
  in_lab(five_trials, () => {
    write_data(
      "ann.csv",
      each(
        ann.file(5, is_marked: true),
        ann.file(6, is_marked: true),
        ann_ends + "ann,b1,,A,104,4,,\nann,b1,,A,105,5,,\n",
      ),
    )
    bob.does(5)
    expect once().count("complete, counted: did every trial [") == 2
  })
}

test "the lowest mark is the end, and later rows don't reopen the session" {
  in_lab(five_trials, () => {
    write_data("ann.csv", ann_ends)
    _ = once()
    write_data("ann.csv", ann_ends + "ann,b1,,A,104,4,,{each("yes", "no")}\n")
    tally = once()
    expect tally.contains("{ann_ended} [") and tally.contains("b1: free")
    expect listed() == ["ann,A,complete,4,0,1970-01-01T00:01:40Z,yes"]
  })
}

test "someone who resumes in a file that has the column can end early, and counts once" {
  in_lab(five_trials, () => {
    ann.does(2)
    wait(1h)
    expect once().contains("ann (A, b1): abandoned")

    for name in ["ann2.csv", "0.csv"] {
      write_data("{name}", marked_header + "ann,b2,,A,900,3,,yes\n")
      tally = once()
      expect tally.contains("ann (A, b2): complete, counted: ended early, at trial 3 of 5;")
      expect complete_in_a(tally) == 1
    }
  })
}

test "ending early counts toward the plan, and changes nobody's place in the sample" {
  in_lab(Design { ..five_trials, plan: "1" }, () => {
    write_data("ann.csv", each(ann.file(4) + "ann,b1,,A,900,5,,7\n", ann_ends))
    Person { ..cat, start: 200.0 }.does(each(2, 5), is_marked: true)
    Person { ..bob, start: 300.0 }.does(1, is_marked: true)
    _ = once()
    expect sample_column() == "yes yes spare" and offered() == "---"
    expect plan_file() == `{"state":"done","to_seat":0}`
  })
}

test "a mark that can't be read is reported, and ends nothing" {
  in_lab(five_trials, () => {
    write_data("ann.csv", ann_goes_on + each("ann,b1,,A,103,3,,maybe\n", "ann,b1,,A,103,,,yes\n"))
    tally = once()
    expect tally.contains("\nProblems\n  data/ann.csv: line 5: ends_session ")
    expect tally.contains("ann (A, b1): running, counted: 2 of 5 trials [")
  })
}

test "a mark that's edited away stops counting after a minute" {
  in_lab(five_trials, () => {
    write_data("ann.csv", ann_ends)
    expect once().contains(ann_ended)
    before = offers()
    write_data("ann.csv", ann_ends.replace("yes", "no"))
    expect once().contains(ann_ended)

    wait(61s)
    tally = once()
    expect tally.contains("ann (A, b1): running, counted: 3 of 5 trials [")
    expect complete_in_a(tally) == 0 and offers() == before
  })
}

test "a mark doesn't excuse an earlier trial" {
  in_lab(five_trials, () => {
    second = "ann,b1,,A,102,2,,no\n"
    write_data("ann.csv", ann_ends.replace(second, ""))
    expect once().contains("ann (A, b1): running, counted: 2 of 5 trials [") and offered() == "-B-"
    wait(11m)
    expect once().contains("ann (A, b1): abandoned, not counted: 2 of 5 trials, no trial 2,")

    write_data("found.csv", marked_header + second)
    expect once().contains(ann_ended)
  })
}

test "a mark doesn't excuse a failed check, but frees the booth" {
  in_lab(five_trials, () => {
    write_data(
      "ann.csv",
      each(ann_goes_on + "ann,b1,,A,103,3,fail,yes\n", ann_ends + "ann,b1,,A,104,4,fail,\n"),
    )
    expect once().contains("ann (A, b1): failed, not counted") and offered() is "AB-" | "BA-"
  })
}
