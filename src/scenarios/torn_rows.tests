// Files that a booth's crash has left with half a row.
import server/scenarios { wait }
import ../main {
  Design, columns, header, in_lab, listed, once, problems_in, two_trials, write_data,
}

with scenarios

test "a crash inside quotes doesn't cost the next row, whose answer has a line break" {
  in_lab(two_trials, () => {
    (start, extra, verdict) = each(
      ("ann,b1,t1,A,200,1,,", "", "ann,A,complete,2,0,1970-01-01T00:03:20Z,yes"),
      (
        "ann,b1,t1,A,200,,fail,",
        "ann,b1,t1,A,201,1,,blue,ok\n",
        "ann,A,failed,2,1,1970-01-01T00:03:20Z,no",
      ),
    )
    write_data(
      "ann.csv",
      "{columns},stimulus,answer\nann,b1,t1,A,101,1,,\"red, ro\n{start}\"red, round\",\"one\ntwo\"\n"
        + "{extra}ann,b1,t1,A,202,2,,blue,ok\n",
    )
    wait(1h)
    expect problems_in(once())
      == ["data/ann.csv: line 2: there's text after a cell's closing quote"]
    expect listed() == [verdict]
  })
}

test "a crash inside a quoted ID doesn't count one person twice" {
  in_lab(Design { plan: "2" }, () => {
    cut = each(`"an`, `"`, `"ann`, `"ann"`)
    write_data(
      "ann.csv",
      "{columns}\n\"ann\",b1,t1,A,100,,\n\"ann\",b1,t1,A,101,1,\n"
        + "{cut}\"ann\",b1,t1,A,200,,\n\"ann\",b1,t1,A,201,2,\n",
    )
    tally = once()
    expect listed() == ["ann,A,complete,2,0,1970-01-01T00:01:40Z,yes"]
    expect problems_in(tally) is [problem] and problem.starts_with("data/ann.csv: ")
    expect tally.contains("b1: free, next is") and tally.contains("3 more to seat (A 1, B 2)")
  })
}

test "joining files after a crash changes no verdict" {
  in_lab(Design { plan: "1" }, () => {
    cut = each("ann,b1,t1,A,10", "ann,b1,t1,A,101,1,,", "ann,b1,\"t")
    files: List<(Text, Text)> = [
      ("ann.csv", "{columns},ends_session\nann,b1,t1,A,100,,,\n{cut}"),
      ("bob.csv", "{columns},answer\nbob,b2,t2,B,200,1,,yes\n"),
      ("cat.csv", "{columns},answer\ncat,b2,t3,B,300,1,,no\ncat,b2,t3,B,301,2,,no\n"),
    ]
    for (name, contents) in files { write_data(name, contents) }
    wait(1h)
    _ = once()
    verdicts = listed()
    expect verdicts == [
      "ann,A,abandoned,0,0,1970-01-01T00:01:40Z,no",
      "bob,B,abandoned,1,0,1970-01-01T00:03:20Z,no",
      "cat,B,complete,2,0,1970-01-01T00:05:00Z,yes",
    ]

    write_data("all.csv", files.map(file => copy file.1).join(""))
    problems = problems_in(once())
    expect listed() == verdicts and problems.size == 2
    expect problems[0].starts_with("data/all.csv: line 3: ") and not problems[0].contains("more)")
  })
}

test "an end mark counts under a header that runs on from half a row" {
  in_lab(two_trials, () => {
    write_data(
      "log.csv",
      "{columns},answer\nann,b1,t1,A,100,,,\nann,b1,t1,A,10{columns},ends_session\nbob,b2,t2,B,200,1,,yes\n",
    )
    tally = once()
    expect tally.contains("bob (B, b2): complete, counted: ended early, at trial 1 of 2 [")
    expect tally.contains("ann (A, b1): running, counted: 0 of 2 trials [")
    expect tally.contains("b2: free")
  })
}

test "a file whose first header is cut is read from the next, if the cut one names four columns" {
  in_lab(two_trials, () => {
    rest = header + "ann,b1,t1,A,100,1,\nann,b1,t1,A,101,2,\n"
    write_data("a.csv", "session,booth,ticket,version,ti\n" + rest)
    expect problems_in(once())
      == ["data/a.csv: line 1: a header is misspelled, or runs on from half a row"]
    expect listed() == ["ann,A,complete,2,0,1970-01-01T00:01:40Z,yes"]
  })
}

test "a file whose first header is cut sooner is refused" {
  in_lab(two_trials, () => {
    rest = header + "ann,b1,t1,A,100,1,\nann,b1,t1,A,101,2,\n"
    write_data("a.csv", "session,booth,ticket,ver\n" + rest)
    expect problems_in(once()) == ["data/a.csv: the header needs exactly one column named version"]
    expect listed().is_empty()
  })
}
