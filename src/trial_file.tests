import random
import tasks

const header = "session,booth,ticket,version,time,trial,attention,answer\n"

fn rows_of(contents: [u8]) -> List<Row> {
  var found = List<Row>()
  _ = read(contents, row => found.push(row))
  found
}

fn trials_of(contents: [u8]) -> List<Int> { rows_of(contents).filter_map(row => row.trial) }

fn problems_of(contents: [u8]) -> List<Text> {
  read(contents, _ => {}).problems
}

test "columns are found by name, in a file that was written on Windows" {
  contents = "\u{feff}Trial,rt,attention,time,version,ticket,booth, session\r\n"
    + "7,0.4,FAIL,1970-01-01T01:00:01.5+01:00,A,t1,b1, ann \r\r\n"
  expect rows_of(contents) == [
    Row {
      session: "ann",
      booth: "b1",
      ticket: "t1",
      version: "A",
      time: Moment.from_ms(1500),
      trial: 7,
      has_failed_check: true,
      ends_session: false,
    },
  ]
}

test "a row counts only once its line has ended" {
  contents = header + "ann,b1,t1,A,1.5,1,,yes\nann,b1,t1,A,2,2,,\"two\nlines\"\n"
  size = each(0..=contents.size)
  written = contents[..size]
  expect trials_of(written) == [1, 2].first_items(written.count("yes\n") + written.count("s\"\n"))
}

test "an unfinished row is reported" {
  tail = each("ann,b1,t1,A,1,1,,yes", "ann,b1,t1,A,1,1,,\"yes\n")
  expect problems_of(header + tail) == ["the last row isn't finished"]
}

test "a start row and a repeated header are no problem" {
  contents = header + "ann,b1,,A,1,,,\n" + header + "ann,b1,,A,2,1,pass,\n"
  expect rows_of(contents).map(row => row.trial) == [none, 1]
  expect problems_of(contents).is_empty()
}

test "a bad row is reported and left out, and the next one is read" {
  (row, flaw) = each(
    ("ann,b1,t1,A,1,1,,yeann,b1,t1,A,1,2,,no", rows.Flaw.wrong_width),
    (",b1,t1,A,1,1,,", rows.Flaw.unnamed),
    ("ann,b1,t1,,1,1,,", rows.Flaw.unnamed),
    ("ann,b1,t1,A,noon,1,,", rows.Flaw.bad_time),
    ("ann,b1,t1,A,nan,1,,", rows.Flaw.bad_time),
    ("ann,b1,t1,A,1800000000000,1,,", rows.Flaw.bad_time),
    ("ann,b1,t1,A,1,0,,", rows.Flaw.bad_trial),
    ("ann,b1,t1,A,1,99999999999999999999,,", rows.Flaw.bad_trial),
    ("ann,b1,t1,A,1,1,0,", rows.Flaw.bad_attention),
    ("ann,b1,t1,A,1,,failed,", rows.Flaw.bad_attention),
  )
  contents = "{header}{row}\nann,b1,t1,A,1,3,,\n"
  expect trials_of(contents) == [3] and problems_of(contents) == ["line 2: {flaw.message}"]
}

test "each needed column has to be there, once" {
  expect rows_of(header.replace("attention", "atention")) fails BadHeader { column: "attention" }
  expect rows_of(header.replace("answer", "trial")) fails BadHeader { column: "trial" }
}

test "ends_session is read in any position, whatever its case and spaces" {
  (cell, is_end) =
    each(("yes", true), (" YES ", true), ("no", false), (" No", false), ("", false), (" ", false))
  var names = header.trim().split(',').list(), cells = "ann,b1,t1,A,1,1,,yes".split(',').list()
  at = each(0..=names.size)
  names.insert(at, each("ends_session", " Ends_Session "))
  cells.insert(at, cell)
  expect rows_of("{names.join(",")}\n{cells.join(",")}\n").map(row => row.ends_session) == [is_end]
}

test "a row with another value in ends_session, or a yes and no trial, is reported and left out" {
  (row, flaw) = each(
    ("ann,b1,t1,A,1,1,,maybe", rows.Flaw.bad_end),
    ("ann,b1,t1,A,1,1,,y", rows.Flaw.bad_end),
    ("ann,b1,t1,A,1,,,0", rows.Flaw.bad_end),
    ("ann,b1,t1,A,1,,,yes", rows.Flaw.end_without_trial),
    ("ann,b1,t1,A,1,,pass,Yes", rows.Flaw.end_without_trial),
  )
  contents = "{header.replace("answer", "ends_session")}{row}\nann,b1,t1,A,1,,,no\n"
  expect rows_of(contents).size == 1 and problems_of(contents) == ["line 2: {flaw.message}"]
}

test "ends_session can't be there twice" {
  twice = header.replace("answer", "ends_session,Ends_session")
  expect rows_of(twice) fails BadHeader { column: "ends_session" }
}

test "any bytes may be a quoted answer" (answer: List<u8>) {
  contents = concat([header, "ann,b1,t1,A,1,1,,\"", answer.replace("\"", "\"\""), "\"\n"])
  expect rows_of(contents) == rows_of(header + "ann,b1,t1,A,1,1,,\n")
}

test "an answer may have a stray quote" {
  answer = each(`5" nail`, `"no" he said`, `no "never"`)
  expect trials_of("{header}ann,b1,t1,A,1,1,,{answer}\n") == [1]
}

test "damage never crashes the reader or hangs it" (position: u16, new_bytes: List<u8>) {
  valid = header + "ann,b1,t1,A,1.5,1,pass,\"a,b\"\nann,b1,t1,A,2027-01-09T10:00:00Z,2,,c\n"
  at = Int(position) % valid.size
  damaged = concat([valid.bytes[..at], new_bytes, valid.bytes[at + 1..]])
  _ = tasks.isolated(limits: tasks.Limits { cpu: :total(1s) }, () => {
    rows_of(damaged).size catch BadHeader { .. } { 0 }
  })
}

test "text that has no whole header isn't taken for a trial file" {
  start = each("", "\n\n", "\"notes\n", header.trim())
  expect not starts_with_header(start)
  expect starts_with_header("notes\n" + header) fails BadHeader { column: "session" }
}

test "a row that isn't valid CSV is reported and left out, and the next one is read" {
  contents = header + "ann,b1,t1,A,1,1,,\"a\"\"b\"c\nann,b1,t1,A,2,2,,\n"
  expect trials_of(contents) == [2]
  expect problems_of(contents) is [problem] and problem.starts_with("line 2: ")
}

test "a quote that's never closed doesn't hide the people who come later" {
  contents = header + "ann,b1,t1,A,1,1,,\"I think\nbob,b1,t2,B,2,,,\nbob,b1,t2,B,3,1,fail,no\n"
  expect rows_of(contents).map(row => copy row.session) == ["bob", "bob"]
  expect problems_of(contents) is [problem] and problem.starts_with("line 2: ")
}

// The tests that draw files do so through a Booth: a program with its own columns, its own kind of
// answers and its own way of quoting.
type Booth {
  columns: List<Text> = [
    "session", "booth", "ticket", "version", "time", "trial", "attention", "answer",
  ],
  answers: Answers,
  quotes_all: Bool = false,
}

type Answers =
  | words    // None has to be quoted.
  | phrases  // No quote in one can close a row that was cut.
  | jumbles  // They look like marks and checks, and have all that CSV has to quote.

// `session` is first, and the lab has up to three columns anywhere after it.
fn Booth.random(edit rng: random.Rng) -> Booth {
  var rest: List<Text> = ["booth", "ticket", "version", "time", "trial", "attention"]
  own: List<Text> = ["answer", "reaction_time", "Sure, or not?"]
  rest.extend(own[..rng.below(4)])
  if rng.below(2) == 0 { rest.push("ends_session") }
  if rng.below(2) == 0 { rng.shuffle(edit rest) }
  rest.insert(0, "session")
  Booth { columns: rest, answers: :jumbles, quotes_all: rng.below(3) == 0 }
}

// Any column may be first, and nothing is quoted.
fn Booth.shuffled(edit rng: random.Rng) -> Booth {
  var columns = Booth.random(edit rng).columns.map(name => name.replace("Sure, or not?", "rt"))
  rng.shuffle(edit columns)
  Booth { columns, answers: :words }
}

fn pick(edit rng: random.Rng, choices: [Text]) -> Text { copy choices[rng.below(choices.size)] }

fn Booth.cell_of(self, text: Str) -> Text {
  is_quoted = @quotes_all or text.has(',') or text.has('"') or text.has('\n')
  if is_quoted { "\"{text.replace("\"", "\"\"")}\"" } else { copy text }
}

fn Booth.answer_cell(self, edit rng: random.Rng) -> Text {
  match @answers {
    :words => @cell_of(pick(edit rng, ["yes", "412"]))
    :phrases => pick(edit rng, ["yes", "", `"yes"`, `"a ""b"" c"`, `"a, b"`, "\"a\nb\nc\""])
    :jumbles => {
      pieces = List.filled_by(rng.below(4), _ => pick(edit rng, ["yes", "fail", ",", "\"", "\n"]))
      @cell_of(pieces.join(""))
    }
  }
}

fn Booth.header(self) -> Text { @columns.map(name => @cell_of(name)).join(",") + "\n" }

fn Booth.row(self, id: Str, trial: Int, edit rng: random.Rng) -> Text {
  cells = @columns.map(column => match column {
    "session" => @cell_of(id)
    "booth" => @cell_of("b1")
    "ticket" => @cell_of("t-{id}")
    "version" => @cell_of("A")
    "time" => @cell_of("{100 + trial}")
    "trial" => @cell_of("{trial}")
    "attention" => @cell_of(pick(edit rng, ["", "pass", "fail"]))
    "ends_session" => @cell_of(pick(edit rng, ["", "no", "yes"]))
    else => @answer_cell(edit rng)
  })

  cells.join(",") + "\n"
}

fn Booth.rows(self, id: Str, count: Size, edit rng: random.Rng) -> Text {
  List.filled_by(count, index => @row(id, index + 1, edit rng)).join("")
}

fn Booth.file(self, id: Str, count: Size, edit rng: random.Rng) -> Text {
  @header() + @rows(id, count, edit rng)
}

const byte_order_marks: List<Text> = ["", "\u{feff}"]

test "wherever a row is cut off, all the rows after its line are read" (seed: Int, later: u8) {
  var rng = random.new(seed)
  booth = Booth { answers: :phrases }
  row = booth.row("ann", 1, edit rng)
  rest = booth.rows("bob", later, edit rng)
  whole = rows_of(booth.header() + rest)
  expect whole.size == later

  rest_of_line = each("\n", "bob,b1,t-bob,A,0,,,\n")
  for size in 0..row.size {
    found = rows_of(booth.header() + row[..size] + rest_of_line + rest)
    expect found.filter(one => one.session == "bob" and one.trial is not none) == whole
  }
}

test "a cut row costs no later row, whatever the columns and the answers are" (seed: Int) {
  var rng = random.new(seed)
  booth = Booth.random(edit rng)
  torn = booth.row("ann", 1, edit rng)
  rest = booth.rows("bob", 4, edit rng)
  whole = rows_of(booth.header() + rest)
  expect whole.size == 4

  for size in 0..torn.size {
    cut = "{booth.header()}{torn[..size]}\n"
    found = rows_of(cut + rest)

    // The one exception is that a later quote closes what's left of the cut row into a valid one.
    if rows_of(cut).is_empty() and found.first() is some(row) and row.session != "bob" { continue }
    expect found == rows_of(cut) + whole
  }
}

test "a whole answer is never read as rows" (seed: Int, before: u8, after: u8) {
  var rng = random.new(seed)
  booth = Booth { answers: :phrases }
  answer = booth.cell_of("\neve,b1,t-eve,A,0,1,pass,yes\neve,b1,t-eve,A,1,2,pass,\n")
  contents = booth.file("ann", before, edit rng) + "bob,b1,t,A,{each("1", "noon")},1,,{answer}\n"
  expect rows_of(contents + booth.rows("cat", after, edit rng)).all(row => row.session != "eve")
}

test "a file in which every row is broken is read in good time" {
  contents = header + "ann\",b1,t1,A,1,1,,\"yes\n".repeat(20_000)
  found = tasks.isolated(limits: tasks.Limits { cpu: :total(5s) }, () => rows_of(contents).size)
  expect found == 0
}

test "broken rows are read in good time, however they're broken and however wide the header is" {
  wide = header.replace("answer", "answer,".repeat(each(0, 500)) + "answer")
  row = each(
    `ann",b1,t1,A,1,1,,"yes`,
    `"ann","b1","t1","A","1`,
    `ann,b1,t1,A,1,1,,"a, b`,
    `a","b`,
    `session",x,"booth,ticket,version,time`,
  )
  contents = wide + "{row}\n".repeat(20_000) + each("", "the end\"\n")
  _ = tasks.isolated(limits: tasks.Limits { cpu: :total(5s) }, () => rows_of(contents).size)
}

test "a booth's program may change its columns partway through a file" {
  contents = header
    + "ann,b1,t1,A,1,1,,yes\n"
    + "booth,session,ticket,version,time,trial,attention,answer\n"
    + "b1,ann,t1,A,2,2,,no\n"
    + header.replace("answer", "answer,rt")
    + "ann,b1,t1,A,3,3,,no,412\n"
  expect rows_of(contents).map(row => "{row.session} {row.trial else 0}")
    == ["ann 1", "ann 2", "ann 3"]
}

test "files that are joined end to end have the rows that they had apart" (seeds: List<Int>) {
  files = seeds.map(seed => {
    var rng = random.new(seed)
    booth = Booth.shuffled(edit rng)
    pick(edit rng, byte_order_marks) + booth.file("p{seed}", 1, edit rng)
  })

  expect rows_of(files.join("")) == files.flat_map(file => rows_of(file))
  expect rows_of(files.join("")).size == files.size and problems_of(files.join("")).is_empty()
}

test "a header that's written straight after half a row loses no later rows" (seed: Int) {
  var rng = random.new(seed)
  file = Booth.shuffled(edit rng).file("p{seed}", 1, edit rng)
  row = file.lines()[1]
  mark = pick(edit rng, byte_order_marks)
  for size in 0..row.size {
    expect rows_of(mark + file + row[..size] + file) == rows_of(file) + rows_of(file)
  }
}

fn rows_or_none(contents: Str) -> List<Row> {
  rows_of(contents) catch BadHeader { .. } { [] }
}

// Returns true if a later quote closes what's left of a file's last row into a valid one.
fn is_closed_by_luck(cut: Str, joined: [Row]) -> Bool {
  cut.has('"') and joined.get(rows_or_none(cut).size) is some(row) and row.session != "bob"
}

test "wherever a file is cut, those that are joined to it have the rows that they had" (seed: Int) {
  var rng = random.new(seed)
  (first, second) = (Booth.random(edit rng), Booth.random(edit rng))
  before = first.file("ann", 2, edit rng)
  after = each(byte_order_marks) + second.file("bob", 3, edit rng)
  for size in 0..=before.size {
    cut = before[..size]
    joined = rows_or_none(cut + after)
    if is_closed_by_luck(cut, joined) { continue }
    expect joined == rows_or_none(cut) + rows_of(after)
    if size > 0 and not cut.ends_with("\n") { expect not problems_of(cut + after).is_empty() }
  }
}

// Its columns are in any order, and one that the watcher needs may be misspelled. After its first
// row, others may be cut short, or have an answer that isn't quoted.
fn sloppy_file(id: Str, edit rng: random.Rng) -> Text {
  var booth = Booth.random(edit rng)
  if rng.below(2) == 0 { rng.shuffle(edit booth.columns) }
  var contents = booth.header()
  if rng.below(4) == 0 { contents = contents.replace("attention", "atention") }
  for trial in 1..=4 {
    row = booth.row(id, trial, edit rng).replace("\n", "").replace(`"`, "")
    contents.add(match if trial == 1 { 0 } else { rng.below(3) } {
      0 => booth.row(id, trial, edit rng)
      1 => row[..rng.below(row.size)] + "\n"
      else => "{row},{pick(edit rng, ["yes", "fail"])}\n"
    })
  }

  contents
}

test "joining files never makes a row say what it didn't, or drops one unreported" (seed: Int) {
  var rng = random.new(seed)
  first = Booth.random(edit rng)
  start = first.file("ann", 1, edit rng)
  last = first.row("ann", 2, edit rng)
  after = sloppy_file("bob", edit rng)
  for size in 0..=last.size {
    cut = start + last[..size]
    joined = rows_of(cut + after)
    if is_closed_by_luck(cut, joined) or joined == rows_of(cut) + rows_or_none(after) { continue }
    expect joined == rows_of(cut) and not problems_of(cut + after).is_empty()
  }
}

test "a header with a line break in a name is made out after a cut in quotes" {
  second = header.replace("answer", "\"How sure,\nfrom 1 to 5?\",ends_session")
  contents = "{header}ann,b1,t1,A,1,1,,\"{each("red", "red\nro")}{second}bob,b1,t2,B,2,1,,5,yes\n"
  expect rows_of(contents).map(row => (copy row.session, row.ends_session)) == [("bob", true)]
}

test "a header is found even if it makes the row before it valid" {
  wide = header.replace("answer", "a,b,c,d,e,f,g,h")
  contents = "{wide}ann,b1,t1,A,1,1,,ye{header}bob,b1,t2,B,2,2,,yes\n"
  expect trials_of(contents) == [2]
  expect problems_of(contents) == ["line 2: {spoiled_header}"]
}

test "answers that are the names of columns don't make their row a header" {
  wide = header.replace("answer", "a,b,c,d,e,f,g,h")
  later = each("", "ann,b1,t1,A,2,2,,1,2,3,4,5,6,7,8\n")
  expect trials_of("{wide}ann,b1,t1,A,1,1,,{header}{later}") == [1, 2][..later.count("\n") + 1]
}

test "rows are reported and left out if nothing shows where their header begins" {
  (name, cell) = each(("rt", "412"), ("friends_session", "yes"), ("ends_session", "yes"))
  contents = "{header}ann,b1,10{name},{header}{cell},bob,b1,t2,B,2,1,,yes\n"
  expect rows_of(contents).is_empty()
  expect problems_of(contents).sorted()
    == ["line 2: {spoiled_header}", "line 3: the row's header can't be made out"]
}

test "an answer's stray comma isn't taken for a column that a cut row left in the header" {
  cut = each("ann,", "ann,b1,", "ann,b1,t1,A,2,2,,")
  contents = "{header}ann,b1,t1,A,1,1,,\n{cut}{header}bob,b1,t2,B,3,1,,fail,x\n"
  expect rows_of(contents).map(row => copy row.session) == ["ann"]
}

test "a header in a whole answer changes nothing" {
  other = header.replace("answer", "ends_session").trim()
  answer = each("\"{other}\"", "\"I saw\n{other}\neve,b1,t3,A,1,1,,yes\n\"")
  contents = "{header}ann,b1,t1,A,1,1,,{answer}\nann,b1,t1,A,2,2,,yes\n"
  expect rows_of(contents) == rows_of(contents.replace(answer, ""))
    and trials_of(contents) == [1, 2]
}

test "a header that runs on from half of an ends_session cell doesn't hide later marks" {
  first = "ends_session,{header}"
  contents = "{first}{each("n", "no", "\u{0}", "no\u{feff}")}{first}yes,ann,b1,t1,A,1,1,,\n"
  expect rows_of(contents).map(row => row.ends_session) == [true]
}

test "IDs that aren't UTF-8 are still told apart" {
  // These are the surnames Zhang and Li, as Windows writes them in China.
  (zhang, li): ([u8; 2], [u8; 2]) = ([0xd5, 0xc5], [0xc0, 0xee])
  found = rows_of(concat([header, zhang, ",b1,t1,A,1,1,,\n", li, ",b1,t2,A,2,2,,\n"]))
  expect found[0].session != found[1].session
}
