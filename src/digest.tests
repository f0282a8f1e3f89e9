const header = "session,booth,ticket,version,time,trial,attention,answer\n"

test "someone who resumes straight after half a row counts once" {
  half = each("an", "\u{0}\u{0}\u{0}")  // A power cut can leave zeros.
  (all, problems) = Digest.of("{header}ann,b1,t1,A,1,,,\n{half}ann,b1,t1,A,2,,,\n")
  expect all.sessions.keys() == ["ann"] and problems.size == 1
}

// A starting row and then this many trials.
fn rows_of(id: Str, ticket: Str, trials: Size) -> Text {
  var lines = "{id},b1,{ticket},A,0,,,\n"
  for trial in 1..=trials { lines.add("{id},b1,{ticket},A,{trial},{trial},,yes\n") }
  lines
}

type Id = Int where 1 <= it <= 120

test "wherever a crash cuts a file, going on in it invents nobody" (first: Id, size: u8) {
  before = rows_of("{first}", "t1", 2)
  (next, ticket) = each(("{first}", "t1"), ("{first + 1}", "t2"))
  contents = header + before[..Int(size) % before.size] + rows_of(next, ticket, 2)
  all = Digest.of(contents).0
  expect all.sessions.keys().all(id => id == "{first}" or id == next)
  expect all.sessions[next].facts.trials == Set.of([1, 2])
}

test "however an ID is quoted, a row that runs on from part of it is reported and left out" (
  letters: List<u8>,
  size: u8,
) {
  id = "x"
    + letters.first_items(4).map(letter => ["a", "1", " ", `"`, ","][letter % 5]).join("")
    + "y"
  quoted = "\"{id.replace(`"`, `""`)}\""
  cut = each(quoted[..1 + Int(size) % quoted.size], "\u{0}\u{0}", "x")
  before = header + rows_of(quoted, "t1", 1)
  after = "{quoted},b1,t1,A,9,2,,yes\n"
  run_on = "{quoted},b1,t1,A,5,{each(",", "1,fail")},\n"

  (all, problems) = Digest.of(before + cut + run_on + after)
  expect all == Digest.of(before + after).0 and all.sessions.keys() == [id] and problems.size == 1
}

test "nobody is lost because one ID ends with another" (ids: Set<Id>) {
  rows = each(
    ids.keys().map(id => rows_of("{id}", "t{id}", id % 2)),
    ids.keys().map(id => rows_of("{id}", "", id % 2)),
    ids.keys().map(id => rows_of("{id}", "shared", 1)),
    ids.keys().map(id => "{id},b1,shared,A,1,1,,yes\n"),
  )
  (all, problems) = Digest.of(header + rows.join(""))
  expect all.sessions.size == ids.size and problems.is_empty()
}

// Some of these IDs end with others, and all share a ticket.
fn failed_checks_of(people: [u8], is_numbered: Bool) -> Map<Text, Int> {
  var contents = copy header
  for index, person in people {
    trial = if is_numbered { "{index + 1}" } else { "" }
    contents.add("{"1".repeat(Int(person) % 3 + 1)},b1,shared,A,{index},{trial},fail,\n")
  }

  sessions = Digest.of(contents).0.sessions
  Map.of_pairs(sessions.map((id, summary) => (copy id, summary.facts.failed_checks.size)))
}

test "a file shows the same failed checks whether or not they're numbered" (people: List<u8>) {
  expect failed_checks_of(people, is_numbered: false) == failed_checks_of(people, is_numbered: true)
}
