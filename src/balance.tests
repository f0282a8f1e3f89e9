import ./helpers { at, record_after, small_study }
import ./sessions { Record, Status }

fn sessions_of(entries: [(Str, Status)]) -> Map<Text, Session> {
  var all = Map<Text, Session>()
  for (version, status) in entries {
    record = Record { ..record_after(3, 0s), versions: [version] }
    all["p{all.size}"] = Session { record, status }
  }

  all
}

fn filled(design: Study, all: Map<Text, Session>) -> List<Assignment> {
  var reserved = List<Assignment>()
  fill_booths(design, all, edit reserved, at(0s))
  reserved
}

test "booths that are free together get different versions" {
  expect filled(small_study(), Map()).map(one => copy one.version).sorted() == ["A", "B"]
}

test "only complete and running sessions hold a place" {
  status = each(Status.all)
  all = sessions_of([("A", status), ("A", status), ("B", :complete)])
  first = copy filled(small_study(), all)[0]
  expect first.version == if status is :complete | :running { "B" } else { "A" }
  expect first.totals["B"] == 1
}

test "a busy booth gets nothing, and a waiting assignment is left alone" {
  all: Map<Text, Session> =
    Map.of_pairs([("ann", Session { record: record_after(1, 0s), status: :running })])
  var reserved = filled(small_study(), all)
  expect reserved.size == 1 and reserved[0].booth == "b2" and reserved[0].version == "B"

  before = copy reserved
  fill_booths(small_study(), all, edit reserved, at(1m))
  expect reserved == before
}

test "tied versions have equal chances" {
  design = Study { versions: ["A", "B", "C", "D"], booths: ["b1"], trials: 3 }
  all = sessions_of([("B", :complete)])
  drawn = List.filled_by(3000, _ => draw_version(design, all, []))

  // The margin is nearly six standard deviations.
  for version in ["A", "C", "D"] { expect 850 < drawn.count(one => one == version) < 1150 }
  expect not drawn.has("B")
}
