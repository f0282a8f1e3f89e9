import ./helpers { at, record_after, small_study }
import ./sessions { Record, Status }
import ./study { Positive }

// There are few starts, so that ties are common, and one of them is before 1970.
data Entry { is_complete: Bool, otherwise: Status, is_in_a: Bool, start: u8? }

fn session_of(entry: Entry) -> Session {
  record = Record {
    ..record_after(3, 0s),
    versions: [if entry.is_in_a { "A" } else { "B" }],
    started: entry.start.map(start => at(1us * (Int(start) % 3 - 1))),
  }

  Session { record, status: if entry.is_complete { :complete } else { entry.otherwise } }
}

test "a complete session is spare if enough are ahead of it" (entries: Map<Text, Entry>) {
  size: Positive? = each(none, some(1), some(2), some(5))
  all = Map.of_pairs(entries.map((id, entry) => (copy id, session_of(entry))))
  found = standings(Study { ..small_study(), planned_per_version: size }, all)
  expect found.size == all.size

  for id, session in all {
    mine = session.record.started else at(1h)
    ahead = all.count((other_id, other) => {
      theirs = other.record.started else at(1h)
      other.status == :complete
        and other.record.versions == session.record.versions
        and (theirs < mine or (theirs == mine and other_id < id))
    })

    expect found[id] == match session.status {
      :complete if size is some(plan) and ahead >= plan => Standing.spare
      :complete => :yes
      else => :no
    }
  }
}
