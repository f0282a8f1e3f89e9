// Draws an assignment for each free booth, while the plan has a place left.
import codec
import ./sessions { Record, Session }
import ./study { Study }

pub data Assignment {
  ticket: Text,  // A booth copies this into its rows, which shows that the assignment was used.
  booth: Text,
  version: Text,
  drawn: Moment,
  totals: Map<Text, Int>,  // each version's total just before the draw, to explain it by
}

// The spec's count of completed, running and reserved sessions.
pub spec fn places_taken(version: Str, all: Map<Text, Session>, reserved: [Assignment]) -> Int {
  all.values().count(session => {
    session.status is :complete | :running and session.record.versions.first() == version
  }) + reserved.count(assignment => assignment.version == version)
}

pub spec fn has_fewest(
  version: Str,
  design: Study,
  all: Map<Text, Session>,
  reserved: [Assignment],
) -> Bool {
  design.versions.has(version) and every other in design.versions {
    places_taken(version, all, reserved) <= places_taken(other, all, reserved)
  }
}

pub spec fn is_within_plan(
  version: Str,
  design: Study,
  all: Map<Text, Session>,
  reserved: [Assignment],
) -> Bool {
  design.planned_per_version is not some(plan) or places_taken(version, all, reserved) <= plan
}

// There's a plan, and no version is below it.
pub spec fn is_all_taken(design: Study, all: Map<Text, Session>, reserved: [Assignment]) -> Bool {
  design.planned_per_version is some(plan)
    and every version in design.versions { places_taken(version, all, reserved) >= plan }
}

pub fn total(version: Str, all: Map<Text, Session>, reserved: [Assignment]) -> Int {
  claim result == places_taken(version, all, reserved)

  all.values().count(session => session.counts_for(version))
    + reserved.count(assignment => assignment.version == version)
}

fn has_place_left(design: Study, all: Map<Text, Session>, reserved: [Assignment]) -> Bool {
  claim result == not is_all_taken(design, all, reserved)

  plan = design.planned_per_version else return true
  design.versions.any(version => total(version, all, reserved) < plan)
}

fn draw_version(design: Study, all: Map<Text, Session>, reserved: [Assignment]) -> Text {
  claim has_fewest(result, design, all, reserved)

  // One random number chooses among all the versions that have the fewest.
  spec candidates = design.versions.filter(version => has_fewest(version, design, all, reserved))
  claim any Random.below(count) returned at {
    count == candidates.size and candidates.get(at) == result
  }

  claim Random.below.calls.size == 1

  totals = design.versions.map(version => total(version, all, reserved))
  fewest = totals.min() else panic("a study has a version")
  tied = design.versions.filter(version => total(version, all, reserved) == fewest)
  tied[Random.below(tied.size)]
}

spec fn is_working_in(booth: Str, record: Record, design: Study, now: Moment) -> Bool {
  record.booth == booth
    and not (record.is_excluded or record.is_missing)
    and record.first_missing_trial <= min(record.end_mark else design.trials, design.trials)
    and now - record.last_heard < Duration.from_seconds(design.abandoned_after_seconds)
}

pub fn is_busy(booth: Str, design: Study, all: Map<Text, Session>, now: Moment) -> Bool {
  claim result == any _, session in all { is_working_in(booth, session.record, design, now) }

  all.any((_, session) => session.record.occupies(booth, design, now))
}

fn reserve(
  booth: Str,
  design: Study,
  all: Map<Text, Session>,
  edit reserved: List<Assignment>,
  now: Moment,
) {
  claim reserved.size == old reserved.size + 1
    and identical(reserved[..reserved.size - 1], old reserved)
  claim reserved[reserved.size - 1].booth == booth
  claim has_fewest(reserved[reserved.size - 1].version, design, all, old reserved)

  // No version is ever put more than one ahead of another, or further ahead than it was.
  claim every a in design.versions {
    every b in design.versions {
      places_taken(a, all, reserved) - places_taken(b, all, reserved)
        <= max(1, places_taken(a, all, old reserved) - places_taken(b, all, old reserved))
    }
  }

  assignment = Assignment {
    ticket: "{booth}-{codec.hex(Random.bytes(8))}",
    booth,
    version: draw_version(design, all, reserved),
    drawn: now,
    totals: Map.of(design.versions, version => (copy version, total(version, all, reserved))),
  }

  reserved.push(assignment)
}

pub fn fill_booths(
  design: Study,
  all: Map<Text, Session>,
  edit reserved: List<Assignment>,
  now: Moment,
) {
  // Waiting assignments stay as they are.
  claim reserved.size >= old reserved.size
    and identical(reserved[..old reserved.size], old reserved)

  // Each new one takes account of all those before it, and is its booth's only one.
  claim every at in old reserved.size..reserved.size {
    has_fewest(reserved[at].version, design, all, reserved[..at])
      and is_within_plan(reserved[at].version, design, all, reserved[..at + 1])
      and design.booths.has(reserved[at].booth)
      and not is_busy(reserved[at].booth, design, all, now)
      and every earlier in 0..at { reserved[earlier].booth != reserved[at].booth }
  }

  claim is_all_taken(design, all, reserved) or every booth in design.booths {
    is_busy(booth, design, all, now) or reserved.any(assignment => assignment.booth == booth)
  }

  for booth in design.booths {
    if reserved.any(assignment => assignment.booth == booth) { continue }
    if is_busy(booth, design, all, now) { continue }
    if not has_place_left(design, all, reserved) { return }
    reserve(booth, design, all, edit reserved, now)
  }
}
