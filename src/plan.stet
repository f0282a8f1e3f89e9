// How far the study has got with its planned sample size.
import ./balance
import ./sessions { Session }
import ./study { Positive, Study }

pub type State =
  | open
  | full  // There's nobody to seat, but some are still running.
  | done

pub data Progress {
  per_version: Positive,
  state: State,
  to_seat: List<(Text, Int)>,  // for each version, in the study's order
}

pub spec fn complete_in(version: Str, all: Map<Text, Session>) -> Int {
  all.values().count(session => {
    session.status == :complete and session.record.versions.first() == version
  })
}

// Returns none if the study has no plan. A reserved place still needs someone to take it.
pub fn progress(design: Study, all: Map<Text, Session>) -> Progress? {
  claim result?.per_version == design.planned_per_version
  claim if result is some(Progress { per_version, to_seat, .. }) {
    to_seat.size == design.versions.size and every at, version in design.versions {
      to_seat[at].0 == version
        and to_seat[at].1 == max(per_version - balance.places_taken(version, all, []), 0)
    }
  }

  claim if result is some(Progress { per_version, state, .. }) {
    (state == :done)
      == every version in design.versions { complete_in(version, all) >= per_version }
  }

  // The lab is never told to stop seating people while a version is short of them.
  claim if result is some(Progress { state, .. }) {
    (state != :open) == balance.is_all_taken(design, all, [])
  }

  plan = try design.planned_per_version
  to_seat = design.versions.map(version => {
    (copy version, max(plan - balance.total(version, all, []), 0))
  })

  is_done = design.versions.all(version => {
    all.values().count(session => session.is_complete_in(version)) >= plan
  })

  is_full = to_seat.all(((_, count)) => count == 0)
  state: State = if is_done { :done } else if is_full { :full } else { :open }
  Progress { per_version: plan, state, to_seat }
}

// A plan may be as large as any Int, so the sum may be larger.
pub fn Progress.total_to_seat(self) -> i128 { @to_seat.sum(((_, count)) => i128(count)) }
