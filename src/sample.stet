// Who is in the sample: each version's complete sessions that started first, up to the plan.
import ./sessions { Session }
import ./study { Study }

part proofs/sample

pub type Standing =
  | yes
  | spare  // It's complete, but the plan is filled by those ahead of it.
  | no

pub spec fn is_ahead(id: Text, other: Text, all: Map<Text, Session>) -> Bool {
  match (all.get(id)?.record.started, all.get(other)?.record.started) {
    (some(start), some(other_start)) => start < other_start or (start == other_start and id < other)
    (some(_), none) => true
    (none, some(_)) => false
    (none, none) => id < other
  }
}

pub spec fn has_completed(id: Text, version: Str, all: Map<Text, Session>) -> Bool {
  all.get(id) is some(session)
    and session.status == :complete
    and session.record.versions.first() == version
}

pub spec fn rivals_ahead(id: Text, version: Str, all: Map<Text, Session>) -> [Text] {
  all.keys().filter(other => has_completed(other, version, all) and is_ahead(other, id, all))
}

pub spec fn is_spare(id: Text, version: Str, plan: Int, all: Map<Text, Session>) -> Bool {
  has_completed(id, version, all) and rivals_ahead(id, version, all).size >= plan
}

pub spec fn standing_of(id: Text, design: Study, all: Map<Text, Session>) -> Standing {
  if all.get(id)?.status != :complete { return :no }
  plan = design.planned_per_version else return :yes
  if any version in design.versions { is_spare(id, version, plan, all) } { :spare } else { :yes }
}

// The lab never gets more people than it planned, or fewer than it could have, and nobody is passed
// over for someone who started later.
pub proof fn sample_is_the_earliest(version: Str, design: Study, all: Map<Text, Session>) {
  require design.versions.has(version)

  spec complete = all.keys().filter(id => has_completed(id, version, all))
  spec chosen = complete.filter(id => standing_of(id, design, all) == :yes)
  claim chosen.size == min(complete.size, design.planned_per_version else complete.size)
  claim every id in chosen {
    every other in complete { chosen.has(other) or is_ahead(id, other, all) }
  }

  ranked = ranking(version, all)
  size = min(ranked.size, design.planned_per_version else ranked.size)
  prove every place in 0..ranked.size {
    (standing_of(ranked[place], design, all) == :yes) == (place < size)
  } by {
    place_decides(ranked, place, version, design, all)
  }

  prove every id in ranked { complete.has(id) }
  same_size(complete, ranked)
  prove every id in chosen { ranked[..size].has(id) }

  // Conversely, everyone at the top of the ranking is chosen.
  prove every id in ranked[..size] { chosen.has(id) }
  same_size(chosen, ranked[..size])
}

pub fn standings(design: Study, all: Map<Text, Session>) -> Map<Text, Standing> {
  claim every id: Text { result.has(id) == all.has(id) }
  claim every id, _ in all { result[id] == standing_of(id, design, all) }

  var by_id = Map<Text, Standing>()
  for id, session in all {
    by_id[id] = if session.status is :complete { :yes } else { :no }
  }

  plan = design.planned_per_version else return by_id
  for version in design.versions { mark_spares(edit by_id, version, plan, all) }

  by_id
}

fn mark_spares(edit by_id: Map<Text, Standing>, version: Str, plan: Int, all: Map<Text, Session>) {
  claim every id: Text {
    by_id.get(id)
      == if is_spare(id, version, plan, all) { some(:spare) } else { (old by_id).get(id) }
  }

  ranked = ranking(version, all)
  prove every place in 0..ranked.size {
    is_spare(ranked[place], version, plan, all) == (place >= plan)
  } by {
    place_counts_rivals(ranked, place, version, all)
  }

  for place, id in ranked {
    invariant every other: Text {
      by_id.get(other)
        == if ranked[..place].has(other) and is_spare(other, version, plan, all) {
          some(:spare)
        } else {
          (old by_id).get(other)
        }
    }

    if place >= plan { by_id[id] = :spare }
  }
}

// Going by the finish would favor quick people. Those with no known start are last.
fn ranking(version: Str, all: Map<Text, Session>) -> List<Text> {
  claim is_ranking(result, version, all)

  all.keys().filter(id => all[id].is_complete_in(version)).sorted_by(id => {
    started = all[id].record.started
    (started is none, started else Moment.epoch(), id[..])
  })
}

spec fn is_ranking(ids: [Text], version: Str, all: Map<Text, Session>) -> Bool {
  (every id: Text { ids.has(id) == has_completed(id, version, all) })
    and every later in 0..ids.size {
      every earlier in 0..later { is_ahead(ids[earlier], ids[later], all) }
    }
}
