// Who is in the sample: each version's complete sessions that started first, up to the plan.
import ./sessions { Session }
import ./study { Study }

pub type Standing =
  | yes
  | spare  // It's complete, but the plan is filled by those ahead of it.
  | no

pub fn standings(design: Study, all: Map<Text, Session>) -> Map<Text, Standing> {
  var by_id = Map<Text, Standing>()
  for id, session in all {
    by_id[id] = if session.status is :complete { :yes } else { :no }
  }

  plan = design.planned_per_version else return by_id
  for version in design.versions {
    for place, id in ranking(version, all) {
      if place >= plan { by_id[id] = :spare }
    }
  }

  by_id
}

// Going by the finish would favor quick people. Those with no known start are last.
fn ranking(version: Str, all: Map<Text, Session>) -> List<Text> {
  all.keys().filter(id => all[id].is_complete_in(version)).sorted_by(id => {
    started = all[id].record.started
    (started is none, started else Moment.epoch(), id[..])
  })
}
