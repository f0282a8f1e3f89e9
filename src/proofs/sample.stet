// The lemmas behind sample.stet.
part of sample

proof fn place_counts_rivals(ids: [Text], place: Int, version: Str, all: Map<Text, Session>) {
  require is_ranking(ids, version, all), 0 <= place < ids.size
  claim rivals_ahead(ids[place], version, all).size == place

  rivals = rivals_ahead(ids[place], version, all)
  prove every id in rivals { ids.has(id) }
  prove every at in 0..place { has_completed(ids[at], version, all) }

  // Conversely, everyone who is ranked earlier is a rival.
  prove every id in ids[..place] { rivals.has(id) }
  same_size(rivals, ids[..place])
}

proof fn place_decides(
  ids: [Text],
  place: Int,
  version: Str,
  design: Study,
  all: Map<Text, Session>,
) {
  require is_ranking(ids, version, all), 0 <= place < ids.size, design.versions.has(version)
  claim (standing_of(ids[place], design, all) == :yes)
    == (place < (design.planned_per_version else ids.size))

  place_counts_rivals(ids, place, version, all)
}

pub proof fn same_size(a: [Text], b: [Text]) {
  require a.all_distinct(id => id), b.all_distinct(id => id)
  require every id in a { b.has(id) }, every id in b { a.has(id) }
  claim a.size == b.size

  pigeonhole(a, id => id, b)
  pigeonhole(b, id => id, a)
}
