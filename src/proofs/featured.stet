// The steps from a fair round of candidates to a fair list of ids.
part of featured

proof fn round_gives_fair_list(db: State, round: Round, list: DayList) {
  require is_fair_round(db, round) and round.featured.size > 0
  require list.featured == fairness.all_ids(round.featured)
  require list.waiting == fairness.all_ids(round.waiting)
  require list.share == round.featured.size * 1_000_000 / (round.featured.size + round.waiting.size)
  claim state.is_fair(db, list)

  all = round.featured + round.waiting
  prove every it in round.featured { is_as_saved(db, it) }
  prove every it in round.waiting { is_as_saved(db, it) }
  prove fairness.all_ids(all) == list.featured + list.waiting
  has_just_their_ids(round.featured)
  has_just_their_ids(round.waiting)
  has_just_their_ids(all)
  ids_are_distinct(db, all)
  each_takes_one_place(db, round.featured)
  each_takes_one_place(db, round.waiting)
  prove every id in list.featured {
    every other_id in list.waiting { state.rank(db, id) <= state.rank(db, other_id) }
  } by {
    chosen = round.featured.first_where(it => it.has(id))
    other = round.waiting.first_where(it => it.has(other_id))
    if chosen is some(it) { has_its_rank(db, it, id) }
    if other is some(it) { has_its_rank(db, it, other_id) }
  }
}

proof fn has_its_rank(db: State, it: Candidate, id: Text) {
  require is_as_saved(db, it) and it.has(id)
  claim state.rank(db, id) == (-it.owed(), it.waiting_since(), it.first.id)
}

proof fn has_just_their_ids(all: [Candidate]) {
  claim every id: Text {
    fairness.all_ids(all).has(id) == any it in all { it.has(id) }
  }
}

proof fn ids_are_distinct(db: State, all: [Candidate]) {
  require every it in all { is_as_saved(db, it) }
  require all.all_distinct(it => it.first.id)
  claim fairness.all_ids(all).all_distinct(id => id)

  if all.size > 0 {
    ids_are_distinct(db, all[..all.size - 1])
    has_just_their_ids(all[..all.size - 1])
  }
}

proof fn each_takes_one_place(db: State, all: [Candidate]) {
  require every it in all { is_as_saved(db, it) }
  claim fairness.all_ids(all).count(id => state.takes_a_place(db, id)) == all.size

  if all.size > 0 { each_takes_one_place(db, all[..all.size - 1]) }
}
