// The steps from a fair round of candidates to a fair list of ids.
part of featured

proof fn round_gives_fair_list(db: State, round: Round, list: DayList) {
  require is_fair_round(db, round) and is_list_of(list, round)
  claim state.is_fair(db, list)

  all = round.featured + round.waiting
  prove every it in round.featured { is_as_saved(db, it) }
  prove every it in round.waiting { is_as_saved(db, it) }
  prove fairness.all_ids(all) == list.featured + list.waiting
  has_just_their_ids(round.featured)
  has_just_their_ids(round.waiting)
  has_just_their_ids(all)
  ids_are_distinct(db, all)
  each_takes_one_place(db, round.featured)
  each_takes_one_place(db, round.waiting)
  prove every id in list.featured {
    every other_id in list.waiting { state.rank(db, id) <= state.rank(db, other_id) }
  } by {
    chosen = round.featured.first_where(it => it.has(id))
    other = round.waiting.first_where(it => it.has(other_id))
    if chosen is some(it) { has_its_rank(db, it, id) }
    if other is some(it) { has_its_rank(db, it, other_id) }
  }
}

proof fn has_its_rank(db: State, it: Candidate, id: Text) {
  require is_as_saved(db, it) and it.has(id)
  claim state.rank(db, id) == (-it.owed(), it.waiting_since(), it.first.id)
}

proof fn has_just_their_ids(all: [Candidate]) {
  claim every id: Text {
    fairness.all_ids(all).has(id) == any it in all { it.has(id) }
  }
}

proof fn ids_are_distinct(db: State, all: [Candidate]) {
  require every it in all { is_as_saved(db, it) }
  require all.all_distinct(it => it.first.id)
  claim fairness.all_ids(all).all_distinct(id => id)

  if all.size > 0 {
    ids_are_distinct(db, all[..all.size - 1])
    has_just_their_ids(all[..all.size - 1])
  }
}

proof fn each_takes_one_place(db: State, all: [Candidate]) {
  require every it in all { is_as_saved(db, it) }
  claim fairness.all_ids(all).count(id => state.takes_a_place(db, id)) == all.size

  if all.size > 0 { each_takes_one_place(db, all[..all.size - 1]) }
}

proof fn settling_counts_the_day(
  db: State,
  round: Round,
  list: DayList,
  day: Date,
  settled: [Candidate],
) {
  require is_fair_round(db, round) and is_list_of(list, round) and state.is_fair(db, list)
  require round.is_settled_as(settled, day)
  claim every id: Text {
    (list.featured.has(id) or list.waiting.has(id)) == any it in settled { it.has(id) }
  }

  claim every it in settled {
    every id: Text {
      if it.has(id) {
        state.counts_one_day(db.tally(id), it.tally_of(id), day, list.share, list.featured.has(id))
      }
    }
  }

  all = round.featured + round.waiting
  has_just_their_ids(round.featured)
  has_just_their_ids(round.waiting)
  prove every i in 0..all.size { is_as_saved(db, all[i]) }
  prove every i in 0..all.size {
    every id: Text { settled[i].has(id) == all[i].has(id) }
  }

  prove every id in list.waiting { not list.featured.has(id) }
  prove every i in 0..all.size {
    every id: Text {
      if all[i].has(id) { list.featured.has(id) == (i < round.featured.size) }
    }
  }
}

spec fn is_list_of(list: DayList, round: Round) -> Bool {
  list.featured == fairness.all_ids(round.featured)
    and list.waiting == fairness.all_ids(round.waiting)
    and round.featured.size > 0
    and list.share == round.featured.size * 1_000_000 / (round.featured.size + round.waiting.size)
}
