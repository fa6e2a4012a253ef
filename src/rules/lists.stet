// The rules about featured lists, and the checks behind them. Those judge a list by the saved rows,
// and on purpose call nothing in fairness.stet or listings.stet, nor `Tally.after`, so a slip there
// can't save an unfair list.
part of state

fn guard_lists(before: State, after: State, edit tx: Tx) {
  kept_lists = tx.keeps_rule(
    "a day's list is never changed or replaced",
    after.lists.all_old_rows(before.lists, _ => false),
  )
  proved require kept_lists

  kept_days = tx.keeps_rule(
    "only staff confirm a list, and only on its day",
    after.lists.all_changes(
      before.lists,
      (day, _, _) => is_by_staff(tx) and day == before.today(tx.now),
    ),
  )
  proved require kept_days

  kept_turns = tx.keeps_rule(
    "a list features those who are furthest behind",
    adds_only_fair_lists(before, after),
  )
  proved require kept_turns

  kept_tallies = tx.keeps_rule(
    "tallies count each list once, and nothing else",
    tallies_follow(before, after, tx),
  )
  proved require kept_tallies
}

// ## The checks

fn adds_only_fair_lists(before: State, after: State) -> Bool {
  after.lists.all_changes(before.lists, (_, _, new_list) => {
    list = new_list else return true
    counts_the_available(before, list)
      and fills_the_places(before, list)
      and is_in_turn(before, list)
  })
}

fn counts_the_available(db: State, list: DayList) -> Bool {
  claim if is_fair(db, list) { result }

  counted = Set.of(list.featured + list.waiting)
  counted.size == list.featured.size + list.waiting.size
    and counted.all(id => is_available(db, id))
    and db.ids_here().all(id => counted.has(id) or not is_available(db, id))
}

// Pairs are whole, no place is left empty while someone waits, and the places are shared equally.
fn fills_the_places(db: State, list: DayList) -> Bool {
  claim if is_fair(db, list) { result }

  filled = count_places(db, list.featured)
  candidates = filled + count_places(db, list.waiting)
  list.featured.all(id => list.featured.has(partner_or_self(db, id)))
    and filled > 0
    and filled == min(db.shelter.places, candidates)
    and list.share == filled * whole_day / candidates
}

// Each place has an animal who is at least as far behind as everyone who is left waiting, and who
// wins any tie with them.
fn is_in_turn(db: State, list: DayList) -> Bool {
  claim if is_fair(db, list) { result }

  next = list.waiting.map(id => rank(db, id)).min() else return true
  list.featured.all(id => rank(db, id) <= next)
}

// The lowest goes first. Both of a pair have the same rank.
pub fn rank(db: State, id: Text) -> (i128, Int, Text) {
  partner_id = partner_or_self(db, id)
  (own, partner) = (db.tally(id), db.tally(partner_id))
  (
    min(lead(own), lead(partner)),
    min(last_turn(own), last_turn(partner)),
    if id <= partner_id { id } else { partner_id },
  )
}

// How far an animal is ahead of its share. An i128 can't overflow here, so claims can call this.
fn lead(tally: Tally) -> i128 { i128(tally.days_featured) * 1_000_000 - i128(tally.share) }

fn last_turn(tally: Tally) -> Int { tally.last_featured?.day_number() else Int.min_value() }

fn tallies_follow(before: State, after: State, tx: Tx) -> Bool {
  if after.lists.size() == before.lists.size() {
    return after.tallies.all_changes(before.tallies, (_, _, _) => false)
  }

  today = before.today(tx.now)
  list = after.lists.get(today) else return false
  counted = Set.of(list.featured + list.waiting)
  after.tallies.all_changes(before.tallies, (id, _, _) => counted.has(id)) and counted.all(id => {
    counts_one_day(before.tally(id), after.tally(id), today, list.share, list.featured.has(id))
  })
}

pub fn counts_one_day(
  was: Tally,
  now: Tally,
  day: time.Date,
  share: Int,
  is_featured: Bool,
) -> Bool {
  latest = if was.last_featured is some(last) and last > day { last } else { day }
  grows_by(was.days_available, now.days_available, 1)
    and grows_by(was.share, now.share, share)
    and grows_by(was.days_featured, now.days_featured, if is_featured { 1 } else { 0 })
    and now.last_featured == if is_featured { some(latest) } else { was.last_featured }
}

fn grows_by(was: Int, now: Int, amount: Int) -> Bool { i128(now) - i128(was) == amount }

fn is_available(db: State, id: Str) -> Bool {
  is_ready(db, id) and is_ready(db, partner_or_self(db, id))
}

fn is_ready(db: State, id: Str) -> Bool {
  db.animals.get(id) is some(animal) and animal.status is :in_care and animal.released is not none
}

fn partner_or_self(db: State, id: Str) -> Text { db.animals.get(id)?.partner_id else id }

// A pair is counted at the one whose id comes first.
pub fn takes_a_place(db: State, id: Text) -> Bool { id <= partner_or_self(db, id) }

fn count_places(db: State, ids: [Text]) -> Int { ids.count(id => takes_a_place(db, id)) }

// ## What the claims mean

// It counts each available animal once, and nobody else. Pairs are whole, and the places go to
// those who are first in line.
pub spec fn is_fair(db: State, list: DayList) -> Bool {
  counted = list.featured + list.waiting
  filled = list.featured.count(id => takes_a_place(db, id))
  candidates = filled + list.waiting.count(id => takes_a_place(db, id))
  counted.all_distinct(id => id)
    and (every id: Text { counted.has(id) == is_available(db, id) })
    and (every id in list.featured { list.featured.has(partner_or_self(db, id)) })
    and filled > 0
    and filled == min(db.shelter.places, candidates)
    and list.share == filled * 1_000_000 / candidates
    and (every id in list.featured {
      every other in list.waiting { rank(db, id) <= rank(db, other) }
    })
}

// Each animal on the list has that day added to its tally, and no other tally changes.
pub spec fn counts_the_day(before: State, after: State, day: time.Date, list: DayList) -> Bool {
  every id: Text {
    if list.featured.has(id) or list.waiting.has(id) {
      counts_one_day(before.tally(id), after.tally(id), day, list.share, list.featured.has(id))
    } else {
      identical(after.tallies.row(id), before.tallies.row(id))
    }
  }
}
