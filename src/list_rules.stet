// The tests behind the rules about featured lists. They judge a list by the saved rows, and on
// purpose call nothing in fairness.stet or listings.stet, nor `Tally.after`, so a slip there can't
// save an unfair list.
part of state

fn adds_only_fair_lists(before: State, after: State) -> Bool {
  after.lists.all_changes(before.lists, (_, _, new_list) => {
    list = new_list else return true
    counts_the_available(before, list)
      and fills_the_places(before, list)
      and is_in_turn(before, list)
  })
}

fn counts_the_available(db: State, list: DayList) -> Bool {
  available = db.ids_here().filter(id => is_ready(db, id) and is_ready(db, partner_or_self(db, id)))
  (list.featured + list.waiting).sorted() == available
}

// Pairs are whole, no place is left empty while someone waits, and the places are shared equally.
fn fills_the_places(db: State, list: DayList) -> Bool {
  filled = count_places(db, list.featured)
  candidates = filled + count_places(db, list.waiting)
  list.featured.all(id => list.featured.has(partner_or_self(db, id)))
    and filled > 0
    and filled == min(db.shelter.places, candidates)
    and list.share == filled * whole_day / candidates
}

// Each place has an animal who is at least as far behind as everyone who is left waiting, and who
// wins any tie with them.
fn is_in_turn(db: State, list: DayList) -> Bool {
  next = list.waiting.map(id => rank(db, id)).min() else return true
  list.featured.all(id => rank(db, id) <= next)
}

// The lowest goes first. Both of a pair have the same rank.
fn rank(db: State, id: Text) -> (Int, Int, Text) {
  partner_id = partner_or_self(db, id)
  (own, partner) = (db.tally(id), db.tally(partner_id))
  (
    -max(own.behind(), partner.behind()),
    min(last_turn(own), last_turn(partner)),
    if id <= partner_id { id } else { partner_id },
  )
}

fn last_turn(tally: Tally) -> Int { tally.last_featured?.day_number() else Int.min_value() }

fn tallies_follow(before: State, after: State, tx: Tx) -> Bool {
  if after.lists.size() == before.lists.size() {
    return after.tallies.all_changes(before.tallies, (_, _, _) => false)
  }

  today = before.today(tx.now)
  list = after.lists.get(today) else return false
  counted = Set.of(list.featured + list.waiting)
  after.tallies.all_changes(before.tallies, (id, _, _) => counted.has(id)) and counted.all(id => {
    counts_one_day(before.tally(id), after.tally(id), today, list.share, list.featured.has(id))
  })
}

fn counts_one_day(was: Tally, now: Tally, day: time.Date, share: Int, is_featured: Bool) -> Bool {
  if now.days_available != was.days_available + 1 or now.share != was.share + share { return false }
  if not is_featured {
    return now.days_featured == was.days_featured and now.last_featured == was.last_featured
  }

  latest = if was.last_featured is some(last) and last > day { last } else { day }
  now.days_featured == was.days_featured + 1 and now.last_featured == latest
}

fn is_ready(db: State, id: Str) -> Bool {
  db.animals.get(id) is some(animal) and animal.status is :in_care and animal.released is not none
}

fn partner_or_self(db: State, id: Str) -> Text { db.animals.get(id)?.partner_id else id }

// A pair is counted at the one whose id comes first.
fn count_places(db: State, ids: [Text]) -> Int { ids.count(id => id <= partner_or_self(db, id)) }
