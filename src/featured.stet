// Each day's featured list, which the app proposes and a staff member confirms.
part proofs/featured

import calls { Seen }
import time { Date }
import server/backend { Staff, Tx }
import server/store
import ../share/tally { Tally }
import ./account
import ./fairness
import ./fairness { Candidate, Entrant, Round }
import ./listings
import ./listings { Listed, Listing }
import ./state
import ./state { DayList, State }

// Staff pass back the one that they saw, and it's refused if today's would now be different. Each
// place has the id of one animal, or those of a pair.
pub data Proposal { day: Date, places: List<List<Text>> }

pub fn Proposal.new(day: Date, round: Round) -> Proposal {
  claim result.day == day and result.places.size == round.featured.size
  claim result.places.flat_map(place => place) == fairness.all_ids(round.featured)

  Proposal { day, places: round.featured.map(chosen => fairness.ids([chosen])) }
}

// Changes are made one at a time, so of two staff who confirm at once, the second finds the list.
export mutation confirm(_staff: Staff, edit db: State, edit tx: Tx, seen: Seen<Proposal>) {
  // What's saved is fair to the stored rows, and is the list that staff were shown.
  claim if succeeds {
    db.lists.row(seen.value.day) is some(saved)
      and state.is_fair(old db, saved)
      and state.counts_the_day(old db, db, seen.value.day, saved)
      and saved.featured == seen.value.places.flat_map(place => place)
  }

  // Today's proposal is accepted whenever anyone is available, unless the day has its list.
  claim succeeds
    == (seen.value == Proposal((old db).today(old tx.now), next_round(old db))
      and (old db).lists.row(seen.value.day) is none
      and any id: Text { listings.is_available(old db, id) })

  today = db.today(tx.now)
  if seen.value.day != today {
    fail calls.invalid("The day has changed since that list was proposed. Please look at today's.")
  }

  if db.lists.get(today) is some(list) {
    fail calls.invalid(
      "{account.name_of(db, list.confirmed_by)} has already confirmed today's list."
    )
  }

  round = next_round(db)
  seen.check_unchanged(
    Proposal(today, round),
    message: "The proposal has changed since you saw it. Please look at it again.",
  )
  if round.featured.is_empty() { fail calls.invalid("Nobody is available to be featured.") }
  save(edit db, tx, today, round)
}

fn save(edit db: State, tx: Tx, day: Date, round: Round) {
  proved require is_fair_round(db, round) and round.featured.size > 0
  claim db.lists.row(day) is some(saved)
    and state.is_fair(old db, saved)
    and state.counts_the_day(old db, db, day, saved)
    and saved.featured == fairness.all_ids(round.featured)

  list = DayList {
    featured: fairness.ids(round.featured),
    waiting: fairness.ids(round.waiting),
    share: round.share(),
    confirmed_by: tx.user_id,
    confirmed_at: tx.now,
  }

  proof round_gives_fair_list(db, round, list)
  settled = round.settle(day)
  proof settling_counts_the_day(db, round, list, day, settled)
  db.lists.insert(day, list)
  save_tallies(edit db.tallies, settled)
}

fn save_tallies(edit tallies: store.Table<Text, Tally>, settled: [Candidate]) {
  claim tallies.has_same_origin(old tallies)
  claim has_tallies_of(tallies, old tallies, settled)

  for done, it in settled {
    invariant tallies.has_same_origin(old tallies)
    invariant has_tallies_of(tallies, old tallies, settled[..done])

    tallies.put(it.first.id, it.first.tally)
    if it.partner is some(partner) { tallies.put(partner.id, partner.tally) }
  }
}

// Returns who would be featured if a list were confirmed now.
pub fn next_round(db: State) -> Round {
  claim is_fair_round(db, result)

  fairness.choose(candidates(db), db.shelter.places)
}

// The candidates are just those whom visitors can see.
pub fn candidates(db: State) -> List<Candidate> {
  claim are_the_available(db, result)

  listings.all(db).map(listing => candidate(db, listing))
}

pub fn candidate(db: State, listing: Listing) -> Candidate {
  claim if listings.is_sound(db, listing) { result.owed() == -state.rank(db, listing.first.id).0 }

  Candidate {
    first: entrant(db, listing.first),
    partner: listing.partner.map(partner => entrant(db, partner)),
  }
}

fn entrant(db: State, listed: Listed) -> Entrant {
  Entrant { id: listed.id, tally: db.tally(listed.id) }
}

// ## What the claims mean

pub spec fn is_fair_round(db: State, round: Round) -> Bool {
  are_the_available(db, round.featured + round.waiting)
    and round.featured.size == min(db.shelter.places, round.featured.size + round.waiting.size)
    and every chosen in round.featured {
      every other in round.waiting { chosen.goes_before(other) }
    }
}

spec fn are_the_available(db: State, all: [Candidate]) -> Bool {
  (every it in all { is_as_saved(db, it) })
    and all.all_distinct(it => it.first.id)
    and every id: Text {
      if listings.is_available(db, id) {
        any it in all { it.has(id) }
      }
    }
}

// It's an available animal or a whole pair, with their own tallies.
spec fn is_as_saved(db: State, it: Candidate) -> Bool {
  is_entered(db, it.first, it.partner?.id)
    and (it.partner is not some(partner)
      or (it.first.id < partner.id and is_entered(db, partner, it.first.id)))
}

spec fn is_entered(db: State, it: Entrant, partner_id: Text?) -> Bool {
  listings.is_available(db, it.id)
    and db.animals.row(it.id)?.partner_id == partner_id
    and it.tally == (db.tallies.row(it.id) else Tally {})
}

spec fn has_tallies_of(
  tallies: store.Table<Text, Tally>,
  was: store.Table<Text, Tally>,
  settled: [Candidate],
) -> Bool {
  every id: Text {
    (any it in settled { it.has(id) and tallies.row(id) == it.tally_of(id) })
      or ((every it in settled { not it.has(id) }) and identical(tallies.row(id), was.row(id)))
  }
}
