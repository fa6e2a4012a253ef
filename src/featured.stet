// Each day's featured list, which the app proposes and a staff member confirms.
import calls { Seen }
import time { Date }
import server/backend { Staff, Tx }
import ./account
import ./fairness
import ./fairness { Candidate, Entrant, Round }
import ./listings
import ./listings { Listed, Listing }
import ./state { DayList, State }

// Staff pass back the one that they saw, and it's refused if today's would now be different. Each
// place has the id of one animal, or those of a pair.
pub data Proposal { day: Date, places: List<List<Text>> }

pub fn Proposal.new(day: Date, round: Round) -> Proposal {
  Proposal { day, places: round.featured.map(chosen => fairness.ids([chosen])) }
}

// Changes are made one at a time, so of two staff who confirm at once, the second finds the list.
export mutation confirm(_staff: Staff, edit db: State, edit tx: Tx, seen: Seen<Proposal>) {
  today = db.today(tx.now)
  if seen.value.day != today {
    fail calls.invalid("The day has changed since that list was proposed. Please look at today's.")
  }

  if db.lists.get(today) is some(list) {
    fail calls.invalid(
      "{account.name_of(db, list.confirmed_by)} has already confirmed today's list."
    )
  }

  round = next_round(db)
  seen.check_unchanged(
    Proposal(today, round),
    message: "The proposal has changed since you saw it. Please look at it again.",
  )
  if round.featured.is_empty() { fail calls.invalid("Nobody is available to be featured.") }
  save(edit db, tx, today, round)
}

fn save(edit db: State, tx: Tx, day: Date, round: Round) {
  list = DayList {
    featured: fairness.ids(round.featured),
    waiting: fairness.ids(round.waiting),
    share: round.share(),
    confirmed_by: tx.user_id,
    confirmed_at: tx.now,
  }

  db.lists.insert(day, list)
  for entrant in round.settle(day).flat_map(settled => settled.entrants()) {
    db.tallies.put(entrant.id, entrant.tally)
  }
}

// Returns who would be featured if a list were confirmed now.
pub fn next_round(db: State) -> Round { fairness.choose(candidates(db), db.shelter.places) }

// The candidates are just those whom visitors can see.
pub fn candidates(db: State) -> List<Candidate> {
  listings.all(db).map(listing => candidate(db, listing))
}

pub fn candidate(db: State, listing: Listing) -> Candidate {
  Candidate {
    first: entrant(db, listing.first),
    partner: listing.partner.map(partner => entrant(db, partner)),
  }
}

fn entrant(db: State, listed: Listed) -> Entrant {
  Entrant { id: listed.id, tally: db.tally(listed.id) }
}
