// Whose turn it is. Each day's places are shared equally among the candidates for them, and go to
// those whose featured days are furthest behind the sum of their shares.
import time { Date }
import ../share/shelter { Places }
import ../share/tally { Tally, whole_day }

pub data Entrant { id: Text, tally: Tally = Tally {} }

// An available animal or a bonded pair, either of which takes one place.
pub data Candidate { first: Entrant, partner: Entrant? = none }

pub fn Candidate.entrants(self) -> List<Entrant> {
  if @partner is some(partner) { [@first, partner] } else { [@first] }
}

// A pair goes by the one who is further behind, so that a bond never costs an animal its turn.
pub fn Candidate.behind(self) -> Int {
  claim every entrant in @entrants() { entrant.tally.behind() <= result }
  claim any entrant in @entrants() { entrant.tally.behind() == result }

  partner = @partner else return @first.tally.behind()
  max(@first.tally.behind(), partner.tally.behind())
}

// A tie goes to whoever has waited longest for a turn, and then to whoever came first.
fn Candidate.place_in_line(self) -> (Int, Int, Text) {
  last_turn = min(@first.last_turn(), (@partner else @first).last_turn())
  (-@behind(), last_turn, @first.id)
}

fn Entrant.last_turn(self) -> Int { @tally.last_featured?.day_number() else Int.min_value() }

// One day's outcome. Both lists start with whoever is furthest behind.
pub data Round { featured: List<Candidate>, waiting: List<Candidate> }

pub fn choose(candidates: [Candidate], places: Places) -> Round {
  claim is_permutation(result.featured + result.waiting, candidates)
  claim result.featured.size == min(places, candidates.size)

  // The furthest behind go first. Ties are settled too, so nobody's turn depends on the order that
  // the candidates come in.
  claim every chosen in result.featured {
    every other in result.waiting { chosen.goes_before(other) }
  }

  // No animal is passed over for a place that goes only to animals who have been better treated.
  claim every chosen in result.featured {
    every other in result.waiting {
      every left_out in other.entrants() {
        any picked in chosen.entrants() { picked.tally.behind() >= left_out.tally.behind() }
      }
    }
  }

  line = candidates.sorted_by(candidate => candidate.place_in_line())
  filled = min(places, line.size)
  Round { featured: line[..filled], waiting: line[filled..] }
}

// Returns what the day adds to each candidate's share.
pub fn Round.share(self) -> Int {
  // No share is more than a day, and together they come to the places filled, but for rounding.
  spec count = @featured.size + @waiting.size
  claim 0 <= result <= whole_day
  claim if count > 0 { 0 <= @featured.size * whole_day - result * count < count }

  if @featured.is_empty() { return 0 }
  @featured.size * whole_day / (@featured.size + @waiting.size)
}

// Returns the candidates with the day counted in their tallies.
pub fn Round.settle(self, day: Date) -> List<Candidate> {
  claim @is_settled_as(result, day)

  share = @share()
  featured = @featured.map(candidate => candidate.after(day, share, is_featured: true))
  featured + @waiting.map(candidate => candidate.after(day, share, is_featured: false))
}

fn Candidate.after(self, day: Date, share: Int, is_featured: Bool) -> Candidate {
  Candidate {
    first: Entrant { ..@first, tally: @first.tally.after(day, share, is_featured) },
    partner: @partner.map(it => Entrant { ..it, tally: it.tally.after(day, share, is_featured) }),
  }
}

// Returns a round for each of the days, supposing that nobody comes or goes.
pub fn forecast(candidates: [Candidate], places: Places, days: [Date]) -> List<Round> {
  var rounds = List<Round>(), current: List<Candidate> = candidates
  for day in days {
    round = choose(current, places)
    current = round.settle(day)
    rounds.push(round)
  }

  rounds
}

pub fn ids(candidates: [Candidate]) -> List<Text> {
  claim result == all_ids(candidates)

  candidates.flat_map(candidate => candidate.entrants().map(entrant => copy entrant.id))
}

// ## What the claims mean

pub spec fn all_ids(candidates: [Candidate]) -> [Text] {
  candidates.flat_map(candidate => candidate.ids())
}

pub spec fn Candidate.ids(self) -> [Text] {
  if @partner is some(partner) { [@first.id, partner.id] } else { [@first.id] }
}

pub spec fn Candidate.has(self, id: Text) -> Bool { @first.id == id or @partner?.id == id }

pub spec fn Candidate.tally_of(self, id: Text) -> Tally {
  if @partner is some(partner) and partner.id == id { partner.tally } else { @first.tally }
}

pub spec fn Round.is_settled_as(self, settled: [Candidate], day: Date) -> Bool {
  all = @featured + @waiting
  settled.size == all.size and every i in 0..all.size {
    settled[i].is_after(all[i], day, @featured.size * 1_000_000 / all.size, i < @featured.size)
  }
}

spec fn Candidate.is_after(self, was: Candidate, day: Date, share: Int, is_featured: Bool) -> Bool {
  @first.id == was.first.id
    and @partner?.id == was.partner?.id
    and @first.tally.is_after(was.first.tally, day, share, is_featured)
    and (@partner else @first).tally.is_after(
      (was.partner else was.first).tally,
      day,
      share,
      is_featured,
    )
}

pub spec fn Candidate.goes_before(self, other: Candidate) -> Bool {
  if @owed() != other.owed() { return @owed() > other.owed() }
  if @waiting_since() != other.waiting_since() { return @waiting_since() < other.waiting_since() }
  @first.id <= other.first.id
}

pub spec fn Candidate.owed(self) -> Int { max(@first.owed(), (@partner else @first).owed()) }

pub spec fn Candidate.waiting_since(self) -> Int {
  min(@first.waiting_since(), (@partner else @first).waiting_since())
}

spec fn Entrant.owed(self) -> Int { @tally.share - @tally.days_featured * 1_000_000 }

// Someone who has never had a turn has waited the longest.
spec fn Entrant.waiting_since(self) -> Int {
  if @tally.last_featured is some(day) { day.day_number() } else { Int.min_value() }
}
