// What visitors are sent. All of it comes from listings.stet.
part privacy
part proofs/gallery

import time { Date }
import server/backend { Now, User }
import ../share/pet { Pet }
import ./featured
import ./listings
import ./listings { Listing }
import ./pets
import ./state
import ./state { State }

pub data Card { key id: Text, pets: List<Pet> }

pub fn Card.new(listing: Listing, today: Date) -> Card {
  Card {
    id: listing.first.id,
    pets: listing.animals().map(it => pets.whole(it.id, it.profile, today)),
  }
}

pub data Gallery { featured: List<Card>, others: List<Card> }

// Nobody is featured until today's list is confirmed, since leaving yesterday's up would give those
// animals a day that isn't counted. The others start with whoever is furthest behind.
export query browse(_user: User?, db: State, now: Now) -> Gallery by anyone {
  // Each available animal is on just one card, and nobody else is on any.
  claim if succeeds {
    every card in result.cards() { is_fit_to_show(db, card, db.today(now)) }
  }

  claim if succeeds {
    every id: Text {
      result.cards().count(card => card.shows(id)) == Int(listings.is_available(db, id))
    }
  }

  // A card is featured just when one of its animals is on today's confirmed list.
  claim if succeeds {
    (every card in result.featured { is_on_list(db, card, db.today(now)) })
      and every card in result.others { not is_on_list(db, card, db.today(now)) }
  }

  claim if succeeds {
    is_in_line(db, result.featured) and is_in_line(db, result.others)
  }

  today = db.today(now)
  on_list = db.lists.get(today)?.featured else []
  line = in_line(db)
  var page = Gallery { featured: [], others: [] }
  for done, listing in line {
    invariant every card in page.featured {
      is_fit_to_show(db, card, today) and is_on_list(db, card, today)
    }

    invariant every card in page.others {
      is_fit_to_show(db, card, today) and not is_on_list(db, card, today)
    }

    invariant every id: Text {
      page.featured.count(card => card.shows(id)) + page.others.count(card => card.shows(id))
        == line[..done].count(it => it.has(id))
    }

    invariant is_in_line(db, page.featured) and is_in_line(db, page.others)
    invariant if done < line.size {
      (every card in page.featured { comes_before(db, card.id, line[done].first.id) })
        and every card in page.others { comes_before(db, card.id, line[done].first.id) }
    }

    card = Card(listing, today)
    prove is_fit_to_show(db, card, today)
    prove every id: Text { card.shows(id) == listing.has(id) }
    if listing.has_any(on_list) { page.featured.push(card) } else { page.others.push(card) }
  }

  page
}

fn in_line(db: State) -> List<Listing> {
  claim every listing in result {
    listings.is_sound(db, listing) and listings.heads_a_listing(db, listing.first.id)
  }

  claim every id: Text {
    result.count(it => it.has(id)) == Int(listings.is_available(db, id))
  }

  claim every i in 0..result.size {
    every j in 0..i { comes_before(db, result[j].first.id, result[i].first.id) }
  }

  all = listings.all(db)
  prove every id: Text {
    all.count(it => it.has(id)) == Int(listings.is_available(db, id))
  } by {
    is_listed_at_most_once(db, all, id)
    count_range(all, it => it.has(id))
  }

  line = all.sorted_by(listing => (lead(db, listing), listing.first.id[..]))
  prove line.all_distinct(listing => listing.first.id)
  prove every listing in line { listings.is_sound(db, listing) }
  line
}

fn lead(db: State, listing: Listing) -> Int {
  claim if listings.is_sound(db, listing) { result == state.rank(db, listing.first.id).0 }

  -featured.candidate(db, listing).behind()
}

export query one(_user: User?, db: State, now: Now, id: Text) -> Card by anyone {
  claim succeeds == listings.is_available(db, id)
  claim if succeeds {
    is_fit_to_show(db, result, db.today(now)) and result.id == id
  }

  Card(listings.shown(db, id), db.today(now))
}

// ## What the claims mean

spec fn Card.shows(self, id: Text) -> Bool {
  any pet in @pets { pet.id == id }
}

spec fn Gallery.cards(self) -> [Card] { @featured + @others }

// The card has a single animal, or else both of a pair, and nobody else.
spec fn is_fit_to_show(db: State, card: Card, today: Date) -> Bool {
  partner_id = db.animals.row(card.id)?.partner_id
  card.pets.size == (if partner_id is none { 1 } else { 2 })
    and is_as_released(db, card.id, card.pets[0], today)
    and (partner_id is not some(id)
      or (id != card.id
        and db.animals.row(id)?.partner_id == card.id
        and is_as_released(db, id, card.pets[1], today)))
}

// The animal isn't on hold or gone, and all that's sent comes from what staff released. A field
// that's added to Pet won't compile until it's listed here.
spec fn is_as_released(db: State, id: Text, pet: Pet, today: Date) -> Bool {
  Pet { id: shown_id, details, age, photo_id } = pet
  db.animals.row(id) is some(animal)
    and animal.status is :in_care
    and animal.released is some(profile)
    and shown_id == id
    and details == profile.details
    and photo_id == profile.photo?.id
    and if profile.details.born is some(born) { age == pets.age(born, today) } else { age is none }
}

spec fn is_on_list(db: State, card: Card, day: Date) -> Bool {
  db.lists.row(day) is some(list) and any pet in card.pets { list.featured.has(pet.id) }
}

// A pair's card goes by the one who came first.
spec fn is_in_line(db: State, cards: [Card]) -> Bool {
  every i in 0..cards.size {
    listings.heads_a_listing(db, cards[i].id)
      and every j in 0..i { comes_before(db, cards[j].id, cards[i].id) }
  }
}

// Whoever is further behind comes first, and then whoever was added first.
spec fn comes_before(db: State, id: Text, other: Text) -> Bool {
  (lead, other_lead) = (state.rank(db, id).0, state.rank(db, other).0)
  lead < other_lead or (lead == other_lead and id < other)
}
