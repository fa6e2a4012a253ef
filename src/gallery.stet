// What visitors are sent. All of it comes from listings.stet.
import calls
import time { Date }
import server/backend { Now, User }
import ../share/pet { Pet }
import ./featured
import ./listings
import ./listings { Listing }
import ./pets
import ./state { State }

pub data Card { key id: Text, pets: List<Pet> }

pub fn Card.new(listing: Listing, today: Date) -> Card {
  Card {
    id: listing.first.id,
    pets: listing.animals().map(it => pets.whole(it.id, it.profile, today)),
  }
}

pub data Gallery { featured: List<Card>, others: List<Card> }

// Nobody is featured until today's list is confirmed, since leaving yesterday's up would give those
// animals a day that isn't counted. The others start with whoever is furthest behind.
export query browse(_user: User?, db: State, now: Now) -> Gallery by anyone {
  claim if succeeds { result.shows_only_the_fit(db) }

  // No available animal is left out.
  claim if succeeds {
    every id: Text {
      if listings.heads_a_listing(db, id) { result.shows(id) }
    }
  }

  today = db.today(now)
  on_list = db.lists.get(today)?.featured else []
  in_line = listings.all(db).sorted_by(listing => -featured.candidate(db, listing).behind())
  var page = Gallery { featured: [], others: [] }
  for done, listing in in_line {
    invariant page.shows_only_the_fit(db)
    invariant every earlier in in_line[..done] { page.shows(earlier.first.id) }

    card = Card(listing, today)
    prove is_fit_to_show(db, card) and card.shows(listing.first.id)
    if listing.has_any(on_list) { page.featured.push(card) } else { page.others.push(card) }
  }

  page
}

// A hidden animal gets the same answer as one that never existed.
export query one(_user: User?, db: State, now: Now, id: Text) -> Card by anyone {
  claim succeeds == listings.is_available(db, id)
  claim if succeeds { is_fit_to_show(db, result) and result.shows(id) }

  listing = listings.of(db, id) else fail calls.not_found("This animal isn't listed right now.")
  Card(listing, db.today(now))
}

// ## What the claims mean

spec fn Card.shows(self, id: Text) -> Bool {
  any pet in @pets { pet.id == id }
}

spec fn Gallery.shows(self, id: Text) -> Bool {
  (any card in @featured { card.shows(id) }) or (any card in @others { card.shows(id) })
}

spec fn Gallery.shows_only_the_fit(self, db: State) -> Bool {
  (every card in @featured { is_fit_to_show(db, card) })
    and (every card in @others { is_fit_to_show(db, card) })
}

// Nobody on the card is on hold, gone or without their partner, and it has only what staff
// released.
spec fn is_fit_to_show(db: State, card: Card) -> Bool {
  every pet in card.pets {
    db.animals.row(pet.id) is some(animal)
      and animal.status is :in_care
      and animal.released is some(profile)
      and pet.details == profile.details
      and pet.photo_id == profile.photo?.id
      and (animal.partner_id is not some(partner_id) or card.shows(partner_id))
  }
}
