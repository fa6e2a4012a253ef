// What visitors are sent. All of it comes from listings.stet.
import calls
import time { Date }
import server/backend { Now, User }
import ./listings
import ./listings { Listing }
import ./pets { Pet }
import ./state { State }

pub data Card { key id: Text, pets: List<Pet> }

pub fn Card.new(listing: Listing, today: Date) -> Card {
  Card { id: listing.first.id, pets: listing.animals().map(it => Pet(it.id, it.profile, today)) }
}

pub data Gallery { others: List<Card> }

export query browse(_user: User?, db: State, now: Now) -> Gallery by anyone {
  today = db.today(now)
  Gallery { others: listings.all(db).map(listing => Card(listing, today)) }
}

// A hidden animal gets the same answer as one that never existed.
export query one(_user: User?, db: State, now: Now, id: Text) -> Card by anyone {
  listing = listings.of(db, id) else fail calls.not_found("This animal isn't listed right now.")
  Card(listing, db.today(now))
}
