// What visitors are sent. All of it comes from listings.stet.
import calls
import time { Date }
import server/backend { Now, User }
import ../share/pet { Pet }
import ./featured
import ./listings
import ./listings { Listing }
import ./pets
import ./state { State }

pub data Card { key id: Text, pets: List<Pet> }

pub fn Card.new(listing: Listing, today: Date) -> Card {
  Card {
    id: listing.first.id,
    pets: listing.animals().map(it => pets.whole(it.id, it.profile, today)),
  }
}

pub data Gallery { featured: List<Card>, others: List<Card> }

// Nobody is featured until today's list is confirmed, since leaving yesterday's up would give those
// animals a day that isn't counted. The others start with whoever is furthest behind.
export query browse(_user: User?, db: State, now: Now) -> Gallery by anyone {
  today = db.today(now)
  on_list = db.lists.get(today)?.featured else []
  in_line = listings.all(db).sorted_by(listing => -featured.candidate(db, listing).behind())
  Gallery {
    featured: in_line.filter(it => it.has_any(on_list)).map(it => Card(it, today)),
    others: in_line.filter(it => not it.has_any(on_list)).map(it => Card(it, today)),
  }
}

// A hidden animal gets the same answer as one that never existed.
export query one(_user: User?, db: State, now: Now, id: Text) -> Card by anyone {
  listing = listings.of(db, id) else fail calls.not_found("This animal isn't listed right now.")
  Card(listing, db.today(now))
}
