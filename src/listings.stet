// What visitors may see. A listing is one card on the adoption page.
import ./state { Profile, State }

pub data Listed { id: Text, profile: Profile }
pub data Listing { first: Listed }

pub fn Listing.animals(self) -> List<Listed> { [@first] }

// Returns every listing, oldest first.
pub fn all(db: State) -> List<Listing> {
  db.animals.all_with_key(it => it.is_here, true).keys().filter_map(id => of(db, id))
}

// Returns none if visitors may not see that animal.
pub fn of(db: State, id: Str) -> Listing? { Listing { first: try listed(db, id) } }

fn listed(db: State, id: Str) -> Listed? {
  animal = try db.animals.get(id)
  if animal.status is not :in_care { return none }
  Listed { id, profile: try animal.released }
}
