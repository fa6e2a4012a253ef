// What visitors may see. A listing is one card on the adoption page, for an animal or a bonded
// pair.
import ./state { Animal, Profile, State }

pub data Listed { id: Text, profile: Profile }
pub data Listing { first: Listed, partner: Listed? = none }

pub fn Listing.animals(self) -> List<Listed> {
  if @partner is some(partner) { [@first, partner] } else { [@first] }
}

pub fn Listing.has_any(self, ids: [Text]) -> Bool { @animals().any(animal => ids.has(animal.id)) }

// Returns every listing, oldest first. A pair is listed once, under the one who came first.
pub fn all(db: State) -> List<Listing> {
  db.ids_here()
    .filter_map(id => of(db, id))
    .filter(listing => listing.partner is not some(partner) or listing.first.id < partner.id)
}

// Returns none if visitors may not see that animal, or may not see its partner.
pub fn of(db: State, id: Str) -> Listing? {
  first = try listed(id, try db.animals.get(id))
  (partner_id, partner) = db.partner_of(id) else return Listing { first }
  Listing { first, partner: try listed(partner_id, partner) }
}

fn listed(id: Str, animal: Animal) -> Listed? {
  if animal.status is not :in_care { return none }
  Listed { id, profile: try animal.released }
}
