// What visitors may see. A listing is one card on the adoption page, for an animal or a bonded
// pair.
import calls
import ./state { Animal, Profile, State }

pub data Listed { id: Text, profile: Profile }
pub data Listing { first: Listed, partner: Listed? = none }

pub fn Listing.animals(self) -> List<Listed> {
  if @partner is some(partner) { [@first, partner] } else { [@first] }
}

pub fn Listing.has_any(self, ids: [Text]) -> Bool { @animals().any(animal => ids.has(animal.id)) }

// Returns every listing, oldest first. A pair is listed once, under the one who came first.
pub fn all(db: State) -> List<Listing> {
  claim every listing in result {
    is_sound(db, listing) and heads_a_listing(db, listing.first.id)
  }

  claim result.all_distinct(listing => listing.first.id)

  // No available animal is left out.
  claim every id: Text {
    if is_available(db, id) {
      any listing in result { listing.has(id) }
    }
  }

  ids = db.ids_here()
  var found = List<Listing>()
  for done, id in ids {
    invariant every listing in found {
      is_sound(db, listing)
        and heads_a_listing(db, listing.first.id)
        and ids[..done].has(listing.first.id)
    }

    invariant found.all_distinct(listing => listing.first.id)
    invariant every earlier in ids[..done] {
      if is_available(db, earlier) { is_single_or_mutual(db, earlier) }
    }

    invariant every earlier in ids[..done] {
      if heads_a_listing(db, earlier) {
        any listing in found { listing.first.id == earlier }
      }
    }

    listing = of(db, id) else continue
    if listing.partner is not some(partner) or id < partner.id { found.push(listing) }
  }

  found
}

// A hidden animal gets the same answer as one that never existed.
pub fn shown(db: State, id: Str) -> Listing {
  of(db, id) else fail calls.not_found("This animal isn't listed right now.")
}

// Returns none if visitors may not see that animal, or may not see its partner.
pub fn of(db: State, id: Str) -> Listing? {
  claim (result is not none) == is_available(db, id)
  claim if result is some(listing) { listing.first.id == id and is_sound(db, listing) }
  claim if result is not none { is_single_or_mutual(db, id) }

  first = try listed(id, try db.animals.get(id))
  (partner_id, partner) = db.partner_of(id) else return Listing { first }
  Listing { first, partner: try listed(partner_id, partner) }
}

fn listed(id: Str, animal: Animal) -> Listed? {
  if animal.status is not :in_care { return none }
  Listed { id, profile: try animal.released }
}

// ## What the claims mean

pub spec fn Listing.has(self, id: Text) -> Bool { @first.id == id or @partner?.id == id }

pub spec fn is_available(db: State, id: Str) -> Bool {
  is_ready(db, id)
    and (db.animals.row(id)?.partner_id is not some(partner_id) or is_ready(db, partner_id))
}

spec fn is_ready(db: State, id: Str) -> Bool {
  db.animals.row(id) is some(animal) and animal.status is :in_care and animal.released is not none
}

// The listing has its animals' released profiles, and has either both of a pair or a single animal.
pub spec fn is_sound(db: State, listing: Listing) -> Bool {
  is_released(db, listing.first, listing.partner?.id)
    and (listing.partner is not some(partner) or is_released(db, partner, listing.first.id))
}

spec fn is_released(db: State, entry: Listed, partner_id: Text?) -> Bool {
  db.animals.row(entry.id) is some(animal)
    and animal.status is :in_care
    and animal.released == entry.profile
    and animal.partner_id == partner_id
}

spec fn is_single_or_mutual(db: State, id: Str) -> Bool {
  db.animals.row(id)?.partner_id is not some(partner_id)
    or (partner_id != id and db.animals.row(partner_id)?.partner_id == id)
}

// The animal is available, and is single or else the first of its pair.
pub spec fn heads_a_listing(db: State, id: Text) -> Bool {
  is_available(db, id)
    and (db.animals.row(id)?.partner_id is not some(partner_id) or id < partner_id)
}
