// Pairs who must stay together. Each of the two names the other as its partner.
import calls { Seen }
import server/backend { Staff, Tx }
import ../share/pet { Face }
import ../share/profile { Details, Sex }
import ./access
import ./care
import ./care { Situation }
import ./history
import ./pets
import ./state { Animal, State }

// Enough for staff to tell one animal from its namesakes.
pub data Single {
  face: Face,
  breed: Text,
  sex: Sex,
  headline: Text,
  is_on_hold: Bool,
  is_released: Bool,
}

// Returns the animals at the shelter who have no partner.
export query singles(staff: Staff, db: State) -> List<Single> {
  db.ids_here().filter_map(id => {
    animal = access.managed_animal(db, staff, id)
    if animal.partner_id is not none { return none }
    Details { breed, sex, headline, .. } = animal.profile.details
    some(Single {
      face: pets.face(id, animal.profile),
      breed,
      sex,
      headline,
      is_on_hold: animal.status is :on_hold(_),
      is_released: animal.released is not none,
    })
  })
}

export mutation join(
  staff: Staff,
  edit db: State,
  edit tx: Tx,
  seen: Seen<Situation>,
  partner_id: Text,
) {
  _ = care.as_seen(db, staff, seen)
  pair_up(staff, edit db, edit tx, seen.value.id, partner_id)
}

pub fn pair_up(staff: Staff, edit db: State, edit tx: Tx, id: Str, partner_id: Str) {
  if partner_id == id {
    fail calls.invalid("Choose another animal.", field: "partner_id")
  }

  var animal = access.managed_animal(db, staff, id)
  var partner = access.managed_animal(db, staff, partner_id)
  check_is_single(animal)
  check_is_single(partner)

  animal.partner_id = partner_id
  partner.partner_id = id
  db.animals.put(id, animal)
  db.animals.put(partner_id, partner)
  history.add(edit db, edit tx, id, :bonded(partner.name()))
  history.add(edit db, edit tx, partner_id, :bonded(animal.name()))
}

export mutation end(staff: Staff, edit db: State, edit tx: Tx, seen: Seen<Situation>) {
  id = seen.value.id
  var animal = care.as_seen(db, staff, seen)
  var (partner_id, partner) =
    db.partner_of(id) else fail calls.invalid("{animal.name()} isn't in a pair.")
  care.check_is_unreserved(animal)

  animal.partner_id = none
  partner.partner_id = none
  db.animals.put(id, animal)
  db.animals.put(partner_id, partner)
  history.add(edit db, edit tx, id, :bond_ended(partner.name()))
  history.add(edit db, edit tx, partner_id, :bond_ended(animal.name()))
}

fn check_is_single(animal: Animal) {
  care.check_is_here(animal)
  care.check_is_unreserved(animal)
  if animal.partner_id is not none { fail calls.invalid("{animal.name()} is already in a pair.") }
}
