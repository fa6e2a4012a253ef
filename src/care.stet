// Holds, adoptions and returns, which staff record.
import calls { Seen }
import time { Date }
import server/backend { Staff, Tx }
import ../share/status { Departure, Hold, HoldReason, NoteText, Status }
import ./access
import ./history
import ./listings
import ./reservations
import ./state { Animal, State }

// What a decision about an animal depends on. Staff pass back the one that they saw, and it's
// refused if someone has changed it since. `last_event_id` catches a change that's been undone.
pub data Situation {
  id: Text,
  status: Status,
  partner: (Text, Status)?,
  is_reserved: Bool,
  last_event_id: Text?,
}

pub fn Situation.new(db: State, id: Str, animal: Animal) -> Situation {
  partner = db.partner_of(id).map(((partner_id, row)) => (copy partner_id, row.status))
  Situation {
    id,
    status: animal.status,
    partner,
    is_reserved: animal.reserved_for is not none,
    last_event_id: history.last_of_care(db, id),
  }
}

// Starts a hold, or replaces the one that's there.
export mutation hold(
  staff: Staff,
  edit db: State,
  edit tx: Tx,
  seen: Seen<Situation>,
  reason: HoldReason,
  check_on: Date?,
  note: NoteText,
) {
  claim if succeeds { is_hidden_with_partner(db, seen.value.id) }
  claim never uses end_hold

  var animal = as_seen(db, staff, seen)
  check_is_here(animal)
  if check_on is some(day) and day < db.today(tx.now) {
    fail calls.invalid("That date has already passed.", field: "check_on")
  }

  animal.status = :on_hold(Hold { reason, since: tx.now, check_on })
  db.animals.put(seen.value.id, animal)
  history.add(edit db, edit tx, seen.value.id, :held(reason), private_note: note)
}

export mutation end_hold(staff: Staff, edit db: State, edit tx: Tx, seen: Seen<Situation>) {
  // Nobody else's hold ends, not even a partner's.
  claim db.animals.differs_only_at(old db.animals, seen.value.id)

  var animal = as_seen(db, staff, seen)
  if animal.status is not :on_hold(_) { fail calls.invalid("{animal.name()} isn't on hold.") }
  check_is_unreserved(animal)
  animal.status = :in_care
  db.animals.put(seen.value.id, animal)
  history.add_end_of_hold(edit db, edit tx, seen.value.id)
}

export mutation depart(
  staff: Staff,
  edit db: State,
  edit tx: Tx,
  seen: Seen<Situation>,
  how: Departure,
  note: NoteText,
) {
  claim if succeeds { is_hidden_with_partner(db, seen.value.id) }
  claim if succeeds
      and (old db).has_sound_reservations()
      and (old db).animals.row(seen.value.id)?.reserved_for is some(id) {
    db.enquiries.row(id)?.stage == if how is :adopted { :adopted } else { :contacted }
  }

  claim never uses end_hold

  animal = as_seen(db, staff, seen)
  check_is_here(animal)
  if animal.reserved_for is some(enquiry_id) {
    reservations.end_by_departure(edit db, edit tx, seen.value.id, enquiry_id, how)
  }

  ids = db.update_with_partner(seen.value.id, it => it.status = :gone(how))
  history.add_for_all(edit db, edit tx, ids, :departed(how), private_note: note)
}

// Staff check an animal over before they offer it again, so every return starts on hold.
export mutation take_back(staff: Staff, edit db: State, edit tx: Tx, seen: Seen<Situation>) {
  claim if succeeds { is_hidden_with_partner(db, seen.value.id) }
  claim never uses end_hold

  animal = as_seen(db, staff, seen)
  if animal.is_here() {
    fail calls.invalid("{animal.name()} is already at the shelter.")
  }

  terms = Hold { reason: :returned, since: tx.now, check_on: db.today(tx.now) }
  ids = db.update_with_partner(seen.value.id, it => it.status = :on_hold(terms))
  history.add_for_all(edit db, edit tx, ids, :returned)
  history.add_for_all(edit db, edit tx, ids, :held(terms.reason))
}

pub fn as_seen(db: State, staff: Staff, seen: Seen<Situation>) -> Animal {
  animal = access.managed_animal(db, staff, seen.value.id)
  seen.check_unchanged(Situation(db, seen.value.id, animal))
  animal
}

pub fn check_is_here(animal: Animal) {
  if not animal.is_here() {
    fail calls.invalid("{animal.name()} has already left the shelter.")
  }
}

pub fn check_is_unreserved(animal: Animal) {
  if animal.reserved_for is not none {
    fail calls.invalid("{animal.name()} is reserved. Cancel that reservation first.")
  }
}

spec fn is_hidden_with_partner(db: State, id: Text) -> Bool {
  not listings.is_available(db, id)
    and (db.animals.row(id)?.partner_id is not some(other) or not listings.is_available(db, other))
}
