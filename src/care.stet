// Holds, adoptions and returns, which staff record.
import calls { Seen }
import time { Date }
import server/backend { Staff, Tx }
import ../share/status { Departure, Hold, HoldReason, NoteText, Status }
import ./access
import ./history
import ./state { Animal, State }

// What a decision about an animal depends on. Staff pass back the one that they saw, and it's
// refused if someone has changed it since.
pub data Situation { id: Text, status: Status }

pub fn Situation.new(id: Str, animal: Animal) -> Situation {
  Situation { id, status: animal.status }
}

// Starts a hold, or replaces the one that's there.
export mutation hold(
  staff: Staff,
  edit db: State,
  edit tx: Tx,
  seen: Seen<Situation>,
  reason: HoldReason,
  check_on: Date?,
  note: NoteText,
) {
  var animal = as_seen(db, staff, seen)
  check_is_here(animal)
  if check_on is some(day) and day < db.today(tx.now) {
    fail calls.invalid("That date has already passed.", field: "check_on")
  }

  animal.status = :on_hold(Hold { reason, since: tx.now, check_on })
  db.animals.put(seen.value.id, animal)
  history.add(edit db, edit tx, seen.value.id, :held(reason), private_note: note)
}

export mutation end_hold(staff: Staff, edit db: State, edit tx: Tx, seen: Seen<Situation>) {
  var animal = as_seen(db, staff, seen)
  if animal.status is not :on_hold(_) { fail calls.invalid("{animal.name()} isn't on hold.") }
  animal.status = :in_care
  db.animals.put(seen.value.id, animal)
  history.add(edit db, edit tx, seen.value.id, :hold_ended)
}

export mutation depart(
  staff: Staff,
  edit db: State,
  edit tx: Tx,
  seen: Seen<Situation>,
  how: Departure,
  note: NoteText,
) {
  var animal = as_seen(db, staff, seen)
  check_is_here(animal)
  animal.status = :gone(how)
  db.animals.put(seen.value.id, animal)
  history.add(edit db, edit tx, seen.value.id, :departed(how), private_note: note)
}

export mutation take_back(staff: Staff, edit db: State, edit tx: Tx, seen: Seen<Situation>) {
  var animal = as_seen(db, staff, seen)
  if animal.is_here() {
    fail calls.invalid("{animal.name()} is already at the shelter.")
  }

  animal.status = :in_care
  db.animals.put(seen.value.id, animal)
  history.add(edit db, edit tx, seen.value.id, :returned)
}

pub fn as_seen(db: State, staff: Staff, seen: Seen<Situation>) -> Animal {
  animal = access.managed_animal(db, staff, seen.value.id)
  seen.check_unchanged(Situation(seen.value.id, animal))
  animal
}

pub fn check_is_here(animal: Animal) {
  if not animal.is_here() {
    fail calls.invalid("{animal.name()} has already left the shelter.")
  }
}
