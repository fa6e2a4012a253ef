// Promising an animal, with any partner, to someone who has asked about it.
import calls { Seen }
import server/backend { Staff, Tx }
import ../share/status { Departure, Hold }
import ./care
import ./care { Situation }
import ./enquiries
import ./enquiries { Progress }
import ./history
import ./state { Act, State }

const days_until_check = 7

export mutation reserve(
  staff: Staff,
  edit db: State,
  edit tx: Tx,
  seen: Seen<Situation>,
  seen_enquiry: Seen<Progress>,
) {
  (id, enquiry_id) = (seen.value.id, seen_enquiry.value.id)
  animal = care.as_seen(db, staff, seen)
  enquiry = enquiries.as_seen(db, staff, seen_enquiry)
  care.check_is_here(animal)
  care.check_is_unreserved(animal)
  if enquiry.stage is not :new | :contacted {
    fail calls.invalid("That enquiry is closed, or already has a reservation.")
  }

  if not enquiry.animal_ids().any(it => it == id or it == animal.partner_id) {
    fail calls.invalid("That enquiry isn't about {animal.name()}.")
  }

  set_aside(edit db, edit tx, id, enquiry_id)
  if db.partner_of(id) is some((partner_id, _)) {
    set_aside(edit db, edit tx, partner_id, enquiry_id)
  }

  db.move_enquiry(enquiry_id, :reserved(id), Act(edit tx))
}

fn set_aside(edit db: State, edit tx: Tx, id: Str, enquiry_id: Str) {
  var animal = db.animals.get(id) else panic("the caller has found this animal")
  animal.reserved_for = enquiry_id
  history.add(edit db, edit tx, id, :reserved)
  if animal.status is :in_care {
    check_on = db.today(tx.now).plus_days(days_until_check)
    animal.status = :on_hold(Hold { reason: :adoption, since: tx.now, check_on })
    history.add(edit db, edit tx, id, :held(:adoption))
  }

  db.animals.put(id, animal)
}

export mutation cancel(staff: Staff, edit db: State, edit tx: Tx, seen: Seen<Progress>) {
  enquiry = enquiries.as_seen(db, staff, seen)
  :reserved(animal_id) = enquiry.stage else fail calls.invalid("That enquiry has no reservation.")
  call_off(edit db, edit tx, animal_id)
  db.move_enquiry(seen.value.id, :contacted, Act(edit tx))
}

// An adoption completes the reservation, and any other departure cancels it.
pub fn end_by_departure(
  edit db: State,
  edit tx: Tx,
  animal_id: Str,
  enquiry_id: Str,
  how: Departure,
) {
  if how is :adopted {
    _ = unreserve(edit db, animal_id)
    db.move_enquiry(enquiry_id, :adopted, Act(edit tx))
  } else {
    call_off(edit db, edit tx, animal_id)
    db.move_enquiry(enquiry_id, :contacted, Act(edit tx))
  }
}

// The holds stay, so that the next person can be offered the animal before visitors are.
pub fn call_off(edit db: State, edit tx: Tx, animal_id: Str) {
  ids = unreserve(edit db, animal_id)
  history.add_for_all(edit db, edit tx, ids, :reservation_cancelled)
}

// Returns the ids of the animal and of any partner.
fn unreserve(edit db: State, id: Str) -> List<Text> {
  partner = db.partner_of(id)
  _ = db.animals.update(id, animal => animal.reserved_for = none)
  (partner_id, _) = partner else return [id]
  _ = db.animals.update(partner_id, animal => animal.reserved_for = none)
  [id, partner_id]
}
