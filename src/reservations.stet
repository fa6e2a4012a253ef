// Promising an animal, with any partner, to someone who has asked about it.
import calls { Seen }
import server/backend { Staff, Tx }
import ../share/status { Departure, Hold }
import ./care
import ./care { Situation }
import ./enquiries
import ./enquiries { Progress }
import ./history
import ./listings
import ./state { Act, State }

const days_until_check = 7

export mutation reserve(
  staff: Staff,
  edit db: State,
  edit tx: Tx,
  seen: Seen<Situation>,
  seen_enquiry: Seen<Progress>,
) {
  claim if succeeds {
    is_set_aside(old db, db, seen.value.id, seen_enquiry.value.id, tx.now)
      and (db.animals.row(seen.value.id)?.partner_id is not some(partner_id)
        or is_set_aside(old db, db, partner_id, seen_enquiry.value.id, tx.now))
  }

  // Nobody loses a reservation to someone who came later, and nobody gets a second.
  claim if succeeds {
    (old db).animals.row(seen.value.id)?.reserved_for is none
      and (old db).enquiries.row(seen_enquiry.value.id)?.stage is some(:new | :contacted)
  }

  (id, enquiry_id) = (seen.value.id, seen_enquiry.value.id)
  animal = care.as_seen(db, staff, seen)
  enquiry = enquiries.as_seen(db, staff, seen_enquiry)
  care.check_is_unreserved(animal)
  if enquiry.stage is not :new | :contacted {
    fail calls.invalid("That enquiry is closed, or already has a reservation.")
  }

  if not enquiry.animal_ids().any(it => it == id or it == animal.partner_id) {
    fail calls.invalid("That enquiry isn't about {animal.name()}.")
  }

  ids = db.ids_with_partner(id)
  for done, animal_id in ids {
    invariant identical(db.shelter, old db.shelter) and tx.now == old tx.now
    invariant db.animals.row(id)?.partner_id == animal.partner_id
    invariant every it in ids[..done] { is_set_aside(old db, db, it, enquiry_id, tx.now) }
    invariant every it in ids[done..] { identical(db.animals.row(it), (old db).animals.row(it)) }

    set_aside(edit db, edit tx, animal_id, enquiry_id)
  }

  db.move_enquiry(enquiry_id, :reserved(id), Act(edit tx))
}

fn set_aside(edit db: State, edit tx: Tx, id: Str, enquiry_id: Str) {
  var animal = db.animals.get(id) else panic("the caller has found this animal")
  care.check_is_here(animal)
  animal.reserved_for = enquiry_id
  history.add(edit db, edit tx, id, :reserved)
  if animal.status is :in_care {
    check_on = db.today(tx.now).plus_days(days_until_check)
    animal.status = :on_hold(Hold { reason: :adoption, since: tx.now, check_on })
    history.add(edit db, edit tx, id, :held(:adoption))
  }

  db.animals.put(id, animal)
}

export mutation cancel(staff: Staff, edit db: State, edit tx: Tx, seen: Seen<Progress>) {
  claim if succeeds { db.enquiries.row(seen.value.id)?.stage is some(:contacted) }
  claim keeps_statuses(old db, db)

  enquiry = enquiries.as_seen(db, staff, seen)
  :reserved(animal_id) = enquiry.stage else fail calls.invalid("That enquiry has no reservation.")
  call_off(edit db, edit tx, animal_id)
  db.move_enquiry(seen.value.id, :contacted, Act(edit tx))
}

// An adoption completes the reservation, and any other departure cancels it.
pub fn end_by_departure(
  edit db: State,
  edit tx: Tx,
  animal_id: Str,
  enquiry_id: Str,
  how: Departure,
) {
  claim keeps_statuses(old db, db)
  claim every id: Text {
    db.animals.row(id)?.partner_id == (old db).animals.row(id)?.partner_id
  }

  if how is :adopted {
    _ = db.update_with_partner(animal_id, it => it.reserved_for = none)
    db.move_enquiry(enquiry_id, :adopted, Act(edit tx))
  } else {
    call_off(edit db, edit tx, animal_id)
    db.move_enquiry(enquiry_id, :contacted, Act(edit tx))
  }
}

// The holds stay, so that the next person can be offered the animal before visitors are.
pub fn call_off(edit db: State, edit tx: Tx, animal_id: Str) {
  ids = db.update_with_partner(animal_id, it => it.reserved_for = none)
  history.add_for_all(edit db, edit tx, ids, :reservation_cancelled)
}

// ## What the claims mean

spec fn is_set_aside(before: State, after: State, id: Text, enquiry_id: Text, now: Moment) -> Bool {
  before.animals.row(id) is some(was)
    and after.animals.row(id) is some(animal)
    and animal.reserved_for == enquiry_id
    and if was.status is :in_care {
      animal.status is :on_hold(hold)
        and hold.reason is :adoption
        and hold.check_on == before.today(now).plus_days(7)
    } else {
      animal.status == was.status
    }
}

pub spec fn keeps_statuses(before: State, after: State) -> Bool {
  every id: Text {
    after.animals.row(id)?.status == before.animals.row(id)?.status
  }
}

// Nobody is promised an animal who is promised to someone else, or whom visitors are still offered.
pub proof fn nobody_is_promised_twice(db: State, id: Text, one: Text, other: Text) {
  require db.has_sound_reservations()
  claim if is_promised(db, id, one) and is_promised(db, id, other) { one == other }
  claim if is_promised(db, id, one) {
    db.animals.row(id)?.status is some(:on_hold(_)) and not listings.is_available(db, id)
  }
}

// The enquiry's reservation is of that animal, or of its partner.
spec fn is_promised(db: State, id: Text, enquiry_id: Text) -> Bool {
  db.enquiries.row(enquiry_id)?.stage is some(:reserved(named_id))
    and (named_id == id or db.animals.row(named_id)?.partner_id == id)
}
