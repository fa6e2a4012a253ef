// What staff do with an enquiry as they answer it.
import calls { Seen }
import server/backend { Staff, Tx }
import ../share/enquiry { Reason, Stage }
import ./access
import ./care { Situation }
import ./reservations
import ./state { Act, Enquiry, State }

// What an action on an enquiry depends on. Staff pass back the one that they saw, and it's refused
// if someone has changed it since. `last_act_id` catches a change that's been undone. Ending a
// reservation is also a decision about the animal, so `reserved` has that animal's situation.
pub data Progress { id: Text, stage: Stage, last_act_id: Text?, reserved: Situation? }

pub fn Progress.new(db: State, staff: Staff, id: Str, enquiry: Enquiry) -> Progress {
  reserved =
    enquiry.reserved_id().map(it => Situation(db, it, access.managed_animal(db, staff, it)))
  Progress { id, stage: enquiry.stage, last_act_id: enquiry.last_act?.id, reserved }
}

export mutation mark_contacted(staff: Staff, edit db: State, edit tx: Tx, seen: Seen<Progress>) {
  claim never uses close

  if as_seen(db, staff, seen).stage is not :new { fail calls.invalid("That enquiry isn't new.") }
  db.move_enquiry(seen.value.id, :contacted, Act(edit tx))
}

export mutation close(
  staff: Staff,
  edit db: State,
  edit tx: Tx,
  seen: Seen<Progress>,
  reason: Reason,
) {
  // No other enquiry is closed.
  claim db.enquiries.differs_only_at(old db.enquiries, seen.value.id)
  claim reservations.keeps_statuses(old db, db)

  enquiry = as_seen(db, staff, seen)
  if not enquiry.stage.is_open() { fail calls.invalid("That enquiry is already closed.") }
  if enquiry.stage is :reserved(animal_id) { reservations.call_off(edit db, edit tx, animal_id) }
  db.close_enquiry(seen.value.id, reason, Act(edit tx))
}

// The enquiry itself stays, and still counts toward its day's limit.
export mutation erase(staff: Staff, edit db: State, edit tx: Tx, seen: Seen<Progress>) {
  claim if succeeds { db.letters.row(seen.value.id) is none }
  claim never uses close

  if as_seen(db, staff, seen).stage.is_open() {
    fail calls.invalid("Only a closed enquiry can be erased.")
  }

  db.letters.remove(seen.value.id)
  db.sign_enquiry(seen.value.id, Act(edit tx))
}

pub fn as_seen(db: State, staff: Staff, seen: Seen<Progress>) -> Enquiry {
  enquiry = access.enquiry(db, staff, seen.value.id)
  seen.check_unchanged(Progress(db, staff, seen.value.id, enquiry))
  enquiry
}
