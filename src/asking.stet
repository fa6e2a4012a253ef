// How an enquiry comes in.
import calls
import time { Date }
import server/account { is_email }
import server/backend { Staff, Tx, User }
import server/private_rows { Private }
import ../share/enquiry { Letter }
import ./access
import ./care
import ./listings
import ./repeats
import ./roles { Role }
import ./state { Act, Enquiry, State, daily_enquiries }

// This is the public form, so whoever uses it counts as a visitor. If it's a repeat, staff get the
// date of its first. Nobody else does, since they could have typed someone else's address.
// allow(mass-assignment): a Letter has only what its sender writes.
export mutation send(
  user: User?,
  edit db: State,
  edit tx: Tx,
  animal_id: Text,
  letter: Letter,
) -> Date? by anyone {
  claim succeeds
    == (listings.is_available(old db, animal_id)
      and (old db).enquiries_sent_on((old db).today(tx.now)) < 200
      and can_be_answered(letter))

  claim if succeeds { gains_enquiry(old db, db, animal_id, letter) }
  claim if succeeds { tells_of_first(old db, db, user, result) }
  claim if succeeds and result is not none {
    user is some(member) and member.role >= Role.staff.rank()
  }

  // These are all that the shares and the public pages are made from.
  claim identical(db.animals, old db.animals)
    and identical(db.tallies, old db.tallies)
    and identical(db.lists, old db.lists)
    and identical(db.shelter, old db.shelter)

  partner_id = listings.shown(db, animal_id).partner?.id
  today = db.today(tx.now)
  if db.enquiries_sent_on(today) >= daily_enquiries {
    fail calls.invalid("We can't take any more enquiries online today. Please phone or visit us.")
  }

  enquiry = Enquiry { animal_id, partner_id, came_at: tx.now, counted_on: today }
  id = add(edit db, edit tx, enquiry, letter)
  repeats.first_day(db, try user, id)
}

// This is for someone who phones or walks in. If it's a repeat, it returns the date of its first.
// allow(mass-assignment): a Letter has only what its sender says.
export mutation enter(
  staff: Staff,
  edit db: State,
  edit tx: Tx,
  animal_id: Text,
  letter: Letter,
) -> Date? {
  claim succeeds == ((old db).animals.row(animal_id)?.is_here() == true and can_be_answered(letter))
  claim if succeeds { gains_enquiry(old db, db, animal_id, letter) }
  claim if succeeds { tells_of_first(old db, db, User.of_staff(staff), result) }

  id = take_down(staff, edit db, edit tx, animal_id, letter)
  repeats.first_day(db, User.of_staff(staff), id)
}

// Returns the new enquiry's id.
pub fn take_down(
  staff: Staff,
  edit db: State,
  edit tx: Tx,
  animal_id: Str,
  letter: Letter,
) -> Text {
  animal = access.managed_animal(db, staff, animal_id)
  care.check_is_here(animal)
  last_act = Act(edit tx)
  add(
    edit db,
    edit tx,
    Enquiry { animal_id, partner_id: animal.partner_id, came_at: tx.now, last_act },
    letter,
  )
}

fn add(edit db: State, edit tx: Tx, enquiry: Enquiry, letter: Letter) -> Text {
  check_can_be_answered(letter)
  id = tx.new_id()
  db.add_enquiry(id, enquiry)
  db.letters.insert(id, Private("staff", letter))
  id
}

fn check_can_be_answered(letter: Letter) {
  if letter.email.is_blank() and letter.phone.is_blank() {
    fail calls.invalid("Enter an email address or a phone number.", field: "email")
  }

  if not letter.email.is_blank() and not is_email(letter.email.trim()) {
    fail calls.invalid("That doesn't look like an email address.", field: "email")
  }
}

// ## What the claims mean

spec fn can_be_answered(letter: Letter) -> Bool {
  if letter.email.is_blank() { not letter.phone.is_blank() } else { is_email(letter.email.trim()) }
}

// There's a New enquiry about the animal and its partner, with those words, and no other has
// changed.
spec fn gains_enquiry(before: State, after: State, animal_id: Text, letter: Letter) -> Bool {
  any id: Text {
    before.enquiries.row(id) is none
      and after.enquiries.row(id) is some(enquiry)
      and enquiry.stage is :new
      and enquiry.animal_id == animal_id
      and enquiry.partner_id == before.animals.row(animal_id)?.partner_id
      and after.enquiries.differs_only_at(before.enquiries, id)
      and after.letters.row(id) == Private("staff", letter)
      and after.letters.differs_only_at(before.letters, id)
  }
}

// The reply is the new enquiry's mark, as far as the user may read it.
spec fn tells_of_first(before: State, after: State, user: User?, reply: Date?) -> Bool {
  member = user else return reply is none
  every id: Text {
    if before.enquiries.row(id) is none and after.enquiries.row(id) is not none {
      repeats.is_right_mark(after, member, id, reply)
    }
  }
}
