// What needs someone's attention: animals who are being kept off the adoption page, and people who
// are waiting to hear.
import time { Date }
import server/backend { Now, User }
import ../share/pet { Face }
import ./access
import ./pets
import ./roles { Role }
import ./state { State }

pub data DueHold { face: Face, check_on: Date }

// If `have_left`, the person has to be told that every animal they asked about has gone.
pub data DueEnquiry { key id: Text, face: Face, sender: Text, have_left: Bool }

pub data Chores {
  holds_to_check: List<DueHold> = [],
  to_review: List<Face> = [],
  sent_back: List<Face> = [],
  to_finish: List<Face> = [],
  enquiries: List<DueEnquiry> = [],
}

export query list(user: User, db: State, now: Now) -> Chores {
  claim if succeeds and user.role < Role.staff.rank() { result.enquiries.is_empty() }

  today = db.today(now)
  var chores = Chores { enquiries: due_enquiries(db, user) }
  for id in db.ids_here() {
    animal = access.animal(db, user, id)
    face = pets.face(id, animal.profile)
    if animal.status is :on_hold(hold) and hold.check_on is some(check_on) and check_on <= today {
      chores.holds_to_check.push(DueHold { face, check_on })
    }

    match animal.review {
      :submitted => chores.to_review.push(face)
      :sent_back(_) => chores.sent_back.push(face)
      :draft => chores.to_finish.push(face)
      :released => {}
    }
  }

  chores
}

fn due_enquiries(db: State, user: User) -> List<DueEnquiry> {
  access.open_enquiries(db, user).filter_map(((id, enquiry)) => {
    have_left = db.have_all_left(enquiry)
    if enquiry.stage is not :new and not have_left { return none }
    letter = access.letter(db, user, id) else panic("an open enquiry hasn't been erased")
    face = pets.face(enquiry.animal_id, access.animal(db, user, enquiry.animal_id).profile)
    some(DueEnquiry { id, face, sender: letter.name, have_left })
  })
}
