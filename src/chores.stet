// What's keeping animals off the adoption page, and needs someone's attention.
import time { Date }
import server/backend { Now, User }
import ../share/pet { Face }
import ./access
import ./pets
import ./state { State }

pub data DueHold { face: Face, check_on: Date }

pub data Chores {
  holds_to_check: List<DueHold> = [],
  to_review: List<Face> = [],
  sent_back: List<Face> = [],
  to_finish: List<Face> = [],
}

export query list(user: User, db: State, now: Now) -> Chores {
  today = db.today(now)
  var chores = Chores {}
  for id in db.ids_here() {
    animal = access.animal(db, user, id)
    face = pets.face(id, animal.profile)
    if animal.status is :on_hold(hold) and hold.check_on is some(check_on) and check_on <= today {
      chores.holds_to_check.push(DueHold { face, check_on })
    }

    match animal.review {
      :submitted => chores.to_review.push(face)
      :sent_back(_) => chores.sent_back.push(face)
      :draft => chores.to_finish.push(face)
      :released => {}
    }
  }

  chores
}
