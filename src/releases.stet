// Volunteers send profiles to staff, who release them to visitors or send them back.
import calls { Seen }
import time { Date }
import server/backend { Staff, Tx, User }
import ../share/pet { Pet }
import ../share/profile { Details }
import ../share/review { Advice, Review }
import ./access
import ./history
import ./pets
import ./state { Animal, State }

// The team's version of a profile. Staff pass back the one that they read, and it's refused if
// someone has changed it since.
pub data Version { pet: Pet, review: Review }

pub fn Version.new(id: Str, animal: Animal, today: Date) -> Version {
  Version { pet: pets.whole(id, animal.profile, today), review: animal.review }
}

export mutation submit(user: User, edit db: State, edit tx: Tx, id: Text) {
  claim never uses release

  var animal = access.animal(db, user, id)
  if animal.review is :submitted | :released { return }
  check_is_finished(animal.profile.details)
  animal.review = :submitted
  db.animals.put(id, animal)
  history.add(edit db, edit tx, id, :submitted)
}

export mutation release(staff: Staff, edit db: State, edit tx: Tx, seen: Seen<Version>) {
  // Visitors get the words and the photo that staff were shown, and nobody else's profile changes.
  claim if succeeds and seen.value.review is not :released {
    db.animals.row(seen.value.pet.id)?.released is some(profile)
      and profile.details == seen.value.pet.details
      and profile.photo?.id == seen.value.pet.photo_id
  }

  claim if seen.value.review is :released { identical(db.animals, old db.animals) }
  claim db.animals.differs_only_at(old db.animals, seen.value.pet.id)

  id = seen.value.pet.id
  var animal = as_seen(db, staff, seen, tx.now)
  if animal.review is :released { return }
  check_is_finished(animal.profile.details)
  animal.released = copy animal.profile
  animal.review = :released
  db.animals.put(id, animal)
  history.add_release(edit db, edit tx, id)
}

export mutation send_back(
  staff: Staff,
  edit db: State,
  edit tx: Tx,
  seen: Seen<Version>,
  advice: Advice,
) {
  claim never uses release

  id = seen.value.pet.id
  var animal = as_seen(db, staff, seen, tx.now)
  if animal.review is not :submitted {
    fail calls.invalid("That profile isn't waiting for review.")
  }

  animal.review = :sent_back(advice)
  db.animals.put(id, animal)
  history.add(edit db, edit tx, id, :sent_back(advice))
}

// Puts back the version that visitors have.
export mutation discard(staff: Staff, edit db: State, edit tx: Tx, seen: Seen<Version>) {
  claim never uses release

  id = seen.value.pet.id
  var animal = as_seen(db, staff, seen, tx.now)
  if animal.review is :released { return }
  released =
    copy (animal.released else fail calls.invalid("There's no released profile to go back to."))
  animal.revise(released)
  db.animals.put(id, animal)
  history.add(edit db, edit tx, id, :discarded)
}

fn as_seen(db: State, staff: Staff, seen: Seen<Version>, now: Moment) -> Animal {
  animal = access.managed_animal(db, staff, seen.value.pet.id)
  seen.check_unchanged(Version(seen.value.pet.id, animal, db.today(now)))
  animal
}

fn check_is_finished(details: Details) {
  if details.headline.is_blank() or details.story.is_blank() {
    fail calls.invalid("{details.name}'s profile needs a headline and a story first.")
  }
}
