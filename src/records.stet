// What the team sees of the animals.
import server/backend { Now, User }
import ../share/pet { Face, Pet }
import ../share/status { Standing }
import ../share/tally { Tally }
import ./access
import ./care { Situation }
import ./history
import ./listings
import ./pets
import ./releases { Version }
import ./roles { Role }
import ./state { Animal, State }

pub data Record {
  version: Version,
  others_revision: Text?,  // This changes whenever anyone else changes `version`.
  released: Pet?,
  situation: Situation,
  standing: Standing,
  partner: Face?,
  tally: Tally,
  reserved_for: Text?,  // the person's name, which only staff are sent
}

export query one(user: User, db: State, now: Now, id: Text) -> Record {
  claim if succeeds and user.role < Role.staff.rank() { result.reserved_for is none }

  animal = access.animal(db, user, id)
  today = db.today(now)
  Record {
    version: Version(id, animal, today),
    others_revision: history.last_of_profile_by_others(db, id, user.id),
    released: animal.released.map(profile => pets.whole(id, profile, today)),
    situation: Situation(db, id, animal),
    standing: standing(db, id, animal),
    partner: db.partner_of(id).map(((partner_id, row)) => pets.face(partner_id, row.profile)),
    tally: db.tally(id),
    reserved_for: sender_name(db, user, animal.reserved_for),
  }
}

fn sender_name(db: State, user: User, enquiry_id: Text?) -> Text? {
  access.letter(db, user, try enquiry_id)?.name
}

pub fn standing(db: State, id: Str, animal: Animal) -> Standing {
  match animal.status {
    :gone(:adopted) => :adopted
    :gone(:other) => :left
    :on_hold(_) => :on_hold
    :in_care if animal.released is none => :unreleased
    :in_care if listings.of(db, id) is none => :waiting
    :in_care => :available
  }
}
