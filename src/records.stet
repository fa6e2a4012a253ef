// What the team sees of the animals.
import server/backend { Now, User }
import ../share/profile { Details }
import ../share/status { Standing }
import ../share/tally { Tally }
import ./access
import ./care { Situation }
import ./listings
import ./pets { Pet }
import ./releases { Version }
import ./state { Animal, State }

pub data Record {
  version: Version,
  released: Details?,
  situation: Situation,
  standing: Standing,
  partner: Pet?,
  tally: Tally,
}

export query one(user: User, db: State, now: Now, id: Text) -> Record {
  animal = access.animal(db, user, id)
  today = db.today(now)
  Record {
    version: Version(id, animal, today),
    released: animal.released?.details,
    situation: Situation(db, id, animal),
    standing: standing(db, id, animal),
    partner: db.partner_of(id).map(((partner_id, row)) => Pet(partner_id, row.profile, today)),
    tally: db.tally(id),
  }
}

fn standing(db: State, id: Str, animal: Animal) -> Standing {
  match animal.status {
    :gone(:adopted) => :adopted
    :gone(:other) => :left
    :on_hold(_) => :on_hold
    :in_care if animal.released is none => :unreleased
    :in_care if listings.of(db, id) is none => :waiting
    :in_care => :available
  }
}
