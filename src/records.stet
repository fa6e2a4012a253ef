// What the team sees of the animals.
import server/backend { Now, User }
import ../share/profile { Details }
import ../share/status { Standing }
import ./access
import ./care { Situation }
import ./releases { Version }
import ./state { Animal, State }

pub data Record { version: Version, released: Details?, situation: Situation, standing: Standing }

export query one(user: User, db: State, now: Now, id: Text) -> Record {
  animal = access.animal(db, user, id)
  Record {
    version: Version(id, animal, db.today(now)),
    released: animal.released?.details,
    situation: Situation(id, animal),
    standing: standing(animal),
  }
}

fn standing(animal: Animal) -> Standing {
  match animal.status {
    :gone(:adopted) => :adopted
    :gone(:other) => :left
    :on_hold(_) => :on_hold
    :in_care if animal.released is none => :unreleased
    :in_care => :available
  }
}
