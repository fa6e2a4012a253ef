// What the team sees of the animals.
import server/backend { Now, User }
import ../share/profile { Details }
import ./access
import ./releases { Version }
import ./state { State }

pub data Record { version: Version, released: Details? }

export query one(user: User, db: State, now: Now, id: Text) -> Record {
  animal = access.animal(db, user, id)
  Record { version: Version(id, animal, db.today(now)), released: animal.released?.details }
}
