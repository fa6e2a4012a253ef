// What the team sees of the animals.
import server/backend { Now, User }
import ./access
import ./pets { Pet }
import ./state { State }

pub data Record { pet: Pet }

export query one(user: User, db: State, now: Now, id: Text) -> Record {
  animal = access.animal(db, user, id)
  Record { pet: Pet(id, animal.profile, db.today(now)) }
}
