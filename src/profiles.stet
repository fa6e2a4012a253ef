// Writing profiles, which anyone on the team may do.
import server/backend { Tx, User }
import ../share/profile { Details }
import ./state { Animal, Profile, State }

// Returns the new animal's id.
export mutation add(_user: User, edit db: State, edit tx: Tx, details: Details) -> Text {
  id = tx.new_id()
  db.animals.insert(id, Animal { profile: Profile { details } })
  id
}
