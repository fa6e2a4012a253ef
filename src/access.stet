// Who may see which animals. Queries and mutations get their rows from these functions.
import calls
import server/backend { User }
import ./state { Animal, State }

// Everyone who has an account is on the team, and may see every animal.
pub fn animal(db: State, _user: User, id: Str) -> Animal {
  db.animals.get(id) else fail calls.not_found("There's no such animal. It may have been deleted.")
}
