// The team's queries and mutations get their rows from these functions. Visitors get theirs from
// listings.stet.
import calls
import server/backend { Staff, User }
import ./state { Animal, State }

// Everyone who has an account is on the team, and may see every animal.
pub fn animal(db: State, _user: User, id: Str) -> Animal { find(db, id) }

// Staff may also decide what happens to any of them.
pub fn managed_animal(db: State, _staff: Staff, id: Str) -> Animal { find(db, id) }

fn find(db: State, id: Str) -> Animal {
  db.animals.get(id) else fail calls.not_found("There's no such animal.")
}
