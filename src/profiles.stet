// Writing profiles, which anyone on the team may do.
import calls { Edit }
import time { Date }
import server/backend { Tx, User }
import ../share/profile { Details }
import ./access
import ./history
import ./state { Animal, Profile, State }

// Returns the new animal's id.
export mutation add(_user: User, edit db: State, edit tx: Tx, details: Details) -> Text {
  check_birthday(details, db.today(tx.now))
  id = tx.new_id()
  db.animals.insert(id, Animal { profile: Profile { details } })
  history.add(edit db, edit tx, id, :added)
  id
}

export mutation update(
  user: User,
  edit db: State,
  edit tx: Tx,
  id: Text,
  change: Edit<Details>,
) -> Details {
  var animal = access.animal(db, user, id)
  details = change.over(animal.profile.details)
  if details == animal.profile.details { return details }
  check_birthday(details, db.today(tx.now))
  animal.revise(Profile { ..animal.profile, details })
  db.animals.put(id, animal)
  history.add(edit db, edit tx, id, :edited)
  details
}

fn check_birthday(details: Details, today: Date) {
  if details.born is some(born) and born > today {
    fail calls.invalid("That date hasn't come yet.", field: "born")
  }
}
