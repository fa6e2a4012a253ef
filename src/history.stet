// Who did what to each animal, and when.
import time { Date }
import server/backend { Tx, User }
import ../share/happenings { Happening }
import ./account
import ./state { Event, State }

pub data Entry { key id: Text, day: Date, by: Text, what: Happening }

// Returns an animal's history, newest first.
export query of(_user: User, db: State, animal_id: Text) -> List<Entry> {
  db.history.all().under(animal_id).reversed().map(row => {
    ((_, id), event) = (row.key(), row.value())
    Entry { id, day: event.day, by: account.name_of(db, event.user_id), what: event.what }
  })
}

pub fn add(edit db: State, edit tx: Tx, animal_id: Str, what: Happening) {
  event = Event { day: db.today(tx.now), user_id: tx.user_id, what }
  db.history.insert((animal_id, tx.new_id()), event)
}
