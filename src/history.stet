// Who did what to each animal, and when.
import time { Date }
import server/backend { Tx, User }
import ../share/happenings { Happening }
import ../share/status { NoteText }
import ./access
import ./account
import ./notes
import ./roles { Role }
import ./state { Event, State }

pub data Entry { key id: Text, day: Date, by: Text, what: Happening, private_note: Text? }

// Returns an animal's history, newest first.
export query of(user: User, db: State, animal_id: Text) -> List<Entry> {
  claim if succeeds and user.role < Role.staff.rank() {
    every entry in result { entry.private_note is none }
  }

  db.history.all().under(animal_id).reversed().map(row => {
    ((_, id), event) = (row.key(), row.value())
    Entry {
      id,
      day: event.day,
      by: account.name_of(db, event.user_id),
      what: event.what,
      private_note: access.private_note(db, user, animal_id, id),
    }
  })
}

// Returns the id of the event that last changed an animal's status, bond or reservation.
pub fn last_of_care(db: State, animal_id: Str) -> Text? {
  for row in db.history.all().under(animal_id).reversed() {
    if is_about_care(row.value().what) { return row.key().1 }
  }

  none
}

// Returns the id of the last event by which anyone but that user changed an animal's profile.
pub fn last_of_profile_by_others(db: State, animal_id: Str, user_id: Str) -> Text? {
  for row in db.history.all().under(animal_id).reversed() {
    event = row.value()
    if event.user_id != user_id and not is_about_care(event.what) { return row.key().1 }
  }

  none
}

fn is_about_care(what: Happening) -> Bool {
  match what {
    :held(_) | :hold_ended | :departed(_) | :returned | :bonded(_) | :bond_ended(_) => true
    :reserved | :reservation_cancelled => true
    :added | :edited | :submitted | :sent_back(_) | :released | :discarded => false
  }
}

pub fn add(
  edit db: State,
  edit tx: Tx,
  animal_id: Str,
  what: Happening,
  private_note: NoteText = "",
) {
  proved require what is not :hold_ended | :released

  add_for_all(edit db, edit tx, [animal_id], what, private_note: private_note)
}

// The animals' rows share one event id, by which its note can be erased from all of them.
pub fn add_for_all(
  edit db: State,
  edit tx: Tx,
  animal_ids: [Text],
  what: Happening,
  private_note: NoteText = "",
) {
  // These change what visitors see, so each has its own function, whose callers main.stet limits.
  proved require what is not :hold_ended | :released

  id = tx.new_id()
  for animal_id in animal_ids {
    db.add_event(animal_id, id, event(db, tx, what))
    notes.attach(edit db, animal_id, id, private_note)
  }
}

pub fn add_end_of_hold(edit db: State, edit tx: Tx, animal_id: Str) {
  db.add_event(animal_id, tx.new_id(), event(db, tx, :hold_ended))
}

pub fn add_release(edit db: State, edit tx: Tx, animal_id: Str) {
  db.add_event(animal_id, tx.new_id(), event(db, tx, :released))
}

fn event(db: State, tx: Tx, what: Happening) -> Event {
  Event { day: db.today(tx.now), user_id: tx.user_id, what }
}
