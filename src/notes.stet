// The staff's private notes, such as who is adopting an animal. Each belongs to an event in its
// history, and only access.private_note can read one.
import server/backend { Staff }
import server/private_rows { Private }
import ../share/status { NoteText }
import ./state { Note, State }

pub fn attach(edit db: State, animal_id: Str, event_id: Str, text: NoteText) {
  if text.is_blank() { return }
  db.notes.put((animal_id, event_id), Private("staff", Note { text }))
}

// A note may have someone's personal details, so it can be erased while its event stays. A
// pair's note is on both their records, even once their bond has ended.
export mutation erase(_staff: Staff, edit db: State, event_id: Text) {
  for key in db.notes.all().keys() {
    if key.1 == event_id { db.notes.remove(key) }
  }
}
