// The team's queries and mutations get their rows from these functions. Visitors get theirs from
// listings.stet.
import calls
import server/backend { Staff, User }
import server/private_rows
import ../share/enquiry { Letter }
import ./roles { Role }
import ./state { Animal, Enquiry, State }

// Everyone who has an account is on the team, and may see every animal.
pub fn animal(db: State, _user: User, id: Str) -> Animal { find(db, id) }

// Staff may also decide what happens to any of them.
pub fn managed_animal(db: State, _staff: Staff, id: Str) -> Animal { find(db, id) }

fn find(db: State, id: Str) -> Animal {
  db.animals.get(id) else fail calls.not_found("There's no such animal.")
}

// Returns none if the event has no note, and also if the user isn't staff.
pub fn private_note(db: State, user: User, animal_id: Str, event_id: Str) -> Text? {
  claim if user.role < Role.staff.rank() { result is none }

  if user.role < Role.staff.rank() { return none }
  stored = try db.notes.get((animal_id, event_id))
  stored.read(private_rows.read_as(stored.owner))?.text
}

pub fn enquiry(db: State, _staff: Staff, id: Str) -> Enquiry {
  db.enquiries.get(id) else fail calls.not_found("There's no such enquiry.")
}

// Returns none of them if the user isn't staff.
pub fn open_enquiries(db: State, user: User) -> List<(Text, Enquiry)> {
  if user.role < Role.staff.rank() { return [] }
  db.enquiries.all_with_key(it => it.is_open, true).to_list()
}

// Returns none if the letter has been erased, and also if the user isn't staff.
pub fn letter(db: State, user: User, enquiry_id: Str) -> Letter? {
  claim if user.role < Role.staff.rank() { result is none }
  claim if user.role >= Role.staff.rank() {
    (result is none) == (db.letters.row(enquiry_id) is none)
  }

  if user.role < Role.staff.rank() { return none }
  stored = try db.letters.get(enquiry_id)
  stored.read(private_rows.read_as(stored.owner)).map(it => copy it)
}
