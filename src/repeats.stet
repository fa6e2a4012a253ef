// Recognises someone who asks about the same animal again. Nothing is saved or indexed for this,
// since the answer changes as enquiries are closed, and any query can read an index's keys.
import time { Date }
import server/backend { User }
import ../share/enquiry { Letter }
import ./access
import ./state { State }

// An address or a number, in the form in which it's compared.
type Contact = address(Text) | number(List<u8>)

// Two enquiries match if they have one of these in common.
data Clue { animal_id: Text, contact: Contact }

// Returns the shelter's date when the enquiry's first came, if it's a repeat and the user is staff.
pub fn first_day(db: State, user: User, id: Text) -> Date? { first_days(db, user, [id]).get(id) }

// Returns, for each of the enquiries that's a repeat, the shelter's date when its first came. It
// takes a whole page of them, so that the older ones are only gone through once.
pub fn first_days(db: State, user: User, ids: [Text]) -> Map<Text, Date> {
  oldest = oldest_by_clue(db, user, ids)
  var days = Map<Text, Date>()
  for id in ids {
    first_id = clues(db, user, id).filter_map(clue => oldest.get(clue).map(it => copy it)).min()
      else continue
    if first_id < id {
      first = db.enquiries.get(first_id) else panic("a clue comes from an enquiry")
      days[id] = db.local_time(first.came_at).date
    }
  }

  days
}

// Returns the id of the oldest enquiry that has each of those enquiries' clues.
fn oldest_by_clue(db: State, user: User, ids: [Text]) -> Map<Clue, Text> {
  var oldest = Map<Clue, Text>()
  for id in ids {
    for clue in clues(db, user, id) { oldest[clue] = id }
  }

  for id in older_ids(db, oldest) {
    for clue in clues(db, user, id) {
      if oldest.get(clue) is some(other_id) and id < other_id { oldest[clue] = id }
    }
  }

  oldest
}

// Returns the enquiries that might have had one of the clues sooner.
fn older_ids(db: State, found: Map<Clue, Text>) -> Set<Text> {
  var ids = Set<Text>()
  newest = found.values().max() else return ids
  for animal_id in Set.of(found.keys().map(clue => copy clue.animal_id)) {
    for id in db.enquiries.all_with_key(it => it.about, animal_id).before(newest).keys() {
      ids.add(id)
    }
  }

  ids
}

// A closed enquiry has none, and nor has any enquiry for a user who may not read it.
fn clues(db: State, user: User, id: Str) -> List<Clue> {
  enquiry = db.enquiries.get(id) else return []
  if not enquiry.stage.is_open() { return [] }
  letter = access.letter(db, user, id) else return []
  found = contacts(letter)
  enquiry.animal_ids().flat_map(animal_id => found.map(contact => Clue { animal_id, contact }))
}

fn contacts(letter: Letter) -> List<Contact> {
  var found = List<Contact>()
  if not letter.email.is_blank() { found.push(:address(letter.email.trim().lower_ascii())) }
  digits = letter.phone.bytes.filter(it => it.is_digit())
  if not digits.is_empty() { found.push(:number(digits)) }
  found
}
