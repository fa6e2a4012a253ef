// Recognises someone who asks about the same animal again. Nothing is saved or indexed for this,
// since the answer changes as enquiries are closed, and any query can read an index's keys.
part proofs/repeats

import time { Date }
import server/backend { User }
import ../share/enquiry { Letter }
import ./access
import ./roles { Role }
import ./state { State }

// An address or a number, in the form in which it's compared.
type Contact = address(Text) | number(List<u8>)

// Two enquiries match if they have one of these in common.
data Clue { animal_id: Text, contact: Contact }

// Returns the shelter's date when the enquiry's first came, if it's a repeat and the user is staff.
pub fn first_day(db: State, user: User, id: Text) -> Date? {
  claim is_right_mark(db, user, id, result)
  claim if user.role < Role.staff.rank() { result is none }

  first_days(db, user, [id]).get(id)
}

// Returns, for each of the enquiries that's a repeat, the shelter's date when its first came. It
// takes a whole page of them, so that the older ones are only gone through once.
pub fn first_days(db: State, user: User, ids: [Text]) -> Map<Text, Date> {
  claim every id in ids { is_right_mark(db, user, id, result.get(id)) }

  oldest = oldest_by_clue(db, user, ids)
  var days = Map<Text, Date>()
  for done, id in ids {
    invariant every earlier in ids[..done] { is_right_mark(db, user, earlier, days.get(earlier)) }
    invariant every earlier, day in days { is_right_mark(db, user, earlier, day) }

    first_id = first_of(db, user, id, oldest) else continue
    first = db.enquiries.get(first_id) else panic("a clue comes from an enquiry")
    days[id] = db.local_time(first.came_at).date
  }

  days
}

fn first_of(db: State, user: User, id: Text, oldest: Map<Clue, Text>) -> Text? {
  proved require every clue: Clue {
    if has_clue(db, user, id, clue) { oldest.has(clue) }
  }

  proved require has_only_oldest(db, user, oldest)
  claim if result is some(first_id) { first_id < id and matches(db, user, id, first_id) }
  claim every other_id: Text {
    if matches(db, user, id, other_id) { (result else id) <= other_id }
  }

  own_clues = clues(db, user, id)
  found = own_clues.filter_map(clue => oldest.get(clue).map(it => copy it))
  prove every clue in own_clues { oldest.get(clue) is some(found_id) and found.has(found_id) }
  prove every other_id: Text {
    if matches(db, user, id, other_id) { shares_a_clue(db, user, id, other_id) }
  } by {
    match_shares_a_clue(db, user, id, other_id)
  }

  first_id = try found.min()
  if first_id < id { first_id } else { none }
}

// Returns the id of the oldest enquiry that has each of those enquiries' clues.
fn oldest_by_clue(db: State, user: User, ids: [Text]) -> Map<Clue, Text> {
  claim every id in ids {
    every clue: Clue {
      if has_clue(db, user, id, clue) { result.has(clue) }
    }
  }

  claim has_only_oldest(db, user, result)

  var oldest = Map<Clue, Text>()
  for id in ids {
    invariant every key, found_id in oldest { has_clue(db, user, found_id, key) }

    for clue in clues(db, user, id) { oldest[clue] = id }
  }

  spec own = oldest
  older = older_ids(db, oldest)
  for id in older {
    invariant every key, found_id in oldest { has_clue(db, user, found_id, key) }
    invariant every clue, found_id in oldest {
      own.get(clue) is some(own_id) and found_id <= own_id
    }

    invariant every clue, found_id in oldest {
      every other_id in older {
        if not _rest.has(other_id) and has_clue(db, user, other_id, clue) { found_id <= other_id }
      }
    }

    spec before = oldest
    own_clues = clues(db, user, id)
    for done, clue in own_clues {
      invariant every key, found_id in oldest { has_clue(db, user, found_id, key) }
      invariant every key, found_id in oldest { before.get(key) is some(was) and found_id <= was }
      invariant every key in own_clues[..done] {
        oldest.get(key) is not some(found_id) or found_id <= id
      }

      if oldest.get(clue) is some(other_id) and id < other_id { oldest[clue] = id }
    }
  }

  oldest
}

// Returns the enquiries that might have had one of the clues sooner.
fn older_ids(db: State, found: Map<Clue, Text>) -> Set<Text> {
  claim every clue, id in found {
    every other_id: Text {
      if other_id < id and is_about(db, other_id, clue.animal_id) { result.has(other_id) }
    }
  }

  var ids = Set<Text>()
  newest = found.values().max() else return ids
  animal_ids = Set.of(found.keys().map(clue => copy clue.animal_id))
  for animal_id in animal_ids {
    invariant every done_id in animal_ids {
      every id: Text {
        if not _rest.has(done_id) and id < newest and is_about(db, id, done_id) { ids.has(id) }
      }
    }

    about = db.enquiries.all_with_key(it => it.about, animal_id).before(newest).keys()
    prove every id: Text {
      if id < newest and is_about(db, id, animal_id) { about.has(id) }
    }

    for id in about { ids.add(id) }
  }

  ids
}

// A closed enquiry has none, and nor has any enquiry for a user who may not read it.
fn clues(db: State, user: User, id: Str) -> List<Clue> {
  claim every clue: Clue { result.has(clue) == has_clue(db, user, id, clue) }

  enquiry = db.enquiries.get(id) else return []
  if not enquiry.stage.is_open() { return [] }
  letter = access.letter(db, user, id) else return []
  found = contacts(letter)
  enquiry.animal_ids().flat_map(animal_id => found.map(contact => Clue { animal_id, contact }))
}

fn contacts(letter: Letter) -> List<Contact> {
  claim every contact: Contact { result.has(contact) == gives(letter, contact) }

  var found = List<Contact>()
  if not letter.email.is_blank() { found.push(:address(letter.email.trim().lower_ascii())) }
  digits = letter.phone.bytes.filter(it => it.is_digit())
  if not digits.is_empty() { found.push(:number(digits)) }
  found
}

// ## What the claims mean

// There's a date just when the enquiry matches an older one, and it's that of the oldest.
pub spec fn is_right_mark(db: State, user: User, id: Text, mark: Date?) -> Bool {
  if mark is some(day) {
    any first_id: Text {
      first_id < id
        and matches(db, user, id, first_id)
        and (every other_id: Text {
          if matches(db, user, id, other_id) { first_id <= other_id }
        })
        and db.enquiries.row(first_id) is some(first)
        and day == db.local_time(first.came_at).date
    }
  } else {
    every other_id: Text {
      if matches(db, user, id, other_id) { id <= other_id }
    }
  }
}

// Both are open, and they have an animal in common, and an address or a number.
spec fn matches(db: State, user: User, id: Text, other_id: Text) -> Bool {
  db.enquiries.row(id) is some(enquiry)
    and db.enquiries.row(other_id) is some(other)
    and enquiry.stage.is_open()
    and other.stage.is_open()
    and (is_about(db, other_id, enquiry.animal_id)
      or (enquiry.partner_id is some(partner_id) and is_about(db, other_id, partner_id)))
    and access.letter(db, user, id) is some(a)
    and access.letter(db, user, other_id) is some(b)
    and (is_same_address(a.email, b.email) or is_same_number(a.phone, b.phone))
}

spec fn is_about(db: State, id: Text, animal_id: Text) -> Bool {
  db.enquiries.row(id) is some(enquiry)
    and (enquiry.animal_id == animal_id or enquiry.partner_id == animal_id)
}

spec fn is_same_address(a: Str, b: Str) -> Bool {
  not a.is_blank() and not b.is_blank() and a.trim().lower_ascii() == b.trim().lower_ascii()
}

spec fn is_same_number(a: Str, b: Str) -> Bool {
  digits_of(a).size > 0 and digits_of(a) == digits_of(b)
}

spec fn digits_of(number: Str) -> [u8] { number.bytes.filter(it => it.is_digit()) }
