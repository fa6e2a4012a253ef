// The enquiries, as staff read them.
import time { Date, TimeOfDay }
import server/backend { Staff, User }
import ../share/enquiry { Letter }
import ../share/paging { Paging }
import ../share/pet { Face }
import ./access
import ./account
import ./enquiries { Progress }
import ./pets
import ./repeats
import ./state { State }

// By the shelter's calendar and clock.
pub data When { day: Date, time: TimeOfDay }

pub data Entry {
  key id: Text,
  progress: Progress,
  animals: List<Face>,
  have_left: Bool,       // whether all of them have
  reserved: List<Text>,  // the names of those who are reserved for it, who may not be the same
  letter: Letter?,
  came: When,
  asked_before: Date?,      // when its first came, if it's a repeat
  last_act: (Text, When)?,  // who, and when
}

pub data Page { entries: List<Entry>, number: Size, page_count: Size }

// Returns the open enquiries oldest first, or else the closed ones newest first.
export query list(staff: Staff, db: State, is_open: Bool, page: Int) -> Page {
  claim if succeeds { has_right_marks(db, staff, result) }

  ids = db.enquiry_ids(is_open)
  page_of(db, staff, if is_open { ids } else { ids.reversed() }, page)
}

// Returns the enquiries about an animal or its present partner, with the open ones first.
export query on_record(staff: Staff, db: State, animal_id: Text, page: Int) -> Page {
  claim if succeeds { has_right_marks(db, staff, result) }

  var ids = Set.of(ids_about(db, animal_id))
  if access.managed_animal(db, staff, animal_id).partner_id is some(partner_id) {
    for id in ids_about(db, partner_id) { ids.add(id) }
  }

  oldest_first = ids.keys().sorted()
  open = oldest_first.filter(id => access.enquiry(db, staff, id).stage.is_open())
  closed = oldest_first.filter(id => not access.enquiry(db, staff, id).stage.is_open())
  page_of(db, staff, open + closed.reversed(), page)
}

fn ids_about(db: State, animal_id: Str) -> List<Text> {
  db.enquiries.all_with_key(it => it.about, animal_id).keys()
}

fn page_of(db: State, staff: Staff, ids: [Text], wanted: Int) -> Page {
  claim if succeeds { has_right_marks(db, staff, result) }

  Paging { number, page_count, start, end } = Paging(ids.size, wanted)
  shown = ids[start..end]
  first_days = repeats.first_days(db, User.of_staff(staff), shown)
  Page { entries: shown.map(id => entry(db, staff, id, first_days.get(id))), number, page_count }
}

fn entry(db: State, staff: Staff, id: Str, asked_before: Date?) -> Entry {
  enquiry = access.enquiry(db, staff, id)
  Entry {
    id,
    progress: Progress(db, staff, id, enquiry),
    animals: enquiry.animal_ids()
      .map(it => pets.face(it, access.managed_animal(db, staff, it).profile)),
    have_left: db.have_all_left(enquiry),
    reserved: if enquiry.stage is :reserved(animal_id) { names(db, staff, animal_id) } else { [] },
    letter: access.letter(db, User.of_staff(staff), id),
    came: when(db, enquiry.came_at),
    asked_before,
    last_act: enquiry.last_act.map(act => (account.name_of(db, act.user_id), when(db, act.at))),
  }
}

fn names(db: State, staff: Staff, animal_id: Str) -> List<Text> {
  name = access.managed_animal(db, staff, animal_id).name()
  if db.partner_of(animal_id) is some((_, partner)) { [name, partner.name()] } else { [name] }
}

fn when(db: State, at: Moment) -> When {
  local = db.local_time(at)
  When { day: local.date, time: local.time }
}

// ## What the claims mean

spec fn has_right_marks(db: State, staff: Staff, page: Page) -> Bool {
  every shown in page.entries {
    repeats.is_right_mark(db, User.of_staff(staff), shown.id, shown.asked_before)
  }
}
