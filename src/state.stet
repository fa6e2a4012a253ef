// What the server saves, and the rules that it follows. Rows are held in memory, and each change is
// synced to a log on disk before the reply is sent.
part rules/accounts
part rules/care
part rules/enquiries
part rules/lists
part rules/profiles
part rules/reservations

import time
import tzdata
import zone
import server/backend_uploads { SavedFile }
import server/members
import server/private_rows { Private }
import server/saved_state { Tx }
import server/store
import ../share/enquiry { Letter, Reason, Stage }
import ../share/happenings { Happening }
import ../share/profile { Details }
import ../share/review { Review }
import ../share/shelter { Shelter }
import ../share/status { NoteText, Status }
import ../share/tally { Tally, whole_day }
import ./roles
import ./roles { Role }

// A form shows the message that follows each `where`.
pub type UserName = Text
  where not it.is_blank() and it.char_count() <= 100, "Enter a name of up to 100 characters."

// Each upload gets a new id, so that a page can tell when the photo has changed.
pub data Photo { id: Text, file: SavedFile }

pub data Profile { details: Details, photo: Photo? = none }

pub data Animal {
  profile: Profile,           // what the team is working on
  released: Profile? = none,  // what visitors may see
  review: Review = :draft,
  status: Status = :in_care,
  partner_id: Text? = none,
  reserved_for: Text? = none,  // an enquiry's id
}

pub fn Animal.name(self) -> Text { copy @profile.details.name }

pub fn Animal.is_here(self) -> Bool { @status is not :gone(_) }

// Replaces the team's version. Visitors go on seeing the released one.
pub fn Animal.revise(edit self, take profile: Profile) {
  if @released == profile { @review = :released } else if @review is :released { @review = :draft }

  @profile = profile
}

// Over the years most rows are of animals who have gone, and the daily work skips those.
pub data AnimalIndexes { is_here: store.Index<Bool> }

pub AnimalIndexes is store.Indexes<Text, Animal> {
  fn add_keys(edit self, _id: Text, animal: Animal) { @is_here.add(animal.is_here()) }
}

pub data Event { day: time.Date, user_id: Text, what: Happening }

pub data Note { text: NoteText }

// How many enquiries visitors can send, in all, on one of the shelter's days.
pub const daily_enquiries = 200

// Something that staff did to an enquiry.
pub data Act { id: Text, user_id: Text, at: Moment }

pub fn Act.new(edit tx: Tx) -> Act { Act { id: tx.new_id(), user_id: tx.user_id, at: tx.now } }

// What the person wrote is kept apart, in `letters`.
pub data Enquiry {
  animal_id: Text,
  partner_id: Text?,  // as it was when the enquiry came
  came_at: Moment,
  counted_on: time.Date? = none,  // the day whose limit it counts toward, if a visitor sent it
  stage: Stage = :new,
  last_act: Act? = none,
}

pub fn Enquiry.animal_ids(self) -> List<Text> {
  if @partner_id is some(partner_id) { [@animal_id, partner_id] } else { [@animal_id] }
}

pub fn Enquiry.reserved_id(self) -> Text? {
  :reserved(animal_id) = @stage else return none
  copy animal_id
}

pub data EnquiryIndexes {
  is_open: store.Index<Bool>,
  about: store.Index<Text>,
  counted_on: store.Index<time.Date>,
}

pub EnquiryIndexes is store.Indexes<Text, Enquiry> {
  fn add_keys(edit self, _id: Text, enquiry: Enquiry) {
    @is_open.add(enquiry.stage.is_open())
    @about.add(enquiry.animal_id)
    if enquiry.partner_id is some(partner_id) { @about.add(partner_id) }
    if enquiry.counted_on is some(day) { @counted_on.add(day) }
  }
}

// A confirmed list. `waiting` has the other animals who were available at that moment, and `share`
// is what the day added to the share of each animal in either list.
pub data DayList {
  featured: List<Text>,
  waiting: List<Text>,
  share: Int,
  confirmed_by: Text,
  confirmed_at: Moment,
}

pub type State {
  pub shelter: Shelter = Shelter {},

  // By user id. Show these to others, and not email addresses.
  pub names: store.Table<Text, UserName> = store.Table(),

  // Who last sent each invitation or changed its role, by the invitee's id, until it's accepted.
  // One from before these were kept has no row.
  pub invitation_owners: store.Table<Text, Text> = store.Table(),

  // By id, which sorts oldest first.
  pub animals: store.Table<Text, Animal, store.InMemory, AnimalIndexes> = store.Table(),
  pub readonly history: store.Table<(Text, Text), Event> = store.Table(),  // by animal and event
  pub notes: store.Table<(Text, Text), Private<Note>> = store.Table(),     // by the same key
  pub lists: store.Table<time.Date, DayList> = store.Table(),

  // The number of the last photo that was saved, by animal and `load_id` (see photos.Choice).
  pub photo_numbers: store.Table<(Text, Int), Int> = store.Table(),

  // What the lists add up to, by animal.
  pub tallies: store.Table<Text, Tally> = store.Table(),

  // By id, which sorts oldest first.
  pub readonly enquiries: store.Table<Text, Enquiry, store.InMemory, EnquiryIndexes> =
    store.Table(),
  pub letters: store.Table<Text, Private<Letter>> = store.Table(),  // by the same id, until erased
}

pub State is store.Tables

pub const database = saved_state.Database<State>.new()

// Users sign in with an email address that they've shown is theirs. Their session is in a cookie.
pub const store_options: saved_state.Options = saved_state.Options {
  members: members.Options {
    token_transport: :cookie,
    names: :confirmed_emails,
    // This lets one admin remove another who has left.
    top_role: Role.admin.rank(),
  },
}

// Returns what the shelter's calendar and clock show at a moment.
pub fn State.local_time(self, at: Moment) -> zone.LocalTime {
  // A zone is checked when it's saved, and the tz database never drops a name.
  local = tzdata.load(@shelter.time_zone) else panic("the shelter's time zone is a known one")
  local.to_local(at)
}

pub fn State.today(self, now: Moment) -> time.Date { @local_time(now).date }

// Returns the ids of the animals who are at the shelter, oldest first.
pub fn State.ids_here(self) -> List<Text> { @animals.all_with_key(it => it.is_here, true).keys() }

// Returns the id and the row of an animal's partner, if it has one.
pub fn State.partner_of(self, id: Str) -> (Text, Animal)? {
  partner_id = try @animals.get(id)?.partner_id
  partner = @animals.get(partner_id) else panic("an animal's partner exists")
  if partner_id == id or partner.partner_id != id { panic("partners name each other") }
  (partner_id, partner)
}

// Returns an animal's id, and then its partner's, if it has one.
pub fn State.ids_with_partner(self, id: Str) -> List<Text> {
  if @partner_of(id) is some((partner_id, _)) { [id, partner_id] } else { [id] }
}

// Makes the same change to an animal and to any partner, and returns their ids.
pub fn State.update_with_partner(edit self, id: Str, change: fn(edit Animal)) -> List<Text> {
  ids = @ids_with_partner(id)
  for animal_id in ids { _ = @animals.update(animal_id, change) }
  ids
}

// The rules take an event as the warrant for a change, so main.stet limits who may add one.
pub fn State.add_event(edit self, animal_id: Str, event_id: Str, event: Event) {
  @history.insert((animal_id, event_id), event)
}

pub fn State.tally(self, id: Str) -> Tally { @tallies.get(id) else Tally {} }

pub fn State.add_enquiry(edit self, id: Str, enquiry: Enquiry) { @enquiries.insert(id, enquiry) }

pub fn State.move_enquiry(edit self, id: Str, stage: Stage, act: Act) {
  proved require stage is not :closed(_)

  _ = @enquiries.update(id, enquiry => enquiry.stage = stage)
  @sign_enquiry(id, act)
}

// main.stet limits who may call this, so that no enquiry is closed as a side effect.
pub fn State.close_enquiry(edit self, id: Str, reason: Reason, act: Act) {
  _ = @enquiries.update(id, enquiry => enquiry.stage = :closed(reason))
  @sign_enquiry(id, act)
}

pub fn State.sign_enquiry(edit self, id: Str, act: Act) {
  _ = @enquiries.update(id, enquiry => enquiry.last_act = act)
}

// Returns the ids of the open enquiries, or else of the closed ones, oldest first.
pub fn State.enquiry_ids(self, is_open: Bool) -> List<Text> {
  @enquiries.all_with_key(it => it.is_open, is_open).keys()
}

pub fn State.have_all_left(self, enquiry: Enquiry) -> Bool {
  enquiry.animal_ids().all(id => @animals.get(id)?.is_here() == false)
}

pub fn State.enquiries_sent_on(self, day: time.Date) -> Int {
  @enquiries.count_by(it => it.counted_on, day)
}

pub State is saved_state.Stored {
  keeps_members = true
  keeps_jobs = true
  keeps_files = true
  staff_role = Role.staff.rank()  // The lowest rank for an export that takes `Staff`.

  // This runs after every change, and nothing is saved if a rule is broken. Mutations check first,
  // to explain a refusal. The rules are in rules/, by subject, and each that has a `proved require`
  // after it is also proved for every mutation.
  fn rules(before: State, after: State, edit tx: Tx) {
    // A new table won't compile until it's listed here, which is a reminder to give it a rule.
    State {
      shelter: _,
      names: _,
      invitation_owners: _,
      animals: _,
      history: _,
      notes: _,
      lists: _,
      photo_numbers: _,
      tallies: _,
      enquiries: _,
      letters: _,
    } = after

    guard_accounts(before, after, edit tx)
    guard_profiles(before, after, edit tx)
    guard_care(before, after, edit tx)
    guard_lists(before, after, edit tx)
    guard_enquiries(before, after, edit tx)
    guard_reservations(before, after, edit tx)

    // Some of those proofs rest on this, which every mutation keeps with no help from `invariants`.
    if not tx.skips_proof {
      proved require if before.has_sound_reservations() { after.has_sound_reservations() }
    }
  }

  // These run after every change too, and on all the rows when a new release starts.
  fn invariants(before: State, after: State, edit checks: saved_state.Checks) {
    guard_whole_pairs(before, after, edit checks)
    is_whole = guard_whole_reservations(before, after, edit checks)

    // So a server that has started has sound reservations, whoever saved them.
    proved require if before.has_sound_reservations() and is_whole and checks.have_passed() {
      after.has_sound_reservations()
    }
  }
}
