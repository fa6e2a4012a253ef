// Every helper that scenes share, apart from `play`, which starts the server in main.tests.
//
// `Server.FILE.NAME(…)` makes the call that the page would. A client's `send` sends it and returns
// the result, or fails as it would on the page. `post_call` returns the whole reply.
import calls { Edit, ExportCall, Seen }
import codec
import test_tabs { BrowserTab, css }
import time { Date }
import server/scenarios {
  Checkpoint, TestClient, anonymous, as_user, becomes_true, checkpoint, last_as_reply, wait,
}
import ../share/enquiry { Letter, Reason }
import ../share/profile { Details, Name, Species }
import ../share/review { Advice }
import ../share/shelter { Shelter }
import ./account
import ./asking
import ./bonds
import ./care { Situation }
import ./enquiries { Progress }
import ./featured { Proposal }
import ./gallery
import ./inbox
import ./people
import ./photos { Choice }
import ./profiles
import ./records { Record }
import ./releases
import ./reservations
import ./reset
import ./roles { Role }
import ./samples
import ./settings
import ./today

// ## Accounts

// The settings in `play` add an admin, who is `signed_in("admin")`.
pub fn signed_in(name: Str) -> TestClient {
  signing_in = Server.account.sign_in("{name}@example.com", "a-password")
  as_user(name).with_login(anonymous().post_call(signing_in))
}

pub fn sign_in_by_form(tab: BrowserTab, name: Str, password: Str) {
  tab.type("Email", "{name}@example.com")
  tab.type("Password", password)
  tab.click("Sign in")
}

// Has the admin invite someone, who accepts and signs in.
pub fn new_member(name: Str, role: Role = :volunteer) -> TestClient {
  expect accept(invite(signed_in("admin"), name, role))
  signed_in(name)
}

// Returns the code in the link that they're mailed.
pub fn invite(sender: TestClient, name: Str, role: Role) -> Text {
  since = checkpoint()
  sender.send(Server.people.invite(name, "{name}@example.com", role))
  mailed_code(name, since)
}

// Returns whether the link worked.
pub fn accept(code: Str) -> Bool {
  anonymous().send(Server.reset.set_password(code, "a-password")) catch error {
    expect error.message == "This link has been used or has expired."
    return false
  }

  true
}

// Returns the code that ends the link in the newest mail to them.
pub fn mailed_code(name: Str, since: Checkpoint) -> Text {
  to_them: Text = "MAIL {name.lower_ascii()}@example.com"
  expect becomes_true(20s, () => not since.outgoing_calls(to_them).is_empty())
  link = copy last_as_reply(since.outgoing_calls(to_them)).body.lines()[0]
  Text(link.cut('#').1 else panic("the mail starts with a link"))
}

// Returns the id of their account.
pub fn id_of(name: Str) -> Text {
  everyone = signed_in("admin").send(Server.people.list())
  copy (everyone.first_where(it => it.email == "{name}@example.com") else panic("not listed")).id
}

// ## The team

pub data Team { volunteer: TestClient, staff: TestClient }

// Vera is the volunteer, and Sam is staff.
pub fn Team.new() -> Team {
  Team { volunteer: new_member("vera"), staff: new_member("sam", :staff) }
}

// Has the admin edit the settings.
pub fn configure(make_edit: fn(edit Shelter)) {
  before = anonymous().send(Server.settings.shelter())
  var after = copy before
  make_edit(edit after)
  _ = signed_in("admin").send(Server.settings.update(Edit.of(before, after)))
}

// ## Profiles

pub fn Team.record(self, id: Str) -> Record { @staff.send(Server.records.one(id)) }

// Has the volunteer write a whole profile, and returns the animal's id.
pub fn Team.write(self, name: Name, species: Species = :dog) -> Text {
  details = Details { name, species, headline: "A good friend", story: "Likes a nap." }
  @volunteer.send(Server.profiles.add(details))
}

pub fn Team.rewrite(self, id: Str, make_edit: fn(edit Details)) {
  before = @record(id).version.pet.details
  var after = copy before
  make_edit(edit after)
  _ = @volunteer.send(Server.profiles.update(id, Edit.of(before, after)))
}

pub fn Team.submit(self, id: Str) { @volunteer.send(Server.releases.submit(id)) }

pub fn Team.send_back(self, id: Str, advice: Advice) {
  @staff.send(Server.releases.send_back(Seen.of(@record(id).version), advice))
}

pub fn Team.release(self, id: Str) {
  @staff.send(Server.releases.release(Seen.of(@record(id).version)))
}

// Adds an animal whom visitors can see, and returns its id.
pub fn Team.publish(self, name: Name, species: Species = :dog) -> Text {
  id = @write(name, species: species)
  @release(id)
  id
}

// ## Photos

const one_pixel =
  "iVBORw0KGgoAAAANSUhEUgAAAAEAAAABCAIAAACQd1PeAAAADElEQVR4nGM4kKAAAAMkAUFJ1MklAAAAAElFTkSuQmCC"

// Returns a PNG that ends in some text, by which a test can tell it from another.
pub fn picture(mark: Str) -> List<u8> { concat([codec.from_base64(one_pixel) else never, mark]) }

pub fn uploading(id: Str, bytes: [u8], load_id: Int = 0, number: Int = 0) -> ExportCall<()> {
  Server.photos.set(
    id,
    Choice { load_id, number },
    calls.Upload { client_file_name: "a.png", client_content_type: "image/png", bytes },
  )
}

pub fn Team.add_photo(self, id: Str, mark: Str = "") {
  @volunteer.send(uploading(id, picture(mark)))
}

// Returns a BMP that's one pixel high. The page redraws a photo, so a test knows one by its width.
fn strip(width: u8) -> List<u8> {
  var file = concat(["BM"])
  for field in [54 + 4 * u32(width), 0, 54, 40, width, 1] { file.put_le32(field) }
  for field in [u16(1), 32] { file.put_le16(field) }
  file.grow_by(24 + 4 * Int(width), 0)
  file
}

// Returns once the page has had time to send it, on a good connection.
pub fn choose_photo(tab: BrowserTab, width: u8) {
  tab.add_file("{width}.bmp", "image/bmp", strip(width))
  tab.drop_files(css(".picker"), ["{width}.bmp"])
  wait(1s)
}

// Returns the width of the photo that the team has for that animal.
pub fn Team.saved_width(self, id: Str) -> Int? {
  reply = @volunteer.get("/team/photos/{id}")
  if reply.status() == 404 { return none }
  jpeg = reply.bytes()
  frame = jpeg.find_bytes([0xFF, 0xC0]) else panic("a JPEG has a frame")
  Int(jpeg.be16(frame + 7) else never)
}

// ## Holds, adoptions and bonds

pub fn Team.seen(self, id: Str) -> Seen<Situation> { Seen.of(@record(id).situation) }

pub fn Team.hold(self, id: Str, check_on: Date? = none) {
  @staff.send(Server.care.hold(@seen(id), :medical, check_on, ""))
}

pub fn Team.end_hold(self, id: Str) { @staff.send(Server.care.end_hold(@seen(id))) }

pub fn Team.adopt(self, id: Str) { @staff.send(Server.care.depart(@seen(id), :adopted, "")) }

pub fn Team.take_back(self, id: Str) { @staff.send(Server.care.take_back(@seen(id))) }

pub fn Team.bond(self, id: Str, partner_id: Str) {
  @staff.send(Server.bonds.join(@seen(id), partner_id))
}

pub fn Team.part(self, id: Str) { @staff.send(Server.bonds.end(@seen(id))) }

// ## The daily list

pub fn Team.proposal(self) -> Proposal {
  :proposed(proposal) = @staff.send(Server.today.list()).stage else panic("it's been confirmed")
  proposal
}

pub fn Team.confirm(self) { @staff.send(Server.featured.confirm(Seen.of(@proposal()))) }

// Fills the shelter with the samples, and has staff confirm a list on each of several days.
pub fn Team.run_samples(self, days: Int) {
  signed_in("admin").send(Server.samples.load())
  for _ in 0..days {
    @confirm()
    wait(24h)
  }
}

// Returns the names on each card that a visitor is sent, as in "Ace & Bea".
pub fn shown_names() -> List<Text> {
  page = anonymous().send(Server.gallery.browse())
  (page.featured + page.others).map(
    card => card.pets.map(pet => Text(pet.details.name)).join(" & ")
  )
}

// ## Enquiries and reservations

// What Visitor A writes, if `initial` is "A". If neither an address nor a number is given, they
// have one of each.
pub fn letter_from(initial: Str, email: Str = "", phone: Str = "") -> Letter {
  letter = Letter { name: "Visitor {initial}", email, phone, message: "A note from {initial}" }
  if not email.is_empty() or not phone.is_empty() { return letter }
  Letter {
    ..letter,
    email: "{initial.lower_ascii()}@example.org",
    phone: "555-0100 ext. {initial}",
  }
}

pub fn ask(animal_id: Str, initial: Str) {
  _ = anonymous().send(Server.asking.send(animal_id, letter_from(initial)))
}

pub fn Team.enter(self, animal_id: Str, initial: Str, email: Str = "", phone: Str = "") {
  _ = @staff.send(Server.asking.enter(animal_id, letter_from(initial, email: email, phone: phone)))
}

// Finds Visitor A's enquiry, if `initial` is "A".
pub fn Team.progress(self, initial: Str) -> Progress {
  entries = [true, false].flat_map(is_open => @staff.send(Server.inbox.list(is_open, 1)).entries)
  entries.first_where(it => it.letter?.name == "Visitor {initial}")?.progress
    else panic("it's there")
}

pub fn Team.contact(self, initial: Str) {
  @staff.send(Server.enquiries.mark_contacted(Seen.of(@progress(initial))))
}

pub fn Team.close(self, initial: Str, reason: Reason = :withdrew) {
  @staff.send(Server.enquiries.close(Seen.of(@progress(initial)), reason))
}

pub fn Team.erase(self, initial: Str) {
  @staff.send(Server.enquiries.erase(Seen.of(@progress(initial))))
}

pub fn Team.reserve(self, animal_id: Str, initial: Str) {
  @staff.send(Server.reservations.reserve(@seen(animal_id), Seen.of(@progress(initial))))
}

pub fn Team.cancel(self, initial: Str) {
  @staff.send(Server.reservations.cancel(Seen.of(@progress(initial))))
}

// ## Reading a screen

// Returns the cells in one column of a table, counting from 1.
pub fn column(tab: BrowserTab, number: Int) -> List<Text> {
  tab.texts(css("tbody tr > :nth-child({number})"))
}

pub fn senders(tab: BrowserTab) -> List<Text> { tab.texts(css(".enquiries h3")) }

pub fn Team.senders_on(self, animal_id: Str) -> List<Text> {
  senders(@staff.open_tab("/team/animals/{animal_id}"))
}

// Returns what "Needs attention" says of each enquiry, as in "From Visitor A: New enquiry".
pub fn Team.enquiries_due(self) -> List<Text> {
  sam = @staff.open_tab("/team")
  (senders, labels) =
    (sam.texts(css("#chores small")), sam.texts(css("#chores li:has(small) .badge")))
  sam.close()
  List.filled_by(senders.size, i => "{senders[i]}: {labels[i]}")
}
