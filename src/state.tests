// What the tests in rules/ share. Those break each rule on purpose. The mutations never do, so
// nothing else would notice if a rule were weakened or removed.

const staff = Role.staff.rank()

fn released_animal() -> Animal {
  profile = Profile { details: Details { name: "Someone" } }
  Animal { profile, released: profile, review: :released }
}

const today = time.date(Moment.epoch())

fn event_by(user_id: Str) -> Event { Event { day: today, user_id, what: :added } }

// Ace and Bea are a pair, and Cub is single.
fn sample_state() -> State {
  var sample = State {}
  for id in ["ace", "bea", "cub"] { sample.animals.insert(id, released_animal()) }
  set_partners(edit sample, "bea", "ace")
  sample.history.insert(("ace", "1"), event_by("vera"))
  sample
}

fn change(edit current: State, id: Str, make_edit: fn(edit Animal)) {
  expect current.animals.update(id, make_edit)
}

fn set_partners(edit current: State, of_ace: Text?, of_bea: Text?) {
  change(edit current, "ace", it => it.partner_id = of_ace)
  change(edit current, "bea", it => it.partner_id = of_bea)
}

// Returns the name of the first rule that the edit breaks, or "" if it breaks none.
fn broken_rule(
  before: State,
  user_id: Str = "sam",
  role: Int = staff,
  make_edit: fn(edit State),
) -> Text {
  var after = copy before, tx = saved_state.fake_tx(user_id, Moment.epoch(), role)
  make_edit(edit after)
  saved_state.run_rules(before, after, edit tx)
  tx.broken_rule.map(rule => Text(rule.text())) else ""
}

fn is_allowed(user_id: Str, role: Int = 0, make_edit: fn(edit State)) -> Bool {
  broken_rule(sample_state(), user_id, role, make_edit).is_empty()
}

fn record(edit current: State, id: Str, what: Happening, user_id: Str = "sam") {
  current.history.put((id, "2"), Event { ..event_by(user_id), what })
}

fn adopt(edit current: State, id: Str, user_id: Str = "sam") {
  change(edit current, id, it => it.status = :gone(:adopted))
  record(edit current, id, :departed(:adopted), user_id: user_id)
}

fn change_bond(edit current: State, of_ace: Text?, of_bea: Text?, user_id: Str = "sam") {
  set_partners(edit current, of_ace, of_bea)
  for (id, partner_id) in [("ace", of_ace), ("bea", of_bea)] {
    what: Happening = if partner_id is none { :bond_ended("") } else { :bonded("") }
    record(edit current, id, what, user_id: user_id)
  }
}

fn enquiry_about(animal_id: Str) -> Enquiry {
  Enquiry { animal_id, partner_id: none, came_at: Moment.epoch(), counted_on: today }
}

fn letter() -> Private<Letter> { Private("staff", Letter { name: "Visitor A" }) }

fn receive(edit current: State, id: Str, enquiry: Enquiry) {
  current.enquiries.put(id, enquiry)
  current.letters.put(id, letter())
}

fn set_stage(edit current: State, id: Str, stage: Stage) {
  expect current.enquiries.update(id, it => it.stage = stage)
}

fn set_reservation(edit current: State, id: Str, enquiry_id: Text?) {
  change(edit current, id, it => it.reserved_for = enquiry_id)
  what: Happening = if enquiry_id is none { :reservation_cancelled } else { :reserved }
  current.history.put((id, "{enquiry_id else "none"}"), Event { ..event_by("sam"), what })
}

test "the day changes at the shelter's midnight" {
  var db = State {}
  db.shelter.time_zone = "America/Chicago"
  expect "{db.today(time.parse("2027-03-02T05:59:59Z") else never)}" == "2027-03-01"
  expect "{db.today(time.parse("2027-03-02T06:00:00Z") else never)}" == "2027-03-02"
}
