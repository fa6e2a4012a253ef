// These tests break each rule in `State.rules` on purpose. The mutations never do, so nothing else
// would notice if a rule were weakened or removed.

const staff = Role.staff.rank()

fn released_animal() -> Animal {
  profile = Profile { details: Details { name: "Someone" } }
  Animal { profile, released: profile, review: :released }
}

const today = time.date(Moment.epoch())

fn event_by(user_id: Str) -> Event { Event { day: today, user_id, what: :added } }

// Ace and Bea are a pair, and Cub is single.
fn sample_state() -> State {
  var sample = State {}
  for id in ["ace", "bea", "cub"] { sample.animals.insert(id, released_animal()) }
  set_partners(edit sample, "bea", "ace")
  sample.history.insert(("ace", "1"), event_by("vera"))
  sample
}

fn change(edit current: State, id: Str, make_edit: fn(edit Animal)) {
  expect current.animals.update(id, make_edit)
}

fn set_partners(edit current: State, of_ace: Text?, of_bea: Text?) {
  change(edit current, "ace", it => it.partner_id = of_ace)
  change(edit current, "bea", it => it.partner_id = of_bea)
}

// Returns whether the rules let `user_id` make this edit, starting from `sample_state`.
fn is_allowed(user_id: Str, role: Int = 0, make_edit: fn(edit State)) -> Bool {
  before = sample_state()
  var after = copy before, tx = saved_state.fake_tx(user_id, Moment.epoch(), role)
  make_edit(edit after)
  saved_state.run_rules(before, after, edit tx)
  tx.broken_rule is none  // It's an Error, whose text() is the rule's message, or else its name.
}

test "only staff can set someone else's name" {
  expect is_allowed("ann", current => current.names.put("ann", "Ann"))
  expect not is_allowed("bo", current => current.names.put("ann", "Ann"))
  expect is_allowed("bo", staff, current => current.names.put("ann", "Ann"))
}

test "only an admin can change the settings" {
  expect is_allowed("ann", Role.admin.rank(), current => current.shelter.places = 5)
  expect not is_allowed("bo", staff, current => current.shelter.places = 5)
}

test "only staff can change what visitors read" {
  expect is_allowed("vera", current => change(edit current, "ace", it => it.review = :submitted))
  expect is_allowed("sam", staff, current => current.animals.put("new", released_animal()))
  expect not is_allowed("vera", current => current.animals.put("new", released_animal()))
  expect not is_allowed("vera", current => change(edit current, "ace", it => it.released = none))
}

test "history is only added to, in one's own name" {
  expect is_allowed("sam", staff, current => current.history.put(("ace", "2"), event_by("sam")))
  expect not is_allowed("sam", staff, current => current.history.put(("ace", "2"), event_by("al")))
  expect not is_allowed("sam", staff, current => current.history.put(("ace", "1"), event_by("sam")))
  expect not is_allowed("sam", staff, current => current.history.remove(("ace", "1")))
}

test "only staff can record a hold, an adoption or a bond" {
  status: Status = :gone(:adopted)
  expect is_allowed("sam", staff, current => change(edit current, "cub", it => it.status = status))
  expect not is_allowed("vera", current => change(edit current, "cub", it => it.status = status))
  expect is_allowed("sam", staff, current => set_partners(edit current, none, none))
  expect not is_allowed("vera", current => set_partners(edit current, none, none))
}

test "partners name each other, and leave the shelter together" {
  expect not is_allowed("sam", staff, current => set_partners(edit current, none, "ace"))
  expect not is_allowed("sam", staff, current => set_partners(edit current, "cub", none))
  expect not is_allowed("sam", staff, current => set_partners(edit current, "ace", none))
  expect not is_allowed("sam", staff, current => {
    change(edit current, "ace", it => it.status = :gone(:adopted))
  })
}

test "only staff can write or erase a private note" {
  note = Private("staff", Note { text: "For the Okafors" })
  expect is_allowed("sam", staff, current => current.notes.put(("ace", "1"), note))
  expect not is_allowed("vera", current => current.notes.put(("ace", "1"), note))
}
