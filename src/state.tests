// These tests break each rule in `State.rules` on purpose. The mutations never do, so nothing else
// would notice if a rule were weakened or removed.
import ../share/profile { Name }
import ../share/status { Departure, Hold }

const staff = Role.staff.rank()

fn released_animal() -> Animal {
  profile = Profile { details: Details { name: "Someone" } }
  Animal { profile, released: profile, review: :released }
}

const today = time.date(Moment.epoch())

fn event_by(user_id: Str) -> Event { Event { day: today, user_id, what: :added } }

// Ace and Bea are a pair, and Cub is single.
fn sample_state() -> State {
  var sample = State {}
  for id in ["ace", "bea", "cub"] { sample.animals.insert(id, released_animal()) }
  set_partners(edit sample, "bea", "ace")
  sample.history.insert(("ace", "1"), event_by("vera"))
  sample
}

fn change(edit current: State, id: Str, make_edit: fn(edit Animal)) {
  expect current.animals.update(id, make_edit)
}

fn set_partners(edit current: State, of_ace: Text?, of_bea: Text?) {
  change(edit current, "ace", it => it.partner_id = of_ace)
  change(edit current, "bea", it => it.partner_id = of_bea)
}

// Returns the name of the first rule that the edit breaks, or "" if it breaks none.
fn broken_rule(
  before: State,
  user_id: Str = "sam",
  role: Int = staff,
  make_edit: fn(edit State),
) -> Text {
  var after = copy before, tx = saved_state.fake_tx(user_id, Moment.epoch(), role)
  make_edit(edit after)
  saved_state.run_rules(before, after, edit tx)
  tx.broken_rule.map(rule => Text(rule.text())) else ""
}

fn is_allowed(user_id: Str, role: Int = 0, make_edit: fn(edit State)) -> Bool {
  broken_rule(sample_state(), user_id, role, make_edit).is_empty()
}

test "the day changes at the shelter's midnight" {
  var db = State {}
  db.shelter.time_zone = "America/Chicago"
  expect "{db.today(time.parse("2027-03-02T05:59:59Z") else never)}" == "2027-03-01"
  expect "{db.today(time.parse("2027-03-02T06:00:00Z") else never)}" == "2027-03-02"
}

test "only staff can set someone else's name" {
  expect is_allowed("ann", current => current.names.put("ann", "Ann"))
  expect not is_allowed("bo", current => current.names.put("ann", "Ann"))
  expect is_allowed("bo", staff, current => current.names.put("ann", "Ann"))
}

test "an invitation only stands while its owner could send it" {
  (owner_role, invitee_role, is_disabled) = (each(Role.all), each(Role.all), each(false, true))
  var after = State {}, tx = saved_state.fake_tx("bo", Moment.epoch(), Role.admin.rank())
  owner = add_member(edit tx, "ada", owner_role)
  if is_disabled {
    members.disable(edit tx, owner, members.allowed_by_app(), database)
  }

  after.invitation_owners.put(add_member(edit tx, "x", invitee_role), owner)
  saved_state.run_rules(State {}, after, edit tx)
  may_send = owner_role is :admin or (owner_role, invitee_role) == (:staff, :volunteer)
  expect (tx.broken_rule is none) == (may_send and not is_disabled)
}

fn add_member(edit tx: Tx, name: Str, role: Role) -> Text {
  member = members.add_account(edit tx, name, members.no_password(), database)
  members.set_role(edit tx, member.id, role.rank(), members.allowed_by_app(), database)
  copy member.id
}

test "only an admin can change the settings" {
  expect is_allowed("ann", Role.admin.rank(), current => current.shelter.places = 5)
  expect not is_allowed("bo", staff, current => current.shelter.places = 5)
}

test "only staff can change what visitors read" {
  expect is_allowed("vera", current => change(edit current, "ace", it => it.review = :submitted))
  expect is_allowed("sam", staff, current => add_released(edit current, "sam"))
  expect not is_allowed("vera", current => add_released(edit current, "vera"))
  expect not is_allowed("vera", current => change(edit current, "ace", it => it.released = none))
}

fn add_released(edit current: State, user_id: Str) {
  current.animals.put("new", released_animal())
  record_release(edit current, "new", user_id)
}

fn record_release(edit current: State, id: Str, user_id: Str = "sam") {
  record(edit current, id, :released, user_id: user_id)
}

fn rename(edit current: State, id: Str, name: Name) {
  change(edit current, id, it => it.revise(Profile { details: Details { name } }))
}

fn copy_to_visitors(edit current: State, id: Str) {
  change(edit current, id, it => it.released = copy it.profile)
}

test "what visitors read only changes by a recorded release of the saved profile" {
  rule = "what visitors read only changes by a recorded release of the saved profile"
  var edited = sample_state()
  rename(edit edited, "ace", "Zed")
  expect "" == broken_rule(edited, it => {
    copy_to_visitors(edit it, "ace")
    record_release(edit it, "ace")
  })

  expect rule == broken_rule(edited, it => it.animals.put("new", released_animal()))
  expect rule == broken_rule(edited, it => {
    copy_to_visitors(edit it, "ace")
    it.history.put(("ace", "2"), event_by("sam"))
    record_release(edit it, "bea")
  })

  expect rule == broken_rule(edited, it => {
    rename(edit it, "ace", "Unread")
    copy_to_visitors(edit it, "ace")
    record_release(edit it, "ace")
  })
}

test "a profile is only marked as released while visitors have that version" {
  expect is_allowed("vera", current => rename(edit current, "ace", "Zed"))
  broken = broken_rule(sample_state(), current => {
    change(edit current, "ace", it => it.profile.details.name = "Zed")
  })

  expect broken == "a profile is only marked as released while visitors have that version"
}

test "an animal's record is never deleted" {
  expect broken_rule(sample_state(), role: Role.admin.rank(), it => it.animals.remove("cub"))
    == "an animal's record is never deleted"
}

test "history is only added to, in one's own name" {
  expect is_allowed("sam", staff, current => current.history.put(("ace", "2"), event_by("sam")))
  expect not is_allowed("sam", staff, current => current.history.put(("ace", "2"), event_by("al")))
  expect not is_allowed("sam", staff, current => current.history.put(("ace", "1"), event_by("sam")))
  expect not is_allowed("sam", staff, current => current.history.remove(("ace", "1")))
}

fn record(edit current: State, id: Str, what: Happening, user_id: Str = "sam") {
  current.history.put((id, "2"), Event { ..event_by(user_id), what })
}

fn adopt(edit current: State, id: Str, user_id: Str = "sam") {
  change(edit current, id, it => it.status = :gone(:adopted))
  record(edit current, id, :departed(:adopted), user_id: user_id)
}

fn change_bond(edit current: State, of_ace: Text?, of_bea: Text?, user_id: Str = "sam") {
  set_partners(edit current, of_ace, of_bea)
  for (id, partner_id) in [("ace", of_ace), ("bea", of_bea)] {
    what: Happening = if partner_id is none { :bond_ended("") } else { :bonded("") }
    record(edit current, id, what, user_id: user_id)
  }
}

test "only staff can record a hold, an adoption, a bond or a reservation" {
  expect is_allowed("sam", staff, current => adopt(edit current, "cub"))
  expect not is_allowed("vera", current => adopt(edit current, "cub", user_id: "vera"))
  expect is_allowed("sam", staff, current => change_bond(edit current, none, none))
  expect not is_allowed("vera", current => change_bond(edit current, none, none, user_id: "vera"))
  expect broken_rule(sample_state(), role: 0, it => set_reservation(edit it, "cub", "a"))
    == "only staff can record a hold, an adoption, a bond or a reservation"
}

test "a status only changes as the history records" {
  on_hold: Status = :on_hold(Hold { reason: :medical, since: Moment.epoch() })
  steps: List<(Status, Status, Happening, Happening)> = [
    (:in_care, on_hold, :held(:medical), :held(:other)),
    (on_hold, :in_care, :hold_ended, :discarded),
    (on_hold, :in_care, :hold_ended, :returned),
    (on_hold, :gone(:other), :departed(:other), :departed(:adopted)),
  ]

  for (was, status, right, wrong) in steps {
    var before = sample_state()
    change(edit before, "cub", it => it.status = was)
    (id, what) = each(("cub", right), ("cub", wrong), ("ace", right))
    broken = broken_rule(before, current => {
      change(edit current, "cub", it => it.status = status)
      record(edit current, id, what)
    })

    is_recorded = id == "cub" and what == right
    expect broken == if is_recorded { "" } else { care_is_recorded }
  }
}

const care_is_recorded = "a status or a bond only changes as the history records"

test "an animal who has left only comes back on hold, by a recorded return" {
  rule = "an animal who has left only comes back on hold, by a recorded return"
  on_hold: Status = :on_hold(Hold { reason: :medical, since: Moment.epoch() })
  returns: List<(Status, List<Happening>, Text)> = [
    (on_hold, [:returned, :held(:medical)], ""),
    (on_hold, [:held(:medical)], rule),
    (on_hold, [:returned], care_is_recorded),
    (:in_care, [:returned], care_is_recorded),
    (:in_care, [:returned, :hold_ended], rule),
  ]

  var before = sample_state()
  how = each(Departure.all)
  change(edit before, "cub", it => it.status = :gone(how))
  for (status, events, broken) in returns {
    expect broken == broken_rule(before, current => {
      change(edit current, "cub", it => it.status = status)
      for i, what in events {
        current.history.put(("cub", "{i}"), Event { ..event_by("sam"), what })
      }
    })
  }
}

test "a bond only changes as both animals' histories record" {
  expect broken_rule(sample_state(), it => set_partners(edit it, none, none)) == care_is_recorded
  expect care_is_recorded == broken_rule(sample_state(), it => {
    change_bond(edit it, none, none)
    record(edit it, each("ace", "bea"), :bonded("Cub"))
  })

  var parted = sample_state()
  set_partners(edit parted, none, none)
  expect broken_rule(parted, it => change_bond(edit it, "bea", "ace")) == ""
  expect broken_rule(parted, it => set_partners(edit it, "bea", "ace")) == care_is_recorded
}

test "partners name each other, and leave the shelter together" {
  rule = "partners name each other, and leave the shelter together"
  expect broken_rule(sample_state(), it => change_bond(edit it, none, "ace")) == rule
  expect broken_rule(sample_state(), it => change_bond(edit it, "cub", none)) == rule
  expect broken_rule(sample_state(), it => change_bond(edit it, "ace", none)) == rule
  expect broken_rule(sample_state(), it => adopt(edit it, "ace")) == rule
}

test "only staff can write or erase a private note" {
  note = Private("staff", Note { text: "For the Okafors" })
  expect is_allowed("sam", staff, current => current.notes.put(("ace", "1"), note))
  expect not is_allowed("vera", current => current.notes.put(("ace", "1"), note))
}

// ## Featured lists

// There's one place, and Cub is further behind than the pair.
fn morning() -> State {
  var sample = sample_state()
  sample.shelter.places = 1
  sample.tallies.put("cub", Tally { share: 1 })
  sample
}

// Saves a list and counts it, with none of the mutation's checks.
fn force_list(
  edit current: State,
  featured: List<Text>,
  waiting: List<Text>,
  share: Int = 500_000,
  day: time.Date = today,
) {
  list = DayList { featured, waiting, share, confirmed_by: "sam", confirmed_at: Moment.epoch() }
  current.lists.put(day, list)
  for id in featured + waiting {
    current.tallies.put(id, current.tally(id).after(day, share, featured.has(id)))
  }
}

fn force_fair_list(edit current: State) { force_list(edit current, ["cub"], ["ace", "bea"]) }

test "a day's list is never changed or replaced" {
  rule = "a day's list is never changed or replaced"
  var noon = morning()
  force_fair_list(edit noon)
  expect broken_rule(noon, it => force_list(edit it, ["ace", "bea"], ["cub"])) == rule
  expect broken_rule(noon, it => it.lists.remove(today)) == rule
}

test "only staff confirm a list, and only on its day" {
  rule = "only staff confirm a list, and only on its day"
  day = today.plus_days(each(-1, 1)) else never
  expect broken_rule(morning(), it => force_fair_list(edit it)) == ""
  expect broken_rule(morning(), role: 0, it => force_fair_list(edit it)) == rule
  expect broken_rule(morning(), it => force_list(edit it, ["cub"], ["ace", "bea"], day: day))
    == rule
}

test "a list features those who are furthest behind" {
  rule = "a list features those who are furthest behind"
  expect broken_rule(morning(), it => force_list(edit it, ["ace", "bea"], ["cub"])) == rule
  expect broken_rule(morning(), it => force_list(edit it, ["cub", "bea"], ["ace"])) == rule
  expect broken_rule(morning(), it => force_list(edit it, ["cub"], [], whole_day)) == rule
  expect broken_rule(morning(), it => force_list(edit it, ["cub"], ["ace", "bea"], 1)) == rule
  expect broken_rule(morning(), it => force_list(edit it, ["cub", "ace", "bea"], [], whole_day))
    == rule

  var with_hold = morning()
  hold = Hold { reason: :medical, since: Moment.epoch() }
  change(edit with_hold, each("ace", "cub"), it => it.status = :on_hold(hold))
  expect broken_rule(with_hold, it => force_fair_list(edit it)) == rule
}

test "a tie goes to whoever has waited longest, and then to whoever was added first" {
  rule = "a list features those who are furthest behind"
  var level = morning()
  level.tallies.remove("cub")
  expect broken_rule(level, it => force_list(edit it, ["ace", "bea"], ["cub"])) == ""
  expect broken_rule(level, it => force_fair_list(edit it)) == rule

  for id in ["ace", "bea"] {
    level.tallies.put(id, Tally { last_featured: today.plus_days(-1) })
  }

  level.tallies.put("cub", Tally { last_featured: today.plus_days(-2) })
  expect broken_rule(level, it => force_list(edit it, ["ace", "bea"], ["cub"])) == rule
  expect broken_rule(level, it => force_fair_list(edit it)) == ""

  level.tallies.remove(each("ace", "bea"))  // A pair has waited as long as either of them has.
  expect broken_rule(level, it => force_list(edit it, ["ace", "bea"], ["cub"])) == ""
  expect broken_rule(level, it => force_fair_list(edit it)) == rule
}

test "tallies count each list once, and nothing else" {
  rule = "tallies count each list once, and nothing else"
  expect broken_rule(morning(), it => it.tallies.remove("cub")) == rule
  expect rule == broken_rule(morning(), it => {
    force_fair_list(edit it)
    it.tallies.put(each("ace", "cub", "absent"), Tally { share: 7 })
  })
}

test "each figure in a tally is judged, for the featured and for those who wait" {
  (id, figure) = (each("cub", "ace"), each(0..4))
  broken = broken_rule(morning(), it => {
    force_fair_list(edit it)
    var tally = it.tally(id)
    match figure {
      0 => tally.days_available += 1
      1 => tally.days_featured += 1
      2 => tally.share += 1
      else => tally.last_featured = if tally.last_featured is none { today } else { none }
    }

    it.tallies.put(id, tally)
  })

  expect broken == "tallies count each list once, and nothing else"
}

test "a last turn never moves back" {
  var before = morning()
  before.tallies.put("cub", Tally { share: 1, last_featured: today.plus_days(1) })
  expect broken_rule(before, it => force_fair_list(edit it)) == ""
  expect "tallies count each list once, and nothing else" == broken_rule(before, it => {
    force_fair_list(edit it)
    it.tallies.put("cub", Tally { ..it.tally("cub"), last_featured: today })
  })
}

// ## Enquiries

fn enquiry_about(animal_id: Str) -> Enquiry {
  Enquiry { animal_id, partner_id: none, came_at: Moment.epoch(), counted_on: today }
}

fn letter() -> Private<Letter> { Private("staff", Letter { name: "Visitor A" }) }

fn receive(edit current: State, id: Str, enquiry: Enquiry) {
  current.enquiries.put(id, enquiry)
  current.letters.put(id, letter())
}

// Enquiry "a" is about Cub.
fn with_enquiry(stage: Stage) -> State {
  var sample = sample_state()
  receive(edit sample, "a", Enquiry { ..enquiry_about("cub"), stage })
  sample
}

fn set_stage(edit current: State, id: Str, stage: Stage) {
  expect current.enquiries.update(id, it => it.stage = stage)
}

test "only staff can add an enquiry outside the day's limit" {
  var before = sample_state()
  (earlier, day) = (each(199, 200), each(some(today), today.plus_days(1), none))
  for n in 0..earlier { before.enquiries.put("{n}", enquiry_about("cub")) }
  added = Enquiry { ..enquiry_about("cub"), counted_on: day }
  expect broken_rule(before, it => receive(edit it, "new", added)) == ""
  expect broken_rule(before, "", 0, it => receive(edit it, "new", added))
    == if earlier == 199 and day == today {
      ""
    } else {
      "only staff can add an enquiry outside the day's limit"
    }
}

test "only staff can act on an enquiry, or change what was written" {
  rule = "only staff can act on an enquiry, or change what was written"
  (role, broken) = each((staff, ""), (0, rule))
  expect broken
    == broken_rule(with_enquiry(:new), role: role, it => set_stage(edit it, "a", :closed(:spam)))
  expect broken
    == broken_rule(with_enquiry(:closed(:spam)), role: role, it => it.letters.remove("a"))
}

test "an enquiry starts as New, keeps its animals and is never deleted" {
  rule = "an enquiry starts as New, keeps its animals and is never deleted"
  before = with_enquiry(:new)
  expect rule == broken_rule(before, it => it.enquiries.remove("a"))
  expect rule == broken_rule(before, it => it.enquiries.put("a", enquiry_about("ace")))
  expect rule == broken_rule(before, it => it.enquiries.put("a", Enquiry {
    ..enquiry_about("cub"),
    counted_on: none,
  }))

  expect rule == broken_rule(before, it => it.enquiries.put("b", enquiry_about("cub")))
  expect rule == broken_rule(before, it => {
    receive(edit it, "b", Enquiry { ..enquiry_about("cub"), stage: :closed(:spam) })
  })
}

test "closing an enquiry is final" {
  stage = each(Stage.new, :contacted, :closed(:withdrew))
  expect broken_rule(with_enquiry(:closed(:spam)), it => set_stage(edit it, "a", stage))
    == "closing an enquiry is final"
}

test "what was written is only ever erased, and only once the enquiry is closed" {
  rule = "what was written is only ever erased, and only once the enquiry is closed"
  expect rule == broken_rule(with_enquiry(:contacted), it => it.letters.remove("a"))
  expect rule == broken_rule(with_enquiry(:closed(:spam)), it => {
    it.letters.put(each("a", "b"), Private("staff", Letter { name: "Someone else" }))
  })
}

// ## Reservations

fn set_reservation(edit current: State, id: Str, enquiry_id: Text?) {
  change(edit current, id, it => it.reserved_for = enquiry_id)
  what: Happening = if enquiry_id is none { :reservation_cancelled } else { :reserved }
  current.history.put((id, "{enquiry_id else "none"}"), Event { ..event_by("sam"), what })
}

// All three are on hold. The pair are reserved for enquiry "a", and "b" is New.
fn with_reservation() -> State {
  var sample = sample_state()
  for id in ["ace", "bea", "cub"] {
    change(edit sample, id, it => it.status =
      :on_hold(Hold { reason: :other, since: Moment.epoch() }))
  }

  receive(edit sample, "a", Enquiry { ..enquiry_about("ace"), stage: :reserved("ace") })
  receive(edit sample, "b", enquiry_about("ace"))
  for id in ["ace", "bea"] { set_reservation(edit sample, id, "a") }
  sample
}

fn unreserve_pair(edit current: State, stage: Stage) {
  for id in ["ace", "bea"] { set_reservation(edit current, id, none) }
  set_stage(edit current, "a", stage)
}

test "a reserved animal is on hold, with any partner, for just one enquiry" {
  rule = "a reserved animal is on hold, with any partner, for just one enquiry"
  (before, id) = (with_reservation(), each("ace", "bea"))
  expect "" == broken_rule(before, it => unreserve_pair(edit it, :contacted))
  expect rule == broken_rule(before, it => {
    change(edit it, id, animal => animal.status = :in_care)
    record(edit it, id, :hold_ended)
  })

  expect rule == broken_rule(before, it => change_bond(edit it, none, none))
  expect rule == broken_rule(before, it => set_reservation(edit it, id, none))
  expect rule == broken_rule(before, it => set_reservation(edit it, "cub", "a"))
  expect rule == broken_rule(before, it => set_stage(edit it, "b", :reserved(id)))
  expect rule == broken_rule(before, it => set_stage(edit it, "a", :closed(:spam)))
  expect rule == broken_rule(before, it => unreserve_pair(edit it, :reserved("ace")))
  expect rule == broken_rule(before, it => {
    for each_id in ["ace", "bea"] { set_reservation(edit it, each_id, "b") }
    set_stage(edit it, "b", :reserved(id))
  })
}

test "a reservation only starts or ends as the history records" {
  rule = "a reservation only starts or ends as the history records"
  before = with_reservation()
  expect rule == broken_rule(before, it => {
    unreserve_pair(edit it, :contacted)
    it.history.remove((each("ace", "bea"), "none"))
  })

  expect rule == broken_rule(before, it => {
    change(edit it, "cub", animal => animal.reserved_for = "b")
    set_stage(edit it, "b", :reserved("cub"))
  })
}

test "an enquiry is only closed as Adopted by the adoption that it's reserved for" {
  rule = "an enquiry is only closed as Adopted by the adoption that it's reserved for"
  before = with_reservation()
  expect rule == broken_rule(before, it => unreserve_pair(edit it, :adopted))
  is_other_closed = each(false, true)
  broken = broken_rule(before, it => {
    unreserve_pair(edit it, :adopted)
    for id in ["ace", "bea"] { adopt(edit it, id) }
    if is_other_closed { set_stage(edit it, "b", :adopted) }
  })

  expect broken == if is_other_closed { rule } else { "" }
}
