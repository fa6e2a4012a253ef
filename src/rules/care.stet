// The rules about an animal's status, bond, history and notes, and the checks behind them.
part of state

fn guard_care(before: State, after: State, edit tx: Tx) {
  kept_animals = tx.keeps_rule(
    "an animal's record is never deleted",
    after.animals.all_changes(before.animals, (_, _, new_animal) => new_animal is not none),
  )
  proved require kept_animals

  kept_care = tx.keeps_rule(
    "only staff can record a hold, an adoption, a bond or a reservation",
    is_by_staff(tx) or leaves_care_alone(before, after),
  )
  proved require kept_care

  kept_records = tx.keeps_rule(
    "a status or a bond only changes as the history records",
    records_changes_of_care(before, after),
  )
  proved require kept_records

  kept_returns = tx.keeps_rule(
    "an animal who has left only comes back on hold, by a recorded return",
    holds_whoever_returns(before, after),
  )
  proved require kept_returns

  kept_notes = tx.keeps_rule(
    "only staff can write or erase a private note",
    is_by_staff(tx) or leaves_notes_alone(before, after),
  )
  proved require kept_notes

  kept_history = tx.keeps_rule(
    "history is only added to, in one's own name",
    only_adds_history(before, after, tx.user_id),
  )
  proved require kept_history
}

fn guard_whole_pairs(before: State, after: State, edit checks: saved_state.Checks) {
  kept_pairs = checks.keeps_rule(
    "partners name each other, and leave the shelter together",
    keeps_pairs_whole(before, after),
  )
  proved require kept_pairs
}

// ## The checks

// A new animal has to start out in care, with no partner and no reservation.
fn leaves_care_alone(before: State, after: State) -> Bool {
  after.animals.all_changes(before.animals, (_, old_animal, new_animal) => {
    new_animal?.status == some(old_animal?.status else :in_care)
      and new_animal?.partner_id == old_animal?.partner_id
      and new_animal?.reserved_for == old_animal?.reserved_for
  })
}

// This keeps a hold from ending, or a pair from being parted, as a side effect of something else.
fn records_changes_of_care(before: State, after: State) -> Bool {
  after.animals.all_changes(before.animals, (id, old_animal, new_animal) => {
    was = old_animal else return true
    now = new_animal else return true
    (now.status == was.status or records(before, after, id, :status(now.status)))
      and (now.partner_id == was.partner_id
        or records(before, after, id, :bond(now.partner_id is not none)))
  })
}

fn holds_whoever_returns(before: State, after: State) -> Bool {
  after.animals.all_changes(before.animals, (id, old_animal, new_animal) => {
    is_back = old_animal?.is_here() == false and new_animal?.is_here() == true
    not is_back or (new_animal?.status is some(:on_hold(_)) and records(before, after, id, :back))
  })
}

type Outcome = status(Status) | back | bond(is_bonded: Bool) | reservation(is_reserved: Bool)

fn leads_to(what: Happening, outcome: Outcome) -> Bool {
  match (what, outcome) {
    (:held(reason), :status(:on_hold(hold))) => reason == hold.reason
    (:departed(how), :status(:gone(departure))) => how == departure
    (:hold_ended, :status(:in_care)) => true
    (:returned, :back) => true
    (:bonded(_), :bond(true)) | (:bond_ended(_), :bond(false)) => true
    (:reserved, :reservation(true)) => true
    (:reservation_cancelled | :departed(:adopted), :reservation(false)) => true
    else => false
  }
}

// Whether the change adds an event to that animal's history which leads to the outcome.
fn records(before: State, after: State, id: Text, outcome: Outcome) -> Bool {
  claim if after.history.has_same_origin(before.history)
      and gains_event(before, after, id, outcome) {
    result
  }

  not after.history.all_changes(before.history, (key, _, new_event) => {
    key.0 != id or new_event is not some(event) or not leads_to(event.what, outcome)
  })
}

spec fn gains_event(before: State, after: State, id: Text, outcome: Outcome) -> Bool {
  any event_id: Text {
    before.history.row((id, event_id)) is none
      and after.history.row((id, event_id)) is some(event)
      and leads_to(event.what, outcome)
  }
}

fn leaves_notes_alone(before: State, after: State) -> Bool {
  after.notes.all_changes(before.notes, (_, _, _) => false)
}

fn only_adds_history(before: State, after: State, user_id: Str) -> Bool {
  after.history.all_changes(before.history, (_, old_event, new_event) => {
    old_event is none and new_event?.user_id == user_id
  })
}

// A change to one animal can also strand the partner that it had before.
fn keeps_pairs_whole(before: State, after: State) -> Bool {
  after.animals.all_changes(before.animals, (id, old_animal, new_animal) => {
    is_untouched = old_animal?.partner_id == new_animal?.partner_id
      and old_animal?.is_here() == new_animal?.is_here()
    if is_untouched { return true }

    after.is_properly_paired(id)
      and (old_animal?.partner_id is not some(former) or after.is_properly_paired(former))
  })
}

// This is also true of an animal who has no partner.
fn State.is_properly_paired(self, id: Str) -> Bool {
  animal = @animals.get(id) else return true
  partner_id = animal.partner_id else return true
  partner = @animals.get(partner_id) else return false
  partner_id != id and partner.partner_id == id and partner.is_here() == animal.is_here()
}
