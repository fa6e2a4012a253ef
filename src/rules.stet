// The tests behind the rules that `State.rules` lists. Each compares the State before a change with
// the State after it.
part of state

fn sets_only_own_name(before: State, after: State, user_id: Str) -> Bool {
  after.names.all_changes(before.names, (id, _, _) => id == user_id)
}

// A change to an account isn't a change to any table, so this looks at every waiting invitation.
fn owners_could_send(after: State, accounts: members.Members) -> Bool {
  for row in after.invitation_owners.all() {
    invitee = accounts.get(row.key()) else return false
    owner = accounts.get(row.value()) else return false
    if not invitee.invited or not roles.could_invite(owner, invitee) { return false }
  }

  true
}

fn leaves_releases_alone(before: State, after: State) -> Bool {
  after.animals.all_changes(before.animals, (_, old_animal, new_animal) => {
    old_animal?.released == new_animal?.released
  })
}

// One change can't both edit a saved profile and release the edit, since nobody would have read it.
fn changes_only_by_release(before: State, after: State) -> Bool {
  after.animals.all_changes(before.animals, (id, old_animal, new_animal) => {
    animal = new_animal else return true
    animal.released == old_animal?.released
      or (animal.released == (old_animal else animal).profile
        and records_release(before, after, id))
  })
}

fn records_release(before: State, after: State, id: Text) -> Bool {
  claim if after.history.has_same_origin(before.history) and gains_release(before, after, id) {
    result
  }

  not after.history.all_changes(before.history, (key, _, new_event) => {
    key.0 != id or new_event?.what is not some(:released)
  })
}

pub spec fn gains_release(before: State, after: State, id: Text) -> Bool {
  any event_id: Text {
    before.history.row((id, event_id)) is none
      and after.history.row((id, event_id))?.what is some(:released)
  }
}

// Staff aren't asked to read a profile that's marked as released, so an edit to it would be lost.
fn keeps_edits_marked(before: State, after: State) -> Bool {
  after.animals.all_changes(before.animals, (_, old_animal, new_animal) => {
    new_animal?.hides_an_edit() != true or old_animal?.hides_an_edit() == true
  })
}

fn Animal.hides_an_edit(self) -> Bool { @review is :released and @released != @profile }

// A new animal has to start out in care, with no partner and no reservation.
fn leaves_care_alone(before: State, after: State) -> Bool {
  after.animals.all_changes(before.animals, (_, old_animal, new_animal) => {
    new_animal?.status == some(old_animal?.status else :in_care)
      and new_animal?.partner_id == old_animal?.partner_id
      and new_animal?.reserved_for == old_animal?.reserved_for
  })
}

// This keeps a hold from ending, or a pair from being parted, as a side effect of something else.
fn records_changes_of_care(before: State, after: State) -> Bool {
  after.animals.all_changes(before.animals, (id, old_animal, new_animal) => {
    was = old_animal else return true
    now = new_animal else return true
    (now.status == was.status or records(before, after, id, :status(now.status)))
      and (now.partner_id == was.partner_id
        or records(before, after, id, :bond(now.partner_id is not none)))
  })
}

fn holds_whoever_returns(before: State, after: State) -> Bool {
  after.animals.all_changes(before.animals, (id, old_animal, new_animal) => {
    is_back = old_animal?.is_here() == false and new_animal?.is_here() == true
    not is_back or (new_animal?.status is some(:on_hold(_)) and records(before, after, id, :back))
  })
}

type Outcome = status(Status) | back | bond(is_bonded: Bool) | reservation(is_reserved: Bool)

fn leads_to(what: Happening, outcome: Outcome) -> Bool {
  match (what, outcome) {
    (:held(reason), :status(:on_hold(hold))) => reason == hold.reason
    (:departed(how), :status(:gone(departure))) => how == departure
    (:hold_ended, :status(:in_care)) => true
    (:returned, :back) => true
    (:bonded(_), :bond(true)) | (:bond_ended(_), :bond(false)) => true
    (:reserved, :reservation(true)) => true
    (:reservation_cancelled | :departed(:adopted), :reservation(false)) => true
    else => false
  }
}

// Whether the change adds an event to that animal's history which leads to the outcome.
fn records(before: State, after: State, id: Text, outcome: Outcome) -> Bool {
  claim if after.history.has_same_origin(before.history)
      and gains_event(before, after, id, outcome) {
    result
  }

  not after.history.all_changes(before.history, (key, _, new_event) => {
    key.0 != id or new_event is not some(event) or not leads_to(event.what, outcome)
  })
}

spec fn gains_event(before: State, after: State, id: Text, outcome: Outcome) -> Bool {
  any event_id: Text {
    before.history.row((id, event_id)) is none
      and after.history.row((id, event_id)) is some(event)
      and leads_to(event.what, outcome)
  }
}

fn leaves_notes_alone(before: State, after: State) -> Bool {
  after.notes.all_changes(before.notes, (_, _, _) => false)
}

fn only_adds_history(before: State, after: State, user_id: Str) -> Bool {
  after.history.all_changes(before.history, (_, old_event, new_event) => {
    old_event is none and new_event?.user_id == user_id
  })
}

// A change to one animal can also strand the partner that it had before.
fn keeps_pairs_whole(before: State, after: State) -> Bool {
  after.animals.all_changes(before.animals, (id, old_animal, new_animal) => {
    is_untouched = old_animal?.partner_id == new_animal?.partner_id
      and old_animal?.is_here() == new_animal?.is_here()
    if is_untouched { return true }

    after.is_properly_paired(id)
      and (old_animal?.partner_id is not some(former) or after.is_properly_paired(former))
  })
}

// This is also true of an animal who has no partner.
fn State.is_properly_paired(self, id: Str) -> Bool {
  animal = @animals.get(id) else return true
  partner_id = animal.partner_id else return true
  partner = @animals.get(partner_id) else return false
  partner_id != id and partner.partner_id == id and partner.is_here() == animal.is_here()
}

fn stays_within_limit(before: State, after: State, today: time.Date) -> Bool {
  after.enquiries.all_changes(before.enquiries, (_, old_enquiry, new_enquiry) => {
    old_enquiry is not none
      or (new_enquiry?.counted_on == today and after.enquiries_sent_on(today) <= daily_enquiries)
  })
}

fn leaves_enquiries_alone(before: State, after: State) -> Bool {
  after.enquiries.all_old_rows(before.enquiries, _ => false)
    and after.letters.all_old_rows(before.letters, _ => false)
}

fn keeps_enquiries(before: State, after: State) -> Bool {
  after.enquiries.all_changes(before.enquiries, (id, old_enquiry, new_enquiry) => {
    now = new_enquiry else return false
    was = old_enquiry else return now.stage is :new and after.letters.has(id)
    now == (Enquiry { ..was, stage: now.stage, last_act: now.last_act })
  })
}

fn keeps_closings(before: State, after: State) -> Bool {
  after.enquiries.all_changes(before.enquiries, (_, old_enquiry, new_enquiry) => {
    was = old_enquiry else return true
    was.stage.is_open() or new_enquiry?.stage == was.stage
  })
}

fn keeps_letters(before: State, after: State) -> Bool {
  after.letters.all_changes(before.letters, (id, _, new_letter) => {
    if new_letter is none {
      before.enquiries.get(id)?.stage.is_open() == false
    } else {
      after.enquiries.has(id) and not before.enquiries.has(id)
    }
  })
}
