// The rules about reservations, and the checks behind them. A reserved animal names its enquiry,
// and that enquiry names the animal or its partner.
part of state

fn guard_reservations(before: State, after: State, edit tx: Tx) {
  kept_reservations = tx.keeps_rule(
    "a reservation only starts or ends as the history records",
    records_reservations(before, after),
  )
  proved require kept_reservations

  // This is proved too. Its proof rests on sound reservations, so it can't use `keeps_rule`.
  is_as_reserved = adopts_only_as_reserved(before, after)
  tx.guard_rule(
    "an enquiry is only closed as Adopted by the adoption that it's reserved for",
    is_as_reserved,
  )
  if not tx.skips_proof {
    proved require if before.has_sound_reservations() { is_as_reserved }
  }
}

// Returns whether the rule held. It's proved too, by the last lines of `State.rules`.
fn guard_whole_reservations(before: State, after: State, edit checks: saved_state.Checks) -> Bool {
  is_whole = keeps_reservations_whole(before, after)
  checks.guard_rule(
    "a reserved animal is on hold, with any partner, for just one enquiry",
    is_whole,
  )
  is_whole
}

// ## The checks

fn records_reservations(before: State, after: State) -> Bool {
  after.animals.all_changes(before.animals, (id, old_animal, new_animal) => {
    enquiry_id = new_animal?.reserved_for
    enquiry_id == old_animal?.reserved_for
      or records(before, after, id, :reservation(enquiry_id is not none))
  })
}

fn adopts_only_as_reserved(before: State, after: State) -> Bool {
  after.enquiries.all_changes(before.enquiries, (id, old_enquiry, new_enquiry) => {
    if new_enquiry?.stage != :adopted or old_enquiry?.stage == :adopted { return true }
    animal_id = old_enquiry?.reserved_id() else return false
    before.animals.get(animal_id)?.reserved_for == id
      and after.animals.get(animal_id)?.status == :gone(:adopted)
  })
}

// A change to one row can also strand the rows that it named before.
fn keeps_reservations_whole(before: State, after: State) -> Bool {
  are_animals_whole = after.animals.all_changes(before.animals, (id, old_animal, _) => {
    after.is_properly_reserved(id)
      and (old_animal?.partner_id is not some(former) or after.is_properly_reserved(former))
      and (old_animal?.reserved_for is not some(former) or after.has_its_animal(former))
  })

  are_enquiries_whole = after.enquiries.all_changes(before.enquiries, (id, old_enquiry, _) => {
    if not after.has_its_animal(id) { return false }
    former = old_enquiry?.reserved_id() else return true
    after.is_properly_reserved(former)
      and (before.animals.get(former)?.partner_id is not some(partner_id)
        or after.is_properly_reserved(partner_id))
  })

  are_animals_whole and are_enquiries_whole
}

// This is also true of an animal who isn't reserved.
fn State.is_properly_reserved(self, id: Str) -> Bool {
  claim result == @is_sound_animal(id)

  animal = @animals.get(id) else return true
  enquiry_id = animal.reserved_for else return true
  named_id = @enquiries.get(enquiry_id)?.reserved_id() else return false
  if animal.status is not :on_hold(_) { return false }
  partner_id = animal.partner_id else return named_id == id
  partner = @animals.get(partner_id) else return false
  (named_id == id or named_id == partner_id)
    and partner.partner_id == id
    and partner.reserved_for == enquiry_id
}

// This is also true of an enquiry that has no reservation.
fn State.has_its_animal(self, enquiry_id: Str) -> Bool {
  claim result == @is_sound_enquiry(enquiry_id)

  animal_id = @enquiries.get(enquiry_id)?.reserved_id() else return true
  @animals.get(animal_id)?.reserved_for == enquiry_id
}

// ## What the claims mean

pub spec fn State.has_sound_reservations(self) -> Bool {
  (every id: Text { @is_sound_animal(id) }) and every id: Text { @is_sound_enquiry(id) }
}

spec fn State.is_sound_animal(self, id: Str) -> Bool {
  if @animals.row(id) is some(animal) and animal.reserved_for is some(enquiry_id) {
    animal.status is :on_hold(_)
      and @enquiries.row(enquiry_id)?.stage is some(:reserved(named_id))
      and (named_id == id or named_id == animal.partner_id)
      and (animal.partner_id is not some(partner_id)
        or (@animals.row(partner_id)?.partner_id == id
          and @animals.row(partner_id)?.reserved_for == enquiry_id))
  } else {
    true
  }
}

spec fn State.is_sound_enquiry(self, id: Str) -> Bool {
  @enquiries.row(id)?.stage is not some(:reserved(animal_id))
    or @animals.row(animal_id)?.reserved_for == id
}

pub proof fn new_state_is_sound() { claim State {}.has_sound_reservations() }
