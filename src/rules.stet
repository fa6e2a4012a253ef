// The rules that every change has to follow, whichever mutation, job or sign-up made it. If one is
// broken, nothing is saved. Mutations check first, so that they can explain a refusal.
part of state

fn check_accounts(before: State, after: State, edit tx: Tx) {
  only_own_name = after.names.all_changes(before.names, (id, _, _) => id == tx.user_id)
  tx.guard_rule(
    "only staff can set someone else's name",
    only_own_name or tx.role >= Role.staff.rank(),
  )

  tx.guard_rule(
    "only an admin can change the settings",
    after.shelter == before.shelter or tx.role >= Role.admin.rank(),
  )
}

fn check_profiles(before: State, after: State, edit tx: Tx) {
  is_release_unchanged = after.animals.all_changes(before.animals, (_, old_animal, new_animal) => {
    old_animal?.released == new_animal?.released
  })

  tx.guard_rule(
    "only staff can change what visitors read",
    is_release_unchanged or tx.role >= Role.staff.rank(),
  )
}

fn check_care(before: State, after: State, edit tx: Tx) {
  is_status_unchanged = after.animals.all_changes(before.animals, (_, old_animal, new_animal) => {
    new_animal?.status == some(old_animal?.status else :in_care)
      and new_animal?.partner_id == old_animal?.partner_id
  })

  tx.guard_rule(
    "only staff can record a hold, an adoption or a bond",
    is_status_unchanged or tx.role >= Role.staff.rank(),
  )
}

fn check_pairs(before: State, after: State, edit checks: saved_state.Checks) {
  // A change to one animal can also strand the partner that it had before.
  are_pairs_whole = after.animals.all_changes(before.animals, (id, old_animal, _) => {
    after.is_properly_paired(id)
      and (old_animal?.partner_id is not some(former) or after.is_properly_paired(former))
  })

  checks.guard_rule("partners name each other, and leave the shelter together", are_pairs_whole)
}

// This is also true of an animal who has no partner.
fn State.is_properly_paired(self, id: Str) -> Bool {
  animal = @animals.get(id) else return true
  partner_id = animal.partner_id else return true
  partner = @animals.get(partner_id) else return false
  partner_id != id and partner.partner_id == id and partner.is_here() == animal.is_here()
}

fn check_history(before: State, after: State, edit tx: Tx) {
  is_only_added_to = after.history.all_changes(before.history, (_, old_event, new_event) => {
    old_event is none and new_event?.user_id == tx.user_id
  })

  tx.guard_rule("history is only added to, in one's own name", is_only_added_to)

  are_notes_unchanged = after.notes.all_changes(before.notes, (_, _, _) => false)
  tx.guard_rule(
    "only staff can write or erase a private note",
    are_notes_unchanged or tx.role >= Role.staff.rank(),
  )
}
