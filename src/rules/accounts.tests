test "only staff can set someone else's name" {
  expect is_allowed("ann", current => current.names.put("ann", "Ann"))
  expect not is_allowed("bo", current => current.names.put("ann", "Ann"))
  expect is_allowed("bo", staff, current => current.names.put("ann", "Ann"))
}

test "an invitation only stands while its owner could send it" {
  (owner_role, invitee_role, is_disabled) = (each(Role.all), each(Role.all), each(false, true))
  var after = State {}, tx = saved_state.fake_tx("bo", Moment.epoch(), Role.admin.rank())
  owner = add_member(edit tx, "ada", owner_role)
  if is_disabled {
    members.disable(edit tx, owner, members.allowed_by_app(), database)
  }

  after.invitation_owners.put(add_member(edit tx, "x", invitee_role), owner)
  saved_state.run_rules(State {}, after, edit tx)
  may_send = owner_role is :admin or (owner_role, invitee_role) == (:staff, :volunteer)
  expect (tx.broken_rule is none) == (may_send and not is_disabled)
}

fn add_member(edit tx: Tx, name: Str, role: Role) -> Text {
  member = members.add_account(edit tx, name, members.no_password(), database)
  members.set_role(edit tx, member.id, role.rank(), members.allowed_by_app(), database)
  copy member.id
}

test "only an admin can change the settings" {
  expect is_allowed("ann", Role.admin.rank(), current => current.shelter.places = 5)
  expect not is_allowed("bo", staff, current => current.shelter.places = 5)
}
