// The rules about accounts and the shelter's settings, and the checks behind them.
part of state

fn guard_accounts(before: State, after: State, edit tx: Tx) {
  // This rule and the next are the only two that aren't proved.
  tx.guard_rule(
    "only staff can set someone else's name",
    is_by_staff(tx) or sets_only_own_name(before, after, tx.user_id),
  )

  tx.guard_rule(
    "an invitation only stands while its owner could send it",
    owners_could_send(after, tx.members),
  )

  kept_settings = tx.keeps_rule(
    "only an admin can change the settings",
    is_by_admin(tx) or after.shelter == before.shelter,
  )
  proved require kept_settings
}

// ## The checks

fn is_by_staff(tx: Tx) -> Bool { tx.role >= Role.staff.rank() }

fn is_by_admin(tx: Tx) -> Bool { tx.role >= Role.admin.rank() }

fn sets_only_own_name(before: State, after: State, user_id: Str) -> Bool {
  after.names.all_changes(before.names, (id, _, _) => id == user_id)
}

// A change to an account isn't a change to any table, so this looks at every waiting invitation.
fn owners_could_send(after: State, accounts: members.Members) -> Bool {
  for row in after.invitation_owners.all() {
    invitee = accounts.get(row.key()) else return false
    owner = accounts.get(row.value()) else return false
    if not invitee.invited or not roles.could_invite(owner, invitee) { return false }
  }

  true
}
