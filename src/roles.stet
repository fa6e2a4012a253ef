// Each account has one role, which is saved as its rank (`user.role`). An export that takes `Staff`
// in place of `User` refuses anyone whose rank is below the staff's.
import calls
import server/members { Member }

pub type Role = volunteer | staff | admin

// The gap is for roles that you add later, since a saved rank can't change its meaning.
pub table Role.rank(self) -> Int {
  :volunteer => 0
  :staff     => 1
  :admin     => 5
}

pub fn with_rank(rank: Int) -> Role {
  Role.all.filter(role => role.rank() <= rank).max_by(role => role.rank()) else :volunteer
}

pub fn check_at_least(rank: Int, least: Role) {
  if rank < least.rank() { fail calls.forbidden("You aren't allowed to do that.") }
}

// The lowest role that may invite someone to this one.
pub fn Role.lowest_inviter(self) -> Role {
  if self is :volunteer { :staff } else { :admin }
}

pub fn could_invite(sender: Member, invitee: Member) -> Bool {
  not sender.disabled and sender.role >= with_rank(invitee.role).lowest_inviter().rank()
}
