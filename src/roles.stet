// Each account has one role, which is saved as its rank (`user.role`). An export that takes `Staff`
// in place of `User` is for admins. Organizers aren't staff, since they may be playing in another
// hunt, and mustn't be able to disable their rivals.
pub type Role = player | organizer | admin

// The gap is for roles that are added later, since a saved rank can't change its meaning.
pub table Role.rank(self) -> Int {
  :player    => 0
  :organizer => 1
  :admin     => 5
}

pub fn with_rank(rank: Int) -> Role {
  Role.all.filter(role => role.rank() <= rank).max_by(role => role.rank()) else :player
}
