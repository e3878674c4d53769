// Each account has one role, which is saved as its rank (`user.role`). An export that takes `Staff`
// in place of `User` refuses anyone whose rank is below a coach's.
import calls

pub type Role = speaker | coach | head_coach

// The gap is for roles that are added later, since a saved rank can't change its meaning.
pub table Role.rank(self) -> Int {
  :speaker    => 0
  :coach      => 1
  :head_coach => 5
}

pub fn with_rank(rank: Int) -> Role {
  Role.all.filter(role => role.rank() <= rank).max_by(role => role.rank()) else :speaker
}

pub fn check_head_coach(rank: Int) {
  if rank < Role.head_coach.rank() {
    fail calls.forbidden("Only a head coach can give out roles.")
  }
}
