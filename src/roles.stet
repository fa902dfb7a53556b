// Each account has one role, which is saved as its rank (`user.role`). An export that takes `Staff`
// in place of `User` is only for treasurers.

pub type Role = resident | treasurer

// The gap is for roles that are added later, since a saved rank can't change its meaning.
pub table Role.rank(self) -> Int {
  :resident  => 0
  :treasurer => 5
}

pub fn is_treasurer(rank: Int) -> Bool { rank >= Role.treasurer.rank() }

pub fn with_rank(rank: Int) -> Role {
  if is_treasurer(rank) { :treasurer } else { :resident }
}
