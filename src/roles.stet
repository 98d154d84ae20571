// Each account has one role, which is saved as its rank (`user.role`). An export that takes `Staff`
// in place of `User` is for masters only.

pub type Role = painter | master

// The gap is for roles that are added later, since a saved rank can't change its meaning.
pub table Role.rank(self) -> Int {
  :painter => 0
  :master  => 5
}

pub fn with_rank(rank: Int) -> Role {
  if rank >= Role.master.rank() { :master } else { :painter }
}
