// Each account has one role, which is saved as its rank (`user.role`). An export that takes `Staff`
// in place of `User` is only for dispatchers.

pub type Role = customer | plumber | dispatcher

// The gap is for roles that are added later, since a saved rank can't change its meaning.
pub table Role.rank(self) -> Int {
  :customer   => 0
  :plumber    => 1
  :dispatcher => 5
}

pub fn with_rank(rank: Int) -> Role {
  if rank >= Role.dispatcher.rank() { return :dispatcher }
  if rank >= Role.plumber.rank() { :plumber } else { :customer }
}
