// Each account has one role, which is saved as its rank (`user.role`). An export that takes `Staff`
// in place of `User` is only for arrangers.

// Whoever joins by themselves is `waiting` until an arranger lets them in.
pub type Role = waiting | player | leader | arranger

// The gap is for roles that are added later, since a saved rank can't change its meaning.
pub table Role.rank(self) -> Int {
  :waiting  => 0
  :player   => 1
  :leader   => 2
  :arranger => 5
}

pub table with_rank(rank: Int) -> Role {
  1    => :player
  2    => :leader
  5    => :arranger
  else => :waiting
}

claim every role: Role { with_rank(role.rank()) == role }
