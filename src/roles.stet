// Each account has one role, which is saved as its rank (`user.role`). An export that takes `Staff`
// in place of `User` is for captains only.

pub table Role | label: Str {
  member       | "Member"
  captain      | "Captain"
}

// The gap is for roles that may be added later, since a saved rank can't change its meaning.
pub table Role.rank(self) -> Int {
  :member  => 0
  :captain => 5
}

pub fn with_rank(rank: Int) -> Role {
  if rank >= Role.captain.rank() { :captain } else { :member }
}
