// Each account has one role, which is saved as its rank (`user.role`). access.stet says what each
// role may do.

pub type Role = reader | specialist | curator

// The gap is for roles that are added later, since a saved rank can't change its meaning.
pub table Role.rank(self) -> Int {
  :reader     => 0
  :specialist => 1
  :curator    => 5
}

pub fn with_rank(rank: Int) -> Role {
  claim every role: Role {
    if rank == role.rank() { result == role }
  }

  if rank >= Role.curator.rank() { return :curator }
  if rank >= Role.specialist.rank() { :specialist } else { :reader }
}
