// Each account has one role, which is saved as its rank (`user.role`). An export that takes `Staff`
// in place of `User` refuses students.
import calls

pub type Role = student | teacher | chair

// The gap is for roles that are added later, since a saved rank can't change its meaning.
pub table Role.rank(self) -> Int {
  :student => 0
  :teacher => 1
  :chair   => 5
}

pub fn with_rank(rank: Int) -> Role {
  Role.all.filter(role => role.rank() <= rank).max_by(role => role.rank()) else :student
}

// The chair may have students too.
pub fn can_teach(rank: Int) -> Bool {
  // The rules and the code both call this, so only this claim would notice a mistake in it.
  claim every role: Role {
    if rank == role.rank() { result == (role is not :student) }
  }

  rank >= Role.teacher.rank()
}

pub fn is_chair(rank: Int) -> Bool {
  claim every role: Role {
    if rank == role.rank() { result == (role is :chair) }
  }

  rank >= Role.chair.rank()
}

pub fn check_is_chair(rank: Int) {
  if not is_chair(rank) {
    fail calls.forbidden("Only the chair of the jury can do that.")
  }
}
