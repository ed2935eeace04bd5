// How a saved program may change. `State.rules` tests each of these after every change. They share
// no code with access.stet, so that a mistake there is caught here.
import ./state { Program }

// `before` is none for a program that's being started, and `after` for one that's being withdrawn.
pub data ProgramChange {
  user_id: Text,
  role: Int,
  student_id: Text,
  before: Program?,
  after: Program?,
}

pub fn ProgramChange.only_student_starts_or_withdraws(self) -> Bool {
  (@before is none) == (@after is none) or @user_id == @student_id
}
