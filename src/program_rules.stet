// How a saved program may change. `State.rules` tests each of these after every change. They share
// no code with access.stet, so that a mistake there is caught here.
import ../share/repertoire { Piece }
import ./roles
import ./state { Program }

// `before` is none for a program that's being started, and `after` for one that's being withdrawn.
pub data ProgramChange {
  user_id: Text,
  role: Int,
  student_id: Text,
  before: Program?,
  after: Program?,
}

fn ProgramChange.old_pieces(self) -> List<Piece> { @before?.pieces else [] }

fn ProgramChange.new_pieces(self) -> List<Piece> { @after?.pieces else [] }

fn ProgramChange.is_by_teacher(self) -> Bool {
  @before?.teacher_id == @user_id and roles.can_teach(@role) and @user_id != @student_id
}

pub fn ProgramChange.only_student_starts_or_withdraws(self) -> Bool {
  (@before is none) == (@after is none) or @user_id == @student_id
}

pub fn ProgramChange.only_student_or_teacher_arranges(self) -> Bool {
  @old_pieces() == @new_pieces() or @user_id == @student_id or @is_by_teacher()
}
