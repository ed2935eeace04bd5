// How a saved program may change. `State.rules` tests each of these after every change. They don't
// call access.stet, so that a mistake there is caught here.
import ../share/repertoire { Piece }
import ./roles
import ./state { Program }

// `before` is none for a program that's being started, and `after` for one that's being withdrawn.
pub data ProgramChange {
  user_id: Text,
  role: Int,
  student_id: Text,
  before: Program?,
  after: Program?,
}

fn ProgramChange.old_pieces(self) -> List<Piece> { @before?.pieces else [] }

fn ProgramChange.new_pieces(self) -> List<Piece> { @after?.pieces else [] }

fn ProgramChange.is_by_teacher(self) -> Bool {
  @before?.teacher_id == @user_id and roles.can_teach(@role) and @user_id != @student_id
}

pub fn ProgramChange.only_student_starts_or_withdraws(self) -> Bool {
  (@before is none) == (@after is none) or @user_id == @student_id
}

pub fn ProgramChange.only_student_or_teacher_arranges(self) -> Bool {
  @old_pieces() == @new_pieces() or @user_id == @student_id or @is_by_teacher()
}

pub fn ProgramChange.piece_ids_are_not_reused(self) -> Bool {
  (some(was), some(now)) = (@before, @after) else return true
  was.ids().are_not_reused_by(now.ids())
}

pub fn ProgramChange.locked_pieces_stay(self) -> Bool {
  @is_by_teacher()
    or @old_pieces().all(piece => piece.standing is not :locked or @new_pieces().has(piece))
}

// After anyone else's change, each piece is unreviewed, or has just the review that it had before.
pub fn ProgramChange.only_teacher_reviews(self) -> Bool {
  @is_by_teacher() or @new_pieces().all(piece => {
    piece.standing is :proposed
      or @old_pieces().any(earlier => differs_only_in_length(earlier, piece))
  })
}

fn differs_only_in_length(a: Piece, b: Piece) -> Bool {
  a.id == b.id
    and a.standing == b.standing
    and a.ticks == b.ticks
    and a.details.composer == b.details.composer
    and a.details.title == b.details.title
}

pub fn ProgramChange.only_chair_changes_teacher(self) -> Bool {
  (some(was), some(now)) = (@before, @after) else return true
  was.teacher_id == now.teacher_id or roles.is_chair(@role)
}

pub fn ProgramChange.remarks_are_their_authors(self) -> Bool {
  (earlier, current) = (@before?.remarks else [], @after?.remarks else [])
  earlier == current or current.all(remark => remark.author_id == @user_id or earlier.has(remark))
}
