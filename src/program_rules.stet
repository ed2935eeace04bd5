// How a saved program may change. `State.rules` tests each of these after every change. They don't
// call access.stet, so that a mistake there is caught here.
import server/saved_state { Tx }
import ../share/repertoire { Piece, PieceDetails }
import ../share/syllabus { Requirement }
import ./lookalikes
import ./roles
import ./state { opened, Program, State }

pub fn enforce(before: State, after: State, edit tx: Tx) {
  var holds = all_changes(before, after, tx, it => it.piece_ids_are_not_reused())
  var kept = tx.keeps_rule("an id is never used again", holds)
  proved require kept

  holds = all_changes(before, after, tx, it => it.only_student_starts_or_withdraws())
  kept = tx.keeps_rule("only its student starts or withdraws a program", holds)
  proved require kept

  holds = all_changes(before, after, tx, it => it.only_student_or_teacher_arranges())
  kept = tx.keeps_rule("only its student or its teacher changes a program's pieces", holds)
  proved require kept

  holds = all_changes(before, after, tx, it => it.locked_pieces_stay())
  kept = tx.keeps_rule("only its teacher removes or changes a locked piece", holds)
  proved require kept

  holds = all_changes(before, after, tx, it => it.only_teacher_reviews())
  kept = tx.keeps_rule("only its teacher says what a piece qualifies for", holds)
  proved require kept

  holds = all_changes(before, after, tx, it => it.only_teacher_accepts_lengths())
  kept = tx.keeps_rule("only its teacher accepts a piece's length", holds)
  proved require kept

  holds = all_changes(before, after, tx, it => it.ticks_are_for_requirements())
  kept = tx.keeps_rule("a new tick is for one of the exam's requirements", holds)
  proved require kept

  holds = all_changes(before, after, tx, it => it.new_marks_are_not_shared())
  kept = tx.keeps_rule("a requirement has one mark at most", holds)
  proved require kept

  holds = all_changes(before, after, tx, it => it.new_names_are_not_repeats())
  kept = tx.keeps_rule("a piece isn't listed twice", holds)
  proved require kept

  holds = all_changes(before, after, tx, it => it.new_names_have_no_override())
  kept = tx.keeps_rule("no new name has a direction override", holds)
  proved require kept

  holds = all_changes(before, after, tx, it => it.only_chair_changes_teacher())
  kept = tx.keeps_rule("only the chair changes a program's teacher", holds)
  proved require kept

  holds = all_changes(before, after, tx, it => it.remarks_stay())
  kept = tx.keeps_rule("a remark is never edited or removed", holds)
  proved require kept

  holds = all_changes(before, after, tx, it => it.remarks_are_their_authors())
  kept = tx.keeps_rule("only its student and its teacher write remarks, as themselves", holds)
  proved require kept

  holds = only_open_exams_programs_change(before, after)
  kept = tx.keeps_rule("a closed exam's programs stay as they are", holds)
  proved require kept
}

// Tests each program that was added, edited or removed.
fn all_changes(before: State, after: State, tx: Tx, is_allowed: fn(ProgramChange) -> Bool) -> Bool {
  after.programs.all_changes(before.programs, (key, old_row, new_row) => {
    is_allowed(ProgramChange {
      user_id: tx.user_id,
      role: tx.role,
      student_id: key.1,
      requirements: after.exams.get(key.0)?.requirements else [],
      before: opened(old_row),
      after: opened(new_row),
    })
  })
}

// This needn't open the programs, so it isn't one of ProgramChange's.
fn only_open_exams_programs_change(before: State, after: State) -> Bool {
  after.programs.all_changes(before.programs, (key, _, _) => {
    before.exams.get(key.0)?.is_closed != true
  })
}

// `before` is none for a program that's being started, and `after` for one that's being withdrawn.
data ProgramChange {
  user_id: Text,
  role: Int,
  student_id: Text,
  requirements: List<Requirement>,  // Its exam's.
  before: Program?,
  after: Program?,
}

fn ProgramChange.old_pieces(self) -> List<Piece> { @before?.pieces else [] }

fn ProgramChange.new_pieces(self) -> List<Piece> { @after?.pieces else [] }

fn ProgramChange.is_by_teacher(self) -> Bool {
  @before?.teacher_id == @user_id and roles.can_teach(@role) and @user_id != @student_id
}

fn ProgramChange.only_student_starts_or_withdraws(self) -> Bool {
  if @before is none and roles.can_teach(@role) { return false }
  (@before is none) == (@after is none) or @user_id == @student_id
}

fn ProgramChange.only_student_or_teacher_arranges(self) -> Bool {
  @old_pieces() == @new_pieces() or @user_id == @student_id or @is_by_teacher()
}

fn ProgramChange.piece_ids_are_not_reused(self) -> Bool {
  (some(was), some(now)) = (@before, @after) else return true
  was.ids().are_not_reused_by(now.ids())
}

// Only a new or edited piece is tested, which keeps this cheap for a tick or a move.
fn ProgramChange.new_names_are_not_repeats(self) -> Bool {
  (earlier, current) = (@old_pieces(), @new_pieces())
  current.all(piece => {
    earlier.any(it => it.id == piece.id and it.details == piece.details)
      or current.all(other => other.id == piece.id or not are_named_alike(other, piece))
  })
}

fn are_named_alike(a: Piece, b: Piece) -> Bool {
  lookalikes.key_of(a.details.composer) == lookalikes.key_of(b.details.composer)
    and lookalikes.key_of(a.details.title) == lookalikes.key_of(b.details.title)
}

// A composer or a title from before this rule may stay as it is.
fn ProgramChange.new_names_have_no_override(self) -> Bool {
  @new_pieces().all(piece => {
    PieceDetails { composer, title, .. } = piece.details
    (not lookalikes.has_override(composer)
        or @old_pieces().any(it => it.id == piece.id and it.details.composer == composer))
      and (not lookalikes.has_override(title)
        or @old_pieces().any(it => it.id == piece.id and it.details.title == title))
  })
}

fn ProgramChange.locked_pieces_stay(self) -> Bool {
  @is_by_teacher()
    or @old_pieces().all(piece => piece.standing is not :locked or @new_pieces().has(piece))
}

// After anyone else's change, each piece has just the review and the mark that it had before, or is
// new and has neither.
fn ProgramChange.only_teacher_reviews(self) -> Bool {
  @is_by_teacher() or @new_pieces().all(piece => {
    @old_pieces().any(earlier => has_same_review(earlier, piece))
      or (piece.standing is :proposed and piece.id >= (@before?.next_piece_id else piece.id))
  })
}

// A review is of one piece of music, so only an unreviewed piece can take another name.
fn has_same_review(a: Piece, b: Piece) -> Bool {
  is_same_music = a.details.composer == b.details.composer and a.details.title == b.details.title
  a.id == b.id
    and a.standing == b.standing
    and a.ticks == b.ticks
    and a.meant_for == b.meant_for
    and (is_same_music or a.standing is :proposed)
}

// Anyone else can change a piece's length, but not which length counts as accepted.
fn ProgramChange.only_teacher_accepts_lengths(self) -> Bool {
  @is_by_teacher() or @new_pieces().all(piece => {
    piece.accepted_length() is none
      or @old_pieces().any(
        earlier => earlier.id == piece.id and earlier.accepted_length() == piece.accepted_length()
      )
  })
}

fn ProgramChange.new_marks_are_not_shared(self) -> Bool {
  @new_pieces().all(piece => {
    piece.meant_for is none
      or @old_pieces().any(it => it.id == piece.id and it.meant_for == piece.meant_for)
      or @new_pieces().all(other => other.id == piece.id or other.meant_for != piece.meant_for)
  })
}

// Otherwise a tick could be waiting for a requirement that the chair adds later.
fn ProgramChange.ticks_are_for_requirements(self) -> Bool {
  @new_pieces().all(piece => piece.ticks.all(tick => {
    @requirements.any(it => it.id == tick)
      or @old_pieces().any(it => it.id == piece.id and it.ticks.has(tick))
  }))
}

fn ProgramChange.only_chair_changes_teacher(self) -> Bool {
  (some(was), some(now)) = (@before, @after) else return true
  was.teacher_id == now.teacher_id or roles.is_chair(@role)
}

// They only go when the whole program is withdrawn.
fn ProgramChange.remarks_stay(self) -> Bool {
  (some(was), some(now)) = (@before, @after) else return true
  every at, remark in was.remarks { now.remarks.get(at) == remark }
}

// The remarks stay in their places, so those after them are new.
fn ProgramChange.remarks_are_their_authors(self) -> Bool {
  (earlier, current) = (@before?.remarks else [], @after?.remarks else [])
  may_write = @user_id == @student_id or @is_by_teacher()
  every at in earlier.size..current.size { may_write and current[at].author_id == @user_id }
}
