// What only a program's teacher does: ticking what a piece could satisfy, marking what it's meant
// for, accepting its length, and locking it.
import calls { Seen }
import server/backend { User }
import ../share/repertoire { ReviewedPiece }
import ./access
import ./access { ProgramId }
import ./piece_changes
import ./pieces
import ./programs
import ./requirements
import ./state { Program, State }

export mutation set_tick(
  user: User,
  edit db: State,
  id: ProgramId,
  seen: Seen<ReviewedPiece>,
  requirement_id: Int,
  is_ticked: Bool,
) {
  opened = access.program_to(db, user, id, :review)
  _ = requirements.position_of(opened.exam, requirement_id)
  var program = opened.program
  at = position_if_unchanged(program, seen)
  var piece = copy program.pieces[at]
  piece.set_tick(requirement_id, is_ticked)
  piece_changes.put(edit program, at, piece)
  programs.save(edit db, id, program)
}

// With no `requirement_id`, this clears the piece's mark.
export mutation set_mark(
  user: User,
  edit db: State,
  id: ProgramId,
  seen: Seen<ReviewedPiece>,
  requirement_id: Int?,
) {
  opened = access.program_to(db, user, id, :review)
  var program = opened.program
  at = position_if_unchanged(program, seen)
  if requirement_id is some(wanted) {
    _ = requirements.position_of(opened.exam, wanted)
    if not program.pieces[at].ticks.has(wanted) {
      fail calls.invalid("A piece can only be meant for a requirement that it's ticked for.")
    }
  }

  piece_changes.set_mark(edit program, at, requirement_id)
  programs.save(edit db, id, program)
}

export mutation set_locked(
  user: User,
  edit db: State,
  id: ProgramId,
  seen: Seen<ReviewedPiece>,
  is_locked: Bool,
) {
  var program = access.program_to(db, user, id, :review).program
  at = position_if_unchanged(program, seen)
  var piece = copy program.pieces[at]
  piece.set_locked(is_locked)
  piece_changes.put(edit program, at, piece)
  programs.save(edit db, id, program)
}

// For a piece that fits no requirement, such as an encore. It has nothing to do with "Meant for",
// and keeps its name because that's its route.
export mutation mark_reviewed(
  user: User,
  edit db: State,
  id: ProgramId,
  seen: Seen<ReviewedPiece>,
) {
  var program = access.program_to(db, user, id, :review).program
  at = position_if_unchanged(program, seen)
  var piece = copy program.pieces[at]
  piece.set_reviewed()
  piece_changes.put(edit program, at, piece)
  programs.save(edit db, id, program)
}

// For a reviewed piece that the student has retimed.
export mutation accept_length(
  user: User,
  edit db: State,
  id: ProgramId,
  seen: Seen<ReviewedPiece>,
) {
  var program = access.program_to(db, user, id, :review).program
  at = position_if_unchanged(program, seen)
  var piece = copy program.pieces[at]
  piece.accept_length()
  piece_changes.put(edit program, at, piece)
  programs.save(edit db, id, program)
}

fn position_if_unchanged(program: Program, seen: Seen<ReviewedPiece>) -> Size {
  at = pieces.position_of(program, seen.value.id)
  seen.check_unchanged(ReviewedPiece.of(program.pieces[at]))
  at
}
