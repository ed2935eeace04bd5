// Every way to change a program's pieces. A mutation opens the program, makes its checks, calls one
// of these and saves. To change one piece, edit a copy and `put` it back. For any other change, add
// a function here that claims `is_piece_change`.
//
// The claims are for the proofs of the saved rules, which give up if they have to follow the change
// itself.
import calls
import ../share/ordering
import ../share/repertoire { Piece, PieceDetails, with_mark }
import ../share/suggestion { suggest }
import ./state { Exam, keeps_ids, Program }

pub fn add(edit program: Program, details: PieceDetails, is_reserve: Bool) {
  claim is_piece_change(old program, program)

  program.pieces.push(Piece { id: program.next_piece_id, details, is_reserve })
  program.next_piece_id += 1
}

// The piece stays in its place, unless this brings it in from reserve.
pub fn put(edit program: Program, at: Size, changed: Piece) {
  require at < program.pieces.size, changed.id == program.pieces[at].id
  spec was = old program.pieces
  claim is_piece_change(old program, program)
  claim if was[at].is_reserve and not changed.is_reserve {
    keeps_pieces(was.with_item_at(at, changed), program.pieces)
  } else {
    identical(program.pieces, was.with_item_at(at, changed))
  }

  repertoire.put(edit program.pieces, at, changed)
  prove keeps_ids(old program, program)
}

// This can change two pieces, since another may lose the mark.
pub fn set_mark(edit program: Program, at: Size, mark: Int?) {
  require at < program.pieces.size, if mark is some(id) { program.pieces[at].ticks.has(id) }
  claim is_piece_change(old program, program)

  program.pieces = with_mark(program.pieces, at, mark)
}

pub fn move(edit program: Program, piece_id: Int, before: Int?) {
  claim is_piece_change(old program, program)
  claim keeps_pieces(old program.pieces, program.pieces)
  claim every piece in program.pieces { (old program.pieces).has(piece) }
  claim every piece in old program.pieces { program.pieces.has(piece) }

  ordering.move(edit program.pieces, piece_id, before, piece => piece.id)
  prove keeps_ids(old program, program)
}

pub fn use_suggestion(edit program: Program, exam: Exam) {
  claim is_piece_change(old program, program)
  claim keeps_pieces(old program.pieces, program.pieces)

  :found(proposal) = suggest(exam.details, exam.requirements, program.pieces)
    else fail calls.invalid("There's no suggestion to use.")
  program.pieces = proposal.pieces
}

pub fn remove(edit program: Program, at: Size) {
  require at < program.pieces.size
  claim is_piece_change(old program, program)

  _ = program.pieces.remove(at)
}

// Only the pieces change, and each still has an id of its own.
spec fn is_piece_change(was: Program, now: Program) -> Bool {
  identical(now, Program { ..was, pieces: now.pieces, next_piece_id: now.next_piece_id })
    and keeps_ids(was, now)
}

// What the rules need to know of pieces that have changed places, or gone in or out of reserve.
spec fn keeps_pieces(was: [Piece], now: [Piece]) -> Bool {
  opaque
  every piece in was { piece.standing is not :locked or now.has(piece) } and every piece in now {
    any earlier in was { repertoire.is_same_but_for_reserve(earlier, piece) }
  }
}
