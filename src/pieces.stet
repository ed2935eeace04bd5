// Adding, editing, ordering and removing a program's pieces, and moving them in and out of reserve,
// which its student and its teacher both do.
import calls { Edit, Seen }
import server/backend { User }
import ../share/ordering
import ../share/repertoire { max_pieces, Piece, PieceDetails }
import ./access
import ./access { ProgramId }
import ./lookalikes
import ./program_rules
import ./programs
import ./state { Program, State }

export mutation add(
  user: User,
  edit db: State,
  id: ProgramId,
  details: PieceDetails,
  is_reserve: Bool = false,
) {
  var program = access.program_to(db, user, id, :arrange).program
  if program.pieces.size >= max_pieces {
    fail calls.invalid("A program can have up to {max_pieces} pieces.")
  }

  check_no_new_override(details, none)
  check_is_listed_once(program, program.next_piece_id, details)
  program.pieces.push(Piece { id: program.next_piece_id, details, is_reserve })
  program.next_piece_id += 1
  programs.save(edit db, id, program)
}

export mutation update(
  user: User,
  edit db: State,
  id: ProgramId,
  piece_id: Int,
  change: Edit<PieceDetails>,
) -> PieceDetails {
  opened = access.program_to(db, user, id, :arrange)
  var program = opened.program
  at = position_of(program, piece_id)
  piece = program.pieces[at]
  details = change.over(piece.details)
  is_renamed = details.composer != piece.details.composer or details.title != piece.details.title
  opened.check_may(if is_renamed { :rename } else { :retime }, piece)
  check_no_new_override(details, piece.details)
  replace_piece(edit program, at, piece.with_details(details, opened.part is :teacher))
  programs.save(edit db, id, program)
  details
}

fn replace_piece(edit program: Program, at: Size, edited: Piece) {
  require at < program.pieces.size, edited.id == program.pieces[at].id
  spec was = old program.pieces
  claim identical(program, Program { ..old program, pieces: program.pieces })
  claim if succeeds {
    identical(program.pieces, was.with_item_at(at, edited))
      and every piece in program.pieces { piece == program.pieces[at] or was.has(piece) }
  }

  claim if succeeds { program_rules.adds_no_repeat(was, program.pieces) }
  claim program.ids() == (old program).ids()
  claim if (old program).ids().are_sound() { program.ids().are_sound() }

  check_is_listed_once(program, edited.id, edited.details)
  program.pieces[at] = edited
}

export mutation move(user: User, edit db: State, id: ProgramId, piece_id: Int, before: Int?) {
  var program = access.program_to(db, user, id, :arrange).program
  move_piece(edit program, piece_id, before)
  programs.save(edit db, id, program)
}

fn move_piece(edit program: Program, piece_id: Int, before: Int?) {
  claim identical(program, Program { ..old program, pieces: program.pieces })
  claim keeps_ids(old program, program) and keeps_pieces(old program.pieces, program.pieces)
  claim every piece in program.pieces { (old program.pieces).has(piece) }
  claim every piece in old program.pieces { program.pieces.has(piece) }

  ordering.move(edit program.pieces, piece_id, before, piece => piece.id)
}

export mutation set_reserve(
  user: User,
  edit db: State,
  id: ProgramId,
  piece_id: Int,
  is_reserve: Bool,
) {
  opened = access.program_to(db, user, id, :arrange)
  var program = opened.program
  at = position_of(program, piece_id)
  if is_reserve { opened.check_may(:put_in_reserve, program.pieces[at]) }
  put_piece(edit program, at, Piece { ..program.pieces[at], is_reserve })
  programs.save(edit db, id, program)
}

// The claims are for `State.rules`, whose proofs are quicker if they needn't follow the move.
pub fn put_piece(edit program: Program, at: Size, changed: Piece) {
  require at < program.pieces.size, changed.id == program.pieces[at].id
  spec was = old program.pieces
  claim identical(program, Program { ..old program, pieces: program.pieces })
  claim keeps_ids(old program, program)
  claim keeps_pieces(was.with_item_at(at, changed), program.pieces)

  repertoire.put(edit program.pieces, at, changed)
}

// These two are what `State.rules` needs to know of a change that only moves pieces.
pub spec fn keeps_ids(was: Program, now: Program) -> Bool {
  opaque
  was.ids().are_not_reused_by(now.ids()) and if was.ids().are_sound() { now.ids().are_sound() }
}

pub spec fn keeps_pieces(was: [Piece], now: [Piece]) -> Bool {
  opaque
  every piece in was { piece.standing is not :locked or now.has(piece) } and every piece in now {
    any earlier in was { repertoire.is_same_piece(earlier, piece) }
  }
}

export mutation remove(user: User, edit db: State, id: ProgramId, seen: Seen<Piece>) {
  opened = access.program_to(db, user, id, :arrange)
  var program = opened.program
  at = position_of(program, seen.value.id)
  opened.check_may(:remove, program.pieces[at])
  as_seen = Seen.of(seen.value.comparable(opened.exam.requirements))
  as_seen.check_unchanged(program.pieces[at].comparable(opened.exam.requirements))
  remove_piece(edit program, at)
  programs.save(edit db, id, program)
}

fn remove_piece(edit program: Program, at: Size) {
  require at < program.pieces.size
  claim keeps_ids(old program, program)

  _ = program.pieces.remove(at)
}

pub fn position_of(program: Program, piece_id: Int) -> Size {
  program.pieces.find_where(piece => piece.id == piece_id)
    else fail calls.invalid("That piece has been removed from the program.")
}

fn check_no_new_override(details: PieceDetails, saved: PieceDetails?) {
  lookalikes.check_no_new_override(details.composer, "composer", saved?.composer)
  lookalikes.check_no_new_override(details.title, "title", saved?.title)
}

// A piece that was listed twice could count twice.
fn check_is_listed_once(program: Program, piece_id: Int, details: PieceDetails) {
  if program.pieces.any(other => other.id != piece_id and looks_the_same(other.details, details)) {
    fail calls.invalid("That piece is already in the program.", field: "title")
  }
}

fn looks_the_same(a: PieceDetails, b: PieceDetails) -> Bool {
  lookalikes.key_of(a.composer) == lookalikes.key_of(b.composer)
    and lookalikes.key_of(a.title) == lookalikes.key_of(b.title)
}
