// Adding, editing, ordering and removing a program's pieces, and moving them in and out of reserve,
// which its student and its teacher both do.
import calls { Edit, Seen }
import server/backend { User }
import ../share/repertoire { max_pieces, Piece, PieceDetails }
import ./access
import ./access { ProgramId }
import ./lookalikes
import ./piece_changes
import ./programs
import ./state { Program, State }

export mutation add(
  user: User,
  edit db: State,
  id: ProgramId,
  details: PieceDetails,
  is_reserve: Bool = false,
) {
  var program = access.program_to(db, user, id, :arrange).program
  if program.pieces.size >= max_pieces {
    fail calls.invalid("A program can have up to {max_pieces} pieces.")
  }

  check_no_new_override(details, none)
  check_is_listed_once(program, program.next_piece_id, details)
  piece_changes.add(edit program, details, is_reserve)
  programs.save(edit db, id, program)
}

export mutation update(
  user: User,
  edit db: State,
  id: ProgramId,
  piece_id: Int,
  change: Edit<PieceDetails>,
) -> PieceDetails {
  opened = access.program_to(db, user, id, :arrange)
  var program = opened.program
  at = position_of(program, piece_id)
  piece = program.pieces[at]
  details = change.over(piece.details)
  is_renamed = details.composer != piece.details.composer or details.title != piece.details.title
  opened.check_may(if is_renamed { :rename } else { :retime }, piece)
  check_no_new_override(details, piece.details)
  check_is_listed_once(program, piece_id, details)
  piece_changes.put(edit program, at, piece.with_details(details, opened.part is :teacher))
  programs.save(edit db, id, program)
  details
}

export mutation move(user: User, edit db: State, id: ProgramId, piece_id: Int, before: Int?) {
  var program = access.program_to(db, user, id, :arrange).program
  piece_changes.move(edit program, piece_id, before)
  programs.save(edit db, id, program)
}

export mutation set_reserve(
  user: User,
  edit db: State,
  id: ProgramId,
  piece_id: Int,
  is_reserve: Bool,
) {
  opened = access.program_to(db, user, id, :arrange)
  var program = opened.program
  at = position_of(program, piece_id)
  if is_reserve { opened.check_may(:put_in_reserve, program.pieces[at]) }
  piece_changes.put(edit program, at, Piece { ..program.pieces[at], is_reserve })
  programs.save(edit db, id, program)
}

export mutation remove(user: User, edit db: State, id: ProgramId, seen: Seen<Piece>) {
  opened = access.program_to(db, user, id, :arrange)
  var program = opened.program
  at = position_of(program, seen.value.id)
  opened.check_may(:remove, program.pieces[at])
  as_seen = Seen.of(seen.value.as_shown(opened.exam.requirements))
  as_seen.check_unchanged(program.pieces[at].as_shown(opened.exam.requirements))
  piece_changes.remove(edit program, at)
  programs.save(edit db, id, program)
}

pub fn position_of(program: Program, piece_id: Int) -> Size {
  program.pieces.find_where(piece => piece.id == piece_id)
    else fail calls.invalid("That piece has been removed from the program.")
}

fn check_no_new_override(details: PieceDetails, saved: PieceDetails?) {
  lookalikes.check_no_new_override(details.composer, "composer", saved?.composer)
  lookalikes.check_no_new_override(details.title, "title", saved?.title)
}

// A piece that was listed twice could count twice.
fn check_is_listed_once(program: Program, piece_id: Int, details: PieceDetails) {
  if program.pieces.any(other => other.id != piece_id and looks_the_same(other.details, details)) {
    fail calls.invalid("That piece is already in the program.", field: "title")
  }
}

fn looks_the_same(a: PieceDetails, b: PieceDetails) -> Bool {
  lookalikes.key_of(a.composer) == lookalikes.key_of(b.composer)
    and lookalikes.key_of(a.title) == lookalikes.key_of(b.title)
}
