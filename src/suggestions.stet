// Asking for a suggested program and using it, which its student and its teacher both do.
import calls { Seen }
import server/backend { User }
import ../share/repertoire { Piece }
import ../share/suggestion { suggest, Suggestion }
import ../share/syllabus { Minutes, Requirement }
import ./access
import ./access { Opened, ProgramId }
import ./piece_changes
import ./programs
import ./state { State }

// All that decides which set is suggested, and what its pieces count for.
pub data Basis {
  min_minutes: Minutes?,
  max_minutes: Minutes?,
  requirements: List<Requirement>,
  pieces: List<Piece>,  // In the order added, since the playing order decides nothing.
}

fn basis_of(opened: Opened) -> Basis {
  Basis {
    min_minutes: opened.exam.details.min_minutes,
    max_minutes: opened.exam.details.max_minutes,
    requirements: opened.exam.requirements,
    pieces: opened.program.pieces
      .sorted_by(piece => piece.id)
      .map(piece => piece.as_shown(opened.exam.requirements)),
  }
}

pub data Answer { suggestion: Suggestion, waiting_count: Int, basis: Basis }

export query ask(user: User, db: State, id: ProgramId) -> Answer {
  opened = access.program_to(db, user, id, :suggest)
  Opened { exam, program, .. } = opened
  Answer {
    suggestion: suggest(exam.details, exam.requirements, program.pieces),
    waiting_count: program.pieces.count(piece => piece.is_waiting()),
    basis: basis_of(opened),
  }
}

const stale = "The program or its exam has changed since this was suggested, so nothing was moved."

// The same basis gives the same suggestion, so this works it out again, and takes no moves from the
// browser.
export mutation use(user: User, edit db: State, id: ProgramId, seen: Seen<Basis>) {
  opened = access.program_to(db, user, id, :suggest)
  seen.check_unchanged(basis_of(opened), message: stale)
  var program = opened.program
  piece_changes.use_suggestion(edit program, opened.exam)
  programs.save(edit db, id, program)
}
