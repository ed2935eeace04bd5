// The answer to "Suggest a program". Nothing here is saved.
import ./assessment { assess, Assessment, Shortage, Timing, timing_for }
import ./lineups
import ./repertoire { Piece, played, reserves, with_reserves }
import ./syllabus { ExamDetails, Requirement }

// The most pieces that are neither locked nor waiting, since each of those doubles the search.
pub const max_optional = 16

// The program as it would be, and the moves that lead there.
pub data Proposal {
  pieces: List<Piece>,  // All of them, reserves included.
  assessment: Assessment,
  coming_in: List<Piece>,
  going_out: List<Piece>,
}

pub type Suggestion =
  | already_ready
  | found(Proposal)
  | too_many(optional_count: Int)
  | competing(List<Shortage>)  // Their reserves are the waiting pieces.
  | nearest(seconds: Int, timing: Timing)

pub fn suggest(exam: ExamDetails, requirements: [Requirement], listed: [Piece]) -> Suggestion {
  require not requirements.is_empty()

  if assess(exam, requirements, listed).verdict() is :ready { return :already_ready }
  optional_count = listed.count(lineups.is_optional)
  if optional_count > max_optional { return :too_many(optional_count) }
  best = lineups.best(exam, requirements, listed) else {
    waiting = listed.filter(piece => piece.is_waiting()).map(piece => piece.id)
    return :competing(assess(exam, requirements, with_reserves(listed, waiting)).shortages)
  }

  if best.gap > 0 {
    return :nearest(best.seconds, timing_for(exam, best.seconds))
  }

  pieces = with_reserves(listed, best.out)
  :found(Proposal {
    assessment: assess(exam, requirements, pieces),
    pieces,
    coming_in: reserves(listed).filter(piece => not best.out.has(piece.id)),
    going_out: played(listed).filter(piece => best.out.has(piece.id)),
  })
}
