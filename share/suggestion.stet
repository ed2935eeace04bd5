// The answer to "Suggest a program". Nothing here is saved.
part proofs/suggestion

import ./assessment { assess, Assessment, Shortage, Timing, timing_for }
import ./lineups
import ./repertoire { Piece, played, reserves, with_reserves }
import ./syllabus { ExamDetails, Requirement }

// The most pieces that are neither locked nor waiting, since each of those doubles the search.
pub const max_optional = 16

// The program as it would be, and the moves that lead there.
pub data Proposal {
  pieces: List<Piece>,  // All of them, reserves included.
  assessment: Assessment,
  coming_in: List<Piece>,
  going_out: List<Piece>,
}

pub type Suggestion =
  | already_ready
  | found(Proposal)
  | too_many(optional_count: Int)
  | competing(List<Shortage>)  // Among the pieces that aren't waiting, reserves included.
  | nearest(seconds: Int, timing: Timing)

// ## The terms that the claims use

// The program would be ready with just these pieces in reserve, none of which is locked.
spec fn would_be_ready(
  exam: ExamDetails,
  requirements: [Requirement],
  listed: [Piece],
  out: [Int],
) -> Bool {
  lineups.is_lineup(requirements, listed, out)
    and assessment.is_timing_of(exam, lineups.seconds_of(listed, out), :fits)
}

spec fn is_ready(exam: ExamDetails, requirements: [Requirement], listed: [Piece]) -> Bool {
  opaque
  if assess(exam, requirements, listed) returns found { found.verdict() is :ready }
}

spec fn count_optional(listed: [Piece]) -> Int {
  listed.count(it => it.standing is not :locked and not it.is_waiting())
}

// Within the limit, if some set would be ready then one is found.
spec fn misses_no_set(
  exam: ExamDetails,
  requirements: [Requirement],
  listed: [Piece],
  answer: Suggestion,
) -> Bool {
  opaque
  every out: List<Int> {
    if count_optional(listed) <= 16 and would_be_ready(exam, requirements, listed, out) {
      answer is :found(_) | :already_ready
    }
  }
}

// Each answer is right in what it says. Only a program that's ready is told so, and it always is.
spec fn is_truthful(
  exam: ExamDetails,
  requirements: [Requirement],
  listed: [Piece],
  answer: Suggestion,
) -> Bool {
  opaque
  (answer is :already_ready) == is_ready(exam, requirements, listed) and match answer {
    :already_ready => true
    :too_many(count) => count == count_optional(listed) and count > 16
    :competing(_) => every out: List<Int> { not lineups.is_lineup(requirements, listed, out) }
    :found(proposal) => proposal.assessment == assess(exam, requirements, proposal.pieces)
      and any out: List<Int> {
        lineups.is_best(exam, requirements, listed, out)
          and every piece in proposal.pieces { piece.is_reserve == out.has(piece.id) }
      }
    :nearest(seconds, timing) => timing is not :fits
      and assessment.is_timing_of(exam, seconds, timing)
      and any out: List<Int> {
        lineups.is_best(exam, requirements, listed, out)
          and lineups.seconds_of(listed, out) == seconds
      }
  }
}

// ## Suggesting

// Its other claims are in `suggestions_are_right`, below.
pub fn suggest(exam: ExamDetails, requirements: [Requirement], listed: [Piece]) -> Suggestion {
  require not requirements.is_empty()
  require every at, piece in listed {
    every earlier in listed[..at] { earlier.id != piece.id }
  }

  claim if result is :found(proposal) { repertoire.are_only_moved(listed, proposal.pieces) }

  if assess(exam, requirements, listed).verdict() is :ready { return :already_ready }
  optional_count = listed.count(lineups.is_optional)
  if optional_count > max_optional { return :too_many(optional_count) }
  best = lineups.best(exam, requirements, listed)
    else return :competing(shortages_without_waiting(exam, requirements, listed))
  if best.gap > 0 {
    return :nearest(best.seconds, timing_for(exam, best.seconds))
  }

  pieces = with_reserves(listed, best.out)
  :found(Proposal {
    assessment: assess(exam, requirements, pieces),
    pieces,
    coming_in: reserves(listed).filter(piece => not best.out.has(piece.id)),
    going_out: played(listed).filter(piece => best.out.has(piece.id)),
  })
}

// These are the shortages that the program would have if it played all but its waiting pieces. So
// each leaves out waiting pieces, whether or not they're in reserve now.
fn shortages_without_waiting(
  exam: ExamDetails,
  requirements: [Requirement],
  listed: [Piece],
) -> List<Shortage> {
  waiting = listed.filter(piece => piece.is_waiting()).map(piece => piece.id)
  assess(exam, requirements, with_reserves(listed, waiting)).shortages
}

// These stand apart from `suggest`, since the proofs of the saved rules would have to wade through
// them there.
pub proof fn suggestions_are_right(
  exam: ExamDetails,
  requirements: [Requirement],
  listed: [Piece],
) {
  require not requirements.is_empty(), listed.all_distinct(piece => piece.id)
  claim if suggest(exam, requirements, listed) returns :found(proposal) {
    is_ready(exam, requirements, proposal.pieces)
  }

  claim if suggest(exam, requirements, listed) returns answer {
    misses_no_set(exam, requirements, listed, answer)
  }

  claim if suggest(exam, requirements, listed) returns answer {
    is_truthful(exam, requirements, listed, answer)
  }

  unfold suggest
  count_same(listed, lineups.is_optional, it => it.standing is not :locked and not it.is_waiting())
  if lineups.best(exam, requirements, listed) returns some(best)
      and best.gap <= 0
      and with_reserves(listed, best.out) returns moved {
    moved_is_ready(exam, requirements, listed, best.out, moved)
  }
}
