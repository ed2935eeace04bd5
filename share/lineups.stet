// Searches a program's shortlist for the best set of pieces to play. A set goes by the ids of the
// pieces that it leaves out, which are called `out`.
part proofs/lineups

import ./assessment { meets_all, options_for, timing_for }
import ./matching { Complete }
import ./repertoire { Piece }
import ./syllabus { ExamDetails, Requirement }

pub data Lineup {
  out: List<Int>,
  seconds: Int,
  gap: Int,    // How many seconds it's outside the time limits.
  moves: Int,  // How many pieces it moves in or out.
}

// ## The terms that the claims use

pub spec fn kept(listed: [Piece], out: [Int]) -> [Piece] {
  listed.filter(piece => not out.has(piece.id))
}

// The set has every locked piece and no waiting one, and can meet every requirement. So it would be
// "Ready", unless for its time.
pub spec fn is_lineup(requirements: [Requirement], listed: [Piece], out: [Int]) -> Bool {
  every piece in listed {
    if out.has(piece.id) { piece.standing is not :locked } else { not piece.is_waiting() }
  } and any chosen: List<Piece> { meets_all(requirements, kept(listed, out), chosen) }
}

pub spec fn seconds_of(listed: [Piece], out: [Int]) -> Int {
  listed.sum(piece => if out.has(piece.id) { 0 } else { Int(piece.details.length.seconds) })
}

pub spec fn moves_of(listed: [Piece], out: [Int]) -> Int {
  listed.count(piece => piece.is_reserve != out.has(piece.id))
}

pub spec fn gap_of(exam: ExamDetails, seconds: Int) -> Int {
  over = if exam.max_minutes is some(most) { seconds - 60 * most } else { 0 }
  max(0, max(60 * (exam.min_minutes else 0) - seconds, over))
}

// Set `a` is at least as good as set `b`. The nearer to the limits is better. If both are within
// them, it's the one with fewer moves. Next comes the shorter total, and last the earliest added
// piece that the other lacks.
pub spec fn is_as_good(exam: ExamDetails, listed: [Piece], a: [Int], b: [Int]) -> Bool {
  (a_seconds, b_seconds) = (seconds_of(listed, a), seconds_of(listed, b))
  (a_gap, b_gap) = (gap_of(exam, a_seconds), gap_of(exam, b_seconds))
  if a_gap != b_gap { return a_gap < b_gap }
  if a_gap == 0 and moves_of(listed, a) != moves_of(listed, b) {
    return moves_of(listed, a) < moves_of(listed, b)
  }

  if a_seconds != b_seconds { return a_seconds < b_seconds }
  every piece in listed {
    if a.has(piece.id) and not b.has(piece.id) {
      any earlier in listed {
        earlier.id < piece.id and b.has(earlier.id) and not a.has(earlier.id)
      }
    }
  }
}

pub spec fn is_best(
  exam: ExamDetails,
  requirements: [Requirement],
  listed: [Piece],
  out: [Int],
) -> Bool {
  is_lineup(requirements, listed, out) and every other: List<Int> {
    if is_lineup(requirements, listed, other) { is_as_good(exam, listed, out, other) }
  }
}

pub spec fn is_measured(exam: ExamDetails, listed: [Piece], lineup: Lineup) -> Bool {
  lineup.seconds == seconds_of(listed, lineup.out)
    and lineup.gap == gap_of(exam, lineup.seconds)
    and lineup.moves == moves_of(listed, lineup.out)
}

// ## Searching

// A set may have this piece or leave it out. Each such piece doubles the search.
pub fn is_optional(piece: Piece) -> Bool {
  piece.standing is not :locked and not piece.is_waiting()
}

// Returns none if the pieces that aren't waiting can't meet the requirements.
pub fn best(exam: ExamDetails, requirements: [Requirement], listed: [Piece]) -> Lineup? {
  proved require listed.all_distinct(piece => piece.id)
  claim if result is some(found) {
    is_best(exam, requirements, listed, found.out) and is_measured(exam, listed, found)
  }

  claim if result is none {
    every other: List<Int> { not is_lineup(requirements, listed, other) }
  }

  waiting = listed.filter(piece => piece.is_waiting()).map(piece => piece.id)
  accepted = listed.filter(piece => not piece.is_waiting())
  undecided = listed.filter(is_optional).map(piece => piece.id).sorted()
  options = options_for(requirements, accepted)
  prove every set: List<Int> {
    is_lineup(requirements, listed, set)
      == (agrees(listed, undecided, waiting, set) and can_do_without(options, set))
  } by {
    lineups_are_the_branch(requirements, listed, accepted, undecided, waiting, options, set)
  }

  best_from(exam, listed, undecided, waiting, try Complete.of(options))
}

// Tries each undecided piece both in and out. `met` shows that the requirements can be met with all
// of those in, and a branch ends as soon as they can't.
fn best_from(
  exam: ExamDetails,
  listed: [Piece],
  undecided: [Int],
  out: [Int],
  met: Complete,
) -> Lineup {
  proved require is_branch(listed, undecided, out, met.options)
  decreases undecided.size
  claim is_best_of_branch(exam, listed, undecided, out, met.options, result)

  id = undecided.first() else return measured(exam, listed, out)

  // allow(deep-input): Each call decides another piece, and a program has few of them.
  with_it = best_from(exam, listed, undecided[1..], out, met)
  still_met = met.without(id) else return with_it
  without_it = best_from(exam, listed, undecided[1..], out + [id], still_met)

  // The two agree on every earlier piece, so a tie goes to the one that has this piece.
  if without_it.rank() < with_it.rank() { without_it } else { with_it }
}

fn measured(exam: ExamDetails, listed: [Piece], out: [Int]) -> Lineup {
  claim result.out == out and is_measured(exam, listed, result)

  seconds = listed.sum(it => if out.has(it.id) { 0 } else { Int(it.details.length.seconds) })
  gap = match timing_for(exam, seconds) {
    :fits => 0
    :under(distance) | :over(distance) => distance
  }

  Lineup { out, seconds, gap, moves: listed.count(it => it.is_reserve != out.has(it.id)) }
}

// The lower is the better.
fn Lineup.rank(self) -> (Int, Int, Int) {
  (@gap, if @gap == 0 { @moves } else { 0 }, @seconds)
}
