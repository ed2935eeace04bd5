// How a program measures up to its exam. Nothing here is saved. The server works it out for lists,
// and the page for the program that's open, so that a tick shows its effect at once.
part proofs/assessment

import json { Json }
import ./marking
import ./matching
import ./repertoire { Piece, played, reserves }
import ./rivalries
import ./syllabus { ExamDetails, Requirement }

// A requirement, and the piece that satisfies it.
pub data Match { requirement: Requirement, piece: Piece?, is_competing: Bool }

// Some requirements, and every played piece that's ticked for any of them. There are too few of
// those, and a new piece for any one of the requirements would meet one more.
pub data Shortage {
  requirements: List<Requirement>,
  pieces: List<Piece>,

  // Those that are ticked for any of them but couldn't count, in the order added. For `assess`
  // they're the reserves, and for `suggest` the waiting pieces.
  left_out: List<Piece>,
}

// Pages that are already open read it by this name.
pub Shortage is Json { left_out as "reserves" }

pub fn Shortage.missing_count(self) -> Int {
  claim @pieces.size + result == @requirements.size

  @requirements.size - @pieces.size
}

// How many seconds a program is outside the jury's limits.
pub type Timing = fits | under(Int) | over(Int)

pub table Verdict | label: Str {
  no_requirements | "No requirements yet"
  falls_short     | "Falls short"
  too_short       | "Too short"
  too_long        | "Too long"
  awaiting_review | "Awaiting review"
  ready           | "Ready"
}

pub data Assessment {
  matches: List<Match>,  // In the chair's order.
  shortages: List<Shortage>,
  seconds: Int,
  timing: Timing,
  to_review: Int,  // How many pieces are waiting for the teacher, reserves included.
  plays_waiting_piece: Bool,
}

// ## The terms that the claims use

// `chosen` has a different piece of the program for each requirement, and that piece is ticked for
// it.
pub spec fn meets_all(requirements: [Requirement], pieces: [Piece], chosen: [Piece]) -> Bool {
  chosen.size == requirements.size
    and every r in 0..chosen.size {
      pieces.has(chosen[r]) and chosen[r].ticks.has(requirements[r].id)
    }
    and every a in 0..chosen.size {
      every b in 0..chosen.size { a == b or chosen[a].id != chosen[b].id }
    }
}

// The same, but `chosen` may leave some requirements without a piece.
pub spec fn meets_some(requirements: [Requirement], pieces: [Piece], chosen: [Piece?]) -> Bool {
  chosen.size == requirements.size
    and every r in 0..chosen.size {
      if chosen[r] is some(piece) { pieces.has(piece) and piece.ticks.has(requirements[r].id) }
    }
    and every a in 0..chosen.size {
      every b in 0..chosen.size {
        a == b or chosen[a] is none or chosen[a]?.id != chosen[b]?.id
      }
    }
}

// Some way of using the pieces meets this many requirements, and none meets more.
pub spec fn is_most_met(requirements: [Requirement], pieces: [Piece], met: Int) -> Bool {
  any chosen: List<Piece?> {
    meets_some(requirements, pieces, chosen) and chosen.count(piece => piece is not none) == met
  }
    and every chosen: List<Piece?> {
      if meets_some(requirements, pieces, chosen) {
        chosen.count(piece => piece is not none) <= met
      }
    }
}

// There's a way to meet this many requirements, and leave out the one at position r.
pub spec fn can_go_without(requirements: [Requirement], pieces: [Piece], r: Int, met: Int) -> Bool {
  any chosen: List<Piece?> {
    meets_some(requirements, pieces, chosen)
      and 0 <= r < chosen.size
      and chosen[r] is none
      and chosen.count(piece => piece is not none) == met
  }
}

// `State.invariants` keeps this true of every saved exam and program.
pub spec fn have_distinct_ids(requirements: [Requirement], pieces: [Piece]) -> Bool {
  requirements.all_distinct(it => it.id) and pieces.all_distinct(it => it.id)
}

// No two pieces share an id or a mark. `State.rules` keeps this true of every saved program.
pub spec fn have_distinct_marks(pieces: [Piece]) -> Bool {
  pieces.all_distinct(it => it.id) and every a in pieces {
    every b in pieces {
      a.id == b.id or a.meant_for is none or a.meant_for != b.meant_for
    }
  }
}

// `chosen` follows the mark for requirement r, and each earlier one that `matches` follows.
pub spec fn also_follows_mark(matches: [Match], chosen: [Piece?], r: Int) -> Bool {
  0 <= r < matches.size == chosen.size
    and chosen[r]?.meant_for == matches[r].requirement.id
    and every earlier in 0..r {
      if matches[earlier].piece?.meant_for == matches[earlier].requirement.id {
        chosen[earlier] == matches[earlier].piece
      }
    }
}

// A piece counts as it's marked, unless every way to follow that mark too meets fewer requirements.
pub spec fn goes_by_marks(matches: [Match], requirements: [Requirement], pieces: [Piece]) -> Bool {
  opaque
  every r in 0..matches.size {
    every chosen: List<Piece?> {
      if meets_some(requirements, pieces, chosen) and also_follows_mark(matches, chosen, r) {
        matches[r].piece == chosen[r]
          or chosen.count(piece => piece is not none) < matches.count(it => it.piece is not none)
      }
    }
  }
}

// A shortage names different requirements of the exam, and just the pieces that are ticked for any
// of them. Those are fewer.
pub spec fn is_real(shortage: Shortage, requirements: [Requirement], pieces: [Piece]) -> Bool {
  shortage.requirements.all_distinct(it => it.id)
    and every named in shortage.requirements { requirements.has(named) }
    and shortage.pieces.all_distinct(it => it.id)
    and every piece in shortage.pieces { pieces.has(piece) }
    and every piece in pieces {
      shortage.pieces.has(piece) == any named in shortage.requirements { piece.ticks.has(named.id) }
    }
    and shortage.pieces.size < shortage.requirements.size
}

pub spec fn leaves_out_its_reserves(shortage: Shortage, listed: [Piece]) -> Bool {
  every piece in shortage.left_out { listed.has(piece) } and every piece in listed {
    shortage.left_out.has(piece)
      == (piece.is_reserve and any named in shortage.requirements { piece.ticks.has(named.id) })
  }
}

pub spec fn are_separate(a: Shortage, b: Shortage) -> Bool {
  every named in a.requirements { not b.requirements.has(named) }
    and every piece in a.pieces { not b.pieces.has(piece) }
}

// The shortages are real and separate, and each lacks one piece for each of its requirements that's
// unmet. They name just the requirements that the chart marks as competing.
pub spec fn explain(
  shortages: [Shortage],
  matches: [Match],
  requirements: [Requirement],
  pieces: [Piece],
) -> Bool {
  every shortage in shortages { is_real(shortage, requirements, pieces) }
    and every shortage in shortages {
      shortage.requirements.size - shortage.pieces.size
        == matches.count(it => it.piece is none and shortage.requirements.has(it.requirement))
    }
    and every i in 0..shortages.size {
      every j in 0..i { are_separate(shortages[i], shortages[j]) }
    }
    and every found in matches {
      found.is_competing
        == any shortage in shortages { shortage.requirements.has(found.requirement) }
    }
}

// A program fits if it's within both limits, or exactly at one. If not, it's told how far it is
// from the limit that it breaks.
pub spec fn is_timing_of(exam: ExamDetails, seconds: Int, found: Timing) -> Bool {
  match found {
    :under(gap) => gap > 0 and exam.min_minutes is some(least) and seconds + gap == 60 * least
    :over(gap) => gap > 0 and exam.max_minutes is some(most) and seconds - gap == 60 * most
    :fits => 60 * (exam.min_minutes else 0) <= seconds
      and if exam.max_minutes is some(most) { seconds <= 60 * most }
  }
}

// ## Assessing

// `listed` is all of a program's pieces, reserves included.
pub fn assess(exam: ExamDetails, requirements: [Requirement], listed: [Piece]) -> Assessment {
  claim result.matches.size == requirements.size
  claim every r in 0..requirements.size { result.matches[r].requirement == requirements[r] }

  // A requirement is only satisfied by one of the played pieces that's ticked for it.
  claim every found in result.matches {
    if found.piece is some(piece) {
      played(listed).has(piece) and piece.ticks.has(found.requirement.id)
    }
  }

  // A reserve never counts.
  claim every found in result.matches { found.piece?.is_reserve != true }

  // No piece counts twice.
  claim every a, first in result.matches {
    every b, second in result.matches {
      a == b or first.piece is none or first.piece?.id != second.piece?.id
    }
  }

  // If there's any way to meet every requirement, they're all met.
  claim every chosen: List<Piece> {
    if meets_all(requirements, played(listed), chosen) {
      every found in result.matches { found.piece is not none }
    }
  }

  // If not, as many are met as by any other way of using the pieces.
  claim is_most_met(requirements, played(listed), result.met_count())

  claim if have_distinct_marks(played(listed)) {
    goes_by_marks(result.matches, requirements, played(listed))
  }

  // Every unmet requirement competes, and those that are shown as competing really have too few
  // pieces among them.
  claim every found in result.matches { found.piece is not none or found.is_competing }
  claim if have_distinct_ids(requirements, played(listed)) {
    explain(result.shortages, result.matches, requirements, played(listed))
  }

  claim every shortage in result.shortages { leaves_out_its_reserves(shortage, listed) }

  // A requirement only competes if it could be the one that goes without.
  claim every r, found in result.matches {
    if found.is_competing {
      can_go_without(requirements, played(listed), r, result.met_count())
    }
  }

  // The other proofs use the first form of the total. The second says that a reserve adds nothing
  // without calling `played`, so a slip there can't change both the code and the claim.
  claim result.seconds == played(listed).sum(piece => Int(piece.details.length.seconds))
  claim result.seconds
    == listed.sum(piece => if piece.is_reserve { 0 } else { Int(piece.details.length.seconds) })

  claim is_timing_of(exam, result.seconds, result.timing)
  claim result.to_review == listed.count(piece => piece.accepted_length() != piece.details.length)
  claim result.plays_waiting_piece
    == any piece in played(listed) { piece.accepted_length() != piece.details.length }

  pieces = played(listed)
  options = options_for(requirements, pieces)
  marks = marks_for(requirements, pieces)
  best = matching.best_from(options, marking.arrange(options, marks))
  prove every chosen: List<Piece> {
    if meets_all(requirements, pieces, chosen) { matching.is_complete(best.pieces) }
  } by {
    spec ids = chosen.map(piece => some(piece.id))
    prove matching.is_arrangement(options, ids) and matching.is_complete(ids)
  }

  // The ticks are tested again so that the claims needn't assume that ids are unique.
  matches = List.filled_by(requirements.size, r => Match {
    requirement: requirements[r],
    piece: pieces.first_where(
      piece => piece.id == best.pieces[r] and piece.ticks.has(requirements[r].id)
    ),
    is_competing: best.is_competing[r],
  })

  prove matches.map(it => it.piece?.id) == best.pieces
  proof best_is_most_met(requirements, pieces, options, best.pieces)
  prove matches.count(it => it.piece is not none) == matching.count_met(best.pieces)
  prove every r in 0..matches.size {
    if best.is_competing[r] {
      can_go_without(requirements, pieces, r, matching.count_met(best.pieces))
    }
  } by {
    left_out_goes_without(requirements, pieces, options, best.pieces, r)
  }

  prove if have_distinct_marks(pieces) { goes_by_marks(matches, requirements, pieces) } by {
    followed_marks_count(requirements, pieces, options, marks, best.pieces, matches)
  }

  groups = rivalries.of(options, best)
  unplayed = reserves(listed)
  shortages = groups.map(group => shortage_of(requirements, pieces, unplayed, group))
  prove if have_distinct_ids(requirements, pieces) {
    explain(shortages, matches, requirements, pieces)
  } by {
    rivalries_explain(requirements, pieces, options, best, matches, groups, shortages)
  }

  seconds = pieces.sum(piece => Int(piece.details.length.seconds))
  Assessment {
    matches,
    shortages,
    seconds,
    timing: timing_for(exam, seconds),
    to_review: listed.count(piece => piece.is_waiting()),
    plays_waiting_piece: pieces.any(piece => piece.is_waiting()),
  }
}

// The ids are sorted so that changing the playing order doesn't change what each piece counts for.
pub fn options_for(requirements: [Requirement], pieces: [Piece]) -> List<List<Int>> {
  claim are_options(requirements, pieces, result)

  requirements.map(requirement => {
    pieces.filter(piece => piece.ticks.has(requirement.id)).map(piece => piece.id).sorted()
  })
}

fn marks_for(requirements: [Requirement], pieces: [Piece]) -> List<Int?> {
  claim are_marks(requirements, pieces, result)

  requirements.map(requirement => pieces.first_where(it => it.meant_for == requirement.id)?.id)
}

fn shortage_of(
  requirements: [Requirement],
  pieces: [Piece],
  unplayed: [Piece],
  group: [Int],
) -> Shortage {
  require every r in group { 0 <= r < requirements.size }
  claim names(result, requirements, pieces, group)
  claim if every piece in unplayed { piece.is_reserve } {
    leaves_out_its_reserves(result, unplayed)
  }

  rivals = group.map(r => copy requirements[r])
  Shortage {
    pieces: ticked_for(rivals, pieces),
    left_out: ticked_for(rivals, unplayed),
    requirements: rivals,
  }
}

fn ticked_for(rivals: [Requirement], pieces: [Piece]) -> List<Piece> {
  pieces.filter(piece => rivals.any(rival => piece.ticks.has(rival.id)))
}

pub fn timing_for(exam: ExamDetails, seconds: Int) -> Timing {
  claim if seconds >= 0 { is_timing_of(exam, seconds, result) }

  if exam.min_minutes is some(least) and seconds < least * 60 {
    return :under(least * 60 - seconds)
  }

  if exam.max_minutes is some(most) and seconds > most * 60 { return :over(seconds - most * 60) }
  :fits
}

pub fn Assessment.met_count(self) -> Int {
  claim result == @matches.size - @matches.count(it => it.piece is none)

  @matches.count(it => it.piece is not none)
}

pub fn Assessment.counted_as(self, piece_id: Int) -> Requirement? {
  claim (result is none) == every found in @matches { found.piece?.id != piece_id }
  claim if result is some(requirement) {
    any found in @matches {
      found.requirement == requirement and found.piece?.id == piece_id
    }
  }

  @matches.first_where(it => it.piece?.id == piece_id)?.requirement
}

pub fn Assessment.verdict(self) -> Verdict {
  claim (result is :ready | :awaiting_review)
    == (@matches.size > 0
      and @timing is :fits
      and every found in @matches { found.piece is not none })

  claim if result is :ready { not @plays_waiting_piece }
  claim if result is :awaiting_review { @plays_waiting_piece }

  // An unmet requirement comes before the time.
  claim (result is :falls_short) == any found in @matches { found.piece is none }
  claim (result is :no_requirements) == @matches.is_empty()
  claim if result is :too_short { @timing is :under(_) }
  claim if result is :too_long { @timing is :over(_) }

  if @matches.is_empty() { return :no_requirements }
  if @met_count() < @matches.size { return :falls_short }
  match @timing {
    :under(_) => :too_short
    :over(_) => :too_long
    :fits => if @plays_waiting_piece { :awaiting_review } else { :ready }
  }
}

// A program is called ready just if the exam has requirements, its played pieces can meet them all,
// they last as long as the jury allows, and the teacher has accepted each at its present length.
pub proof fn ready_just_if_acceptable(
  exam: ExamDetails,
  requirements: [Requirement],
  listed: [Piece],
) {
  spec pieces = played(listed)
  spec seconds = pieces.sum(piece => Int(piece.details.length.seconds))
  claim if assess(exam, requirements, listed) returns found {
    (found.verdict() is :ready)
      == (requirements.size > 0
        and is_timing_of(exam, seconds, :fits)
        and any chosen: List<Piece> { meets_all(requirements, pieces, chosen) }
        and every piece in pieces { piece.accepted_length() == piece.details.length })
  }

  prove if assess(exam, requirements, listed) returns found and found.verdict() is :ready {
    pieces.size > 0
      and meets_all(requirements, pieces, found.matches.map(it => it.piece else pieces[0]))
  }
}

// As the page promises, one more played piece for any competing requirement meets one more.
pub proof fn one_more_piece_helps(
  exam: ExamDetails,
  requirements: [Requirement],
  pieces: [Piece],
  more: [Piece],
  extra: Piece,
  r: Int,
) {
  require more == pieces + [extra], every piece in pieces { piece.id != extra.id }
  require 0 <= r < requirements.size, extra.ticks.has(requirements[r].id), not extra.is_reserve

  claim if assess(exam, requirements, pieces) returns before
      and assess(exam, requirements, more) returns after {
    if before.matches[r].is_competing { after.met_count() > before.met_count() }
  }

  prove every chosen: List<Piece?> {
    if meets_some(requirements, played(pieces), chosen) and chosen[r] is none {
      meets_some(requirements, played(more), chosen.with_item_at(r, some(extra)))
    }
  }
}

// The played pieces of which any one could go, and as many requirements still be met.
pub fn spare_pieces(requirements: [Requirement], listed: [Piece]) -> List<Piece> {
  claim every piece in result { played(listed).has(piece) }
  claim every met: Int {
    if is_most_met(requirements, played(listed), met) {
      every piece in played(listed) {
        result.has(piece)
          == is_most_met(requirements, played(listed).filter(other => other.id != piece.id), met)
      }
    }
  }

  pieces = played(listed)
  met = most_met(requirements, pieces)
  pieces.filter(
    piece => most_met(requirements, pieces.filter(other => other.id != piece.id)) == met
  )
}

fn most_met(requirements: [Requirement], pieces: [Piece]) -> Int {
  claim is_most_met(requirements, pieces, result)

  options = options_for(requirements, pieces)
  best = matching.best(options)
  proof best_is_most_met(requirements, pieces, options, best.pieces)
  best.met_count()
}
