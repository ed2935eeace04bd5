// Gives each requirement a piece of its own, by Kuhn's algorithm. Requirements go by their
// positions and pieces by their ids: `options[r]` lists the pieces that could satisfy requirement
// r. An arrangement lists the piece that each requirement has, or none.
part proofs/matching

pub data Matching {
  pieces: List<Int?>,  // The arrangement.

  // For each requirement, whether it's unmet, or holds a piece that an unmet one wants, directly
  // or through others. These are the ones that have too few pieces among them.
  is_competing: List<Bool>,
}

// A requirement only has a piece that could satisfy it, and no piece counts twice.
pub spec fn is_arrangement(options: [List<Int>], pieces: [Int?]) -> Bool {
  pieces.size == options.size
    and every r in 0..pieces.size {
      if pieces[r] is some(piece) { options[r].has(piece) }
    }
    and every a in 0..pieces.size {
      every b in 0..pieces.size { a == b or pieces[a] is none or pieces[a] != pieces[b] }
    }
}

pub spec fn is_complete(pieces: [Int?]) -> Bool {
  every piece in pieces { piece is not none }
}

pub spec fn count_met(pieces: [Int?]) -> Int { pieces.count(piece => piece is not none) }

// Every piece that this requirement could use is held by one of the group.
pub spec fn is_blocked(
  options: [List<Int>],
  pieces: [Int?],
  group: [Bool],
  requirement: Int,
) -> Bool {
  require 0 <= requirement < options.size, group.size == pieces.size

  every piece in options[requirement] {
    any holder in 0..pieces.size { group[holder] and pieces[holder] == some(piece) }
  }
}

// Requirement `holder` has a piece that requirement `r` could use.
pub spec fn wants_piece_of(options: [List<Int>], pieces: [Int?], r: Int, holder: Int) -> Bool {
  require 0 <= r < options.size, 0 <= holder < pieces.size

  pieces[holder] is some(piece) and options[r].has(piece)
}

// If a requirement is in the group, so is each whose piece it wants. Only those in `among` count.
pub spec fn is_closed(options: [List<Int>], pieces: [Int?], among: [Bool], group: [Bool]) -> Bool {
  options.size == pieces.size == among.size == group.size and every r in 0..options.size {
    every holder in 0..options.size {
      if group[r] and among[r] and among[holder] and wants_piece_of(options, pieces, r, holder) {
        group[holder]
      }
    }
  }
}

// Each competing requirement is unmet, or an unmet one wants its piece, directly or through
// others. So any closed group that has the unmet ones has them all.
pub spec fn has_no_bystander(options: [List<Int>], pieces: [Int?], is_competing: [Bool]) -> Bool {
  every group: List<Bool> {
    if is_closed(options, pieces, is_competing, group) and every r in 0..options.size {
      if is_competing[r] and pieces[r] is none { group[r] }
    } {
      every r in 0..options.size {
        if is_competing[r] { group[r] }
      }
    }
  }
}

// Another arrangement meets just as many requirements, and leaves this one out.
pub spec fn can_be_left_out(options: [List<Int>], pieces: [Int?], r: Int) -> Bool {
  any other: List<Int?> { leaves_out(options, pieces, other, r) }
}

pub spec fn leaves_out(options: [List<Int>], pieces: [Int?], other: [Int?], r: Int) -> Bool {
  is_arrangement(options, other)
    and 0 <= r < other.size
    and other[r] is none
    and count_met(other) == count_met(pieces)
}

pub fn best(options: [List<Int>]) -> Matching {
  best_from(options, List<Int?>.filled(options.size, none))
}

// Adds to an arrangement until it meets as many requirements as any can.
pub fn best_from(options: [List<Int>], start: [Int?]) -> Matching {
  proved require is_arrangement(options, start)

  // No requirement that was met goes without, and nothing moves unless that meets more.
  claim every r in 0..options.size { start[r] is none or result.pieces[r] is not none }
  claim result.pieces == start or count_met(result.pieces) > count_met(start)

  claim is_arrangement(options, result.pieces)
  claim result.is_competing.size == options.size
  claim every r in 0..options.size { result.pieces[r] is not none or result.is_competing[r] }
  claim every r in 0..options.size {
    if result.is_competing[r] { is_blocked(options, result.pieces, result.is_competing, r) }
  }

  claim has_no_bystander(options, result.pieces, result.is_competing)
  claim every r in 0..options.size {
    if result.is_competing[r] { can_be_left_out(options, result.pieces, r) }
  }

  claim every other: List<Int?> {
    if is_arrangement(options, other) { count_met(other) <= count_met(result.pieces) }
  }

  claim every other: List<Int?> {
    if is_arrangement(options, other) and is_complete(other) { is_complete(result.pieces) }
  }

  claim terminates
  claim never panics except ["deep recursion"]  // It goes no deeper than there are requirements.

  var pieces: List<Int?> = start
  var is_competing = List.filled(options.size, false)
  for requirement in 0..options.size {
    invariant is_arrangement(options, pieces) and is_competing.size == options.size
    invariant every r in 0..requirement { pieces[r] is not none or is_competing[r] }
    invariant every r in requirement..options.size { pieces[r] is not none or not is_competing[r] }
    invariant every r in 0..options.size { start[r] is none or pieces[r] is not none }
    invariant pieces == start or count_met(pieces) > count_met(start)
    invariant every r in 0..options.size {
      if is_competing[r] { is_blocked(options, pieces, is_competing, r) }
    }

    invariant has_no_bystander(options, pieces, is_competing)

    if pieces[requirement] is not none { continue }

    // Requirements that couldn't make room once never can, so they aren't asked again.
    var is_asked = copy is_competing
    if not find_piece(options, requirement, edit pieces, edit is_asked) { is_competing = is_asked }
  }

  prove every other: List<Int?> {
    if is_arrangement(options, other) { count_met(other) <= count_met(pieces) }
  } by {
    cannot_be_beaten(options, pieces, is_competing, other)
  }

  proof competing_can_be_left_out(options, pieces, is_competing)
  Matching { pieces, is_competing }
}

// Finds a requirement a piece that it doesn't have yet. If that piece is taken, its holder is asked
// to find another in the same way. Returns false, with nothing moved, if there's no way to.
fn find_piece(
  options: [List<Int>],
  requirement: Int,
  edit pieces: List<Int?>,
  edit is_asked: List<Bool>,
) -> Bool {
  proved require is_arrangement(options, pieces) and is_asked.size == options.size
  proved require 0 <= requirement < options.size and not is_asked[requirement]
  decreases is_asked.count(asked => not asked)
  claim terminates

  claim is_arrangement(options, pieces) and is_asked.size == options.size
  claim is_asked[requirement]
  claim is_asked.count(asked => not asked) <= (old is_asked).count(asked => not asked)

  // Those that had been asked keep their pieces, and no other requirement gains or loses one.
  claim every r in 0..options.size {
    if (old is_asked)[r] { is_asked[r] and pieces[r] == (old pieces)[r] }
  }

  claim every r in 0..options.size {
    r == requirement or (pieces[r] is none) == ((old pieces)[r] is none)
  }

  // If it succeeds, its old piece is left free. If not, all that it asked are blocked.
  claim if result { pieces[requirement] is not none }
  claim if result and (old pieces)[requirement] is not none {
    every r in 0..options.size { pieces[r] != (old pieces)[requirement] }
  }

  claim if not result { pieces == old pieces }
  claim if not result {
    every r in 0..options.size {
      if is_asked[r] and not (old is_asked)[r] {
        is_blocked(options, pieces, is_asked, r) and (r == requirement or pieces[r] is not none)
      }
    }
  }

  // It only asks those whose pieces it wants, directly or through others.
  claim every group: List<Bool> {
    if not result and is_closed(options, pieces, is_asked, group) and group[requirement] {
      every r in 0..options.size { not is_asked[r] or (old is_asked)[r] or group[r] }
    }
  }

  is_asked[requirement] = true
  for at, piece in options[requirement] {
    invariant pieces == old pieces and is_asked.size == options.size and is_asked[requirement]
    invariant is_asked.count(asked => not asked) < (old is_asked).count(asked => not asked)
    invariant every r in 0..options.size {
      if (old is_asked)[r] { is_asked[r] }
    }

    invariant every r in 0..options.size {
      if is_asked[r] and not (old is_asked)[r] and r != requirement {
        is_blocked(options, pieces, is_asked, r) and pieces[r] is not none
      }
    }

    invariant every i in 0..at {
      any holder in 0..pieces.size {
        is_asked[holder] and pieces[holder] == some(options[requirement][i])
      }
    }

    invariant every group: List<Bool> {
      if is_closed(options, pieces, is_asked, group) and group[requirement] {
        every r in 0..options.size { not is_asked[r] or (old is_asked)[r] or group[r] }
      }
    }

    // allow(deep-input): Each call asks another requirement, and an exam has few of them.
    is_free = match pieces.find(some(piece)) {
      some(holder) =>
        not is_asked[holder] and find_piece(options, holder, edit pieces, edit is_asked)
      none => true
    }

    if is_free {
      pieces[requirement] = piece
      return true
    }
  }

  false
}

pub fn Matching.met_count(self) -> Int { @pieces.count(piece => piece is not none) }

// ## Leaving pieces out

// An arrangement that meets every requirement, with the options that it was made from.
pub type Complete { pub readonly options: List<List<Int>>, pub readonly pieces: List<Int?> }
  claim is_arrangement(@options, @pieces) and is_complete(@pieces)

pub spec fn has_no_complete(options: [List<Int>]) -> Bool {
  every pieces: List<Int?> {
    not (is_arrangement(options, pieces) and is_complete(pieces))
  }
}

pub fn Complete.of(take options: List<List<Int>>) -> Complete? {
  claim if result is some(found) { found.options == options } else { has_no_complete(options) }

  pieces = best(options).pieces
  if pieces.has(none) { none } else { Complete { options, pieces } }
}

// `fewer` has the same options, but for this piece.
pub spec fn lacks_only(options: [List<Int>], piece: Int, fewer: [List<Int>]) -> Bool {
  fewer.size == options.size and every r in 0..options.size {
    every id: Int { fewer[r].has(id) == (options[r].has(id) and id != piece) }
  }
}

// Returns none if the piece can't be spared. Only the requirement that had it looks for another,
// which is far quicker than matching afresh.
pub fn Complete.without(self, piece: Int) -> Complete? {
  claim if result is some(found) { lacks_only(@options, piece, found.options) }
  claim if result is none {
    every other: List<Int?> {
      if is_arrangement(@options, other) and is_complete(other) { other.has(some(piece)) }
    }
  }

  options = @options.map(ids => ids.filter(id => id != piece))
  var pieces = copy @pieces
  if pieces.find(some(piece)) is some(holder) {
    pieces[holder] = none
    var is_asked = List.filled(options.size, false)
    if not find_piece(options, holder, edit pieces, edit is_asked) {
      prove every other: List<Int?> {
        if is_arrangement(@options, other) and is_complete(other) { other.has(some(piece)) }
      } by {
        if not other.has(some(piece)) { cannot_be_beaten(options, pieces, is_asked, other) }
      }

      return none
    }
  }

  Complete { options, pieces }
}
