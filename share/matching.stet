// Gives each requirement a piece of its own, by Kuhn's algorithm. Requirements go by their
// positions and pieces by their ids: `options[r]` lists the pieces that could satisfy requirement
// r.

pub data Matching {
  // For each requirement, the piece that satisfies it.
  pieces: List<Int?>,

  // For each requirement, whether it's unmet, or holds a piece that an unmet one is waiting for,
  // directly or through others. These are the ones that have too few pieces among them.
  is_competing: List<Bool>,
}

pub fn best(options: [List<Int>]) -> Matching {
  var pieces = List<Int?>.filled(options.size, none)
  var is_competing = List.filled(options.size, false)
  for requirement in 0..options.size {
    // Requirements that couldn't make room once never can, so they aren't asked again.
    var is_asked = copy is_competing
    if not find_piece(options, requirement, edit pieces, edit is_asked) { is_competing = is_asked }
  }

  Matching { pieces, is_competing }
}

// Finds a requirement a piece that it doesn't have yet. If that piece is taken, its holder is asked
// to find another in the same way. Returns false, with nothing moved, if there's no way to.
fn find_piece(
  options: [List<Int>],
  requirement: Int,
  edit pieces: List<Int?>,
  edit is_asked: List<Bool>,
) -> Bool {
  is_asked[requirement] = true
  for piece in options[requirement] {
    is_free = match pieces.find(some(piece)) {
      some(holder) =>
        not is_asked[holder] and find_piece(options, holder, edit pieces, edit is_asked)
      none => true
    }

    if is_free {
      pieces[requirement] = piece
      return true
    }
  }

  false
}

pub fn Matching.met_count(self) -> Int { @pieces.count(piece => piece is not none) }
