// Goes by the teacher's marks in choosing among the arrangements that meet the most requirements.
// `marks[r]` is the piece that's meant for requirement r. The other terms are matching.stet's.
import ./matching
import ./matching { count_met, is_arrangement }

// `other` follows the mark for requirement r, and each earlier one that `pieces` follows.
pub spec fn also_follows(marks: [Int?], pieces: [Int?], other: [Int?], r: Int) -> Bool {
  marks.size == pieces.size == other.size
    and 0 <= r < marks.size
    and marks[r] is not none
    and other[r] == marks[r]
    and every earlier in 0..r {
      if marks[earlier] is not none and pieces[earlier] == marks[earlier] {
        other[earlier] == marks[earlier]
      }
    }
}

pub spec fn follows_what_it_can(options: [List<Int>], marks: [Int?], pieces: [Int?]) -> Bool {
  every r in 0..marks.size {
    every other: List<Int?> {
      if is_arrangement(options, other) and also_follows(marks, pieces, other, r) {
        pieces[r] == marks[r] or count_met(other) < count_met(pieces)
      }
    }
  }
}

pub fn arrange(options: [List<Int>], marks: [Int?]) -> List<Int?> {
  proved require marks.size == options.size
  proved require every r, mark in marks {
    if mark is some(piece) { options[r].has(piece) }
  }

  // A mark never costs a requirement.
  claim is_arrangement(options, result)
  claim every other: List<Int?> {
    if is_arrangement(options, other) { count_met(other) <= count_met(result) }
  }

  // One is only passed over if it would.
  claim follows_what_it_can(options, marks, result)

  claim if every mark in marks { mark is none } { result == matching.best(options).pieces }

  var pieces = matching.best(options).pieces
  var followed = List<Int?>.filled(marks.size, none)
  most = pieces.count(piece => piece is not none)
  for r, mark in marks {
    invariant is_arrangement(options, pieces) and count_met(pieces) == most
    invariant followed.size == marks.size
    invariant every at, kept in followed {
      kept is none or (at < r and kept == marks[at] and kept == pieces[at])
    }

    invariant every at in 0..r {
      every other: List<Int?> {
        if is_arrangement(options, other) and also_follows(marks, followed, other, at) {
          followed[at] == marks[at] or count_met(other) < most
        }
      }
    }

    invariant if every it in marks { it is none } { pieces == matching.best(options).pieces }

    if mark is none or followed.has(mark) { continue }
    var wanted = copy followed
    wanted[r] = mark
    moved = arranged_around(options, wanted, pieces)
    if moved.count(piece => piece is not none) == most {
      pieces = moved
      followed = wanted
    }
  }

  pieces
}

// Gives requirements the pieces that are wanted for them, and meets as many others as it can. Those
// start with what they have in `pieces`, so that a mark disturbs no more than it has to.
fn arranged_around(options: [List<Int>], wanted: [Int?], pieces: [Int?]) -> List<Int?> {
  proved require is_arrangement(options, wanted) and is_arrangement(options, pieces)
  claim is_arrangement(options, result) and gives_all(wanted, result)
  claim every other: List<Int?> {
    if is_arrangement(options, other) and gives_all(wanted, other) {
      count_met(other) <= count_met(result)
    }
  }

  narrowed = List.filled_by(options.size, r => only_if_wanted(options[r], wanted[r]))
  start = List.filled_by(options.size, r => {
    if wanted[r] is not none or wanted.has(pieces[r]) { wanted[r] } else { pieces[r] }
  })

  matching.best_from(narrowed, start).pieces
}

spec fn gives_all(wanted: [Int?], pieces: [Int?]) -> Bool {
  wanted.size == pieces.size and every r, piece in wanted { piece is none or pieces[r] == piece }
}

fn only_if_wanted(ids: [Int], wanted: Int?) -> List<Int> {
  if wanted is some(id) { [id] } else { ids }
}
