// Why the search misses no set, and why the one that it ends with is the best.
part of lineups

// The undecided pieces are in the order added, and no piece that's out is among the options.
spec fn is_branch(listed: [Piece], undecided: [Int], out: [Int], options: [List<Int>]) -> Bool {
  every i in 0..undecided.size {
    every j in 0..i { undecided[j] < undecided[i] }
  }
    and every id in undecided {
      not out.has(id) and any piece in listed { piece.id == id }
    }
    and every r in 0..options.size {
      every id in options[r] { not out.has(id) }
    }
}

// The set only differs from `out` in pieces that are undecided.
spec fn agrees(listed: [Piece], undecided: [Int], out: [Int], set: [Int]) -> Bool {
  every piece in listed {
    undecided.has(piece.id) or set.has(piece.id) == out.has(piece.id)
  }
}

spec fn does_without(options: [List<Int>], out: [Int], ids: [Int?]) -> Bool {
  matching.is_arrangement(options, ids) and every id in ids { id is some(it) and not out.has(it) }
}

spec fn can_do_without(options: [List<Int>], out: [Int]) -> Bool {
  any ids: List<Int?> { does_without(options, out, ids) }
}

spec fn is_best_of_branch(
  exam: ExamDetails,
  listed: [Piece],
  undecided: [Int],
  out: [Int],
  options: [List<Int>],
  found: Lineup,
) -> Bool {
  is_measured(exam, listed, found)
    and agrees(listed, undecided, out, found.out)
    and can_do_without(options, found.out)
    and every other: List<Int> {
      if agrees(listed, undecided, out, other) and can_do_without(options, other) {
        is_as_good(exam, listed, found.out, other)
      }
    }
}

// Carries what the search knows of ids over to requirements and pieces.
proof fn lineups_are_the_branch(
  requirements: [Requirement],
  listed: [Piece],
  accepted: [Piece],
  undecided: [Int],
  waiting: [Int],
  options: [List<Int>],
  set: [Int],
) {
  require assessment.are_options(requirements, accepted, options)
  require every piece in accepted { listed.has(piece) }
  require every piece in listed {
    accepted.has(piece) != piece.is_waiting()
      and waiting.has(piece.id) == piece.is_waiting()
      and undecided.has(piece.id) == is_optional(piece)
  }

  claim is_lineup(requirements, listed, set)
    == (agrees(listed, undecided, waiting, set) and can_do_without(options, set))

  prove every chosen: List<Piece> {
    if agrees(listed, undecided, waiting, set)
        and meets_all(requirements, kept(listed, set), chosen) {
      can_do_without(options, set)
    }
  } by {
    prove does_without(options, set, chosen.map(piece => some(piece.id)))
  }

  prove every ids: List<Int?> {
    if does_without(options, set, ids) {
      any chosen: List<Piece> { meets_all(requirements, kept(listed, set), chosen) }
    }
  } by {
    spec found = assessment.chosen_by(requirements, accepted, ids)
    assessment.arrangement_is_choice(requirements, accepted, options, ids)
    prove every piece in found { piece is not none }
    if accepted.is_empty() {
      prove meets_all(requirements, kept(listed, set), accepted)
    } else {
      prove meets_all(requirements, kept(listed, set), found.map(piece => piece else accepted[0]))
    }
  }
}
