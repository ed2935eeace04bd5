// Why a group of competing requirements has too few pieces.
part of assessment

// The shortage has the requirements at these positions, and the pieces that are ticked for them.
spec fn names(
  shortage: Shortage,
  requirements: [Requirement],
  pieces: [Piece],
  group: [Int],
) -> Bool {
  shortage.requirements.size == group.size
    and every i, r in group {
      0 <= r < requirements.size and shortage.requirements[i] == requirements[r]
    }
    and every piece in shortage.pieces { pieces.has(piece) }
    and every piece in pieces {
      shortage.pieces.has(piece) == any r in group { piece.ticks.has(requirements[r].id) }
    }
    and if pieces.all_distinct(it => it.id) { shortage.pieces.all_distinct(it => it.id) }
}

// Each match has its own requirement, and at most one piece, which is ticked for it and its alone.
spec fn are_sound(matches: [Match], requirements: [Requirement], pieces: [Piece]) -> Bool {
  matches.size == requirements.size
    and every r, found in matches { found.requirement == requirements[r] }
    and every found in matches {
      if found.piece is some(piece) { pieces.has(piece) and piece.ticks.has(found.requirement.id) }
    }
    and every a, first in matches {
      every b, second in matches {
        a == b or first.piece is none or first.piece?.id != second.piece?.id
      }
    }
}

// Carries what's known of positions and ids over to requirements and pieces.
proof fn rivalries_explain(
  requirements: [Requirement],
  pieces: [Piece],
  options: [List<Int>],
  best: matching.Matching,
  matches: [Match],
  groups: [List<Int>],
  shortages: [Shortage],
) {
  require have_distinct_ids(requirements, pieces), are_sound(matches, requirements, pieces)
  require options.size == matches.size == best.pieces.size == best.is_competing.size,
    shortages.size == groups.size
  require every r, found in matches {
    found.piece?.id == best.pieces[r] and found.is_competing == best.is_competing[r]
  }

  require every r in 0..requirements.size {
    every piece in pieces {
      if piece.ticks.has(requirements[r].id) { options[r].has(piece.id) }
    }
  }

  require every g, group in groups {
    rivalries.is_rivalry(options, best, group) and names(shortages[g], requirements, pieces, group)
  }

  require every r, found in matches {
    if found.is_competing {
      any group in groups { group.has(r) }
    }
  }

  require every i in 0..groups.size {
    every j in 0..i {
      every r in groups[i] { not groups[j].has(r) }
    }
  }

  claim explain(shortages, matches, requirements, pieces)

  prove every g, group in groups { holds_all(matches, group, shortages[g].pieces) }
  prove every g, group in groups {
    every r in 0..matches.size {
      shortages[g].requirements.has(requirements[r]) == group.has(r)
    }
  }

  prove every g, group in groups {
    group.size - shortages[g].pieces.size == group.count(r => matches[r].piece is none)
  } by {
    held_pieces_pair_off(requirements, pieces, matches, group, shortages[g])
  }

  prove every shortage in shortages { is_real(shortage, requirements, pieces) }
  prove every g, group in groups {
    group.count(r => matches[r].piece is none)
      == matches.count(it => it.piece is none and shortages[g].requirements.has(it.requirement))
  } by {
    same_unmet(matches, group, shortages[g].requirements)
  }

  prove every i in 0..groups.size {
    every j in 0..i { are_separate(shortages[i], shortages[j]) }
  }
}

// Each of these pieces counts for one of the group.
spec fn holds_all(matches: [Match], group: [Int], wanted: [Piece]) -> Bool {
  every r in group { 0 <= r < matches.size } and every piece in wanted {
    any r in group { matches[r].piece?.id == piece.id }
  }
}

// A group's pieces pair off with its met requirements, which leaves its unmet ones over.
proof fn held_pieces_pair_off(
  requirements: [Requirement],
  pieces: [Piece],
  matches: [Match],
  group: [Int],
  shortage: Shortage,
) {
  require pieces.all_distinct(it => it.id), are_sound(matches, requirements, pieces)
  require group.all_distinct(r => r),
    names(shortage, requirements, pieces, group),
    holds_all(matches, group, shortage.pieces)

  claim group.size - shortage.pieces.size == group.count(r => matches[r].piece is none)

  met = group.filter(r => matches[r].piece is not none)
  held_ids = met.map(r => matches[r].piece?.id)
  wanted_ids = shortage.pieces.map(it => some(it.id))
  prove met.all_distinct(r => r)
  prove held_ids.all_distinct(id => id)
  prove every r in met {
    matches[r].piece is some(piece) and shortage.pieces.has(piece)
  }

  same_size(held_ids, wanted_ids)
}

proof fn same_unmet(matches: [Match], group: [Int], named: [Requirement]) {
  require matches.all_distinct(it => it.requirement.id), group.all_distinct(r => r)
  require every r in group { 0 <= r < matches.size }
  require every r, found in matches { named.has(found.requirement) == group.has(r) }

  claim group.count(r => matches[r].piece is none)
    == matches.count(it => it.piece is none and named.has(it.requirement))

  same_size(
    group.filter(r => matches[r].piece is none).map(r => matches[r]),
    matches.filter(it => it.piece is none and named.has(it.requirement)),
  )
}

proof fn same_size<T: Exact>(a: [T], b: [T]) {
  require a.all_distinct(x => x), b.all_distinct(x => x)
  require every x in a { b.has(x) }, every x in b { a.has(x) }

  claim a.size == b.size

  pigeonhole(a, x => x, b)
  pigeonhole(b, x => x, a)
}

// `options` lists just the pieces that are ticked for each requirement.
pub spec fn are_options(
  requirements: [Requirement],
  pieces: [Piece],
  options: [List<Int>],
) -> Bool {
  options.size == requirements.size
    and every r in 0..requirements.size {
      every piece in pieces {
        if piece.ticks.has(requirements[r].id) { options[r].has(piece.id) }
      }
    }
    and every r in 0..requirements.size {
      every id in options[r] {
        any piece in pieces { piece.id == id and piece.ticks.has(requirements[r].id) }
      }
    }
}

// The pieces that an arrangement of ids stands for.
pub spec fn chosen_by(requirements: [Requirement], pieces: [Piece], ids: [Int?]) -> List<Piece?> {
  require ids.size == requirements.size

  range_list(0, ids.size).map(
    r => pieces.first_where(piece => piece.id == ids[r] and piece.ticks.has(requirements[r].id))
  )
}

pub proof fn arrangement_is_choice(
  requirements: [Requirement],
  pieces: [Piece],
  options: [List<Int>],
  ids: [Int?],
) {
  require are_options(requirements, pieces, options), matching.is_arrangement(options, ids)

  spec chosen = chosen_by(requirements, pieces, ids)
  claim meets_some(requirements, pieces, chosen)
  claim chosen.map(piece => piece?.id) == ids
  claim chosen.count(piece => piece is not none) == matching.count_met(ids)
}

proof fn left_out_goes_without(
  requirements: [Requirement],
  pieces: [Piece],
  options: [List<Int>],
  ids: [Int?],
  r: Int,
) {
  require are_options(requirements, pieces, options), matching.can_be_left_out(options, ids, r)

  claim can_go_without(requirements, pieces, r, matching.count_met(ids))

  prove every other: List<Int?> {
    if matching.leaves_out(options, ids, other, r) {
      can_go_without(requirements, pieces, r, matching.count_met(ids))
    }
  } by {
    arrangement_is_choice(requirements, pieces, options, other)
  }
}

proof fn best_is_most_met(
  requirements: [Requirement],
  pieces: [Piece],
  options: [List<Int>],
  ids: [Int?],
) {
  require are_options(requirements, pieces, options), matching.is_arrangement(options, ids)
  require every other: List<Int?> {
    if matching.is_arrangement(options, other) {
      matching.count_met(other) <= matching.count_met(ids)
    }
  }

  claim is_most_met(requirements, pieces, matching.count_met(ids))

  arrangement_is_choice(requirements, pieces, options, ids)
  prove every chosen: List<Piece?> {
    if meets_some(requirements, pieces, chosen) {
      chosen.count(piece => piece is not none) <= matching.count_met(ids)
    }
  } by {
    prove matching.is_arrangement(options, chosen.map(piece => piece?.id))
  }
}

// `marks` has a piece that's marked for each requirement, if there's one.
spec fn are_marks(requirements: [Requirement], pieces: [Piece], marks: [Int?]) -> Bool {
  marks.size == requirements.size and every r, mark in marks {
    if mark is some(id) {
      any piece in pieces { piece.id == id and piece.meant_for == requirements[r].id }
    } else {
      every piece in pieces { piece.meant_for != requirements[r].id }
    }
  }
}

// Carries what's known of marked ids over to marked pieces.
proof fn followed_marks_count(
  requirements: [Requirement],
  pieces: [Piece],
  options: [List<Int>],
  marks: [Int?],
  ids: [Int?],
  matches: [Match],
) {
  require have_distinct_marks(pieces), are_sound(matches, requirements, pieces)
  require are_options(requirements, pieces, options), are_marks(requirements, pieces, marks)
  require matches.map(it => it.piece?.id) == ids, marking.follows_what_it_can(options, marks, ids)

  claim goes_by_marks(matches, requirements, pieces)

  prove every r in 0..marks.size {
    every piece in pieces {
      (piece.meant_for == requirements[r].id) == (marks[r] == piece.id)
    }
  }

  prove every r in 0..matches.size {
    every chosen: List<Piece?> {
      if meets_some(requirements, pieces, chosen) and also_follows_mark(matches, chosen, r) {
        matches[r].piece == chosen[r]
          or chosen.count(piece => piece is not none) < matches.count(it => it.piece is not none)
      }
    }
  } by {
    spec other = chosen.map(piece => piece?.id)
    prove matching.is_arrangement(options, other)
    prove marking.also_follows(marks, ids, other, r)
  }
}
