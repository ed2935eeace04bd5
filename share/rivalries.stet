// Splits the competing requirements into groups that have no piece in common, since each of those
// is a separate problem. As in matching.stet, requirements go by their positions.
part proofs/rivalries

import ./grouping
import ./matching
import ./matching { Matching }

// These requirements hold every piece that any of them could use, and one is still unmet.
pub spec fn is_rivalry(options: [List<Int>], best: Matching, group: [Int]) -> Bool {
  best.pieces.size == options.size == best.is_competing.size
    and every r in group { 0 <= r < options.size and best.is_competing[r] }
    and group.all_distinct(r => r)
    and every r in group {
      every piece in options[r] {
        any holder in group { best.pieces[holder] == some(piece) }
      }
    }
    and any r in group { best.pieces[r] is none }
}

// What `matching.best_from` claims of its result.
pub spec fn is_settled(options: [List<Int>], best: Matching) -> Bool {
  matching.is_arrangement(options, best.pieces)
    and best.is_competing.size == options.size
    and every r in 0..options.size {
      if best.is_competing[r] {
        matching.is_blocked(options, best.pieces, best.is_competing, r)
      }
    }
    and matching.has_no_bystander(options, best.pieces, best.is_competing)
}

pub fn of(options: [List<Int>], best: Matching) -> List<List<Int>> {
  proved require is_settled(options, best)

  claim every group in result { is_rivalry(options, best, group) }

  // Each competing requirement is in just one group.
  claim every r in 0..options.size {
    if best.is_competing[r] {
      any group in result { group.has(r) }
    }
  }

  claim every i in 0..result.size {
    every j in 0..i {
      every r in result[i] { not result[j].has(r) }
    }
  }

  positions = List.filled_by(options.size, r => r)
  wants_from = positions.map(r => positions.filter(holder => {
    best.is_competing[r] and best.pieces[holder] is some(piece) and options[r].has(piece)
  }))

  leaders = grouping.leaders(wants_from)
  proof each_leads_a_rivalry(options, best, wants_from, leaders)
  firsts = positions.filter(r => best.is_competing[r] and leaders[r] == r)
  groups = firsts.map(first => grouping.members(leaders, first))
  prove every r in 0..options.size {
    if best.is_competing[r] {
      any group in groups { group.has(r) }
    }
  } by {
    prove positions[leaders[r]] == leaders[r]
    prove firsts.find(leaders[r]) is some(i) and groups[i].has(r)
  }

  groups
}
