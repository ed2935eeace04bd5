// Why each group of competing requirements has one that's unmet.
part of rivalries

proof fn each_leads_a_rivalry(
  options: [List<Int>],
  best: Matching,
  wants_from: [List<Int>],
  leaders: [Int],
) {
  require is_settled(options, best), wants_from.size == options.size
  require every r in 0..options.size {
    every holder in 0..options.size {
      wants_from[r].has(holder)
        == (best.is_competing[r] and matching.wants_piece_of(options, best.pieces, r, holder))
    }
  }

  require grouping.are_leaders(wants_from, leaders), grouping.keeps_together(wants_from, leaders)

  claim every r in 0..options.size { best.is_competing[leaders[r]] == best.is_competing[r] }
  claim every leader in 0..options.size {
    every group: List<Int> {
      if best.is_competing[leader]
          and leaders[leader] == leader
          and grouping.is_led_by(leaders, leader, group) {
        is_rivalry(options, best, group)
      }
    }
  }

  // No link leads from a competing requirement to one that isn't.
  prove grouping.keeps_together(wants_from, best.is_competing.map(it => Int(it)))

  // If a group had none that's unmet, the others would be closed without it.
  prove every leader in 0..options.size {
    if best.is_competing[leader] and leaders[leader] == leader {
      any r in 0..options.size { leaders[r] == leader and best.pieces[r] is none }
    }
  } by {
    spec others = leaders.map(it => it != leader)
    prove matching.is_closed(options, best.pieces, best.is_competing, others)
  }
}
