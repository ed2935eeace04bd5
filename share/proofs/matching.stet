// Why the arrangement that `best` ends with can't be beaten. This is the easy half of König's
// theorem.
part of matching

// Each requirement that another arrangement meets is paired with a different one that ours meets.
proof fn cannot_be_beaten(options: [List<Int>], pieces: [Int?], group: [Bool], other: [Int?]) {
  require is_arrangement(options, pieces),
    is_arrangement(options, other),
    group.size == options.size
  require every r in 0..options.size { pieces[r] is not none or group[r] }
  require every r in 0..options.size {
    if group[r] { is_blocked(options, pieces, group, r) }
  }

  claim count_met(other) <= count_met(pieces)

  theirs = met_positions(other, other.size)
  ours = met_positions(pieces, pieces.size)
  prove every r in 0..options.size {
    if other[r] is not none and group[r] {
      0 <= partner(pieces, group, other, r) < pieces.size
        and group[partner(pieces, group, other, r)]
        and pieces[partner(pieces, group, other, r)] == other[r]
    }
  }

  prove every r in theirs { ours.has(partner(pieces, group, other, r)) }
  prove theirs.all_distinct(r => partner(pieces, group, other, r))
  pigeonhole(theirs, r => partner(pieces, group, other, r), ours)
}

// A requirement outside the group is its own partner. For one inside, it's the member of the group
// that we gave the same piece to.
spec fn partner(pieces: [Int?], group: [Bool], other: [Int?], r: Int) -> Int {
  if 0 <= r < min(group.size, other.size) and group[r] { pieces.find(other[r]) else r } else { r }
}

// The positions of the met requirements, among the first `size`.
spec fn met_positions(pieces: [Int?], size: Int) -> [Int] {
  require 0 <= size <= pieces.size
  claim result.size == count_met(pieces[..size])
  claim every r in result { 0 <= r < size and pieces[r] is not none }
  claim every r in 0..size { pieces[r] is none or result.has(r) }
  claim result.all_distinct(r => r)

  if size == 0 { return [] }
  earlier = met_positions(pieces, size - 1)
  if pieces[size - 1] is none { earlier } else { earlier + [size - 1] }
}
