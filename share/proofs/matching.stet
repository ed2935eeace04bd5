// Why the arrangement that `best` ends with can't be beaten. This is the easy half of König's
// theorem.
part of matching

// Each requirement that another arrangement meets is paired with a different one that ours meets.
proof fn cannot_be_beaten(options: [List<Int>], pieces: [Int?], group: [Bool], other: [Int?]) {
  require is_arrangement(options, pieces),
    is_arrangement(options, other),
    group.size == options.size
  require every r in 0..options.size { pieces[r] is not none or group[r] }
  require every r in 0..options.size {
    if group[r] { is_blocked(options, pieces, group, r) }
  }

  claim count_met(other) <= count_met(pieces)

  theirs = met_positions(other, other.size)
  ours = met_positions(pieces, pieces.size)
  prove every r in 0..options.size {
    if other[r] is not none and group[r] {
      0 <= partner(pieces, group, other, r) < pieces.size
        and group[partner(pieces, group, other, r)]
        and pieces[partner(pieces, group, other, r)] == other[r]
    }
  }

  prove every r in theirs { ours.has(partner(pieces, group, other, r)) }
  prove theirs.all_distinct(r => partner(pieces, group, other, r))
  pigeonhole(theirs, r => partner(pieces, group, other, r), ours)
}

// A requirement outside the group is its own partner. For one inside, it's the member of the group
// that we gave the same piece to.
spec fn partner(pieces: [Int?], group: [Bool], other: [Int?], r: Int) -> Int {
  if 0 <= r < min(group.size, other.size) and group[r] { pieces.find(other[r]) else r } else { r }
}

// The positions of the met requirements, among the first `size`.
spec fn met_positions(pieces: [Int?], size: Int) -> [Int] {
  require 0 <= size <= pieces.size
  claim result.size == count_met(pieces[..size])
  claim every r in result { 0 <= r < size and pieces[r] is not none }
  claim every r in 0..size { pieces[r] is none or result.has(r) }
  claim result.all_distinct(r => r)

  if size == 0 { return [] }
  earlier = met_positions(pieces, size - 1)
  if pieces[size - 1] is none { earlier } else { earlier + [size - 1] }
}

// ## Why any competing requirement could be the one that goes without

proof fn competing_can_be_left_out(options: [List<Int>], pieces: [Int?], is_competing: [Bool]) {
  require is_arrangement(options, pieces), is_competing.size == options.size
  require has_no_bystander(options, pieces, is_competing)

  claim every r in 0..options.size {
    if is_competing[r] { can_be_left_out(options, pieces, r) }
  }

  unmet = pieces.map(piece => piece is none)
  prove every r in 0..options.size {
    if unmet[r] { can_yield(options, pieces, unmet, r) }
  } by {
    prove yields(options, pieces, unmet, pieces, r)
  }

  grow(options, pieces, is_competing, unmet)
}

// `other` leaves this requirement out, and only moves pieces within the group.
spec fn yields(options: [List<Int>], pieces: [Int?], group: [Bool], other: [Int?], r: Int) -> Bool {
  leaves_out(options, pieces, other, r)
    and group.size == pieces.size == other.size
    and every at in 0..pieces.size { group[at] or other[at] == pieces[at] }
}

spec fn can_yield(options: [List<Int>], pieces: [Int?], group: [Bool], r: Int) -> Bool {
  any other: List<Int?> { yields(options, pieces, group, other, r) }
}

// Adds each requirement whose piece the group wants, until it's closed.
proof fn grow(options: [List<Int>], pieces: [Int?], is_competing: [Bool], group: [Bool]) {
  require is_arrangement(options, pieces), is_competing.size == options.size == group.size
  require has_no_bystander(options, pieces, is_competing)
  require every r in 0..options.size { group[r] or pieces[r] is not none }
  require every r in 0..options.size {
    if group[r] { can_yield(options, pieces, group, r) }
  }

  decreases group.count(is_in => not is_in)

  claim every r in 0..options.size {
    if is_competing[r] { can_be_left_out(options, pieces, r) }
  }

  prove every asker in 0..options.size {
    every holder in 0..options.size {
      if group[asker] and not group[holder] and wants_piece_of(options, pieces, asker, holder) {
        every r in 0..options.size {
          if is_competing[r] { can_be_left_out(options, pieces, r) }
        }
      }
    }
  } by {
    holder_can_yield(options, pieces, group, asker, holder)
    grow(options, pieces, is_competing, group.with_item_at(holder, true))
  }

  prove if is_closed(options, pieces, is_competing, group) {
    every r in 0..options.size {
      if is_competing[r] { group[r] }
    }
  }
}

// With the asker left out, the holder can hand it its piece.
proof fn holder_can_yield(
  options: [List<Int>],
  pieces: [Int?],
  group: [Bool],
  asker: Int,
  holder: Int,
) {
  require is_arrangement(options, pieces), group.size == options.size
  require 0 <= asker < options.size, 0 <= holder < options.size
  require group[asker], not group[holder], wants_piece_of(options, pieces, asker, holder)
  require every r in 0..options.size {
    if group[r] { can_yield(options, pieces, group, r) }
  }

  spec grown = group.with_item_at(holder, true)
  claim every r in 0..options.size {
    if grown[r] { can_yield(options, pieces, grown, r) }
  }

  prove every other: List<Int?> {
    if yields(options, pieces, group, other, asker) { can_yield(options, pieces, grown, holder) }
  } by {
    spec handed = other.with_item_at(holder, none).with_item_at(asker, pieces[holder])
    prove yields(options, pieces, grown, handed, holder)
  }

  prove every r in 0..options.size {
    every other: List<Int?> {
      if yields(options, pieces, group, other, r) { yields(options, pieces, grown, other, r) }
    }
  }
}
