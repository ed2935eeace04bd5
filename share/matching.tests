// Tries every way of giving out the pieces, and returns the most requirements that any of them
// meets.
pub fn most_met_by_trial(options: [List<Int>], taken: [Int] = []) -> Int {
  first = options.first() else return 0
  var most = most_met_by_trial(options[1..], taken: taken)
  for piece in first {
    if taken.has(piece) { continue }
    most = max(most, 1 + most_met_by_trial(options[1..], taken: taken + [piece]))
  }

  most
}

// With so few pieces, generated requirements often want the same ones.
pub type FewPieces = Int where 1 <= it <= 5
pub type FewOptions = List<FewPieces> where it.size <= 3
pub type FewRequirements = List<FewOptions> where it.size <= 6

pub fn as_options(drawn: FewRequirements) -> List<List<Int>> {
  drawn.map(pieces => pieces.map(piece => Int(piece)))
}

test "a piece that was given out too early is handed on" {
  expect best([[1, 2], [2, 3], [1]]).pieces == [2, 3, 1]
}

test "one piece doesn't satisfy two requirements" {
  expect best([[7], [7], [8]])
    == Matching { pieces: [7, none, 8], is_competing: [true, true, false] }
}

test "an arrangement is only disturbed to meet more" {
  expect best_from([[1], [1, 2], [2]], [none, 1, 2])
    == Matching { pieces: [none, 1, 2], is_competing: [true, true, true] }
  expect best_from([[1], [1, 2], [3, 4]], [none, 1, 4]).pieces == [1, 2, 4]
}

expect best([]) == Matching { pieces: [], is_competing: [] }
expect best([[]]) == Matching { pieces: [none], is_competing: [true] }

test "as many requirements are met as by trying every arrangement" (drawn: FewRequirements) {
  options = as_options(drawn)
  expect best(options).met_count() == most_met_by_trial(options)
}

test "a requirement competes just if a best arrangement can leave it out" (drawn: FewRequirements) {
  options = as_options(drawn)
  for requirement, is_competing in best(options).is_competing {
    others = options[..requirement] + options[requirement + 1..]
    expect is_competing == (most_met_by_trial(others) == most_met_by_trial(options))
  }
}

test "a piece can be left out just if the others meet every requirement" (drawn: FewRequirements) {
  options = as_options(drawn)
  var found = Complete.of(options)
  for last in 0..=5 {
    if last > 0 { found = found?.without(last) }
    taken = List.filled_by(last, at => at + 1)
    expect (found is not none) == (most_met_by_trial(options, taken: taken) == options.size)
  }
}
