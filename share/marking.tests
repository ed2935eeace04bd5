import random
import ./matching { as_options, FewRequirements }

test "a marked piece counts as marked, and the others are arranged around it" {
  expect arrange([[1, 3], [1, 2], [3, 5]], [none, none, none]) == [1, 2, 3]
  expect arrange([[1, 3], [1, 2], [3, 5]], [none, 1, none]) == [3, 1, 5]
}

test "a mark moves no piece that it needn't" {
  options: List<List<Int>> = [[1, 2, 3, 4], [1, 2, 3], [1, 2, 3]]
  expect arrange(options, [none, none, none]) == [3, 2, 1]
  expect arrange(options, [none, 2, none]) == [3, 2, 1]
  expect arrange(options, [4, none, none]) == [4, 2, 1]
}

test "marks choose which of the competing requirements goes without" {
  expect arrange([[1, 3], [1], [3]], [none, 1, 3]) == [none, 1, 3]
}

test "a mark that would cost a requirement is passed over, and the others are still followed" {
  expect arrange([[1, 3], [1, 2, 4], [3], [5, 6]], [none, 1, none, 6]) == [1, 2, 3, 6]
}

test "of two marks that can't both be followed, the earlier requirement's is" {
  options: List<List<Int>> = [[1, 2], [3, 4], [2, 4]]
  expect arrange(options, [none, 4, none]) == [1, 4, 2]
  expect arrange(options, [2, 4, none]) == [2, 3, 4]
}

fn every_arrangement(options: [List<Int>]) -> List<List<Int?>> {
  var found: List<List<Int?>> = [[]]
  for ids in options {
    choices = ids.map(id => some(id)) + [none]
    found = found.flat_map(
      earlier => choices.filter(it => it is none or not earlier.has(it)).map(it => earlier + [it])
    )
  }

  found
}

// The higher is the better: first the requirements that are met, and then each mark in turn.
fn rank(marks: [Int?], pieces: [Int?]) -> (Int, List<Bool>) {
  is_followed = List.filled_by(marks.size, r => marks[r] is not none and pieces[r] == marks[r])
  (pieces.count(it => it is not none), is_followed)
}

test "marks are followed as by trying every arrangement" (drawn: FewRequirements, seed: u32) {
  options = as_options(drawn)
  var rng = random.new(seed)
  marks = options.map(ids => ids.get(rng.below(4)))
  (found, all) = (arrange(options, marks), every_arrangement(options))
  expect all.has(found) and rank(marks, found) == all.map(it => rank(marks, it)).max()
}
