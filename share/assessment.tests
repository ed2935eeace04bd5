import random
import ./matching { as_options, FewRequirements, most_met_by_trial }
import ./playing_time { Length }
import ./repertoire { max_pieces, PieceDetails }
import ./syllabus { max_requirements, Wording }

const any_time = ExamDetails { title: "Piano" }

// Requirements are numbered from 10, so that an id can't be mistaken for a position.
fn requirements_for(options: [List<Int>]) -> List<Requirement> {
  List.filled_by(options.size, r => Requirement { id: 10 + r, wording: Wording { name: "Any" } })
}

// Makes reviewed pieces 1 to 6, of five minutes each, ticked so that requirement r could use
// `options[r]`.
fn pieces_for(options: [List<Int>]) -> List<Piece> {
  details = PieceDetails { composer: "Satie", title: "Any", length: Length { seconds: 300 } }
  var pieces = List.filled_by(6, at => Piece { id: at + 1, details, standing: :reviewed })
  for r, ids in options {
    for id in ids { pieces[id - 1].set_tick(10 + r, true) }
  }

  pieces
}

fn assessed(options: [List<Int>], exam: ExamDetails = any_time) -> Assessment {
  assess(exam, requirements_for(options), pieces_for(options))
}

fn ids_in(shortage: Shortage) -> (List<Int>, List<Int>) {
  (shortage.requirements.map(it => it.id), shortage.pieces.map(it => it.id))
}

test "separate shortages are told apart, and a requirement with a way out isn't in one" {
  found = assessed([[1], [], [1, 2], [2, 3], [2], [4], [4], [4]])
  expect found.shortages.map(ids_in) == [([10, 12, 14], [1, 2]), ([11], []), ([15, 16, 17], [4])]
  expect found.shortages.map(it => it.missing_count()) == [1, 1, 2]
  expect found.met_count() == 4 and found.verdict() is :falls_short
}

test "a tick for a requirement that was removed counts for nothing" {
  found = assess(any_time, requirements_for([[]]), pieces_for([[], [1]]))
  expect found.met_count() == 0 and found.counted_as(1) is none
}

test "every piece adds to the time, and a program may be exactly at a limit" {
  expect assessed([[1]]).seconds == 1_800
  exactly = ExamDetails { ..any_time, min_minutes: 30, max_minutes: 30 }
  expect assessed([[1]], exam: exactly).verdict() is :ready
  expect timing_for(exactly, 1_799) == :under(1) and timing_for(exactly, 1_801) == :over(1)
  expect assessed([[1]], exam: ExamDetails { ..any_time, min_minutes: 31 }).verdict() is :too_short
  expect assessed([[1]], exam: ExamDetails { ..any_time, max_minutes: 29 }).verdict() is :too_long
  expect assessed([]).verdict() is :no_requirements
}

test "a piece that waits stops a program from being ready, and changes no other verdict" {
  var pieces = pieces_for([[1]])
  pieces[5] = each(
    Piece { ..pieces[5], standing: :proposed },
    Piece { ..pieces[5], changed_from: Length { seconds: 301 } },
  )
  one = requirements_for([[1]])
  expect assess(any_time, one, pieces).verdict() is :awaiting_review
  expect assess(ExamDetails { ..any_time, min_minutes: 31 }, one, pieces).verdict() is :too_short
  expect assess(ExamDetails { ..any_time, max_minutes: 29 }, one, pieces).verdict() is :too_long
  expect assess(any_time, requirements_for([[1], []]), pieces).verdict() is :falls_short
  expect assess(any_time, [], pieces).verdict() is :no_requirements
}

test "a reserve counts for nothing, and is named by the shortage that it could help" {
  options: List<List<Int>> = [[1, 2], [1, 3, 4], [5], [6]]
  var pieces = pieces_for(options).reversed()
  for edit piece in pieces { piece.is_reserve = piece.id is 2..=5 }

  found = assess(any_time, requirements_for(options), pieces)
  expect found.met_count() == 2 and found.seconds == 600
  expect found.shortages.map(ids_in) == [([10, 11], [1]), ([12], [])]
  expect found.shortages.map(it => it.left_out.map(piece => piece.id)) == [[2, 3, 4], [5]]
  expect spare_pieces(requirements_for(options), pieces).is_empty()
}

test "a waiting reserve is to review, and doesn't stop a program from being ready" {
  var pieces = pieces_for([[1]])
  pieces[5] = Piece { ..pieces[5], standing: :proposed, is_reserve: true }
  found = assess(any_time, requirements_for([[1]]), pieces)
  expect found.verdict() is :ready and found.to_review == 1
}

test "a marked piece counts as marked, unless it's in reserve or its requirement has gone" {
  options: List<List<Int>> = [[1, 2], [3, 4], [2]]
  var pieces = pieces_for(options)
  (pieces[1].meant_for, pieces[3].meant_for) = (12, 11)
  two = requirements_for(options[..2])
  expect assess(any_time, two, pieces).matches.map(it => it.piece?.id) == [1, 4]
  pieces[3].is_reserve = true
  expect assess(any_time, two, pieces).matches.map(it => it.piece?.id) == [1, 3]
}

test "shortages account for all that's unmet, and name every piece" (drawn: FewRequirements) {
  options = as_options(drawn)
  found = assessed(options)
  expect found.shortages.sum(it => it.missing_count()) == options.size - most_met_by_trial(options)
  for shortage in found.shortages {
    expect shortage.missing_count() > 0
    wanted = Set.of(shortage.requirements.flat_map(it => copy options[it.id - 10]))
    expect Set.of(shortage.pieces.map(it => it.id)) == wanted
  }
}

test "a new piece helps just if it's for a requirement in a shortage" (drawn: FewRequirements) {
  options = as_options(drawn)
  named = assessed(options).shortages.flat_map(it => ids_in(it).0)
  for r in 0..options.size {
    var with_new = copy options
    with_new[r].push(6)
    expect named.has(10 + r) == (most_met_by_trial(with_new) > most_met_by_trial(options))
  }
}

test "a piece is spare just if as many are met without it" (drawn: FewRequirements) {
  options = as_options(drawn)
  spare = spare_pieces(requirements_for(options), pieces_for(options)).map(it => it.id)
  for id in 1..=6 {
    expect spare.has(id) == (most_met_by_trial(options, taken: [id]) == most_met_by_trial(options))
  }
}

test "the playing order doesn't change what a piece counts for" (drawn: FewRequirements) {
  options = as_options(drawn)
  backward = assess(any_time, requirements_for(options), pieces_for(options).reversed())
  expect backward.matches == assessed(options).matches
}

test "the largest program is matched, even if each requirement displaces all the earlier ones" {
  requirements = List.filled_by(24, id => Requirement { id, wording: Wording { name: "Any" } })
  details = PieceDetails { composer: "Satie", title: "Any", length: Length { seconds: 36_000 } }
  ticks = List.filled_by(24, id => id)
  pieces = List.filled_by(40, id => Piece { id, details, standing: :reviewed, ticks })
  found = assess(any_time, requirements, pieces)
  expect found.met_count() == 24 and found.seconds == 1_440_000
  expect spare_pieces(requirements, pieces).size == 40
  expect assess(any_time, requirements, pieces[..23]).shortages.map(it => it.missing_count()) == [1]
}

// ## Larger programs

// Draws up to the most requirements and pieces that are allowed, with their ids in no order. Ticks
// are sparse, which gives long chains and several shortages. Some are for removed requirements.
fn drawn_program(seed: u32) -> (List<Requirement>, List<Piece>) {
  var rng = random.new(seed)
  ids = List.filled_by(max_requirements + 2, at => 10 + at)
  requirements = rng.sample(ids, rng.between(7, max_requirements).to_size_clamped())
    .map(id => Requirement { id, wording: Wording { name: "Any" } })
  details = PieceDetails { composer: "Satie", title: "Any", length: Length { seconds: 300 } }
  var pieces = List.filled_by(rng.between(1, max_pieces), id => Piece { id, details })
  for id in ids {
    for _ in 0..rng.between(1, 2) { pieces[rng.below(pieces.size)].set_tick(id, true) }
  }

  rng.shuffle(edit pieces)
  (requirements, pieces)
}

// Returns those that share a piece with `first`, directly or through others, in the chair's order.
fn rivals_of(first: Requirement, competing: [Requirement], pieces: [Piece]) -> List<Requirement> {
  var rivals: List<Requirement> = [first]
  loop {
    wanted = pieces.filter(piece => rivals.any(it => piece.ticks.has(it.id)))
    more = competing.filter(it => it == first or wanted.any(piece => piece.ticks.has(it.id)))
    if more == rivals { return rivals }
    rivals = more
  }
}

test "shortages can't be split further, and follow the chair's order" (seed: u32) {
  (requirements, pieces) = drawn_program(seed)
  found = assess(any_time, requirements, pieces)
  competing = found.matches.filter(it => it.is_competing).map(it => copy it.requirement)
  var expected = List<Shortage>()
  for first in competing {
    rivals = rivals_of(first, competing, pieces)
    wanted = pieces.filter(piece => rivals.any(it => piece.ticks.has(it.id)))
    if rivals[0] == first {
      expected.push(Shortage { requirements: rivals, pieces: wanted, left_out: [] })
    }
  }

  expect found.shortages == expected
  expect found.shortages.sum(it => it.missing_count()) == requirements.size - found.met_count()
}

// Marks about half of the pieces, each for a requirement of its own.
pub fn with_marks(unmarked: [Piece], seed: u32) -> List<Piece> {
  var rng = random.stream(seed, 2), pieces: List<Piece> = unmarked
  for at, piece in unmarked {
    mark = piece.ticks.get(rng.below(2))
    if not pieces.any(it => it.meant_for == mark) { pieces[at].meant_for = mark }
  }

  pieces
}

test "marks change neither how many requirements are met, nor which compete" (seed: u32) {
  (requirements, pieces) = drawn_program(seed)
  plain = assess(any_time, requirements, pieces)
  marked = assess(any_time, requirements, with_marks(pieces, seed))
  expect marked.met_count() == plain.met_count() and marked.verdict() == plain.verdict()
  expect marked.shortages.map(ids_in) == plain.shortages.map(ids_in)
}

test "neither the playing order nor a lock changes what a piece counts for" (seed: u32) {
  (requirements, unmarked) = drawn_program(seed)
  pieces = if each(false, true) { with_marks(unmarked, seed) } else { unmarked }
  var rng = random.stream(seed, 1), changed = copy pieces
  rng.shuffle(edit changed)
  for edit piece in changed { piece.set_locked(rng.chance(0.5)) }

  expect assess(any_time, requirements, changed).matches.map(it => it.piece?.id)
    == assess(any_time, requirements, pieces).matches.map(it => it.piece?.id)
}

fn counted(seed: u32) -> Text {
  (requirements, pieces) = drawn_program(seed)
  assess(any_time, requirements, pieces).matches
    .map(it => if it.piece is some(piece) { "{piece.id}" } else { "-" })
    .join(" ")
}

// A closed exam's sheets are worked out afresh each time, so a new way to pick among equally good
// matchings would change them. These answers were recorded before there were marks.
test "a program without marks is matched as it always was" {
  expect counted(0) == "9 20 18 6 10 0 5 - 14 4 21 15 8 7 - 12 -"
  expect counted(1) == "17 10 18 9 8 4 11 - - 7 0 12 - - - - - - -"
  expect counted(2) == "19 16 6 10 2 0 1 3"
  expect counted(3) == "0 8 14 6 21 9 7 13 15 11 24 - - 18 10 1 20 - -"
  expect assessed([[1, 2, 3], [1, 2, 3], [1, 2, 3, 4]]).matches.map(it => it.piece?.id) == [3, 2, 1]
}
