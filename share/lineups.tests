import random
import ./matching { most_met_by_trial }
import ./playing_time { Length }
import ./repertoire { PieceDetails, Standing }
import ./syllabus { Wording }

pub data Shortlist { exam: ExamDetails, requirements: List<Requirement>, listed: List<Piece> }

// Lengths are a few half minutes, so that totals often tie, and often fall exactly on a limit.
pub fn drawn_shortlist(seed: u32) -> Shortlist {
  var rng = random.new(seed)
  requirements = List.filled_by(rng.between(1, 3), r => Requirement {
    id: 10 + r,
    wording: Wording { name: "Any" },
  })

  var listed = List<Piece>()
  for id in 1..=rng.between(0, 7) {
    length = Length { seconds: 30 * rng.between(1, 5) }
    var piece = Piece { id, details: PieceDetails { composer: "Satie", title: "{id}", length } }
    if rng.chance(0.9) {
      piece.set_locked(rng.chance(0.15))
      for tick in 10..14 { piece.set_tick(tick, rng.chance(0.5)) }
    }

    if piece.standing is :reviewed and rng.chance(0.1) {
      piece.changed_from = Length { seconds: 1 }
    }

    piece.is_reserve = piece.standing is not :locked and rng.chance(0.5)
    listed.push(piece)
  }

  rng.shuffle(edit listed)
  least = rng.between(1, 7)
  exam = ExamDetails {
    title: "Piano",
    min_minutes: if rng.chance(0.8) { least } else { none },
    max_minutes: if rng.chance(0.8) { least + rng.below(2) } else { none },
  }

  Shortlist { exam, requirements, listed }
}

pub data Trial { ids: List<Int>, seconds: Int, gap: Int, moves: Int }

// Tries every set of pieces, and returns those that would be ready unless for their time.
fn trials(shortlist: Shortlist) -> List<Trial> {
  Shortlist { exam, requirements, listed } = shortlist
  var found = List<Trial>()
  for bits in 0..(1 << listed.size) {
    set = listed.filter(it => ((bits >> (it.id - 1)) & 1) == 1)
    if listed.any(it => it.standing is :locked and not set.has(it)) { continue }
    if set.any(it => it.standing is :proposed or it.changed_from is not none) { continue }
    options = requirements.map(wanted => set.filter(it => it.ticks.has(wanted.id)).map(it => it.id))
    if most_met_by_trial(options) < requirements.size { continue }
    seconds = set.sum(it => Int(it.details.length.seconds))
    allowed = seconds.clamp(60 * (exam.min_minutes else 0), 60 * (exam.max_minutes else 600))
    found.push(Trial {
      ids: set.map(it => it.id).sorted(),
      seconds,
      gap: (seconds - allowed).abs(),
      moves: set.count(it => it.is_reserve)
        + listed.count(it => not it.is_reserve and not set.has(it)),
    })
  }

  found
}

// Returns the set that should be suggested, or else one that's nearest the limits.
pub fn best_by_trial(shortlist: Shortlist) -> Trial? {
  all = trials(shortlist)

  // With equal totals neither set contains the other, so the first ids that differ decide.
  all.filter(it => it.gap == 0).min_by(it => (it.moves, it.seconds, copy it.ids))
    else all.min_by(it => (it.gap, it.seconds, copy it.ids))
}

test "the search finds the same set as trying them all" (seed: u32) {
  drawn = drawn_shortlist(seed)
  found = best(drawn.exam, drawn.requirements, drawn.listed).map(lineup => Trial {
    ids: drawn.listed.map(it => it.id).filter(id => not lineup.out.has(id)).sorted(),
    seconds: lineup.seconds,
    gap: lineup.gap,
    moves: lineup.moves,
  })

  expect found == best_by_trial(drawn)
}
