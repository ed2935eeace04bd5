import ./assessment { with_marks }
import ./lineups { best_by_trial, drawn_shortlist, Shortlist }
import ./playing_time { clock, Length, length }
import ./repertoire { PieceDetails }
import ./syllabus { Wording }

const study = 1
const slow = 2
const modern = 3

fn piece(id: Int, composer: Str, time: Str, ticks: List<Int>, is_reserve: Bool = true) -> Piece {
  details = PieceDetails { composer, title: "Any", length: length(time) }
  Piece { id, details, standing: :reviewed, ticks, is_reserve }
}

fn anns_pieces() -> List<Piece> {
  [
    piece(1, "Chopin", "4:00", [study, slow], is_reserve: false),
    piece(2, "Beethoven", "6:00", [slow], is_reserve: false),
    piece(3, "Messiaen", "14:00", [modern], is_reserve: false),
    piece(4, "Ligeti", "3:30", [study, modern]),
    piece(5, "Schumann", "2:30", [slow]),
    piece(6, "Bach", "7:00", []),
  ]
}

const piano = ExamDetails { title: "Piano", min_minutes: 15, max_minutes: 20 }

// Sums up the answer for an exam that requires a study, a slow movement and a modern work.
fn answer(listed: [Piece], exam: ExamDetails = piano) -> Text {
  requirements = List.filled_by(3, r => Requirement { id: r + 1, wording: Wording { name: "Any" } })
  match suggest(exam, requirements, listed) {
    :found(it) => {
      composers = played(it.pieces).map(piece => Text(piece.details.composer))
      "{composers.join(" ")} {clock(it.assessment.seconds)}"
    }
    :nearest(seconds, :under(gap)) => "nearest {clock(seconds)}, {clock(gap)} short"
    :nearest(seconds, :over(gap)) => "nearest {clock(seconds)}, {clock(gap)} long"
    :too_many(count) => "too many: {count}"
    :already_ready => "ready"
    else => "other"
  }
}

const usual = "Chopin Beethoven Ligeti Schumann 16:00"

test "locked pieces stay in a suggestion, even if that leaves none" {
  var listed = anns_pieces()
  expect answer(listed) == usual
  listed[2].set_locked(true)
  expect answer(listed) == "Messiaen Ligeti Schumann 20:00"
  listed[1].set_locked(true)
  expect answer(listed) == "nearest 23:30, 3:30 long"
}

test "ties go to the shorter total, and then to the earliest added piece" {
  expect answer(anns_pieces(), exam: ExamDetails { title: "Piano", max_minutes: 21 })
    == "Chopin Beethoven Ligeti 13:30"
  expect answer(anns_pieces(), exam: ExamDetails { ..piano, min_minutes: 18, max_minutes: 19 })
    == "nearest 17:00, 1:00 short"
  grieg: List<Piece> = [piece(7, "Grieg", "2:30", [slow])]
  expect answer(anns_pieces() + grieg) == usual and answer(grieg + anns_pieces()) == usual
}

test "a suggestion may take a piece that counts for nothing" {
  expect answer(anns_pieces(), exam: ExamDetails { ..piano, min_minutes: 17, max_minutes: 17 })
    == "Chopin Ligeti Schumann Bach 17:00"
}

test "up to 16 pieces are chosen from, besides those that are locked or waiting" {
  var listed = anns_pieces() + List.filled_by(10, at => piece(7 + at, "Satie", "30:00", []))
  expect answer(listed) == usual
  listed.push(piece(17, "Satie", "30:00", []))
  expect answer(listed) == "too many: 17"
  expect answer(listed, exam: ExamDetails { title: "Piano" }) == "ready"
  listed[0].set_locked(true)
  listed.push(Piece { ..piece(18, "Grieg", "2:00", []), standing: :proposed })
  listed.push(Piece { ..piece(19, "Berg", "6:00", [modern]), changed_from: length("9") })
  expect answer(listed) == usual
}

test "each answer agrees with trying every set" (seed: u32) {
  drawn = drawn_shortlist(seed)
  Shortlist { exam, requirements, listed } = drawn
  answered = suggest(exam, requirements, listed)
  best = best_by_trial(drawn) else {
    accepted = listed.filter(it => not it.is_waiting()).map(it => Piece { ..it, is_reserve: false })
    expect answered is :competing(shortages)
      and shortages.map(it => (copy it.requirements, it.pieces.map(piece => piece.id).sorted()))
        == assess(exam, requirements, accepted).shortages
          .map(it => (copy it.requirements, it.pieces.map(piece => piece.id).sorted()))
    return
  }

  if best.gap > 0 {
    expect answered is :nearest(seconds, :under(gap) | :over(gap))
      and (seconds, gap) == (best.seconds, best.gap)
  } else if best.moves == 0 {
    expect answered is :already_ready
  } else {
    :found(proposal) = answered else panic("there's a set to suggest")
    was_played = listed.filter(it => not it.is_reserve).map(it => it.id)
    newcomers = best.ids.filter(id => not was_played.has(id))
    expect played(proposal.pieces).map(it => it.id)
      == was_played.filter(id => best.ids.has(id)) + newcomers
    expect proposal.coming_in.map(it => it.id) == newcomers
    expect proposal.going_out.map(it => it.id) == was_played.filter(id => not best.ids.has(id))
    expect suggest(exam, requirements, proposal.pieces) is :already_ready
  }
}

test "marks don't change which pieces are suggested" (seed: u32) {
  Shortlist { exam, requirements, listed } = drawn_shortlist(seed)
  expect order_suggested(suggest(exam, requirements, with_marks(listed, seed)))
    == order_suggested(suggest(exam, requirements, listed))
}

fn order_suggested(answered: Suggestion) -> List<Int>? {
  if answered is :found(proposal) { played(proposal.pieces).map(it => it.id) } else { none }
}
