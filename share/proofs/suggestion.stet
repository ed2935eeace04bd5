// Why a set that would be ready is, once its moves are made.
part of suggestion

proof fn moved_is_ready(
  exam: ExamDetails,
  requirements: [Requirement],
  listed: [Piece],
  out: [Int],
  moved: [Piece],
) {
  require not requirements.is_empty(), would_be_ready(exam, requirements, listed, out)
  require repertoire.are_only_moved(listed, moved),
    every piece in moved { piece.is_reserve == out.has(piece.id) }
  require played(moved).sum(it => Int(it.details.length.seconds)) == lineups.seconds_of(listed, out)

  claim if assess(exam, requirements, moved) returns found { found.verdict() is :ready }

  prove every chosen: List<Piece> {
    if assessment.meets_all(requirements, lineups.kept(listed, out), chosen) {
      any heard: List<Piece> { assessment.meets_all(requirements, played(moved), heard) }
    }
  } by {
    spec heard = chosen.map(
      piece => moved.first_where(it => repertoire.is_same_but_for_reserve(piece, it)) else piece
    )
    prove assessment.meets_all(requirements, played(moved), heard)
  }

  prove every piece in played(moved) { not piece.is_waiting() }

  assessment.ready_just_if_acceptable(exam, requirements, moved)
}
