import calls { Edit }
import tasks
import server/scenarios { TestClient, power_loss, start }
import ../share/repertoire { played }
import ../share/syllabus { ExamDetails, Wording }
import ./account { joined }
import ./exams
import ./main { play }
import ./overview
import ./people { invited }
import ./pieces {
  bach, beethoven, chopin, details_of, ligeti, messiaen, piece_in, refusal, studio_with_shortlist,
}
import ./programs { Studio }
import ./remarks
import ./requirements { study }
import ./reviews { retitle, seen, set_lock, tick }

fn composers_played(made: Studio) -> Text {
  played(made.program().pieces).map(piece => Text(piece.details.composer)).join(" ")
}

fn asked(made: Studio) -> Seen<Basis> {
  Seen.of(made.ann.send(Server.suggestions.ask(made.id)).basis)
}

fn try_using(made: Studio, person: TestClient, basis: Seen<Basis>) -> Text {
  refusal(() => person.send(Server.suggestions.use(made.id, basis)))
}

fn change_exam(made: Studio, make_edit: fn(edit ExamDetails)) {
  was = made.program().exam.details
  var details = copy was
  make_edit(edit details)
  _ = made.chair.send(Server.exams.update(made.id.exam_id, Edit.of(was, details)))
}

test "asking changes nothing, and using a suggestion makes the program ready" with scenarios {
  play(() => {
    made = studio_with_shortlist()
    (person, before) = (if each(true, false) { made.ann } else { made.tess }, made.program())
    basis = Seen.of(person.send(Server.suggestions.ask(made.id)).basis)
    expect made.program() == before
    person.send(Server.suggestions.use(made.id, basis))
    power_loss()
    start([])
    expect composers_played(made) == "Chopin Beethoven Ligeti Schumann"
    expect made.program().pieces.sorted_by(it => it.id)
      == before.pieces.map(it => Piece { ..it, is_reserve: it.id == messiaen or it.id == bach })
    expect person.send(Server.suggestions.ask(made.id)).suggestion is :already_ready
    expect try_using(made, person, asked(made)) == "There's no suggestion to use."

    made.ann.send(Server.pieces.add(made.id, details_of("Grieg", "Notturno", "3:00"), true))
    row = made.tess.send(Server.overview.list(none))[0]
    expect row.verdict is :ready and row.seconds == 16 * 60 and row.to_review == 1
  })
}

test "a suggestion is refused once a piece, tick, lock, requirement or limit has changed"
    with scenarios {
  play(() => {
    made = studio_with_shortlist()
    (basis, exam_id) = (asked(made), made.id.exam_id)
    match each(0..10) {
      0 => set_lock(made, messiaen, true)
      1 => set_lock(made, chopin, true)
      2 => tick(made, bach, [study])
      3 => _ = retitle(made, bach, "Toccata", "7:01")
      4 => made.ann.send(Server.pieces.add(made.id, details_of("Grieg", "Notturno", "3"), true))
      5 => made.ann.send(Server.pieces.remove(made.id, Seen.of(piece_in(made, bach))))
      6 => made.ann.send(Server.pieces.set_reserve(made.id, ligeti, false))
      7 => made.chair.send(Server.requirements.add(exam_id, Wording { name: "Fugue" }))
      8 => change_exam(made, it => { it.min_minutes = 14 })
      else => change_exam(made, it => { it.max_minutes = 21 })
    }

    before = made.program()
    expect try_using(made, made.ann, basis) == stale and made.program() == before
  })
}

test "a remark, the exam's title and the playing order don't stop a suggestion" with scenarios {
  play(() => {
    made = studio_with_shortlist()
    basis = asked(made)
    made.tess.send(Server.remarks.add(made.id, "Try it."))
    change_exam(made, it => { it.title = "Piano, final" })
    made.tess.send(Server.pieces.move(made.id, beethoven, chopin))
    made.ann.send(Server.suggestions.use(made.id, basis))
    expect composers_played(made) == "Beethoven Chopin Ligeti Schumann"
    expect made.program().remarks.size == 1
  })
}

test "a lock and a suggestion at the same moment leave the locked piece played" with scenarios {
  play(() => simulate(only: [], () => {
    made = studio_with_shortlist()
    (basis, piece) = (asked(made), seen(made, messiaen))
    (_, answer) = tasks.all(
      () => made.tess.send(Server.reviews.set_locked(made.id, piece, true)),
      () => try_using(made, made.ann, basis),
    )
    if answer == stale {
      expect composers_played(made) == "Chopin Beethoven Messiaen"
    } else {
      expect answer == "It was allowed."
        and composers_played(made) == "Chopin Beethoven Ligeti Schumann Messiaen"
    }
  }))
}

// Returns how asking, using and moving a reserve are each refused.
fn shortlist_refusals(made: Studio, person: TestClient, basis: Seen<Basis>) -> List<Text> {
  [
    refusal(() => { _ = person.send(Server.suggestions.ask(made.id)) }),
    try_using(made, person, basis),
    refusal(() => person.send(Server.pieces.set_reserve(made.id, ligeti, false))),
  ]
}

test "only its student and its teacher work on a shortlist, and only in an open exam"
    with scenarios {
  play(() => {
    made = studio_with_shortlist()
    (basis, before) = (asked(made), made.program().pieces)
    expect made.chair.send(Server.programs.one(made.id)).pieces == before
    expect shortlist_refusals(made, made.chair, basis)
      .all(it => it == "Only its student and its teacher can change a program.")
    for outsider in [joined("bo"), invited("tom", :teacher).0] {
      expect shortlist_refusals(made, outsider, basis)
        .all(it => it == "There's no such program, or it isn't yours to see.")
    }

    made.chair.send(Server.exams.set_closed(made.id.exam_id, true))
    for person in [made.ann, made.tess] {
      expect shortlist_refusals(made, person, basis)
        .all(it => it == "The chair has closed this exam, so nothing in it can change.")
    }

    expect made.program().pieces == before
  })
}

test "there's nothing to suggest for an exam with no requirements" with scenarios {
  play(() => {
    made = studio_with_shortlist()
    basis = asked(made)
    for requirement in made.program().exam.requirements {
      made.chair.send(Server.requirements.remove(made.id.exam_id, Seen.of(requirement)))
    }

    none_yet = "The chair hasn't listed any requirements yet."
    expect shortlist_refusals(made, made.ann, basis) == [none_yet, none_yet, "It was allowed."]
  })
}
