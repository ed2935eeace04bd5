import calls { Edit }
import tasks
import test_tabs { BrowserTab, css }
import server/scenarios { TestClient, power_loss, start, wait }
import ../share/repertoire { played }
import ../share/syllabus { ExamDetails, Wording }
import ./account { joined }
import ./exams
import ./main { play }
import ./overview
import ./people { invited }
import ./pieces
import ./programs
import ./remarks
import ./requirements
import ./reviews
import ./testing/refusals {
  allowed, exam_closed, no_such_program, only_student_or_teacher, refusal,
}
import ./testing/samples {
  adagio, etude, fanfares, modern, ready_studio, regard, studio_with_shortlist, study, toccata,
  traumerei,
}
import ./testing/studio {
  Studio, add_reviewed, details_of, lists_in, mark, piece_in, retime, seen, set_lock, set_reserve,
  tick, untick,
}

fn composers_played(made: Studio) -> Text {
  played(made.program().pieces).map(piece => Text(piece.details.composer)).join(" ")
}

fn asked(made: Studio) -> Seen<Basis> {
  Seen.of(made.ann.send(Server.suggestions.ask(made.id)).basis)
}

fn try_using(made: Studio, person: TestClient, basis: Seen<Basis>) -> Text {
  refusal(() => person.send(Server.suggestions.use(made.id, basis)))
}

fn change_exam(made: Studio, make_edit: fn(edit ExamDetails)) {
  was = made.program().exam.details
  var details = copy was
  make_edit(edit details)
  _ = made.chair.send(Server.exams.update(made.id.exam_id, Edit.of(was, details)))
}

test "asking changes nothing, and using a suggestion makes the program ready" with scenarios {
  play(() => {
    made = studio_with_shortlist()
    (person, before) = (if each(true, false) { made.ann } else { made.tess }, made.program())
    basis = Seen.of(person.send(Server.suggestions.ask(made.id)).basis)
    expect made.program() == before
    person.send(Server.suggestions.use(made.id, basis))
    power_loss()
    start([])
    expect composers_played(made) == "Chopin Beethoven Ligeti Schumann"
    expect made.program().pieces.sorted_by(it => it.id)
      == before.pieces.map(it => Piece { ..it, is_reserve: it.id == regard or it.id == toccata })
    expect person.send(Server.suggestions.ask(made.id)).suggestion is :already_ready
    expect try_using(made, person, asked(made)) == "There's no suggestion to use."

    made.ann.send(Server.pieces.add(made.id, details_of("Grieg", "Notturno", "3:00"), true))
    row = made.tess.send(Server.overview.list(none))[0]
    expect row.verdict is :ready and row.seconds == 16 * 60 and row.to_review == 1
  })
}

test "a suggestion is refused once a piece, tick, lock, requirement or limit has changed"
    with scenarios {
  play(() => {
    made = studio_with_shortlist()
    (basis, exam_id) = (asked(made), made.id.exam_id)
    match each(0..10) {
      0 => set_lock(made, regard, true)
      1 => set_lock(made, etude, true)
      2 => tick(made, toccata, [study])
      3 => retime(made, toccata, "7:01")
      4 => made.ann.send(Server.pieces.add(made.id, details_of("Grieg", "Notturno", "3"), true))
      5 => made.ann.send(Server.pieces.remove(made.id, Seen.of(piece_in(made, toccata))))
      6 => made.ann.send(Server.pieces.set_reserve(made.id, fanfares, false))
      7 => made.chair.send(Server.requirements.add(exam_id, Wording { name: "Fugue" }))
      8 => change_exam(made, it => { it.min_minutes = 14 })
      else => change_exam(made, it => { it.max_minutes = 21 })
    }

    before = made.program()
    expect try_using(made, made.ann, basis) == stale and made.program() == before
  })
}

test "a remark, the exam's title and the playing order don't stop a suggestion" with scenarios {
  play(() => {
    made = studio_with_shortlist()
    basis = asked(made)
    made.tess.send(Server.remarks.add(made.id, "Try it."))
    change_exam(made, it => { it.title = "Piano, final" })
    made.tess.send(Server.pieces.move(made.id, adagio, etude))
    made.ann.send(Server.suggestions.use(made.id, basis))
    expect composers_played(made) == "Beethoven Chopin Ligeti Schumann"
    expect made.program().remarks.size == 1
  })
}

test "a tick that's taken off and put back doesn't stop a suggestion" with scenarios, test_tabs {
  play(() => {
    made = ready_studio()
    set_reserve(made, traumerei, true)
    tab = made.open(made.ann)
    tab.click("Suggest a program")
    untick(made, etude, study)
    tick(made, etude, [study])
    wait(2s)
    tab.click("Use this program")
    expect composers_played(made) == "Chopin Beethoven Ligeti Schumann"
    expect tab.texts(css(".figure")) == ["3 of 3 requirements met Ready", "16:00 of music"]
  })
}

test "a tick that stays off stops a suggestion, as does a mark that went with one" with scenarios {
  play(() => {
    (made, was_marked) = (ready_studio(), each(false, true))
    set_reserve(made, traumerei, true)
    if was_marked { mark(made, etude, study) }
    basis = asked(made)
    untick(made, etude, study)
    if was_marked { tick(made, etude, [study]) }
    before = made.program()
    expect try_using(made, made.ann, basis) == stale and made.program() == before
  })
}

test "moving a requirement stops a suggestion, until it's moved back" with scenarios, test_tabs {
  play(() => {
    made = ready_studio()
    set_reserve(made, traumerei, true)
    tab = made.open(made.ann)
    tab.click("Suggest a program")
    made.chair.send(Server.requirements.move(made.id.exam_id, modern, study))
    wait(2s)
    tab.click("Use this program")
    expect tab.has_text(css(".suggestion"), stale) and piece_in(made, traumerei).is_reserve

    made.chair.send(Server.requirements.move(made.id.exam_id, modern, none))
    wait(2s)
    tab.click("Use this program")
    expect composers_played(made) == "Chopin Beethoven Ligeti Schumann"
    expect tab.texts(css(".figure")) == ["3 of 3 requirements met Ready", "16:00 of music"]
  })
}

test "a lock and a suggestion at the same moment leave the locked piece played" with scenarios {
  play(() => simulate(only: [], () => {
    made = studio_with_shortlist()
    (basis, piece) = (asked(made), seen(made, regard))
    (_, answer) = tasks.all(
      () => made.tess.send(Server.reviews.set_locked(made.id, piece, true)),
      () => try_using(made, made.ann, basis),
    )
    if answer == stale {
      expect composers_played(made) == "Chopin Beethoven Messiaen"
    } else {
      expect answer == allowed
        and composers_played(made) == "Chopin Beethoven Ligeti Schumann Messiaen"
    }
  }))
}

// Returns how asking, using and moving a reserve are each refused.
fn shortlist_refusals(made: Studio, person: TestClient, basis: Seen<Basis>) -> List<Text> {
  [
    refusal(() => { _ = person.send(Server.suggestions.ask(made.id)) }),
    try_using(made, person, basis),
    refusal(() => person.send(Server.pieces.set_reserve(made.id, fanfares, false))),
  ]
}

test "only its student and its teacher work on a shortlist, and only in an open exam"
    with scenarios {
  play(() => {
    made = studio_with_shortlist()
    (basis, before) = (asked(made), made.program().pieces)
    expect made.chair.send(Server.programs.one(made.id)).pieces == before
    expect shortlist_refusals(made, made.chair, basis).all(it => it == only_student_or_teacher)
    for outsider in [joined("bo"), invited("tom", :teacher).0] {
      expect shortlist_refusals(made, outsider, basis).all(it => it == no_such_program)
    }

    made.chair.send(Server.exams.set_closed(made.id.exam_id, true))
    for person in [made.ann, made.tess] {
      expect shortlist_refusals(made, person, basis).all(it => it == exam_closed)
    }

    expect made.program().pieces == before
  })
}

test "there's nothing to suggest for an exam with no requirements" with scenarios {
  play(() => {
    made = studio_with_shortlist()
    basis = asked(made)
    for requirement in made.program().exam.requirements {
      made.chair.send(Server.requirements.remove(made.id.exam_id, Seen.of(requirement)))
    }

    none_yet = "The chair hasn't listed any requirements yet."
    expect shortlist_refusals(made, made.ann, basis) == [none_yet, none_yet, allowed]
  })
}

test "a reply calls a shortage's left-out pieces its reserves, as open pages expect"
    with scenarios {
  play(() => {
    made = ready_studio()
    for piece_id in [fanfares, regard] { retime(made, piece_id, "3:00") }

    expect made.ann.post_call(Server.suggestions.ask(made.id)).contains(`"reserves":[{"id":3,`)
  })
}

// ## Changes that may have been undone

type PieceId = Int where 1 <= it <= 5
type RequirementId = Int where 1 <= it <= 3

// Taking one of these twice often leaves things as they were.
type Switch =
  | tick(PieceId, RequirementId)
  | mark(PieceId, RequirementId)
  | lock(PieceId)
  | reserve(PieceId)
  | passing_requirement(PieceId, is_marked: Bool)  // It's added, ticked for the piece and removed.

type Switches = List<Switch> where it.size <= 4

fn flip(made: Studio, switch: Switch) {
  match switch {
    :tick(id, wanted) => if piece_in(made, id).ticks.has(wanted) {
      untick(made, id, wanted)
    } else {
      tick(made, id, [wanted])
    }
    :mark(id, wanted) => if piece_in(made, id).ticks.has(wanted) {
      mark(made, id, if piece_in(made, id).meant_for == Int(wanted) { none } else { Int(wanted) })
    }
    :lock(id) => set_lock(made, id, piece_in(made, id).standing is not :locked)
    :reserve(id) => if piece_in(made, id).standing is not :locked {
      set_reserve(made, id, not piece_in(made, id).is_reserve)
    }
    :passing_requirement(id, is_marked) => {
      made.chair.send(Server.requirements.add(made.id.exam_id, Wording { name: "Fugue" }))
      fugue = made.program().exam.requirements[3]
      tick(made, id, [fugue.id])
      if is_marked { mark(made, id, fugue.id) }
      made.chair.send(Server.requirements.remove(made.id.exam_id, Seen.of(fugue)))
    }
  }
}

// All that a switch can change, as someone would see it on the page.
fn as_seen(made: Studio) -> List<Text> {
  made.program().pieces.sorted_by(it => it.id).map(piece => {
    boxes = [1, 2, 3].map(id => "{piece.ticks.has(id)}/{piece.meant_for == id}")
    "{piece.standing.name} {piece.is_reserve} {boxes.join(" ")}"
  })
}

test "a suggestion is refused as changed exactly when something differs" (
  earlier: Switches,
  repeated: Switches,
  last: Switch?,
) with scenarios {
  set_time_limit(2m)
  play(() => {
    made = ready_studio()
    for switch in earlier + [Switch.reserve(traumerei)] { flip(made, switch) }

    (basis, before) = (asked(made), as_seen(made))
    for switch in repeated + repeated { flip(made, switch) }

    if last is some(switch) { flip(made, switch) }
    differs = as_seen(made) != before
    expect (try_using(made, made.ann, basis) == stale) == differs
  })
}

test "a requirement that has come and gone doesn't stop a suggestion" with scenarios {
  play(() => {
    made = studio_with_shortlist()
    basis = asked(made)
    flip(made, :passing_requirement(etude, each(false, true)))
    expect try_using(made, made.ann, basis) == allowed
  })
}

// ## Through the page

// Asks for a suggestion, and returns all that it says. The dialog stays open.
fn suggested(tab: BrowserTab) -> List<Text> {
  if tab.is_visible("Close") { tab.click("Close") }
  tab.click("Suggest a program")
  tab.texts(css(".suggestion :is(h2, h3, p, dt, dd, li > div > *, .number, .shortage li)"))
}

const usual: List<Text> = [
  "A program that would be ready",
  "Comes in", "Ligeti, Fanfares", "Schumann, Träumerei",
  "Goes into reserve", "Messiaen, Regard",
  "Chopin, Étude", "Counts as Study", "4:00",
  "Beethoven, Adagio", "Counts as Slow movement", "6:00",
  "Ligeti, Fanfares", "Counts as Modern work", "3:30",
  "Schumann, Träumerei", "Counts for nothing", "2:30",
  "16:00 of music",
]

const ready: List<Text> = ["This program is already ready", "Nothing has to move."]

test "a student reads a suggestion and uses it" with scenarios, test_tabs {
  play(() => {
    made = studio_with_shortlist()
    expect not made.open(made.chair).is_visible("Suggest a program")
    tab = made.open(made.ann)
    expect suggested(tab) == usual
    tab.click("Use this program")
    expect lists_in(tab) == (["Étude", "Adagio", "Fanfares", "Träumerei"], ["Regard", "Toccata"])
    expect tab.texts(css(".figure")) == ["3 of 3 requirements met Ready", "16:00 of music"]
    expect suggested(tab) == ready and not tab.is_visible("Use this program")
  })
}

test "a suggestion that's still on the screen is refused after a lock" with scenarios, test_tabs {
  play(() => {
    made = studio_with_shortlist()
    tab = made.open(made.ann)
    expect suggested(tab) == usual
    set_lock(made, regard, true)
    wait(2s)
    for _ in 0..2 {
      tab.click("Use this program")
      expect tab.has_text(css(".suggestion"), stale)
      expect composers_played(made) == "Chopin Beethoven Messiaen"
    }

    expect suggested(tab)[7..] == [
      "Messiaen, Regard", "Counts as Modern work", "14:00",
      "Ligeti, Fanfares", "Counts as Study", "3:30",
      "Schumann, Träumerei", "Counts as Slow movement", "2:30",
      "20:00 of music",
    ]
    set_lock(made, adagio, true)
    expect suggested(tab)[1].ends_with("The nearest total is 23:30, 3:30 too long.")
    expect not tab.is_visible("Use this program")
  })
}

test "a waiting piece is left out until it's accepted" with scenarios, test_tabs {
  play(() => {
    made = studio_with_shortlist()
    retime(made, regard, "9:00")
    tab = made.open(made.ann)
    expect tab.texts(css(".figure"))
      == ["3 of 3 requirements met Awaiting review", "19:00 of music"]
    expect suggested(tab) == usual + ["1 waiting piece was left out."]
    made.tess.send(Server.reviews.accept_length(made.id, seen(made, regard)))
    expect suggested(tab) == ready
  })
}

test "with no set to suggest, it shows which requirements lack pieces" with scenarios, test_tabs {
  play(() => {
    made = studio_with_shortlist()
    made.ann.send(Server.pieces.remove(made.id, Seen.of(piece_in(made, regard))))
    retime(made, fanfares, "3:00")
    tab = made.open(made.tess)
    expect suggested(tab) == [
      "No set of these pieces would be ready",
      "The pieces that aren't waiting can't meet every requirement, even with the reserves.",
      "No accepted piece is ticked for Modern work",
      "Ticked, but waiting for the teacher:",
      "Ligeti, Fanfares",
      "1 waiting piece was left out.",
    ]
    made.tess.send(Server.reviews.accept_length(made.id, seen(made, fanfares)))
    shown = suggested(tab)
    expect shown[1..5] == ["Comes in", "Ligeti, Fanfares", "Schumann, Träumerei", "Chopin, Étude"]
    expect shown.last() == "15:30 of music"
  })
}

test "with over 16 pieces to choose from, it asks for fewer" with scenarios, test_tabs {
  play(() => {
    made = studio_with_shortlist()
    for number in 1..=10 {
      add_reviewed(made, details_of("Satie", "{number}", "30"), [])
    }

    tab = made.open(made.ann)
    expect suggested(tab) == usual
    add_reviewed(made, details_of("Satie", "11", "30"), [])
    expect suggested(tab) == [
      "There are too many pieces to choose from",
      "17 pieces are neither locked nor waiting, and a suggestion can choose from up to 16. Have some locked, or remove some.",
    ]
    set_lock(made, etude, true)
    expect suggested(tab) == usual
  })
}
