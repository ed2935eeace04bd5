// These tests break each rule in `State.rules` on purpose. The mutations never do, so nothing else
// would notice if a rule were weakened or removed.
import ../share/playing_time { length }
import ../share/syllabus { Wording }
import ./testing/studio { details_of }

// Its third requirement has been removed.
const piano = Exam {
  details: ExamDetails { title: "Piano" },
  requirements: [requirement(1), requirement(2)],
  next_requirement_id: 4,
}

fn requirement(id: Int) -> Requirement {
  Requirement { id, wording: Wording { name: "Kind {id}" } }
}

// Ann has a program for the piano exam, and Tess is her teacher. Its first piece is locked, its
// second is ticked and marked, and its third is neither. A fourth has been removed.
fn sample_state() -> State {
  var sample = State {}
  sample.exams.insert("piano", piano)
  pieces: List<Piece> = [
    Piece { ..piece(1), standing: :locked, ticks: [1] },
    ticked_piece(),
    piece(3),
  ]
  sample.exams.insert("past", Exam { ..piano, is_closed: true })
  sample.programs.insert(("past", "ann"), Private("ann", Program { teacher_id: "tess" }))
  remarks: List<Remark> = [remark_by("tess"), remark_by("ann")]
  program = Program { teacher_id: "tess", pieces, next_piece_id: 5, remarks }
  sample.programs.insert(("piano", "ann"), Private("ann", program))
  sample.programs.insert(("past", "cy"), Private("cy", Program { teacher_id: "tom" }))
  for id in ["cy", "tom", "di"] { sample.names.insert(id, "Now") }

  sample.names_at_closing.insert(("past", "tom"), "Then")
  sample
}

// Returns the name of the rule that this edit of the sample would break, if there is one.
fn broken_rule(user_id: Str, role: Role, make_edit: fn(edit State)) -> Text? {
  before = sample_state()
  var after = copy before, tx = saved_state.fake_tx(user_id, Moment.epoch(), role.rank())
  make_edit(edit after)
  saved_state.run_rules(before, after, edit tx)
  tx.broken_rule.map(error => "{error.text()}")
}

test "only staff can set someone else's name" {
  expect broken_rule("ann", :student, db => db.names.put("ann", "Ann")) is none
  expect broken_rule("tess", :teacher, db => db.names.put("ann", "Ann")) is none
  expect broken_rule("bo", :student, db => db.names.put("ann", "Ann"))
    == "only staff can set someone else's name"
}

test "only the chair changes an exam" {
  (id, exam) = (each("piano", "new"), Exam { ..piano, details: ExamDetails { title: "Harp" } })
  expect broken_rule("chair", :chair, db => db.exams.put(id, exam)) is none
  expect broken_rule("tess", each(:student, :teacher), db => db.exams.put(id, exam))
    == "only the chair changes an exam"
}

test "only its student starts or withdraws a program" {
  rule = "only its student starts or withdraws a program"
  bos = Private("bo", Program { teacher_id: "tess" })
  expect broken_rule("bo", :student, db => db.programs.put(("piano", "bo"), bos)) is none
  expect broken_rule("tess", :teacher, db => db.programs.put(("piano", "bo"), bos)) == rule
  expect broken_rule("bo", each(:teacher, :chair), db => db.programs.put(("piano", "bo"), bos))
    == rule
  expect broken_rule("bo", :student, db => db.programs.remove(("piano", "ann"))) == rule
}

test "a program belongs to its student, and its exam exists" {
  bos = Private("bo", Program { teacher_id: "tess" })
  expect broken_rule("cy", :student, db => db.programs.put(("piano", "cy"), bos))
    == "a program belongs to its student"
  expect broken_rule("bo", :student, db => db.programs.put(("harp", "bo"), bos))
    == "a program's exam exists"
  expect broken_rule("chair", :chair, db => db.exams.remove("piano")) == "a program's exam exists"
}

// Returns the rule that someone would break by making this edit to Ann's program.
fn broken_by(user_id: Str, role: Role, make_edit: fn(edit Program)) -> Text? {
  broken_rule(user_id, role, db => {
    var program = opened(db.programs.get(("piano", "ann"))) else panic("the sample has it")
    make_edit(edit program)
    db.programs.put(("piano", "ann"), Private("ann", program))
  })
}

fn piece(id: Int) -> Piece {
  Piece { id, details: details_of("Satie", "Gnossienne {id}", "3") }
}

fn ticked_piece() -> Piece {
  Piece { ..piece(2), standing: :reviewed, ticks: [1, 3], meant_for: 1 }
}

fn add(edit program: Program, take added: Piece) {
  program.pieces.push(added)
  program.next_piece_id = max(program.next_piece_id, added.id + 1)
}

// Returns the rule that the chair would break by making this edit to an exam.
fn broken_in_exam(id: Str, make_edit: fn(edit Exam)) -> Text? {
  broken_rule("chair", :chair, db => { _ = db.exams.update(id, exam => make_edit(edit exam)) })
}

test "each piece and requirement has an id of its own" {
  rule = "each piece and requirement has an id of its own"
  expect broken_by("tess", :teacher, it => add(edit it, piece(5))) is none
  expect broken_by("tess", :teacher, it => add(edit it, Piece { ..piece(9), id: 3 })) == rule
  expect broken_by("tess", :teacher, it => it.pieces.push(piece(5))) == rule
  expect broken_in_exam("piano", it => it.requirements.push(requirement(each(2, 4)))) == rule

  bos = Private("bo", Program { teacher_id: "tess", pieces: [piece(1)] })
  expect broken_rule("bo", :student, db => db.programs.put(("piano", "bo"), bos)) == rule
}

test "an id is never used again" {
  rule = "an id is never used again"
  expect broken_by("tess", :teacher, it => add(edit it, piece(4))) == rule
  expect broken_by("tess", :teacher, it => { it.next_piece_id = 4 }) == rule
  expect broken_in_exam("piano", it => it.requirements.push(requirement(3))) == rule
  expect broken_in_exam("piano", it => { it.next_requirement_id = 3 }) == rule
  expect broken_in_exam("piano", it => {
    it.requirements = [requirement(4), requirement(1)]
    it.next_requirement_id = 5
  }) is none
}

test "only its student or its teacher changes a program's pieces" {
  expect broken_by("ann", :student, it => add(edit it, piece(9))) is none
  expect broken_by("tess", :teacher, it => add(edit it, piece(9))) is none
  (user_id, role) =
    each(("bo", Role.student), ("tom", Role.teacher), ("chair", Role.chair), ("tess", Role.student))
  rule = "only its student or its teacher changes a program's pieces"
  expect broken_by(user_id, role, it => add(edit it, piece(9))) == rule
  expect broken_by(user_id, role, it => { it.pieces[1].is_reserve = true }) == rule
  expect broken_by("ann", :student, it => { it.pieces[1].is_reserve = true }) is none
}

test "only its teacher removes or changes a locked piece" {
  rule = "only its teacher removes or changes a locked piece"
  expect broken_by("tess", :teacher, it => it.pieces.clear()) is none
  expect broken_by("ann", :student, it => it.pieces.reverse()) is none
  expect broken_by("ann", :student, it => it.pieces.truncate(1)) is none
  expect broken_by("ann", :student, it => it.pieces.clear()) == rule
  expect broken_by("ann", :student, it => it.pieces[0].ticks.clear()) == rule
  expect broken_by("ann", :student, it => it.pieces[0].ticks.push(2)) == rule
  expect broken_by("ann", :student, it => { it.pieces[0].standing = :reviewed }) == rule
  expect broken_by("ann", :student, it => { it.pieces[0].details.length.seconds = 1 }) == rule
  expect broken_rule("ann", :student, db => db.programs.remove(("piano", "ann"))) == rule
}

test "only its teacher says what a piece qualifies for" {
  rule = "only its teacher says what a piece qualifies for"
  expect broken_by("tess", :teacher, it => it.pieces[2].set_tick(2, true)) is none
  expect broken_by("ann", :student, it => { it.pieces[1] = shortened(it.pieces[1]) }) is none
  expect broken_by("ann", :student, it => { it.pieces[2].details.title = "Other" }) is none
  expect broken_by("ann", :student, it => it.pieces[each(1, 2)].set_tick(2, true)) == rule
  expect broken_by("ann", :student, it => it.pieces[1].set_tick(1, false)) == rule
  expect broken_by("ann", :student, it => { it.pieces[1].standing = :locked }) == rule
  expect broken_by("ann", :student, it => { it.pieces[1].details.title = "Other" }) == rule
  expect broken_by("ann", :student, it => { it.pieces[1].details.composer = "Other" }) == rule
  expect broken_by("ann", :student, it => add(edit it, Piece { ..it.pieces[1], id: 9 })) == rule
}

test "only its teacher marks a piece, or clears the mark of one that stays" {
  mark: Int? = each(some(3), none)
  expect broken_by("tess", :teacher, it => { it.pieces[1].meant_for = mark }) is none
  expect broken_by("ann", :student, it => { it.pieces[1].meant_for = mark })
    == "only its teacher says what a piece qualifies for"
  expect broken_by("chair", :chair, it => { it.pieces[1].meant_for = mark })
    == "only its student or its teacher changes a program's pieces"
}

test "a requirement has one mark at most" {
  expect broken_by("tess", :teacher, it => { it.pieces[0].meant_for = 1 })
    == "a requirement has one mark at most"
  expect broken_by("tess", :teacher, it => {
    it.pieces[0].meant_for = 1
    it.pieces[1].meant_for = none
  }) is none
}

// Returns a piece that was reviewed at 3:00, and now lasts a second.
fn shortened(reviewed: Piece) -> Piece {
  details = details_of(reviewed.details.composer, reviewed.details.title, "0:01")
  Piece { ..reviewed, details, changed_from: length("3") }
}

test "only its teacher accepts a piece's length" {
  rule = "only its teacher accepts a piece's length"
  accepted = Piece { ..shortened(ticked_piece()), changed_from: none }
  forged = Piece { ..accepted, changed_from: length("0:02") }
  expect broken_by("tess", :teacher, it => { it.pieces[1] = accepted }) is none
  expect broken_by("ann", :student, it => { it.pieces[2].details.length.seconds = 1 }) is none
  expect broken_by("ann", :student, it => { it.pieces[1] = each(accepted, forged) }) == rule
}

test "a student can't put a reviewed piece back to proposed, though they can remove it" {
  expect broken_by("ann", :student, it => { it.pieces[1] = piece(2) })
    == "only its teacher says what a piece qualifies for"
  expect broken_by("tess", :teacher, it => { it.pieces[1] = piece(2) }) is none
  expect broken_by("ann", :student, it => { _ = it.pieces.remove(1) }) is none
}

test "a new tick is for one of the exam's requirements" {
  expect broken_by("tess", :teacher, it => it.pieces[each(0, 2)].set_tick(each(3, 4), true))
    == "a new tick is for one of the exam's requirements"
}

test "only the chair changes a program's teacher" {
  expect broken_by("chair", :chair, it => { it.teacher_id = "tom" }) is none
  (user_id, role) = each(("ann", Role.student), ("tess", Role.teacher), ("tom", Role.teacher))
  expect broken_by(user_id, role, it => { it.teacher_id = "tom" })
    == "only the chair changes a program's teacher"
}

test "nobody is their own teacher" {
  rule = "nobody is their own teacher"
  expect broken_by("chair", :chair, it => { it.teacher_id = "ann" }) == rule
  bos = Private("bo", Program { teacher_id: "bo" })
  expect broken_rule("bo", :student, db => db.programs.put(("piano", "bo"), bos)) == rule
}

test "a piece isn't listed twice" {
  (rule, again) = ("a piece isn't listed twice", details_of("SATIE", "gnossienne  1", "9"))
  expect broken_by("ann", :student, it => add(edit it, Piece { id: 5, details: again })) == rule
  expect broken_by("tess", :teacher, it => { it.pieces[2].details = again }) == rule
  expect broken_by("tess", :teacher, it => { it.pieces[0].details = again }) is none
}

test "no two requirements of an exam look alike" {
  (rule, again) = ("no two requirements of an exam look alike", Wording { name: "KIND  1" })
  expect broken_in_exam("piano", it => { it.requirements[0].wording = again }) is none
  expect broken_in_exam("piano", it => { it.requirements[1].wording = again }) == rule
  expect broken_in_exam("piano", it => {
    it.requirements.push(Requirement { id: 4, wording: again })
    it.next_requirement_id = 5
  }) == rule
}

test "no new name has a direction override" {
  (rule, name) = ("no new name has a direction override", each("A\u{202d}", "\u{202e}A"))
  expect broken_by("tess", :teacher, it => { it.pieces[2].details.composer = name }) == rule
  expect broken_by("tess", :teacher, it => { it.pieces[2].details.title = name }) == rule
  added = Piece { id: 5, details: details_of("Satie", name, "3") }
  expect broken_by("ann", :student, it => add(edit it, added)) == rule
  expect broken_in_exam("piano", it => { it.requirements[0].wording.name = name }) == rule
}

test "a closed exam's programs stay as they are" {
  rule = "a closed exam's programs stay as they are"
  (student_id, program) = (each("ann", "bo"), Program { teacher_id: "tess", pieces: [piece(1)] })
  row = Private(student_id, program)
  expect broken_rule(student_id, :student, db => db.programs.put(("past", student_id), row)) == rule
  expect broken_rule("ann", :student, db => db.programs.remove(("past", "ann"))) == rule
}

test "a closed exam can only be reopened" {
  rule = "a closed exam can only be reopened"
  expect broken_in_exam("piano", it => { it.is_closed = true }) is none
  expect broken_in_exam("past", it => { it.is_closed = false }) is none
  expect broken_in_exam("past", it => it.requirements.clear()) == rule
  expect broken_in_exam("past", it => it.requirements.reverse()) == rule
  expect broken_in_exam("past", it => { it.requirements[0].wording.name = "Other" }) == rule
  expect broken_in_exam("past", it => { it.details.min_minutes = 10 }) == rule
  expect broken_in_exam("past", it => { it.details.max_minutes = 10 }) == rule
  expect broken_rule("chair", :chair, db => db.exams.remove("past")) == rule

  // It can't be reopened and edited at once.
  expect broken_in_exam("past", it => { it = Exam { ..piano, requirements: [] } }) == rule
}

test "a closed exam keeps its people's names" {
  rule = "a closed exam keeps its people's names"
  expect broken_rule("chair", :chair, db => db.names.put(each("tom", "di"), "New")) is none
  expect broken_rule("cy", :student, db => db.names.put("cy", "New")) == rule
  expect broken_rule("chair", :chair, db => db.names.remove("cy")) == rule
  expect broken_rule("cy", :student, db => {
    db.names_at_closing.put(("past", "cy"), "Now")
    db.names.put("cy", "New")
  }) is none

  expect broken_rule("cy", :student, db => db.names_at_closing.put(("past", "cy"), "New")) == rule
  expect broken_rule("chair", :chair, db => db.names_at_closing.remove(("past", "tom"))) == rule

  // A teacher's name is kept too.
  expect broken_rule("tom", :teacher, db => {
    db.names.put("tom", "New")
    db.names_at_closing.remove(("past", "tom"))
  }) == rule
}

fn remark_by(author_id: Str) -> Remark {
  Remark { author_id, text: "Drop the Chopin.", written: Moment.epoch() }
}

test "a remark is never edited or removed" {
  rule = "a remark is never edited or removed"
  (user_id, role) =
    each(("ann", Role.student), ("tess", Role.teacher), ("bo", Role.student), ("chair", Role.chair))
  expect broken_by(user_id, role, it => it.remarks.clear()) == rule
  expect broken_by(user_id, role, it => { _ = it.remarks.remove(each(0, 1)) }) == rule
  expect broken_by(user_id, role, it => it.remarks.reverse()) == rule
  expect broken_by(user_id, role, it => { it.remarks[0].text = "Keep it." }) == rule
  expect broken_by(user_id, role, it => { it.remarks[0].author_id = "ann" }) == rule
}

test "only its student and its teacher write remarks, as themselves" {
  rule = "only its student and its teacher write remarks, as themselves"
  expect broken_by("tess", :teacher, it => it.remarks.push(remark_by("tess"))) is none
  expect broken_by("ann", :student, it => it.remarks.push(remark_by("ann"))) is none
  expect broken_by("ann", :student, it => it.remarks.push(remark_by("tess"))) == rule

  bos = Private("bo", Program { teacher_id: "tess", remarks: [remark_by("tess")] })
  expect broken_rule("bo", :student, db => db.programs.put(("piano", "bo"), bos)) == rule

  (user_id, role) =
    each(("bo", Role.student), ("tom", Role.teacher), ("chair", Role.chair), ("tess", Role.student))
  expect broken_by(user_id, role, it => it.remarks.push(remark_by(user_id))) == rule
}
