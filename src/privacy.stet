// Proves that no reply depends on a program that its caller may not see, or on whether there is
// one. Each function makes one call in two states that look alike to the caller, and claims that
// the replies are the same, refusals included. Nothing calls this code.
part proofs/privacy

import calls { Edit, Seen }
import server/backend { Now, Tx, User }
import server/private_rows { Private }
import ../share/repertoire { Piece, PieceDetails, ReviewedPiece }
import ./access
import ./access { ProgramId }
import ./account
import ./exams
import ./overview
import ./pieces
import ./programs
import ./remarks
import ./requirements
import ./reviews
import ./roles { Role }
import ./state { Program, RemarkText, State }
import ./suggestions
import ../share/syllabus

// This doesn't call access.stet, or a mistake there would change the rule along with the code.
spec fn may_see(user: User, db: State, key: (Text, Text)) -> Bool {
  if key.1 == user.id or user.role >= Role.chair.rank() { return true }
  stored = db.programs.row(key) else return false
  teacher_id = stored.read(private_rows.read_as(stored.owner))?.teacher_id
  stored.owner == user.id or (user.role >= Role.teacher.rank() and teacher_id == user.id)
}

// Any number of the other programs may differ, or be in just one of the two.
spec fn look_alike(user: User, a: State, b: State) -> Bool {
  identical(a.names, b.names) and identical(a.exams, b.exams) and every key: (Text, Text) {
    if may_see(user, a, key) or may_see(user, b, key) {
      identical(a.programs.row(key), b.programs.row(key)) and have_same_names(a, b, key)
    }
  }
}

// A name is only saved for a closed exam if it's on one of its programs. So those that are saved
// for hidden programs may differ too.
spec fn have_same_names(a: State, b: State, key: (Text, Text)) -> Bool {
  if a.exams.row(key.0)?.is_closed != true { return true }
  stored = a.programs.row(key) else return true
  program = stored.read(private_rows.read_as(stored.owner)) else return true
  (student, teacher) = (key, (key.0, program.teacher_id))
  identical(a.names_at_closing.row(student), b.names_at_closing.row(student))
    and identical(a.names_at_closing.row(teacher), b.names_at_closing.row(teacher))
}

type Outcome<T, E> = replied(T) | refused(E)

fn outcome<T, E>(call: fn() -> T fails E) -> Outcome<T, E> {
  :replied(call() catch refusal { return :refused(refusal) })
}

fn reads_alike<T, E>(a: State, b: State, query: fn(State) -> T fails E) -> ProofOnly<Bool> {
  first = outcome(() => query(a))
  second = outcome(() => query(b))
  proof_only(identical(first, second))
}

// Every query that takes the State, with its arguments. Add a case for each new one.
pub type Query =
  | me
  | exam_list
  | exam(id: Text)
  | program(id: ProgramId)
  | suggestion(id: ProgramId)
  | mine
  | overview(exam_id: Text?)

pub fn queries_tell_nothing(user: User, a: State, b: State, query: Query) -> ProofOnly<Bool>
    fails nothing {
  proved require look_alike(user, a, b)
  claim result

  proof keys_are_alike(user, a, b)
  proof programs_open_alike(user, a, b)
  match query {
    :me => reads_alike(a, b, db => account.me(user, db))
    :exam_list => reads_alike(a, b, db => exams.list(user, db))
    :exam(id) => reads_alike(a, b, db => exams.one(user, db, id))
    :program(id) => reads_alike(a, b, db => programs.one(user, db, id))
    :suggestion(id) => reads_alike(a, b, db => suggestions.ask(user, db, id))
    :mine => reads_alike(a, b, db => programs.mine(user, db))
    :overview(exam_id) => reads_alike(a, b, db => overview.list(user, db, exam_id))
  }
}

// ## Mutations
// Each one about exams or programs has a case below, with its arguments. Add one for each new
// mutation.

// After a mutation that's saved, the two still look alike, so no later reply tells them apart
// either.
fn writes_alike<T, E>(
  user: User,
  edit a: State,
  edit b: State,
  mutation: fn(edit State) -> T fails E,
) -> ProofOnly<Bool> {
  first = outcome(() => mutation(edit a))
  second = outcome(() => mutation(edit b))
  proof_only(identical(first, second) and (first is :refused(_) or look_alike(user, a, b)))
}

pub type PieceMutation =
  | add(details: PieceDetails, is_reserve: Bool)
  | update(piece_id: Int, change: Edit<PieceDetails>)
  | move(piece_id: Int, before: Int?)
  | set_reserve(piece_id: Int, is_reserve: Bool)
  | remove(Seen<Piece>)
  | use_suggestion(Seen<suggestions.Basis>)

fn PieceMutation.send(self, user: User, edit db: State, id: ProgramId) -> PieceDetails? {
  // It only touches one program, in an open exam, so no saved name comes into it.
  claim identical(db, State { ..old db, programs: db.programs })
  claim db.programs.differs_only_at(old db.programs, id.key())
  claim if succeeds { db.exams.row(id.exam_id)?.is_closed == false }

  match self {
    :add(details, is_reserve) => pieces.add(user, edit db, id, details, is_reserve)
    :update(piece_id, change) => return pieces.update(user, edit db, id, piece_id, change)
    :move(piece_id, before) => pieces.move(user, edit db, id, piece_id, before)
    :set_reserve(piece_id, is_reserve) =>
      pieces.set_reserve(user, edit db, id, piece_id, is_reserve)
    :remove(seen) => pieces.remove(user, edit db, id, seen)
    :use_suggestion(seen) => suggestions.use(user, edit db, id, seen)
  }

  none
}

pub fn piece_mutations_tell_nothing(
  user: User,
  edit a: State,
  edit b: State,
  id: ProgramId,
  mutation: PieceMutation,
) -> ProofOnly<Bool> fails nothing {
  proved require look_alike(user, a, b)
  claim result

  proof programs_open_alike(user, a, b)
  writes_alike(user, edit a, edit b, db => mutation.send(user, edit db, id))
}

pub type ReviewMutation =
  | set_tick(seen: Seen<ReviewedPiece>, requirement_id: Int, is_ticked: Bool)
  | set_mark(seen: Seen<ReviewedPiece>, requirement_id: Int?)
  | set_locked(seen: Seen<ReviewedPiece>, is_locked: Bool)
  | mark_reviewed(Seen<ReviewedPiece>)
  | accept_length(Seen<ReviewedPiece>)

fn ReviewMutation.send(self, user: User, edit db: State, id: ProgramId) {
  // As above, no saved name comes into it.
  claim identical(db, State { ..old db, programs: db.programs })
  claim db.programs.differs_only_at(old db.programs, id.key())
  claim if succeeds { db.exams.row(id.exam_id)?.is_closed == false }

  match self {
    :set_tick(seen, requirement_id, is_ticked) =>
      reviews.set_tick(user, edit db, id, seen, requirement_id, is_ticked)
    :set_mark(seen, requirement_id) => reviews.set_mark(user, edit db, id, seen, requirement_id)
    :set_locked(seen, is_locked) => reviews.set_locked(user, edit db, id, seen, is_locked)
    :mark_reviewed(seen) => reviews.mark_reviewed(user, edit db, id, seen)
    :accept_length(seen) => reviews.accept_length(user, edit db, id, seen)
  }
}

pub fn review_mutations_tell_nothing(
  user: User,
  edit a: State,
  edit b: State,
  id: ProgramId,
  mutation: ReviewMutation,
) -> ProofOnly<Bool> fails nothing {
  proved require look_alike(user, a, b)
  claim result

  proof programs_open_alike(user, a, b)
  writes_alike(user, edit a, edit b, db => mutation.send(user, edit db, id))
}

pub type ProgramMutation =
  | start(exam_id: Text, teacher_id: Text)
  | change_teacher(id: ProgramId, seen: Seen<Text>, teacher_id: Text)
  | withdraw(Seen<programs.Program>)
  | remark(now: Now, id: ProgramId, text: RemarkText)

fn ProgramMutation.send(self, user: User, edit db: State, edit tx: Tx) -> ProgramId? {
  match self {
    :start(exam_id, teacher_id) =>
      return programs.start(user, edit db, edit tx, exam_id, teacher_id)
    :change_teacher(id, seen, teacher_id) =>
      programs.change_teacher(user, edit db, edit tx, id, seen, teacher_id)
    :withdraw(seen) => programs.withdraw(user, edit db, seen)
    :remark(now, id, text) => remarks.add(user, edit db, now, id, text)
  }

  none
}

pub fn program_mutations_tell_nothing(
  user: User,
  edit a: State,
  edit b: State,
  edit tx: Tx,
  mutation: ProgramMutation,
) -> ProofOnly<Bool> fails nothing {
  proved require look_alike(user, a, b)
  claim result

  writes_alike(user, edit a, edit b, db => mutation.send(user, edit db, edit tx))
}

pub type ExamMutation =
  | create(syllabus.ExamDetails)
  | update(Edit<syllabus.ExamDetails>)
  | set_closed(Bool)
  | delete(Seen<exams.Exam>)
  | add_requirement(syllabus.Wording)
  | reword_requirement(id: Int, change: Edit<syllabus.Wording>)
  | move_requirement(id: Int, before: Int?)
  | remove_requirement(Seen<syllabus.Requirement>)

fn ExamMutation.send(self, user: User, edit db: State, edit tx: Tx, exam_id: Text) {
  // So there's only a refusal to compare.
  claim if user.role < Role.chair.rank() { fails }

  match self {
    :create(details) => _ = exams.create(user, edit db, edit tx, details)
    :update(change) => _ = exams.update(user, edit db, exam_id, change)
    :set_closed(is_closed) => exams.set_closed(user, edit db, exam_id, is_closed)
    :delete(seen) => exams.delete(user, edit db, seen)
    :add_requirement(wording) => requirements.add(user, edit db, exam_id, wording)
    :reword_requirement(id, change) => _ = requirements.reword(user, edit db, exam_id, id, change)
    :move_requirement(id, before) => requirements.move(user, edit db, exam_id, id, before)
    :remove_requirement(seen) => requirements.remove(user, edit db, exam_id, seen)
  }
}

// The chair is left out, since they may see every program.
pub fn exam_mutations_tell_nothing(
  user: User,
  edit a: State,
  edit b: State,
  edit tx: Tx,
  exam_id: Text,
  mutation: ExamMutation,
) -> ProofOnly<Bool> fails nothing {
  proved require look_alike(user, a, b) and user.role < Role.chair.rank()
  claim result

  writes_alike(user, edit a, edit b, db => mutation.send(user, edit db, edit tx, exam_id))
}
