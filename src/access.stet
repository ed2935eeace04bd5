// Who may do what. Queries and mutations get their rows from these functions, and don't test the
// user themselves.
import calls
import server/backend { User }
import server/private_rows { Private }
import ../share/repertoire { Piece, PieceChange }
import ./closing_names
import ./roles
import ./roles { Role }
import ./state { Exam, Program, State }

// ## Exams

pub fn may_set_exams(user: User) -> Bool { roles.is_chair(user.role) }

pub fn check_sets_exams(user: User) { roles.check_is_chair(user.role) }

// Everyone who is signed in may read every exam.
pub fn exam(db: State, id: Str) -> Exam {
  db.exams.get(id) else fail calls.not_found("That exam has been deleted.")
}

const closed = "The chair has closed this exam, so nothing in it can change."

pub fn open_exam(db: State, id: Str) -> Exam {
  found = exam(db, id)
  if found.is_closed { fail calls.forbidden(closed) }
  found
}

pub fn exam_to_change(db: State, user: User, id: Str) -> Exam {
  check_sets_exams(user)
  open_exam(db, id)
}

// ## Programs

pub data ProgramId { exam_id: Text, student_id: Text }

pub fn ProgramId.of_key(key: (Text, Text)) -> ProgramId {
  ProgramId { exam_id: key.0, student_id: key.1 }
}

pub fn ProgramId.key(self) -> (Text, Text) { (@exam_id, @student_id) }

// What someone is to one program. A chair who teaches its student is its teacher.
pub type Part = student | teacher | chair

// A program that the user may see.
pub data Opened {
  id: ProgramId,
  exam: Exam,
  program: Program,
  part: Part,
  is_chair: Bool,

  // Show these and not the accounts' names, which can change while the exam is closed.
  student_name: Text,
  teacher_name: Text,
}

pub fn may_start_programs(user: User) -> Bool { not roles.can_teach(user.role) }

pub fn check_starts_programs(user: User) {
  if not may_start_programs(user) { fail calls.forbidden("Only a student can start a program.") }
}

// The user is this program's teacher, or the chair.
pub spec fn supervises(user: User, stored: Private<Program>) -> Bool {
  teacher_id = stored.read(private_rows.read_as(stored.owner))?.teacher_id
  user.role >= Role.chair.rank() or (user.role >= Role.teacher.rank() and teacher_id == user.id)
}

// Returns none if the user may not see this program.
pub fn read(user: User, stored: Private<Program>) -> (Program, Part)? {
  // A student sees their own programs and no others, even if they used to teach.
  claim if user.role < Role.teacher.rank() { (result is not none) == (stored.owner == user.id) }

  // A teacher only sees those of their own students.
  claim if result is some((found, _)) and user.role < Role.chair.rank() {
    stored.owner == user.id or found.teacher_id == user.id
  }

  // Nobody is refused a program that they may see.
  claim (result is not none) == (stored.owner == user.id or supervises(user, stored))

  program = try stored.read(private_rows.read_as(stored.owner))
  if stored.owner == user.id { return (program, :student) }
  if roles.can_teach(user.role) and program.teacher_id == user.id { return (program, :teacher) }
  if roles.is_chair(user.role) { return (program, :chair) }
  none
}

// A program that's hidden gets the same refusal as one that doesn't exist.
pub fn program(db: State, user: User, id: ProgramId) -> Opened {
  find_program(db, user, id)
    else fail calls.not_found("There's no such program, or it isn't yours to see.")
}

pub fn find_program(db: State, user: User, id: ProgramId) -> Opened? {
  stored = try db.programs.get(id.key())
  if stored.owner != id.student_id { panic("a program belongs to its student") }
  (found, part) = try read(user, stored)
  its_exam = try db.exams.get(id.exam_id)
  Opened {
    id,
    exam: its_exam,
    student_name: closing_names.name_in(db, id.exam_id, id.student_id),
    teacher_name: closing_names.name_in(db, id.exam_id, found.teacher_id),
    program: found,
    part,
    is_chair: roles.is_chair(user.role),
  }
}

// This takes two passes so that privacy.stet can compare its results in two states.
pub fn own_programs(db: State, user: User) -> List<Opened> {
  found = own_keys(db, user).map(key => find_program(db, user, ProgramId.of_key(key)))
  found.filter_map(it => copy it)
}

pub fn own_keys(db: State, user: User) -> List<(Text, Text)> {
  claim result.strictly_sorted((a, b) => a < b)
  claim every key: (Text, Text) { result.has(key) == (db.programs.row(key)?.owner == user.id) }

  db.programs.all_with_key(it => it.student, user.id).keys()
}

// Those of a teacher's students' programs, or everyone's for the chair. Open them one at a time,
// since together they can be more than a request may hold.
pub fn supervised_keys(db: State, user: User) -> List<(Text, Text)> {
  claim result.strictly_sorted((a, b) => a < b)
  claim every key: (Text, Text) {
    result.has(key) == (db.programs.row(key) is some(stored) and supervises(user, stored))
  }

  if not roles.can_teach(user.role) { return [] }
  if roles.is_chair(user.role) { return db.programs.all().keys() }
  db.programs.all_with_key(it => it.teacher, user.id).keys()
}

// To arrange is to add, edit, move or remove pieces, reserves included, and to review is to tick,
// mark and lock them, and accept their lengths. To suggest is to ask for a suggestion or to use it.
pub type Action = arrange | suggest | remark | review | withdraw | change_teacher

// Returns why someone may not do this to a program, or none if they may. The first row that
// matches wins.
table part_refusal(action: Action, part: Part, is_chair: Bool) -> Str? {
  :arrange or :suggest or :remark | :student or :teacher | _    => none
  :arrange or :suggest or :remark | _                    | _    => "Only its student and its teacher can change a program."
  :review                         | :teacher             | _    => none
  :review                         | _                    | _    => "Only the student's teacher can tick, mark, lock or accept a piece."
  :withdraw                       | :student             | _    => none
  :withdraw                       | _                    | _    => "Only its student can withdraw a program."
  :change_teacher                 | :teacher or :chair   | true => none
  :change_teacher                 | _                    | _    => "Only the chair can change a program's teacher."
}

// The page is sent these answers too, so it offers only what the server would allow.
pub fn Opened.refusal(self, action: Action) -> Str? {
  if part_refusal(action, @part, @is_chair) is some(reason) { return reason }
  if @exam.is_closed { return closed }
  if action is :suggest and @exam.requirements.is_empty() {
    return "The chair hasn't listed any requirements yet."
  }

  if action is :withdraw and @program.pieces.any(piece => piece.standing is :locked) {
    return "Your teacher has locked a piece in this program, so it can't be withdrawn."
  }

  none
}

pub fn Opened.check_may(self, change: PieceChange, piece: Piece) {
  if piece.standing.refusal(change, @part is :teacher) is some(reason) {
    fail calls.forbidden(reason)
  }
}

pub fn program_to(db: State, user: User, id: ProgramId, action: Action) -> Opened {
  opened = program(db, user, id)
  if opened.refusal(action) is some(reason) { fail calls.forbidden(reason) }
  opened
}
