// A student's program for one exam: starting it, reading it, changing its teacher and withdrawing
// it.
import calls { Seen }
import server/backend { Tx, User }
import server/private_rows { Private }
import ../share/repertoire { Piece }
import ./access
import ./access { Action, Opened, Part }
import ./account
import ./exams { Exam }
import ./state { State }
import ./teachers
import ./teachers { Teacher }

pub type ProgramId = access.ProgramId

// Only a program's student and its teacher write remarks, and its student never changes. So a
// remark that isn't the student's is by whoever was its teacher then.
pub data Remark { author: Text, is_by_student: Bool, text: Text, written: Moment }

pub data Program {
  id: ProgramId,
  student: Text,
  teacher: Teacher,
  exam: Exam,
  pieces: List<Piece>,
  remarks: List<Remark>,
  part: Part,
  allowed: List<Action>,
}

fn shown(db: State, opened: Opened) -> Program {
  Opened { id, exam, program, part, .. } = opened
  Program {
    id,
    student: opened.student_name,
    teacher: Teacher { id: program.teacher_id, name: opened.teacher_name },
    exam: exams.shown(id.exam_id, exam),
    pieces: program.pieces,
    remarks: program.remarks.map(remark => Remark {
      author: account.name_of(db, remark.author_id),
      is_by_student: remark.author_id == id.student_id,
      text: remark.text,
      written: remark.written,
    }),
    part,
    allowed: Action.all.filter(action => opened.refusal(action) is none),
  }
}

export query one(user: User, db: State, id: ProgramId) -> Program {
  shown(db, access.program(db, user, id))
}

// A student's first screen: their own programs, and the exams that they could start one for.
pub data Mine { programs: List<Program>, other_exams: List<Exam> }

export query mine(user: User, db: State) -> Mine {
  own = access.own_programs(db, user)
  other_exams = exams.by_date(db).filter(exam => {
    access.may_start_programs(user)
      and not exam.is_closed
      and not own.any(opened => opened.id.exam_id == exam.id)
  })

  Mine { programs: own.map(opened => shown(db, opened)), other_exams }
}

export mutation start(
  user: User,
  edit db: State,
  edit tx: Tx,
  exam_id: Text,
  teacher_id: Text,
) -> ProgramId {
  access.check_starts_programs(user)
  _ = access.open_exam(db, exam_id)
  teachers.check_may_teach(tx, teacher_id, user.id)
  id = ProgramId { exam_id, student_id: user.id }
  if db.programs.has(id.key()) {
    fail calls.invalid("You already have a program for this exam.")
  }

  save(edit db, id, state.Program { teacher_id })
  id
}

export mutation change_teacher(
  user: User,
  edit db: State,
  edit tx: Tx,
  id: ProgramId,
  seen_teacher_id: Seen<Text>,
  teacher_id: Text,
) {
  var program = access.program_to(db, user, id, :change_teacher).program
  seen_teacher_id.check_unchanged(program.teacher_id)
  teachers.check_may_teach(tx, teacher_id, id.student_id)
  program.teacher_id = teacher_id
  save(edit db, id, program)
}

export mutation withdraw(user: User, edit db: State, seen: Seen<Program>) {
  opened = access.program_to(db, user, seen.value.id, :withdraw)
  seen.check_unchanged(shown(db, opened))
  db.programs.remove(opened.id.key())
}

pub fn save(edit db: State, id: ProgramId, take program: state.Program) {
  db.programs.put(id.key(), Private(id.student_id, program))
}
