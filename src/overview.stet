// How every program stands that a teacher or the chair looks after.
import fields
import server/backend { User }
import ../share/assessment { assess, Verdict }
import ./access
import ./access { Opened, ProgramId }
import ./state { State }

pub data Row {
  id: ProgramId,
  student: Text,
  exam: Text,
  teacher_id: Text,
  teacher: Text,
  verdict: Verdict,
  met: Int,
  required: Int,
  seconds: Int,
  to_review: Int,  // How many pieces are waiting for the teacher.
}

pub Row is fields.Fields

// With no `exam_id`, this lists the programs for every exam that's still open.
export query list(user: User, db: State, exam_id: Text?) -> List<Row> {
  // This takes two passes so that privacy.stet can compare its results in two states.
  rows = access.supervised_keys(db, user).map(key => row_if_listed(db, user, key, exam_id))
  rows.filter_map(it => copy it)
}

// Most programs are for past exams, and those aren't opened.
fn row_if_listed(db: State, user: User, key: (Text, Text), exam_id: Text?) -> Row? {
  is_listed = match exam_id {
    some(id) => key.0 == id
    none => db.exams.read(key.0, exam => exam.is_closed) == false
  }

  if not is_listed { return none }
  row_for(try access.find_program(db, user, ProgramId.of_key(key)))
}

fn row_for(opened: Opened) -> Row {
  Opened { id, exam, program, .. } = opened
  found = assess(exam.details, exam.requirements, program.pieces)
  Row {
    id,
    student: opened.student_name,
    exam: exam.details.title,
    teacher_id: program.teacher_id,
    teacher: opened.teacher_name,
    verdict: found.verdict(),
    met: found.met_count(),
    required: exam.requirements.size,
    seconds: found.seconds,
    to_review: found.to_review,
  }
}
