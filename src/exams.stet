// Exams, which everyone reads and the chair sets.
import server/backend { Tx, User }
import ../share/syllabus { ExamDetails }
import ./access
import ./state { State }

pub data Exam { key id: Text, details: ExamDetails }

pub data ExamList { exams: List<Exam>, may_create: Bool }

pub fn shown(id: Str, saved: state.Exam) -> Exam { Exam { id, details: saved.details } }

// The soonest exam comes first, and those with no date come last.
export query list(user: User, db: State) -> ExamList {
  var exams = db.exams.all().map(row => shown(row.key(), row.value()))
  exams.sort_by(exam => (exam.details.date is none, exam.details.date?.day_number() else 0))
  ExamList { exams, may_create: access.may_set_exams(user) }
}

export mutation create(user: User, edit db: State, edit tx: Tx, details: ExamDetails) -> Text {
  access.check_sets_exams(user)
  id = tx.new_id()
  db.exams.insert(id, state.Exam { details })
  id
}
