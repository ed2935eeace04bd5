// Exams, which everyone reads and the chair sets.
import calls { Edit, Seen }
import server/backend { Tx, User }
import ../share/syllabus { ExamDetails, Requirement }
import ./access
import ./state { State }

pub data Exam {
  key id: Text,
  details: ExamDetails,
  requirements: List<Requirement>,
  is_closed: Bool,
}

pub data ExamList { exams: List<Exam>, may_create: Bool }

pub fn shown(id: Str, saved: state.Exam) -> Exam {
  Exam { id, details: saved.details, requirements: saved.requirements, is_closed: saved.is_closed }
}

// Open exams come before closed ones. The soonest is first, and those with no date are last.
pub fn by_date(db: State) -> List<Exam> {
  exams = db.exams.all().map(row => shown(row.key(), row.value()))
  exams.sorted_by(
    exam => (exam.is_closed, exam.details.date is none, exam.details.date?.day_number() else 0)
  )
}

export query list(user: User, db: State) -> ExamList {
  ExamList { exams: by_date(db), may_create: access.may_set_exams(user) }
}

pub data ExamPage { exam: Exam, is_chair: Bool }

export query one(user: User, db: State, id: Text) -> ExamPage {
  ExamPage { exam: shown(id, access.exam(db, id)), is_chair: access.may_set_exams(user) }
}

export mutation create(user: User, edit db: State, edit tx: Tx, details: ExamDetails) -> Text {
  access.check_sets_exams(user)
  id = tx.new_id()
  db.exams.insert(id, state.Exam { details })
  id
}

export mutation update(
  user: User,
  edit db: State,
  id: Text,
  change: Edit<ExamDetails>,
) -> ExamDetails {
  var exam = access.exam_to_change(db, user, id)
  exam.details = change.over(exam.details)
  db.exams.put(id, exam)
  exam.details
}

export mutation set_closed(user: User, edit db: State, id: Text, is_closed: Bool) {
  access.check_sets_exams(user)
  exam = access.exam(db, id)

  // Closing it twice mustn't bring in newer names.
  if exam.is_closed == is_closed { return }
  _ = db.names_at_closing.remove_range(:under(id))
  db.exams.put(id, state.Exam { ..exam, is_closed })
}

export mutation delete(user: User, edit db: State, seen: Seen<Exam>) {
  id = seen.value.id
  seen.check_unchanged(shown(id, access.exam_to_change(db, user, id)))
  if db.programs.count_under(id) > 0 {
    fail calls.invalid("Students have programs for this exam, so it can't be deleted.")
  }

  db.exams.remove(id)
}
