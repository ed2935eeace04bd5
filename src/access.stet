// Who may do what. Queries and mutations get their rows from these functions, and don't test the
// user themselves.
import calls
import server/backend { User }
import ./roles
import ./state { Exam, State }

pub fn may_set_exams(user: User) -> Bool { roles.is_chair(user.role) }

pub fn check_sets_exams(user: User) { roles.check_is_chair(user.role) }

// Everyone who is signed in may read every exam.
pub fn exam(db: State, id: Str) -> Exam {
  db.exams.get(id) else fail calls.not_found("That exam has been deleted.")
}

pub fn exam_to_change(db: State, user: User, id: Str) -> Exam {
  check_sets_exams(user)
  exam(db, id)
}
