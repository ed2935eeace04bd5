// Who may do what. Queries and mutations get their rows from these functions, and don't test the
// user themselves.
import server/backend { User }
import ./roles

pub fn may_set_exams(user: User) -> Bool { roles.is_chair(user.role) }

pub fn check_sets_exams(user: User) { roles.check_is_chair(user.role) }
