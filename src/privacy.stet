// Proves that no reply depends on a program that its caller may not see, or on whether there is
// one. Each function makes one call in two states that look alike to the caller, and claims that
// the replies are the same, refusals included. Nothing calls this code.
part proofs/privacy

import server/backend { User }
import server/private_rows { Private }
import ./access
import ./access { ProgramId }
import ./account
import ./exams
import ./overview
import ./programs
import ./roles { Role }
import ./state { Program, State }

// This doesn't call access.stet, or a mistake there would change the rule along with the code.
spec fn may_see(user: User, db: State, key: (Text, Text)) -> Bool {
  if key.1 == user.id or user.role >= Role.chair.rank() { return true }
  stored = db.programs.row(key) else return false
  teacher_id = stored.read(private_rows.read_as(stored.owner))?.teacher_id
  stored.owner == user.id or (user.role >= Role.teacher.rank() and teacher_id == user.id)
}

// Any number of the other programs may differ, or be in just one of the two.
spec fn look_alike(user: User, a: State, b: State) -> Bool {
  identical(a.names, b.names) and identical(a.exams, b.exams) and every key: (Text, Text) {
    if may_see(user, a, key) or may_see(user, b, key) {
      identical(a.programs.row(key), b.programs.row(key))
    }
  }
}

type Outcome<T, E> = replied(T) | refused(E)

fn outcome<T, E>(call: fn() -> T fails E) -> Outcome<T, E> {
  :replied(call() catch refusal { return :refused(refusal) })
}

fn reads_alike<T, E>(a: State, b: State, query: fn(State) -> T fails E) -> ProofOnly<Bool> {
  first = outcome(() => query(a))
  second = outcome(() => query(b))
  proof_only(identical(first, second))
}

// Every query that takes the State, with its arguments. Add a case for each new one.
pub type Query =
  | me
  | exam_list
  | exam(id: Text)
  | program(id: ProgramId)
  | mine
  | overview(exam_id: Text?)

pub fn queries_tell_nothing(user: User, a: State, b: State, query: Query) -> ProofOnly<Bool>
    fails nothing {
  proved require look_alike(user, a, b)
  claim result

  proof own_programs_are_alike(user, a, b)
  proof supervised_programs_are_alike(user, a, b)
  match query {
    :me => reads_alike(a, b, db => account.me(user, db))
    :exam_list => reads_alike(a, b, db => exams.list(user, db))
    :exam(id) => reads_alike(a, b, db => exams.one(user, db, id))
    :program(id) => reads_alike(a, b, db => programs.one(user, db, id))
    :mine => reads_alike(a, b, db => programs.mine(user, db))
    :overview(exam_id) => reads_alike(a, b, db => overview.list(user, db, exam_id))
  }
}
