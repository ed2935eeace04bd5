// The chair's list of what a program must include.
import calls { Edit, Seen }
import server/backend { User }
import ../share/ordering
import ../share/syllabus { max_requirements, Requirement, Wording }
import ./access
import ./lookalikes
import ./state { Exam, State }

export mutation add(user: User, edit db: State, exam_id: Text, wording: Wording) {
  var exam = access.exam_to_change(db, user, exam_id)
  if exam.requirements.size >= max_requirements {
    fail calls.invalid("An exam can have up to {max_requirements} requirements.")
  }

  lookalikes.check_no_new_override(wording.name, "name")
  check_name_is_free(exam, exam.next_requirement_id, wording.name)
  exam.requirements.push(Requirement { id: exam.next_requirement_id, wording })
  exam.next_requirement_id += 1
  db.exams.put(exam_id, exam)
}

export mutation reword(
  user: User,
  edit db: State,
  exam_id: Text,
  id: Int,
  change: Edit<Wording>,
) -> Wording {
  var exam = access.exam_to_change(db, user, exam_id)
  at = position_of(exam, id)
  wording = change.over(exam.requirements[at].wording)
  lookalikes.check_no_new_override(wording.name, "name", exam.requirements[at].wording.name)
  check_name_is_free(exam, id, wording.name)
  exam.requirements[at].wording = wording
  db.exams.put(exam_id, exam)
  wording
}

export mutation move(user: User, edit db: State, exam_id: Text, id: Int, before: Int?) {
  var exam = access.exam_to_change(db, user, exam_id)
  ordering.move(edit exam.requirements, id, before, requirement => requirement.id)
  db.exams.put(exam_id, exam)
}

export mutation remove(user: User, edit db: State, exam_id: Text, seen: Seen<Requirement>) {
  var exam = access.exam_to_change(db, user, exam_id)
  at = position_of(exam, seen.value.id)
  seen.check_unchanged(exam.requirements[at])
  _ = exam.requirements.remove(at)
  db.exams.put(exam_id, exam)
}

pub fn position_of(exam: Exam, id: Int) -> Size {
  exam.requirements.find_where(requirement => requirement.id == id)
    else fail calls.invalid("The chair has removed that requirement.")
}

// A teacher ticks requirements by name, so no two may look alike.
fn check_name_is_free(exam: Exam, id: Int, name: Str) {
  key = lookalikes.key_of(name)
  if exam.requirements.any(
    other => other.id != id and lookalikes.key_of(other.wording.name) == key
  ) {
    fail calls.invalid(
      "Another requirement has that name. To ask for two of a kind, number them.",
      field: "name",
    )
  }
}
