// The people whom a student can have as a teacher.
import calls
import server/backend { Tx, User }
import server/members { Member }
import ./account
import ./roles
import ./state { database }

pub data Teacher { key id: Text, name: Text }

fn is_teaching(member: Member) -> Bool {
  roles.can_teach(member.role) and not member.disabled and not member.invited
}

export query list(_user: User) -> List<Teacher> {
  teaching = database.members().list().items.filter(is_teaching)
  teaching.map(member => Teacher {
    id: member.id,
    name: account.name_of(database.state(), member.id),
  })
}

pub fn check_may_teach(tx: Tx, teacher_id: Str, student_id: Str) {
  if teacher_id == student_id {
    fail calls.invalid("Nobody can be their own teacher.", field: "teacher_id")
  }

  if not (tx.members.get(teacher_id) is some(member) and is_teaching(member)) {
    fail calls.invalid("Choose someone who is teaching here now.", field: "teacher_id")
  }
}
