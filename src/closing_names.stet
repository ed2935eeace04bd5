// The names that a closed exam's programs show. Closing copies nothing, since that would open every
// program. A name is saved for the exam just before it first changes.
import server/private_rows { Private }
import ./account
import ./state { Program, State }

fn is_closed(db: State, exam_id: Str) -> Bool {
  db.exams.read(exam_id, exam => exam.is_closed) == true
}

// What this exam's programs call their student or their teacher.
pub fn name_in(db: State, exam_id: Str, user_id: Str) -> Text {
  if is_closed(db, exam_id) and db.names_at_closing.get((exam_id, user_id)) is some(name) {
    return name
  }

  account.name_of(db, user_id)
}

spec fn is_named_on(user_id: Str, stored: Private<Program>) -> Bool {
  stored.owner == user_id or stored.read(private_rows.read_as(stored.owner))?.teacher_id == user_id
}

fn programs_naming(db: State, user_id: Str) -> List<(Text, Text)> {
  claim every key: (Text, Text) {
    result.has(key) == (db.programs.row(key) is some(stored) and is_named_on(user_id, stored))
  }

  db.programs.all_with_key(it => it.student, user_id).keys()
    + db.programs.all_with_key(it => it.teacher, user_id).keys()
}

// Call this before someone's name is changed or removed.
pub fn keep(edit db: State, user_id: Str) {
  name = db.names.get(user_id) else return
  keys = programs_naming(db, user_id)
  spec was = db
  for done, key in keys {
    invariant every i in 0..done {
      if is_closed(db, keys[i].0) { db.names_at_closing.has((keys[i].0, user_id)) }
    }

    invariant are_only_added(was, db)

    if is_closed(db, key.0) and not db.names_at_closing.has((key.0, user_id)) {
      db.names_at_closing.put((key.0, user_id), name)
    }
  }
}

// Any name that has been saved since is the one that its account had before.
pub spec fn are_only_added(before: State, after: State) -> Bool {
  every key: (Text, Text) {
    after.names_at_closing.row(key) == before.names_at_closing.row(key)
      or (before.names_at_closing.row(key) is none
        and after.names_at_closing.row(key) == before.names.row(key.1))
  }
}

// ## The rule

// If a program's exam is closed after a change, even by that change, it shows the names that it
// showed before. An account has a name from the moment that it's added.
pub spec fn all_stay(before: State, after: State) -> Bool {
  every key: (Text, Text), user_id: Text {
    if after.programs.row(key) is some(stored)
        and is_named_on(user_id, stored)
        and before.names.has(user_id) {
      is_kept(before, after, key.0, user_id)
    }
  }
}

// The same rule as the server tests it, on just the rows that changed.
pub fn stay(before: State, after: State) -> Bool {
  after_renames = after.names.all_changes(before.names, (user_id, was, _) => {
    was is none
      or programs_naming(after, user_id).all(key => is_kept(before, after, key.0, user_id))
  })

  after_edits = after.names_at_closing.all_changes(before.names_at_closing, (key, _, _) => {
    is_kept(before, after, key.0, key.1)
  })

  after_closing = after.exams.all_changes(before.exams, (exam_id, _, exam) => {
    exam?.is_closed != true or after.names_at_closing.count_under(exam_id) == 0
  })

  after_renames and after_edits and after_closing
}

fn is_kept(before: State, after: State, exam_id: Str, user_id: Str) -> Bool {
  not is_closed(after, exam_id)
    or name_in(after, exam_id, user_id) == name_in(before, exam_id, user_id)
}
