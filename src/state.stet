// What the server saves, and the rules that it follows. Rows are held in memory, and each change is
// synced to a log on disk before the reply is sent.
import server/members
import server/private_rows { Private }
import server/saved_state
import server/store
import ../share/repertoire { Piece }
import ../share/syllabus { ExamDetails, Requirement }
import ./closing_names
import ./exam_rules
import ./ids { Ids }
import ./program_rules
import ./roles
import ./roles { Role }

pub type UserName = Text
  where not it.is_blank() and it.char_count() <= 100, "Enter a name of up to 100 characters."

pub data Exam {
  details: ExamDetails,
  requirements: List<Requirement> = [],
  is_closed: Bool = false,

  // An id is never used again, so a tick for a removed requirement can't count for a new one.
  next_requirement_id: Int = 1,
}

pub fn Exam.ids(self) -> Ids {
  Ids { used: @requirements.map(it => it.id), next: @next_requirement_id }
}

pub type RemarkText = Text
  where not it.is_blank() and it.char_count() <= 1_000, "Write a remark of up to 1,000 characters."

pub data Remark { author_id: Text, text: RemarkText, written: Moment }

pub data Program {
  teacher_id: Text,
  pieces: List<Piece> = [],  // Played pieces in their order, with the reserves among them.
  next_piece_id: Int = 1,
  remarks: List<Remark> = [],  // Oldest first.
}

pub fn Program.ids(self) -> Ids { Ids { used: @pieces.map(it => it.id), next: @next_piece_id } }

pub data ProgramIndexes { student: store.Index<Text>, teacher: store.Index<Text> }

pub ProgramIndexes is store.Indexes<(Text, Text), Private<Program>> {
  fn add_keys(edit self, _key: (Text, Text), stored: Private<Program>) {
    @student.add(stored.owner)
    @teacher.add(stored.read_for_index(@teacher).teacher_id)
  }
}

pub type State {
  // By user id. Show these to others, and not email addresses.
  pub names: store.Table<Text, UserName> = store.Table(),
  pub exams: store.Table<Text, Exam> = store.Table(),  // by id

  // By exam and student. The student owns the row, and only `access.read` can look inside it.
  pub programs: store.Table<(Text, Text), Private<Program>, store.InMemory, ProgramIndexes> =
    store.Table(),

  // By exam and user id. What someone was called when the exam closed, if that has changed since.
  pub names_at_closing: store.Table<(Text, Text), UserName> = store.Table(),
}

pub State is store.Tables

pub const database = saved_state.Database<State>.new()

// Users sign in with an email address that they've shown is theirs. Their session is in a cookie.
pub const store_options: saved_state.Options = saved_state.Options {
  members: members.Options {
    token_transport: :cookie,
    names: :confirmed_emails,
    top_role: Role.chair.rank(),  // So that a chair who leaves can be removed by another.
  },
}

pub State is saved_state.Stored {
  keeps_members = true
  keeps_jobs = true
  staff_role = Role.teacher.rank()  // The lowest rank for an export that takes `Staff`.

  // This runs after every change, whichever mutation, job or sign-up made it. If a rule is broken,
  // nothing is saved. state.tests breaks each on purpose.
  fn rules(before: State, after: State, edit tx: saved_state.Tx) {
    State { names, exams: _, programs: _, names_at_closing: _ } = after

    only_own_name = names.all_changes(before.names, (member_id, _, _) => member_id == tx.user_id)
    tx.guard_rule(
      "only staff can set someone else's name",
      only_own_name or roles.can_teach(tx.role),
    )

    exam_rules.enforce(before, after, edit tx)
    program_rules.enforce(before, after, edit tx)

    names_stay = closing_names.stay(before, after)
    kept = tx.keeps_rule("a closed exam keeps its people's names", names_stay)
    proved require kept
    if not tx.skips_proof {
      proved require closing_names.all_stay(before, after)
    }
  }

  // These are true of all the rows, and a release tests them on the rows that it starts with.
  fn invariants(before: State, after: State, edit checks: saved_state.Checks) {
    State { exams, programs, .. } = after

    has_owner = programs.all_changes(before.programs, (key, _, stored) => {
      stored is none or stored?.owner == key.1
    })

    kept_owners = checks.keeps_rule("a program belongs to its student", has_owner)
    proved require kept_owners

    has_other_teacher = programs.all_changes(before.programs, (key, was, stored) => {
      opened(stored)?.teacher_id != key.1 or opened(was)?.teacher_id == key.1
    })

    kept_teachers = checks.keeps_rule("nobody is their own teacher", has_other_teacher)
    proved require kept_teachers

    has_exam = programs.all_changes(before.programs, (key, old_row, stored) => {
      stored is none or old_row is not none or exams.has(key.0)
    })

    none_left = exams.all_changes(before.exams, (id, _, exam) => {
      exam is not none or programs.count_under(id) == 0
    })

    kept_exams = checks.keeps_rule("a program's exam exists", has_exam and none_left)
    proved require kept_exams

    // A proof starts from any rows at all, so these pass a row that was already wrong. There's no
    // such row, since a start tests each as if it were new.
    requirements_differ = exams.all_changes(before.exams, (_, was, exam) => {
      exam?.ids().are_sound() != false or was?.ids().are_sound() == false
    })

    pieces_differ = programs.all_changes(before.programs, (_, was, stored) => {
      piece_ids_stay_sound(opened(was), opened(stored))
    })

    kept_ids = checks.keeps_rule(
      "each piece and requirement has an id of its own",
      requirements_differ and pieces_differ,
    )
    proved require kept_ids
  }
}

// No piece's id is used again, and ids that all differed still do.
pub spec fn keeps_ids(was: Program, now: Program) -> Bool {
  opaque
  was.ids().are_not_reused_by(now.ids()) and if was.ids().are_sound() { now.ids().are_sound() }
}

fn piece_ids_stay_sound(was: Program?, now: Program?) -> Bool {
  // This lets a mutation's proof go by what piece_changes.stet claims, and not look at the ids.
  claim if was is some(earlier) and now is some(later) and keeps_ids(earlier, later) { result }

  now?.ids().are_sound() != false or was?.ids().are_sound() == false
}

// This is only for the rules. A claim in main.stet stops any query or mutation from calling it.
pub fn opened(row: Private<Program>?) -> Program? {
  // If this hid a row, the rules would have nothing to refuse.
  claim (result is none) == (row is none)

  stored = try row
  stored.read(private_rows.read_as(stored.owner))
}
