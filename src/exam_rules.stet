// How a saved exam may change. `State.rules` tests each of these after every change. They don't
// call the mutations' checks, so that a mistake there is caught here.
import server/saved_state { Tx }
import ../share/syllabus { Requirement }
import ./lookalikes
import ./roles
import ./state { Exam, State }

pub fn enforce(before: State, after: State, edit tx: Tx) {
  var holds = all_changes(before, after, tx, it => it.is_by_chair())
  var kept = tx.keeps_rule("only the chair changes an exam", holds)
  proved require kept

  holds = all_changes(before, after, tx, it => it.requirement_ids_are_not_reused())
  kept = tx.keeps_rule("an id is never used again", holds)
  proved require kept

  holds = all_changes(before, after, tx, it => it.new_names_are_not_repeats())
  kept = tx.keeps_rule("no two requirements of an exam look alike", holds)
  proved require kept

  holds = all_changes(before, after, tx, it => it.new_names_have_no_override())
  kept = tx.keeps_rule("no new name has a direction override", holds)
  proved require kept

  holds = all_changes(before, after, tx, it => it.closed_exam_only_reopens())
  kept = tx.keeps_rule("a closed exam can only be reopened", holds)
  proved require kept
}

// Tests each exam that was added, edited or removed.
fn all_changes(before: State, after: State, tx: Tx, is_allowed: fn(ExamChange) -> Bool) -> Bool {
  after.exams.all_changes(before.exams, (_, was, now) => {
    is_allowed(ExamChange { role: tx.role, before: was, after: now })
  })
}

// `before` is none for an exam that's being created, and `after` for one that's being deleted.
data ExamChange { role: Int, before: Exam?, after: Exam? }

fn ExamChange.old_requirements(self) -> List<Requirement> { @before?.requirements else [] }

fn ExamChange.new_requirements(self) -> List<Requirement> { @after?.requirements else [] }

fn ExamChange.is_by_chair(self) -> Bool { roles.is_chair(@role) }

fn ExamChange.requirement_ids_are_not_reused(self) -> Bool {
  (some(was), some(now)) = (@before, @after) else return true
  was.ids().are_not_reused_by(now.ids())
}

// Only a new or reworded requirement is tested, so an exam from before this rule can be mended.
fn ExamChange.new_names_are_not_repeats(self) -> Bool {
  (earlier, current) = (@old_requirements(), @new_requirements())
  current.all(
    added => earlier.has(added) or current.all(other => {
      other.id == added.id
        or lookalikes.key_of(other.wording.name) != lookalikes.key_of(added.wording.name)
    })
  )
}

// A name from before this rule may stay as it is.
fn ExamChange.new_names_have_no_override(self) -> Bool {
  (earlier, current) = (@old_requirements(), @new_requirements())
  current.all(added => {
    not lookalikes.has_override(added.wording.name)
      or earlier.any(it => it.id == added.id and it.wording.name == added.wording.name)
  })
}

// Its programs' verdicts depend on its requirements and time limits. Reopening takes a change of
// its own.
fn ExamChange.closed_exam_only_reopens(self) -> Bool {
  @before?.is_closed != true or (@after is some(now) and @before == Exam { ..now, is_closed: true })
}
