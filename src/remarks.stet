// What a student and their teacher write to each other about a program.
import calls
import server/backend { Now, User }
import ./access
import ./access { ProgramId }
import ./programs
import ./state { Remark, State }

pub type RemarkText = state.RemarkText

// Remarks are saved in the program's row, which this keeps small.
const max_remarks = 200

export mutation add(user: User, edit db: State, now: Now, id: ProgramId, text: RemarkText) {
  var program = access.program_to(db, user, id, :remark).program
  if program.remarks.size >= max_remarks {
    fail calls.invalid("A program can have up to {max_remarks} remarks.")
  }

  program.remarks.push(Remark { author_id: user.id, text, written: now })
  programs.save(edit db, id, program)
}
