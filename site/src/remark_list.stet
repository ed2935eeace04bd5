// The conversation under a program, where a student can ask about a lock or a tick.
import avatar { Avatar }
import widgets/relative_time { RelativeTime }
import ../../share/direction { isolated }
import ../../src/programs { Program }
import ../../src/remarks

pub view RemarkList(program: Program) {
  live addressee = if program.part is :student { program.teacher.name } else { program.student }

  if program.remarks.is_empty() { <p class="muted">"Nobody has written anything yet."</p> }
  <ul class="remarks">
    for i, remark in program.remarks key i {
      <li>
        <Avatar name={remark.author}/>
        <div>
          // People choose their own names, so the mark comes first, in a box that no name can
          // reach.
          <div class="byline">
            <span class="badge" class.primary={not remark.is_by_student}>
              if remark.is_by_student { "Student" } else { "Teacher" }
            </span>
            <strong>{remark.author}</strong>
            <RelativeTime class="muted" at={remark.written} is_past/>
          </div>
          <p>{remark.text}</p>
        </div>
      </li>
    }
  </ul>
  if program.allowed.has(:remark) {
    <form
      class="add-form"
      on.submit={
        await Server.remarks.add(program.id, form)
        form.reset()
      }
    >
      <div>
        <label class="write-to">
          "Write to {isolated(@addressee)}"
          <textarea name="text" required></textarea>
          <small>"The chair can read this too."</small>
        </label>
      </div>
      <button>"Send"</button>
    </form>
  }
}
