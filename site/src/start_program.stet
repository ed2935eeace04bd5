// How a student starts a program, by choosing their teacher.
import router
import widgets/dialog
import ../../src/exams { Exam }
import ../../src/programs
import ./addresses
import ./teacher_field { TeacherField }

pub view StartButton(exam: Exam) {
  var is_starting = false

  <button
    class="primary"
    aria-label="Start a program for {exam.details.title}"
    on.click={@is_starting = true}
  >
    "Start a program"
  </button>
  if @is_starting {
    <StartDialog exam={exam} on.close={@is_starting = false}/>
  }
}

view StartDialog(exam: Exam, on.close) {
  <dialog.Dialog aria-label="Who is your teacher?" on.close={on.close()}>
    <h2>"Who is your teacher?"</h2>
    <form
      on.submit={
        id = await Server.programs.start(exam.id, form)
        router.push(addresses.program(id))
      }
    >
      <p class="muted">
        "They'll tick what each of your pieces could count for. Only you, your teacher and the chair will see your program."
      </p>
      <TeacherField/>
      <footer>
        <button type="button" on.click={on.close()}>"Cancel"</button>
        <button class="primary">"Start my program"</button>
      </footer>
    </form>
  </dialog.Dialog>
}
