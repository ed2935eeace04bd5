// The list of exams.
import editing { Draft }
import icons { Icon }
import router
import widgets/dialog
import ../../share/syllabus { ExamDetails }
import ../../src/exams { Exam }
import ./exam_parts { ExamFacts, ExamFields, RequirementNames }
import ./layout { Shell }

view ExamsScreen() at "/exams" in Shell {
  live list = await Server.exams.list()
  var is_creating = false

  <title>"Exams"</title>
  <header>
    <hgroup><h1>"Exams"</h1><p>"What the jury asks of each program."</p></hgroup>
    if @list.may_create {
      <button class="primary" on.click={@is_creating = true}>
        <Icon name={icons.plus}/>"New exam"
      </button>
    }
  </header>
  if @list.exams.is_empty() { <p class="empty">"There are no exams yet."</p> }
  <ul class="cards">
    for exam in @list.exams { <ExamCard exam={exam}/> }
  </ul>
  if @is_creating { <NewExamDialog on.close={@is_creating = false}/> }
}

view ExamCard(exam: Exam) {
  <li class="card exam-card">
    <h2><a class="card-link" href="/exams/{exam.id}">{exam.details.title}</a></h2>
    <ExamFacts exam={exam}/>
    <RequirementNames requirements={exam.requirements}/>
  </li>
}

view NewExamDialog(on.close) {
  var draft = Draft<ExamDetails>.blank()

  <dialog.Dialog aria-label="Create an exam" on.close={on.close()}>
    <h2>"Create an exam"</h2>
    <form
      edits={edit @draft}
      key="new"
      on.submit={
        id = await Server.exams.create(form)
        router.push("/exams/{id}")
      }
    >
      <ExamFields details={edit @draft}/>
      <footer>
        <button type="button" on.click={on.close()}>"Cancel"</button>
        <button class="primary">"Create exam"</button>
      </footer>
    </form>
  </dialog.Dialog>
}
