// One exam, which the chair edits here.
import calls
import editing { Draft }
import icons { Icon }
import router
import widgets/dialog
import ../../src/exams { Exam }
import ../../src/overview
import ./exam_parts { ExamFacts, ExamFields }
import ./layout { Shell }
import ./program_table { ProgramTable }
import ./requirement_list { EditableRequirements, RequirementList }

view ExamScreen(id: Text) at "/exams/{id}" in Shell {
  live page = await Server.exams.one(id)
  live rows = await Server.overview.list(id)
  live exam = @page.exam

  <title>{@exam.details.title}</title>
  <header>
    <hgroup><h1>{@exam.details.title}</h1><ExamFacts details={@exam.details}/></hgroup>
    if @page.may_change { <ChairButtons exam={@exam}/> }
  </header>
  if not @exam.details.instructions.is_blank() {
    <p class="instructions">{@exam.details.instructions}</p>
  }
  <section class="stack">
    <hgroup>
      <h2>"A program must include"</h2>
      <p>"Each of these takes a piece of its own."</p>
    </hgroup>
    if @exam.requirements.is_empty() {
      <p class="empty">"The chair hasn't listed any requirements yet."</p>
    }
    if @page.may_change {
      <EditableRequirements exam={@exam}/>
    } else {
      <RequirementList exam={@exam}/>
    }
  </section>
  if not @rows.is_empty() {
    <section class="stack">
      <h2>"Programs"</h2>
      <ProgramTable rows={@rows} shows_exam={false} shows_teacher={@page.may_change}/>
    </section>
  }
}

view ChairButtons(exam: Exam) {
  live decision = calls.deciding_on(exam)
  var is_editing = false

  fn delete() {
    question: Text = "Delete {exam.details.title}?"
    if not await dialog.confirm(question, accept: "Delete", is_destructive: true) { return }
    await Server.exams.delete(@decision.seen)
    router.push("/exams")
  }

  <div class="row">
    <button on.click={@is_editing = true}><Icon name={icons.pencil}/>"Edit exam"</button>
    <button class="ghost icon" aria-label="Delete exam" on.click={await delete()}>
      <Icon name={icons.trash_2}/>
    </button>
  </div>
  if @is_editing { <ExamEditor exam={exam} on.close={@is_editing = false}/> }
}

view ExamEditor(exam: Exam, on.close) {
  var draft = Draft.of(exam.details)

  <dialog.Dialog aria-label="Edit this exam" on.close={on.close()}>
    <h2>"Edit this exam"</h2>
    <form
      edits={edit @draft}
      key={exam.id}
      on.submit={
        await Server.exams.update(exam.id, form)
        await on.close()
      }
    >
      <ExamFields details={edit @draft}/>
      <footer>
        <button type="button" on.click={on.close()}>"Cancel"</button>
        <button class="primary">"Save"</button>
      </footer>
    </form>
  </dialog.Dialog>
}
