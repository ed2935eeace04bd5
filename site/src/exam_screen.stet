// One exam, which the chair edits here.
import calls
import editing { Draft }
import icons { Icon }
import router
import widgets/dialog
import ../../share/direction { isolated }
import ../../src/exams { Exam }
import ../../src/overview
import ../../src/programs
import ./addresses
import ./exam_parts { ClosedNotice, ExamFacts, ExamFields }
import ./layout { Shell }
import ./program_table { ProgramTable }
import ./requirement_list { EditableRequirements, RequirementList }
import ./start_program { StartButton }

view ExamScreen(id: Text) at "/exams/{id}" in Shell {
  live page = await Server.exams.one(id)
  live rows = await Server.overview.list(id)
  live mine = await Server.programs.mine()
  live exam = @page.exam

  <title>{@exam.details.title}</title>
  <header>
    <hgroup><h1>{@exam.details.title}</h1><ExamFacts exam={@exam}/></hgroup>
    if @page.is_chair { <ChairButtons exam={@exam}/> }
    if @mine.programs.first_where(it => it.id.exam_id == id) is some(program) {
      <a class="button primary" href={addresses.program(program.id)}>"Your program"</a>
    } else if @mine.other_exams.any(it => it.id == id) {
      <StartButton exam={@exam}/>
    }
  </header>
  if @exam.is_closed { <ClosedNotice/> }
  if not @exam.details.instructions.is_blank() {
    <p class="instructions">{@exam.details.instructions}</p>
  }
  <section class="stack">
    <hgroup>
      <h2>"A program must include"</h2>
      <p>"Each of these takes a piece of its own."</p>
    </hgroup>
    if @exam.requirements.is_empty() {
      <p class="empty">"The chair hasn't listed any requirements yet."</p>
    }
    if @page.is_chair and not @exam.is_closed {
      <EditableRequirements exam={@exam}/>
    } else {
      <RequirementList exam={@exam}/>
    }
  </section>
  if not @rows.is_empty() {
    <section class="stack">
      <h2>"Programs"</h2>
      <ProgramTable rows={@rows} shows_exam={false} shows_teacher={@page.is_chair}/>
    </section>
  }
}

view ChairButtons(exam: Exam) {
  live decision = calls.deciding_on(exam)
  var is_editing = false

  fn delete() {
    question: Text = "Delete {isolated(exam.details.title)}?"
    if not await dialog.confirm(question, accept: "Delete", is_destructive: true) { return }
    await Server.exams.delete(@decision.seen)
    router.push("/exams")
  }

  fn close() {
    question: Text = "Close {isolated(exam.details.title)}?"
    detail = "Nobody can start or change a program for it until you reopen it."
    if await dialog.confirm(question, detail: detail, accept: "Close it") {
      await Server.exams.set_closed(exam.id, true)
    }
  }

  <div class="row">
    if exam.is_closed {
      <button on.click={await Server.exams.set_closed(exam.id, false)}>"Reopen exam"</button>
    } else {
      <button on.click={@is_editing = true}><Icon name={icons.pencil}/>"Edit exam"</button>
      <button on.click={await close()}><Icon name={icons.archive}/>"Close exam"</button>
      <button
        class="ghost icon"
        aria-label="Delete exam"
        data-tip="Delete"
        on.click={await delete()}
      >
        <Icon name={icons.trash_2}/>
      </button>
    }
  </div>
  if @is_editing { <ExamEditor exam={exam} on.close={@is_editing = false}/> }
}

view ExamEditor(exam: Exam, on.close) {
  var draft = Draft.of(exam.details)

  <dialog.Dialog aria-label="Edit this exam" on.close={on.close()}>
    <h2>"Edit this exam"</h2>
    <form
      edits={edit @draft}
      key={exam.id}
      on.submit={
        await Server.exams.update(exam.id, form)
        await on.close()
      }
    >
      <ExamFields details={edit @draft}/>
      <footer>
        <button type="button" on.click={on.close()}>"Cancel"</button>
        <button class="primary">"Save"</button>
      </footer>
    </form>
  </dialog.Dialog>
}
