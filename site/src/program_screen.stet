// One program, where its student and its teacher work.
import calls
import icons { Icon }
import router
import widgets/dialog
import ../../share/assessment { assess }
import ../../share/direction { isolated }
import ../../share/repertoire { played }
import ../../src/programs { Program, ProgramId }
import ./addresses
import ./exam_parts { ClosedNotice, ExamFacts }
import ./layout { Shell }
import ./matching_chart { MatchingChart }
import ./piece_list { PieceList, ReserveList }
import ./remark_list { RemarkList }
import ./shortage_notes { ShortageNotes }
import ./suggestion_dialog { SuggestButton }
import ./teacher_field { TeacherField }
import ./unsaved
import ./verdict { Summary }

view ProgramScreen(exam_id: Text, student_id: Text) at "/programs/{exam_id}/{student_id}" in Shell {
  live saved = await Server.programs.one(ProgramId { exam_id, student_id })
  live changes = unsaved.with_changes(@saved)
  live program = @changes.program
  live details = @program.exam.details
  live assessment = assess(@details, @program.exam.requirements, @program.pieces)

  <title>"{isolated(@program.student)}: {isolated(@details.title)}"</title>
  <header>
    <hgroup>
      <a class="eyebrow" href="/exams/{exam_id}">{@details.title}</a>
      <h1>
        if @program.part is :student { "Your program" } else { {@program.student} }
      </h1>
      <ExamFacts exam={@program.exam} teacher={@program.teacher.name}/>
    </hgroup>
    <div class="row">
      if @program.allowed.has(:change_teacher) { <ChangeTeacherButton program={@saved}/> }
      if @program.allowed.has(:withdraw) { <WithdrawButton program={@saved}/> }
      if @program.allowed.has(:suggest) { <SuggestButton id={@program.id}/> }
      <a class="button" href={addresses.jury_sheet(@program.id)}>
        <Icon name={icons.scroll_text}/>"Jury sheet"
      </a>
    </div>
  </header>
  if @program.exam.is_closed { <ClosedNotice/> }
  <Summary program={@program} assessment={@assessment}/>
  <div class="workbench">
    <section class="stack">
      <h2>"Pieces, in playing order"</h2>
      <PieceList program={@program} assessment={@assessment}/>
      <ReserveList program={@program} assessment={@assessment}/>
    </section>
    <section class="stack findings">
      <h2>"The jury's requirements"</h2>
      if @assessment.matches.is_empty() {
        <p class="empty">"The chair hasn't listed any requirements yet."</p>
      } else {
        <ShortageNotes shortages={@assessment.shortages}/>
        <MatchingChart assessment={@assessment} pieces={played(@program.pieces)}/>
      }
    </section>
    <section class="stack">
      <h2>"Remarks"</h2>
      <RemarkList program={@program}/>
    </section>
  </div>
}

view WithdrawButton(program: Program) {
  live decision = calls.deciding_on(program)

  fn withdraw() {
    detail = "Its pieces, ticks and remarks will be deleted."
    if await dialog.confirm(
      "Withdraw this program?",
      detail: detail,
      accept: "Withdraw it",
      is_destructive: true,
    ) {
      await Server.programs.withdraw(@decision.seen)
      router.push("/")
    }
  }

  <button class="ghost" on.click={await withdraw()}>"Withdraw"</button>
}

view ChangeTeacherButton(program: Program) {
  live decision = calls.deciding_on(program.teacher.id)
  var is_choosing = false

  <button class="ghost" on.click={@is_choosing = true}>"Change teacher"</button>
  if @is_choosing {
    <dialog.Dialog aria-label="Choose another teacher" on.close={@is_choosing = false}>
      <h2>"Choose another teacher"</h2>
      <form
        on.submit={
          await Server.programs.change_teacher(program.id, @decision.seen, form)
          @is_choosing = false
        }
      >
        <p class="muted">
          "They take over from {isolated(program.teacher.name)}, whose ticks and locks stay."
        </p>
        <TeacherField/>
        <footer>
          <button type="button" on.click={@is_choosing = false}>"Cancel"</button>
          <button class="primary">"Save"</button>
        </footer>
      </form>
    </dialog.Dialog>
  }
}
