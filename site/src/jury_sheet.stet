// A program set out for the jury's table, on one sheet of paper.
import icons { Icon }
import locale
import ../../share/assessment { assess, Assessment }
import ../../share/direction { isolated }
import ../../share/playing_time { clock }
import ../../share/repertoire { Piece, played }
import ../../src/programs { ProgramId }
import ./addresses
import ./layout { Shell }
import ./verdict { timing_note }

view JurySheet(
  exam_id: Text,
  student_id: Text,
) at "/programs/{exam_id}/{student_id}/sheet" in Shell {
  live program = await Server.programs.one(ProgramId { exam_id, student_id })
  live details = @program.exam.details
  live assessment = assess(@details, @program.exam.requirements, @program.pieces)

  <title>"{isolated(@program.student)}: jury sheet"</title>
  <div class="row sheet-buttons">
    <a href={addresses.program(@program.id)}>"Back to the program"</a>
    <button class="primary end" on.click={Window.print()}>
      <Icon name={icons.printer}/>"Print"
    </button>
  </div>
  <article class="sheet">
    <hgroup>
      <p>
        {isolated(@details.title)}
        if @details.date is some(date) { " · {locale.date(date, style: :long)}" }
      </p>
      <h1>{@program.student}</h1>
      <p>"From the class of {isolated(@program.teacher.name)}"</p>
    </hgroup>
    <ol>
      for piece in played(@program.pieces) { <Entry piece={piece} assessment={@assessment}/> }
    </ol>
    <Totals assessment={@assessment}/>
  </article>
}

view Entry(piece: Piece, assessment: Assessment) {
  <li>
    <strong>{piece.details.composer}</strong>
    <cite>{piece.details.title}</cite>
    <span>"{piece.details.length}"</span>
    if assessment.counted_as(piece.id) is some(requirement) {
      <small>{requirement.wording.name}</small>
    }
    if piece.is_waiting() { <small class="awaiting">"Awaiting review"</small> }
  </li>
}

view Totals(assessment: Assessment) {
  live unmet = assessment.matches
    .filter(it => it.piece is none)
    .map(it => isolated(it.requirement.wording.name))

  <footer>
    <p>
      "Playing time {clock(assessment.seconds)}"
      if timing_note(assessment.timing) is some(note) { ", {note}" }
    </p>
    <p>"{assessment.met_count()} of {assessment.matches.size} requirements met"</p>
    if not @unmet.is_empty() { <p class="warning">"Not met: {@unmet.join(", ")}"</p> }
  </footer>
}
