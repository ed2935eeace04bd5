// How a program stands, at a glance.
import ../../share/assessment { spare_pieces, Assessment, Timing, Verdict }
import ../../share/direction { isolated }
import ../../share/playing_time { clock }
import ../../src/programs { Program }
import ./time_bar { TimeBar }

pub view VerdictBadge(verdict: Verdict) {
  <span
    class="badge verdict"
    class.success={verdict is :ready}
    class.warning={verdict is not :ready}
  >
    {verdict.label}
  </span>
}

// One mark for each requirement, filled if it's met.
pub view Pips(assessment: Assessment) {
  <div class="pips" aria-hidden="true">
    for found in assessment.matches key found.requirement.id {
      <span class.met={found.piece is not none}></span>
    }
  </div>
}

pub view Summary(program: Program, assessment: Assessment) {
  <div class="card summary">
    <div>
      <p class="figure" role="status">
        <strong>"{assessment.met_count()} of {assessment.matches.size}"</strong>
        " requirements met "
        <VerdictBadge verdict={assessment.verdict()}/>
      </p>
      <Pips assessment={assessment}/>
    </div>
    <div>
      <p class="figure">
        <strong>{clock(assessment.seconds)}</strong>
        " of music"
        if timing_note(assessment.timing) is some(note) { <span class="warning">", {note}"</span> }
      </p>
      <TimeBar program={program} assessment={assessment}/>
      if assessment.timing is :over(_) { <WhatCouldGo program={program}/> }
    </div>
  </div>
}

pub table timing_note(timing: Timing) -> Text? {
  :fits           => none
  :under(seconds) => "{clock(seconds)} too short"
  :over(seconds)  => "{clock(seconds)} too long"
}

view WhatCouldGo(program: Program) {
  live spare =
    spare_pieces(program.exam.requirements, program.pieces).filter(it => it.standing is not :locked)

  <p class="muted could-go">
    if @spare.is_empty() {
      "Every piece is needed or locked, so look for a shorter one to swap in."
    } else {
      "No requirement is lost by cutting "
      if @spare.size > 1 { "one of: " }
      {@spare.map(piece => "{isolated(piece.details.title)} ({piece.details.length})").join("; ")}
    }
  </p>
}
