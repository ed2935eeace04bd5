// The played pieces laid end to end, against the playing time that the jury allows.
import ../../share/assessment { Assessment }
import ../../share/playing_time { clock }
import ../../share/repertoire { played }
import ../../src/programs { Program }

pub view TimeBar(program: Program, assessment: Assessment) {
  live exam = program.exam.details
  live limits = [@exam.min_minutes, @exam.max_minutes].filter_map(minutes => minutes)

  // The bar runs a quarter past the last limit, or to the program's end if that's later.
  live scale = max(max(assessment.seconds, 1), (@limits.max() else 0) * 60 * 5 / 4)
  live allowed_from = (@exam.min_minutes else 0) * 60
  live allowed_to = if @exam.max_minutes is some(most) { most * 60 } else { @scale }

  <div
    class="time-bar"
    role="img"
    aria-label="{clock(assessment.seconds)}. Allowed: {@exam.time_limits() else "any time"}."
  >
    if not @limits.is_empty() {
      <div
        class="allowed"
        style.left="{percent(@allowed_from, @scale)}%"
        style.width="{percent(@allowed_to - @allowed_from, @scale)}%"
      ></div>
    }
    for piece in played(program.pieces) {
      <div
        class="segment"
        class.extra={assessment.counted_as(piece.id) is none}
        style.width="{percent(piece.details.length.seconds, @scale)}%"
        data-tip="{piece.name()} ({piece.details.length})"
      ></div>
    }
    for i, minutes in @limits key i {
      <span class="limit" class.last={i == 1} style.left="{percent(minutes * 60, @scale)}%">
        "{minutes}′"
      </span>
    }
  </div>
}

fn percent(seconds: Int, scale: Int) -> F64 {
  (F64(seconds) * 10_000.0 / F64(scale)).round() / 100.0
}
