// The teacher's controls for one piece. Their changes show at once, through unsaved.stet.
import calls
import icons { Icon }
import ../../share/playing_time { Length }
import ../../share/repertoire { Piece, ReviewedPiece }
import ../../share/syllabus { Wording }
import ../../src/programs { Program, ProgramId }
import ../../src/reviews

pub view TickBoxes(program: Program, piece: Piece, counted_id: Int?) {
  live decision = calls.deciding_on(ReviewedPiece.of(piece))

  <div role="group" aria-label="What {piece.name()} could satisfy">
    for requirement in program.exam.requirements {
      Wording { name, guidance } = requirement.wording
      is_counted = requirement.id == counted_id
      <label
        class="tick"
        class.counted={is_counted}
        data-tip={if not guidance.is_blank() { guidance }}
      >
        <input
          type="checkbox"
          aria-label="{name} for {piece.name()}"
          checked={piece.ticks.has(requirement.id)}
          on.change={Server.reviews.set_tick(program.id, @decision.seen, requirement.id, checked)}
        />
        {name}
      </label>
    }
  </div>
  if piece.standing is :proposed {
    <p class="to-review">
      <span class="status warning">"New. Tick what it could satisfy."</span>
      <button
        class="link"
        aria-label="{piece.name()} fits none"
        on.click={await Server.reviews.mark_reviewed(program.id, @decision.seen)}
      >
        "It fits none"
      </button>
    </p>
  }
  if piece.changed_from is some(accepted) {
    <p class="to-review">
      <LengthChanged accepted={accepted}/>
      // If its label named the length, `decision` would take it for a new button after each change.
      <button
        class="link"
        aria-label="Accept the length of {piece.name()}"
        on.click={await Server.reviews.accept_length(program.id, @decision.seen)}
      >
        "Accept the length"
      </button>
    </p>
  }
}

pub view LengthChanged(accepted: Length) {
  <span class="status warning">"Length changed from {accepted}"</span>
}

pub view LockButton(id: ProgramId, piece: Piece) {
  live decision = calls.deciding_on(ReviewedPiece.of(piece))
  live is_locked = piece.standing is :locked

  <button
    class="ghost icon lock"
    aria-label="Lock {piece.name()}"
    aria-pressed={if @is_locked { "true" } else { "false" }}
    data-tip={if @is_locked { "Locked. Press to unlock." } else { "Lock, so that it has to stay" }}
    on.click={Server.reviews.set_locked(id, @decision.seen, not @is_locked)}
  >
    <Icon name={if @is_locked { icons.lock } else { icons.lock_open }}/>
  </button>
}
