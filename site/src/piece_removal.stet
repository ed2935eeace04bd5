// Removing a piece: the button, and the question that says what it would cost.
import calls { Seen }
import icons { Icon }
import widgets/dialog
import widgets/toasts
import ../../share/assessment { spare_pieces }
import ../../share/repertoire { Piece }
import ../../src/pieces
import ../../src/programs { Program }

// Draw this even if the piece can't be removed. A question that's open when the piece is locked
// then stays, and confirming it gets the server's reason.
pub view PieceRemoval(program: Program, piece: Piece, may_remove: Bool) {
  var asked_about: Text? = none  // The piece's name when Remove was pressed.

  fn remove(is_confirmed: Bool) {
    is_renamed = @asked_about != piece.name()
    @asked_about = none
    if not is_confirmed { return }
    if is_renamed {
      fail calls.invalid("That piece's name has changed since you were asked.")
    }

    // allow(unchecked-edit): The question follows the piece, and no other change should stop this.
    await Server.pieces.remove(program.id, Seen.of(piece))
  }

  if may_remove {
    <button
      class="ghost icon"
      aria-label="Remove {piece.name()}"
      data-tip="Remove"
      on.click={@asked_about = piece.name()}
    >
      <Icon name={icons.trash_2}/>
    </button>
  }
  if @asked_about is some(name) {
    <RemovalQuestion
      name={name}
      cost={cost_of_removing(program, piece)}
      on.answer={await remove(value)}
    />
  }
}

// It's asked afresh whenever the cost changes, so the answer is always to a sentence that's true.
view RemovalQuestion(name: Text, cost: Text, on.answer: Bool) {
  var is_answered = false

  task ask {
    restart on cost

    is_confirmed =
      await dialog.confirm("Remove {name}?", detail: cost, accept: "Remove", is_destructive: true)
    @is_answered = true
    await on.answer(is_confirmed)
  }

  // The question goes with the piece's row, as when someone else moves it into reserve.
  task explain_if_dropped {
    on_exit(() => if not @is_answered {
      _ = toasts.show("This page changed before you could answer “Remove {name}?”")
    })

    await until @is_answered
  }
}

fn cost_of_removing(program: Program, piece: Piece) -> Str {
  if piece.is_reserve {
    "It's in reserve, so just as many requirements will be met."
  } else if spare_pieces(program.exam.requirements, program.pieces).has(piece) {
    "The other pieces meet just as many requirements without it."
  } else {
    "Without it, one fewer requirement will be met."
  }
}
