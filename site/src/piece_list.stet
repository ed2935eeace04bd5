// A program's pieces in playing order, and its reserves.
import calls { Seen }
import icons { Icon }
import extra/sortable { Sortable }
import widgets/dialog
import widgets/toasts
import ../../share/assessment { spare_pieces, Assessment }
import ../../share/direction { isolated }
import ../../share/repertoire { Piece, PieceChange, played, reserves }
import ../../src/pieces
import ../../src/programs { Program, ProgramId }
import ./piece_forms { NewPieceForm, PieceEditor }
import ./piece_mark { PieceMark }
import ./review_controls { LengthChanged, LockButton, TickBoxes }

pub view PieceList(program: Program, assessment: Assessment) {
  live playing = played(program.pieces)

  if program.pieces.is_empty() {
    <p class="empty">"There are no pieces in this program yet."</p>
  } else if @playing.is_empty() {
    <p class="empty">"Every piece is in reserve."</p>
  } else if program.allowed.has(:arrange) {
    <Sortable
      class="pieces"
      items={@playing}
      id={piece => piece.id}
      name={piece => piece.name()}
      label="Pieces"
      by_handle_only
      on.move={Server.pieces.move(program.id, value.id, value.before)}
    >
      view row(piece) {
        <PieceRow program={program} assessment={assessment} piece={piece}/>
      }
    </Sortable>
  } else {
    <FixedList label="Pieces" program={program} assessment={assessment} listed={@playing}/>
  }
  if program.allowed.has(:arrange) { <NewPieceForm id={program.id}/> }
}

pub view ReserveList(program: Program, assessment: Assessment) {
  live listed = reserves(program.pieces)

  if not @listed.is_empty() {
    <div class="stack reserves">
      <h2>"Reserves"</h2>
      <p class="muted">"These keep their ticks, but aren't played and count for nothing."</p>
      <FixedList label="Reserves" program={program} assessment={assessment} listed={@listed}/>
    </div>
  }
}

view FixedList(label: Str, program: Program, assessment: Assessment, listed: [Piece]) {
  <ul class="pieces fixed" aria-label={label}>
    for piece in listed {
      <li><PieceRow program={program} assessment={assessment} piece={piece}/></li>
    }
  </ul>
}

view PieceRow(program: Program, assessment: Assessment, piece: Piece) {
  live counted_as = assessment.counted_as(piece.id)

  <div class="piece">
    <div class="piece-name">
      <h3>{piece.details.title}</h3>
      <p class="muted">
        "{isolated(piece.details.composer)} · "
        <span class="piece-length">"{piece.details.length}"</span>
      </p>
    </div>
    <div class="piece-buttons">
      if program.allowed.has(:arrange) { <ArrangeButtons program={program} piece={piece}/> }
      if program.allowed.has(:review) {
        <LockButton id={program.id} piece={piece}/>
      } else if piece.standing is :locked {
        <span class="badge primary"><Icon name={icons.lock}/>"Locked"</span>
      }
    </div>
    <div class="piece-ticks">
      if program.allowed.has(:review) {
        <TickBoxes program={program} piece={piece} counted_id={@counted_as?.id}/>
      } else {
        <Ticks program={program} piece={piece} counted_id={@counted_as?.id}/>
      }
    </div>
    <PieceMark program={program} piece={piece} counted_id={@counted_as?.id}/>
  </div>
}

// What the teacher has ticked, for someone who can't change that.
view Ticks(program: Program, piece: Piece, counted_id: Int?) {
  live ticked = program.exam.requirements.filter(requirement => piece.ticks.has(requirement.id))

  if piece.standing is :proposed {
    <span class="status warning">"Waiting for the teacher's ticks"</span>
  } else if @ticked.is_empty() {
    <span class="muted">"Fits no requirement"</span>
  }
  for requirement in @ticked {
    is_counted = requirement.id == counted_id
    <span class="tick" class.counted={is_counted}>
      if is_counted { <Icon name={icons.check}/>"Counts as " } else { "Could be " }
      {isolated(requirement.wording.name)}
    </span>
  }
  if piece.changed_from is some(accepted) {
    <p class="to-review"><LengthChanged accepted={accepted}/></p>
  }
}

view ArrangeButtons(program: Program, piece: Piece) {
  var is_editing = false
  var asked_about: Text? = none  // The piece's name when Remove was pressed.

  fn remove(is_confirmed: Bool) {
    is_renamed = @asked_about != piece.name()
    @asked_about = none
    if not is_confirmed { return }
    if is_renamed {
      fail calls.invalid("That piece's name has changed since you were asked.")
    }

    // allow(unchecked-edit): The question follows the piece, and no other change should stop this.
    await Server.pieces.remove(program.id, Seen.of(piece))
  }

  if refusal(program, piece, :put_in_reserve) is none {
    <ReserveButton id={program.id} piece={piece}/>
  }
  if refusal(program, piece, :retime) is none {
    <button
      class="ghost icon"
      aria-label="Edit {piece.name()}"
      data-tip="Edit"
      on.click={@is_editing = true}
    >
      <Icon name={icons.pencil}/>
    </button>
  }
  if refusal(program, piece, :remove) is none {
    <button
      class="ghost icon"
      aria-label="Remove {piece.name()}"
      data-tip="Remove"
      on.click={@asked_about = piece.name()}
    >
      <Icon name={icons.trash_2}/>
    </button>
  }
  if @asked_about is some(name) {
    <RemovalQuestion
      name={name}
      cost={cost_of_removing(program, piece)}
      on.answer={await remove(value)}
    />
  }
  if @is_editing {
    <PieceEditor
      id={program.id}
      piece={piece}
      rename_refusal={refusal(program, piece, :rename)}
      on.close={@is_editing = false}
    />
  }
}

// It's asked afresh whenever the cost changes, so the answer is always to a sentence that's true.
view RemovalQuestion(name: Text, cost: Text, on.answer: Bool) {
  var is_answered = false

  task ask {
    restart on cost

    is_confirmed =
      await dialog.confirm("Remove {name}?", detail: cost, accept: "Remove", is_destructive: true)
    @is_answered = true
    await on.answer(is_confirmed)
  }

  // The question goes with the piece's row, as when someone else moves it into reserve.
  task explain_if_dropped {
    on_exit(() => if not @is_answered {
      _ = toasts.show("This page changed before you could answer “Remove {name}?”")
    })

    await until @is_answered
  }
}

view ReserveButton(id: ProgramId, piece: Piece) {
  <button
    class="ghost icon"
    aria-label={
      if piece.is_reserve { "Bring in {piece.name()}" } else { "Put {piece.name()} in reserve" }
    }
    data-tip={if piece.is_reserve { "Bring in, to be played last" } else { "Put in reserve" }}
    on.click={await Server.pieces.set_reserve(id, piece.id, not piece.is_reserve)}
  >
    <Icon name={if piece.is_reserve { icons.list_plus } else { icons.list_minus }}/>
  </button>
}

fn refusal(program: Program, piece: Piece, change: PieceChange) -> Text? {
  piece.standing.refusal(change, program.part is :teacher)
}

fn cost_of_removing(program: Program, piece: Piece) -> Str {
  if piece.is_reserve {
    "It's in reserve, so just as many requirements will be met."
  } else if spare_pieces(program.exam.requirements, program.pieces).has(piece) {
    "The other pieces meet just as many requirements without it."
  } else {
    "Without it, one fewer requirement will be met."
  }
}
