// A program's pieces, in playing order.
import calls
import icons { Icon }
import extra/sortable { Sortable }
import widgets/dialog
import ../../share/assessment { spare_pieces, Assessment }
import ../../share/repertoire { Piece, PieceChange }
import ../../src/pieces
import ../../src/programs { Program }
import ./piece_forms { NewPieceForm, PieceEditor }
import ./review_controls { LengthChanged, LockButton, TickBoxes }

pub view PieceList(program: Program, assessment: Assessment) {
  if program.pieces.is_empty() {
    <p class="empty">"There are no pieces in this program yet."</p>
  } else if program.allowed.has(:arrange) {
    <Sortable
      class="pieces"
      items={program.pieces}
      id={piece => piece.id}
      name={piece => piece.name()}
      label="Pieces"
      by_handle_only
      on.move={Server.pieces.move(program.id, value.id, value.before)}
    >
      view row(piece) {
        <PieceRow program={program} assessment={assessment} piece={piece}/>
      }
    </Sortable>
  } else {
    <ul class="pieces fixed" aria-label="Pieces">
      for piece in program.pieces {
        <li><PieceRow program={program} assessment={assessment} piece={piece}/></li>
      }
    </ul>
  }
  if program.allowed.has(:arrange) { <NewPieceForm id={program.id}/> }
}

view PieceRow(program: Program, assessment: Assessment, piece: Piece) {
  live counted_as = assessment.counted_as(piece.id)

  <div class="piece">
    <div class="piece-name">
      <h3>{piece.details.title}</h3>
      <p class="muted">
        "{piece.details.composer} · " <span class="piece-length">"{piece.details.length}"</span>
      </p>
    </div>
    <div class="piece-buttons">
      if program.allowed.has(:arrange) { <ArrangeButtons program={program} piece={piece}/> }
      if program.allowed.has(:review) {
        <LockButton id={program.id} piece={piece}/>
      } else if piece.standing is :locked {
        <span class="badge primary"><Icon name={icons.lock}/>"Locked"</span>
      }
    </div>
    <div class="piece-ticks">
      if program.allowed.has(:review) {
        <TickBoxes program={program} piece={piece} counted_id={@counted_as?.id}/>
      } else {
        <Ticks program={program} piece={piece} counted_id={@counted_as?.id}/>
      }
    </div>
  </div>
}

// What the teacher has ticked, for someone who can't change that.
view Ticks(program: Program, piece: Piece, counted_id: Int?) {
  live ticked = program.exam.requirements.filter(requirement => piece.ticks.has(requirement.id))

  if piece.standing is :proposed {
    <span class="status warning">"Waiting for the teacher's ticks"</span>
  } else if @ticked.is_empty() {
    <span class="muted">"Fits no requirement"</span>
  }
  for requirement in @ticked {
    is_counted = requirement.id == counted_id
    <span class="tick" class.counted={is_counted}>
      if is_counted { <Icon name={icons.check}/>"Counts as " } else { "Could be " }
      {requirement.wording.name}
    </span>
  }
  if piece.changed_from is some(accepted) {
    <p class="to-review"><LengthChanged accepted={accepted}/></p>
  }
}

view ArrangeButtons(program: Program, piece: Piece) {
  live decision = calls.deciding_on(piece)
  var is_editing = false

  fn remove() {
    question: Text = "Remove {piece.name()}?"
    detail = cost_of_removing(program, piece)
    if await dialog.confirm(question, detail: detail, accept: "Remove", is_destructive: true) {
      await Server.pieces.remove(program.id, @decision.seen)
    }
  }

  if refusal(program, piece, :retime) is none {
    <button
      class="ghost icon"
      aria-label="Edit {piece.name()}"
      data-tip="Edit"
      on.click={@is_editing = true}
    >
      <Icon name={icons.pencil}/>
    </button>
  }
  if refusal(program, piece, :remove) is none {
    <button
      class="ghost icon"
      aria-label="Remove {piece.name()}"
      data-tip="Remove"
      on.click={await remove()}
    >
      <Icon name={icons.trash_2}/>
    </button>
  }
  if @is_editing {
    <PieceEditor
      id={program.id}
      piece={piece}
      rename_refusal={refusal(program, piece, :rename)}
      on.close={@is_editing = false}
    />
  }
}

fn refusal(program: Program, piece: Piece, change: PieceChange) -> Text? {
  piece.standing.refusal(change, program.part is :teacher)
}

fn cost_of_removing(program: Program, piece: Piece) -> Str {
  if spare_pieces(program.exam.requirements, program.pieces).has(piece) {
    "The other pieces meet just as many requirements without it."
  } else {
    "Without it, one fewer requirement will be met."
  }
}
