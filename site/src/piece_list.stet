// A program's pieces in playing order, and its reserves.
import icons { Icon }
import extra/sortable { Sortable }
import ../../share/assessment { Assessment }
import ../../share/direction { isolated }
import ../../share/repertoire { Piece, PieceChange, played, reserves }
import ../../src/pieces
import ../../src/programs { Program, ProgramId }
import ./piece_forms { NewPieceForm, PieceEditor }
import ./piece_mark { PieceMark }
import ./piece_removal { PieceRemoval }
import ./review_controls { LengthChanged, LockButton, TickBoxes }

pub view PieceList(program: Program, assessment: Assessment) {
  live playing = played(program.pieces)

  if program.pieces.is_empty() {
    <p class="empty">"There are no pieces in this program yet."</p>
  } else if @playing.is_empty() {
    <p class="empty">"Every piece is in reserve."</p>
  } else if program.allowed.has(:arrange) {
    <Sortable
      class="pieces"
      items={@playing}
      id={piece => piece.id}
      name={piece => piece.name()}
      label="Pieces"
      by_handle_only
      on.move={Server.pieces.move(program.id, value.id, value.before)}
    >
      view row(piece) {
        <PieceRow program={program} assessment={assessment} piece={piece}/>
      }
    </Sortable>
  } else {
    <FixedList label="Pieces" program={program} assessment={assessment} listed={@playing}/>
  }
  if program.allowed.has(:arrange) { <NewPieceForm id={program.id}/> }
}

pub view ReserveList(program: Program, assessment: Assessment) {
  live listed = reserves(program.pieces)

  if not @listed.is_empty() {
    <div class="stack reserves">
      <h2>"Reserves"</h2>
      <p class="muted">"These keep their ticks, but aren't played and count for nothing."</p>
      <FixedList label="Reserves" program={program} assessment={assessment} listed={@listed}/>
    </div>
  }
}

view FixedList(label: Str, program: Program, assessment: Assessment, listed: [Piece]) {
  <ul class="pieces fixed" aria-label={label}>
    for piece in listed {
      <li><PieceRow program={program} assessment={assessment} piece={piece}/></li>
    }
  </ul>
}

view PieceRow(program: Program, assessment: Assessment, piece: Piece) {
  live counted_as = assessment.counted_as(piece.id)

  <div class="piece">
    <div class="piece-name">
      <h3>{piece.details.title}</h3>
      <p class="muted">
        "{isolated(piece.details.composer)} · "
        <span class="piece-length">"{piece.details.length}"</span>
      </p>
    </div>
    <div class="piece-buttons">
      if program.allowed.has(:arrange) { <ArrangeButtons program={program} piece={piece}/> }
      if program.allowed.has(:review) {
        <LockButton id={program.id} piece={piece}/>
      } else if piece.standing is :locked {
        <span class="badge primary"><Icon name={icons.lock}/>"Locked"</span>
      }
    </div>
    <div class="piece-ticks">
      if program.allowed.has(:review) {
        <TickBoxes program={program} piece={piece} counted_id={@counted_as?.id}/>
      } else {
        <Ticks program={program} piece={piece} counted_id={@counted_as?.id}/>
      }
    </div>
    <PieceMark program={program} piece={piece} counted_id={@counted_as?.id}/>
  </div>
}

// What the teacher has ticked, for someone who can't change that.
view Ticks(program: Program, piece: Piece, counted_id: Int?) {
  live ticked = piece.ticked_among(program.exam.requirements)

  if piece.standing is :proposed {
    <span class="status warning">"Waiting for the teacher's ticks"</span>
  } else if @ticked.is_empty() {
    <span class="muted">"Fits no requirement"</span>
  }
  for requirement in @ticked {
    is_counted = requirement.id == counted_id
    <span class="tick" class.counted={is_counted}>
      if is_counted { <Icon name={icons.check}/>"Counts as " } else { "Could be " }
      {isolated(requirement.wording.name)}
    </span>
  }
  if piece.changed_from is some(accepted) {
    <p class="to-review"><LengthChanged accepted={accepted}/></p>
  }
}

view ArrangeButtons(program: Program, piece: Piece) {
  var is_editing = false

  if refusal(program, piece, :put_in_reserve) is none {
    <ReserveButton id={program.id} piece={piece}/>
  }
  if refusal(program, piece, :retime) is none {
    <button
      class="ghost icon"
      aria-label="Edit {piece.name()}"
      data-tip="Edit"
      on.click={@is_editing = true}
    >
      <Icon name={icons.pencil}/>
    </button>
  }
  <PieceRemoval
    program={program}
    piece={piece}
    may_remove={refusal(program, piece, :remove) is none}
  />
  if @is_editing {
    <PieceEditor
      id={program.id}
      piece={piece}
      rename_refusal={refusal(program, piece, :rename)}
      on.close={@is_editing = false}
    />
  }
}

view ReserveButton(id: ProgramId, piece: Piece) {
  <button
    class="ghost icon"
    aria-label={
      if piece.is_reserve { "Bring in {piece.name()}" } else { "Put {piece.name()} in reserve" }
    }
    data-tip={if piece.is_reserve { "Bring in, to be played last" } else { "Put in reserve" }}
    on.click={await Server.pieces.set_reserve(id, piece.id, not piece.is_reserve)}
  >
    <Icon name={if piece.is_reserve { icons.list_plus } else { icons.list_minus }}/>
  </button>
}

fn refusal(program: Program, piece: Piece, change: PieceChange) -> Text? {
  piece.standing.refusal(change, program.part is :teacher)
}
