// What the teacher means a piece for. Whoever sees the program sees that, and its teacher sets it.
import calls
import icons { Icon }
import widgets/menus
import ../../share/direction { isolated }
import ../../share/repertoire { Piece, ReviewedPiece }
import ../../share/syllabus { Requirement }
import ../../src/programs { Program, ProgramId }
import ../../src/reviews

pub view PieceMark(program: Program, piece: Piece, counted_id: Int?) {
  // These leave out any requirement that the chair has removed.
  live ticked = piece.ticked_among(program.exam.requirements)
  live marked = @ticked.first_where(requirement => requirement.id == piece.meant_for)
  live may_mark = program.allowed.has(:review) and not @ticked.is_empty()

  if @may_mark or @marked is not none {
    <div class="piece-mark">
      if @may_mark {
        <MarkMenu id={program.id} piece={piece} ticked={@ticked} marked={@marked}/>
      } else {
        <MarkLabel marked={@marked}/>
      }
      if @marked is not none and @marked?.id != counted_id and not piece.is_reserve {
        <span class="status warning">"Not followed, since fewer requirements would be met"</span>
      }
    </div>
  }
}

view MarkMenu(id: ProgramId, piece: Piece, ticked: [read Requirement], marked: Requirement?) {
  live decision = calls.deciding_on(ReviewedPiece.of(piece))

  <menus.Select class="small" aria-label="What {piece.name()} is meant for">
    view label() { <MarkLabel marked={marked}/> }
    for requirement in ticked {
      <menus.Option
        selected={requirement.id == marked?.id}
        on.click={await Server.reviews.set_mark(id, @decision.seen, requirement.id)}
      >
        "Meant for {isolated(requirement.wording.name)}"
      </menus.Option>
    }
    <menus.Option
      selected={marked is none}
      on.click={await Server.reviews.set_mark(id, @decision.seen, none)}
    >
      "No mark"
    </menus.Option>
  </menus.Select>
}

view MarkLabel(marked: Requirement?) {
  if marked is some(requirement) {
    <span class="meant-for">
      <Icon name={icons.target}/>"Meant for {isolated(requirement.wording.name)}"
    </span>
  } else {
    <span class="muted">"Meant for…"</span>
  }
}
