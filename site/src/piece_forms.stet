// The forms that add a piece and edit one.
import editing { Draft }
import widgets/dialog
import ../../share/repertoire { Piece }
import ../../src/pieces
import ../../src/programs { ProgramId }
import ./layout { Field }

pub view NewPieceForm(id: ProgramId) {
  <form
    class="card add-form"
    aria-label="Add a piece"
    on.submit={
      await Server.pieces.add(id, form)
      form.reset()
      Window.focus("new-composer")
    }
  >
    <div class="field-row piece-fields">
      <Field id="new-composer" label="Composer" name="composer" required/>
      <Field label="Title" name="title" required autocomplete="off"/>
      <Field label="Length" name="length" placeholder="4:30" required autocomplete="off"/>
    </div>
    <div class="row">
      <button class="primary" name="is_reserve" value="false">"Add piece"</button>
      <button name="is_reserve" value="true">"Add as a reserve"</button>
    </div>
  </form>
}

// `rename_refusal` says why the composer and the title can't be changed, if they can't.
pub view PieceEditor(id: ProgramId, piece: Piece, rename_refusal: Str?, on.close) {
  var draft = Draft.of(piece.details)
  live is_fixed = rename_refusal is not none

  // The teacher may review the piece while a new name is being typed, which then couldn't be saved.
  task put_name_back {
    restart on @is_fixed

    if @is_fixed {
      @draft.composer.set(piece.details.composer)
      @draft.title.set(piece.details.title)
    }
  }

  <dialog.Dialog aria-label="Edit this piece" on.close={on.close()}>
    <h2>"Edit this piece"</h2>
    <form
      edits={edit @draft}
      key={piece.id}
      on.submit={
        await Server.pieces.update(id, piece.id, form)
        await on.close()
      }
    >
      if rename_refusal is some(reason) { <p class="muted">{reason}</p> }
      <Field label="Composer" value={edit @draft.composer} disabled={@is_fixed} required/>
      <Field label="Title" value={edit @draft.title} disabled={@is_fixed} required/>
      <Field label="Length" value={edit @draft.length} required/>
      <footer>
        <button type="button" on.click={on.close()}>"Cancel"</button>
        <button class="primary">"Save"</button>
      </footer>
    </form>
  </dialog.Dialog>
}
