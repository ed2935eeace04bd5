// An exam's requirements, as everyone reads them and as the chair edits them.
import calls
import editing { Draft }
import icons { Icon }
import extra/sortable { Sortable }
import widgets/dialog
import ../../share/direction { isolated }
import ../../share/ordering
import ../../share/syllabus { Requirement, Wording }
import ../../src/exams { Exam }
import ../../src/requirements
import ./layout { Field }

pub view RequirementList(exam: Exam) {
  <ol class="list requirements">
    for requirement in exam.requirements {
      <li><RequirementText wording={requirement.wording}/></li>
    }
  </ol>
}

view RequirementText(wording: Wording) {
  <div class="requirement-text">
    <strong>{wording.name}</strong>
    if not wording.guidance.is_blank() { <small class="muted">{wording.guidance}</small> }
  </div>
}

pub view EditableRequirements(exam: Exam) {
  // A dropped row stays where it was put while the move is being saved.
  live in_order = {
    var moved = copy exam.requirements
    for call in Server.requirements.move.pending {
      if call.args.exam_id != exam.id { continue }
      ordering.move(edit moved, call.args.id, call.args.before, it => it.id)
    }

    moved
  }

  <Sortable
    class="requirements"
    items={@in_order}
    id={requirement => requirement.id}
    name={requirement => requirement.wording.name}
    label="Requirements"
    by_handle_only
    on.move={Server.requirements.move(exam.id, value.id, value.before)}
  >
    view row(requirement) {
      <RequirementRow exam_id={exam.id} requirement={requirement}/>
    }
  </Sortable>
  <NewRequirementForm exam_id={exam.id}/>
}

view RequirementRow(exam_id: Text, requirement: Requirement) {
  live name = isolated(requirement.wording.name)
  live decision = calls.deciding_on(requirement)
  var is_editing = false

  fn remove() {
    detail = "Teachers' ticks for it are lost in every program, even if you add it again."
    if await dialog.confirm(
      "Remove {@name}?",
      detail: detail,
      accept: "Remove",
      is_destructive: true,
    ) {
      await Server.requirements.remove(exam_id, @decision.seen)
    }
  }

  <div class="requirement-row">
    <RequirementText wording={requirement.wording}/>
    <button class="ghost icon" aria-label="Reword {@name}" on.click={@is_editing = true}>
      <Icon name={icons.pencil}/>
    </button>
    <button class="ghost icon" aria-label="Remove {@name}" on.click={await remove()}>
      <Icon name={icons.trash_2}/>
    </button>
  </div>
  if @is_editing {
    <RequirementEditor exam_id={exam_id} requirement={requirement} on.close={@is_editing = false}/>
  }
}

view NewRequirementForm(exam_id: Text) {
  <form
    class="card add-form"
    aria-label="Add a requirement"
    on.submit={
      await Server.requirements.add(exam_id, form)
      form.reset()
      Window.focus("new-requirement")
    }
  >
    <div class="field-row requirement-fields">
      <Field
        id="new-requirement"
        label="New requirement"
        name="name"
        placeholder="Slow movement"
        required
      />
      <Field label="What counts (optional)" name="guidance" placeholder="Andante or slower"/>
      <button class="primary">"Add"</button>
    </div>
  </form>
}

view RequirementEditor(exam_id: Text, requirement: Requirement, on.close) {
  var draft = Draft.of(requirement.wording)

  <dialog.Dialog aria-label="Reword this requirement" on.close={on.close()}>
    <h2>"Reword this requirement"</h2>
    <form
      edits={edit @draft}
      key={requirement.id}
      on.submit={
        await Server.requirements.reword(exam_id, requirement.id, form)
        await on.close()
      }
    >
      <Field label="Name" value={edit @draft.name} required/>
      <Field label="What counts" value={edit @draft.guidance}/>
      <p class="muted">
        "Teachers' ticks stay as they are. To ask for something different, remove this requirement and add another."
      </p>
      <footer>
        <button type="button" on.click={on.close()}>"Cancel"</button>
        <button class="primary">"Save"</button>
      </footer>
    </form>
  </dialog.Dialog>
}
