// Says why a program falls short, and what would help.
import icons { Icon }
import ../../share/assessment { Shortage }
import ../../share/direction { isolated }

// Which pieces fell short, and what to call those that are ticked but left out.
pub table Among | left_out_label: Str {
  played        | "Ticked, but in reserve:"
  accepted      | "Ticked, but waiting for the teacher:"
}

pub view ShortageNotes(shortages: [Shortage], among: Among = :played) {
  // A requirement that has no piece at all competes with nothing, so those share one note.
  live unticked = shortages.filter(has_no_ticks).flat_map(requirement_names)

  for shortage in shortages if not has_no_ticks(shortage) key shortage.requirements[0].id {
    if shortage.pieces.is_empty() {
      <AllLeftOut shortage={shortage} among={among}/>
    } else {
      <Competition shortage={shortage} among={among}/>
    }
  }
  if not @unticked.is_empty() {
    <div class="shortage unticked">
      <Icon name={icons.circle_dashed}/>
      <h3>"No piece is ticked for {listed(@unticked, "or")}"</h3>
    </div>
  }
}

view Competition(shortage: Shortage, among: Among) {
  live names = listed(requirement_names(shortage), "and")

  <div class="shortage competition">
    <Icon name={icons.git_merge}/>
    <h3>"{@names} are competing for {shortage.pieces.size.with_noun("piece", "pieces")}"</h3>
    <ul>
      for piece in shortage.pieces { <li>{piece.name()}</li> }
    </ul>
    <p>{remedy(shortage)}</p>
    <LeftOutPieces shortage={shortage} among={among}/>
  </div>
}

view AllLeftOut(shortage: Shortage, among: Among) {
  <div class="shortage unticked">
    <Icon name={icons.circle_dashed}/>
    <h3>"No {among.name} piece is ticked for {listed(requirement_names(shortage), "or")}"</h3>
    <LeftOutPieces shortage={shortage} among={among}/>
  </div>
}

view LeftOutPieces(shortage: Shortage, among: Among) {
  if not shortage.left_out.is_empty() {
    <p>{among.left_out_label}</p>
    <ul>
      for piece in shortage.left_out { <li>{piece.name()}</li> }
    </ul>
  }
}

fn has_no_ticks(shortage: Shortage) -> Bool {
  shortage.pieces.is_empty() and shortage.left_out.is_empty()
}

fn requirement_names(shortage: Shortage) -> List<Text> {
  shortage.requirements.map(requirement => isolated(requirement.wording.name))
}

fn remedy(shortage: Shortage) -> Text {
  count = shortage.requirements.size
  match shortage.missing_count() {
    1 if count == 2 => "A piece counts only once. One more, for either requirement, settles it."
    1 => "A piece counts only once. One more, for any of these {count} requirements, settles it."
    else => "A piece counts only once, so these {count} requirements need {shortage.missing_count()} more. The first new piece may be for any of them, and the group may then change."
  }
}

// Writes "A", "A and B" or "A, B and C".
fn listed(names: [Text], conjunction: Str) -> Text {
  if names.size < 2 { return names.join("") }
  "{names[..names.size - 1].join(", ")} {conjunction} {names[names.size - 1]}"
}
