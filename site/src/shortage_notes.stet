// Says why a program falls short, and what would help.
import icons { Icon }
import ../../share/assessment { Shortage }

pub view ShortageNotes(shortages: [Shortage]) {
  // A requirement that has no piece at all competes with nothing, so those share one note.
  live unticked = shortages.filter(has_no_ticks).flat_map(requirement_names)

  for shortage in shortages if not has_no_ticks(shortage) key shortage.requirements[0].id {
    if shortage.pieces.is_empty() {
      <OnlyReserves shortage={shortage}/>
    } else {
      <Competition shortage={shortage}/>
    }
  }
  if not @unticked.is_empty() {
    <div class="shortage unticked">
      <Icon name={icons.circle_dashed}/>
      <h3>"No piece is ticked for {listed(@unticked, "or")}"</h3>
    </div>
  }
}

view Competition(shortage: Shortage) {
  live names = listed(requirement_names(shortage), "and")

  <div class="shortage competition">
    <Icon name={icons.git_merge}/>
    <h3>"{@names} are competing for {shortage.pieces.size.with_noun("piece", "pieces")}"</h3>
    <ul>
      for piece in shortage.pieces { <li>{piece.name()}</li> }
    </ul>
    <p>{remedy(shortage)}</p>
    <Reserves shortage={shortage}/>
  </div>
}

view OnlyReserves(shortage: Shortage) {
  <div class="shortage unticked">
    <Icon name={icons.circle_dashed}/>
    <h3>"No played piece is ticked for {listed(requirement_names(shortage), "or")}"</h3>
    <Reserves shortage={shortage}/>
  </div>
}

view Reserves(shortage: Shortage) {
  if not shortage.reserves.is_empty() {
    <p>"Ticked, but in reserve:"</p>
    <ul>
      for piece in shortage.reserves { <li>{piece.name()}</li> }
    </ul>
  }
}

fn has_no_ticks(shortage: Shortage) -> Bool {
  shortage.pieces.is_empty() and shortage.reserves.is_empty()
}

fn requirement_names(shortage: Shortage) -> List<Text> {
  shortage.requirements.map(requirement => Text(requirement.wording.name))
}

fn remedy(shortage: Shortage) -> Text {
  count = shortage.requirements.size
  match shortage.missing_count() {
    1 if count == 2 => "A piece counts only once. One more, for either requirement, settles it."
    1 => "A piece counts only once. One more, for any of these {count} requirements, settles it."
    else => "A piece counts only once, so these {count} requirements need {shortage.missing_count()} more. The first new piece may be for any of them, and the group may then change."
  }
}

// Writes "A", "A and B" or "A, B and C".
fn listed(names: [Text], conjunction: Str) -> Text {
  if names.size < 2 { return names.join("") }
  "{names[..names.size - 1].join(", ")} {conjunction} {names[names.size - 1]}"
}
