// Keeps a name from reordering the text round it, as right-to-left letters and direction controls
// otherwise do. Unicode's rules for this are in UAX #9.

const start_isolate = "\u{2066}"  // Left to right, so that a name looks as it does when it's alone.
const end_isolate = "\u{2069}"

// Use this wherever a name is shown in a line with other text. A <bdi> wouldn't do, since a name
// can end its isolate early, and a tip or a question is only a string.
pub fn isolated(name: Str) -> Text {
  if not name.chars.any(can_turn_text) { return name }
  var inside = "", open_count = 0
  for character in name.chars {
    match character {
      '\u{2066}'..='\u{2068}' => open_count += 1
      '\u{2069}' if open_count == 0 => continue  // It would end ours.
      '\u{2069}' => open_count -= 1
      else => {}
    }

    inside.push_char(if ends_paragraph(character) { ' ' } else { character })
  }

  "{start_isolate}{inside}{end_isolate.repeat(open_count + 1)}"
}

// These are the direction controls, and all the blocks that are set aside for right-to-left
// scripts.
table can_turn_text(character: Char) -> Bool {
  '\u{200f}' or '\u{202a}'..='\u{202e}' or '\u{2066}'..='\u{2069}' => true
  '\u{590}'..='\u{8ff}' or '\u{fb1d}'..='\u{fdff}' or '\u{fe70}'..='\u{feff}' => true
  '\u{10800}'..='\u{10fff}' or '\u{1e800}'..='\u{1efff}' => true
  else => false
}

// The end of a paragraph ends every isolate in it.
fn ends_paragraph(character: Char) -> Bool {
  character is '\n' | '\r' | '\u{1c}'..='\u{1e}' | '\u{85}' | '\u{2029}'
}
