// Returns a line without the parts that are isolated from it, going by the Unicode Bidirectional
// Algorithm (UAX #9, BD9). An isolate that's left open takes the rest of its paragraph.
pub fn outside_isolates(line: Str) -> Text {
  var outside = "", depth = 0
  for character in line.chars {
    match character {
      '\u{2066}'..='\u{2068}' => depth += 1
      '\u{2069}' if depth > 0 => depth -= 1
      '\n' | '\r' | '\u{1c}'..='\u{1e}' | '\u{85}' | '\u{2029}' => {
        depth = 0
        outside.push_char(character)
      }
      else => if depth == 0 { outside.push_char(character) }
    }
  }

  outside
}
