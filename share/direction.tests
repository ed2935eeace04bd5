import ./playing_time { length }
import ./repertoire { Piece, PieceDetails }

// Returns a line without the parts that are isolated from it, going by the Unicode Bidirectional
// Algorithm (UAX #9, BD9). An isolate that's left open takes the rest of its paragraph.
pub fn outside_isolates(line: Str) -> Text {
  var outside = "", depth = 0
  for character in line.chars {
    match character {
      '\u{2066}'..='\u{2068}' => depth += 1
      '\u{2069}' if depth > 0 => depth -= 1
      '\n' | '\r' | '\u{1c}'..='\u{1e}' | '\u{85}' | '\u{2029}' => {
        depth = 0
        outside.push_char(character)
      }
      else => if depth == 0 { outside.push_char(character) }
    }
  }

  outside
}

// One character of each kind that the algorithm treats differently. `turns` is whether it can
// reorder the left-to-right text round it.
table Part       | text: Str   | turns: Bool {
  latin          | "a"         | false
  digit          | "1"         | false
  space          | " "         | false
  bracket        | "("         | false
  line_feed      | "\n"        | false
  next_line      | "\u{85}"    | false
  separator      | "\u{1d}"    | false
  new_paragraph  | "\u{2029}"  | false
  hebrew         | "א"         | true
  arabic         | "ب"         | true
  arabic_digit   | "٣"         | true
  ligature       | "\u{fb4f}"  | true
  joined_form    | "\u{fefb}"  | true
  phoenician     | "\u{10900}" | true
  adlam          | "\u{1e900}" | true
  mark           | "\u{200f}"  | true
  embed_left     | "\u{202a}"  | true
  embed_right    | "\u{202b}"  | true
  end_embedding  | "\u{202c}"  | true
  override_left  | "\u{202d}"  | true
  override_right | "\u{202e}"  | true
  isolate_left   | "\u{2066}"  | true
  isolate_right  | "\u{2067}"  | true
  isolate_first  | "\u{2068}"  | true
  end_isolate    | "\u{2069}"  | true
}

type Parts = List<Part> where it.size < 80

fn spelled(parts: [Part]) -> Text { parts.map(part => part.text).join("") + "." }

// A name that can turn text is all inside an isolate, which ends where the name does.
fn left_outside(parts: [Part]) -> Text {
  if parts.any(part => part.turns) { "" } else { spelled(parts) }
}

fn check_name(composer: [Part], title: [Part]) {
  details = PieceDetails { composer: spelled(composer), title: spelled(title), length: length("1") }
  expect outside_isolates("{Piece { id: 1, details }.name()} (1:00)")
    == "{left_outside(composer)}, {left_outside(title)} (1:00)"
}

test "no composer or title reaches the text round it" (composer: Parts, title: Parts) {
  check_name(composer, title)
}

test "nor does any pair of characters" {
  for first in Part.all {
    for second in Part.all { check_name([first, second], [second, first]) }
  }
}
