// Tells when two typed names are the same to someone who reads them on the page.
import calls
import unicode

// Two names have the same key if they differ only in case, in how an accent was typed, in
// characters that don't show, or in how much space is round their words.
pub fn key_of(name: Str) -> Text {
  var visible = ""
  for character in name.chars {
    match character {
      '\u{2800}' => visible.push(' ')  // The blank Braille cell.
      '\u{fff9}'..='\u{fffc}' => {}  // Marks for annotations, and what's left of a copied picture.
      else => if not unicode.is_default_ignorable(character) { visible.push_char(character) }
    }
  }

  unicode.name_key(unicode.words(visible).join(" "))
}

// An override draws letters in another order than they're stored in, so no key can tell what such a
// name looks like.
pub fn has_override(name: Str) -> Bool { name.contains("\u{202d}") or name.contains("\u{202e}") }

// A name that's already saved may keep its override, for as long as it isn't changed.
pub fn check_no_new_override(name: Str, field: Str, saved: Str? = none) {
  if name != saved and has_override(name) {
    fail calls.invalid(
      "That has a hidden character that changes its direction. Please type it afresh.",
      field: field,
    )
  }
}
