// Tells when two typed names are the same to someone who reads them on the page.
import unicode

// Two names have the same key if they differ only in case, in how an accent was typed, in
// characters that don't show, or in how much space is round their words.
pub fn key_of(name: Str) -> Text {
  var visible = ""
  for character in name.chars {
    if not unicode.is_default_ignorable(character) { visible.push_char(character) }
  }

  unicode.name_key(unicode.words(visible).join(" "))
}

// An override draws letters in another order than they're stored in, so no key can tell what such a
// name looks like.
pub fn has_override(name: Str) -> Bool { name.contains("\u{202d}") or name.contains("\u{202e}") }
