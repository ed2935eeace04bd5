table Word | plain: Str | otherwise: Str {
  etude    | "Étude"    | "E\u{301}TUDE"
  english  | "Etude"    | "e\u{ad}tude"
  number   | "No."      | "no.\u{200b}"
  one      | "1"        | "\u{200e}1"
  eleven   | "11"       | "1\u{2060}1"
}

table Gap   | spaces: Str {
  single    | " "
  double    | "  "
  no_break  | "\u{a0}"
  tab       | "\t"
  with_mark | " \u{200b} "
}

fn plainly(words: [Word]) -> Text { words.map(word => word.plain).join(" ") }

test "a name has one key, however it's typed" (typed: List<(Gap, Word)>, last: Gap) {
  name = typed.map(((gap, word)) => "{gap.spaces}{word.otherwise}").join("") + last.spaces
  expect key_of(name) == key_of(plainly(typed.map(it => it.1)))
}

test "names that read differently have different keys" (a: List<Word>, b: List<Word>) {
  expect (key_of(plainly(a)) == key_of(plainly(b))) == (a == b)
}

expect key_of("Op. 1 1") != key_of("Op. 11") and key_of("Étude") != key_of("Etude")
