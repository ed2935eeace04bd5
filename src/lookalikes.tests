import calls { Edit }
import test_tabs { css }
import server/scenarios
import ../share/repertoire { Composer, PieceTitle }
import ../share/syllabus { RequirementName, Wording }
import ./main { play }
import ./pieces
import ./requirements
import ./testing/refusals { allowed, refusal, repeated_piece, repeated_requirement, type_afresh }
import ./testing/samples { adagio, ready_studio, study }
import ./testing/studio { Studio, details_of }

table Word | plain: Str | otherwise: Str {
  etude    | "Étude"    | "E\u{301}TUDE"
  english  | "Etude"    | "e\u{ad}tude"
  number   | "No."      | "no.\u{200b}"
  one      | "1"        | "\u{200e}1"
  eleven   | "11"       | "1\u{2060}1"
  opus     | "Op."      | "O\u{fff9}p\u{fffa}.\u{fffb}"
  twelve   | "12"       | "\u{fffc}1\u{fffc}2"
}

table Gap   | spaces: Str {
  single    | " "
  double    | "  "
  no_break  | "\u{a0}"
  tab       | "\t"
  with_mark | " \u{200b} "
  braille   | "\u{2800}"
  mixed     | "\u{2800}\u{fffc} "
}

fn plainly(words: [Word]) -> Text { words.map(word => word.plain).join(" ") }

test "a name has one key, however it's typed" (typed: List<(Gap, Word)>, last: Gap) {
  name = typed.map(((gap, word)) => "{gap.spaces}{word.otherwise}").join("") + last.spaces
  expect key_of(name) == key_of(plainly(typed.map(it => it.1)))
}

test "names that read differently have different keys" (a: List<Word>, b: List<Word>) {
  expect (key_of(plainly(a)) == key_of(plainly(b))) == (a == b)
}

expect key_of("Op. 1 1") != key_of("Op. 11") and key_of("Étude") != key_of("Etude")
expect key_of("1\u{2801}") != key_of("1") and key_of("1\u{fffd}") != key_of("1")

// ## Through the server

fn try_adding(made: Studio, composer: Composer, title: PieceTitle) -> Text {
  refusal(() => made.ann.send(Server.pieces.add(made.id, details_of(composer, title, "10:40"))))
}

fn try_requiring(made: Studio, name: RequirementName) -> Text {
  refusal(() => made.chair.send(Server.requirements.add(made.id.exam_id, Wording { name })))
}

test "a blank character doesn't make another piece or requirement" with scenarios {
  play(() => {
    made = ready_studio()
    before = made.program()
    for blank in ["\u{fffc}", "\u{2800}", "\u{fff9}"] {
      expect try_adding(made, "Chopin", "Étude{blank}") == repeated_piece
      expect try_adding(made, "Chopin{blank}", "Étude") == repeated_piece
    }

    expect try_requiring(made, "Study\u{2800}") == repeated_requirement
    expect try_requiring(made, "Slow\u{2800}movement") == repeated_requirement
    expect made.program() == before
  })
}

test "a new or changed name that has a direction override is refused" with scenarios {
  play(() => {
    made = ready_studio()
    before = made.program()
    expect try_adding(made, "Liszt · \u{202e}", "Sonata") == type_afresh
    expect try_adding(made, "Chopin", "\u{202e}edutÉ") == type_afresh
    expect try_requiring(made, "Fu\u{202d}gue") == type_afresh
    renaming = Edit.of(before.pieces[1].details, details_of("Chopin", "\u{202e}edutÉ", "6:00"))
    expect made.tess.send(Server.pieces.update(made.id, adagio, renaming)) fails e
      and e.message == type_afresh
    rewording = Edit.of(Wording { name: "Study" }, Wording { name: "\u{202e}ydutS" })
    expect made.chair.send(Server.requirements.reword(made.id.exam_id, study, rewording)) fails e
      and e.message == type_afresh
    expect made.program() == before
  })
}

test "Hebrew, Arabic and Persian names are saved as they're typed" with scenarios {
  play(() => {
    made = ready_studio()
    name: RequirementName = each("סונטינה\u{200f}", "سماعي ٣", "پیش\u{200c}درآمد")
    expect try_adding(made, "בן־חיים", name) == allowed
    expect try_requiring(made, name) == allowed
    program = made.program()
    expect program.pieces[5].details == details_of("בן־חיים", name, "10:40")
    expect program.exam.requirements[3].wording.name == name
  })
}

test "the form says which field to type afresh" with scenarios, test_tabs {
  play(() => {
    made = ready_studio()
    tab = made.open(made.tess)
    for (field, text) in [("Composer", "Liszt · \u{202e}"), ("Title", "Sonata"), ("Length", "10")] {
      tab.type(field, text)
    }

    tab.click("Add piece")
    expect tab.texts(css("div:has(> label > #new-composer) > .field-error")) == [type_afresh]
    tab.click("Edit Beethoven, Adagio")
    tab.type(css("dialog form > div:nth-of-type(2) input"), "\u{202e}edutÉ")
    tab.click("Save")
    expect tab.texts(css("dialog form > div:nth-of-type(2) .field-error")) == [type_afresh]
  })
}
