// No name, however it's written, may disturb what's round it on the page.
import test_tabs { BoundingBox, BrowserTab, css, role }
import time
import server/scenarios { becomes_true }
import ../share/direction { outside_isolates }
import ../share/syllabus { ExamDetails, Wording }
import ./account { joined, rename_self, signed_in }
import ./main { play }
import ./people
import ./pieces
import ./remarks
import ./requirements
import ./testing/samples { piano_exam, ready_studio }
import ./testing/studio {
  Studio, add_reviewed, details_of, exam_address, mark, new_exam, program_address, sheet_address,
  studio_for,
}

test "a length stays after a composer whose name is in Hebrew" with scenarios, test_tabs {
  play(() => {
    made = ready_studio()
    made.ann.send(Server.pieces.add(made.id, details_of("בן־חיים", "סונטינה", "10:40")))
    tab = made.open(made.tess)
    expect tab.texts(css(".piece-length"))[4] == "10:40"
    expect tab.bounding_boxes(css(".piece-length"))[4].x
      > tab.bounding_boxes(css(".piece-name p"))[4].x + 20.0
  })
}

test "a form's note of someone else's edit has nothing after the name, on its line"
    with scenarios, test_tabs {
  play(() => {
    ann = joined("ann")
    tab = ann.open_tab("/account")
    tab.type("Your name, as the jury will see it", "Anna")
    rename_self(ann, "Ann \u{202e}")
    tab.click("Change name")
    note = css(".field-error > :first-child")
    expect tab.texts(note)[0].ends_with("Ann \u{202e}")
    line = tab.bounding_box(note)
    expect tab.bounding_box("Keep mine").y >= line.y + line.height
  })
}

// ## Long names

const widths: List<Int> = [390, 900, 1280]

fn is_inside(inner: BoundingBox, outer: BoundingBox) -> Bool {
  inner.x >= outer.x
    and inner.x + inner.width <= outer.x + outer.width
    and inner.y >= outer.y
    and inner.y + inner.height <= outer.y + outer.height
}

test "a long requirement is whole, and inside its exam's card" with scenarios, test_tabs {
  set_time_limit(2m)
  play(() => {
    chair = signed_in("chair")
    id = piano_exam(chair)
    names: List<Text> = [
      "A complete sonata by Haydn, Mozart, Beethoven or Schubert",
      "Prelude and fugue from the Well-Tempered Clavier, book II",
      "W".repeat(60),
    ]
    for name in names { chair.send(Server.requirements.add(id, Wording { name })) }

    tab = joined("bo").open_tab("/")
    for address in ["/", "/exams"] {
      tab.visit(address)
      for width in widths {
        tab.resize(width, 800)
        card = tab.bounding_box(css(".card"))
        expect tab.bounding_boxes(css(".chips li")).all(chip => is_inside(chip, card))
        expect tab.texts(css(".chips li"))[3..] == names
        expect not tab.overflows_horizontally(css("html, .chips li"))
      }
    }
  })
}

test "a long name leaves the top bar as it should be" with scenarios, test_tabs {
  set_time_limit(2m)
  play(() => {
    (maria, chair) = (joined("maria"), signed_in("chair"))
    rename_self(maria, "Maria de los Ángeles Fernández de Córdoba y Álvarez de Toledo-Wittelsbach")
    rename_self(chair, "W".repeat(100))
    for person in [maria, chair] {
      tab = person.open_tab("/")
      for width in widths {
        tab.resize(width, 800)
        window = BoundingBox { x: 0.0, y: 0.0, width: F64(width), height: 800.0 }
        expect is_inside(tab.bounding_box("Sign out"), window)
        expect is_inside(tab.bounding_box(css(".brand")), tab.bounding_box(css(".shell > header")))
        expect not tab.overflows_horizontally(css("html, .brand"))
      }
    }
  })
}

// ## Every screen

// Makes a name from a word that tells it from the others, and the most characters that it may have.
type Naming = fn(Str, Int) -> Text

// The program is too long, two of its requirements compete, and there's a suggestion to use.
fn studio_named(name: Naming) -> Studio {
  date = time.Date.parse("2027-06-01")
  piano = ExamDetails { title: name("Piano", 100), date, max_minutes: 20 }
  required =
    ["Study", "Slow", "Modern"].map(kind => Wording { name: name(kind, 60), guidance: "Ask first" })
  made = studio_for(piano, required)
  _ = new_exam(made.chair, ExamDetails { ..piano, title: name("Harp", 100) }, required)
  for (person, word) in [(made.chair, "Chair"), (made.tess, "Tess"), (made.ann, "Ann")] {
    rename_self(person, name(word, 100))
  }

  made.chair.send(Server.people.invite(name("Bo", 100), "bo@example.com", :student))
  piece_ticks: List<List<Int>> = [[1, 2], [2], [3], []]
  for at, ticks in piece_ticks {
    details = details_of(name("By{at}", 80), name("Op{at}", 160), if at == 3 { "30" } else { "6" })
    add_reviewed(made, details, ticks, is_reserve: at is 1 | 2)
  }

  mark(made, 1, 1)
  made.tess.send(Server.remarks.add(made.id, "Hello"))
  made
}

// Presses each control in turn, and checks the page with what that opens.
fn check_opened(tab: BrowserTab, controls: [Text], check: fn(BrowserTab)) {
  for control in controls {
    tab.click(control)
    check(tab)
    tab.press("escape")
  }
}

fn in_first_row(selector: Str) -> Text {
  css("section > :not(.reserves) li:first-child {selector}")
}

// Checks each screen, question, menu and tip that has a name in it.
fn tour(made: Studio, width: Int, check: fn(BrowserTab)) {
  exam = exam_address(made.id)
  (ann, tess, chair) = (made.open(made.ann), made.open(made.tess), made.open(made.chair))
  for tab in [ann, tess, chair] {
    tab.resize(width, 8000)  // The whole page has to fit, since scrolling would close a tip.
    for address in ["/", "/exams", exam, sheet_address(made.id), program_address(made.id)] {
      tab.visit(address)
      check(tab)
    }
  }

  for tipped in [
    ".allowed + .segment",
    ".chart li:first-child .chart-requirement",
    ".extra .chart-piece",
  ] {
    ann.hover(css(tipped))
    expect becomes_true(2s, () => ann.is_visible(role(:tooltip)))
    check(ann)
  }

  check_opened(ann, ["Suggest a program", in_first_row("[data-tip=Remove]")], check)
  check_opened(tess, [in_first_row(".piece-mark > button")], check)
  check_opened(chair, ["Change teacher"], check)
  chair.visit(exam)
  check_opened(chair, ["Close exam", "Delete exam", in_first_row("[aria-label^=Remove]")], check)

  made.chair.send(Server.requirements.add(made.id.exam_id, Wording { name: "Fugue" }))
  made.chair.send(Server.people.set_disabled(made.tess_id, true))
  for address in ["/people", "/"] {
    chair.visit(address)
    check(chair)
  }
}

// Each of these is laid out apart from its neighbors, so a name can be alone in one as it is.
const boxes = "h1, h2, h3, td, li.badge, label.tick, .eyebrow, .me > span, .sheet li > *, .requirement-text > *, .chart-requirement > span, .chart-piece > *, .byline > *"

fn is_one_name(text: Str) -> Bool { text.ends_with("א") and not text.has(' ') }

fn count_not_isolated(text: Str) -> Int { outside_isolates(text).split_text("א").list().size - 1 }

test "on every screen, a name is isolated from any text beside it" with scenarios, test_tabs {
  set_time_limit(2m)
  play(() => tour(studio_named((word, _) => "{word}א"), 1280, tab => {
    expect count_not_isolated(tab.texts(css("body"))[0]) == tab.texts(css(boxes)).count(is_one_name)
    expect count_not_isolated(tab.title()) == Int(is_one_name(tab.title()))
  }))
}

// None of these may hold anything that's wider than itself.
const frames = "html, .shell > header, .card, .sheet, .piece, .shortage, .requirement-text, .badge, dialog, [role=listbox], [role=tooltip]"

test "on every screen, the longest names stay in their places" with scenarios, test_tabs {
  set_time_limit(5m)
  width = each(widths)
  play(() => tour(studio_named((word, most) => word.pad_end(most, fill: 'W')), width, tab => {
    expect not tab.overflows_horizontally(css(frames))
  }))
}
