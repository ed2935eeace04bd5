// Opens data that was saved before overrides and blank characters were refused. test/older_data is
// the store of a server built at 10faaf4, in which Ann has two programs that Tess teaches:
// - Piano is `samples.ready_studio`, with two unreviewed pieces added. They're "Sonata" at 10:40
//   by "Liszt · " and U+202E, and Satie's "Air" and U+202E at 1:00.
// - Harp requires "Study", "Study" and U+2800, and U+202E and "euguF". One of three look-alike
//   Études is ticked for each.
// Its accounts were made up for these tests.
import calls { Edit, Seen }
import test_tabs { css }
import server/scenarios { TestClient, anonymous, checkpoint }
import ../share/direction { outside_isolates }
import ../share/syllabus { Wording }
import ./account { mailed_code, signed_in }
import ./main { play_on }
import ./pieces
import ./programs
import ./requirements
import ./reset
import ./overview
import ./testing/refusals { refusal, repeated_piece, type_afresh }
import ./testing/samples { study }
import ./testing/studio { Studio, details_of, piece_in, retime, retitle, titles_in }

const header: [u8] = embed "../test/older_data/state.0"
const log: [u8] = embed "../test/older_data/state.1"
const end: [u8] = embed "../test/older_data/state.end"

// A scene can't check a password that was saved outside it, so each person chooses a new one.
fn returning(name: Str) -> TestClient {
  since = checkpoint()
  anonymous().send(Server.reset.send_link("{name}@example.com"))
  anonymous().send(Server.reset.set_password(mailed_code(name, since), "a-password"))
  signed_in(name)
}

fn play_older(exam_title: Str, scene: fn(Studio)) {
  files: [(Str, [u8])] = [("data/state.0", header), ("data/state.1", log), ("data/state.end", end)]
  play_on(main.main, files: files, () => {
    (chair, tess, ann) = (returning("chair"), returning("tess"), returning("ann"))
    programs = ann.send(Server.programs.mine()).programs
    program =
      programs.first_where(it => it.exam.details.title == exam_title) else panic("not saved")
    scene(Studio { chair, tess, tess_id: program.teacher.id, ann, id: program.id })
  })
}

test "lengths read as they were saved, beside names that have a direction override"
    with scenarios, test_tabs {
  play_older("Piano", made => {
    tab = made.open(made.tess)
    expect tab.is_visible("27:40")
    expect tab.texts(css(".piece-name p")).map(outside_isolates)[4..6]
      == [" · 10:40", "Satie · 1:00"]
    expect outside_isolates(tab.texts(css(".could-go"))[0]).ends_with("; Sonata (10:40);  (1:00)")
    tab.click("Jury sheet")
    expect tab.texts(css(".sheet li > :not(small)"))[12..]
      == ["Liszt · \u{202e}", "Sonata", "10:40", "Satie", "Air\u{202e}", "1:00"]
  })
}

test "a piece whose name has an override is ticked, moved, retimed and removed like any other"
    with scenarios, test_tabs {
  play_older("Piano", made => {
    piece = piece_in(made, each(6, 7))
    made.open(made.tess).click("Study for {piece.name()}")
    expect piece_in(made, piece.id).ticks == [study]
    made.ann.send(Server.pieces.move(made.id, piece.id, 1))
    retime(made, piece.id, "2")
    expect made.program().pieces[0].details
      == details_of(piece.details.composer, piece.details.title, "2")
    tab = made.open(made.ann)
    tab.click("Remove {piece.name()}")
    tab.click("Remove")
    expect not made.program().pieces.any(it => it.id == piece.id)
  })
}

test "a saved override only stays in a name that isn't changed" with scenarios {
  play_older("Piano", made => {
    retitle(made, 6, "Sonata in B minor")
    expect refusal(() => retitle(made, 7, "Airs\u{202e}")) == type_afresh
    retitle(made, 7, "Air")
  })
}

test "names that look alike count for what they did, and can be mended" with scenarios {
  play_older("Harp", made => {
    expect titles_in(made) == ["Étude", "Étude\u{fffc}", "\u{202e}edutÉ"]
    row = made.tess.send(Server.overview.list(made.id.exam_id))[0]
    expect row.verdict is :ready and row.met == 3

    wordings = made.program().exam.requirements.map(it => copy it.wording)
    expect wordings.map(it => Text(it.name)) == ["Study", "Study\u{2800}", "\u{202e}euguF"]
    guided = Edit.of(wordings[2], Wording { ..wordings[2], guidance: "By Bach" })
    _ = made.chair.send(Server.requirements.reword(made.id.exam_id, 3, guided))
    renamed = Edit.of(wordings[1], Wording { name: "Second study" })
    _ = made.chair.send(Server.requirements.reword(made.id.exam_id, 2, renamed))
    made.ann.send(Server.pieces.remove(made.id, Seen.of(piece_in(made, 2))))
  })
}

test "neither of a saved pair of repeats can be retimed, until one is removed" with scenarios {
  play_older("Harp", made => {
    for piece_id in [1, 2] {
      expect refusal(() => retime(made, piece_id, "5:00")) == repeated_piece
    }

    made.ann.send(Server.pieces.remove(made.id, Seen.of(piece_in(made, 2))))
    retime(made, 1, "5:00")
    expect piece_in(made, 1).details == details_of("Chopin", "Étude", "5:00")
  })
}
