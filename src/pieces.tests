import test_tabs { css }
import server/scenarios { TestClient, kill, start, wait }
import ../share/playing_time { length }
import ../share/repertoire { Composer, PieceTitle }
import ./account { joined }
import ./main { play }
import ./people { invited }
import ./programs { Studio, studio }

pub fn details_of(composer: Composer, title: PieceTitle, time: Str) -> PieceDetails {
  PieceDetails { composer, title, length: length(time) }
}

// The ids of the pieces that `studio_with_pieces` has.
pub const etude = 1
pub const adagio = 2
pub const fanfares = 3

// Ann's program has three pieces, which last 15:15 in all.
pub fn studio_with_pieces() -> Studio {
  made = studio()
  made.ann.send(Server.pieces.add(made.id, details_of("Chopin", "Étude", "4:20")))
  made.ann.send(Server.pieces.add(made.id, details_of("Mozart", "Adagio", "7:10")))
  made.ann.send(Server.pieces.add(made.id, details_of("Ligeti", "Fanfares", "3:45")))
  made
}

pub fn piece_in(made: Studio, piece_id: Int) -> Piece {
  made.program().pieces.first_where(piece => piece.id == piece_id) else panic("it isn't there")
}

pub fn titles_in(made: Studio) -> List<Text> {
  made.program().pieces.map(piece => Text(piece.details.title))
}

test "a student and their teacher both add, edit, move and remove pieces" with scenarios {
  play(() => {
    made = studio_with_pieces()
    person = if each(true, false) { made.ann } else { made.tess }
    person.send(Server.pieces.add(made.id, details_of("Bach", "Fugue", "3")))
    change = Edit.of(piece_in(made, adagio).details, details_of("Mozart", "Andante", "6"))
    _ = person.send(Server.pieces.update(made.id, adagio, change))
    person.send(Server.pieces.move(made.id, etude, none))
    person.send(Server.pieces.remove(made.id, Seen.of(piece_in(made, fanfares))))
    expect titles_in(made) == ["Andante", "Fugue", "Étude"]
  })
}

// Returns how each way of changing a program's pieces is refused.
pub fn refusals(made: Studio, person: TestClient) -> List<Text> {
  (piece, other) = (piece_in(made, etude), details_of("Bach", "Fugue", "3"))
  [
    refusal(() => person.send(Server.pieces.add(made.id, other))),
    refusal(() => {
      _ = person.send(Server.pieces.update(made.id, etude, Edit.of(piece.details, other)))
    }),
    refusal(() => person.send(Server.pieces.move(made.id, etude, none))),
    refusal(() => person.send(Server.pieces.remove(made.id, Seen.of(piece)))),
  ]
}

pub fn refusal(call: fn() fails calls.CallError) -> Text {
  call() catch error { return error.message }
  "It was allowed."
}

test "nobody else changes the pieces, not even the chair" with scenarios {
  play(() => {
    made = studio_with_pieces()
    expect refusals(made, made.chair)
      .all(it => it == "Only its student and its teacher can change a program.")
    for outsider in [joined("bo"), invited("tom", :teacher).0] {
      expect refusals(made, outsider).all(it => it.starts_with("There's no such program"))
    }
  })
}

test "a piece can't be listed twice, and a program has up to 40" with scenarios {
  play(() => {
    made = studio_with_pieces()
    again = details_of(" chopin", "ÉTUDE", "2")
    expect refusal(() => made.ann.send(Server.pieces.add(made.id, again)))
      == "That piece is already in the program."
    change = Edit.of(piece_in(made, adagio).details, again)
    expect made.ann.send(Server.pieces.update(made.id, adagio, change)) fails e
      and e.kind is :invalid

    // Reserves share both rules.
    is_reserve = each(false, true)
    for number in 4..=40 {
      adding = Server.pieces.add(made.id, details_of("Satie", "{number}", "1"), is_reserve)
      made.ann.send(adding)
      if number == 4 {
        expect refusal(() => made.ann.send(adding)) == "That piece is already in the program."
      }
    }

    last = Server.pieces.add(made.id, details_of("Satie", "41", "1"), each(false, true))
    expect refusal(() => made.ann.send(last)) == "A program can have up to 40 pieces."
  })
}

test "a second space doesn't make another piece" with scenarios {
  play(() => {
    made = studio()
    made.ann.send(Server.pieces.add(made.id, details_of("Chopin", "Étude No. 3", "4")))
    again = details_of("Chopin", "Étude  No. 3", "4")
    expect refusal(() => made.ann.send(Server.pieces.add(made.id, again)))
      == "That piece is already in the program."
  })
}

test "a piece is added once, even if it's sent again after the server is killed" with scenarios {
  play(() => {
    made = studio()
    same_call = made.ann.with_header("idempotency-key", "k1")
    adding = Server.pieces.add(made.id, details_of("Bach", "Fugue", "3"))
    same_call.send(adding)
    kill()
    start([])
    same_call.send(adding)
    expect titles_in(made) == ["Fugue"]
  })
}

// ## Through the page

test "a student adds a piece, corrects it and removes another" with scenarios, test_tabs {
  play(() => {
    made = studio_with_pieces()
    tab = made.open(made.ann)
    tab.type("Composer", "Bach")
    tab.type("Title", "Fugue")
    tab.type("Length", "3.5")
    tab.click("Add piece")
    expect tab.has_text(css(".field-error"), "minutes and seconds, such as 4:30")
    tab.type("Length", "3'30")
    tab.click("Add piece")
    tab.click("Edit Bach, Fugue")
    tab.type(css("dialog form > :nth-of-type(2) input"), "Prelude")
    tab.click("Save")
    tab.click("Remove Mozart, Adagio")
    tab.click("Remove")
    expect tab.texts(css(".piece h3")) == ["Étude", "Fanfares", "Prelude"]
    expect tab.texts(css(".piece-length")) == ["4:20", "3:45", "3:30"]
  })
}

test "a moved piece stays put while it's saved, and the teacher then sees it there"
    with scenarios, test_tabs {
  play(() => {
    made = studio_with_pieces()
    (tab, teacher_tab) = (made.open(made.ann), made.open(made.tess))
    tab.set_network(:late_request(5s))
    tab.press_in("Move Chopin, Étude", "space")
    for key in ["down", "space"] { tab.press(key) }
    expect tab.texts(css(".piece h3")) == ["Adagio", "Étude", "Fanfares"]
    expect titles_in(made) == ["Étude", "Adagio", "Fanfares"]
    wait(15s)
    expect teacher_tab.texts(css(".piece h3")) == ["Adagio", "Étude", "Fanfares"]
  })
}

test "a piece whose reply is lost is added once" with scenarios, test_tabs {
  play(() => {
    made = studio()
    tab = made.open(made.ann)
    for (field, text) in [("Composer", "Bach"), ("Title", "Fugue"), ("Length", "3")] {
      tab.type(field, text)
    }

    tab.set_network(:lost_reply(1))
    tab.click("Add piece")
    wait(20s)
    expect tab.texts(css(".piece h3")) == ["Fugue"] and tab.count(css(".field-error")) == 0
  })
}
