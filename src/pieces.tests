import test_tabs { css }
import server/scenarios { kill, start, wait }
import ./account { joined }
import ./main { play }
import ./people { invited }
import ./testing/refusals {
  locked, no_such_program, only_student_or_teacher, refusal, refusals, repeated_piece, unlock_first,
}
import ./testing/samples {
  adagio, empty_studio, etude, fanfares, modern, regard, studio_with_pieces, studio_with_shortlist,
  toccata,
}
import ./testing/studio { details_of, lists_in, piece_in, retime, set_lock, set_reserve, titles_in }

test "a student and their teacher both add, edit, move and remove pieces" with scenarios {
  play(() => {
    made = studio_with_pieces()
    person = if each(true, false) { made.ann } else { made.tess }
    person.send(Server.pieces.add(made.id, details_of("Bach", "Fugue", "3")))
    change = Edit.of(piece_in(made, adagio).details, details_of("Mozart", "Andante", "6"))
    _ = person.send(Server.pieces.update(made.id, adagio, change))
    person.send(Server.pieces.move(made.id, etude, none))
    person.send(Server.pieces.remove(made.id, Seen.of(piece_in(made, fanfares))))
    expect titles_in(made) == ["Andante", "Fugue", "Étude"]
  })
}

test "nobody else changes the pieces, not even the chair" with scenarios {
  play(() => {
    made = studio_with_pieces()
    expect refusals(made, made.chair).all(it => it == only_student_or_teacher)
    for outsider in [joined("bo"), invited("tom", :teacher).0] {
      expect refusals(made, outsider).all(it => it == no_such_program)
    }
  })
}

test "a piece can't be listed twice, and a program has up to 40" with scenarios {
  play(() => {
    made = studio_with_pieces()
    again = details_of(" chopin", "ÉTUDE", "2")
    expect refusal(() => made.ann.send(Server.pieces.add(made.id, again))) == repeated_piece
    change = Edit.of(piece_in(made, adagio).details, again)
    expect made.ann.send(Server.pieces.update(made.id, adagio, change)) fails e
      and e.kind is :invalid

    // Reserves share both rules.
    is_reserve = each(false, true)
    for number in 4..=40 {
      adding = Server.pieces.add(made.id, details_of("Satie", "{number}", "1"), is_reserve)
      made.ann.send(adding)
      if number == 4 {
        expect refusal(() => made.ann.send(adding)) == repeated_piece
      }
    }

    last = Server.pieces.add(made.id, details_of("Satie", "41", "1"), each(false, true))
    expect refusal(() => made.ann.send(last)) == "A program can have up to 40 pieces."
  })
}

test "a second space doesn't make another piece" with scenarios {
  play(() => {
    made = empty_studio()
    made.ann.send(Server.pieces.add(made.id, details_of("Chopin", "Étude No. 3", "4")))
    again = details_of("Chopin", "Étude  No. 3", "4")
    expect refusal(() => made.ann.send(Server.pieces.add(made.id, again))) == repeated_piece
  })
}

test "a piece is added once, even if it's sent again after the server is killed" with scenarios {
  play(() => {
    made = empty_studio()
    same_call = made.ann.with_header("idempotency-key", "k1")
    adding = Server.pieces.add(made.id, details_of("Bach", "Fugue", "3"))
    same_call.send(adding)
    kill()
    start([])
    same_call.send(adding)
    expect titles_in(made) == ["Fugue"]
  })
}

// ## Through the page

test "a student adds a piece, corrects it and removes another" with scenarios, test_tabs {
  play(() => {
    made = studio_with_pieces()
    tab = made.open(made.ann)
    tab.type("Composer", "Bach")
    tab.type("Title", "Fugue")
    tab.type("Length", "3.5")
    tab.click("Add piece")
    expect tab.has_text(css(".field-error"), "minutes and seconds, such as 4:30")
    tab.type("Length", "3'30")
    tab.click("Add piece")
    tab.click("Edit Bach, Fugue")
    tab.type(css("dialog form > :nth-of-type(2) input"), "Prelude")
    tab.click("Save")
    tab.click("Remove Mozart, Adagio")
    tab.click("Remove")
    expect tab.texts(css(".piece h3")) == ["Étude", "Fanfares", "Prelude"]
    expect tab.texts(css(".piece-length")) == ["4:20", "3:45", "3:30"]
  })
}

test "a moved piece stays put while it's saved, and the teacher then sees it there"
    with scenarios, test_tabs {
  play(() => {
    made = studio_with_pieces()
    (tab, teacher_tab) = (made.open(made.ann), made.open(made.tess))
    tab.set_network(:late_request(5s))
    tab.press_in("Move Chopin, Étude", "space")
    for key in ["down", "space"] { tab.press(key) }
    expect tab.texts(css(".piece h3")) == ["Adagio", "Étude", "Fanfares"]
    expect titles_in(made) == ["Étude", "Adagio", "Fanfares"]
    wait(15s)
    expect teacher_tab.texts(css(".piece h3")) == ["Adagio", "Étude", "Fanfares"]
  })
}

test "a piece whose reply is lost is added once" with scenarios, test_tabs {
  play(() => {
    made = empty_studio()
    tab = made.open(made.ann)
    for (field, text) in [("Composer", "Bach"), ("Title", "Fugue"), ("Length", "3")] {
      tab.type(field, text)
    }

    tab.set_network(:lost_reply(1))
    tab.click("Add piece")
    wait(20s)
    expect tab.texts(css(".piece h3")) == ["Fugue"] and tab.count(css(".field-error")) == 0
  })
}

// ## Reserves

test "a reserve keeps its ticks, and counts for nothing until it's brought in"
    with scenarios, test_tabs {
  play(() => {
    made = studio_with_shortlist()
    tab = made.open(made.ann)
    expect tab.texts(css(".figure"))
      == ["3 of 3 requirements met Too long", "24:00 of music, 4:00 too long"]
    expect tab.is_visible("Every piece is needed or locked, so look for a shorter one to swap in.")
    tab.click("Put Messiaen, Regard in reserve")
    expect tab.texts(css(".figure"))
      == ["2 of 3 requirements met Falls short", "10:00 of music, 5:00 too short"]
    expect tab.texts(css(".shortage :is(h3, li, p)")) == [
      "No played piece is ticked for Modern work",
      "Ticked, but in reserve:",
      "Ligeti, Fanfares",
      "Messiaen, Regard",
    ]
    expect tab.count(css(".segment")) == 2
      and tab.texts(css(".chart-piece > span")) == ["Étude", "Adagio", "Needs a piece"]

    tab.click("Bring in Ligeti, Fanfares")
    expect tab.texts(css(".figure"))
      == ["3 of 3 requirements met Too short", "13:30 of music, 1:30 too short"]
    expect lists_in(tab) == (["Étude", "Adagio", "Fanfares"], ["Träumerei", "Regard", "Toccata"])
    tab.click("Jury sheet")
    expect tab.texts(css(".sheet li strong")) == ["Chopin", "Beethoven", "Ligeti"]

    kill()
    start([])
    expect piece_in(made, regard).ticks == [modern] and piece_in(made, regard).is_reserve
    again = Server.pieces.add(made.id, details_of("Messiaen", "Regard", "14:00"))
    expect refusal(() => made.ann.send(again)) == repeated_piece
  })
}

test "reserves stay in the order added, and one that's brought in is played last"
    with scenarios, test_tabs {
  play(() => {
    made = studio_with_shortlist()
    tab = made.open(made.ann)
    for (field, text) in [("Composer", "Grieg"), ("Title", "Notturno"), ("Length", "3")] {
      tab.type(field, text)
    }

    tab.click("Add as a reserve")
    tab.click("Put Chopin, Étude in reserve")
    tab.click("Bring in Chopin, Étude")
    expect lists_in(tab).0 == ["Adagio", "Regard", "Étude"]
    tab.click("Remove Bach, Toccata")
    expect tab.is_visible("It's in reserve, so just as many requirements will be met.")
    tab.click("Remove")
    for name in ["Chopin, Étude", "Messiaen, Regard", "Beethoven, Adagio"] {
      tab.click("Put {name} in reserve")
    }

    expect tab.is_visible("Every piece is in reserve.")
    all: List<Text> = ["Étude", "Adagio", "Fanfares", "Träumerei", "Regard", "Notturno"]
    chair_tab = made.open(made.chair)
    expect lists_in(tab) == ([], all) and lists_in(chair_tab) == ([], all)
    expect chair_tab.count(css(".piece button")) == 0
  })
}

test "competing requirements name the reserves that are ticked for any of them"
    with scenarios, test_tabs {
  play(() => {
    made = studio_with_shortlist()
    set_reserve(made, adagio, true)
    expect made.open(made.ann).texts(css(".shortage :is(h3, li)")) == [
      "Study and Slow movement are competing for 1 piece",
      "Chopin, Étude",
      "Beethoven, Adagio",
      "Ligeti, Fanfares",
      "Schumann, Träumerei",
    ]
  })
}

test "a locked piece can't be put in reserve, and locking a reserve brings it in at once"
    with scenarios, test_tabs {
  play(() => {
    made = studio_with_shortlist()
    set_lock(made, regard, true)
    putting = Server.pieces.set_reserve(made.id, regard, true)
    expect refusal(() => made.tess.send(putting)) == unlock_first
    expect refusal(() => made.ann.send(putting)) == locked
    tab = made.open(made.tess)
    expect not tab.is_visible("Put Messiaen, Regard in reserve")
    tab.set_network(:late_request(5s))
    tab.click("Lock Bach, Toccata")
    for delay in [0s, 15s] {
      wait(delay)
      expect lists_in(tab) == (["Étude", "Adagio", "Regard", "Toccata"], ["Fanfares", "Träumerei"])
      expect tab.is_visible("31:00")
    }
  })
}

test "a reserve goes back if its lock is refused, and the teacher is told"
    with scenarios, test_tabs {
  play(() => {
    made = studio_with_shortlist()
    tab = made.open(made.tess)
    tab.set_network(:late_request(5s))
    tab.click("Lock Bach, Toccata")
    retime(made, toccata, "8:00")
    wait(15s)
    expect lists_in(tab).1 == ["Fanfares", "Träumerei", "Toccata"]
    expect tab.has_text(css("body"), "changed since")
  })
}
