import tasks
import test_tabs { css }
import server/scenarios { becomes_true, power_loss, start, wait }
import ../share/playing_time { length }
import ./account { joined }
import ./exams
import ./main { play }
import ./overview
import ./people { invited }
import ./pieces
import ./programs
import ./requirements
import ./testing/refusals {
  allowed, exam_closed, locked, refusal, refusals, requirement_removed, unlock_first,
}
import ./testing/samples {
  adagio, etude, fanfares, mazeppa, modern, slow, studio_with_mazeppa, studio_with_pieces, study,
}
import ./testing/studio {
  Studio, details_of, piece_in, retime, retitle, seen, set_lock, tick, titles_in,
}

test "the teacher ticks and unticks, and that leaves a lock in place" with scenarios {
  play(() => {
    made = studio_with_pieces()
    set_lock(made, etude, true)
    tick(made, etude, [study, modern, study])
    expect piece_in(made, etude).ticks == [study, modern]
    made.tess.send(Server.reviews.set_tick(made.id, seen(made, etude), study, false))
    made.tess.send(Server.reviews.mark_reviewed(made.id, seen(made, etude)))
    expect piece_in(made, etude).ticks == [modern] and piece_in(made, etude).standing is :locked
    expect refusal(() => tick(made, etude, [99])) == requirement_removed
  })
}

test "nobody but its teacher ticks, locks or unlocks a piece" with scenarios {
  play(() => {
    made = studio_with_pieces()
    set_lock(made, etude, true)
    before = made.program()
    for person in [made.ann, made.chair, joined("bo"), invited("tom", :teacher).0] {
      for piece_id in [etude, adagio] {
        piece = seen(made, piece_id)
        for call in [
          Server.reviews.set_tick(made.id, piece, slow, true),
          Server.reviews.set_locked(made.id, piece, piece_id == adagio),
          Server.reviews.mark_reviewed(made.id, piece),
          Server.reviews.accept_length(made.id, piece),
        ] {
          expect person.send(call) fails e and e.kind is :forbidden | :not_found
        }
      }
    }

    expect made.program() == before
  })
}

test "a student can only move a locked piece, until it's unlocked" with scenarios {
  play(() => {
    made = studio_with_pieces()
    set_lock(made, etude, true)
    expect refusals(made, made.ann) == [allowed, locked, allowed, locked]
    expect refusal(() => retime(made, etude, "9:00")) == locked
    expect refusal(() => made.ann.send(Server.programs.withdraw(Seen.of(made.program()))))
      == "Your teacher has locked a piece in this program, so it can't be withdrawn."

    removing = Server.pieces.remove(made.id, Seen.of(piece_in(made, etude)))
    expect refusal(() => made.tess.send(removing)) == unlock_first
    set_lock(made, etude, false)
    made.ann.send(Server.pieces.remove(made.id, Seen.of(piece_in(made, etude))))
    expect titles_in(made) == ["Adagio", "Fanfares", "Fugue"]
  })
}

test "a student can retime a ticked piece, but can't turn it into other music" with scenarios {
  play(() => {
    made = studio_with_pieces()
    tick(made, etude, [study])
    expect refusal(() => retitle(made, etude, "Nocturne"))
      .starts_with("Your teacher has reviewed this piece")
    change = calls.Edit.of(piece_in(made, etude).details, details_of("Liszt", "Étude", "4:20"))
    expect made.ann.send(Server.pieces.update(made.id, etude, change)) fails e
      and e.kind is :forbidden
    retime(made, etude, "4:50")
    expect piece_in(made, etude).ticks == [study]
  })
}

test "a tick doesn't land on a piece that was renamed since the teacher saw it" with scenarios {
  play(() => {
    made = studio_with_pieces()
    ticking = Server.reviews.set_tick(made.id, seen(made, etude), study, true)
    retitle(made, etude, "Nocturne")
    expect refusal(() => made.tess.send(ticking)).contains("changed since you saw it")
    expect piece_in(made, etude).ticks.is_empty()
  })
}

test "a lock and a removal at the same moment can't both succeed" with scenarios {
  play(() => simulate(only: [], () => {
    made = studio_with_pieces()
    (piece, seen_piece) = (piece_in(made, etude), seen(made, etude))
    answers = tasks.all(
      () => refusal(() => made.tess.send(Server.reviews.set_locked(made.id, seen_piece, true))),
      () => refusal(() => made.ann.send(Server.pieces.remove(made.id, Seen.of(piece)))),
    )
    if titles_in(made).has("Étude") {
      expect answers == (allowed, locked)
    } else {
      expect answers == ("That piece has been removed from the program.", allowed)
    }
  }))
}

test "a lock and a move to reserve at the same moment leave the piece played" with scenarios {
  play(() => simulate(only: [], () => {
    made = studio_with_pieces()
    piece = seen(made, etude)
    (_, answer) = tasks.all(
      () => made.tess.send(Server.reviews.set_locked(made.id, piece, true)),
      () => refusal(() => made.ann.send(Server.pieces.set_reserve(made.id, etude, true))),
    )
    expect piece_in(made, etude).standing is :locked and not piece_in(made, etude).is_reserve
    if answer == locked {
      expect titles_in(made) == ["Étude", "Adagio", "Fanfares"]
    } else {
      expect answer == allowed and titles_in(made) == ["Adagio", "Fanfares", "Étude"]
    }
  }))
}

test "ticks and new pieces that arrive together are all kept, through a power loss" with scenarios {
  play(() => {
    made = studio_with_pieces()
    piece = seen(made, etude)
    answers = tasks.map_index(6, i => refusal(() => {
      if i < 3 {
        made.tess.send(Server.reviews.set_tick(made.id, piece, i + 1, true))
      } else {
        made.ann.send(Server.pieces.add(made.id, details_of("Satie", "Gnossienne {i}", "3")))
      }
    }))

    expect answers.all(it => it == allowed)
    power_loss()
    start([])
    expect piece_in(made, etude).ticks.sorted() == [study, slow, modern]
    expect made.program().pieces.map(it => it.id).sorted() == [1, 2, 3, 4, 5, 6]
  })
}

test "a tick for a removed requirement doesn't count for one that's added later"
    with scenarios, test_tabs {
  play(() => {
    made = studio_with_pieces()
    tick(made, fanfares, [modern])
    last = made.program().exam.requirements[2]
    made.chair.send(Server.requirements.remove(made.id.exam_id, Seen.of(last)))
    made.chair.send(Server.requirements.add(made.id.exam_id, last.wording))
    expect made.open(made.ann).is_visible("0 of 3")
  })
}

// ## Through the page

test "the student sees the teacher's ticks and locks as they're made" with scenarios, test_tabs {
  play(() => {
    made = studio_with_pieces()
    (tab, student_tab) = (made.open(made.tess), made.open(made.ann))
    tab.click("Study for Chopin, Étude")
    tab.click("Slow movement for Chopin, Étude")
    tab.click("Slow movement for Mozart, Adagio")
    tab.click("Lock Chopin, Étude")
    expect becomes_true(2s, () => student_tab.is_visible("Locked"))
    expect student_tab.texts(css(".piece-ticks > *")) == [
      "Counts as Study",
      "Could be Slow movement",
      "Counts as Slow movement",
      "Waiting for the teacher's ticks",
    ]
    expect student_tab.count(css("input[type=checkbox]")) == 0
    for hidden in ["Edit Chopin, Étude", "Remove Chopin, Étude", "Lock Chopin, Étude", "Withdraw"] {
      expect not student_tab.is_visible(hidden)
    }

    student_tab.click("Remove Mozart, Adagio")
    expect student_tab.is_visible("Without it, one fewer requirement will be met.")
    tab.click("Ligeti, Fanfares fits none")
    expect becomes_true(2s, () => student_tab.has_text(css(".pieces"), "Fits no requirement"))
  })
}

test "a removal is refused if the piece is locked while it's on its way" with scenarios, test_tabs {
  play(() => {
    made = studio_with_pieces()
    tab = made.open(made.ann)
    tab.click("Remove Chopin, Étude")
    tab.set_network(:late_request(5s))
    tab.click("Remove")
    set_lock(made, etude, true)
    wait(15s)
    expect tab.has_text(css("body"), locked)
    expect titles_in(made) == ["Étude", "Adagio", "Fanfares"]
  })
}

test "changes show at once, and a tick goes back if its piece was renamed"
    with scenarios, test_tabs {
  play(() => {
    made = studio_with_pieces()
    tab = made.open(made.tess)
    tab.set_network(:late_request(5s))
    tab.click("Study for Chopin, Étude")
    expect tab.texts(css(".tick.counted")) == ["Study"]
    tab.click("Lock Mozart, Adagio")
    expect tab.attribute("Lock Mozart, Adagio", "aria-pressed") == "true"
    retitle(made, etude, "Nocturne")
    wait(15s)
    expect not tab.is_checked("Study for Chopin, Nocturne")
      and tab.has_text(css("body"), "changed since")
  })
}

test "a teacher's own ticks and locks don't stop their next press" with scenarios, test_tabs {
  play(() => {
    made = studio_with_pieces()
    tab = made.open(made.tess)
    for control in ["Study for", "Modern work for", "Study for", "Lock", "Lock"] {
      tab.click("{control} Chopin, Étude")
    }

    expect piece_in(made, etude).ticks == [modern]
    tab.click("Modern work for Ligeti, Fanfares")
    tab.click("Remove Chopin, Étude")
    expect tab.is_visible("The other pieces meet just as many requirements without it.")
    tab.click("Remove")
    expect titles_in(made) == ["Adagio", "Fanfares"]
  })
}

test "a half-typed name is put back when the teacher ticks the piece" with scenarios, test_tabs {
  play(() => {
    made = studio_with_pieces()
    (tab, title) = (made.open(made.ann), css("dialog form > div:nth-of-type(2) input"))
    tab.click("Edit Chopin, Étude")
    tab.type(title, "Nocturne")
    tick(made, etude, [study])
    expect becomes_true(2s, () => tab.is_disabled(title))
    expect tab.value(title) == "Étude"
  })
}

// ## Lengths that wait for the teacher

// Returns the program's status, its playing time and how many pieces are to review, from its row in
// the chair's table.
fn standing_of(made: Studio) -> (Text, Int, Int) {
  row = made.chair.send(Server.overview.list(made.id.exam_id))[0]
  (Text(row.verdict.label), row.seconds, row.to_review)
}

fn edit_as_teacher(made: Studio, title: Str, time: Str) {
  change = calls.Edit.of(piece_in(made, mazeppa).details, details_of("Liszt", title, time))
  _ = made.tess.send(Server.pieces.update(made.id, mazeppa, change))
}

test "a student can't make their program ready by retiming a ticked piece"
    with scenarios, test_tabs {
  play(() => {
    made = studio_with_mazeppa()
    retime(made, mazeppa, "9:00")
    expect standing_of(made) == ("Awaiting review", 9 * 60, 1)
    retime(made, mazeppa, "8:00")
    expect standing_of(made) == ("Awaiting review", 8 * 60, 1)
    expect refusal(() => retitle(made, mazeppa, "Eroica")).starts_with("Your teacher has reviewed")
    for person in [made.ann, made.chair] {
      tab = made.open(person)
      expect tab.texts(css(".figure"))
        == ["1 of 1 requirements met Awaiting review", "8:00 of music"]
      expect tab.texts(css(".piece-ticks > *")) == ["Counts as Study", "Length changed from 12:00"]
      expect person.send(Server.reviews.accept_length(made.id, seen(made, mazeppa))) fails e
        and e.kind is :forbidden
    }

    tab = made.tess.open_tab("/")
    expect tab.is_visible("0 of 1 ready for the jury")
    expect tab.texts(css("tbody .badge")) == ["Awaiting review", "1 piece"]
    tab.click("ann")
    expect tab.is_visible("Length changed from 12:00")
    tab.click("Accept the length of Liszt, Mazeppa")
    expect tab.is_visible("Ready") and tab.count(css(".to-review")) == 0
    expect standing_of(made) == ("Ready", 8 * 60, 0)
  })
}

test "the teacher only accepts the length that they saw, and the student can put theirs back"
    with scenarios {
  play(() => {
    made = studio_with_mazeppa()
    retime(made, mazeppa, "9:00")
    piece = seen(made, mazeppa)
    retime(made, mazeppa, "8:00")
    for call in [
      Server.reviews.accept_length(made.id, piece),
      Server.reviews.set_locked(made.id, piece, true),
    ] {
      expect refusal(() => made.tess.send(call)).contains("changed since you saw it")
    }

    expect standing_of(made) == ("Awaiting review", 8 * 60, 1)
    retime(made, mazeppa, "12:00")
    expect standing_of(made) == ("Too long", 12 * 60, 0)
  })
}

test "a length that changes on the teacher's screen stops their next press"
    with scenarios, test_tabs {
  play(() => {
    made = studio_with_mazeppa()
    tab = made.open(made.tess)
    for time in ["9:00", "8:00"] {
      retime(made, mazeppa, time)
      expect becomes_true(2s, () => tab.texts(css(".piece-length")) == [time])
    }

    tab.click("Accept the length of Liszt, Mazeppa")
    expect standing_of(made) == ("Awaiting review", 8 * 60, 1)
    tab.click("Accept the length of Liszt, Mazeppa")
    expect standing_of(made) == ("Ready", 8 * 60, 0)
  })
}

test "an acceptance and a new length at the same moment leave the piece waiting" with scenarios {
  play(() => simulate(only: [], () => {
    made = studio_with_mazeppa()
    retime(made, mazeppa, "9:00")
    piece = seen(made, mazeppa)
    change = calls.Edit.of(piece.value.details, details_of("Liszt", "Mazeppa", "8:00"))
    (answer, _) = tasks.all(
      () => refusal(() => made.tess.send(Server.reviews.accept_length(made.id, piece))),
      () => made.ann.send(Server.pieces.update(made.id, mazeppa, change)),
    )
    expect piece_in(made, mazeppa).changed_from
      == length(if answer == allowed { "9:00" } else { "12:00" })
    expect standing_of(made) == ("Awaiting review", 8 * 60, 1)
  }))
}

test "a lock or the teacher's own length ends the wait, and nothing else that they do"
    with scenarios {
  play(() => {
    made = studio_with_mazeppa()
    retime(made, mazeppa, "9:00")
    tick(made, mazeppa, [study])
    set_lock(made, mazeppa, false)
    made.tess.send(Server.reviews.mark_reviewed(made.id, seen(made, mazeppa)))
    edit_as_teacher(made, "Eroica", "9:00")
    expect standing_of(made) == ("Awaiting review", 9 * 60, 1)
    if each(true, false) {
      set_lock(made, mazeppa, true)
    } else {
      edit_as_teacher(made, "Eroica", "7:00")
    }

    expect standing_of(made).0 == "Ready"
  })
}

test "a piece goes on waiting in a closed exam, and through a restart" with scenarios {
  play(() => {
    made = studio_with_mazeppa()
    retime(made, mazeppa, "9:00")
    made.chair.send(Server.exams.set_closed(made.id.exam_id, true))
    expect refusal(() => made.tess.send(Server.reviews.accept_length(made.id, seen(made, mazeppa))))
      == exam_closed
    power_loss()
    start([])
    expect standing_of(made) == ("Awaiting review", 9 * 60, 1)
  })
}

test "a student can't make their program ready by adding a piece" with scenarios {
  play(() => {
    made = studio_with_mazeppa()
    edit_as_teacher(made, "Mazeppa", "4:00")
    expect standing_of(made) == ("Too short", 4 * 60, 0)
    made.ann.send(Server.pieces.add(made.id, details_of("Chopin", "Waltz", "2:00")))
    expect standing_of(made) == ("Awaiting review", 6 * 60, 1)
    made.tess.send(Server.reviews.mark_reviewed(made.id, seen(made, 2)))
    expect standing_of(made) == ("Ready", 6 * 60, 0)
  })
}

test "the jury sheet marks each piece that waits, until it's accepted" with scenarios, test_tabs {
  play(() => {
    made = studio_with_mazeppa()
    retime(made, mazeppa, "9:00")
    made.ann.send(Server.pieces.add(made.id, details_of("Chopin", "Waltz", "2:00")))
    made.ann.send(Server.pieces.add(made.id, details_of("Grieg", "Notturno", "3:00"), true))
    tab = made.open(made.chair)
    tab.click("Jury sheet")
    expect tab.texts(css(".sheet li > *")).join(" | ")
      == "Liszt | Mazeppa | 9:00 | Study | Awaiting review | Chopin | Waltz | 2:00 | Awaiting review"
    made.tess.send(Server.reviews.accept_length(made.id, seen(made, mazeppa)))
    wait(2s)
    expect tab.texts(css(".sheet li > *")).join(" | ")
      == "Liszt | Mazeppa | 9:00 | Study | Chopin | Waltz | 2:00 | Awaiting review"
  })
}
