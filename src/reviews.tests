import tasks
import test_tabs { BrowserTab, css }
import server/scenarios { becomes_true, power_loss, start, wait }
import ./account { joined }
import ./main { play }
import ./people { invited }
import ./pieces {
  adagio, details_of, etude, fanfares, piece_in, refusal, refusals, studio_with_pieces, titles_in,
}
import ./programs { Studio }
import ./requirements { modern, slow, study }

pub fn seen(made: Studio, piece_id: Int) -> Seen<ReviewedPiece> {
  Seen.of(ReviewedPiece { id: piece_id, details: piece_in(made, piece_id).details })
}

pub fn tick(made: Studio, piece_id: Int, requirement_ids: [Int]) {
  for requirement_id in requirement_ids {
    made.tess.send(Server.reviews.set_tick(made.id, seen(made, piece_id), requirement_id, true))
  }
}

pub fn set_lock(made: Studio, piece_id: Int, is_locked: Bool) {
  made.tess.send(Server.reviews.set_locked(made.id, seen(made, piece_id), is_locked))
}

const locked = "Your teacher has locked this piece, so it has to stay as it is."

test "the teacher ticks and unticks, and that leaves a lock in place" with scenarios {
  play(() => {
    made = studio_with_pieces()
    set_lock(made, etude, true)
    tick(made, etude, [study, modern, study])
    expect piece_in(made, etude).ticks == [study, modern]
    made.tess.send(Server.reviews.set_tick(made.id, seen(made, etude), study, false))
    made.tess.send(Server.reviews.mark_reviewed(made.id, seen(made, etude)))
    expect piece_in(made, etude).ticks == [modern] and piece_in(made, etude).standing is :locked
    expect refusal(() => tick(made, etude, [99])) == "The chair has removed that requirement."
  })
}

test "nobody but its teacher ticks, locks or unlocks a piece" with scenarios {
  play(() => {
    made = studio_with_pieces()
    set_lock(made, etude, true)
    before = made.program()
    for person in [made.ann, made.chair, joined("bo"), invited("tom", :teacher).0] {
      for piece_id in [etude, adagio] {
        piece = seen(made, piece_id)
        for call in [
          Server.reviews.set_tick(made.id, piece, slow, true),
          Server.reviews.set_locked(made.id, piece, piece_id == adagio),
          Server.reviews.mark_reviewed(made.id, piece),
        ] {
          expect person.send(call) fails e and e.kind is :forbidden | :not_found
        }
      }
    }

    expect made.program() == before
  })
}

test "a student can only move a locked piece, until it's unlocked" with scenarios {
  play(() => {
    made = studio_with_pieces()
    set_lock(made, etude, true)
    expect refusals(made, made.ann) == ["It was allowed.", locked, "It was allowed.", locked]
    expect retitle(made, etude, "Étude", "9:00") == locked
    expect refusal(() => made.ann.send(Server.programs.withdraw(Seen.of(made.program()))))
      == "Your teacher has locked a piece in this program, so it can't be withdrawn."

    removing = Server.pieces.remove(made.id, Seen.of(piece_in(made, etude)))
    expect refusal(() => made.tess.send(removing)) == "Unlock this piece first."
    set_lock(made, etude, false)
    made.ann.send(Server.pieces.remove(made.id, Seen.of(piece_in(made, etude))))
    expect titles_in(made) == ["Adagio", "Fanfares", "Fugue"]
  })
}

// Has Ann edit a piece, and returns how that's refused.
fn retitle(made: Studio, piece_id: Int, title: Str, time: Str) -> Text {
  was = piece_in(made, piece_id).details
  change = calls.Edit.of(was, details_of(was.composer, title, time))
  refusal(() => {
    _ = made.ann.send(Server.pieces.update(made.id, piece_id, change))
  })
}

test "a student can retime a ticked piece, but can't turn it into other music" with scenarios {
  play(() => {
    made = studio_with_pieces()
    tick(made, etude, [study])
    expect retitle(made, etude, "Nocturne", "4:20")
      .starts_with("Your teacher has reviewed this piece")
    change = calls.Edit.of(piece_in(made, etude).details, details_of("Liszt", "Étude", "4:20"))
    expect made.ann.send(Server.pieces.update(made.id, etude, change)) fails e
      and e.kind is :forbidden
    expect retitle(made, etude, "Étude", "4:50") == "It was allowed."
    expect piece_in(made, etude).ticks == [study]
  })
}

test "a tick doesn't land on a piece that was renamed since the teacher saw it" with scenarios {
  play(() => {
    made = studio_with_pieces()
    ticking = Server.reviews.set_tick(made.id, seen(made, etude), study, true)
    expect retitle(made, etude, "Nocturne", "4:20") == "It was allowed."
    expect refusal(() => made.tess.send(ticking)).contains("changed since you saw it")
    expect piece_in(made, etude).ticks.is_empty()
  })
}

test "a lock and a removal at the same moment can't both succeed" with scenarios {
  play(() => simulate(only: [], () => {
    made = studio_with_pieces()
    (piece, seen_piece) = (piece_in(made, etude), seen(made, etude))
    answers = tasks.all(
      () => refusal(() => made.tess.send(Server.reviews.set_locked(made.id, seen_piece, true))),
      () => refusal(() => made.ann.send(Server.pieces.remove(made.id, Seen.of(piece)))),
    )
    if titles_in(made).has("Étude") {
      expect answers == ("It was allowed.", locked)
    } else {
      expect answers == ("That piece has been removed from the program.", "It was allowed.")
    }
  }))
}

test "ticks and new pieces that arrive together are all kept, through a power loss" with scenarios {
  play(() => {
    made = studio_with_pieces()
    piece = seen(made, etude)
    answers = tasks.map_index(6, i => refusal(() => {
      if i < 3 {
        made.tess.send(Server.reviews.set_tick(made.id, piece, i + 1, true))
      } else {
        made.ann.send(Server.pieces.add(made.id, details_of("Satie", "Gnossienne {i}", "3")))
      }
    }))

    expect answers.all(it => it == "It was allowed.")
    power_loss()
    start([])
    expect piece_in(made, etude).ticks.sorted() == [study, slow, modern]
    expect made.program().pieces.map(it => it.id).sorted() == [1, 2, 3, 4, 5, 6]
  })
}

test "a tick for a removed requirement doesn't count for one that's added later"
    with scenarios, test_tabs {
  play(() => {
    made = studio_with_pieces()
    tick(made, fanfares, [modern])
    last = made.program().exam.requirements[2]
    made.chair.send(Server.requirements.remove(made.id.exam_id, Seen.of(last)))
    made.chair.send(Server.requirements.add(made.id.exam_id, last.wording))
    expect made.open(made.ann).is_visible("0 of 3")
  })
}

// ## Through the page

test "the student sees the teacher's ticks and locks as they're made" with scenarios, test_tabs {
  play(() => {
    made = studio_with_pieces()
    (tab, student_tab) = (made.open(made.tess), made.open(made.ann))
    tab.click("Study for Chopin, Étude")
    tab.click("Slow movement for Chopin, Étude")
    tab.click("Slow movement for Mozart, Adagio")
    tab.click("Lock Chopin, Étude")
    expect becomes_true(2s, () => student_tab.is_visible("Locked"))
    expect student_tab.texts(css(".piece-ticks > *")) == [
      "Counts as Study",
      "Could be Slow movement",
      "Counts as Slow movement",
      "Waiting for the teacher's ticks",
    ]
    expect student_tab.count(css("input[type=checkbox]")) == 0
    for hidden in ["Edit Chopin, Étude", "Remove Chopin, Étude", "Lock Chopin, Étude", "Withdraw"] {
      expect not student_tab.is_visible(hidden)
    }

    student_tab.click("Remove Mozart, Adagio")
    expect student_tab.is_visible("Without it, one fewer requirement will be met.")
    tab.click("Ligeti, Fanfares fits none")
    expect becomes_true(2s, () => student_tab.has_text(css(".pieces"), "Fits no requirement"))
  })
}

test "a removal is refused if the piece is locked while it's on its way" with scenarios, test_tabs {
  play(() => {
    made = studio_with_pieces()
    tab = made.open(made.ann)
    tab.click("Remove Chopin, Étude")
    tab.set_network(:late_request(5s))
    tab.click("Remove")
    set_lock(made, etude, true)
    wait(15s)
    expect tab.has_text(css("body"), locked)
    expect titles_in(made) == ["Étude", "Adagio", "Fanfares"]
  })
}

test "changes show at once, and a tick goes back if its piece was renamed"
    with scenarios, test_tabs {
  play(() => {
    made = studio_with_pieces()
    tab = made.open(made.tess)
    tab.set_network(:late_request(5s))
    tab.click("Study for Chopin, Étude")
    expect tab.texts(css(".tick.counted")) == ["Study"]
    tab.click("Lock Mozart, Adagio")
    expect tab.attribute("Lock Mozart, Adagio", "aria-pressed") == "true"
    expect retitle(made, etude, "Nocturne", "4:20") == "It was allowed."
    wait(15s)
    expect not tab.is_checked("Study for Chopin, Nocturne")
      and tab.has_text(css("body"), "changed since")
  })
}

test "a teacher's own ticks and locks don't stop their next press" with scenarios, test_tabs {
  play(() => {
    made = studio_with_pieces()
    tab = made.open(made.tess)
    for control in ["Study for", "Modern work for", "Study for", "Lock", "Lock"] {
      tab.click("{control} Chopin, Étude")
    }

    expect piece_in(made, etude).ticks == [modern]
    tab.click("Modern work for Ligeti, Fanfares")
    tab.click("Remove Chopin, Étude")
    expect tab.is_visible("The other pieces meet just as many requirements without it.")
    tab.click("Remove")
    expect titles_in(made) == ["Adagio", "Fanfares"]
  })
}

test "a half-typed name is put back when the teacher ticks the piece" with scenarios, test_tabs {
  play(() => {
    made = studio_with_pieces()
    (tab, title) = (made.open(made.ann), css("dialog form > div:nth-of-type(2) input"))
    tab.click("Edit Chopin, Étude")
    tab.type(title, "Nocturne")
    tick(made, etude, [study])
    expect becomes_true(2s, () => tab.is_disabled(title))
    expect tab.value(title) == "Étude"
  })
}

// ## What the ticks add up to

// Returns the chart's rows, each as its requirement and then its piece.
fn chart_rows(tab: BrowserTab) -> List<Text> {
  tab.texts(css(".chart-requirement, .chart-piece > span")).chunks(2).map(row => row.join(": "))
}

test "two requirements compete for one piece, until another is ticked" with scenarios, test_tabs {
  play(() => {
    made = studio_with_pieces()
    tick(made, fanfares, [study, modern])
    tab = made.open(made.tess)
    expect tab.texts(css(".shortage :is(h3, li, p)")) == [
      "Study and Modern work are competing for 1 piece",
      "Ligeti, Fanfares",
      "A piece counts only once. One more, for either requirement, settles it.",
      "No piece is ticked for Slow movement",
    ]
    expect chart_rows(tab) == [
      "Study: Fanfares",
      "Slow movement: Needs a piece",
      "Modern work: Needs a piece",
      "Extra: Étude",
      "Extra: Adagio",
    ]

    // Both lines end at Fanfares, in the top row. The one from Modern work is dashed.
    expect tab.count(css(".chart path[class]")) == 2
    expect tab.attribute(css("path.competing.counted"), "d") == "M0 5 C50 5 50 5 100 5"
    expect tab.attribute(css("path.competing:not(.counted)"), "d") == "M0 25 C50 25 50 5 100 5"

    tab.click("Study for Chopin, Étude")
    tab.click("Slow movement for Mozart, Adagio")
    expect chart_rows(tab) == ["Study: Étude", "Slow movement: Adagio", "Modern work: Fanfares"]
    expect tab.count(css(".shortage, .competing")) == 0 and tab.count(css("path.counted")) == 3
  })
}

test "a shortage says how many more pieces it needs" with scenarios, test_tabs {
  play(() => {
    made = studio_with_pieces()
    tab = made.open(made.tess)
    expect tab.texts(css(".shortage h3"))
      == ["No piece is ticked for Study, Slow movement or Modern work"]
    for name in ["Study", "Slow movement", "Modern work"] {
      tab.click("{name} for Ligeti, Fanfares")
    }

    expect tab.texts(css(".shortage p"))
      == ["A piece counts only once, so these 3 requirements need 2 more among them."]

    tab.click("Study for Chopin, Étude")
    expect tab.texts(css(".shortage h3"))
      == ["Slow movement and Modern work are competing for 1 piece"]
    tab.click("Slow movement for Chopin, Étude")
    expect tab.texts(css(".shortage :is(h3, li, p)")) == [
      "Study, Slow movement and Modern work are competing for 2 pieces",
      "Chopin, Étude",
      "Ligeti, Fanfares",
      "A piece counts only once. One more, for any of these 3 requirements, settles it.",
    ]
  })
}

test "the summary follows the ticks and the playing time" with scenarios, test_tabs {
  play(() => {
    made = studio_with_pieces()
    tick(made, etude, [study])
    tick(made, adagio, [slow])
    tab = made.open(made.ann)
    expect tab.texts(css(".figure")) == ["2 of 3 requirements met Falls short", "15:15 of music"]
    expect tab.count(css(".pips .met")) == 2 and tab.count(css(".segment.extra")) == 1

    // The bar is 25 minutes long. The Étude's 4:20 is 17.33% of that, and 15 to 20 are allowed.
    expect tab.attribute(css(".allowed"), "style") == "left: 60%; width: 20%;"
    expect tab.attribute(css(".allowed + .segment"), "style") == "width: 17.33%;"

    tick(made, fanfares, [modern])
    wait(1s)
    expect tab.texts(css(".figure")) == ["3 of 3 requirements met Ready", "15:15 of music"]
    _ = retitle(made, etude, "Étude", "4:00")
    wait(1s)
    expect tab.texts(css(".figure"))
      == ["3 of 3 requirements met Too short", "14:55 of music, 0:05 too short"]
    tab.click("Programs")
    expect tab.texts(css(".program-card .row > *")) == ["3 of 3 met, in 14:55", "Too short"]
  })
}

test "a program that's too long says which pieces could go" with scenarios, test_tabs {
  play(() => {
    made = studio_with_pieces()
    made.ann.send(Server.pieces.add(made.id, details_of("Liszt", "Mazeppa", "7:30")))
    for (piece_id, fits) in [(etude, study), (adagio, slow), (fanfares, modern), (4, study)] {
      tick(made, piece_id, [fits])
    }

    tab = made.open(made.tess)
    expect tab.texts(css(".figure"))
      == ["3 of 3 requirements met Too long", "22:45 of music, 2:45 too long"]
    expect tab.is_visible("No requirement is lost by cutting one of: Étude (4:20); Mazeppa (7:30)")
    tab.click("Lock Chopin, Étude")
    tab.click("Lock Liszt, Mazeppa")
    expect tab.is_visible("Every piece is needed or locked, so look for a shorter one to swap in.")
  })
}

test "the jury sheet has the playing order, and what each piece counts for"
    with scenarios, test_tabs {
  play(() => {
    made = studio_with_pieces()
    tick(made, etude, [study])
    tick(made, fanfares, [study, modern])
    made.ann.send(Server.pieces.move(made.id, fanfares, etude))
    tab = made.open(made.chair)
    tab.click("Jury sheet")
    expect tab.texts(css(".sheet hgroup > *")) == ["Piano", "ann", "From the class of tess"]
    expect tab.texts(css(".sheet li > *")).join(" | ")
      == "Ligeti | Fanfares | 3:45 | Modern work | Chopin | Étude | 4:20 | Study | Mozart | Adagio | 7:10"
    expect tab.texts(css(".sheet footer p"))
      == ["Playing time 15:15", "2 of 3 requirements met", "Not met: Slow movement"]
  })
}
