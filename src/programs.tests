import test_tabs { BrowserTab, css }
import server/scenarios { anonymous, wait }
import ./account { joined }
import ./main { play }
import ./overview
import ./people { invited }
import ./pieces
import ./remarks
import ./testing/refusals { no_such_program }
import ./testing/samples {
  adagio, empty_studio, etude, fanfares, modern, slow, studio_with_pieces, study,
}
import ./testing/studio { Studio, details_of, exam_address, retime, tick }

test "a program is seen by its student, its teacher and the chair, and nobody else" with scenarios {
  play(() => {
    Studio { chair, tess, ann, id, .. } = empty_studio()
    reading = Server.programs.one(id)
    expect [ann, tess, chair].map(it => it.send(reading).part) == [:student, :teacher, :chair]
    for outsider in [joined("bo"), invited("tom", :teacher).0] {
      expect outsider.send(reading) fails e and e.message == no_such_program
      expect outsider.send(Server.programs.mine()).programs.is_empty()
    }

    expect anonymous().send(reading) fails e and e.kind is :signed_out
  })
}

test "a teacher who is made a student no longer sees the program" with scenarios {
  play(() => {
    Studio { chair, tess, tess_id, id, .. } = empty_studio()
    chair.send(Server.people.set_role(tess_id, :student))
    expect tess.send(Server.programs.one(id)) fails e and e.message == no_such_program
    expect tess.send(Server.overview.list(none)).is_empty()
  })
}

test "a student starts one program for an exam, with someone who teaches" with scenarios {
  play(() => {
    Studio { chair, tess, tess_id, ann, id } = empty_studio()
    expect ann.send(Server.programs.start(id.exam_id, tess_id)) fails e
      and e.message == "You already have a program for this exam."
    expect tess.send(Server.programs.start(id.exam_id, tess_id)) fails e and e.kind is :forbidden

    bo = joined("bo")
    expect bo.send(Server.programs.start("no-such-exam", tess_id)) fails e and e.kind is :not_found
    chair.send(Server.people.set_disabled(tess_id, true))
    chair.send(Server.people.invite("Tom", "tom@example.com", :teacher))
    expect bo.send(Server.teachers.list()).map(it => copy it.name) == ["Jury chair"]
    for teacher_id in [tess_id, id.student_id, "nobody"] {
      expect bo.send(Server.programs.start(id.exam_id, teacher_id)) fails e
        and e.message == "Choose someone who is teaching here now."
    }
  })
}

test "only its student withdraws a program, and until then its exam stays" with scenarios {
  play(() => {
    Studio { chair, tess, ann, id, .. } = empty_studio()
    seen = ann.send(Server.programs.one(id))
    for other in [tess, copy chair] {
      expect other.send(Server.programs.withdraw(Seen.of(seen))) fails e and e.kind is :forbidden
    }

    expect chair.send(Server.exams.delete(Seen.of(seen.exam))) fails e
      and e.message == "Students have programs for this exam, so it can't be deleted."
    ann.send(Server.programs.withdraw(Seen.of(seen)))
    chair.send(Server.exams.delete(Seen.of(seen.exam)))
  })
}

// ## Through the page

test "a student chooses an exam and a teacher, and later withdraws" with scenarios, test_tabs {
  play(() => {
    tab = joined("bo").open_tab("/")
    expect tab.has_text(css(".empty"), "There's no exam to prepare for yet.")
    _ = empty_studio()
    tab.reload()
    expect tab.texts(css(".exam-offer .badge")) == ["Study", "Slow movement", "Modern work"]
    tab.click("Start a program for Piano")
    expect tab.texts(css("option")) == ["Choose…", "Jury chair", "tess"]
    tab.type("Teacher", "tess")
    tab.click("Start my program")
    expect tab.is_visible("Your program") and tab.is_visible("Taught by tess")

    tab.click("Programs")
    expect tab.texts(css(".program-card h2")) == ["Piano"] and tab.count(css(".exam-offer")) == 0
    tab.click("Piano")
    tab.click("Withdraw")
    tab.click("Withdraw it")
    expect tab.is_visible("Choose your exam below to start a program.")
  })
}

test "an exam's screen leads a student to their program, or starts one" with scenarios, test_tabs {
  play(() => {
    made = empty_studio()
    address = exam_address(made.id)
    expect joined("bo").open_tab(address).is_visible("Start a program for Piano")
    expect not made.tess.open_tab(address).is_visible("Start a program for Piano")
    tab = made.ann.open_tab(address)
    tab.click("Your program")
    expect tab.is_visible("Add piece")
  })
}

test "another student who has the address is shown nothing" with scenarios, test_tabs {
  play(() => {
    tab = empty_studio().open(joined("bo"))
    expect tab.is_visible(no_such_program) and not tab.received_text().contains("tess")
  })
}

test "a teacher's open screen is sent nothing more once they lose the program"
    with scenarios, test_tabs {
  play(() => {
    (made, (_, tom_id)) = (empty_studio(), invited("tom", :teacher))
    tab = made.open(made.tess)
    made.ann.send(Server.remarks.add(made.id, "Written before"))
    wait(2s)
    expect tab.received_text().contains("Written before")

    made.chair.send(
      each(
        Server.people.set_role(made.tess_id, :student),
        Server.people.set_disabled(made.tess_id, true),
        Server.programs.change_teacher(made.id, Seen.of(made.tess_id), tom_id),
      )
    )
    made.ann.send(Server.remarks.add(made.id, "Written after"))
    wait(1m)
    expect not tab.received_text().contains("Written after")
  })
}

test "a student's open screen hears nothing when another's program changes"
    with scenarios, test_tabs {
  play(() => {
    (made, bo) = (studio_with_pieces(), joined("bo"))
    id = bo.send(Server.programs.start(made.id.exam_id, made.tess_id))
    tab = bo.open_tab("/")
    wait(2s)
    heard = tab.received_text()
    tick(made, etude, [study])
    made.ann.send(Server.programs.withdraw(Seen.of(made.program())))
    wait(2s)
    expect tab.received_text() == heard

    made.tess.send(Server.remarks.add(id, "For Bo"))
    wait(2s)
    expect tab.received_text().contains("For Bo")
  })
}

// ## What a program's screens show

// Returns the chart's rows, each as its requirement and then its piece.
fn chart_rows(tab: BrowserTab) -> List<Text> {
  tab.texts(css(".chart-requirement, .chart-piece > span")).chunks(2).map(row => row.join(": "))
}

test "two requirements compete for one piece, until another is ticked" with scenarios, test_tabs {
  play(() => {
    made = studio_with_pieces()
    tick(made, fanfares, [study, modern])
    tab = made.open(made.tess)
    expect tab.texts(css(".shortage :is(h3, li, p)")) == [
      "Study and Modern work are competing for 1 piece",
      "Ligeti, Fanfares",
      "A piece counts only once. One more, for either requirement, settles it.",
      "No piece is ticked for Slow movement",
    ]
    expect chart_rows(tab) == [
      "Study: Fanfares",
      "Slow movement: Needs a piece",
      "Modern work: Needs a piece",
      "Extra: Étude",
      "Extra: Adagio",
    ]

    // Both lines end at Fanfares, in the top row. The one from Modern work is dashed.
    expect tab.count(css(".chart path[class]")) == 2
    expect tab.attribute(css("path.competing.counted"), "d") == "M0 5 C50 5 50 5 100 5"
    expect tab.attribute(css("path.competing:not(.counted)"), "d") == "M0 25 C50 25 50 5 100 5"

    tab.click("Study for Chopin, Étude")
    tab.click("Slow movement for Mozart, Adagio")
    expect chart_rows(tab) == ["Study: Étude", "Slow movement: Adagio", "Modern work: Fanfares"]
    expect tab.count(css(".shortage, .competing")) == 0 and tab.count(css("path.counted")) == 3
  })
}

test "a shortage says how many more pieces it needs" with scenarios, test_tabs {
  play(() => {
    made = studio_with_pieces()
    tab = made.open(made.tess)
    expect tab.texts(css(".shortage h3"))
      == ["No piece is ticked for Study, Slow movement or Modern work"]
    for name in ["Study", "Slow movement", "Modern work"] {
      tab.click("{name} for Ligeti, Fanfares")
    }

    expect tab.texts(css(".shortage p")) == [
      "A piece counts only once, so these 3 requirements need 2 more. The first new piece may be for any of them, and the group may then change.",
    ]

    tab.click("Study for Chopin, Étude")
    expect tab.texts(css(".shortage h3"))
      == ["Slow movement and Modern work are competing for 1 piece"]
    tab.click("Slow movement for Chopin, Étude")
    expect tab.texts(css(".shortage :is(h3, li, p)")) == [
      "Study, Slow movement and Modern work are competing for 2 pieces",
      "Chopin, Étude",
      "Ligeti, Fanfares",
      "A piece counts only once. One more, for any of these 3 requirements, settles it.",
    ]
  })
}

test "the summary follows the ticks and the playing time" with scenarios, test_tabs {
  play(() => {
    made = studio_with_pieces()
    tick(made, etude, [study])
    tick(made, adagio, [slow])
    tab = made.open(made.ann)
    expect tab.texts(css(".figure")) == ["2 of 3 requirements met Falls short", "15:15 of music"]
    expect tab.count(css(".pips .met")) == 2 and tab.count(css(".segment.extra")) == 1

    // The bar is 25 minutes long. The Étude's 4:20 is 17.33% of that, and 15 to 20 are allowed.
    expect tab.attribute(css(".allowed"), "style") == "left: 60%; width: 20%;"
    expect tab.attribute(css(".allowed + .segment"), "style") == "width: 17.33%;"

    tick(made, fanfares, [modern])
    wait(1s)
    expect tab.texts(css(".figure")) == ["3 of 3 requirements met Ready", "15:15 of music"]
    retime(made, etude, "4:00")
    wait(1s)
    expect tab.texts(css(".figure"))
      == ["3 of 3 requirements met Too short", "14:55 of music, 0:05 too short"]
    tab.click("Programs")
    expect tab.texts(css(".program-card .row > *")) == ["3 of 3 met, in 14:55", "Too short"]
  })
}

test "a program that's too long says which pieces could go" with scenarios, test_tabs {
  play(() => {
    made = studio_with_pieces()
    made.ann.send(Server.pieces.add(made.id, details_of("Liszt", "Mazeppa", "7:30")))
    for (piece_id, fits) in [(etude, study), (adagio, slow), (fanfares, modern), (4, study)] {
      tick(made, piece_id, [fits])
    }

    tab = made.open(made.tess)
    expect tab.texts(css(".figure"))
      == ["3 of 3 requirements met Too long", "22:45 of music, 2:45 too long"]
    expect tab.is_visible("No requirement is lost by cutting one of: Étude (4:20); Mazeppa (7:30)")
    tab.click("Lock Chopin, Étude")
    tab.click("Lock Liszt, Mazeppa")
    expect tab.is_visible("Every piece is needed or locked, so look for a shorter one to swap in.")
  })
}

test "the jury sheet has the playing order, and what each piece counts for"
    with scenarios, test_tabs {
  play(() => {
    made = studio_with_pieces()
    tick(made, etude, [study])
    tick(made, fanfares, [study, modern])
    made.ann.send(Server.pieces.move(made.id, fanfares, etude))
    tab = made.open(made.chair)
    tab.click("Jury sheet")
    expect tab.texts(css(".sheet hgroup > *")) == ["Piano", "ann", "From the class of tess"]
    expect tab.texts(css(".sheet li > *")).join(" | ")
      == "Ligeti | Fanfares | 3:45 | Modern work | Chopin | Étude | 4:20 | Study | Mozart | Adagio | 7:10 | Awaiting review"
    expect tab.texts(css(".sheet footer p"))
      == ["Playing time 15:15", "2 of 3 requirements met", "Not met: Slow movement"]
  })
}
