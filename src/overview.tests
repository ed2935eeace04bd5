import calls { Seen }
import test_tabs { BrowserTab, css }
import server/scenarios
import ./account { joined }
import ./main { play, play_on, serve_with_little_memory }
import ./people { id_of, invited }
import ./reviews
import ./programs
import ./remarks
import ./exams
import ./testing/refusals { no_such_program, only_teacher, refusal }
import ./testing/samples {
  adagio, empty_studio, etude, fanfares, modern, piano_exam, ready_studio, regard, slow,
  studio_with_pieces, study,
}
import ./testing/studio {
  Studio, exam_address, piece_in, program_address, seen, sheet_address, tick,
}

fn table_rows(tab: BrowserTab, width: Size) -> List<Text> {
  tab.texts(css("tbody :is(th, td)")).chunks(width).map(row => row.join(" | "))
}

test "a teacher's table has their own students, and the chair's has everyone"
    with scenarios, test_tabs {
  play(() => {
    made = studio_with_pieces()
    tick(made, etude, [study, slow])
    tick(made, adagio, [slow])
    (tom, tom_id) = invited("tom", :teacher)
    expect tom.open_tab("/").has_text(css(".empty"), "No student has chosen you")
    _ = joined("bo").send(Server.programs.start(piano_exam(made.chair), tom_id))

    tab = made.tess.open_tab("/")
    expect table_rows(tab, 6) == ["ann | Piano | Falls short | 2 of 3 | 15:15 | 1 piece"]
    expect tab.is_visible("0 of 1 ready for the jury")
    tab.click("ann")
    expect tab.is_visible("Lock Chopin, Étude")

    chair_tab = made.chair.open_tab("/")
    expect table_rows(chair_tab, 7) == [
      "ann | Piano | tess | Falls short | 2 of 3 | 15:15 | 1 piece",
      "bo | Piano | tom | Falls short | 0 of 3 | 0:00 | None",
    ]
    chair_tab.visit(exam_address(made.id))
    expect table_rows(chair_tab, 6) == ["ann | tess | Falls short | 2 of 3 | 15:15 | 1 piece"]
    expect made.ann.send(Server.overview.list(none)).is_empty()

    tick(made, fanfares, [modern])
    chair_tab.visit("/")
    expect chair_tab.is_visible("1 of 2 ready for the jury")
    expect table_rows(chair_tab, 7)[0] == "ann | Piano | tess | Ready | 3 of 3 | 15:15 | None"
  })
}

test "the chair replaces a teacher who has left, and the ticks stay" with scenarios, test_tabs {
  play(() => {
    made = studio_with_pieces()
    tick(made, etude, [study])
    (tom, _) = invited("tom", :teacher)
    made.chair.send(Server.people.set_disabled(made.tess_id, true))
    tab = made.chair.open_tab("/")
    expect tab.is_visible("No longer teaching")
    tab.click("ann")
    expect not tab.is_visible("Add piece") and not tab.is_visible("Lock Chopin, Étude")
    tab.click("Change teacher")
    tab.type("Teacher", "tom")
    tab.click("Save")
    expect tab.is_visible("Taught by tom")
    expect made.open(tom).is_checked("Study for Chopin, Étude")
  })
}

test "only the chair changes a teacher, and the old one then sees nothing" with scenarios {
  play(() => {
    made = studio_with_pieces()
    (_, tom_id) = invited("tom", :teacher)
    changing = Server.programs.change_teacher(made.id, Seen.of(made.tess_id), tom_id)
    for person in [made.ann, made.tess] {
      expect person.send(changing) fails e
        and e.message == "Only the chair can change a program's teacher."
    }

    made.chair.send(changing)
    expect made.chair.send(changing) fails e and e.message.contains("changed since you saw it")
    expect made.tess.send(Server.programs.one(made.id)) fails e and e.kind is :not_found
    expect made.tess.send(Server.overview.list(none)).is_empty()
  })
}

test "a chair who takes a program over is its teacher, until they hand it back"
    with scenarios, test_tabs {
  play(() => {
    made = ready_studio()
    (chair, id, chair_id) = (made.chair, made.id, id_of(made.chair, "chair"))
    chair.send(Server.programs.change_teacher(id, Seen.of(made.tess_id), chair_id))
    chair.send(Server.reviews.set_locked(id, seen(made, regard), true))
    chair.send(Server.remarks.add(id, "Keep the Messiaen."))
    tab = made.open(made.ann)
    expect tab.texts(css(".figure")) == ["3 of 3 requirements met Ready", "20:00 of music"]
    expect made.open(made.tess).is_visible(no_such_program)

    chair.send(Server.programs.change_teacher(id, Seen.of(chair_id), made.tess_id))
    unlocking = Server.reviews.set_locked(id, seen(made, regard), false)
    expect refusal(() => chair.send(unlocking)) == only_teacher
    made.tess.send(unlocking)
    expect piece_in(made, regard).standing is :reviewed
    tab.reload()
    expect tab.texts(css(".remarks :is(.badge, p)")) == ["Teacher", "Keep the Messiaen."]
  })
}

test "a student who is made a teacher keeps their program, but can't start another"
    with scenarios, test_tabs {
  play(() => {
    made = ready_studio()
    made.chair.send(Server.people.set_role(made.id.student_id, :teacher))
    tab = made.open(made.ann)
    tab.click("Bring in Messiaen, Regard")
    expect tab.texts(css(".figure")) == ["3 of 3 requirements met Ready", "20:00 of music"]
    expect tab.count(css("input[type=checkbox]")) == 0
    ticking = Server.reviews.set_tick(made.id, seen(made, regard), slow, true)
    expect refusal(() => made.ann.send(ticking)) == only_teacher
    expect made.ann.send(Server.programs.start(piano_exam(made.chair), made.tess_id)) fails e
      and e.message == "Only a student can start a program."
  })
}

test "a student who is made a teacher can't review their own program" with scenarios {
  play(() => {
    made = studio_with_pieces()
    ann_id = made.id.student_id
    made.chair.send(Server.people.set_role(ann_id, each(:teacher, :chair)))
    expect made.chair.send(
      Server.programs.change_teacher(made.id, Seen.of(made.tess_id), ann_id)
    ) fails e and e.message == "Nobody can be their own teacher."
    expect not made.program().allowed.has(:review)
  })
}

// ## With more in the programs than one request may hold

const crowd = 16

// Tess has a crowd of students besides Ann, and each has written 80 KB of remarks.
fn crowded_studio() -> Studio {
  made = empty_studio()
  for number in 0..crowd {
    student = joined("student{number}")
    id = student.send(Server.programs.start(made.id.exam_id, made.tess_id))
    for _ in 0..20 { student.send(Server.remarks.add(id, "𝄞".repeat(1_000))) }
  }

  made
}

test "long remarks don't stop the chair from listing the programs" with scenarios {
  play_on(serve_with_little_memory, () => {
    expect crowded_studio().chair.send(Server.overview.list(none)).size == crowd + 1
  })
}

test "no screen needs room for every program at once, whoever opens it" with scenarios, test_tabs {
  set_time_limit(2m)
  play_on(serve_with_little_memory, () => {
    made = crowded_studio()
    (id, exam_id) = (made.id, made.id.exam_id)
    for is_closed in [false, true] {
      made.chair.send(Server.exams.set_closed(exam_id, is_closed))
      for person in [made.ann, made.tess, made.chair] {
        for address in ["/", "/exams", exam_address(id), program_address(id), sheet_address(id)] {
          tab = person.open_tab(address)
          expect tab.count(css(".refusal")) == 0 and tab.count(css("h1")) == 1
          tab.close()
        }
      }

      for staff in [made.tess, made.chair] {
        expect staff.send(Server.overview.list(exam_id)).size == crowd + 1
        expect staff.send(Server.overview.list(none)).size == if is_closed { 0 } else { crowd + 1 }
      }
    }
  })
}
