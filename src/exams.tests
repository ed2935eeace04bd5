import test_tabs { css }
import time
import server/scenarios { anonymous, becomes_true, kill, start }
import ../share/syllabus { Wording }
import ./account { joined, rename_self, signed_in, UserName }
import ./main { play }
import ./people { invited }
import ./overview
import ./programs { ProgramId }
import ./requirements
import ./testing/refusals { allowed, exam_closed, refusal, refusals }
import ./testing/samples { etude, piano_exam, studio_with_mazeppa, studio_with_pieces, study }
import ./testing/studio { Studio, exam_address, program_address, set_lock, tick }

test "only the chair creates an exam, and only members see it" with scenarios, test_tabs {
  play(() => {
    creating = Server.exams.create(ExamDetails { title: "Piano" })
    for person in [joined("ann"), invited("tess", :teacher).0] {
      expect person.send(creating) fails e
        and e.message == "Only the chair of the jury can do that."
      expect not person.open_tab("/exams").is_visible("New exam")
    }

    expect anonymous().send(Server.exams.list()) fails e and e.kind is :signed_out
  })
}

test "exams are listed by date, with their time limits" with scenarios, test_tabs {
  play(() => {
    chair = signed_in("chair")
    for details in [
      ExamDetails { title: "Harp" },
      ExamDetails { title: "Cello", date: time.Date.parse("2027-06-14"), max_minutes: 30 },
      ExamDetails { title: "Voice", date: time.Date.parse("2027-05-20"), min_minutes: 15 },
    ] {
      _ = chair.send(Server.exams.create(details))
    }

    tab = joined("ann").open_tab("/exams")
    expect tab.texts(css(".exam-card h2")) == ["Voice", "Cello", "Harp"]
    expect tab.texts(css(".exam-card .facts li"))
      == ["May 20, 2027", "at least 15 min", "June 14, 2027", "up to 30 min", "No date yet"]
  })
}

test "the chair creates an exam, but not with its limits the wrong way round"
    with scenarios, test_tabs {
  play(() => {
    tab = signed_in("chair").open_tab("/exams")
    expect tab.is_visible("There are no exams yet.")
    tab.click("New exam")
    tab.type("Title", "Piano")
    tab.type("Shortest, in minutes", "40")
    tab.type("Longest, in minutes", "30")
    tab.click("Create exam")
    expect tab.is_visible("The shortest time can't be over the longest.")
    tab.type("Longest, in minutes", "45")
    tab.click("Create exam")
    expect tab.is_visible("Piano") and tab.is_visible("40 to 45 min")
  })
}

test "the chair edits an exam, and then deletes it" with scenarios, test_tabs {
  play(() => {
    chair = signed_in("chair")
    id = chair.send(Server.exams.create(ExamDetails { title: "Piano" }))
    (tab, student_tab) = (chair.open_tab("/exams/{id}"), joined("ann").open_tab("/exams/{id}"))
    expect not student_tab.is_visible("Edit exam")
    tab.click("Edit exam")
    tab.type("Instructions for students", "Play from memory.")
    tab.click("Save")
    expect becomes_true(1s, () => student_tab.is_visible("Play from memory."))
    tab.click("Delete exam")
    tab.click("Delete")
    expect tab.is_visible("There are no exams yet.")
    expect becomes_true(1s, () => student_tab.is_visible("That exam has been deleted."))
  })
}

test "a save from an old screen doesn't undo a newer one" with scenarios {
  play(() => {
    (chair, first) = (signed_in("chair"), ExamDetails { title: "Piano" })
    id = chair.send(Server.exams.create(first))
    _ = chair.send(Server.exams.update(id, Edit.of(first, ExamDetails { title: "Harp" })))
    expect chair.send(Server.exams.update(id, Edit.of(first, ExamDetails {
      title: "Oboe",
    }))) fails e and e.message.contains("changed")

    expect chair.send(Server.exams.one(id)).exam.details.title == "Harp"
  })
}

test "nothing in a closed exam changes, whoever asks" with scenarios {
  play(() => {
    (made, bo) = (studio_with_pieces(), joined("bo"))
    exam_id = made.id.exam_id
    made.chair.send(Server.exams.set_closed(exam_id, true))
    answers = refusals(made, made.ann) + refusals(made, made.tess) + [
      refusal(() => tick(made, etude, [study])),
      refusal(() => set_lock(made, etude, true)),
      refusal(() => made.ann.send(Server.programs.withdraw(Seen.of(made.program())))),
      refusal(() => { _ = bo.send(Server.programs.start(exam_id, made.tess_id)) }),
      refusal(() => made.chair.send(Server.requirements.add(exam_id, Wording { name: "Fugue" }))),
    ]
    expect answers.all(it => it == exam_closed)
    expect bo.send(Server.programs.mine()).other_exams.is_empty()
  })
}

test "closing an exam takes away the controls, and reopening brings them back"
    with scenarios, test_tabs {
  play(() => {
    made = studio_with_pieces()
    (tab, student_tab) = (made.chair.open_tab(exam_address(made.id)), made.open(made.ann))
    tab.click("Close exam")
    tab.click("Close it")
    expect becomes_true(1s, () => student_tab.is_visible("Closed"))
    expect not student_tab.is_visible("Add piece") and student_tab.count(css(".piece")) == 3
    expect tab.is_visible("ann") and not made.tess.open_tab("/").is_visible("ann")
    tab.click("Reopen exam")
    expect becomes_true(1s, () => student_tab.is_visible("Add piece"))
  })
}

test "an exam stays open after its day, until the chair closes it" with scenarios {
  play(() => {
    made = studio_with_pieces()
    was = made.program().exam.details
    past = ExamDetails { ..was, date: time.Date.parse("2020-01-01") }
    _ = made.chair.send(Server.exams.update(made.id.exam_id, Edit.of(was, past)))
    expect refusal(() => tick(made, etude, [study])) == allowed
  })
}

// ## The names in a closed exam

// Checks the names on the jury sheet, on the program's screen and in the exam's table.
fn check_names(made: Studio, id: ProgramId, student: Str, teacher: Str) {
  tab = made.chair.open_tab(program_address(id))
  expect tab.texts(css("h1")) == [student] and tab.is_visible("Taught by {teacher}")
  tab.click("Jury sheet")
  expect tab.texts(css(".sheet hgroup > *")) == ["Piano", student, "From the class of {teacher}"]
  tab.visit(exam_address(id))
  expect tab.texts(css("tbody :is(th, td)"))[..2] == [student, teacher]
  tab.close()
}

test "a closed exam keeps its names until it's reopened" with scenarios, test_tabs {
  play(() => {
    made = studio_with_mazeppa()
    other = made.ann.send(Server.programs.start(piano_exam(made.chair), made.tess_id))
    made.chair.send(Server.exams.set_closed(made.id.exam_id, true))
    rename_self(made.ann, "Bo")
    rename_self(made.tess, "Theresa")
    check_names(made, made.id, "ann", "tess")
    kill()
    start([])
    check_names(made, made.id, "ann", "tess")
    check_names(made, other, "Bo", "Theresa")
    made.chair.send(Server.exams.set_closed(made.id.exam_id, false))
    check_names(made, made.id, "Bo", "Theresa")
  })
}

type Step = rename_student | rename_teacher | set_closed(is_first: Bool, is_closed: Bool)
type Steps = List<Step> where it.size <= 12

test "each exam shows the names from when it closed, or else the current ones" (steps: Steps)
    with scenarios {
  set_time_limit(5m)
  play(() => {
    made = studio_with_mazeppa()
    ids = [copy made.id, made.ann.send(Server.programs.start(piano_exam(made.chair), made.tess_id))]
    var current: (Text, Text) = ("ann", "tess"), fixed: List<(Text, Text)?> = [none, none]

    // Few drawn runs would close an exam again, after a rename.
    closing = Step.set_closed(true, true)
    again = [closing, :rename_student, closing, :set_closed(true, false), closing, :rename_student]
    for number, step in steps + again {
      name: UserName = "Name {number}"
      match step {
        :rename_student => {
          rename_self(made.ann, name)
          current.0 = name
        }
        :rename_teacher => {
          rename_self(made.tess, name)
          current.1 = name
        }
        :set_closed(is_first, is_closed) => {
          at = Int(not is_first)
          made.chair.send(Server.exams.set_closed(ids[at].exam_id, is_closed))
          fixed[at] = if is_closed { fixed[at] else current } else { none }
        }
      }

      for at, id in ids {
        program = made.ann.send(Server.programs.one(id))
        row = made.chair.send(Server.overview.list(id.exam_id))[0]
        expect (program.student, program.teacher.name) == (fixed[at] else current)
        expect (row.student, row.teacher) == (fixed[at] else current)
      }
    }
  })
}
