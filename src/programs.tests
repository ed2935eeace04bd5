import test_tabs { BrowserTab, css }
import server/scenarios { TestClient, anonymous }
import ./account { joined, signed_in }
import ./main { play }
import ./overview
import ./people { invited }
import ./requirements { piano_exam }

// Ann has an empty program for `piano_exam`, and Tess is her teacher.
pub data Studio {
  chair: TestClient,
  tess: TestClient,
  tess_id: Text,
  ann: TestClient,
  id: ProgramId,
}

pub fn studio() -> Studio {
  (chair, (tess, tess_id), ann) = (signed_in("chair"), invited("tess", :teacher), joined("ann"))
  id = ann.send(Server.programs.start(piano_exam(chair), tess_id))
  Studio { chair, tess, tess_id, ann, id }
}

pub fn Studio.program(self) -> Program { @ann.send(Server.programs.one(@id)) }

pub fn Studio.open(self, person: TestClient) -> BrowserTab {
  person.open_tab("/programs/{@id.exam_id}/{@id.student_id}")
}

const hidden = "There's no such program, or it isn't yours to see."

test "a program is seen by its student, its teacher and the chair, and nobody else" with scenarios {
  play(() => {
    Studio { chair, tess, ann, id, .. } = studio()
    reading = Server.programs.one(id)
    expect [ann, tess, chair].map(it => it.send(reading).part) == [:student, :teacher, :chair]
    for outsider in [joined("bo"), invited("tom", :teacher).0] {
      expect outsider.send(reading) fails e and e.message == hidden
      expect outsider.send(Server.programs.mine()).programs.is_empty()
    }

    expect anonymous().send(reading) fails e and e.kind is :signed_out
  })
}

test "a teacher who is made a student no longer sees the program" with scenarios {
  play(() => {
    Studio { chair, tess, tess_id, id, .. } = studio()
    chair.send(Server.people.set_role(tess_id, :student))
    expect tess.send(Server.programs.one(id)) fails e and e.message == hidden
    expect tess.send(Server.overview.list(none)).is_empty()
  })
}

test "a student starts one program for an exam, with someone who teaches" with scenarios {
  play(() => {
    Studio { chair, tess, tess_id, ann, id } = studio()
    expect ann.send(Server.programs.start(id.exam_id, tess_id)) fails e
      and e.message == "You already have a program for this exam."
    expect tess.send(Server.programs.start(id.exam_id, tess_id)) fails e and e.kind is :forbidden

    bo = joined("bo")
    expect bo.send(Server.programs.start("no-such-exam", tess_id)) fails e and e.kind is :not_found
    chair.send(Server.people.set_disabled(tess_id, true))
    chair.send(Server.people.invite("Tom", "tom@example.com", :teacher))
    expect bo.send(Server.teachers.list()).map(it => copy it.name) == ["Jury chair"]
    for teacher_id in [tess_id, id.student_id, "nobody"] {
      expect bo.send(Server.programs.start(id.exam_id, teacher_id)) fails e
        and e.message == "Choose someone who is teaching here now."
    }
  })
}

test "only its student withdraws a program, and until then its exam stays" with scenarios {
  play(() => {
    Studio { chair, tess, ann, id, .. } = studio()
    seen = ann.send(Server.programs.one(id))
    for other in [tess, copy chair] {
      expect other.send(Server.programs.withdraw(Seen.of(seen))) fails e and e.kind is :forbidden
    }

    expect chair.send(Server.exams.delete(Seen.of(seen.exam))) fails e
      and e.message == "Students have programs for this exam, so it can't be deleted."
    ann.send(Server.programs.withdraw(Seen.of(seen)))
    chair.send(Server.exams.delete(Seen.of(seen.exam)))
  })
}

// ## Through the page

test "a student chooses an exam and a teacher, and later withdraws" with scenarios, test_tabs {
  play(() => {
    tab = joined("bo").open_tab("/")
    expect tab.has_text(css(".empty"), "There's no exam to prepare for yet.")
    _ = studio()
    tab.reload()
    expect tab.texts(css(".exam-offer .badge")) == ["Study", "Slow movement", "Modern work"]
    tab.click("Start a program for Piano")
    expect tab.texts(css("option")) == ["Choose…", "Jury chair", "tess"]
    tab.type("Teacher", "tess")
    tab.click("Start my program")
    expect tab.is_visible("Your program") and tab.is_visible("Taught by tess")

    tab.click("Programs")
    expect tab.texts(css(".program-card h2")) == ["Piano"] and tab.count(css(".exam-offer")) == 0
    tab.click("Piano")
    tab.click("Withdraw")
    tab.click("Withdraw it")
    expect tab.is_visible("Choose your exam below to start a program.")
  })
}

test "an exam's screen leads a student to their program, or starts one" with scenarios, test_tabs {
  play(() => {
    made = studio()
    address: Text = "/exams/{made.id.exam_id}"
    expect joined("bo").open_tab(address).is_visible("Start a program for Piano")
    expect not made.tess.open_tab(address).is_visible("Start a program for Piano")
    tab = made.ann.open_tab(address)
    tab.click("Your program")
    expect tab.is_visible("Add piece")
  })
}

test "another student who has the address is shown nothing" with scenarios, test_tabs {
  play(() => {
    tab = studio().open(joined("bo"))
    expect tab.is_visible(hidden) and not tab.received_text().contains("tess")
  })
}
