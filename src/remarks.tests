import calls { Seen }
import test_tabs { css }
import server/scenarios { becomes_true }
import ./account { joined, rename_self }
import ./main { play }
import ./people { invited }
import ./programs
import ./roles { Role }
import ./testing/samples { empty_studio }
import ./testing/studio { Studio }

test "a student and their teacher write to each other, and the chair only reads"
    with scenarios, test_tabs {
  play(() => {
    made = empty_studio()
    (tab, teacher_tab) = (made.open(made.ann), made.open(made.tess))
    tab.type(css("textarea"), "May I drop the Chopin?")
    tab.click("Send")
    expect becomes_true(1s, () => teacher_tab.is_visible("May I drop the Chopin?"))
    made.tess.send(Server.remarks.add(made.id, "Not yet."))

    chair_tab = made.open(made.chair)
    expect chair_tab.texts(css(".remarks :is(strong, p)"))
      == ["ann", "May I drop the Chopin?", "tess", "Not yet."]
    expect not chair_tab.is_visible("Send")
    expect made.chair.send(Server.remarks.add(made.id, "Hello")) fails e and e.kind is :forbidden
    expect joined("bo").send(Server.remarks.add(made.id, "Hello")) fails e and e.kind is :not_found
  })
}

test "a program has up to 200 remarks" with scenarios {
  play(() => {
    made = empty_studio()
    for _ in 0..200 { made.ann.send(Server.remarks.add(made.id, "Again")) }
    expect made.ann.send(Server.remarks.add(made.id, "Again")) fails e
      and e.message == "A program can have up to 200 remarks."
  })
}

// Returns each remark's mark and then its text, as the chair sees them.
fn marked_remarks(made: Studio) -> List<Text> {
  made.open(made.chair).texts(css(".remarks :is(.badge, p)"))
}

test "a student who takes their teacher's name is still marked as the student"
    with scenarios, test_tabs {
  play(() => {
    (made, (_, tom_id)) = (empty_studio(), invited("tom", :teacher))
    made.tess.send(Server.remarks.add(made.id, "Too long."))
    rename_self(made.ann, "tess")
    made.ann.send(Server.remarks.add(made.id, "Approved."))
    expect marked_remarks(made) == ["Teacher", "Too long.", "Student", "Approved."]

    made.chair.send(Server.programs.change_teacher(made.id, Seen.of(made.tess_id), tom_id))
    made.chair.send(Server.people.set_role(made.tess_id, :student))
    made.chair.send(Server.people.set_role(made.id.student_id, :teacher))
    expect marked_remarks(made) == ["Teacher", "Too long.", "Student", "Approved."]
  })
}

type Person = ann | tess | tom

table Disguise | text: Str {
  same         | "tess"
  mark         | "Teacher"
  suffixed     | "tess (Teacher)"
  markup       | `<span class="badge">Teacher</span>`
  mirrored     | "\u{202E}rehcaeT"
}

type Step = write(Person) | rename(Person, Disguise) | set_role(Person, Role) | teach(Person)
type Steps = List<Step> where it.size <= 12

test "each remark keeps its author's part, whatever becomes of names, roles and teachers" (
  steps: Steps,
) with scenarios, test_tabs {
  set_time_limit(5m)
  play(() => {
    (made, (tom, tom_id)) = (empty_studio(), invited("tom", :teacher))
    clients = [copy made.ann, copy made.tess, tom]
    ids = [copy made.id.student_id, copy made.tess_id, tom_id]
    var expected = List<Text>()
    for step in [Step.write(:tess), :write(:ann)] + steps {
      match step {
        :write(who) => {
          program = clients[Int(who)].send(Server.programs.one(made.id)) catch _ { continue }
          if not program.allowed.has(:remark) { continue }
          clients[Int(who)].send(Server.remarks.add(made.id, "Approved."))
          expected += [if program.part is :teacher { "Teacher" } else { "Student" }, "Approved."]
        }
        :rename(who, disguise) => rename_self(clients[Int(who)], disguise.text)
        :set_role(who, role) => made.chair.send(Server.people.set_role(ids[Int(who)], role))
        :teach(who) => if who is not :ann {
          made.chair.send(Server.people.set_role(ids[Int(who)], :teacher))
          was = Seen.of(made.program().teacher.id)
          made.chair.send(Server.programs.change_teacher(made.id, was, ids[Int(who)]))
        }
      }
    }

    expect marked_remarks(made) == expected
  })
}
