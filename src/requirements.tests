import test_tabs { css }
import server/scenarios
import ../share/syllabus
import ./account { joined, signed_in }
import ./main { play }
import ./testing/refusals { repeated_requirement }
import ./testing/samples { piano_exam }

test "the chair adds, rewords, moves and removes requirements, and a student reads them"
    with scenarios, test_tabs {
  play(() => {
    chair = signed_in("chair")
    id = piano_exam(chair)
    tab = chair.open_tab("/exams/{id}")
    tab.type("New requirement", "Fugue")
    tab.click("Add")
    tab.click("Reword Modern work")
    tab.type("What counts", "After 1950")
    tab.click("Save")
    tab.click("Remove Slow movement")
    tab.click("Remove")
    tab.press_in("Move Fugue", "space")
    for key in ["up", "up", "space"] { tab.press(key) }

    student_tab = joined("ann").open_tab("/exams/{id}")
    expect student_tab.texts(css(".requirement-text > *"))
      == ["Fugue", "Study", "Modern work", "After 1950"]
    expect not student_tab.is_visible("Add") and not student_tab.is_visible("Remove Study")
  })
}

test "two requirements can't have the same name" with scenarios, test_tabs {
  play(() => {
    chair = signed_in("chair")
    tab = chair.open_tab("/exams/{piano_exam(chair)}")
    tab.click("Reword Modern work")
    tab.type("Name", "STUDY")
    tab.click("Save")
    expect tab.is_visible(repeated_requirement)
    tab.click("Cancel")
    tab.type("New requirement", " study")
    tab.click("Add")
    expect tab.is_visible(repeated_requirement) and tab.count(css(".requirement-text")) == 3
    tab.type("New requirement", "Slow  movement")
    tab.click("Add")
    expect tab.is_visible(repeated_requirement) and tab.count(css(".requirement-text")) == 3
  })
}

test "an exam has up to 24 requirements" with scenarios {
  play(() => {
    chair = signed_in("chair")
    id = piano_exam(chair)
    for number in 4..=24 {
      chair.send(Server.requirements.add(id, Wording { name: "{number}" }))
    }

    expect chair.send(Server.requirements.add(id, Wording { name: "25" })) fails e
      and e.message == "An exam can have up to 24 requirements."
  })
}
