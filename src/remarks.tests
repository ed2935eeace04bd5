import test_tabs { css }
import server/scenarios { becomes_true }
import ./account { joined }
import ./main { play }
import ./programs { studio }

test "a student and their teacher write to each other, and the chair only reads"
    with scenarios, test_tabs {
  play(() => {
    made = studio()
    (tab, teacher_tab) = (made.open(made.ann), made.open(made.tess))
    tab.type(css("textarea"), "May I drop the Chopin?")
    tab.click("Send")
    expect becomes_true(1s, () => teacher_tab.is_visible("May I drop the Chopin?"))
    made.tess.send(Server.remarks.add(made.id, "Not yet."))

    chair_tab = made.open(made.chair)
    expect chair_tab.texts(css(".remarks :is(strong, p)"))
      == ["ann", "May I drop the Chopin?", "tess", "Not yet."]
    expect not chair_tab.is_visible("Send")
    expect made.chair.send(Server.remarks.add(made.id, "Hello")) fails e and e.kind is :forbidden
    expect joined("bo").send(Server.remarks.add(made.id, "Hello")) fails e and e.kind is :not_found
  })
}

test "a program has up to 200 remarks" with scenarios {
  play(() => {
    made = studio()
    for _ in 0..200 { made.ann.send(Server.remarks.add(made.id, "Again")) }
    expect made.ann.send(Server.remarks.add(made.id, "Again")) fails e
      and e.message == "A program can have up to 200 remarks."
  })
}
