// What a piece is "Meant for", from the teacher's menu to the jury sheet.
import calls { Edit, Seen }
import tasks
import test_tabs { BrowserTab, css }
import server/scenarios { TestClient, kill, start, wait }
import ../share/syllabus { Wording }
import ./account { joined }
import ./exams
import ./main { play }
import ./people { invited }
import ./pieces
import ./requirements
import ./reviews
import ./testing/refusals {
  allowed, exam_closed, no_such_program, only_teacher, refusal, requirement_removed,
}
import ./testing/samples {
  adagio, etude, fanfares, modern, ready_studio, regard, slow, study, traumerei,
}
import ./testing/studio { Studio, mark, piece_in, retime, seen, set_reserve, sheet_address, tick }

fn choose(tab: BrowserTab, piece_name: Str, option: Str) {
  tab.click("What {piece_name} is meant for")
  tab.click(css("[role=option]", text: option))
}

// The title of each piece that shows a mark, and then what it shows.
fn marks_in(tab: BrowserTab) -> List<Text> {
  wait(1s)
  tab.texts(css(".piece:has(.meant-for) h3, .meant-for, .piece-mark .warning"))
}

// What the chart has for each requirement, in the chair's order.
fn chart_in(tab: BrowserTab) -> List<Text> {
  wait(1s)
  tab.texts(css(".chart li:not(.extra) .chart-piece > span"))
}

fn sheet_of(made: Studio) -> List<Text> {
  tab = made.chair.open_tab(sheet_address(made.id))
  tab.texts(css(".sheet :is(li strong, li small, .warning)"))
}

const not_followed = "Not followed, since fewer requirements would be met"
const unmarked_chart: List<Text> = ["Étude", "Adagio", "Fanfares"]
const traumerei_is_slow: List<Text> = ["Träumerei", "Meant for Slow movement"]

const sheet_with_traumerei: List<Text> = [
  "Chopin", "Study", "Beethoven", "Ligeti", "Modern work", "Schumann", "Slow movement",
]

test "a marked piece counts as marked in the list, the chart and the sheet"
    with scenarios, test_tabs {
  play(() => {
    made = ready_studio()
    (tab, anns) = (made.open(made.tess), made.open(made.ann))
    expect chart_in(anns) == unmarked_chart and marks_in(anns).is_empty()
    choose(tab, "Schumann, Träumerei", "Meant for Slow movement")
    for screen in [tab, copy anns, made.open(made.chair)] {
      expect marks_in(screen) == traumerei_is_slow
      expect chart_in(screen) == ["Étude", "Träumerei", "Fanfares"]
      expect screen.texts(css(".figure")) == ["3 of 3 requirements met Ready", "16:00 of music"]
    }

    expect anns.texts(css(".tick")) == [
      "Counts as Study", "Could be Slow movement",
      "Could be Slow movement",
      "Could be Study", "Counts as Modern work",
      "Counts as Slow movement",
      "Could be Modern work",
    ]
    expect sheet_of(made) == sheet_with_traumerei

    made.ann.send(Server.pieces.move(made.id, traumerei, etude))
    kill()
    start([])
    anns.reload()
    expect marks_in(anns) == traumerei_is_slow
    expect chart_in(anns) == ["Étude", "Träumerei", "Fanfares"]
    expect anns.texts(css(".figure")) == ["3 of 3 requirements met Ready", "16:00 of music"]
    expect sheet_of(made)
      == ["Schumann", "Slow movement", "Chopin", "Study", "Beethoven", "Ligeti", "Modern work"]
  })
}

test "a new mark replaces the requirement's last, and can be cleared" with scenarios, test_tabs {
  play(() => {
    made = ready_studio()
    (tab, before) = (made.open(made.tess), made.program())
    choose(tab, "Schumann, Träumerei", "Meant for Slow movement")
    choose(tab, "Beethoven, Adagio", "Meant for Slow movement")
    expect marks_in(tab) == ["Adagio", "Meant for Slow movement"]
    expect chart_in(tab) == unmarked_chart
    choose(tab, "Schumann, Träumerei", "Meant for Slow movement")
    choose(tab, "Schumann, Träumerei", "No mark")
    expect marks_in(tab).is_empty() and chart_in(tab) == unmarked_chart
    expect made.program() == before
  })
}

test "the other pieces are arranged around a mark, and a piece has just one"
    with scenarios, test_tabs {
  play(() => {
    made = ready_studio()
    set_reserve(made, regard, false)
    tab = made.open(made.tess)
    choose(tab, "Chopin, Étude", "Meant for Slow movement")
    expect chart_in(tab) == ["Fanfares", "Étude", "Regard"]
    expect tab.texts(css(".figure")) == ["3 of 3 requirements met Ready", "20:00 of music"]
    choose(tab, "Chopin, Étude", "Meant for Study")
    expect marks_in(tab) == ["Étude", "Meant for Study"] and chart_in(tab)[0] == "Étude"
  })
}

test "a mark waits while following it would cost a requirement" with scenarios, test_tabs {
  play(() => {
    made = ready_studio()
    mark(made, etude, slow)
    tab = made.open(if each(true, false) { made.ann } else { made.tess })
    passed_over: List<Text> = ["Étude", "Meant for Slow movement", not_followed]
    expect marks_in(tab) == passed_over and chart_in(tab) == unmarked_chart
    expect tab.texts(css(".figure")) == ["3 of 3 requirements met Ready", "16:00 of music"]
    set_reserve(made, regard, false)
    expect marks_in(tab) == passed_over[..2] and chart_in(tab) == ["Fanfares", "Étude", "Regard"]
    set_reserve(made, regard, true)
    expect marks_in(tab) == passed_over and chart_in(tab) == unmarked_chart
  })
}

test "marks say which requirement goes without, and all still compete" with scenarios, test_tabs {
  play(() => {
    made = ready_studio()
    set_reserve(made, adagio, true)
    set_reserve(made, traumerei, true)
    tab = made.open(made.ann)
    expect tab.is_visible("2 of 3")
    mark(made, etude, slow)
    mark(made, fanfares, modern)
    expect chart_in(tab) == ["Needs a piece", "Étude", "Fanfares"] and tab.is_visible("2 of 3")
    expect tab.texts(css(".shortage h3"))
      == ["Study, Slow movement and Modern work are competing for 2 pieces"]
    expect tab.count(css(".chart li.competing")) == 3
    expect sheet_of(made) == ["Chopin", "Slow movement", "Ligeti", "Modern work", "Not met: Study"]
  })
}

const unticked = "A piece can only be meant for a requirement that it's ticked for."

test "a mark needs a tick, and goes with its tick or its requirement" with scenarios, test_tabs {
  play(() => {
    made = ready_studio()
    expect refusal(() => mark(made, adagio, study)) == unticked
    (tab, anns) = (made.open(made.tess), made.open(made.ann))
    tab.click("What Beethoven, Adagio is meant for")
    expect tab.texts(css("[role=option]")) == ["Meant for Slow movement", "No mark"]
    tab.press("escape")

    choose(tab, "Schumann, Träumerei", "Meant for Slow movement")
    for _ in 0..2 { tab.click("Slow movement for Schumann, Träumerei") }

    expect marks_in(tab).is_empty() and chart_in(tab) == unmarked_chart
    expect piece_in(made, traumerei).ticks == [slow]

    choose(tab, "Schumann, Träumerei", "Meant for Slow movement")
    removed = made.program().exam.requirements[1]
    made.chair.send(Server.requirements.remove(made.id.exam_id, Seen.of(removed)))
    expect marks_in(tab).is_empty() and marks_in(anns).is_empty() and anns.is_visible("2 of 2")
    expect refusal(() => mark(made, adagio, slow)) == requirement_removed

    made.chair.send(Server.requirements.add(made.id.exam_id, removed.wording))
    tick(made, traumerei, [4])
    expect marks_in(anns).is_empty()
  })
}

test "rewording a requirement keeps its ticks and its mark" with scenarios, test_tabs {
  play(() => {
    made = ready_studio()
    mark(made, traumerei, slow)
    change = Edit.of(Wording { name: "Slow movement" }, Wording { name: "Lyrical piece" })
    _ = made.chair.send(Server.requirements.reword(made.id.exam_id, slow, change))
    tab = made.open(made.ann)
    expect marks_in(tab) == ["Träumerei", "Meant for Lyrical piece"]
    expect tab.texts(css(".piece h3, .tick")) == [
      "Étude", "Counts as Study", "Could be Lyrical piece",
      "Adagio", "Could be Lyrical piece",
      "Fanfares", "Could be Study", "Counts as Modern work",
      "Träumerei", "Counts as Lyrical piece",
      "Regard", "Could be Modern work",
    ]
    expect tab.texts(css(".figure")) == ["3 of 3 requirements met Ready", "16:00 of music"]
  })
}

test "of two marks that clash, the chair's order says which is followed" with scenarios, test_tabs {
  play(() => {
    made = ready_studio()
    set_reserve(made, regard, false)
    tick(made, regard, [slow])
    mark(made, fanfares, study)
    mark(made, regard, slow)
    tab = made.open(made.ann)
    expect chart_in(tab) == ["Fanfares", "Adagio", "Regard"]
    expect marks_in(tab)
      == ["Fanfares", "Meant for Study", "Regard", "Meant for Slow movement", not_followed]
    expect tab.texts(css(".figure")) == ["3 of 3 requirements met Ready", "20:00 of music"]

    made.chair.send(Server.requirements.move(made.id.exam_id, slow, study))
    expect chart_in(tab) == ["Regard", "Étude", "Fanfares"]
    expect tab.texts(css(".chart li:not(.extra) .chart-requirement"))
      == ["Slow movement", "Study", "Modern work"]
    expect marks_in(tab)
      == ["Fanfares", "Meant for Study", not_followed, "Regard", "Meant for Slow movement"]
    expect tab.texts(css(".figure")) == ["3 of 3 requirements met Ready", "20:00 of music"]
  })
}

test "a reserve keeps its mark, and a suggestion goes by it" with scenarios, test_tabs {
  play(() => {
    made = ready_studio()
    mark(made, traumerei, slow)
    tab = made.open(made.ann)
    tab.click("Put Schumann, Träumerei in reserve")
    expect marks_in(tab) == traumerei_is_slow and chart_in(tab) == unmarked_chart
    expect tab.is_visible("13:30")
    tab.click("Suggest a program")
    expect tab.texts(css(".suggestion :is(dd, li small, .figure)")) == [
      "Schumann, Träumerei",
      "Counts as Study",
      "Counts for nothing",
      "Counts as Modern work",
      "Counts as Slow movement",
      "16:00 of music",
    ]
    if each(false, true) {
      tab.click("Use this program")
      expect marks_in(tab) == traumerei_is_slow and sheet_of(made) == sheet_with_traumerei
    } else {
      mark(made, traumerei, none)
      tab.click("Use this program")
      expect tab.has_text(css(".suggestion"), "has changed since this was suggested")
      expect piece_in(made, traumerei).is_reserve
    }
  })
}

test "marking a retimed piece doesn't accept its length" with scenarios, test_tabs {
  play(() => {
    made = ready_studio()
    retime(made, traumerei, "3:00")
    tab = made.open(made.tess)
    choose(tab, "Schumann, Träumerei", "Meant for Slow movement")
    expect chart_in(tab) == ["Étude", "Träumerei", "Fanfares"]
    expect tab.texts(css(".figure"))
      == ["3 of 3 requirements met Awaiting review", "16:30 of music"]
    tab.click("Accept the length of Schumann, Träumerei")
    expect tab.texts(css(".figure")) == ["3 of 3 requirements met Ready", "16:30 of music"]
  })
}

// Returns how making a mark and clearing one are each refused.
fn mark_refusals(made: Studio, person: TestClient) -> List<Text> {
  [
    refusal(() => person.send(Server.reviews.set_mark(made.id, seen(made, adagio), slow))),
    refusal(() => person.send(Server.reviews.set_mark(made.id, seen(made, traumerei), none))),
  ]
}

test "only its teacher marks a piece, and only in an open exam" with scenarios, test_tabs {
  play(() => {
    made = ready_studio()
    mark(made, traumerei, slow)
    before = made.program().pieces
    for person in [made.ann, made.chair] {
      expect mark_refusals(made, person).all(it => it == only_teacher)
      expect made.open(person).count(css(".piece-mark button")) == 0
    }

    for outsider in [joined("bo"), invited("tom", :teacher).0] {
      expect mark_refusals(made, outsider).all(it => it == no_such_program)
    }

    made.chair.send(Server.exams.set_closed(made.id.exam_id, true))
    expect mark_refusals(made, made.tess).all(it => it == exam_closed)
    tab = made.open(made.tess)
    expect marks_in(tab) == traumerei_is_slow and tab.count(css(".piece-mark button")) == 0
    expect made.program().pieces == before and sheet_of(made) == sheet_with_traumerei
  })
}

test "two marks and an untick at the same moment leave one ticked mark at most" with scenarios {
  play(() => simulate(only: [], () => {
    made = ready_studio()
    (first, second) = (seen(made, adagio), seen(made, traumerei))
    (_, answer, _) = tasks.all(
      () => made.tess.send(Server.reviews.set_mark(made.id, first, slow)),
      () => refusal(() => made.tess.send(Server.reviews.set_mark(made.id, second, slow))),
      () => made.tess.send(Server.reviews.set_tick(made.id, second, slow, false)),
    )
    marked = made.program().pieces.filter(it => it.meant_for is not none).map(it => it.id)
    if answer == unticked {
      expect marked == [adagio]
    } else {
      expect answer == allowed and (marked == [adagio] or marked.is_empty())
    }
  }))
}
