// The question that's asked before a piece is removed, while other people go on working.
import test_tabs { BrowserTab, css }
import server/scenarios { wait }
import ./main { play }
import ./marks { beethoven, chopin, ready_studio, schumann }
import ./pieces { piece_in, titles_in }
import ./programs { Studio }
import ./remarks
import ./requirements { slow }
import ./reviews { untick }

const costs_nothing = "The other pieces meet just as many requirements without it."
const costs_one = "Without it, one fewer requirement will be met."

fn asked_to_remove(made: Studio, name: Str) -> BrowserTab {
  tab = made.open(made.ann)
  tab.click("Remove {name}")
  tab
}

test "the question says so when a piece comes to be needed" with scenarios, test_tabs {
  play(() => {
    made = ready_studio()
    tab = asked_to_remove(made, "Schumann, Träumerei")
    expect tab.is_visible(costs_nothing)
    for piece_id in [chopin, beethoven] { untick(made, piece_id, slow) }

    wait(2s)
    expect tab.is_visible(costs_one) and not tab.is_visible(costs_nothing)
    if each(true, false) {
      tab.click("Cancel")
      expect piece_in(made, schumann).ticks == [slow] and tab.is_visible("3 of 3")
    } else {
      tab.click("Remove")
      expect not titles_in(made).has("Träumerei") and tab.is_visible("2 of 3")
    }

    expect not tab.is_visible("Cancel")
  })
}

test "a change that leaves the question true doesn't stop the removal" with scenarios, test_tabs {
  play(() => {
    made = ready_studio()
    tab = asked_to_remove(made, "Schumann, Träumerei")
    untick(made, chopin, slow)
    made.tess.send(Server.remarks.add(made.id, "Chopin isn't slow."))
    wait(2s)
    tab.click("Remove")
    expect tab.texts(css(".figure"))
      == ["3 of 3 requirements met Too short", "13:30 of music, 1:30 too short"]
  })
}
