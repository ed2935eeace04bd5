// No name, however it's written, may disturb what's round it on the page.
import test_tabs { BrowserTab, css }
import server/scenarios
import ../share/direction { outside_isolates }
import ./main { play }
import ./marks { ready_studio }
import ./pieces { details_of }

// What the matches show, apart from any names that are isolated.
fn beside_names(tab: BrowserTab, selector: Str) -> List<Text> {
  tab.texts(css(selector)).map(outside_isolates)
}

test "lengths read as they were saved, beside names that have a direction override"
    with scenarios, test_tabs {
  play(() => {
    made = ready_studio()
    made.ann.send(Server.pieces.add(made.id, details_of("Liszt · \u{202e}", "Sonata", "10:40")))
    made.ann.send(Server.pieces.add(made.id, details_of("Satie", "Air\u{202e}", "1:00")))
    tab = made.open(made.tess)
    expect tab.is_visible("27:40")
    expect beside_names(tab, ".piece-name p")[4..6] == [" · 10:40", "Satie · 1:00"]
    expect beside_names(tab, ".could-go")[0].ends_with("; Sonata (10:40);  (1:00)")
  })
}

test "a length stays after a composer whose name is in Hebrew" with scenarios, test_tabs {
  play(() => {
    made = ready_studio()
    made.ann.send(Server.pieces.add(made.id, details_of("בן־חיים", "סונטינה", "10:40")))
    tab = made.open(made.tess)
    expect tab.texts(css(".piece-length"))[4] == "10:40"
    expect tab.bounding_boxes(css(".piece-length"))[4].x
      > tab.bounding_boxes(css(".piece-name p"))[4].x + 20.0
  })
}
