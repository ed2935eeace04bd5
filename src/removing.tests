// The question that's asked before a piece is removed, while other people go on working.
import calls { Edit, Seen }
import test_tabs { BrowserTab, css }
import server/scenarios { wait }
import ../share/matching { most_met_by_trial }
import ../share/repertoire { played }
import ../share/syllabus { Wording }
import ./main { play }
import ./pieces
import ./remarks
import ./requirements
import ./reviews
import ./testing/refusals { locked }
import ./testing/samples { adagio, etude, ready_studio, slow, study, traumerei }
import ./testing/studio {
  Studio, details_of, piece_in, retime, seen, set_lock, tick, titles_in, untick,
}

const costs_nothing = "The other pieces meet just as many requirements without it."
const costs_one = "Without it, one fewer requirement will be met."

fn asked_to_remove(made: Studio, name: Str) -> BrowserTab {
  tab = made.open(made.ann)
  tab.click("Remove {name}")
  tab
}

test "the question says so when a piece comes to be needed" with scenarios, test_tabs {
  play(() => {
    made = ready_studio()
    tab = asked_to_remove(made, "Schumann, Träumerei")
    expect tab.is_visible(costs_nothing)
    for piece_id in [etude, adagio] { untick(made, piece_id, slow) }

    wait(2s)
    expect tab.is_visible(costs_one) and not tab.is_visible(costs_nothing)
    if each(true, false) {
      tab.click("Cancel")
      expect piece_in(made, traumerei).ticks == [slow] and tab.is_visible("3 of 3")
    } else {
      tab.click("Remove")
      expect not titles_in(made).has("Träumerei") and tab.is_visible("2 of 3")
    }

    expect not tab.is_visible("Cancel")
  })
}

test "a change that leaves the question true doesn't stop the removal" with scenarios, test_tabs {
  play(() => {
    made = ready_studio()
    tab = asked_to_remove(made, "Schumann, Träumerei")
    untick(made, etude, slow)
    made.tess.send(Server.remarks.add(made.id, "Chopin isn't slow."))
    wait(2s)
    tab.click("Remove")
    expect tab.texts(css(".figure"))
      == ["3 of 3 requirements met Too short", "13:30 of music, 1:30 too short"]
  })
}

test "nor does a change that's made and undone while the removal is on its way" with scenarios {
  play(() => {
    made = ready_studio()
    piece = piece_in(made, etude)
    untick(made, etude, study)
    expect made.ann.send(Server.pieces.remove(made.id, Seen.of(piece))) fails _
    tick(made, etude, [study])
    made.ann.send(Server.pieces.remove(made.id, Seen.of(piece)))
  })
}

// ## Whatever happens meanwhile

type PieceId = Int where 1 <= it <= 5

type Meanwhile =
  | toggle_tick(PieceId, requirement_at: u8)
  | move_another(PieceId)  // Into reserve, or out of it.
  | remove_another(PieceId)
  | retime(PieceId)
  | add_requirement
  | remove_requirement(at: u8)

type Changes = List<Meanwhile> where it.size <= 8

// A step that names something which has gone does nothing.
fn make(made: Studio, change: Meanwhile, asked_id: Int) {
  program = made.program()
  (id, listed) = (made.id, program.exam.requirements)
  match change {
    :toggle_tick(piece_id, at) => {
      piece = program.pieces.first_where(it => it.id == piece_id) else return
      wanted = listed[Int(at) % listed.size].id
      is_ticked = not piece.ticks.has(wanted)
      made.tess.send(Server.reviews.set_tick(id, seen(made, piece_id), wanted, is_ticked))
    }
    :move_another(piece_id) => {
      piece = program.pieces.first_where(it => it.id == piece_id and it.id != asked_id) else return
      made.tess.send(Server.pieces.set_reserve(id, piece_id, not piece.is_reserve))
    }
    :remove_another(piece_id) => {
      piece = program.pieces.first_where(it => it.id == piece_id and it.id != asked_id) else return
      made.tess.send(Server.pieces.remove(id, Seen.of(piece)))
    }
    :retime(piece_id) => if program.pieces.any(it => it.id == piece_id) {
      retime(made, piece_id, "5")
    }
    :add_requirement => {
      wording = Wording { name: "After {listed[listed.size - 1].id}" }
      made.chair.send(Server.requirements.add(id.exam_id, wording))
    }
    :remove_requirement(at) => if listed.size > 1 {
      made.chair.send(
        Server.requirements.remove(id.exam_id, Seen.of(listed[Int(at) % listed.size]))
      )
    }
  }
}

// The most requirements that can be met without this piece, found by trying every arrangement.
fn met_without(made: Studio, piece_id: Int?) -> Int {
  program = made.program()
  others = played(program.pieces).filter(it => it.id != piece_id)
  most_met_by_trial(
    program.exam.requirements.map(
      wanted => others.filter(it => it.ticks.has(wanted.id)).map(it => it.id)
    )
  )
}

test "the question is true after every change, and confirming it once removes the piece" (
  asked_id: PieceId,
  changes: Changes,
) with scenarios, test_tabs {
  set_time_limit(2m)
  play(() => {
    made = ready_studio()
    piece = piece_in(made, asked_id)
    tab = asked_to_remove(made, piece.name())
    for change in changes {
      make(made, change, asked_id)
      wait(2s)
      is_needed = met_without(made, asked_id) < met_without(made, none)
      expect tab.is_visible(costs_one) == is_needed
      expect tab.is_visible(costs_nothing) == (not is_needed and not piece.is_reserve)
    }

    tab.click("Remove")
    expect not titles_in(made).has(piece.details.title)
  })
}

test "a piece that's renamed meanwhile isn't removed" with scenarios, test_tabs {
  play(() => {
    made = ready_studio()
    tab = asked_to_remove(made, "Schumann, Träumerei")
    was = piece_in(made, traumerei).details
    change = Edit.of(was, details_of("Schumann", "Arabeske", "2:30"))
    _ = made.tess.send(Server.pieces.update(made.id, traumerei, change))
    wait(2s)
    tab.click("Remove")
    expect titles_in(made).has("Arabeske") and tab.has_text(css("#notices"), "changed since")
  })
}

test "a piece that's locked meanwhile isn't removed" with scenarios, test_tabs {
  play(() => {
    made = ready_studio()
    tab = asked_to_remove(made, "Schumann, Träumerei")
    set_lock(made, traumerei, true)
    wait(2s)
    expect tab.has_text(css(".piece-buttons .badge"), "Locked")
    tab.click("Remove")
    expect titles_in(made).has("Träumerei") and tab.has_text(css("#notices"), locked)
  })
}

test "the question goes, and says why, if its piece is moved into reserve"
    with scenarios, test_tabs {
  play(() => {
    made = ready_studio()
    tab = asked_to_remove(made, "Schumann, Träumerei")
    dropped = "This page changed before you could answer “Remove Schumann, Träumerei?”"
    tab.click("Cancel")
    tab.click("Remove Schumann, Träumerei")
    expect not tab.has_text(css("body"), dropped)
    made.tess.send(Server.pieces.set_reserve(made.id, traumerei, true))
    wait(2s)
    expect tab.is_visible(dropped) and not tab.is_visible("Cancel")
    expect titles_in(made).has("Träumerei")
  })
}
