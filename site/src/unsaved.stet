// Drops, ticks and locks show before the server has answered. If it refuses one, that goes back.
import ../../share/ordering
import ../../share/repertoire
import ../../src/pieces
import ../../src/programs { Program }
import ../../src/reviews

pub helper with_changes(saved: Program) {
  pub live program = {
    var shown = copy saved.pieces
    for call in Server.pieces.move.pending.filter(it => it.args.id == saved.id) {
      ordering.move(edit shown, call.args.piece_id, call.args.before, piece => piece.id)
    }

    for call in Server.reviews.set_tick.pending.filter(it => it.args.id == saved.id) {
      if edit shown.first_where(it => it.id == call.args.seen.value.id) is some(piece) {
        piece.set_tick(call.args.requirement_id, call.args.is_ticked)
      }
    }

    for call in Server.reviews.set_locked.pending.filter(it => it.args.id == saved.id) {
      if shown.find_where(it => it.id == call.args.seen.value.id) is some(at) {
        var piece = shown[at]
        piece.set_locked(call.args.is_locked)
        repertoire.put(edit shown, at, piece)
      }
    }

    Program { ..saved, pieces: shown }
  }
}
