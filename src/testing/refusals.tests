// How a scene tells whether a call was refused, and why.
import calls { Edit, Seen }
import server/scenarios { TestClient }
import ../pieces
import ./samples { etude }
import ./studio { Studio, details_of, piece_in }

pub fn refusal(call: fn() fails calls.CallError) -> Text {
  call() catch error { return error.message }
  "It was allowed."
}

// Returns how each way of changing a program's pieces is refused.
pub fn refusals(made: Studio, person: TestClient) -> List<Text> {
  (piece, other) = (piece_in(made, etude), details_of("Bach", "Fugue", "3"))
  [
    refusal(() => person.send(Server.pieces.add(made.id, other))),
    refusal(() => {
      _ = person.send(Server.pieces.update(made.id, etude, Edit.of(piece.details, other)))
    }),
    refusal(() => person.send(Server.pieces.move(made.id, etude, none))),
    refusal(() => person.send(Server.pieces.remove(made.id, Seen.of(piece)))),
  ]
}
