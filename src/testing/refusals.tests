// How a scene tells whether a call was refused, and why.
import calls { Edit, Seen }
import server/scenarios { TestClient }
import ../pieces
import ./samples { etude }
import ./studio { Studio, details_of, piece_in }

pub const allowed = "It was allowed."

// Returns the message that this call is refused with, or else `allowed`.
pub fn refusal(call: fn() fails calls.CallError) -> Text {
  call() catch error { return error.message }
  allowed
}

// Returns how each way of changing a program's pieces is refused.
pub fn refusals(made: Studio, person: TestClient) -> List<Text> {
  (piece, other) = (piece_in(made, etude), details_of("Bach", "Fugue", "3"))
  [
    refusal(() => person.send(Server.pieces.add(made.id, other))),
    refusal(() => {
      _ = person.send(Server.pieces.update(made.id, etude, Edit.of(piece.details, other)))
    }),
    refusal(() => person.send(Server.pieces.move(made.id, etude, none))),
    refusal(() => person.send(Server.pieces.remove(made.id, Seen.of(piece)))),
  ]
}

// ## The messages that several scenes expect
// These are written out, so that a change to the server's wording fails a test.

pub const no_such_program = "There's no such program, or it isn't yours to see."
pub const only_student_or_teacher = "Only its student and its teacher can change a program."
pub const only_teacher = "Only the student's teacher can tick, mark, lock or accept a piece."
pub const exam_closed = "The chair has closed this exam, so nothing in it can change."
pub const locked = "Your teacher has locked this piece, so it has to stay as it is."
pub const unlock_first = "Unlock this piece first."
pub const repeated_piece = "That piece is already in the program."

pub const repeated_requirement =
  "Another requirement has that name. To ask for two of a kind, number them."

pub const requirement_removed = "The chair has removed that requirement."

pub const type_afresh =
  "That has a hidden character that changes its direction. Please type it afresh."
