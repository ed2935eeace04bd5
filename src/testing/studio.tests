// The people in a scene, and the steps that they take. A step that's refused fails the test, unless
// it's passed to `refusal`.
import calls { Edit, Seen }
import test_tabs { BrowserTab, css }
import server/scenarios { TestClient }
import ../../share/playing_time { length }
import ../../share/repertoire { Composer, Piece, PieceDetails, PieceTitle, ReviewedPiece }
import ../../share/syllabus { ExamDetails, Wording }
import ../account { joined, signed_in }
import ../exams
import ../people { invited }
import ../pieces
import ../programs { Program, ProgramId }
import ../requirements
import ../reviews

// Ann has a program, and Tess is her teacher. samples.tests has some that are ready to use.
pub data Studio {
  chair: TestClient,
  tess: TestClient,
  tess_id: Text,
  ann: TestClient,
  id: ProgramId,
}

// Ann's program starts empty, in a new exam.
pub fn studio_for(details: ExamDetails, required: [Wording]) -> Studio {
  (chair, (tess, tess_id), ann) = (signed_in("chair"), invited("tess", :teacher), joined("ann"))
  id = ann.send(Server.programs.start(new_exam(chair, details, required), tess_id))
  Studio { chair, tess, tess_id, ann, id }
}

// Returns its id.
pub fn new_exam(chair: TestClient, details: ExamDetails, required: [Wording]) -> Text {
  id = chair.send(Server.exams.create(details))
  for wording in required { chair.send(Server.requirements.add(id, wording)) }

  id
}

pub fn details_of(composer: Composer, title: PieceTitle, time: Str) -> PieceDetails {
  PieceDetails { composer, title, length: length(time) }
}

// ## Reading

pub fn Studio.program(self) -> Program { @ann.send(Server.programs.one(@id)) }

pub fn exam_address(id: ProgramId) -> Text { "/exams/{id.exam_id}" }

pub fn program_address(id: ProgramId) -> Text { "/programs/{id.exam_id}/{id.student_id}" }

pub fn sheet_address(id: ProgramId) -> Text { "{program_address(id)}/sheet" }

pub fn Studio.open(self, person: TestClient) -> BrowserTab { person.open_tab(program_address(@id)) }

pub fn piece_in(made: Studio, piece_id: Int) -> Piece {
  made.program().pieces.first_where(piece => piece.id == piece_id) else panic("it isn't there")
}

pub fn titles_in(made: Studio) -> List<Text> {
  made.program().pieces.map(piece => Text(piece.details.title))
}

pub fn seen(made: Studio, piece_id: Int) -> Seen<ReviewedPiece> {
  Seen.of(ReviewedPiece.of(piece_in(made, piece_id)))
}

// Returns the titles in the played list, and those in the list of reserves.
pub fn lists_in(tab: BrowserTab) -> (List<Text>, List<Text>) {
  (tab.texts(css("section > :not(.reserves) .piece h3")), tab.texts(css(".reserves .piece h3")))
}

// ## Ann's steps

// Tess then reviews it, and makes these ticks.
pub fn add_reviewed(made: Studio, details: PieceDetails, ticks: [Int], is_reserve: Bool = true) {
  made.ann.send(Server.pieces.add(made.id, details, is_reserve))
  added = made.program().pieces.last() else panic("it was just added")
  made.tess.send(Server.reviews.mark_reviewed(made.id, seen(made, added.id)))
  tick(made, added.id, ticks)
}

pub fn retime(made: Studio, piece_id: Int, time: Str) {
  edit_piece(made, piece_id, details => { details.length = length(time) })
}

pub fn retitle(made: Studio, piece_id: Int, title: PieceTitle) {
  edit_piece(made, piece_id, details => { details.title = title })
}

fn edit_piece(made: Studio, piece_id: Int, make_edit: fn(edit PieceDetails)) {
  was = piece_in(made, piece_id).details
  var details = copy was
  make_edit(edit details)
  _ = made.ann.send(Server.pieces.update(made.id, piece_id, Edit.of(was, details)))
}

pub fn set_reserve(made: Studio, piece_id: Int, is_reserve: Bool) {
  made.ann.send(Server.pieces.set_reserve(made.id, piece_id, is_reserve))
}

// ## Tess's steps

pub fn tick(made: Studio, piece_id: Int, requirement_ids: [Int]) {
  for requirement_id in requirement_ids {
    made.tess.send(Server.reviews.set_tick(made.id, seen(made, piece_id), requirement_id, true))
  }
}

pub fn untick(made: Studio, piece_id: Int, requirement_id: Int) {
  made.tess.send(Server.reviews.set_tick(made.id, seen(made, piece_id), requirement_id, false))
}

pub fn mark(made: Studio, piece_id: Int, requirement_id: Int?) {
  made.tess.send(Server.reviews.set_mark(made.id, seen(made, piece_id), requirement_id))
}

pub fn set_lock(made: Studio, piece_id: Int, is_locked: Bool) {
  made.tess.send(Server.reviews.set_locked(made.id, seen(made, piece_id), is_locked))
}
