// The pieces of a program. Whoever may see a program is sent its pieces whole, so don't put
// anything here that its student shouldn't read.
import ./direction { isolated }
import ./playing_time { Length }
import ./syllabus { Requirement }

// This is several times the longest recital. It bounds the work of matching.
pub const max_pieces = 40

pub type Composer = Text
  where not it.is_blank() and it.char_count() <= 80, "Enter a composer, in up to 80 characters."

pub type PieceTitle = Text
  where not it.is_blank() and it.char_count() <= 160, "Enter a title of up to 160 characters."

pub data PieceDetails { composer: Composer, title: PieceTitle, length: Length }

// A piece is proposed until the teacher ticks it, locks it or says that it fits nothing.
pub type Standing = proposed | reviewed | locked

pub data Piece {
  key id: Int,
  details: PieceDetails,
  standing: Standing = :proposed,
  ticks: List<Int> = [],  // The ids of the requirements that it could satisfy.

  // The length that the teacher last accepted, while the student's differs from it.
  changed_from: Length? = none,

  is_reserve: Bool = false,  // It's on the shortlist, but isn't played.

  // The teacher's mark, as a requirement's id. Like a tick, it means nothing once that's removed.
  meant_for: Int? = none,
}
  where (standing is not :proposed or ticks.is_empty())
    and (changed_from is none or (standing is :reviewed and changed_from != details.length))
    and not (is_reserve and standing is :locked)
    and (meant_for is none or ticks.any(tick => tick == meant_for))

// This is for showing, and can go in a line with any other text.
pub fn Piece.name(self) -> Text { "{isolated(@details.composer)}, {isolated(@details.title)}" }

// Reviewing a piece accepts the length that it has then, so this is none until it's reviewed.
pub fn Piece.accepted_length(self) -> Length? {
  if @standing is :proposed { none } else { @changed_from else @details.length }
}

// It waits for its teacher if it has never been reviewed, or if the student has retimed it since.
pub fn Piece.is_waiting(self) -> Bool {
  claim result == (@accepted_length() != @details.length)

  @standing is :proposed or @changed_from is not none
}

pub fn Piece.with_details(self, details: PieceDetails, is_teacher: Bool) -> Piece {
  require is_teacher or @standing is not :locked
  claim identical(result, Piece { ..self, details, changed_from: result.changed_from })

  // A teacher accepts a length that they type, but not one that they leave as it is.
  claim result.accepted_length()
    == if is_teacher and details.length != @details.length and @standing is not :proposed {
      details.length
    } else {
      @accepted_length()
    }

  is_accepted =
    (is_teacher and details.length != @details.length) or @accepted_length() == details.length
  Piece { ..self, details, changed_from: if is_accepted { none } else { @accepted_length() } }
}

pub fn Piece.accept_length(edit self) {
  claim identical(self, Piece { ..old self, changed_from: none })

  @changed_from = none
}

pub fn Piece.set_reviewed(edit self) {
  claim @accepted_length() == ((old self).accepted_length() else @details.length)

  if @standing is :proposed { @standing = :reviewed }
}

// Locking a reserve brings it in.
pub fn Piece.set_locked(edit self, is_locked: Bool) {
  claim (@standing is :locked) == is_locked
  claim @changed_from == if is_locked { none } else { old @changed_from }
  claim @is_reserve == (old @is_reserve and not is_locked)
  claim identical(self, Piece {
    ..old self,
    standing: @standing,
    changed_from: @changed_from,
    is_reserve: @is_reserve,
  })

  if is_locked {
    @accept_length()
    @is_reserve = false
  }

  @standing = if is_locked { :locked } else { :reviewed }
}

pub fn Piece.set_tick(edit self, requirement_id: Int, is_ticked: Bool) {
  // It changes that tick and no other. A lock stays, and a changed length goes on waiting.
  claim every id: Int {
    @ticks.has(id) == if id == requirement_id { is_ticked } else { (old @ticks).has(id) }
  }

  claim (@standing is :locked) == (old @standing is :locked)
  claim @id == old @id and @details == old @details and @changed_from == old @changed_from

  // A mark goes with its tick.
  claim @meant_for
    == if not is_ticked and old @meant_for == requirement_id { none } else { old @meant_for }

  @set_reviewed()
  if not is_ticked {
    if @meant_for == requirement_id { @meant_for = none }
    @ticks.retain(id => id != requirement_id)
  } else if not @ticks.has(requirement_id) {
    @ticks.push(requirement_id)
  }
}

// The requirements that it's ticked for, in the chair's order. A tick for one that has been removed
// is left out. They're borrowed, since a suggestion asks this of every piece.
pub fn Piece.ticked_among(self, requirements: [Requirement]) -> List<read Requirement> {
  from requirements

  claim @is_ticked_for_just(result.map(it => it.id), requirements)

  var ticked = List<read Requirement>()
  for requirement in requirements {
    if @ticks.has(requirement.id) { ticked.push(requirement) }
  }

  ticked
}

spec fn Piece.is_ticked_for_just(self, ids: [Int], requirements: [Requirement]) -> Bool {
  opaque
  ids == requirements.map(it => it.id).filter(id => @ticks.has(id))
}

// Compare this to tell whether a piece has changed. What's saved also has the order that the ticks
// were made in, and any tick or mark for a removed requirement, and nobody sees those.
pub fn Piece.as_shown(self, requirements: [Requirement]) -> Piece {
  ticks = @ticked_among(requirements).map(it => it.id)
  Piece {
    ..self,
    ticks,
    meant_for: if ticks.any(id => id == @meant_for) { @meant_for } else { none },
  }
}

// Two pieces compare as the same exactly when they differ in nothing that can be seen.
pub proof fn only_what_shows_is_compared(a: Piece, b: Piece, requirements: [Requirement]) {
  spec have_same_boxes = every it in requirements {
    a.ticks.has(it.id) == b.ticks.has(it.id) and (a.meant_for == it.id) == (b.meant_for == it.id)
  }

  claim (a.as_shown(requirements) == b.as_shown(requirements))
    == (have_same_boxes
      and a.id == b.id
      and a.details == b.details
      and a.standing == b.standing
      and a.changed_from == b.changed_from
      and a.is_reserve == b.is_reserve)

  if have_same_boxes {
    filter_same(requirements.map(it => it.id), id => a.ticks.has(id), id => b.ticks.has(id))
  }
}

// A piece as the teacher saw it. Until it's reviewed, the student can turn it into other music, and
// until it's locked they can retime it. The teacher's decision mustn't land on that.
pub data ReviewedPiece { id: Int, details: PieceDetails }

pub fn ReviewedPiece.of(piece: Piece) -> ReviewedPiece {
  ReviewedPiece { id: piece.id, details: piece.details }
}

// Gives the piece at this position a new mark, or none. Any other piece that had that mark loses
// it.
pub fn with_mark(listed: [Piece], at: Size, mark: Int?) -> List<Piece> {
  require at < listed.size, if mark is some(id) { listed[at].ticks.has(id) }
  claim result.size == listed.size and result[at].meant_for == mark
  claim every i, piece in listed {
    i == at or result[i].meant_for == if piece.meant_for == mark { none } else { piece.meant_for }
  }

  // No tick, lock or accepted length changes, and nothing moves.
  claim every i, piece in listed {
    identical(result[i], Piece { ..piece, meant_for: result[i].meant_for })
  }

  var pieces =
    listed.map(it => if it.meant_for == mark { Piece { ..it, meant_for: none } } else { it })
  pieces[at].meant_for = mark
  pieces
}

// The pieces that the jury will hear, in playing order.
pub fn played(listed: [Piece]) -> List<Piece> {
  claim every piece in result { listed.has(piece) }
  claim every piece in listed { result.has(piece) != piece.is_reserve }

  listed.filter(piece => not piece.is_reserve)
}

// The others, in the order that they were added.
pub fn reserves(listed: [Piece]) -> List<Piece> {
  claim every piece in result { listed.has(piece) }
  claim every piece in listed { result.has(piece) == piece.is_reserve }

  listed.filter(piece => piece.is_reserve).sorted_by(piece => piece.id)
}

// Pieces may have changed places, or gone in or out of reserve, but that's all. None is added or
// deleted, and each keeps its ticks, its mark, its review and its accepted length.
pub spec fn are_only_moved(before: [Piece], after: [Piece]) -> Bool {
  opaque
  after.size == before.size
    and every piece in after {
      any earlier in before { is_same_but_for_reserve(earlier, piece) }
    }
    and every earlier in before {
      any piece in after { is_same_but_for_reserve(earlier, piece) }
    }
    and if before.all_distinct(it => it.id) { after.all_distinct(it => it.id) }
}

// Every saved field is the same, shown or not, except that one of them may be in reserve.
pub spec fn is_same_but_for_reserve(a: Piece, b: Piece) -> Bool {
  a.id == b.id
    and a.details == b.details
    and a.standing == b.standing
    and identical(a.ticks, b.ticks)
    and a.meant_for == b.meant_for
    and a.changed_from == b.changed_from
}

// Replaces the piece at this position. If that brings in a reserve, it's played last.
pub fn put(edit listed: List<Piece>, at: Size, take changed: Piece) {
  require at < listed.size
  claim is_reordering(listed, (old listed).with_item_at(at, old changed))
  claim if not (old listed)[at].is_reserve or (old changed).is_reserve {
    identical(listed, (old listed).with_item_at(at, old changed))
  }

  end = if listed[at].is_reserve and not changed.is_reserve { listed.size } else { at + 1 }
  listed[at] = changed
  spec start = listed
  for next in at + 1..end {
    invariant is_permutation(listed, start) and listed.size == start.size
    invariant next > at + 1 or identical(listed, start)

    listed.swap(next - 1, next)
  }
}

// This keeps the details of a permutation out of the callers' proofs.
pub spec fn is_reordering(a: [Piece], b: [Piece]) -> Bool {
  opaque
  is_permutation(a, b)
}

// Puts the pieces that have these ids in reserve, and plays all the others. Those that were already
// played keep their order, and newcomers follow in the order that they were added.
pub fn with_reserves(listed: [Piece], ids: [Int]) -> List<Piece> {
  require every piece in listed { piece.standing is not :locked or not ids.has(piece.id) }
  claim are_only_moved(listed, result)
  claim every piece in result { piece.is_reserve == ids.has(piece.id) }
  claim played(result).sum(it => Int(it.details.length.seconds))
    == listed.sum(it => if ids.has(it.id) { 0 } else { Int(it.details.length.seconds) })

  listed
    .sorted_by(it => if it.is_reserve and not ids.has(it.id) { (true, it.id) } else { (false, 0) })
    .map(piece => Piece { ..piece, is_reserve: ids.has(piece.id) })
}

// To rename a piece is to change its composer or its title.
pub type PieceChange = retime | rename | remove | put_in_reserve

// Returns why a piece's standing rules out this change, or none if it doesn't. The server goes by
// this, and so do the page's buttons. The first row that matches wins.
pub table Standing.refusal(self, change: PieceChange, is_teacher: Bool) -> Str? {
  :locked   | :remove or :put_in_reserve | true  => "Unlock this piece first."
  _         | _                          | true  => none
  :locked   | _                          | false => "Your teacher has locked this piece, so it has to stay as it is."
  :reviewed | :rename                    | false => "Your teacher has reviewed this piece, so only they can rename it. To play something else, add that as a new piece."
  _         | _                          | false => none
}
