// Plays generated steps on the server and on a plain model of NOTES.md. The saved rules would pass
// a server that refused everything, or that saved something other than what was asked, and this
// wouldn't.
import calls { Edit, Seen }
import server/scenarios { TestClient }
import ../share/matching { most_met_by_trial }
import ../share/repertoire { Piece, PieceDetails, ReviewedPiece }
import ./account { joined }
import ./exams
import ./main { play }
import ./overview
import ./people { invited }
import ./pieces
import ./programs
import ./remarks
import ./reviews
import ./testing/samples { studio_with_pieces }
import ./testing/studio { Studio, details_of }

// Ann is the student, and Tess is her first teacher.
type Person = ann | bo | tess | tom | chair

// With so few, steps often name the same title, piece or requirement.
type Few = Int where 1 <= it <= 3

type PieceStep =
  | rename(title: Few)
  | retime(minutes: Few)
  | move_last
  | put_in_reserve
  | bring_in
  | remove
  | tick(requirement_id: Few)
  | untick(requirement_id: Few)
  | mark(requirement_id: Few)
  | clear_mark
  | lock
  | unlock
  | review
  | accept

type Step =
  | add(title: Few, is_reserve: Bool)
  | change(which: Few, how: PieceStep)
  | remark
  | swap_teacher
  | close_or_reopen

type Steps = List<Step> where it.size <= 16

data Model {
  pieces: List<Piece>,
  next_id: Int = 4,
  teacher: Person = :tess,
  is_closed: Bool = false,
  remark_count: Int = 0,
}

fn gnossienne(title: Int) -> PieceDetails { details_of("Satie", "Gnossienne {title}", "3") }

fn edited(details: PieceDetails, how: PieceStep) -> PieceDetails {
  match how {
    :rename(title) => PieceDetails { ..gnossienne(title), length: details.length }
    :retime(minutes) => details_of(details.composer, details.title, "{minutes}")
    else => details
  }
}

fn Model.piece(self, which: Few) -> Piece { @pieces[which % @pieces.size] }

fn Model.allows(self, person: Person, step: Step) -> Bool {
  if step is :close_or_reopen { return person is :chair }
  if @is_closed { return false }
  (is_student, is_teacher) = (person is :ann, person == @teacher)
  match step {
    :close_or_reopen | :swap_teacher => person is :chair
    :remark => is_student or is_teacher
    :add(title, _) => (is_student or is_teacher)
      and not @pieces.any(it => it.details.title == gnossienne(title).title)
    :change(which, how) => {
      piece = @piece(which)
      title = edited(piece.details, how).title
      is_locked = piece.standing is :locked
      if @pieces.any(it => it.id != piece.id and it.details.title == title) { return false }
      keeps_review = title == piece.details.title or piece.standing is :proposed
      match how {
        :rename(_) | :retime(_) => is_teacher or (is_student and not is_locked and keeps_review)
        :move_last | :bring_in => is_student or is_teacher
        :remove | :put_in_reserve => (is_student or is_teacher) and not is_locked
        :tick(_) | :untick(_) | :clear_mark | :lock | :unlock | :review | :accept => is_teacher
        :mark(id) => is_teacher and piece.ticks.has(id)
      }
    }
  }
}

fn Model.apply(edit self, person: Person, step: Step) {
  match step {
    :add(title, is_reserve) => {
      @pieces.push(Piece { id: @next_id, details: gnossienne(title), is_reserve })
      @next_id += 1
    }
    :change(which, how) => {
      at = which % @pieces.size
      piece = @pieces.remove(at)
      for edit other in @pieces {
        if how is :mark(id) and other.meant_for == Int(id) { other.meant_for = none }
      }

      goes_last = how is :move_last or (piece.is_reserve and how is :bring_in | :lock)
      if how is not :remove {
        @pieces.insert(
          if goes_last { @pieces.size } else { at },
          changed(piece, how, person is :ann),
        )
      }
    }
    :remark => @remark_count += 1
    :swap_teacher => @teacher = if @teacher is :tess { :tom } else { :tess }
    :close_or_reopen => @is_closed = not @is_closed
  }
}

fn changed(piece: Piece, how: PieceStep, is_student: Bool) -> Piece {
  reviewed = Piece {
    ..piece,
    standing: if piece.standing is :locked { :locked } else { :reviewed },
  }

  match how {
    :tick(id) => if piece.ticks.has(id) {
      reviewed
    } else {
      Piece { ..reviewed, ticks: piece.ticks + [Int(id)] }
    }
    :untick(id) => Piece {
      ..reviewed,
      ticks: piece.ticks.filter(it => it != id),
      meant_for: if piece.meant_for == Int(id) { none } else { piece.meant_for },
    }
    :mark(id) => Piece { ..piece, meant_for: Int(id) }
    :clear_mark => Piece { ..piece, meant_for: none }
    :lock => Piece { ..piece, standing: :locked, changed_from: none, is_reserve: false }
    :put_in_reserve => Piece { ..piece, is_reserve: true }
    :bring_in => Piece { ..piece, is_reserve: false }
    :unlock => Piece { ..piece, standing: :reviewed }
    :review => reviewed
    :accept => Piece { ..piece, changed_from: none }
    :retime(_) => retimed(piece, edited(piece.details, how), is_student)
    else => Piece { ..piece, details: edited(piece.details, how) }
  }
}

fn retimed(piece: Piece, details: PieceDetails, is_student: Bool) -> Piece {
  if details == piece.details { return piece }
  if not is_student or piece.standing is :proposed or piece.changed_from == details.length {
    return Piece { ..piece, details, changed_from: none }
  }

  Piece { ..piece, details, changed_from: piece.changed_from else piece.details.length }
}

fn send(client: TestClient, made: Studio, tom_id: Text, model: Model, step: Step) {
  id = made.id
  match step {
    :add(title, is_reserve) => client.send(Server.pieces.add(id, gnossienne(title), is_reserve))
    :remark => client.send(Server.remarks.add(id, "Hello"))
    :close_or_reopen => client.send(Server.exams.set_closed(id.exam_id, not model.is_closed))
    :swap_teacher => {
      (was, next) = if model.teacher is :tess {
        (made.tess_id, tom_id)
      } else {
        (tom_id, made.tess_id)
      }

      client.send(Server.programs.change_teacher(id, Seen.of(was), next))
    }
    :change(which, how) => {
      piece = model.piece(which)
      seen = Seen.of(ReviewedPiece { id: piece.id, details: piece.details })
      change = Edit.of(piece.details, edited(piece.details, how))
      match how {
        :rename(_) | :retime(_) => _ = client.send(Server.pieces.update(id, piece.id, change))
        :move_last => client.send(Server.pieces.move(id, piece.id, none))
        :put_in_reserve | :bring_in =>
          client.send(Server.pieces.set_reserve(id, piece.id, how is :put_in_reserve))
        :remove => client.send(Server.pieces.remove(id, Seen.of(piece)))
        :tick(it) | :untick(it) =>
          client.send(Server.reviews.set_tick(id, seen, it, how is :tick(_)))
        :mark(it) => client.send(Server.reviews.set_mark(id, seen, Int(it)))
        :clear_mark => client.send(Server.reviews.set_mark(id, seen, none))
        :lock | :unlock => client.send(Server.reviews.set_locked(id, seen, how is :lock))
        :review => client.send(Server.reviews.mark_reviewed(id, seen))
        :accept => client.send(Server.reviews.accept_length(id, seen))
      }
    }
  }
}

// Each step is tried by everyone who should be refused, and then taken by someone who may.
fn check_steps(steps: [Step], prefers_student: Bool) {
  (made, bo, (tom, tom_id)) = (studio_with_pieces(), joined("bo"), invited("tom", :teacher))
  clients = [copy made.ann, bo, copy made.tess, tom, copy made.chair]
  var model = Model { pieces: made.program().pieces }
  for step in steps {
    if step is :change(_, _) and model.pieces.is_empty() { continue }
    for person in Person.all.filter(it => not model.allows(it, step)) {
      expect send(clients[Int(person)], made, tom_id, model, step) fails e
        and e.kind is :forbidden | :not_found | :invalid
    }

    allowed = Person.all.filter(it => model.allows(it, step))
    if (if prefers_student { allowed.first() } else { allowed.last() }) is some(person) {
      send(clients[Int(person)], made, tom_id, model, step)
      model.apply(person, step)
    }

    program = made.program()
    expect program.pieces == model.pieces and program.remarks.size == model.remark_count
    playing = model.pieces.filter(it => not it.is_reserve)
    options = [1, 2, 3].map(id => playing.filter(it => it.ticks.has(id)).map(it => it.id))
    waiting = model.pieces.count(it => it.standing is :proposed or it.changed_from is not none)
    for person in Person.all {
      rows = clients[Int(person)].send(Server.overview.list(made.id.exam_id))
      expect rows.size == Int(person == model.teacher or person is :chair)
      expect rows.all(row => row.met == most_met_by_trial(options))
      expect rows.all(row => row.seconds == playing.sum(it => Int(it.details.length.seconds)))
      expect rows.all(row => row.to_review == waiting)
    }
  }
}

test "the server agrees with a plain model" (steps: Steps, prefers_student: Bool) with scenarios {
  set_time_limit(5m)
  play(() => check_steps(steps, prefers_student))
}

test "each step on a piece agrees with the model, whatever its standing" with scenarios {
  set_time_limit(5m)
  first: PieceStep = each(:retime(1), :tick(1), :lock, :put_in_reserve)
  later: List<PieceStep> = [
    :rename(1), :retime(2), :tick(2), :untick(1), :review, :accept, :remove, :unlock,
  ]
  is_closed = each(false, true)
  var steps: List<Step> = [:change(1, first)]
  if is_closed { steps.push(:close_or_reopen) }
  steps += later.map(how => Step.change(1, how))
    + [Step.change(1, :move_last), :add(1, false), :remark, :swap_teacher]
  prefers_student = each(false, true)
  play(() => check_steps(steps, prefers_student))
}

test "moves in and out of reserve agree with the model" with scenarios {
  set_time_limit(5m)
  way_in: PieceStep = each(:bring_in, :lock)
  steps: List<Step> = [
    :add(1, true),
    :change(1, :tick(1)),
    :change(1, :retime(2)),
    :change(1, :bring_in),
    :change(1, :put_in_reserve),
    :change(1, :unlock),
    :change(1, way_in),
    :change(3, :put_in_reserve),
    :close_or_reopen,
    :change(2, :bring_in),
    :change(1, :put_in_reserve),
  ]
  prefers_student = each(false, true)
  play(() => check_steps(steps, prefers_student))
}

test "marks agree with the model, whatever becomes of their pieces" with scenarios {
  set_time_limit(5m)
  meanwhile: Step = each(
    :change(1, :retime(2)),
    :change(1, :rename(1)),
    :change(1, :lock),
    :change(1, :put_in_reserve),
    :change(1, :untick(1)),
    :change(1, :untick(2)),
    :change(1, :remove),
    :swap_teacher,
    :close_or_reopen,
  )
  steps: List<Step> = [
    :change(1, :tick(1)),
    :change(1, :tick(2)),
    :change(3, :tick(1)),
    :change(1, :mark(2)),
    meanwhile,
    :change(2, :clear_mark),
    :change(1, :mark(1)),
    :change(3, :mark(1)),
    :change(3, :mark(2)),
    :change(3, :clear_mark),
  ]
  play(() => check_steps(steps, true))
}
