import calls { Edit, Seen }
import server/access_test { Customer }
import server/scenarios { TestClient, anonymous }
import server/two_worlds
import ../share/repertoire { ReviewedPiece }
import ./account { joined, signed_in }
import ./main { play }
import ./people { invited }
import ./pieces
import ./programs
import ./reviews
import ./suggestions
import ./testing/samples { empty_studio, piano_exam, studio_with_pieces }
import ./testing/studio { details_of }

// This fails if a user can see or change what's another's, or use what's only for staff. It finds
// each export by itself, and what's meant to be shared is listed here.
test "each route keeps users apart" with scenarios {
  set_time_limit(5m)
  access_test.run(play, set_up_users, [
    :shared("/_calls/account/join"),
    :shared("/_calls/reset/*"),
    :shared("/_calls/exams/list"),
    :shared("/_calls/exams/one"),
    :shared("/_calls/teachers/list"),

    // Any student may take any exam. It's `student_id` that says whose a program is.
    :shared_input("/_calls/programs/*", "exam_id"),
    :shared_input("/_calls/pieces/*", "exam_id"),
    :shared_input("/_calls/remarks/*", "exam_id"),
    :shared_input("/_calls/suggestions/*", "exam_id"),
  ])
}

// The test above lets a `:shared` route send anything. This one plays a scene twice, changing only
// a secret, and fails if any route then sends an outsider something different.
test "only staff can tell what a member's email address is" with scenarios {
  set_time_limit(5m)
  two_worlds.run(play, worlds => {
    (chair, (bo, _)) = (signed_in("chair"), invited("bo"))
    _ = worlds.secretly_either(
      owner: chair,
      outsiders: [bo, anonymous()],
      () => chair.post_call(Server.people.invite("Ann", "ann@example.com", :student)),
      () => chair.post_call(Server.people.invite("Ann", "amy@example.com", :student)),
    )
    for outsider in [bo, anonymous()] {
      try_edit(outsider, ProgramId { exam_id: "none", student_id: "none" })
    }
  })
}

test "no other student or teacher can tell whether a student has a program" with scenarios {
  set_time_limit(5m)
  two_worlds.run(play, worlds => {
    (made, bo, (tom, _)) = (studio_with_pieces(), joined("bo"), invited("tom", :teacher))
    exam_id = piano_exam(made.chair)
    _ = bo.send(Server.programs.start(exam_id, made.tess_id))
    _ = worlds.secretly(
      owner: made.ann,
      outsiders: [bo, tom, anonymous()],
      () => made.ann.post_call(Server.programs.start(exam_id, made.tess_id)),
    )
    for outsider in [bo, tom, anonymous()] { try_edit(outsider, ProgramId { ..made.id, exam_id }) }
  })
}

test "no other student or teacher can tell what's in a program" with scenarios {
  set_time_limit(5m)
  two_worlds.run(play, worlds => {
    (made, bo, (tom, _)) = (empty_studio(), joined("bo"), invited("tom", :teacher))
    _ = bo.send(Server.programs.start(made.id.exam_id, made.tess_id))
    _ = worlds.secretly_either(
      owner: made.ann,
      outsiders: [bo, tom, anonymous()],
      () => made.ann.post_call(Server.pieces.add(made.id, guess)),
      () => made.ann.post_call(Server.pieces.add(made.id, details_of("Liszt", "Mazeppa", "7"))),
    )
    for outsider in [bo, tom, anonymous()] { try_edit(outsider, made.id) }
  })
}

const guess = details_of("Chopin", "Étude", "4:20")

// An edit is compared with what's saved, so its refusal could confirm a guess, as a move's could.
fn try_edit(outsider: TestClient, id: ProgramId) {
  _ = outsider.post_call(Server.pieces.update(id, 1, Edit.of(guess, guess)))
  _ = outsider.post_call(Server.pieces.set_reserve(id, 1, true))
}

// List what a lower role may use after `except`, so that a route that's added later is refused too.
const only_for_chairs = """
  /_calls/people/* /_calls/exams/* /_calls/requirements/*
  except /_calls/exams/list /_calls/exams/one
  /_calls/people/list /_calls/people/invite /_calls/people/withdraw
  """

// This is called for each of two users, on one server. If the test can't make an export work, it
// prints a line to add here, and a release waits for that.
fn set_up_users(name: Str) -> Customer {
  (user, signed_out, chair) = (joined(name), joined("old-{name}"), signed_in("chair"))
  expect signed_out.post("/_calls/sign_out", "").status() == 204
  ((teacher, _), (leaver, leaver_id)) =
    (invited("teacher-{name}", :teacher), invited("left-{name}", :teacher))
  id = user.send(Server.programs.start(piano_exam(chair), leaver_id))
  user.send(Server.pieces.add(id, details_of("Chopin", "Étude for {name}", "4:20")))
  expect leaver.send(Server.programs.one(id)).part is :teacher
  use_a_suggestion(user, leaver, id)
  Customer {
    people: [user],
    staff: [copy chair, copy teacher],  // They may see every user's data.
    staff_only: [
      "/_calls/people/*", "/_calls/exams/create", "/_calls/exams/update", "/_calls/exams/delete",
      "/_calls/exams/set_closed", "/_calls/requirements/*", "/_calls/reviews/*",
      "/_calls/programs/change_teacher",
    ],
    refused: [(signed_out, "/_calls/account/me"), (teacher, only_for_chairs)],
    leavers: [(leaver, chair.new_call(Server.people.set_disabled(leaver_id, true)))],
  }
}

// There's only a suggestion to use once the teacher has ticked a piece for each requirement.
fn use_a_suggestion(student: TestClient, teacher: TestClient, id: ProgramId) {
  for number in 1..=3 {
    details = details_of("Satie", "Gnossienne {number}", "6")
    student.send(Server.pieces.add(id, details, true))
    seen = Seen.of(ReviewedPiece { id: number + 1, details })
    teacher.send(Server.reviews.set_tick(id, seen, number, true))
  }

  basis = student.send(Server.suggestions.ask(id)).basis
  student.send(Server.suggestions.use(id, Seen.of(basis)))
}
