// The first screen. A student has their own programs here, and the exams that they could start one
// for. A teacher has their students' programs, and the chair has everyone's.
import ../../share/assessment { assess }
import ../../share/playing_time { clock }
import ../../src/account
import ../../src/exams { Exam }
import ../../src/overview { Row }
import ../../src/programs { Mine, Program }
import ./addresses
import ./exam_parts { ExamFacts, RequirementNames }
import ./layout { Shell }
import ./program_table { ProgramTable }
import ./start_program { StartButton }
import ./verdict { Pips, VerdictBadge }

view HomeScreen() at "/" in Shell {
  live me = await Server.account.me()
  live mine = await Server.programs.mine()
  live rows = await Server.overview.list(none)

  <title>"Programs"</title>
  if @me.role is not :student { <StaffHome rows={@rows} is_chair={@me.role is :chair}/> }

  // A teacher may still have programs from when they were a student.
  if @me.role is :student or not @mine.programs.is_empty() { <StudentHome mine={@mine}/> }
}

view StaffHome(rows: List<Row>, is_chair: Bool) {
  <hgroup>
    <h1>
      if is_chair { "All programs" } else { "Your students" }
    </h1>
    <p>"{rows.count(row => row.verdict is :ready)} of {rows.size} ready for the jury"</p>
  </hgroup>
  if not rows.is_empty() {
    <ProgramTable rows={rows} shows_exam shows_teacher={is_chair}/>
  } else if is_chair {
    <p class="empty">
      <span>
        "There are no programs for an open exam. "
        <a href="/exams">"Set an exam"</a>
        " and "
        <a href="/people">"invite its teachers"</a>
        ", and students can begin."
      </span>
    </p>
  } else {
    <p class="empty">"No student has chosen you as their teacher for an open exam."</p>
  }
}

view StudentHome(mine: Mine) {
  <h1>"Your programs"</h1>
  if mine.programs.is_empty() {
    <p class="empty">
      if mine.other_exams.is_empty() {
        "There's no exam to prepare for yet. It will be listed here once the chair has set it."
      } else {
        "Choose your exam below to start a program."
      }
    </p>
  }
  <ul class="cards">
    for program in mine.programs key program.id.exam_id { <ProgramCard program={program}/> }
  </ul>
  if not mine.other_exams.is_empty() {
    <section class="stack">
      <h2>"Open exams"</h2>
      <ul class="cards">
        for exam in mine.other_exams { <ExamOffer exam={exam}/> }
      </ul>
    </section>
  }
}

view ProgramCard(program: Program) {
  live assessment = assess(program.exam.details, program.exam.requirements, program.pieces)

  <li class="card program-card">
    <h2>
      <a class="card-link" href={addresses.program(program.id)}>{program.exam.details.title}</a>
    </h2>
    <ExamFacts exam={program.exam} teacher={program.teacher.name}/>
    <Pips assessment={@assessment}/>
    <p class="row">
      <span>
        "{@assessment.met_count()} of {@assessment.matches.size} met, in {clock(@assessment.seconds)}"
      </span>
      <VerdictBadge verdict={@assessment.verdict()}/>
    </p>
  </li>
}

view ExamOffer(exam: Exam) {
  <li class="card exam-offer">
    <h3>{exam.details.title}</h3>
    <ExamFacts exam={exam}/>
    <RequirementNames requirements={exam.requirements}/>
    <StartButton exam={exam}/>
  </li>
}
