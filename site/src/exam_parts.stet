// The ways that several screens show and edit an exam's details.
import editing { Draft }
import icons { Icon }
import locale
import ../../share/direction { isolated }
import ../../share/syllabus { ExamDetails, Requirement }
import ../../src/exams { Exam }
import ./layout { Field }

pub view ExamFacts(exam: Exam, teacher: Text? = none) {
  live details = exam.details

  <ul class="facts">
    <li>
      <Icon name={icons.calendar}/>
      if @details.date is some(date) { {locale.date(date, style: :long)} } else { "No date yet" }
    </li>
    if @details.time_limits() is some(limits) {
      <li><Icon name={icons.timer}/>{limits}</li>
    }
    if exam.is_closed { <li><Icon name={icons.archive}/>"Closed"</li> }
    if teacher is some(name) {
      <li><Icon name={icons.user_round}/>"Taught by {isolated(name)}"</li>
    }
  </ul>
}

pub view ClosedNotice() {
  <p class="alert">"The chair has closed this exam, so its requirements and programs are final."</p>
}

pub view RequirementNames(requirements: [Requirement]) {
  <ul class="chips">
    for requirement in requirements { <li class="badge">{requirement.wording.name}</li> }
  </ul>
}

pub view ExamFields(edit details: Draft<ExamDetails>) {
  <Field label="Title" value={edit @details.title} placeholder="Piano, second year" required/>
  <Field label="Exam day" type="date" value={edit @details.date}/>
  <div class="field-pair">
    <Field label="Shortest, in minutes" inputmode="numeric" value={edit @details.min_minutes}/>
    <Field label="Longest, in minutes" inputmode="numeric" value={edit @details.max_minutes}/>
  </div>
  <label>
    "Instructions for students" <textarea value={edit @details.instructions}></textarea>
  </label>
}
