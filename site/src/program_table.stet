// The programs that a teacher or the chair looks after, to sort, search and filter.
import extra/data_table { column, DataTable, FilterOption }
import ../../share/assessment { Verdict }
import ../../share/direction { isolated }
import ../../share/playing_time { clock }
import ../../src/overview { Row }
import ../../src/teachers
import ./addresses
import ./verdict { VerdictBadge }

pub view ProgramTable(rows: List<Row>, shows_exam: Bool, shows_teacher: Bool) {
  live teachers = Server.teachers.list()
  live verdicts = Verdict.all.map(it => FilterOption { value: it.name, label: it.label })
  live columns = [
    column("student", "Student"),
    column("exam", "Exam", filter: shows_exam, hidden: not shows_exam),
    column("teacher", "Teacher", filter: shows_teacher, hidden: not shows_teacher),
    column("verdict", "Status", options: @verdicts),
    column("met", "Requirements met"),
    column("seconds", "Playing time", searchable: false),
    column("to_review", "To review"),
  ]
  live table = data_table.table(
    rows,
    row => "{row.id.exam_id}/{row.id.student_id}",
    @columns,
    default_sort: "student",
  )

  <DataTable table={@table} label="Programs">
    view cell(row, field) {
      match field {
        "student" => <a class="row-link" href={addresses.program(row.id)}>{row.student}</a>
        "teacher" => {
          {isolated(row.teacher)}
          if @teachers is some(teaching) and not teaching.any(it => it.id == row.teacher_id) {
            " " <span class="badge danger">"No longer teaching"</span>
          }
        }
        "verdict" => <VerdictBadge verdict={row.verdict}/>
        "met" => "{row.met} of {row.required}"
        "seconds" => "{clock(row.seconds)}"
        "to_review" => if row.to_review > 0 {
          <span class="badge primary">{row.to_review.with_noun("piece", "pieces")}</span>
        } else {
          "None"
        }
        else => "{@table.cell_text(row, field)}"
      }
    }
  </DataTable>
}
