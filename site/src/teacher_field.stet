import locale
import ../../src/teachers

// A form's `teacher_id`.
pub view TeacherField() {
  live teachers = Server.teachers.list()
  live by_name = {
    var sorted = copy (@teachers else [])
    locale.sort_by(edit sorted, teacher => teacher.name)
    sorted
  }

  <div>
    <label>
      "Teacher"
      <select name="teacher_id" required>
        <option value="">"Choose…"</option>
        for teacher in @by_name { <option value={teacher.id}>{teacher.name}</option> }
      </select>
    </label>
  </div>
}
