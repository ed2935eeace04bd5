import ../../src/programs { ProgramId }

pub fn program(id: ProgramId) -> Href { "/programs/{id.exam_id}/{id.student_id}" }

pub fn jury_sheet(id: ProgramId) -> Href { "/programs/{id.exam_id}/{id.student_id}/sheet" }
