import ../../src/programs { ProgramId }

pub fn program(id: ProgramId) -> Href { "/programs/{id.exam_id}/{id.student_id}" }
