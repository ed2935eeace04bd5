// The exams and programs that scenes start from.
import server/scenarios { TestClient }
import ../../share/syllabus { ExamDetails, Wording }
import ../pieces
import ./studio { Studio, add_reviewed, details_of, new_exam, studio_for, tick }

const piano = ExamDetails { title: "Piano", min_minutes: 15, max_minutes: 20 }

const piano_requirements: List<Wording> = [
  Wording { name: "Study" },
  Wording { name: "Slow movement" },
  Wording { name: "Modern work" },
]

// The ids of those requirements.
pub const study = 1
pub const slow = 2
pub const modern = 3

// Returns the id of a new exam that asks for three pieces, which last 15 to 20 minutes in all.
pub fn piano_exam(chair: TestClient) -> Text { new_exam(chair, piano, piano_requirements) }

// Ann has an empty program for such an exam.
pub fn empty_studio() -> Studio { studio_for(piano, piano_requirements) }

// ## Programs for that exam

// The pieces' ids, which are the same in each of these programs.
pub const etude = 1
pub const adagio = 2
pub const fanfares = 3
pub const traumerei = 4
pub const regard = 5
pub const toccata = 6

// Ann's program has three unreviewed pieces, which last 15:15 in all.
pub fn studio_with_pieces() -> Studio {
  made = empty_studio()
  made.ann.send(Server.pieces.add(made.id, details_of("Chopin", "Étude", "4:20")))
  made.ann.send(Server.pieces.add(made.id, details_of("Mozart", "Adagio", "7:10")))
  made.ann.send(Server.pieces.add(made.id, details_of("Ligeti", "Fanfares", "3:45")))
  made
}

// Ann's program is ready at 16:00, with Regard in reserve and no marks.
pub fn ready_studio() -> Studio {
  made = empty_studio()
  add_reviewed(made, details_of("Chopin", "Étude", "4:00"), [study, slow], is_reserve: false)
  add_reviewed(made, details_of("Beethoven", "Adagio", "6:00"), [slow], is_reserve: false)
  add_reviewed(made, details_of("Ligeti", "Fanfares", "3:30"), [study, modern], is_reserve: false)
  add_reviewed(made, details_of("Schumann", "Träumerei", "2:30"), [slow], is_reserve: false)
  add_reviewed(made, details_of("Messiaen", "Regard", "4:00"), [modern])
  made
}

// Ann plays three pieces, which meet every requirement and last 24:00. The other three are in
// reserve.
pub fn studio_with_shortlist() -> Studio {
  made = empty_studio()
  add_reviewed(made, details_of("Chopin", "Étude", "4:00"), [study, slow], is_reserve: false)
  add_reviewed(made, details_of("Beethoven", "Adagio", "6:00"), [slow], is_reserve: false)
  add_reviewed(made, details_of("Ligeti", "Fanfares", "3:30"), [study, modern])
  add_reviewed(made, details_of("Schumann", "Träumerei", "2:30"), [slow])
  add_reviewed(made, details_of("Messiaen", "Regard", "14:00"), [modern], is_reserve: false)
  add_reviewed(made, details_of("Bach", "Toccata", "7:00"), [])
  made
}

// ## A shorter exam

pub const mazeppa = 1

// The exam asks for a study, and lasts 5 to 10 minutes. Ann's only piece is Mazeppa, at 12:00,
// which Tess has ticked.
pub fn studio_with_mazeppa() -> Studio {
  details = ExamDetails { title: "Piano", min_minutes: 5, max_minutes: 10 }
  made = studio_for(details, [Wording { name: "Study" }])
  made.ann.send(Server.pieces.add(made.id, details_of("Liszt", "Mazeppa", "12:00")))
  tick(made, mazeppa, [study])
  made
}
