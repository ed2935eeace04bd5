// What the chair decides about an exam. Everyone who is signed in may read all of it.
import time

// A form shows the message that follows each `where`.
pub type ExamTitle = Text
  where not it.is_blank() and it.char_count() <= 100, "Enter a title of up to 100 characters."

pub type Instructions = Text
  where it.char_count() <= 2_000, "Keep the instructions to 2,000 characters."

pub type Minutes = Int where 1 <= it <= 600, "Enter whole minutes, from 1 to 600."

pub data ExamDetails {
  title: ExamTitle,
  date: time.Date? = none,
  min_minutes: Minutes? = none,
  max_minutes: Minutes? = none,
  instructions: Instructions = "",
} where are_in_order(min_minutes, max_minutes), "The shortest time can't be over the longest."

fn are_in_order(shortest: Minutes?, longest: Minutes?) -> Bool {
  (some(low), some(high)) = (shortest, longest) else return true
  low <= high
}

// Describes the playing time that the jury allows, or returns none if any will do.
pub fn ExamDetails.time_limits(self) -> Text? {
  match (@min_minutes, @max_minutes) {
    (some(low), some(high)) => "{low} to {high} min"
    (some(low), none) => "at least {low} min"
    (none, some(high)) => "up to {high} min"
    (none, none) => none
  }
}

// This is several times what any jury asks for. It bounds the work of matching.
pub const max_requirements = 24

pub type RequirementName = Text
  where not it.is_blank() and it.char_count() <= 60, "Enter a name of up to 60 characters."

pub type Guidance = Text where it.char_count() <= 300, "Keep the guidance to 300 characters."

pub data Wording { name: RequirementName, guidance: Guidance = "" }

pub data Requirement { key id: Int, wording: Wording }
