// The pieces of a program. Whoever may see a program is sent its pieces whole, so don't put
// anything here that its student shouldn't read.
import ./playing_time { Length }

// This is several times the longest recital. It bounds the work of matching.
pub const max_pieces = 40

pub type Composer = Text
  where not it.is_blank() and it.char_count() <= 80, "Enter a composer, in up to 80 characters."

pub type PieceTitle = Text
  where not it.is_blank() and it.char_count() <= 160, "Enter a title of up to 160 characters."

pub data PieceDetails { composer: Composer, title: PieceTitle, length: Length }

pub data Piece { key id: Int, details: PieceDetails }

pub fn Piece.name(self) -> Text { "{@details.composer}, {@details.title}" }
