// How long a piece lasts, as musicians write it.

// No piece is longer than the longest exam.
type Seconds = Int where 1 <= it <= 600 * 60

pub data Length { seconds: Seconds }

pub Length is Shown {
  fn text(self) -> Text { clock(@seconds) }
}

pub Length is FromText {
  misfit = "must be minutes and seconds, such as 4:30"

  // Takes 4:30, 4'30", or just 4 for whole minutes.
  fn read(text: Str) -> Length? {
    plain = text.trim().replace("'", ":").replace("’", ":").replace("”", "\"")
    (minutes_text, seconds_text) = plain.cut(':')
    minutes = try minutes_text.parse_digits(10)
    seconds = try read_seconds(seconds_text else "")
    if minutes > 600 { return none }
    Length { seconds: try Seconds.of(Int(minutes) * 60 + seconds) }
  }
}

// Seconds take two digits, since 4:3 could mean 4:03 or 4:30. Their mark may follow.
fn read_seconds(text: Str) -> Int? {
  if text.is_empty() { return 0 }
  digits = text.strip_suffix("\"") else text
  seconds = try digits.parse_digits(10)
  if digits.size == 2 and seconds < 60 { Int(seconds) } else { none }
}

// An hour stays in minutes, as in 62:05, since that's how a jury gives its limits.
pub fn clock(seconds: Int) -> Text { "{seconds / 60}:{(seconds % 60).zero_pad(2)}" }
