pub fn length(text: Str) -> Length { Length.read(text) else panic("that isn't a length") }

expect length(each("4:05", "04:05", " 4:05 ", "4'05", "4'05\"", "4’05”")).seconds == 245
expect length(each("12", "12'", "12:00")).seconds == 720
expect length("600:00").seconds == 36_000
expect Length.read(each("", "0", "0:00", ":30", "4:3", "4:60", "4.5", "-4", "1:02:03")) is none
expect Length.read(each("600:01", "9223372036854775807", "99999999999999999999")) is none

// A double mark follows seconds, so none of these is a number of minutes.
expect Length.read(each("45\"", "45”", "4\"30")) is none

expect clock(0) == "0:00" and clock(3_725) == "62:05"

test "a length reads back from how it's written" (any_length: Length) {
  expect Length.read("{any_length}") == any_length
}

// The ways that a musician might write a length, with plain marks.
fn spellings(of: Length) -> List<Text> {
  (minutes, seconds) = (of.seconds / 60, of.seconds % 60)
  var all = List<Text>()
  for mark in [":", "'"] {
    all += ["{minutes}{mark}{seconds.zero_pad(2)}", "{minutes}{mark}{seconds.zero_pad(2)}\""]
    if seconds == 0 { all += ["{minutes}", "{minutes}{mark}"] }
  }

  all
}

test "each spelling of a length is read as that length" (any_length: Length) {
  for text in spellings(any_length) { expect Length.read(text) == any_length }
}

test "a text is only read as a length that it spells" {
  parts: List<Text> = ["4", "30", ":", "'", "’", "\"", "”", ".", " "]
  var texts: List<Text> = [""]
  for _ in 0..5 {
    texts = texts.flat_map(text => parts.map(part => "{text}{part}"))
    for text in texts {
      read = Length.read(text) else continue
      expect spellings(read).has(text.trim().replace("’", "'").replace("”", "\""))
    }
  }
}
