pub fn length(text: Str) -> Length { Length.read(text) else panic("that isn't a length") }

expect length(each("4:05", "04:05", " 4:05 ", "4'05", "4'05\"", "4’05”")).seconds == 245
expect length(each("12", "12'", "12:00")).seconds == 720
expect length("600:00").seconds == 36_000
expect Length.read(each("", "0", "0:00", ":30", "4:3", "4:60", "4.5", "-4", "1:02:03")) is none
expect Length.read(each("600:01", "9223372036854775807", "99999999999999999999")) is none

// A double mark follows seconds, so none of these is a number of minutes.
expect Length.read(each("45\"", "45”", "4\"30")) is none

expect clock(0) == "0:00" and clock(3_725) == "62:05"

test "a length reads back from how it's written" (any_length: Length) {
  expect Length.read("{any_length}") == any_length
}
