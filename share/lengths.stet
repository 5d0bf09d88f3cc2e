// How long a version lasts, or a tune may. Sums of lengths can be longer than any one, so they're
// plain numbers of seconds.

pub data Length { seconds: Int } where 1 <= seconds <= 15 * 60

pub Length is Shown {
  fn text(self) -> Text { shown(@seconds) }
}

pub Length is FromText {
  misfit = "must be minutes and two digits of seconds, from 0:01 to 15:00"

  fn read(text: Str) -> Length? {
    (minutes, some(seconds)) = text.trim().cut(':') else return none
    if minutes.size > 2 or seconds.size != 2 { return none }
    (whole, part) = (try minutes.parse_digits(10), try seconds.parse_digits(10))
    total = 60 * whole + part
    if part < 60 and 1 <= total <= 15 * 60 { Length { seconds: total } } else { none }
  }
}

pub fn shown(seconds: Int) -> Text { "{seconds / 60}:{(seconds % 60).zero_pad(2)}" }

expect shown(0) == "0:00" and shown(65) == "1:05" and shown(27_000) == "450:00"

test "every length from 0:01 to 15:00 reads back as it's shown" {
  for seconds in 1..=900 { expect Length.read(shown(seconds))?.seconds == seconds }
}

test "a stopwatch's leading zero and a phone's spaces are let through" {
  expect Length.read(each("04:05", " 4:05 "))?.seconds == 245
}

test "anything else is refused" {
  for text in ["0:00", "15:01", "1:60", "1:5", "90", "-1:00"] { expect Length.read(text) is none }
  for text in ["", ":30", "1:", "-0:30", "+1:00", "1:-5", "1:005", "1:00:00", "1.30", "1 :30"] {
    expect Length.read(text) is none
  }

  expect Length.read("999999999999999999:00") is none
}
