// Times as people write them: 45, 2.5, 1:30 or 9:15:00.

// Whether the text is written as a time, however long: seconds, with up to three decimal places,
// after optional hours and minutes.
pub fn is_time(text: Str) -> Bool {
  (whole, fraction) = text.cut('.')
  if fraction is some(digits) and not (is_digits(digits) and digits.size <= 3) { return false }

  parts = whole.split(':').list()
  1 <= parts.size <= 3
    and parts.all(is_digits)
    and parts[1..].all(part => part.size == 2 and part < "60")
}

fn is_digits(text: Str) -> Bool {
  not text.is_empty() and text.bytes.all(byte => byte.is_digit())
}

// Returns none for what isn't a time, or for a time that's too long for a Duration.
pub fn parse(text: Str) -> Duration? {
  if not is_time(text) { return none }

  (whole, fraction) = text.cut('.')
  var seconds = 0
  for part in whole.split(':') {
    seconds = try (try seconds.checked_mul(60)).checked_add(try part.to_int())
  }

  time = try Duration.checked_from_micros(try seconds.checked_mul(1_000_000))
  digits = fraction else return time
  time + Duration.from_ms(Int(try digits.pad_end(3, '0').to_u64()))
}

pub fn nearest_second(time: Duration) -> Int { (time + 500ms).seconds() }

// Writes a time to the nearest second, as 0:07, 12:30 or 1:02:03.
pub fn show(time: Duration) -> Text {
  seconds = nearest_second(time)
  minutes = seconds / 60
  tail = (seconds % 60).zero_pad(2)
  if minutes < 60 { return "{minutes}:{tail}" }
  "{minutes / 60}:{(minutes % 60).zero_pad(2)}:{tail}"
}

expect parse("90") == 90s and parse("2.5") == 2500ms and parse("0.125") == 125ms
expect parse("1:30") == 90s and parse("9:15:00.5") == 9h + 15m + 500ms
expect show(7499ms) == "0:07" and show(59500ms) == "1:00" and show(1h + 2m + 3s) == "1:02:03"

test "what isn't a time is refused" {
  text = each("", "-1", "1:5", "1:60", ":30", "1.", ".5", "1.2345", "1:00:00:00", "2s", "1e3")
  expect not is_time(text) and parse(text) is none
}

test "a huge time is refused" {
  text = "9".repeat(each(13, 19))
  expect is_time(text) and parse(text) is none
}

test "a time that's shown reads back" (seconds: u32) {
  time = Duration.from_seconds(seconds)
  expect parse(show(time)) == time
}
