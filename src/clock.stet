// Times as people write them: 45, 2.5, 1:30 or 9:15:00.

// Reads seconds, with up to three decimal places, after optional hours and minutes. Returns none
// for anything else, or for a time that's too long for a Duration.
pub fn parse(text: Str) -> Duration? {
  (whole, fraction) = text.cut('.')
  parts = whole.split(':').list()
  if parts.size > 3 { return none }

  var seconds = 0
  for position, part in parts {
    number = try Int.of(try part.to_u64())
    if position > 0 and (part.size != 2 or number >= 60) { return none }
    seconds = try (try seconds.checked_mul(60)).checked_add(number)
  }

  time = try Duration.checked_from_micros(try seconds.checked_mul(1_000_000))
  digits = fraction else return time
  if not (1 <= digits.size <= 3) { return none }
  time + Duration.from_ms(Int(try digits.pad_end(3, '0').to_u64()))
}

pub fn nearest_second(time: Duration) -> Int { (time + 500ms).seconds() }

// Writes a time to the nearest second, as 0:07, 12:30 or 1:02:03.
pub fn show(time: Duration) -> Text {
  seconds = nearest_second(time)
  minutes = seconds / 60
  tail = (seconds % 60).zero_pad(2)
  if minutes < 60 { return "{minutes}:{tail}" }
  "{minutes / 60}:{(minutes % 60).zero_pad(2)}:{tail}"
}

expect parse("90") == 90s and parse("2.5") == 2500ms and parse("0.125") == 125ms
expect parse("1:30") == 90s and parse("9:15:00.5") == 9h + 15m + 500ms
expect show(7499ms) == "0:07" and show(59500ms) == "1:00" and show(1h + 2m + 3s) == "1:02:03"

test "what isn't a time is refused" {
  text = each("", "-1", "1:5", "1:60", ":30", "1.", ".5", "1.2345", "1:00:00:00", "2s", "1e3")
  expect parse(text) is none
}

test "a huge time is refused" {
  expect parse(each("9999999999999", "9".repeat(19)[..])) is none
}

test "a time that's shown reads back" (seconds: u32) {
  time = Duration.from_seconds(seconds)
  expect parse(show(time)) == time
}
