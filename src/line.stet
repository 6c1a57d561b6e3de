// One line of a description, such as "party 4 at 0:30 to 6 named the Okafors".
import ./clock

// What's wrong with a description. `line` is none if something is missing from all of it.
pub data Mistake { line: Int?, message: Text }

// After its keyword, a line has pairs of a name and a value. Each is removed as it's read, so
// whatever is left at the end is a word that the line shouldn't have.
pub type Line { pub readonly number: Int, pub readonly keyword: Text, unread: Map<Text, Text> }

// Returns none for a blank line or a comment.
pub fn parse(number: Int, text: Str) -> Line? {
  words = text.words().list()
  keyword = try words.first()
  if keyword.starts_with("#") { return none }

  // Apart from `times`, a keyword has a value of its own, as in "floors 9".
  var line = Line { number, keyword, unread: Map() }, at = if keyword == "times" { 1 } else { 0 }
  while at < words.size {
    name = words[at]
    if at + 1 == words.size { fail line.mistake("`{name}` needs a value after it") }
    if line.unread.has(name) { fail line.mistake("`{name}` is given twice") }

    end = if name is "hotel" | "named" { words.size } else { at + 2 }
    line.unread[name] = words[at + 1..end].join(" ")
    at = end
  }

  line
}

pub fn Line.mistake(self, message: Str) -> Mistake { Mistake { line: @number, message } }

pub fn Line.missing(self, name: Str) -> Mistake { @mistake("`{name}` is missing") }

pub fn Line.text(edit self, name: Str) -> Text? { @unread.swap_remove(name) }

pub fn Line.count(edit self, name: Str, low: Int, high: Int) -> Int? {
  text = try @text(name)
  if text.to_int() is some(number) and low <= number <= high { return number }
  fail @mistake("`{name}` has to be a whole number from {low} to {high}, not `{text}`")
}

// Returns the two ends of a range such as 5-7. A single number is both.
pub fn Line.range(edit self, name: Str, low: Int, high: Int) -> (Int, Int)? {
  text = try @text(name)
  (before, after) = text.cut('-')
  if before.to_int() is some(first)
      and (after else before).to_int() is some(last)
      and low <= first <= last <= high {
    return (first, last)
  }

  fail @mistake(
    "`{name}` has to be a whole number from {low} to {high}, or two with a hyphen and the lower first, not `{text}`"
  )
}

pub fn Line.time(edit self, name: Str, longest: Duration) -> Duration? {
  text = try @text(name)
  if clock.parse(text) is some(time) and time <= longest { return time }
  fail @mistake(
    "`{name}` has to be a time such as 2.5 or 1:30, up to {clock.show(longest)}, not `{text}`"
  )
}

// A name takes the rest of its line, so it would swallow any of these settings that came after it.
// Call this before they're read, while the line still knows which ones it gave. `ranges` are
// those of them that also take a range.
pub fn Line.expect_name_last(self, settings: [Text], ranges: [Text] = []) {
  name = @unread.get("named") else return
  words = name.words().list()
  for at in 1..words.size {
    word = words[at - 1]
    if not settings.has(word) or @unread.has(word) { continue }
    if is_value(words[at]) or (ranges.has(word) and is_range(words[at])) {
      fail @mistake("`named` has to come last, but `{word}` follows it")
    }
  }
}

// Whether the word is written as a whole number or a time, in range or not.
fn is_value(word: Str) -> Bool { is_whole_number(word) or clock.is_time(word) }

// Whether the word is two whole numbers with a hyphen between them, of any size and in any order.
fn is_range(word: Str) -> Bool {
  hyphen = 1 + (word.bytes[1..].find('-') else return false)  // One at the start is a sign.
  is_whole_number(word[..hyphen]) and is_whole_number(word[hyphen + 1..])
}

fn is_whole_number(word: Str) -> Bool {
  _ = word.parse_int() catch reason { return reason is not :malformed }
  true
}

pub fn Line.expect_end(self) {
  if @unread.keys().first() is some(name) { fail @mistake("a `{@keyword}` line has no `{name}`") }
}

test "a name runs to the end of its line" {
  var line = parse(1, "  party 4\tto 6 named The  Okafors to 9") else panic("it isn't blank")
  expect line.count("party", 1, 9) == 4 and line.count("to", 1, 9) == 6
  expect line.count("bags", 0, 9) is none
  expect line.expect_end() fails Mistake { line: 1, message: "a `party` line has no `named`" }
  expect line.text("named") == "The Okafors to 9"
  line.expect_end()
}

expect parse(1, " ") is none and parse(1, " # a comment") is none
expect parse(7, "party 4 to") fails Mistake { line: 7, message: "`to` needs a value after it" }
expect parse(7, "party 4 to 2 to 3") fails Mistake { line: 7, message: "`to` is given twice" }
