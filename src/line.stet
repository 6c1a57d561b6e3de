// One line of a description, such as "party 4 at 0:30 to 6 named the Okafors".
import ./clock

// What's wrong with a description. `line` is none if something is missing from all of it.
pub data Mistake { line: Int?, message: Text }

// After its keyword, a line has pairs of a name and a value. Each is removed as it's read, so
// whatever is left at the end is a word that the line shouldn't have.
pub type Line {
  pub readonly number: Int,
  pub readonly keyword: Text,
  unread: Map<Text, Text>,
  left_out: List<Setting> = [],  // those that were asked for, and weren't there
  is_name_checked: Bool = false,
}

// One of those pairs. `text` is none if the line doesn't give it.
pub type Setting { line: Int, name: Text, pub readonly text: Text?, takes_range: Bool }

// Returns none for a blank line or a comment.
pub fn parse(number: Int, text: Str) -> Line? {
  words = text.words().list()
  keyword = try words.first()
  if keyword.starts_with("#") { return none }

  // Apart from `times`, a keyword has a value of its own, as in "floors 9".
  var line = Line { number, keyword, unread: Map() }, at = if keyword == "times" { 1 } else { 0 }
  while at < words.size {
    name = words[at]
    if at + 1 == words.size { fail line.mistake("`{name}` needs a value after it") }
    if line.unread.has(name) { fail line.mistake("`{name}` is given twice") }

    end = if name is "hotel" | "named" { words.size } else { at + 2 }
    line.unread[name] = words[at + 1..end].join(" ")
    at = end
  }

  line
}

pub fn Line.mistake(self, message: Str) -> Mistake { Mistake { line: @number, message } }

pub fn Line.setting(edit self, name: Str, takes_range: Bool = false) -> Setting {
  require not @is_name_checked

  result = Setting { line: @number, name, text: @unread.swap_remove(name), takes_range }
  if result.text is none { @left_out.push(result) }
  result
}

// A name takes the rest of its line, so it would swallow any setting that came after it. This looks
// for those that were asked for and left out, so no more can be asked for afterward.
pub fn Line.expect_name_last(edit self, named: Setting) {
  @is_name_checked = true
  name = named.text else return
  words = name.words().list()
  for at in 1..words.size {
    word = words[at - 1]
    if @left_out.any(setting => setting.name == word and setting.could_be(words[at])) {
      fail @mistake("`named` has to come last, but `{word}` follows it")
    }
  }
}

pub fn Line.expect_end(self) {
  if @unread.keys().first() is some(name) { fail @mistake("a `{@keyword}` line has no `{name}`") }
}

// `fault` follows the setting's name, as in "is missing".
pub fn Setting.mistake(self, fault: Str) -> Mistake {
  Mistake { line: @line, message: "`{@name}` {fault}" }
}

pub fn Setting.missing(self) -> Mistake { @mistake("is missing") }

pub fn Setting.count(self, low: Int, high: Int) -> Int? {
  text = try @text
  if text.to_int() is some(number) and low <= number <= high { return number }
  fail @mistake("has to be a whole number from {low} to {high}, not `{text}`")
}

pub fn Setting.range(self, low: Int, high: Int) -> (Int, Int)? {
  require @takes_range

  text = try @text
  (start, end) = ends_of(text)
  if start.to_int() is some(first) and end.to_int() is some(last) and low <= first <= last <= high {
    return (first, last)
  }

  fail @mistake(
    "has to be a whole number from {low} to {high}, or two with a hyphen and the lower first, not `{text}`"
  )
}

pub fn Setting.time(self, longest: Duration) -> Duration? {
  text = try @text
  if clock.parse(text) is some(time) and time <= longest { return time }
  fail @mistake("has to be a time such as 2.5 or 1:30, up to {clock.show(longest)}, not `{text}`")
}

// Whether the word is written as a value, even one that's too large or in the wrong order.
fn Setting.could_be(self, word: Str) -> Bool {
  if is_whole_number(word) or clock.is_time(word) { return true }
  (start, end) = ends_of(word)
  @takes_range and is_whole_number(start) and is_whole_number(end)
}

// Returns the two ends of a range such as 5-7. A single number is both.
fn ends_of(word: Str) -> (Str, Str) {
  hyphen = 1 + (word.bytes[1..].find('-') else return (word, word))  // One at the start is a sign.
  (word[..hyphen], word[hyphen + 1..])
}

fn is_whole_number(word: Str) -> Bool {
  _ = word.parse_int() catch reason { return reason is not :malformed }
  true
}

test "a name runs to the end of its line" {
  var line = parse(1, "  party 4\tto 6 named The  Okafors to 9") else panic("it isn't blank")
  expect line.setting("party").count(1, 9) == 4 and line.setting("to").count(1, 9) == 6
  expect line.setting("bags").count(0, 9) is none
  expect line.expect_end() fails Mistake { line: 1, message: "a `party` line has no `named`" }
  expect line.setting("named").text == "The Okafors to 9"
  line.expect_end()
}

expect parse(1, " ") is none and parse(1, " # a comment") is none
expect parse(7, "party 4 to") fails Mistake { line: 7, message: "`to` needs a value after it" }
expect parse(7, "party 4 to 2 to 3") fails Mistake { line: 7, message: "`to` is given twice" }
