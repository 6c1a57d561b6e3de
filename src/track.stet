// How one property of a shape changes over time, as keyframes with straight lines between them.

pub type Property = position | width | opacity | color | presence

// A value holds nothing but numbers, so its text is safe anywhere in a picture.
pub data Value { property: Property, numbers: [F64; 3] }

pub fn position(x: Int, y: Int) -> Value {
  Value { property: :position, numbers: [F64(x), F64(y), 0.0] }
}

// This scales a shape sideways. At 1 it has its full width.
pub fn width(share: F64) -> Value { Value { property: :width, numbers: [share, 1.0, 0.0] } }

pub fn color(red: u8, green: u8, blue: u8) -> Value {
  Value { property: :color, numbers: [F64(red), F64(green), F64(blue)] }
}

pub const hidden = Value { property: :opacity, numbers: [0.0, 0.0, 0.0] }
pub const faint = Value { property: :opacity, numbers: [0.35, 0.0, 0.0] }
pub const visible = Value { property: :opacity, numbers: [1.0, 0.0, 0.0] }

// Unlike a shape that's only hidden, one that's absent doesn't catch the pointer.
pub const absent = Value { property: :presence, numbers: [0.0, 0.0, 0.0] }
pub const present = Value { property: :presence, numbers: [1.0, 0.0, 0.0] }

pub fn Value.text(self) -> Text {
  match @property {
    :position | :width => "{short(@numbers[0], 2)} {short(@numbers[1], 2)}"
    :opacity => short(@numbers[0], 2)
    :presence => if self == absent { "none" } else { "inline" }
    :color => "#{@numbers.map(channel => channel.round().to_int_clamped(0, 255).hex(2)).join("")}"
  }
}

pub fn short(number: F64, places: Int) -> Text { number.to_fixed(places).without_trailing_zeros() }

pub data Key { at: Duration, value: Value }

// The keys are in order of time. Two keys at the same time make a jump.
pub type Track { pub readonly keys: List<Key> }

pub fn Track.new(at: Duration, value: Value) -> Track { Track { keys: [Key { at, value }] } }

pub fn Track.last(self) -> Key { @keys[@keys.size - 1] }

// Keeps the value that it has until `start`, and then changes steadily, to reach `value` at `end`.
pub fn Track.glide(edit self, start: Duration, end: Duration, value: Value) {
  require @last().at <= start <= end, value.property == @last().value.property

  last = @last()
  if value == last.value { return }
  if last.at < start { @keys.push(Key { at: start, value: last.value }) }
  @keys.push(Key { at: end, value })
}

pub fn Track.jump(edit self, at: Duration, value: Value) { @glide(at, at, value) }

// Goes on as `next` does, which begins where this one has stopped.
pub fn Track.append(edit self, next: Track) {
  require @last().at <= next.keys[0].at

  @keys.extend(next.keys)
}

pub fn Track.value_at(self, time: Duration) -> Value {
  done = @keys.partition_point(key => key.at <= time)
  if done == 0 { return @keys[0].value }

  before = @keys[done - 1]
  after = @keys.get(done) else return before.value
  share = (time - before.at).float_seconds() / (after.at - before.at).float_seconds()
  var value = before.value
  for i, edit number in value.numbers { number += (after.value.numbers[i] - number) * share }
  value
}

// Returns a track that stops changing at this time.
pub fn Track.until(self, time: Duration) -> Track {
  Track { keys: @keys.filter(key => key.at < time) + [Key { at: time, value: @value_at(time) }] }
}
