test "a track holds, glides and jumps" {
  var track = Track(0s, position(0, 10))
  track.glide(2s, 6s, position(10, 30))
  track.jump(8s, position(-5, 0))

  texts = [-1s, 2s, 3s, 7999ms, 8s, 1h].map(time => track.value_at(time).text())
  expect texts == ["0 10", "0 10", "2.5 15", "10 30", "-5 0", "-5 0"]
}

test "a change to the same value adds no keys" {
  var track = Track(0s, hidden)
  track.jump(1s, hidden)
  expect track.keys.size == 1
}

expect color(0, 16, 255).text() == "#0010ff"
expect width(0.5).text() == "0.5 1" and visible.text() == "1"

test "a track can be stopped partway through a glide" {
  var place = Track(0s, position(0, 0))
  place.glide(0s, 4s, position(8, 0))
  expect [1s, 3s, 9s].map(time => place.until(3s).value_at(time).text()) == ["2 0", "6 0", "6 0"]
}
