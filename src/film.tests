const film = Film { start: -2s, end: 8s, speed: 4, poster: 3s, is_still: false }

fn slide() -> Track {
  var place = Track(0s, track.position(0, 0))
  place.glide(2s, 4s, track.position(10, 0))
  place
}

test "an animation spans the whole film, and falls back on the poster" {
  expect film.follow(slide(), "x").text()
    == `<g transform="translate(5 0)"><animateTransform attributeName="transform" type="translate"`
      + ` dur="2.5s" repeatCount="indefinite" keyTimes="0;0.2;0.4;0.6;1"`
      + ` values="0 0;0 0;0 0;10 0;10 0"/>x</g>`
}

test "a still has no animation, and leaves out what's absent" {
  still = Film { ..film, is_still: true }
  expect still.follow(slide(), "x").text() == `<g transform="translate(5 0)">x</g>`
  expect still.during(3s, 4s, "x").text() == `<g display="inline">x</g>`
  expect still.during(2s, 3s, "x").text() == ""
}
