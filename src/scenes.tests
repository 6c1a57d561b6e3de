// Helpers for tests that tell a short story about a hotel.
import ./description
import ./dispatch { Rule }
import ./simulation { Run }

// Every step takes a second, so that a test's times can be counted by hand.
pub const brisk = "times travel 1 open 1 hold 1 close 1 guest 1 bag 0"

// The scene is a description with `;` between its lines.
pub fn run_scene(rule: Rule, scene: Str) -> Run {
  hotel = description.parse("{brisk}\n{scene.replace(";", "\n")}")
  simulation.run(hotel, hotel.guest_list().groups, rule)
}

// Tells what a car did, as in "open +0 close 2 3 open -0 close". A bare number is a floor that it
// moved to, and +0 and -0 are group 0 stepping in and out.
pub fn story(run: Run, car: Size) -> Text {
  words: List<Text> = run.events.filter(event => event.car == car).map(event => match event.what {
    :opened => "open"
    :closed => "close"
    :moved(floor) => "{floor}"
    :boarded(group) => "+{group.id}"
    :alighted(group) => "-{group.id}"
  })

  words.join(" ")
}
