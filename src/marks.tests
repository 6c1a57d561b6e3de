import ./description
import ./layout { Layout }
import ./film { Film }
import ./scenes { brisk }

// Car A leaves at 5 with a space to spare, and car B at 7 with none.
const jam = "{brisk}\nfloors 4\ncar 3\ncar 2 floor 4\nparty 2 at 0 to 2\nguests 1 at 0 to 2 bags 1\nguests 1 at 0 to 2 bags 1\nparty 3 at 0 to 2"

test "a caption leads with the commonest reason, and gives way to the next" {
  outcome = comparison.compare(description.parse(jam)).outcomes[1]
  expect schedule(outcome, 4s)[..2] == [
    Caption { floor: 1, car: 0, from: 5s, until: 7s, reasons: [:party, :bags] },
    Caption { floor: 1, car: 1, from: 7s, until: 11s, reasons: [:full] },
  ]
}

// Draws the dots of the party of three.
fn dots_at(time: Duration) -> Text {
  compared = comparison.compare(description.parse(jam))
  layout = Layout(compared)
  film = Film { start: -1m, end: 1h, speed: 1, poster: time, is_still: true }
  stage = Stage(compared, 1, layout, film)
  dots(stage, stage.outcome.journeys[3]).into_text()
}

test "each member of a party has a dot for the latest reason, until they board" {
  expect dots_at(4s) == "" and dots_at(5m) == ""
  expect dots_at(5s).count("<circle") == 3
  expect dots_at(5s).contains(color_of(:party).text())
  expect dots_at(7s).contains(color_of(:full).text())
}
