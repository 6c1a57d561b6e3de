// Draws the guests and their bags. Each is one shape for the whole film, which walks from the
// landing into a car, rides with it and walks off to its room.
import markup
import ./journey { Journey }
import ./layout { cell_width }
import ./report
import ./route { Route }
import ./stage { Stage }
import ./track { Track, hidden, visible }

pub const symbols: Html = """
  <g id="guest"><circle cy="-14.6" r="2.7"/><path d="M-3.7 -4.6v-4.4q0 -2.6 2.6 -2.6h2.2q2.6 0 2.6 2.6v4.4h-1.2v4.6h-2v-4h-1v4h-2v-4.6z"/></g>
  <g id="bag"><path d="M-1.3 -7v-3h2.6v3" fill="none" stroke="#6b5636" stroke-width=".8"/><rect x="-3.2" y="-7.2" width="6.4" height="7" rx="1.2" fill="#b99b6b"/></g>
  """

// The same wait has the same color in every picture.
pub const fully_red = 2m

// Guests walk up before their wait starts, and walk away after their ride is over.
const walk_time = 2s

// Returns the color of a guest who arrives at this time and is never collected.
pub fn reddening(arrives: Duration) -> Track {
  var color = Track(arrives, track.color(104, 138, 170))
  color.glide(arrives, arrives + fully_red / 2, track.color(232, 132, 104))
  color.glide(arrives + fully_red / 2, arrives + fully_red, track.color(204, 8, 28))
  color
}

pub fn draw(stage: Stage) -> List<Html> {
  // Those at the back of a landing are drawn first.
  journeys = stage.outcome.journeys
  back_to_front =
    journeys.map(journey => journey.group.id).sorted_by(id => -stage.spots.guests[id].row)
  back_to_front.map(id => draw_group(stage, journeys[id]))
}

fn draw_group(stage: Stage, journey: Journey) -> Html {
  film = stage.film
  arrives = journey.group.arrives
  route = stage.guests_route(journey.group)
  var shapes = List<Html>()
  for cell, figure in route.figures {
    shapes.push(film.follow(path_of(stage, route, cell), match figure.kind {
      :person => "<use href=\"#guest\"/>"
      :bag => "<use href=\"#bag\"/>"
    }))
  }

  var opacity = Track(film.start, hidden)
  opacity.glide(arrives - walk_time, arrives, visible)
  opacity.glide(journey.delivered, journey.delivered + walk_time, hidden)

  // The story is shown when the pointer is over the group.
  story = report.describe_journey(stage.names[journey.group.id], journey)
  colored = film.follow(reddening(arrives).until(journey.boards), "{shapes}")
  group = film.follow(opacity, "<title>{story}</title>{party_bar(stage, journey)}{colored}")
  "{film.during(arrives - walk_time, journey.delivered + walk_time, group)}\n"
}

// Returns where the guest or the bag in one of a group's cells goes, from first to last.
fn path_of(stage: Stage, route: Route, cell: Size) -> Track {
  Stage { layout, film, spots, .. } = stage
  (group, figure) = (route.group, route.figures[cell])
  spot = layout.on_landing(group.from, spots.guests[group.id], cell)

  var path = Track(film.start, track.position(spot.x - 2 * cell_width, spot.y))
  path.glide(group.arrives - walk_time, group.arrives, spot.position())
  route.enter_from_landing(edit path, figure, layout)
  route.ride_to(edit path, figure, layout, layout.in_corridor(group.to, figure.seat))
  path
}

// A line under a waiting party shows who insists on riding together.
fn party_bar(stage: Stage, journey: Journey) -> Html {
  group = journey.group
  if group.load.guests == 1 { return "" }

  first = stage.layout.on_landing(group.from, stage.spots.guests[group.id], 0)
  length = (group.load.spaces() - 1) * cell_width + 4
  bar: Html = "<path class=\"party\" d=\"M{first.x + 2} {first.y + 1}h-{length}\"/>"
  stage.film.during(group.arrives, journey.boards, bar)
}
