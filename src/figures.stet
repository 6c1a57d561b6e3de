// Draws the guests and their bags. Each is one shape for the whole film, which walks from the
// landing into a car, rides with it and walks off to its room.
import markup
import ./group { Group }
import ./hotel { Times }
import ./journey { Journey }
import ./layout { Point, cell_width }
import ./report
import ./stage { Stage }
import ./track { Track, hidden, visible }
import ./history { Event }

pub const symbols: Html = """
  <g id="guest"><circle cy="-14.6" r="2.7"/><path d="M-3.7 -4.6v-4.4q0 -2.6 2.6 -2.6h2.2q2.6 0 2.6 2.6v4.4h-1.2v4.6h-2v-4h-1v4h-2v-4.6z"/></g>
  <g id="bag"><path d="M-1.3 -7v-3h2.6v3" fill="none" stroke="#6b5636" stroke-width=".8"/><rect x="-3.2" y="-7.2" width="6.4" height="7" rx="1.2" fill="#b99b6b"/></g>
  """

// The same wait has the same color in every picture.
pub const fully_red = 2m

// Guests walk up before their wait starts, and walk away after their ride is over.
const walk_time = 2s

// Returns the color of a guest who arrives at this time and is never collected.
pub fn reddening(arrives: Duration) -> Track {
  var color = Track(arrives, track.color(104, 138, 170))
  color.glide(arrives, arrives + fully_red / 2, track.color(232, 132, 104))
  color.glide(arrives + fully_red / 2, arrives + fully_red, track.color(204, 8, 28))
  color
}

pub type Kind = guest | bag

pub data Figure {
  kind: Kind,
  place: Track,
  seat: Int = 0,
  // A porter and their bags come from the corridor, and this is where they go in the next one.
  post: Point? = none,
}

pub fn draw(stage: Stage, figures: [List<Figure>]) -> List<Html> {
  // Those at the back of a landing are drawn first.
  journeys = stage.outcome.journeys
  back_to_front =
    journeys.map(journey => journey.group.id).sorted_by(id => -stage.spots.guests[id].row)
  back_to_front.map(id => draw_group(stage, journeys[id], figures[id]))
}

fn draw_group(stage: Stage, journey: Journey, figures: [Figure]) -> Html {
  film = stage.film
  arrives = journey.group.arrives
  shapes = figures.map(figure => film.follow(figure.place, match figure.kind {
    :guest => "<use href=\"#guest\"/>"
    :bag => "<use href=\"#bag\"/>"
  }))

  var opacity = Track(film.start, hidden)
  opacity.glide(arrives - walk_time, arrives, visible)
  opacity.glide(journey.delivered, journey.delivered + walk_time, hidden)

  // The story is shown when the pointer is over the group.
  story = report.describe_journey(stage.names[journey.group.id], journey)
  colored = film.follow(reddening(arrives).until(journey.boards), "{shapes}")
  group = film.follow(opacity, "<title>{story}</title>{party_bar(stage, journey)}{colored}")
  "{film.during(arrives - walk_time, journey.delivered + walk_time, group)}\n"
}

// A line under a waiting party shows who insists on riding together.
fn party_bar(stage: Stage, journey: Journey) -> Html {
  group = journey.group
  if group.load.guests == 1 { return "" }

  first = stage.layout.on_landing(group.from, stage.spots.guests[group.id], 0)
  length = (group.load.spaces() - 1) * cell_width + 4
  bar: Html = "<path class=\"party\" d=\"M{first.x + 2} {first.y + 1}h-{length}\"/>"
  stage.film.during(group.arrives, journey.boards, bar)
}

// Returns the figures of each group of guests, which have walked to their places on the landing.
pub fn line_up(stage: Stage) -> List<List<Figure>> {
  stage.outcome.journeys.map(journey => walk_in(stage, journey.group))
}

// Takes the figures through the rides in one run. There's a list of them for each id in it.
pub fn choreograph(edit figures: [List<Figure>], stage: Stage, events: [Event], is_service: Bool) {
  layout = stage.layout
  shafts = layout.bank(is_service)
  var cabins = shafts.map(shaft => Cabin { is_taken: List.filled(2 * shaft.columns, false) })

  for event in events {
    shaft = shafts[event.car]
    edit cabin = cabins[event.car]
    match event.what {
      :boarded(group) => {
        cabin.groups.push(group.id)
        for edit figure in figures[group.id] { figure.seat = cabin.take_seat() }
        way = layout.passage(shaft, group.from)
        file_through(
          edit figures[group.id],
          event.start,
          stage.hotel.times,
          (edit figure, start, end) => {
            goal = layout.in_car(shaft, group.from, figure.seat)
            if figure.post is none {
              figure.walk(start, end, goal)
            } else {
              figure.pass_behind(start, end, way.corridor_end, way.car_end, goal)
            }
          },
        )
      }
      :moved(to) => for id in cabin.groups {
        for edit figure in figures[id] {
          figure.walk(event.start, event.end, layout.in_car(shaft, to, figure.seat))
        }
      }
      :alighted(group) => {
        cabin.groups.retain(id => id != group.id)
        for figure in figures[group.id] { cabin.is_taken[figure.seat] = false }
        way = layout.passage(shaft, group.to)
        file_through(
          edit figures[group.id],
          event.start,
          stage.hotel.times,
          (edit figure, start, end) => {
            goal = figure.post else layout.in_corridor(group.to, figure.seat)
            figure.pass_behind(start, end, way.car_end, way.corridor_end, goal)
          },
        )
      }
      :opened | :closed => {}
    }
  }
}

data Cabin { groups: List<Size> = [], is_taken: List<Bool> }

fn Cabin.take_seat(edit self) -> Size {
  seat = @is_taken.find(false) else panic("a car never holds more than its capacity")
  @is_taken[seat] = true
  seat
}

// Each guest is followed by their own bags.
fn walk_in(stage: Stage, group: Group) -> List<Figure> {
  kinds = group.load.one_by_one().flat_map(one => [Kind.guest] + List.filled(one.bags, Kind.bag))
  List.filled_by(kinds.size, cell => {
    spot = stage.layout.on_landing(group.from, stage.spots.guests[group.id], cell)
    start = track.position(spot.x - 2 * cell_width, spot.y)
    var figure = Figure { kind: kinds[cell], place: Track(stage.film.start, start) }
    figure.walk(group.arrives - walk_time, group.arrives, spot)
    figure
  })
}

// Sends a group's figures through a car's doors, one after another.
fn file_through(
  edit figures: [Figure],
  start: Duration,
  times: Times,
  send: fn(edit Figure, Duration, Duration),
) {
  var now = start
  for edit figure in figures {
    step = if figure.kind is :guest { times.guest } else { times.bag }
    send(edit figure, now, now + step)
    now += step
  }
}

fn Figure.walk(edit self, start: Duration, end: Duration, to: Point) {
  @place.glide(start, end, to.position())
}

// Walks to one end of a passage, and on from its other end, so that it's never seen in a shaft.
fn Figure.pass_behind(
  edit self,
  start: Duration,
  end: Duration,
  entry: Point,
  exit: Point,
  to: Point,
) {
  halfway = start + (end - start) / 2
  @walk(start, halfway, entry)
  @walk(halfway, halfway, exit)
  @walk(halfway, end, to)
}
