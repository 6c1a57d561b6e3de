// A group's way through a car, as the picture shows it, for guests and porters alike.
import ./group { Group }
import ./history { Event }
import ./hotel { Times }
import ./layout { Layout, Point, Shaft }
import ./load { Load }
import ./track { Track }

pub type Kind = person | bag

// A group's figures go through the doors one after another. This one starts `delay` after the
// first, and takes `step`.
pub data Figure { kind: Kind, seat: Size, delay: Duration, step: Duration }

pub data Move { start: Duration, end: Duration, to: Int }

pub data Route {
  group: Group,
  shaft: Shaft,
  figures: List<Figure>,  // Each person is followed by their own bags.
  steps_in: Duration,
  moves: List<Move>,
  steps_out: Duration,
}

// Returns the route of each group in a run, by its id. `shafts` are those of the run's cars.
pub fn all_in(events: [Event], shafts: [Shaft], times: Times) -> Map<Size, Route> {
  var routes = Map<Size, Route>()
  var cabins = shafts.map(shaft => Cabin { is_taken: List.filled(2 * shaft.columns, false) })
  for event in events {
    edit cabin = cabins[event.car]
    match event.what {
      :boarded(group) => cabin.riders.push(Route {
        group,
        shaft: shafts[event.car],
        figures: seat(group.load, edit cabin.is_taken, times),
        steps_in: event.start,
        moves: [],
        steps_out: event.end,
      })
      :moved(to) => for edit route in cabin.riders {
        route.moves.push(Move { start: event.start, end: event.end, to })
      }
      :alighted(group) => routes[group.id] = cabin.let_out(group, event.start)
      :opened | :closed => {}
    }
  }

  routes
}

// `riders` has the routes so far of those who are aboard. Their `steps_out` is set as they leave.
data Cabin { riders: List<Route> = [], is_taken: List<Bool> }

fn Cabin.let_out(edit self, group: Group, at: Duration) -> Route {
  place = @riders.find_where(route => route.group.id == group.id) else panic("it has stepped in")
  var route = @riders.swap_remove(place)
  for figure in route.figures { @is_taken[figure.seat] = false }
  route.steps_out = at
  route
}

// Gives each figure the first seat that's free.
fn seat(load: Load, edit is_taken: [Bool], times: Times) -> List<Figure> {
  kinds = load.one_by_one().flat_map(one => [Kind.person] + List.filled(one.bags, Kind.bag))
  var figures = List<Figure>(), delay = 0s
  for kind in kinds {
    free = is_taken.find(false) else panic("a car never holds more than its capacity")
    is_taken[free] = true
    step = if kind is :person { times.guest } else { times.bag }
    figures.push(Figure { kind, seat: free, delay, step })
    delay += step
  }

  figures
}

// Guests walk straight from the landing to their seats.
pub fn Route.enter_from_landing(self, edit path: Track, figure: Figure, layout: Layout) {
  start = @steps_in + figure.delay
  path.glide(start, start + figure.step, layout.in_car(@shaft, @group.from, figure.seat).position())
}

// Porters come from the corridor, on the other side of the shafts.
pub fn Route.enter_from_corridor(self, edit path: Track, figure: Figure, layout: Layout) {
  way = layout.passage(@shaft, @group.from)
  goal = layout.in_car(@shaft, @group.from, figure.seat)
  start = @steps_in + figure.delay
  pass_behind(edit path, start, figure.step, way.corridor_end, way.car_end, goal)
}

// The figure moves with the car, and then steps out to `goal`, which is in the corridor.
pub fn Route.ride_to(self, edit path: Track, figure: Figure, layout: Layout, goal: Point) {
  for move in @moves {
    path.glide(move.start, move.end, layout.in_car(@shaft, move.to, figure.seat).position())
  }

  way = layout.passage(@shaft, @group.to)
  start = @steps_out + figure.delay
  pass_behind(edit path, start, figure.step, way.car_end, way.corridor_end, goal)
}

// Walks to one end of a passage, and on from its other end, so that it's never seen in a shaft.
fn pass_behind(
  edit path: Track,
  start: Duration,
  length: Duration,
  entry: Point,
  exit: Point,
  goal: Point,
) {
  halfway = start + length / 2
  path.glide(start, halfway, entry.position())
  path.jump(halfway, exit.position())
  path.glide(halfway, start + length, goal.position())
}
