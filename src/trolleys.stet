// Draws the porters and the checked bags. Each is one shape for the whole film, whose path is
// joined up from the rides that it takes.
import markup
import ./group { lobby }
import ./hotel { Porters }
import ./stage { Stage }
import ./track { Track, faint, visible }

pub const symbols: Html = """
  <g id="porter"><use href="#guest" fill="#1f6b52"/><path d="M-2.8 -15.8v-2.6h5.6v1.6h1.4v1zM-.7 -10.6h1.4v5h-1.4z" fill="#f0b400"/></g>
  <g id="checked"><path d="M-1.3 -9v-2.4h2.6v2.4M-4.5 -2h9" fill="none" stroke="#1f6b52"/><rect x="-3.2" y="-9.2" width="6.4" height="6.6" rx="1.2" fill="#5cb592"/><circle cy="-.8" r="1.2" fill="#1f6b52"/></g>
  """

pub fn draw(stage: Stage) -> List<Html> {
  plan = stage.hotel.porters else return []
  List.filled_by(stage.porters.size, number => {
    rides = List.filled_by(stage.porters[number].rides.size, at => paths_on_ride(stage, number, at))
    porter = draw_porter(stage, number, rides)
    bags = draw_bags(stage, plan, number, rides)
    "<g><title>Porter {number + 1}</title>{porter}{bags}</g>\n"
  })
}

// Returns a path for each cell, from the porter's spot before this ride to their spot after it. The
// porter has cell 0. The bag that's dropped next is the last, so the others keep their cells.
fn paths_on_ride(stage: Stage, number: Size, at: Size) -> List<Track> {
  layout = stage.layout
  ride = stage.porters[number].rides[at]
  route = stage.porters_route(ride)
  spots = stage.spots.porters[number]
  List.filled_by(route.figures.size, cell => {
    figure = route.figures[cell]
    var path = Track(ride.arrives, layout.at_post(ride.from, spots[at], cell).position())
    route.enter_from_corridor(edit path, figure, layout)
    route.ride_to(edit path, figure, layout, layout.at_post(ride.to, spots[at + 1], cell))
    path
  })
}

// `rides` has the paths on each of this porter's rides.
fn draw_porter(stage: Stage, number: Size, rides: [List<Track>]) -> Html {
  start = stage.layout.at_post(lobby, stage.spots.porters[number][0], 0)
  var place = Track(stage.film.start, start.position())
  for paths in rides { place.append(paths[0]) }
  stage.film.follow(place, "<use href=\"#porter\"/>")
}

// A bag is faint until it has been loaded, and goes to the room's door as it's dropped.
fn draw_bags(stage: Stage, plan: Porters, number: Size, rides: [List<Track>]) -> List<Html> {
  Stage { layout, film, .. } = stage
  porter = stage.porters[number]
  var shapes = List<Html>(), rides_done = 0
  for loading in porter.loadings {
    for cell in reverse 1..=loading.bags {
      delivery = porter.deliveries[shapes.size]
      start = layout.at_post(lobby, stage.spots.porters[number][rides_done], cell)
      var place = Track(loading.at, start.position())
      for paths in rides[rides_done..] { place.append(paths.get(cell) else break) }
      door = layout.at_room(delivery.floor)
      place.glide(delivery.at - plan.drop, delivery.at, door.position())

      var opacity = Track(loading.at, faint)
      loaded = loading.at + plan.load * cell
      opacity.glide(loaded - plan.load, loaded, visible)
      shape = film.follow(opacity, film.follow(place, "<use href=\"#checked\"/>"))
      shapes.push(film.during(loading.at, delivery.at, shape))
    }

    home = porter.rides[rides_done..].find_where(ride => ride.to == lobby)
    rides_done += 1 + (home else panic("a round ends in the lobby"))
  }

  shapes
}
