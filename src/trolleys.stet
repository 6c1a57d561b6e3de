// Draws the porters and the checked bags. Each is one shape for the whole film, whose path is
// joined up from the rides that it takes.
import markup
import ./crowd { Spot }
import ./figures { Figure }
import ./film { Film }
import ./group { Group, lobby }
import ./hotel { Porters }
import ./layout { Layout }
import ./porter { Porter }
import ./track { Track, faint, visible }

pub const symbols: Html = """
  <g id="porter"><use href="#guest" fill="#1f6b52"/><path d="M-2.8 -15.8v-2.6h5.6v1.6h1.4v1zM-.7 -10.6h1.4v5h-1.4z" fill="#f0b400"/></g>
  <g id="checked"><path d="M-1.3 -9v-2.4h2.6v2.4M-4.5 -2h9" fill="none" stroke="#1f6b52"/><rect x="-3.2" y="-9.2" width="6.4" height="6.6" rx="1.2" fill="#5cb592"/><circle cy="-.8" r="1.2" fill="#1f6b52"/></g>
  """

// One building's porters. `spots` has each one's place before every ride, and after the last.
pub data Staff {
  layout: read Layout,
  film: Film,
  plan: Porters,
  porters: [Porter],
  spots: [List<Spot>],
}

// Returns the figures of each ride as it's called, in the order of the rides' ids.
pub fn Staff.line_up(self) -> List<List<Figure>> {
  var rides = List<(Size, List<Figure>)>()
  for number, porter in @porters {
    for at, ride in porter.rides {
      rides.push((ride.id, @figures_of(ride, @spots[number][at], @spots[number][at + 1])))
    }
  }

  rides.sort_by(((id, _)) => id)
  rides.map(((_, figures)) => figures)
}

// The porter has cell 0. The bag that's dropped next is the last, so the others keep their cells.
fn Staff.figures_of(self, ride: Group, before: Spot, after: Spot) -> List<Figure> {
  List.filled_by(ride.load.spaces(), cell => Figure {
    kind: if cell == 0 { :guest } else { :bag },
    place: Track(ride.arrives, @layout.at_post(ride.from, before, cell).position()),
    post: @layout.at_post(ride.to, after, cell),
  })
}

// `rides` is what `line_up` returned, once the figures have been given their paths.
pub fn Staff.draw(self, rides: [List<Figure>]) -> List<Html> {
  first_id = @porters.filter_map(porter => porter.rides.first()?.id).min() else 0
  List.filled_by(@porters.size, number => {
    own = @porters[number].rides.map(ride => rides[ride.id - first_id])
    "<g><title>Porter {number + 1}</title>{@draw_porter(number, own)}{@draw_bags(number, own)}</g>\n"
  })
}

fn Staff.draw_porter(self, number: Size, rides: [List<Figure>]) -> Html {
  var place = Track(@film.start, @layout.at_post(lobby, @spots[number][0], 0).position())
  for ride in rides { place.append(ride[0].place) }
  @film.follow(place, "<use href=\"#porter\"/>")
}

// A bag is faint until it has been loaded, and goes to the room's door as it's dropped.
fn Staff.draw_bags(self, number: Size, rides: [List<Figure>]) -> List<Html> {
  porter = @porters[number]
  var shapes = List<Html>(), first_ride = 0
  for loading in porter.loadings {
    for cell in reverse 1..=loading.bags {
      delivery = porter.deliveries[shapes.size]
      start = @layout.at_post(lobby, @spots[number][first_ride], cell)
      var place = Track(loading.at, start.position())
      for ride in rides[first_ride..] { place.append((ride.get(cell) else break).place) }
      door = @layout.at_room(delivery.floor)
      place.glide(delivery.at - @plan.drop, delivery.at, door.position())

      var opacity = Track(loading.at, faint)
      loaded = loading.at + @plan.load * cell
      opacity.glide(loaded - @plan.load, loaded, visible)
      shape = @film.follow(opacity, @film.follow(place, "<use href=\"#checked\"/>"))
      shapes.push(@film.during(loading.at, delivery.at, shape))
    }

    home = porter.rides[first_ride..].find_where(ride => ride.to == lobby)
    first_ride += 1 + (home else panic("a round ends in the lobby"))
  }

  shapes
}
