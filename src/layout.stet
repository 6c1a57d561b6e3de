// Where things are in one building's cutaway, in pixels from its top left corner. From the left, a
// floor has its number, its landing, the shafts and a corridor to the rooms, which is wider if
// porters stand in it. All the buildings in a picture share one layout, which has room for the
// worst crowd in any of them.
import ./comparison { Comparison }
import ./crowd { Spot, Stay }
import ./group { lobby }
import ./hotel { CarPlan }
import ./posts
import ./track

// A guest or a bag takes one cell.
pub const cell_width = 9
pub const row_depth = 21
pub const car_height = 46
pub const roof_height = 22
pub const label_width = 22

const min_columns = 24
const min_post_columns = 11
const min_floor_height = 52
const headroom = 22  // above the back row of a landing, for a caption
const shaft_gap = 6
const rooms_width = 34  // the end of the corridor, where guests walk off

pub data Point { x: Int, y: Int }

pub fn Point.position(self) -> track.Value { track.position(@x, @y) }

// `number` counts the shafts of both kinds, from the left.
pub data Shaft { number: Size, car: CarPlan, is_service: Bool, left: Int, width: Int, columns: Int }
pub data Floor { top: Int, level: Int, rows: Int }  // Guests and cars stand on `level`.

// Where people stand in one building, while they aren't in a car.
pub data Spots {
  guests: List<Spot>,         // on the landings, for each group
  porters: List<List<Spot>>,  // in the corridors, before each of their rides and after the last
}

pub type Layout {
  pub readonly shafts: List<Shaft>,
  pub readonly landing_right: Int,
  pub readonly corridor_left: Int,
  pub readonly width: Int,
  pub readonly spots: List<Spots>,  // for each rule's building
  floors: List<Floor>,              // from the top down
}

pub fn Layout.new(comparison: Comparison) -> Layout {
  columns = landing_columns(comparison)
  landing_right = label_width + (columns + 1) * cell_width

  var shafts = List<Shaft>(), right = landing_right
  for number, (car, is_service) in comparison.hotel.cars_by_letter() {
    car_columns = car.spaces.ceil_div(2)  // Riders stand in two rows.
    width = max(car_columns, 2) * cell_width + 10
    shafts.push(Shaft {
      number,
      car,
      is_service,
      left: right + shaft_gap,
      width,
      columns: car_columns,
    })

    right += shaft_gap + width
  }

  stays = comparison.outcomes.map(outcome => {
    run = outcome.porters_run()
    posts.stays(posts.shown(run, comparison.hotel.porter_count()), run.events)
  })

  post_columns = post_columns_for(stays)
  spots = List.filled_by(comparison.outcomes.size, rule => Spots {
    guests: crowd.spots(comparison.outcomes[rule].journeys, columns, comparison.hotel.times),
    porters: posts.spots(stays[rule], post_columns),
  })

  var floors = List<Floor>(), top = roof_height
  for rows in rows_needed(comparison, spots, stays).reversed() {
    level = top + max(min_floor_height, rows * row_depth + headroom)
    floors.push(Floor { top, level, rows })
    top = level
  }

  Layout {
    shafts,
    landing_right,
    corridor_left: right,
    width: right + post_columns * cell_width + rooms_width,
    spots,
    floors,
  }
}

// A landing is wide enough for any group, and grows with the crowd so that it isn't too deep.
fn landing_columns(comparison: Comparison) -> Size {
  var columns = min_columns
  for group in comparison.guests.groups { columns = max(columns, group.load.spaces()) }
  for outcome in comparison.outcomes {
    for count in crowd.headcounts(outcome.journeys) {
      columns = max(columns, (4 * count.guests).isqrt())
    }
  }

  columns
}

// A corridor does the same for porters. `stays` has each building's.
fn post_columns_for(stays: [List<List<Stay>>]) -> Size {
  var columns = 0
  for porters in stays {
    widest = porters.flat_map(own => own.map(stay => stay.cells)).max() else continue
    columns = max(max(columns, min_post_columns), max(widest, (4 * widest * porters.size).isqrt()))
  }

  columns
}

// Returns a number for each floor, from the lobby up. `spots` and `stays` have each building's.
fn rows_needed(comparison: Comparison, spots: [Spots], stays: [List<List<Stay>>]) -> List<Int> {
  var rows = List.filled(comparison.hotel.floors, 1)
  for rule, taken in spots {
    for id, spot in taken.guests {
      edit needed = rows[comparison.guests.groups[id].from - lobby]
      needed = max(needed, spot.row + 1)
    }

    for porter, own in taken.porters {
      for at, spot in own {
        floor = stays[rule][porter][at].floor
        desk_rows = if floor == lobby { 1 } else { 0 }
        rows[floor - lobby] = max(rows[floor - lobby], spot.row + 1 + desk_rows)
      }
    }
  }

  rows
}

// Returns the shafts of one kind, as a run of those cars numbers them.
pub fn Layout.bank(self, is_service: Bool) -> List<Shaft> {
  @shafts.filter(shaft => shaft.is_service == is_service)
}

pub fn Layout.floor(self, number: Int) -> Floor { @floors[@floors.size - 1 - (number - lobby)] }

pub fn Layout.ground(self) -> Int { @floor(lobby).level }

// Where the feet go in one of a waiting group's cells. Every other row is set off by half a cell.
pub fn Layout.on_landing(self, floor: Int, spot: Spot, cell: Int) -> Point {
  Point {
    x: @landing_right - (spot.column + cell) * cell_width - 4 - spot.row % 2 * 4,
    y: @floor(floor).level - 4 - spot.row * row_depth,
  }
}

// Where the feet go in one of a car's cells. The front row comes first.
pub fn Layout.in_car(self, shaft: Shaft, floor: Int, cell: Int) -> Point {
  Point {
    x: shaft.left + 9 + cell % shaft.columns * cell_width,
    y: @floor(floor).level - 4 - cell / shaft.columns * row_depth,
  }
}

// The way between a car and the corridor goes behind any other shafts. These are its two ends.
pub data Passage { car_end: Point, corridor_end: Point }

pub fn Layout.passage(self, shaft: Shaft, floor: Int) -> Passage {
  y = @floor(floor).level - 4
  Passage {
    car_end: Point { x: shaft.left + shaft.width - 5, y },
    corridor_end: Point { x: @corridor_left + 5, y },
  }
}

// Where the feet go in one of a porter's cells in the corridor.
pub fn Layout.at_post(self, floor: Int, spot: Spot, cell: Int) -> Point {
  Point {
    x: @corridor_left + 10 + (spot.column + cell) * cell_width,
    y: @floor(floor).level - 4 - spot.row * row_depth,
  }
}

pub fn Layout.at_room(self, floor: Int) -> Point {
  Point { x: @width - 15, y: @floor(floor).level - 6 }
}

// Where a rider from this cell of a car goes. Neighbors get different places.
pub fn Layout.in_corridor(self, floor: Int, cell: Int) -> Point {
  Point { x: @width - 7 - cell % 4 * 7, y: @floor(floor).level - 4 }
}
