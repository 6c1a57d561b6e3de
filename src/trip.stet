// What a car has promised to do: carry its riders, and fetch the groups that are booked on it.
import ./car { Car }
import ./group { Direction, Group }

part proofs/trip

pub type Trip {
  floor: Int,
  has_riders: Bool,
  is_leaving: Bool,        // Its doors have shut on its riders, and won't open again on this floor.
  pub readonly room: Int,  // Spaces are set aside for a group as soon as it's booked.
  directions: Set<Direction>,
  destinations: Set<Int>,

  // The car's own floor and its callers' floors reach from the one to the other.
  lowest: Int,
  highest: Int,
}

pub fn Trip.new(car: Car, is_leaving: Bool) -> Trip {
  claim every floor: Int {
    result.stops_at(floor) == any rider in car.riders { rider.to == floor }
  }

  Trip {
    floor: car.floor,
    has_riders: not car.riders.is_empty(),
    is_leaving,
    room: car.room(),
    directions: Set.of(car.riders.map(rider => rider.direction())),
    destinations: Set.of(car.riders.map(rider => rider.to)),
    lowest: car.floor,
    highest: car.floor,
  }
}

pub fn Trip.add(edit self, group: Group) {
  // The car gains the group's floor as a stop, and keeps all the others.
  claim every floor: Int {
    @stops_at(floor) == (floor == group.to or (old self).stops_at(floor))
  }

  @room -= group.load.spaces()
  @directions.add(group.direction())
  @destinations.add(group.to)
  @lowest = min(@lowest, group.from)
  @highest = max(@highest, group.from)
}

pub fn Trip.is_free(self) -> Bool { @directions.is_empty() }

// An empty car may have to go back for callers who are going this way. It then turns at whichever
// of them is furthest back, which is the caller that `Dispatcher.first_pickup` sends it to. This is
// asked for every car and waiting guest, so it reads the two ends and doesn't search the callers.
fn Trip.turn(self, way: Direction) -> Int? {
  furthest_back = if way is :up { @lowest } else { @highest }
  if @has_riders or furthest_back == @floor { none } else { furthest_back }
}

// Whether the car has room for the group, and is either free or coming to it and going its way.
pub fn Trip.can_take(self, group: Group) -> Bool {
  if group.load.spaces() > @room { return false }
  if @is_free() { return true }

  way = group.direction()
  if @directions.has(way.opposite()) { return false }

  floors_ahead = way.distance(@floor, group.from)
  if @turn(way) is some(turn) {
    // Until it turns, it's going the other way, and so away from its own floor.
    return floors_ahead < 0 and way.distance(turn, group.from) >= 0
  }

  if @is_leaving { floors_ahead > 0 } else { floors_ahead >= 0 }
}

// How many floors the car has to travel to pick up a group that it can take.
pub fn Trip.floors_from(self, group: Group) -> Int {
  claim result == @exact_floors_from(group)

  start = @turn(group.direction()) else @floor
  (@floor - start).abs() + (start - group.from).abs()
}

pub fn Trip.stops_at(self, floor: Int) -> Bool { @destinations.has(floor) }

// How far the floor is from the closest of the car's destinations, or none if it has none.
pub fn Trip.gap_to(self, floor: Int) -> Int? {
  // No stop is closer than the gap, above or below, and one is exactly that far.
  claim every stop: Int {
    if @stops_at(stop) {
      result is some(gap) and (stop <= floor - gap or floor + gap <= stop)
    }
  }

  claim if result is some(gap) {
    gap >= 0 and (@destinations.has(floor - gap) or @destinations.has(floor + gap))
  }

  @destinations.map(stop => (stop - floor).abs()).min()
}
