// What a car has promised to do: carry its riders, and fetch the groups that are booked on it.
import ./car { Car }
import ./group { Direction, Group }

part proofs/trip

pub type Trip {
  pub readonly car: Size,
  floor: Int,
  pub readonly room: Int,  // Spaces are set aside for a group as soon as it's booked.
  directions: Set<Direction>,
  destinations: Set<Int>,
  start: Int?,  // The car won't go back beyond this floor for anyone. It's none if the car is free.
}

pub fn Trip.new(number: Size, car: Car, is_leaving: Bool) -> Trip {
  claim every floor: Int {
    result.stops_at(floor) == any rider in car.riders { rider.to == floor }
  }

  Trip {
    car: number,
    floor: car.floor,
    room: car.room(),
    directions: Set.of(car.riders.map(rider => rider.direction())),
    destinations: Set.of(car.riders.map(rider => rider.to)),
    start: car.direction().map(way => if is_leaving { car.floor + way.step } else { car.floor }),
  }
}

// Groups have to be added in the order that they were booked.
pub fn Trip.add(edit self, group: Group) {
  // The car gains the group's floor as a stop, and keeps all the others.
  claim every floor: Int {
    @stops_at(floor) == (floor == group.to or (old self).stops_at(floor))
  }

  @room -= group.load.spaces()
  @directions.add(group.direction())
  @destinations.add(group.to)

  // A free car sets off from where it is, unless it has to go back for the group.
  @start = @start
    else if group.direction().distance(@floor, group.from) >= 0 { @floor } else { group.from }
}

pub fn Trip.is_free(self) -> Bool { @start is none }

// Whether the car has room for the group, and is either free or will pass it going its way.
pub fn Trip.can_take(self, group: Group) -> Bool {
  if group.load.spaces() > @room { return false }
  start = @start else return true
  way = group.direction()
  not @directions.has(way.opposite()) and way.distance(start, group.from) >= 0
}

pub fn Trip.floors_from(self, group: Group) -> Int { (@floor - group.from).abs() }

pub fn Trip.stops_at(self, floor: Int) -> Bool { @destinations.has(floor) }

// How far the floor is from the closest of the car's destinations, or none if it has none.
pub fn Trip.gap_to(self, floor: Int) -> Int? {
  // No stop is closer than the gap, above or below, and one is exactly that far.
  claim every stop: Int {
    if @stops_at(stop) {
      result is some(gap) and (stop <= floor - gap or floor + gap <= stop)
    }
  }

  claim if result is some(gap) {
    gap >= 0 and (@destinations.has(floor - gap) or @destinations.has(floor + gap))
  }

  @destinations.map(stop => (stop - floor).abs()).min()
}
