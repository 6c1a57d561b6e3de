// The dispatch rules. A rule only says which guests a car is for, and where an empty car goes, so
// no rule can make a car do anything unsafe.
import ./building { Building }
import ./car { Car }
import ./group { Direction, Group, toward }

pub table Rule  | title: Str {
  keep_sweeping | "Keep sweeping"
}

pub type Dispatcher { rule: Rule }

pub fn Dispatcher.new(rule: Rule) -> Dispatcher { Dispatcher { rule } }

// Whether this car makes a stop for the group.
pub fn Dispatcher.stops_for(self, _car: Size, _group: Group) -> Bool {
  match @rule {
    :keep_sweeping => true
  }
}

// Whether the group may step into this car, if it has stopped anyway.
pub fn Dispatcher.admits(self, _car: Size, _group: Group) -> Bool {
  match @rule {
    :keep_sweeping => true
  }
}

// Which way an empty car goes next, or none if it has nothing to do.
pub fn Dispatcher.heading(self, building: Building, car: Size, previous: Direction?) -> Direction? {
  match @rule {
    :keep_sweeping => sweep(building.cars[car], building.waiting, previous)
  }
}

// Keeps going for as long as there's anyone ahead who would fit, and only then turns around.
fn sweep(car: Car, waiting: [Group], previous: Direction?) -> Direction? {
  fits = waiting.filter(group => group.load.spaces() <= car.capacity)
  if previous is some(direction) and fits.any(group => is_ahead(group, car.floor, direction)) {
    return direction
  }

  first = try (fits.first_where(group => group.from == car.floor) else fits.first())
  way_to_fetch(first, car.floor)
}

fn is_ahead(group: Group, floor: Int, direction: Direction) -> Bool {
  way_to_fetch(group, floor) == direction
}

// A car that has reached the group faces the way that they want to go.
fn way_to_fetch(group: Group, floor: Int) -> Direction {
  if group.from == floor { group.direction() } else { toward(floor, group.from) }
}
