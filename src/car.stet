// One elevator car. Only this module can change a car, so its claims hold under any dispatch rule.
import ./group { Direction, Group, spaces_taken }

pub type Car {
  pub readonly capacity: Size,
  // While the car is between floors, this is the one that it's heading for.
  pub readonly floor: Int,
  pub readonly is_open: Bool,
  pub readonly riders: List<Group>,
}
  // A car never holds more than its capacity.
  claim spaces_taken(@riders) <= @capacity

  // It only moves while its doors are shut, and guests only come and go while they're open.
  claim every method {
    if @floor != old @floor { not old @is_open and not @is_open }
  }
  claim every method {
    if @riders != old @riders { old @is_open and @is_open }
  }

  // Whenever it moves, every rider gets nearer to their floor, and none is carried past it.
  claim every method {
    every rider in old @riders {
      old @floor <= @floor <= rider.to or rider.to <= @floor <= old @floor
    }
  }

  // The riders all go the same way, so there's always a move that suits every one of them.
  claim every rider in @riders {
    rider.direction() == @riders[0].direction() and is_on_the_way(@floor, rider)
  }

  claim every method { @capacity == old @capacity }

spec fn is_on_the_way(floor: Int, rider: Group) -> Bool {
  rider.from <= floor <= rider.to or rider.to <= floor <= rider.from
}

pub fn Car.new(capacity: Size, floor: Int) -> Car {
  Car { capacity, floor, is_open: false, riders: [] }
}

pub fn Car.room(self) -> Int { @capacity - @riders.sum(rider => rider.load.spaces()) }

// The way that its riders are going, or none if it's empty.
pub fn Car.direction(self) -> Direction? { @riders.first().map(rider => rider.direction()) }

// Whether the group could board here if the doors were open.
pub fn Car.has_place_for(self, group: Group) -> Bool {
  group.from == @floor
    and @direction() != group.direction().opposite()
    and group.load.spaces() <= @room()
}

// Returns the position of a rider who has reached their floor.
pub fn Car.arrived_rider(self) -> Size? { @riders.find_where(rider => rider.to == @floor) }

// A caller has to prove these three before it moves a car or a guest.
pub spec fn Car.can_move(self, direction: Direction) -> Bool {
  not @is_open and every rider in @riders { (rider.to - @floor) * direction.step > 0 }
}

pub spec fn Car.can_board(self, group: Group) -> Bool {
  @is_open
    and group.from == @floor
    and spaces_taken(@riders + [group]) <= @capacity
    and every rider in @riders { rider.direction() == group.direction() }
}

pub spec fn Car.can_alight(self, rider: Size) -> Bool {
  @is_open and rider < @riders.size and @riders[rider].to == @floor
}

pub fn Car.open(edit self) { @is_open = true }

pub fn Car.close(edit self) { @is_open = false }

// Moves by one floor.
pub fn Car.move(edit self, direction: Direction) {
  proved require @can_move(direction)

  @floor += direction.step
}

pub fn Car.board(edit self, group: Group) {
  proved require @can_board(group)
  claim group.from == @floor

  @riders.push(group)
}

pub fn Car.alight(edit self, rider: Size) -> Group {
  proved require @can_alight(rider)
  claim result.to == @floor

  @riders.remove(rider)
}
