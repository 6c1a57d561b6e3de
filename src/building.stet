// Where everybody is. Only this module can move a group, so its claims hold under any dispatch
// rule.
import ./car { Car }
import ./group { Direction, Group }

// Groups are numbered from 0, in the order that they arrive.
pub type Building {
  pub readonly arrived_count: Size,
  pub readonly waiting: List<Group>,  // The one who has waited longest is first.
  pub readonly cars: List<Car>,
  pub readonly delivered: List<Group>,
}
  // Every group that has arrived is in exactly one place, and no other group is anywhere.
  claim every id: Int {
    copies(@waiting, id) + @cars.sum(car => copies(car.riders, id)) + copies(@delivered, id)
      == if 0 <= id < @arrived_count { 1 } else { 0 }
  }

spec fn copies(groups: [Group], id: Int) -> Int { groups.count(group => group.id == id) }

// The things that a car can do.
pub type Action =
  | open
  | close
  | move(Direction)
  | board(Size)   // This is a position among the waiting groups.
  | alight(Size)  // This is a position among the car's riders.

pub fn Building.new(take cars: List<Car>) -> Building {
  require cars.all(car => car.riders.is_empty())

  Building { arrived_count: 0, waiting: [], cars, delivered: [] }
}

pub fn Building.arrive(edit self, group: Group) {
  require group.id == @arrived_count
  claim @waiting == old @waiting + [group]

  @waiting.push(group)
  @arrived_count += 1
}

pub spec fn Building.allows(self, car: Size, action: Action) -> Bool {
  if car >= @cars.size { return false }
  match action {
    :open | :close => true
    :move(direction) => @cars[car].can_move(direction)
    :board(place) => place < @waiting.size and @cars[car].can_board(@waiting[place])
    :alight(rider) => @cars[car].can_alight(rider)
  }
}

pub fn Building.act(edit self, car: Size, action: Action) {
  require car < @cars.size
  proved require @allows(car, action)

  // A group boards whole, and on the floor where it was waiting.
  claim if action is :board(place) {
    @cars[car].riders == old @cars[car].riders + [(old @waiting)[place]]
      and (old @waiting)[place].from == @cars[car].floor
  }

  // A group is only ever delivered to the floor that it asked for.
  claim @delivered == old @delivered or any rider in old @cars[car].riders {
    rider.to == @cars[car].floor and @delivered == old @delivered + [rider]
  }

  match action {
    :open => @cars[car].open()
    :close => @cars[car].close()
    :move(direction) => @cars[car].move(direction)
    :board(place) => @cars[car].board(@waiting.remove(place))
    :alight(rider) => @delivered.push(@cars[car].alight(rider))
  }
}
