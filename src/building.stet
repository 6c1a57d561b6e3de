// Where everybody is. Only this module can move a group, so its claims hold under any dispatch
// rule.
import ./car { Car }
import ./group { Direction, Group, all_but }

pub type Building {
  pub readonly arrived: List<Group>,  // everyone who has called a car, in the order that they did
  pub readonly waiting: List<Group>,  // The one who has waited longest is first.
  pub readonly cars: List<Car>,
  pub readonly delivered: List<Group>,
}
  // Every group that has arrived is in exactly one place, and no other group is anywhere.
  claim every id: Int {
    copies(@waiting, id) + @cars.sum(car => copies(car.riders, id)) + copies(@delivered, id)
      == copies(@arrived, id)
  }
  claim every id: Int { copies(@arrived, id) <= 1 }

pub spec fn copies(groups: [Group], id: Int) -> Int { groups.count(group => group.id == id) }

pub proof fn has_no_namesake(building: Building, one: Group, other: Group) {
  require building.waiting.has(one), building.waiting.has(other), one.id == other.id
  claim one == other

  prove copies(building.waiting, one.id) <= 1
}

// The things that a car can do.
pub type Action =
  | open
  | close
  | move(Direction)
  | board(Size)   // This is a position among the waiting groups.
  | alight(Size)  // This is a position among the car's riders.

pub fn Building.new(take cars: List<Car>) -> Building {
  require cars.all(car => car.riders.is_empty())

  Building { arrived: [], waiting: [], cars, delivered: [] }
}

pub fn Building.arrive(edit self, group: Group) {
  proved require copies(@arrived, group.id) == 0
  claim @waiting == old @waiting + [group] and @arrived == old @arrived + [group]

  @waiting.push(group)
  @arrived.push(group)
}

pub spec fn Building.allows(self, car: Size, action: Action) -> Bool {
  if car >= @cars.size { return false }
  match action {
    :open | :close => true
    :move(direction) => @cars[car].can_move(direction)
    :board(place) => place < @waiting.size and @cars[car].can_board(@waiting[place])
    :alight(rider) => @cars[car].can_alight(rider)
  }
}

proof fn only_copy(groups: [Group], place: Size) {
  require place < groups.size, copies(groups, groups[place].id) <= 1
  claim groups.without(place) == all_but(groups, groups[place])
}

pub spec fn Building.is_result_of(self, before: Building, car: Size, action: Action) -> Bool {
  if not before.allows(car, action) or @cars.size != before.cars.size { return false }
  (was, now) = (before.cars[car], @cars[car])
  @arrived == before.arrived
    and every other in 0..@cars.size { other == car or @cars[other] == before.cars[other] }
    and now.capacity == was.capacity
    and now.floor == (if action is :move(way) { was.floor + way.step } else { was.floor })
    and now.is_open == (action is :open | :board(_) | :alight(_))
    and match action {
      :board(place) => now.riders == was.riders + [before.waiting[place]]
        and @waiting == before.waiting.without(place)
        and @waiting == all_but(before.waiting, before.waiting[place])
        and @delivered == before.delivered
      :alight(rider) => now.riders == was.riders.without(rider)
        and now.riders == all_but(was.riders, was.riders[rider])
        and @waiting == before.waiting
        and @delivered == before.delivered + [was.riders[rider]]
      :open | :close | :move(_) =>
        now.riders == was.riders and @waiting == before.waiting and @delivered == before.delivered
    }
}

pub fn Building.act(edit self, car: Size, action: Action) {
  require car < @cars.size
  proved require @allows(car, action)

  // A group boards whole, and on the floor where it was waiting.
  claim if action is :board(place) {
    @cars[car].riders == old @cars[car].riders + [(old @waiting)[place]]
      and (old @waiting)[place].from == @cars[car].floor
  }

  // A group is only ever delivered to the floor that it asked for.
  claim @delivered == old @delivered or any rider in old @cars[car].riders {
    rider.to == @cars[car].floor and @delivered == old @delivered + [rider]
  }

  // Nothing else changes.
  claim @is_result_of(old self, car, action)

  // Whether it steps in or out, no other group has this one's id.
  proof if action is :board(place) { only_copy(@waiting, place) }
  proof if action is :alight(rider) { only_copy(@cars[car].riders, rider) }
  match action {
    :open => @cars[car].open()
    :close => @cars[car].close()
    :move(direction) => @cars[car].move(direction)
    :board(place) => @cars[car].board(@waiting.remove(place))
    :alight(rider) => @delivered.push(@cars[car].alight(rider))
  }
}
