// Decides what one car does next. This part is the same under every dispatch rule.
import ./building { Action, Building }
import ./car { Car }
import ./dispatch { Dispatcher, empty_car }
import ./group { Direction, Group, spaces_taken }
import ./passing { Passed }

part proofs/controller

pub data Controller {
  car: Size,
  heading: Direction? = none,
  busy_until: Duration = 0s,
  closes_at: Duration = 0s,   // Open doors wait until then for anyone else.
  shut_at: Duration? = none,  // when the doors began to shut on some riders, until the car moves
}

// Doors that have shut on some riders won't open again here.
pub fn Controller.is_leaving(self) -> Bool { @shut_at is not none }

// Returns none if the car has nothing to do for now.
pub fn Controller.next_action(
  edit self,
  building: Building,
  dispatcher: Dispatcher,
  now: Duration,
) -> Action? {
  require @car < building.cars.size
  proved require dispatcher.is_sound(building.waiting, building.cars)
    and @agrees_with(building.cars[@car])
  claim @follows_plan(old self, building, dispatcher)
  claim if result is none { @is_at_rest(building, dispatcher, now) }
  claim if result is some(action) { building.allows(@car, action) }
  claim if result is some(action) { @is_due(building, action, now) }
  claim if result is some(action) { @has_reason_to(action, building, dispatcher) }

  // Of those who may board, whoever has waited longest goes first, and the doors wait for them all.
  claim if result is some(:board(place)) {
    building.waiting.find_where(group => @may_take(group, building, dispatcher)) == place
  }

  claim if result is some(:close) {
    every group in building.waiting { not @may_take(group, building, dispatcher) }
  }

  // A car only moves toward a floor that a guest is on, or has asked for.
  claim if result is some(:move(way)) {
    floor = building.cars[@car].floor
    any group in building.waiting + building.cars[@car].riders {
      (group.from - floor) * way.step > 0 or (group.to - floor) * way.step > 0
    }
  }

  proof dispatch.plan_is_steady(dispatcher, building.waiting, empty_car(building, @car), @heading)
  car = building.cars[@car]
  @heading = car.direction() else dispatcher.heading(building, @car, @heading)

  if car.is_open {
    if car.arrived_rider() is some(rider) { return :alight(rider) }

    // Those who have waited longest go first, but a group that doesn't fit holds nobody up.
    boarder = building.waiting.find_where(group => {
      would_go = @heading is none or @is_going_the_way_of(group)
      car.has_place_for(group) and would_go and dispatcher.admits(@car, group)
    })

    if boarder is some(place) { return :board(place) }
    return if now >= @closes_at { :close } else { none }
  }

  is_called = building.waiting.any(group => {
    car.has_place_for(group) and @is_going_the_way_of(group) and dispatcher.stops_for(@car, group)
  })

  if car.arrived_rider() is not none or (is_called and not @is_leaving()) { return :open }

  :move(try @heading)
}

// Returns who is passed by if the car moves off now, and why.
pub fn Controller.left_behind(self, building: Building) -> List<Passed> {
  car = building.cars[@car]
  room = car.room()
  building.waiting.filter(group => group.from == car.floor).map(group => {
    came_too_late = @shut_at is some(time) and time < group.arrives
    reason = passing.reason(group.load, room, @is_going_the_way_of(group), came_too_late)
    Passed { group: group.id, reason }
  })
}

fn Controller.is_going_the_way_of(self, group: Group) -> Bool { @heading == group.direction() }
