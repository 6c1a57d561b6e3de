// The terms and lemmas of a controller's claims.
part of controller

// Either its doors are being held, or it's shut and empty, and has no errand.
pub spec fn Controller.is_at_rest(
  self,
  building: Building,
  dispatcher: Dispatcher,
  now: Duration,
) -> Bool {
  if @car >= building.cars.size { return false }
  car = building.cars[@car]
  if car.is_open {
    now < @closes_at
  } else {
    car.riders.is_empty() and dispatcher.leaves_idle(building, @car)
  }
}

// The building allows more than this, such as closing the doors before they've been held.
pub spec fn Controller.is_due(self, building: Building, action: Action, now: Duration) -> Bool {
  car = building.cars.get(@car) else return false
  match action {
    :open => not car.is_open and not @is_leaving()
    :close => car.is_open and now >= @closes_at and has_no_arrivals(car)
    :move(way) => @heading == way
    :board(_) => has_no_arrivals(car)
    :alight(_) => true
  }
}

spec fn has_no_arrivals(car: Car) -> Bool {
  every rider in car.riders { rider.to != car.floor }
}

// A car that's leaving is shut, and has riders who are all going on.
pub spec fn Controller.agrees_with(self, car: Car) -> Bool {
  not @is_leaving() or (not car.is_open and not car.riders.is_empty() and has_no_arrivals(car))
}

// Only its heading has changed, and if its car is empty, that's the one that the rule gave.
pub spec fn Controller.follows_plan(
  self,
  before: Controller,
  building: Building,
  dispatcher: Dispatcher,
) -> Bool {
  car = building.cars.get(@car) else return false
  self == Controller { ..before, heading: @heading }
    and (not car.riders.is_empty()
      or @heading == dispatcher.plan(building.waiting, empty_car(building, @car), before.heading))
}

// An empty car opens only for someone who will board, and never leaves an errand undone.
pub spec fn Controller.has_reason_to(
  self,
  action: Action,
  building: Building,
  dispatcher: Dispatcher,
) -> Bool {
  car = building.cars.get(@car) else return false
  if action is :open and (car.is_open or @is_leaving()) { return false }
  if action is :close and not car.is_open { return false }
  if not car.riders.is_empty() { return true }

  (waiting, empty) = (building.waiting, empty_car(building, @car))
  has_boarder = @heading is some(way) and dispatcher.has_boarder(waiting, empty, way)
  @heading == dispatcher.plan(waiting, empty, @heading) and match action {
    :open => has_boarder
    :close => not has_boarder
    :move(way) => @heading == way and not dispatcher.has_errand_here(waiting, empty, way)
    :board(_) | :alight(_) => true
  }
}

// The group is on the car's floor, fits with its bags, and the rule lets it in. The car is going
// its way, or has nowhere to go.
pub spec fn Controller.may_take(
  self,
  group: Group,
  building: Building,
  dispatcher: Dispatcher,
) -> Bool {
  car = building.cars.get(@car) else return false
  group.from == car.floor
    and (@heading is none or @heading == group.direction())
    and spaces_taken(car.riders) + group.load.exact_spaces() <= car.capacity
    and dispatcher.lets_in(@car, group)
}
