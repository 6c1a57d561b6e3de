// The terms and lemmas of a controller's claims.
part of controller

// Either its doors are being held, or it's shut and empty, and has no errand.
pub spec fn Controller.is_at_rest(
  self,
  building: Building,
  dispatcher: Dispatcher,
  now: Duration,
) -> Bool {
  if @car >= building.cars.size { return false }
  car = building.cars[@car]
  if car.is_open {
    now < @closes_at
  } else {
    car.riders.is_empty() and dispatcher.leaves_idle(building, @car)
  }
}

// The building allows more than this, such as closing the doors before they've been held.
pub spec fn Controller.is_due(self, building: Building, action: Action, now: Duration) -> Bool {
  car = building.cars.get(@car) else return false
  match action {
    :open => not car.is_open and not @is_leaving
    :close => car.is_open and now >= @closes_at and has_no_arrivals(car)
    :move(way) => @heading == way
    :board(_) => has_no_arrivals(car)
    :alight(_) => true
  }
}

spec fn has_no_arrivals(car: Car) -> Bool {
  every rider in car.riders { rider.to != car.floor }
}

// A car that's leaving is shut, and has riders who are all going on.
pub spec fn Controller.suits(self, car: Car) -> Bool {
  not @is_leaving or (not car.is_open and not car.riders.is_empty() and has_no_arrivals(car))
}
