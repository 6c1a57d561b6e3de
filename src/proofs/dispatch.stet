// The terms and lemmas of the dispatcher's claims.
part of dispatch

// Whoever is booked is still waiting, and is booked on a car that can hold them.
pub spec fn Dispatcher.suits(self, waiting: [Group], cars: [Car]) -> Bool {
  every _, booking in @bookings {
    waiting.has(booking.group)
      and booking.car < cars.size
      and fits(booking.group, cars[booking.car])
  }
}

pub spec fn Dispatcher.has_booked(self, group: Group) -> Bool { @bookings.has(group.id) }

pub spec fn Dispatcher.has_only_bookings_of(self, before: Dispatcher) -> Bool {
  @rule == before.rule and every id, booking in @bookings { before.bookings.get(id) == booking }
}

pub proof fn still_suits(
  was: Dispatcher,
  now: Dispatcher,
  before: Building,
  after: Building,
  car: Size,
  action: Action,
) {
  require was.suits(before.waiting, before.cars), after.is_result_of(before, car, action)
  require now.has_only_bookings_of(was)
  require if action is :board(place) { not now.has_booked(before.waiting[place]) }
  claim now.suits(after.waiting, after.cars)
}

pub spec fn fits(group: Group, car: Car) -> Bool {
  group.load.guests + group.load.bags <= car.capacity
}

// The rule has no errand for this car.
pub spec fn Dispatcher.leaves_idle(self, building: Building, car: Size) -> Bool {
  require car < building.cars.size

  if @rule is :keep_sweeping {
    every group in building.waiting { not fits(group, building.cars[car]) }
  } else {
    every _, booking in @bookings { booking.car != car }
  }
}

// If every car is empty and nobody is booked, no car could hold anyone who is waiting.
pub spec fn Dispatcher.overlooks_nobody(self, building: Building) -> Bool {
  @rule is :keep_sweeping
    or not @bookings.is_empty()
    or any car in building.cars { not car.riders.is_empty() }
    or every group in building.waiting {
      every car in building.cars { not fits(group, car) }
    }
}

spec fn is_refused(group: Group, trips: [Trip]) -> Bool {
  every trip in trips {
    not trip.is_free() or group.load.guests + group.load.bags > trip.room
  }
}

spec fn are_trips_of(trips: [Trip], cars: [Car]) -> Bool {
  trips.size == cars.size
    and every car, trip in trips { trip.car == car and trip.room <= cars[car].capacity }
}
