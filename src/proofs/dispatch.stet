// The terms and lemmas of the dispatcher's claims.
part of dispatch

// Whoever is booked is still waiting, and is booked on a car that can hold them.
pub spec fn Dispatcher.is_sound(self, waiting: [Group], cars: [Car]) -> Bool {
  every _, booking in @bookings {
    waiting.has(booking.group)
      and booking.car < cars.size
      and fits(booking.group, cars[booking.car].capacity)
  }
}

pub spec fn Dispatcher.has_booked(self, group: Group) -> Bool { @bookings.has(group.id) }

pub spec fn Dispatcher.has_only_bookings_of(self, before: Dispatcher) -> Bool {
  @rule == before.rule and every id, booking in @bookings { before.bookings.get(id) == booking }
}

pub proof fn bookings_stay_sound(
  was: Dispatcher,
  now: Dispatcher,
  before: Building,
  after: Building,
  car: Size,
  action: Action,
) {
  require was.is_sound(before.waiting, before.cars), after.is_result_of(before, car, action)
  require now.has_only_bookings_of(was)
  require if action is :board(place) { not now.has_booked(before.waiting[place]) }
  claim now.is_sound(after.waiting, after.cars)
}

spec fn fits(group: Group, spaces: Int) -> Bool { group.load.exact_spaces() <= spaces }

// The rule has no errand for this car.
pub spec fn Dispatcher.leaves_idle(self, building: Building, car: Size) -> Bool {
  require car < building.cars.size

  if @rule is :keep_sweeping {
    every group in building.waiting { not fits(group, building.cars[car].capacity) }
  } else {
    every _, booking in @bookings { booking.car != car }
  }
}

// If every car is empty and nobody is booked, no car could hold anyone who is waiting.
pub spec fn Dispatcher.overlooks_nobody(self, building: Building) -> Bool {
  @rule is :keep_sweeping
    or not @bookings.is_empty()
    or any car in building.cars { not car.riders.is_empty() }
    or every group in building.waiting {
      every car in building.cars { not fits(group, car.capacity) }
    }
}

pub proof fn rests_only_when_done(
  dispatcher: Dispatcher,
  building: Building,
  group: Group,
  car: Size,
) {
  require dispatcher.is_sound(building.waiting, building.cars),
    dispatcher.overlooks_nobody(building)
  require every number, each in building.cars {
    each.riders.is_empty() and dispatcher.leaves_idle(building, number)
  }

  require car < building.cars.size, building.waiting.has(group)
  claim not fits(group, building.cars[car].capacity)
}

spec fn is_refused(group: Group, trips: [Trip]) -> Bool {
  every trip in trips { not trip.is_free() or not fits(group, trip.room) }
}

// Each car has its trip, which covers all its callers and reaches no further.
spec fn Dispatcher.has_trips(self, trips: [Trip], cars: [Car]) -> Bool {
  trips.size == cars.size and every car, trip in trips {
    trip.is_of(cars[car])
      and every _, booking in @bookings { booking.car != car or trip.covers(booking.group) }
      and every end in trip.ends() { end == cars[car].floor or @has_caller_on(car, end) }
  }
}

// The rule has tried to give these groups cars, and has done nothing else since `before`, when the
// cars had `first_trips`. If there's still no booking at all, no free car could hold any of them.
spec fn Dispatcher.has_tried(
  self,
  groups: [Group],
  building: Building,
  before: Dispatcher,
  first_trips: [Trip],
) -> Bool {
  @is_sound(building.waiting, building.cars)
    and @rule == before.rule
    and @has_only_added_to(before)
    and (not @bookings.is_empty()
      or (before.bookings.is_empty() and every group in groups { is_refused(group, first_trips) }))
}

// The trips are still the cars' own, and only a booking has changed them.
spec fn Dispatcher.has_kept_up(self, trips: [Trip], cars: [Car], first_trips: [Trip]) -> Bool {
  @has_trips(trips, cars) and (not @bookings.is_empty() or identical(trips, first_trips))
}

spec fn Dispatcher.has_caller_on(self, car: Size, floor: Int) -> Bool {
  any _, booking in @bookings { booking.car == car and booking.group.from == floor }
}

// The way that a car is really going: its riders' way, or else where `heading` sends it. It's none
// if the car is free.
spec fn Dispatcher.course(self, number: Size, car: Car) -> Direction? {
  car.direction() else way_to_fetch(try @target(number), car.floor)
}

// How many floors a car travels before it can pick the group up. If it's going the other way, it
// keeps on as far as its first pickup.
spec fn Dispatcher.floors_to(self, group: Group, number: Size, car: Car) -> Int {
  if @course(number, car) == group.direction().opposite() and @target(number) is some(first) {
    floors_between(car.floor, first.from) + floors_between(first.from, group.from)
  } else {
    floors_between(car.floor, group.from)
  }
}

// Under either rule, a car that can take the group counts as just as far away as it has to travel.
// So wherever `Trip.turn` counts a turn, `Dispatcher.first_pickup` makes it.
proof fn counts_every_floor(dispatcher: Dispatcher, trips: [Trip], cars: [Car], group: Group) {
  require dispatcher.has_trips(trips, cars)
  claim every car, trip in trips {
    if trip.can_take(group) returns true {
      trip.exact_floors_from(group) == dispatcher.floors_to(group, car, cars[car])
    }
  }
}

// All that a rule looks at in an empty car.
pub spec data EmptyCar { number: Size, capacity: Int, floor: Int }

pub spec fn empty_car(building: Building, number: Size) -> EmptyCar {
  require number < building.cars.size

  EmptyCar { number, capacity: building.cars[number].capacity, floor: building.cars[number].floor }
}

pub spec fn EmptyCar.meets(self, group: Group, way: Direction) -> Bool {
  group.from == @floor and group.direction() == way and fits(group, @capacity)
}

spec fn EmptyCar.way_to(self, group: Group) -> Direction {
  if group.from == @floor { group.direction() } else if group.from > @floor { :up } else { :down }
}

// This is what `first_pickup` returns.
spec fn Dispatcher.target(self, car: Size) -> Group? {
  claim if result is some(group) { @bookings.get(group.id) == Booking { group, car } }
  claim if result is none {
    every _, booking in @bookings { booking.car != car }
  }

  entries = @bookings.entry_list().filter(entry => entry.value.car == car)
  entries.map(entry => entry.value.group).min_by(group => group.from * group.direction().step)
}

// This is what `heading` returns.
pub spec fn Dispatcher.plan(
  self,
  waiting: [Group],
  car: EmptyCar,
  previous: Direction?,
) -> Direction? {
  if @rule is not :keep_sweeping { return car.way_to(try @target(car.number)) }

  if previous is some(way)
      and any group in waiting { fits(group, car.capacity) and car.way_to(group) == way } {
    return way
  }

  held = waiting.filter(group => fits(group, car.capacity))
  car.way_to(try (held.first_where(group => group.from == car.floor) else held.first()))
}

// This is what `admits` returns.
pub spec fn Dispatcher.lets_in(self, car: Size, group: Group) -> Bool {
  if @rule is not :by_destination { return true }
  if @bookings.get(group.id) is some(booking) { return booking.car == car }
  @target(car) is some(first) and (first.from - group.to) * group.direction().step >= 0
}

// The car has to stop for this group.
pub spec fn Dispatcher.is_errand(self, car: Size, group: Group) -> Bool {
  @rule is :keep_sweeping or @bookings.get(group.id) == Booking { group, car }
}

pub spec fn Dispatcher.has_errand_here(
  self,
  waiting: [Group],
  car: EmptyCar,
  way: Direction,
) -> Bool {
  any group in waiting { car.meets(group, way) and @is_errand(car.number, group) }
}

// Asking again changes nothing.
pub proof fn plan_is_steady(
  dispatcher: Dispatcher,
  waiting: [Group],
  car: EmptyCar,
  previous: Direction?,
) {
  spec first = dispatcher.plan(waiting, car, previous)
  claim dispatcher.plan(waiting, car, first) == first
}

// No rule dithers. Until an empty car reaches someone whom it has to stop for, it keeps going.
pub proof fn keeps_going(dispatcher: Dispatcher, building: Building, number: Size, way: Direction) {
  require number < building.cars.size, dispatcher.is_sound(building.waiting, building.cars)

  spec car = empty_car(building, number)
  spec moved = EmptyCar { ..car, floor: car.floor + way.step }

  require dispatcher.plan(building.waiting, car, way) == way
  require not dispatcher.has_errand_here(building.waiting, car, way)

  claim dispatcher.plan(building.waiting, moved, way) is some(next)
    and (next == way or dispatcher.has_errand_here(building.waiting, moved, next))
}

pub spec fn Dispatcher.booking_count(self) -> Int { @bookings.size }

// Either it's as it was, or it has booked someone new.
pub spec fn Dispatcher.has_only_added_to(self, before: Dispatcher) -> Bool {
  identical(self, before) or @booking_count() > before.booking_count()
}

pub proof fn books_nobody_twice(dispatcher: Dispatcher, building: Building) {
  require dispatcher.is_sound(building.waiting, building.cars)
  claim dispatcher.booking_count() <= building.waiting.size

  pigeonhole(dispatcher.bookings.entry_list(), entry => entry.value.group, building.waiting)
}

pub spec fn Dispatcher.has_booked_at(self, car: Size, floor: Int, way: Direction) -> Bool {
  any _, booking in @bookings {
    booking.car == car and booking.group.from == floor and booking.group.direction() == way
  }
}

pub spec fn Dispatcher.has_boarder(self, waiting: [Group], car: EmptyCar, way: Direction) -> Bool {
  any group in waiting { car.meets(group, way) and @lets_in(car.number, group) }
}
