// Why a run ends. It measures the work that's left, and shows that whatever a car does lessens it,
// even if that takes no time. Only proofs use this module.
import ./building { Action, Building }
import ./controller { Controller }
import ./dispatch { Dispatcher, EmptyCar, empty_car }
import ./group { Direction, Group, lobby }

// The parts of a simulation that the measure reads.
pub spec data State {
  floors: Int,
  building: Building,
  dispatcher: Dispatcher,
  controllers: List<Controller>,
}

pub spec fn State.is_sound(self) -> Bool {
  @controllers.size == @building.cars.size
    and @dispatcher.is_sound(@building.waiting, @building.cars)
    and every number, controller in @controllers { controller.car == number }
}

// Each part may grow whenever an earlier one shrinks:
// - the times that a group has yet to step in or out;
// - the steps that loaded cars may take before they drop someone off;
// - the groups that could still be booked;
// - the steps that empty cars may take before they pick someone up.
pub spec fn State.work(self) -> (Int, Int, Int, Int) {
  cars = range_list(0, @building.cars.size)
  (
    2 * @building.waiting.size + cars.sum(number => @riders_in(number)),
    cars.sum(number => @riding_steps(number)),
    @building.waiting.size - @dispatcher.booking_count(),
    cars.sum(number => @fetching_steps(number)),
  )
}

spec fn State.riders_in(self, number: Int) -> Int { @building.cars.get(number)?.riders.size else 0 }

// On each floor, a loaded car may open, close and move on.
spec fn State.riding_steps(self, number: Int) -> Int {
  claim result >= 0

  car = @building.cars.get(number) else return 0
  controller = @controllers.get(number) else return 0
  rider = car.riders.first() else return 0
  floors = max(rider.to - car.floor, car.floor - rider.to)
  3 * floors + if car.is_open { 1 } else if controller.is_leaving() { 0 } else { 2 }
}

spec fn State.fetching_steps(self, number: Int) -> Int {
  claim result >= 0

  car = @building.cars.get(number) else return 0
  controller = @controllers.get(number) else return 0
  if not car.riders.is_empty() { return 0 }

  empty = empty_car(@building, number)
  way = @dispatcher.plan(@building.waiting, empty, controller.heading)
  steps_to_fetch(@dispatcher, @building.waiting, empty, car.is_open, way, @floors)
}

// An empty car may close, travel as far as the end of its shaft, and open.
spec fn steps_to_fetch(
  dispatcher: Dispatcher,
  waiting: [Group],
  car: EmptyCar,
  is_open: Bool,
  heading: Direction?,
  floors: Int,
) -> Int {
  claim result >= 0

  closing = if is_open { 1 } else { 0 }
  way = heading else return closing
  if is_open and dispatcher.has_boarder(waiting, car, way) { return 0 }
  if dispatcher.has_errand_here(waiting, car, way) { return closing + 1 }
  closing + 2 + max(0, if way is :up { floors - car.floor } else { car.floor - lobby })
}

pub proof fn is_never_negative(state: State) {
  require state.is_sound()

  spec work = state.work()
  claim work.0 >= 0 and work.1 >= 0 and work.2 >= 0 and work.3 >= 0

  dispatch.books_nobody_twice(state.dispatcher, state.building)
}

spec fn State.has_same_cars_as(self, before: State, except_for: Int) -> Bool {
  @floors == before.floors
    and @building.cars.size == before.building.cars.size
    and @controllers.size == before.controllers.size
    and every other in 0..@controllers.size {
      other == except_for or @controllers[other] == before.controllers[other]
    }
}

// A car has chosen its heading, and nothing else has changed.
pub proof fn deciding_is_free(before: State, after: State, number: Size) {
  require before.is_sound(),
    number < before.controllers.size,
    after.has_same_cars_as(before, number)
  require after.building == before.building, identical(after.dispatcher, before.dispatcher)
  require after.controllers[number].follows_plan(
    before.controllers[number],
    before.building,
    before.dispatcher,
  )
  claim after.work() == before.work()

  prove every car in 0..before.controllers.size {
    after.riders_in(car) == before.riders_in(car)
      and after.riding_steps(car) == before.riding_steps(car)
      and after.fetching_steps(car) == before.fetching_steps(car)
  }
}

// The rule has booked whom it can, and nothing else has changed.
pub proof fn booking_adds_no_work(before: State, after: State) {
  require after.floors == before.floors,
    after.building == before.building,
    after.controllers == before.controllers
  require after.dispatcher.has_only_added_to(before.dispatcher)
  claim after.work() <= before.work()
}

// A car has done what its controller chose.
pub spec fn State.is_after(self, before: State, number: Size, action: Action) -> Bool {
  if not (before.is_sound()
      and number < before.controllers.size
      and @has_same_cars_as(before, number)) {
    return false
  }

  (car, controller) = (before.building.cars[number], before.controllers[number])
  @building.is_result_of(before.building, number, action)
    and controller.agrees_with(car)
    and controller.has_reason_to(action, before.building, before.dispatcher)
    and lobby <= @building.cars[number].floor <= @floors
    and @controllers[number].heading == controller.heading
    and @controllers[number].is_leaving() == (action is :close and not car.riders.is_empty())
    and (action is :board(_)
      or identical(@dispatcher, before.dispatcher)
      or (action is :move(way) and before.dispatcher.has_booked_at(number, car.floor, way)))
}

pub proof fn acting_lessens_work(before: State, after: State, number: Size, action: Action) {
  require after.is_after(before, number, action)
  claim after.work() < before.work()

  cars = range_list(0, before.building.cars.size)
  sum_differs_at(cars, number, car => after.riders_in(car), car => before.riders_in(car))
  sum_differs_at(cars, number, car => after.riding_steps(car), car => before.riding_steps(car))
  if action is :open | :close | :move(_) {
    if before.building.cars[number].riders.is_empty() {
      an_empty_car_gets_nearer(before, after, number, action)
      sum_differs_at(
        cars,
        number,
        car => after.fetching_steps(car),
        car => before.fetching_steps(car),
      )
    } else {
      prove after.riding_steps(number) < before.riding_steps(number)
    }
  }
}

proof fn an_empty_car_gets_nearer(before: State, after: State, number: Size, action: Action) {
  require after.is_after(before, number, action)
  require action is :open | :close | :move(_), before.building.cars[number].riders.is_empty()
  claim identical(after.dispatcher, before.dispatcher)
  claim after.fetching_steps(number) < before.fetching_steps(number)

  if action is :move(way) {
    dispatch.keeps_going(before.dispatcher, before.building, number, way)
  }
}
