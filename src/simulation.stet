// Runs one dispatch rule on a hotel's guests, and records everything that happens.
import ./building { Action, Building }
import ./car { Car }
import ./controller { Controller }
import ./dispatch { Dispatcher, Rule }
import ./group { Group, lobby }
import ./hotel { Hotel, Times, is_in_order }
import ./passing { Passed }

pub type Happening = opened | closed | moved(to: Int) | boarded(Group) | alighted(Group)

pub data Event {
  car: Size,
  start: Duration,
  end: Duration,
  what: Happening,
  // For a move, this is everyone who is left waiting on the floor that it leaves.
  passed: List<Passed>,
}

// The events are in the order that they start.
pub data Run { rule: Rule, events: List<Event> }

type Simulation {
  hotel: read Hotel,
  groups: [Group],
  building: Building,
  dispatcher: Dispatcher,
  controllers: List<Controller>,
  now: Duration = 0s,
  events: List<Event> = [],
}
  // The building has the hotel's cars, each with its controller.
  claim @building.cars.size == @hotel.cars.size and @controllers.size == @hotel.cars.size
  claim every car, plan in @hotel.cars {
    @building.cars[car].capacity == plan.spaces and @controllers[car].car == car
  }

  // Everyone in it is on the guest list.
  claim is_guest_list_of(@hotel, @groups) and @building.arrived_count <= @groups.size
  claim every group in @building.waiting { @groups.get(group.id) == group }
  claim every car in @building.cars {
    every rider in car.riders { @groups.get(rider.id) == rider }
  }

  // A car stays between the lobby and the top floor.
  claim every car in @building.cars { lobby <= car.floor <= @hotel.floors }

  claim @dispatcher.suits(@building.waiting, @building.cars)

pub spec fn is_guest_list_of(hotel: Hotel, groups: [Group]) -> Bool {
  is_in_order(groups)
    and every group in groups { hotel.can_serve(group.from, group.to, group.load) }
}

// `groups` come from the hotel's guest list.
pub fn run(hotel: Hotel, groups: [Group], rule: Rule) -> Run {
  proved require hotel.is_sound() and is_guest_list_of(hotel, groups)

  var simulation = Simulation {
    hotel,
    groups,
    building: Building(hotel.cars.map(plan => Car(plan.spaces, plan.floor))),
    dispatcher: Dispatcher(rule),
    controllers: List.filled_by(hotel.cars.size, car => Controller { car }),
  }

  loop {
    simulation.let_in()
    while simulation.take_turns() {}
    simulation.now = simulation.next_moment() else break
  }

  if simulation.building.delivered.size != groups.size { panic("the cars left a guest stranded") }
  Run { rule, events: simulation.events }
}

fn Simulation.let_in(edit self) {
  while @groups.get(@building.arrived_count) is some(group) and group.arrives <= @now {
    @building.arrive(group)
  }

  @book()
}

fn Simulation.book(edit self) {
  @dispatcher.book(@building, car => @controllers[car].is_leaving)
}

// Lets each car that isn't busy start something. Returns whether any did.
fn Simulation.take_turns(edit self) -> Bool {
  var has_acted = false
  for car in 0..@controllers.size {
    if @take_turn(car) { has_acted = true }
  }

  has_acted
}

fn Simulation.take_turn(edit self, car: Size) -> Bool {
  require car < @controllers.size

  if @controllers[car].busy_until > @now { return false }
  action = @controllers[car].next_action(@building, @dispatcher, @now) else return false
  @perform(car, action)
  @book()
  true
}

// The building changes as an action starts, and the car is then busy for as long as that takes.
fn Simulation.perform(edit self, car: Size, action: Action) {
  require car < @building.cars.size
  proved require @building.allows(car, action)
  proved require if action is :move(way) {
    lobby <= @building.cars[car].floor + way.step <= @hotel.floors
  }

  what: Happening = match action {
    :open => :opened
    :close => :closed
    :move(direction) => :moved(@building.cars[car].floor + direction.step)
    :board(place) => :boarded(@building.waiting[place])
    :alight(rider) => :alighted(@building.cars[car].riders[rider])
  }

  passed = if action is :move(_) {
    @controllers[car].left_behind(@building, @dispatcher)
  } else {
    []
  }

  floor = @building.cars[car].floor
  @building.act(car, action)
  if action is :move(direction) { @dispatcher.note_departure(car, floor, direction) }
  if what is :boarded(group) { @dispatcher.note_boarding(group) }

  end = @now + time_taken(what, @hotel.times)
  @events.push(Event { car, start: @now, end, what, passed })

  edit controller = @controllers[car]
  controller.busy_until = end
  controller.closes_at = end + @hotel.times.hold
  controller.is_leaving = action is :close and not @building.cars[car].riders.is_empty()
}

fn time_taken(what: Happening, times: Times) -> Duration {
  match what {
    :opened => times.open
    :closed => times.close
    :moved(_) => times.travel
    :boarded(group) | :alighted(group) => times.to_step_through(group.load)
  }
}

// Returns when a guest next arrives or a car next has to decide, or none if all is done.
fn Simulation.next_moment(self) -> Duration? {
  var moments = List<Duration>()
  if @groups.get(@building.arrived_count) is some(group) { moments.push(group.arrives) }
  for controller in @controllers {
    if controller.busy_until > @now {
      moments.push(controller.busy_until)
    } else if @building.cars[controller.car].is_open {
      moments.push(controller.closes_at)
    }
  }

  moments.min()
}
