// Runs one dispatch rule on a hotel's guests, and records everything that happens.
import ./building { Action, Building }
import ./car { Car }
import ./controller { Controller }
import ./dispatch { Dispatcher, Rule }
import ./group { Group }
import ./hotel { Hotel, Times }
import ./passing { Passed }

pub type Happening = opened | closed | moved(to: Int) | boarded(Group) | alighted(Group)

pub data Event {
  car: Size,
  start: Duration,
  end: Duration,
  what: Happening,
  // For a move, this is everyone who is left waiting on the floor that it leaves.
  passed: List<Passed>,
}

// The events are in the order that they start.
pub data Run { rule: Rule, events: List<Event> }

type Simulation {
  times: Times,
  building: Building,
  dispatcher: Dispatcher,
  controllers: List<Controller>,
  now: Duration = 0s,
  events: List<Event> = [],
}

// `groups` come from the hotel's guest list.
pub fn run(hotel: Hotel, groups: [Group], rule: Rule) -> Run {
  var simulation = Simulation {
    times: hotel.times,
    building: Building(hotel.cars.map(plan => Car(plan.spaces, plan.floor))),
    dispatcher: Dispatcher(rule),
    controllers: List.filled_by(hotel.cars.size, car => Controller { car }),
  }

  loop {
    simulation.let_in(groups)
    while simulation.take_turns() {}
    simulation.now = simulation.next_moment(groups) else break
  }

  if simulation.building.delivered.size != groups.size { panic("the cars left a guest stranded") }
  Run { rule, events: simulation.events }
}

fn Simulation.let_in(edit self, groups: [Group]) {
  while groups.get(@building.arrived_count) is some(group) and group.arrives <= @now {
    @building.arrive(group)
  }

  @book()
}

fn Simulation.book(edit self) {
  @dispatcher.book(@building, car => @controllers[car].is_leaving)
}

// Lets each car that isn't busy start something. Returns whether any did.
fn Simulation.take_turns(edit self) -> Bool {
  var has_acted = false
  for turn in 0..@controllers.size {
    if @controllers[turn].busy_until > @now { continue }
    action = @controllers[turn].next_action(@building, @dispatcher, @now) else continue
    @perform(@controllers[turn].car, action)
    @book()
    has_acted = true
  }

  has_acted
}

// The building changes as an action starts, and the car is then busy for as long as that takes.
fn Simulation.perform(edit self, car: Size, action: Action) {
  require car < @building.cars.size
  proved require @building.allows(car, action)

  what: Happening = match action {
    :open => :opened
    :close => :closed
    :move(direction) => :moved(@building.cars[car].floor + direction.step)
    :board(place) => :boarded(@building.waiting[place])
    :alight(rider) => :alighted(@building.cars[car].riders[rider])
  }

  passed = if action is :move(_) {
    @controllers[car].left_behind(@building, @dispatcher)
  } else {
    []
  }

  floor = @building.cars[car].floor
  @building.act(car, action)
  if action is :move(direction) { @dispatcher.note_departure(car, floor, direction) }
  if what is :boarded(group) { @dispatcher.note_boarding(group) }

  end = @now + time_taken(what, @times)
  @events.push(Event { car, start: @now, end, what, passed })

  edit controller = @controllers[car]
  controller.busy_until = end
  controller.closes_at = end + @times.hold
  controller.is_leaving = action is :close and not @building.cars[car].riders.is_empty()
}

fn time_taken(what: Happening, times: Times) -> Duration {
  match what {
    :opened => times.open
    :closed => times.close
    :moved(_) => times.travel
    :boarded(group) | :alighted(group) => times.to_step_through(group.load)
  }
}

// Returns when a guest next arrives or a car next has to decide, or none if all is done.
fn Simulation.next_moment(self, groups: [Group]) -> Duration? {
  var moments = List<Duration>()
  if groups.get(@building.arrived_count) is some(group) { moments.push(group.arrives) }
  for controller in @controllers {
    if controller.busy_until > @now {
      moments.push(controller.busy_until)
    } else if @building.cars[controller.car].is_open {
      moments.push(controller.closes_at)
    }
  }

  moments.min()
}
