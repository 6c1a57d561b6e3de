// Runs one dispatch rule on a hotel's guests, and records everything that happens.
import ./building { Action, Building }
import ./car { Car }
import ./controller { Controller }
import ./dispatch { Dispatcher, Rule }
import ./group { Group, lobby }
import ./hotel { Hotel, Times, is_in_order }
import ./passing { Passed }

pub type Happening = opened | closed | moved(to: Int) | boarded(Group) | alighted(Group)

pub data Event {
  car: Size,
  start: Duration,
  end: Duration,
  what: Happening,
  // For a move, this is everyone who is left waiting on the floor that it leaves.
  passed: List<Passed>,
}

// The events are in the order that they start.
pub data Run { rule: Rule, events: List<Event> }

type Simulation {
  hotel: read Hotel,
  groups: [Group],
  building: Building,
  dispatcher: Dispatcher,
  controllers: List<Controller>,
  now: Duration = 0s,
  events: List<Event> = [],
}
  // The building has the hotel's cars, each with its controller.
  claim @building.cars.size == @hotel.cars.size and @controllers.size == @hotel.cars.size
  claim every car, plan in @hotel.cars {
    @building.cars[car].capacity == plan.spaces and @controllers[car].car == car
  }

  // Everyone in it is on the guest list.
  claim is_guest_list_of(@hotel, @groups) and @building.arrived_count <= @groups.size
  claim every group in @building.waiting { @groups.get(group.id) == group }
  claim every car in @building.cars {
    every rider in car.riders { @groups.get(rider.id) == rider }
  }

  // A car stays between the lobby and the top floor.
  claim every car in @building.cars { lobby <= car.floor <= @hotel.floors }

  claim @dispatcher.suits(@building.waiting, @building.cars)

pub spec fn is_guest_list_of(hotel: Hotel, groups: [Group]) -> Bool {
  is_in_order(groups)
    and every group in groups { hotel.can_serve(group.from, group.to, group.load) }
}

// `groups` come from the hotel's guest list.
pub fn run(hotel: Hotel, groups: [Group], rule: Rule) -> Run {
  proved require hotel.is_sound() and is_guest_list_of(hotel, groups)

  var simulation = Simulation {
    hotel,
    groups,
    building: Building(hotel.cars.map(plan => Car(plan.spaces, plan.floor))),
    dispatcher: Dispatcher(rule),
    controllers: List.filled_by(hotel.cars.size, car => Controller { car }),
  }

  simulation.play()
  Run { rule, events: simulation.events }
}

fn Simulation.play(edit self) {
  claim @is_same_hotel(old self)

  // The cars never come to rest while a guest is undelivered.
  claim @is_finished()

  loop {
    invariant @is_same_hotel(old self)

    @let_in()
    while @take_turns() {
      invariant @is_same_hotel(old self) and @is_up_to_date()
    }

    @now = @next_moment() else break
  }
}

spec fn Simulation.is_same_hotel(self, before: Simulation) -> Bool {
  @hotel == before.hotel and @groups == before.groups
}

// Whoever is due has been let in, and the rule has had its say about them.
spec fn Simulation.is_up_to_date(self) -> Bool {
  every group in @groups[@building.arrived_count..] { group.arrives > @now }
    and @dispatcher.overlooks_nobody(@building)
}

// The car has nothing to start at this moment.
spec fn Simulation.is_settled(self, car: Int) -> Bool {
  require 0 <= car < @controllers.size

  @controllers[car].busy_until > @now or @controllers[car].is_at_rest(@building, @dispatcher, @now)
}

spec fn Simulation.is_finished(self) -> Bool {
  @building.arrived_count == @groups.size
    and @building.waiting.is_empty()
    and every car in @building.cars { car.riders.is_empty() and not car.is_open }
}

fn Simulation.let_in(edit self) {
  claim @is_same_hotel(old self) and @is_up_to_date()

  while @groups.get(@building.arrived_count) is some(group) and group.arrives <= @now {
    @building.arrive(group)
  }

  @book()
}

fn Simulation.book(edit self) {
  claim identical(self, Simulation { ..old self, dispatcher: @dispatcher })
  claim @dispatcher.overlooks_nobody(@building)

  @dispatcher.book(@building, car => @controllers[car].is_leaving)
}

// Lets each car that isn't busy start something. Returns whether any did.
fn Simulation.take_turns(edit self) -> Bool {
  proved require @is_up_to_date()
  claim @is_same_hotel(old self) and @is_up_to_date()
  claim if not result {
    every car in 0..@controllers.size { @is_settled(car) }
  }

  var has_acted = false
  for car in 0..@controllers.size {
    invariant @is_same_hotel(old self) and @is_up_to_date()
    invariant if not has_acted {
      every earlier in 0..car { @is_settled(earlier) }
    }

    if @take_turn(car) { has_acted = true }
  }

  has_acted
}

fn Simulation.take_turn(edit self, car: Size) -> Bool {
  require car < @controllers.size
  proved require @is_up_to_date()
  claim @is_same_hotel(old self) and @is_up_to_date()
  claim if not result {
    every each in 0..@controllers.size {
      if each == car or (old self).is_settled(each) { @is_settled(each) }
    }
  }

  if @controllers[car].busy_until > @now { return false }
  action = @controllers[car].next_action(@building, @dispatcher, @now) else return false
  @perform(car, action)
  @book()
  true
}

// The building changes as an action starts, and the car is then busy for as long as that takes.
fn Simulation.perform(edit self, car: Size, action: Action) {
  require car < @building.cars.size
  proved require @building.allows(car, action)
  proved require if action is :move(way) {
    lobby <= @building.cars[car].floor + way.step <= @hotel.floors
  }

  claim @is_same_hotel(old self) and @now == old @now
  claim @building.arrived_count == old @building.arrived_count

  what: Happening = match action {
    :open => :opened
    :close => :closed
    :move(direction) => :moved(@building.cars[car].floor + direction.step)
    :board(place) => :boarded(@building.waiting[place])
    :alight(rider) => :alighted(@building.cars[car].riders[rider])
  }

  passed = if action is :move(_) {
    @controllers[car].left_behind(@building, @dispatcher)
  } else {
    []
  }

  floor = @building.cars[car].floor
  @building.act(car, action)
  if action is :move(direction) { @dispatcher.note_departure(car, floor, direction) }
  if what is :boarded(group) { @dispatcher.note_boarding(group) }

  end = @now + time_taken(what, @hotel.times)
  @events.push(Event { car, start: @now, end, what, passed })

  edit controller = @controllers[car]
  controller.busy_until = end
  controller.closes_at = end + @hotel.times.hold
  controller.is_leaving = action is :close and not @building.cars[car].riders.is_empty()
}

fn time_taken(what: Happening, times: Times) -> Duration {
  match what {
    :opened => times.open
    :closed => times.close
    :moved(_) => times.travel
    :boarded(group) | :alighted(group) => times.to_step_through(group.load)
  }
}

// Returns when a guest next arrives or a car next has to decide, or none if all is done.
fn Simulation.next_moment(self) -> Duration? {
  proved require @is_up_to_date() and every car in 0..@controllers.size { @is_settled(car) }
  claim if result is some(moment) { moment > @now } else { @is_finished() }

  var moments = List<Duration>()
  if @groups.get(@building.arrived_count) is some(group) { moments.push(group.arrives) }
  for done, controller in @controllers {
    invariant every moment in moments { moment > @now }
    invariant if moments.is_empty() {
      @building.arrived_count == @groups.size and every car in 0..done {
        @controllers[car].busy_until <= @now and not @building.cars[car].is_open
      }
    }

    if controller.busy_until > @now {
      moments.push(controller.busy_until)
    } else if @building.cars[controller.car].is_open {
      moments.push(controller.closes_at)
    }
  }

  moments.min()
}
