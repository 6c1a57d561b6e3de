// Runs one dispatch rule on a hotel's guests and porters, and records everything that happens.
import ./building { Action, Building, copies }
import ./car { Car }
import ./controller { Controller }
import ./crew { Crew }
import ./dispatch { Dispatcher, Rule }
import ./group { Group, lobby }
import ./hotel { Hotel, Times, is_in_order }
import ./history {
  Cab, Event, Happening, alightings, boardings, cab_after, is_complete, is_lawful, may_follow,
  waiting_at, yet_to_board,
}
import ./porter { Porter }
import ./progress { State }

part proofs/simulation

// Guests keep their ids from the guest list, and the porters' rides are numbered after them.
pub data Run {
  rule: Rule,
  callers: List<Group>,   // the guests and the porters' rides, in the order that they arrive
  events: List<Event>,    // in the order that they start
  porters: List<Porter>,  // those who had any work, by number
}

type Simulation {
  hotel: read Hotel,
  building: Building,
  dispatcher: Dispatcher,
  controllers: List<Controller>,
  now: Duration = 0s,
  events: List<Event> = [],
}
  // The building has the hotel's cars, each with its controller.
  claim @building.cars.size == @hotel.cars.size and @controllers.size == @hotel.cars.size
  claim every car, plan in @hotel.cars {
    @building.cars[car].capacity == plan.spaces and @controllers[car].car == car
  }

  // Everyone in it can be carried where they're going.
  claim every group in @building.waiting { @hotel.can_serve(group.from, group.to, group.load) }
  claim every car in @building.cars {
    every rider in car.riders { @hotel.can_serve(rider.from, rider.to, rider.load) }
  }

  // A car stays between the lobby and the top floor.
  claim every car in @building.cars { lobby <= car.floor <= @hotel.floors }

  claim @dispatcher.suits(@building.waiting, @building.cars)
  claim every car, controller in @controllers { controller.suits(@building.cars[car]) }

  // The events keep the rules, and replaying them gives this very building.
  claim is_lawful(@hotel, @building.arrived, @events)
    and every event in @events { event.start <= @now }
  claim every car, plan in @hotel.cars {
    cab_after(@events, car, plan.floor) == as_cab(@building.cars[car], @controllers[car])
  }
  claim @building.waiting == yet_to_board(@building.arrived, @events)
  claim every id: Int { alightings(@events, id) == copies(@building.delivered, id) }
  claim every id: Int {
    boardings(@events, id) + copies(@building.waiting, id) == copies(@building.arrived, id)
  }
  claim every group in @building.arrived { group.arrives <= @now }
  claim every car, controller in @controllers {
    if @building.cars[car].is_open {
      controller.closes_at == controller.busy_until + @hotel.times.hold
    }
  }

// `groups` come from the hotel's guest list. They share its cars with its porters.
pub fn run(hotel: Hotel, groups: [Group], rule: Rule) -> Run {
  proved require hotel.is_sound() and is_guest_list_of(hotel, groups)
  claim result.rule == rule

  // A run ends, even if doors and guests take no time.
  claim terminates

  // It can't crash, except by overflow in these, which the description's limits keep far away.
  claim never panics except [
    group.Direction.distance,
    load.Load.spaces,
    trip.Trip.new,
    trip.Trip.add,
    trip.Trip.gap_to,
    trip.Trip.floors_from,
    prelude.Int.abs,
  ]

  // The record keeps every rule of the building, and has every group's whole ride.
  claim is_lawful(hotel, result.callers, result.events) and is_complete(groups, result.events)

  var simulation = Simulation {
    hotel,
    building: Building(hotel.cars.map(plan => Car(plan.spaces, plan.floor))),
    dispatcher: Dispatcher(rule),
    controllers: List.filled_by(hotel.cars.size, car => Controller { car }),
  }

  var crew = Crew(hotel.porters, hotel.checked, first_id: groups.size)
  simulation.play(groups, edit crew)
  Run {
    rule,
    callers: simulation.building.arrived,
    events: simulation.events,
    porters: crew.porters,
  }
}

fn Simulation.play(edit self, groups: [Group], edit crew: Crew) {
  claim terminates

  // The cars never come to rest while anyone is undelivered.
  claim @is_finished()

  var guests_in = 0
  loop {
    // At the same moment, guests arrive before porters.
    while groups.get(guests_in) is some(group) and group.arrives <= @now {
      @let_in(group)
      guests_in += 1
    }

    for ride in crew.calls(@now) { @let_in(ride) }

    earlier = @events.size
    @settle()
    for event in @events[earlier..] { crew.note(event) }

    // This comes last, since a porter may have stepped out in no time. Loading does take time, so
    // nobody else calls a car at this moment.
    crew.take_bags(@now)

    moments = [groups.get(guests_in)?.arrives, crew.next_moment(@now), @next_moment()]
    @now = moments.filter_map(moment => moment).min() else break
  }
}

fn Simulation.let_in(edit self, group: Group) { @building.arrive(group) }

// Lets the cars start all that they can at this moment.
fn Simulation.settle(edit self) {
  @book()
  while @take_turns() {
    invariant @is_same_moment(old self) and @is_up_to_date()
    decreases (@work().0, @work().1, @work().2, @work().3)
  }
}

fn Simulation.book(edit self) {
  claim identical(self, Simulation { ..old self, dispatcher: @dispatcher })
  claim @dispatcher.overlooks_nobody(@building)
  claim @work() <= (old self).work()

  @dispatcher.book(@building, car => @controllers[car].is_leaving())
  proof progress.booking_adds_no_work((old self).state(), @state())
}

// Lets each car that isn't busy start something. Returns whether any did.
fn Simulation.take_turns(edit self) -> Bool {
  proved require @is_up_to_date()
  claim @is_same_moment(old self) and @is_up_to_date()
  claim if result { @work() < (old self).work() } else { @work() == (old self).work() }
  claim if not result {
    every car in 0..@controllers.size { @is_settled(car) }
  }

  var has_acted = false
  for car in 0..@controllers.size {
    // A round in which any car acts leaves less to do, so the rounds at one moment come to an end.
    invariant if has_acted { @work() < (old self).work() } else { @work() == (old self).work() }
    invariant if not has_acted {
      every earlier in 0..car { @is_settled(earlier) }
    }

    if @take_turn(car) { has_acted = true }
  }

  has_acted
}

fn Simulation.take_turn(edit self, car: Size) -> Bool {
  require car < @controllers.size
  proved require @is_up_to_date()
  claim @is_same_moment(old self) and @is_up_to_date()
  claim if result { @work() < (old self).work() } else { @work() == (old self).work() }
  claim if not result {
    every each in 0..@controllers.size {
      if each == car or (old self).is_settled(each) { @is_settled(each) }
    }
  }

  if @controllers[car].busy_until > @now { return false }
  action = @controllers[car].next_action(@building, @dispatcher, @now)
  proof progress.deciding_is_free((old self).state(), @state(), car)
  @perform(car, action else return false)
  @book()
  true
}

// The building changes as an action starts, and the car is then busy for as long as that takes.
fn Simulation.perform(edit self, car: Size, action: Action) {
  require car < @building.cars.size
  proved require @may_start(car, action)
  claim @is_same_moment(old self) and @work() < (old self).work()

  event = @event_for(car, action)
  proof history.add_event(@hotel, @building.arrived, @events, event)
  proof history.only_a_boarder_leaves(@building.arrived, @events, event)
  floor = @building.cars[car].floor
  @building.act(car, action)
  if action is :move(direction) { @dispatcher.note_departure(car, floor, direction) }
  if event.what is :boarded(group) { @dispatcher.note_boarding(group) }
  proof dispatch.still_suits(old @dispatcher, @dispatcher, old @building, @building, car, action)

  edit controller = @controllers[car]
  controller.busy_until = event.end
  controller.closes_at = event.end + @hotel.times.hold
  is_leaving = action is :close and not @building.cars[car].riders.is_empty()
  controller.shut_at = if is_leaving { event.start } else { none }
  @events.push(event)
  proof progress.acting_lessens_work((old self).state(), @state(), car, action)
}

fn Simulation.event_for(self, car: Size, action: Action) -> Event {
  require car < @building.cars.size
  proved require @may_start(car, action)
  claim may_follow(@hotel, @building.arrived, @events, result) by {
    unfold may_follow(@hotel, @building.arrived, @events, result)
  }

  claim result.car == car and result.start == @now
  claim match action {
    :open => result.what is :opened
    :close => result.what is :closed
    :move(way) => result.what is :moved(to) and to == @building.cars[car].floor + way.step
    :board(place) => result.what == :boarded(@building.waiting[place])
    :alight(rider) => result.what == :alighted(@building.cars[car].riders[rider])
  }

  prove waiting_at(@building.arrived, @events, @now) == @building.waiting
  what: Happening = match action {
    :open => :opened
    :close => :closed
    :move(direction) => :moved(@building.cars[car].floor + direction.step)
    :board(place) => :boarded(@building.waiting[place])
    :alight(rider) => :alighted(@building.cars[car].riders[rider])
  }

  passed = if action is :move(_) { @controllers[car].left_behind(@building) } else { [] }

  event = Event { car, start: @now, end: @now + time_taken(what, @hotel.times), what, passed }
  spec cab = as_cab(@building.cars[car], @controllers[car])
  spec room = @hotel.cars[car].spaces - cab.riders.sum(rider => rider.load.guests + rider.load.bags)
  spec landing = @building.waiting.filter(group => group.from == cab.floor)
  prove history.is_on_time(@hotel, cab, event)
  prove history.is_safe(@hotel, cab, room, landing, what)
  prove history.is_in_turn(cab, what)
  prove history.tells_who_is_passed(cab, room, landing, event)
  event
}

fn time_taken(what: Happening, times: Times) -> Duration {
  match what {
    :opened => times.open
    :closed => times.close
    :moved(_) => times.travel
    :boarded(group) | :alighted(group) => times.to_step_through(group.load)
  }
}

// Returns when a car next has to decide, or none if everyone who has called one is delivered.
fn Simulation.next_moment(self) -> Duration? {
  proved require @is_up_to_date() and every car in 0..@controllers.size { @is_settled(car) }
  claim if result is some(moment) { moment > @now } else { @is_finished() }

  var moments = List<Duration>()
  for done, controller in @controllers {
    invariant every moment in moments { moment > @now }
    invariant if moments.is_empty() {
      every car in 0..done {
        @controllers[car].busy_until <= @now and not @building.cars[car].is_open
      }
    }

    if controller.busy_until > @now {
      moments.push(controller.busy_until)
    } else if @building.cars[controller.car].is_open {
      moments.push(controller.closes_at)
    }
  }

  proof if moments.is_empty() { nobody_is_stranded(self) }
  moments.min()
}
