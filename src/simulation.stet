// Runs one dispatch rule on a hotel's guests, and records everything that happens.
import ./building { Action, Building, copies }
import ./car { Car }
import ./controller { Controller }
import ./dispatch { Dispatcher, Rule }
import ./group { Group, lobby }
import ./hotel { Hotel, Times, is_in_order }
import ./history {
  Cab, Event, Happening, alightings, boardings, cab_after, is_complete, is_lawful, may_follow,
  waiting_at, yet_to_board,
}
import ./progress { State }

part proofs/simulation

// The events are in the order that they start.
pub data Run { rule: Rule, events: List<Event> }

type Simulation {
  hotel: read Hotel,
  groups: [Group],
  building: Building,
  dispatcher: Dispatcher,
  controllers: List<Controller>,
  now: Duration = 0s,
  events: List<Event> = [],
}
  // The building has the hotel's cars, each with its controller.
  claim @building.cars.size == @hotel.cars.size and @controllers.size == @hotel.cars.size
  claim every car, plan in @hotel.cars {
    @building.cars[car].capacity == plan.spaces and @controllers[car].car == car
  }

  // Everyone in it is on the guest list.
  claim is_guest_list_of(@hotel, @groups) and @building.arrived_count <= @groups.size
  claim every group in @building.waiting { @groups.get(group.id) == group }
  claim every car in @building.cars {
    every rider in car.riders { @groups.get(rider.id) == rider }
  }

  // A car stays between the lobby and the top floor.
  claim every car in @building.cars { lobby <= car.floor <= @hotel.floors }

  claim @dispatcher.suits(@building.waiting, @building.cars)
  claim every car, controller in @controllers { controller.suits(@building.cars[car]) }

  // The events keep the rules, and replaying them gives this very building.
  claim is_lawful(@hotel, @groups, @events) and every event in @events { event.start <= @now }
  claim every car, plan in @hotel.cars {
    cab_after(@events, car, plan.floor) == as_cab(@building.cars[car], @controllers[car])
  }
  claim @building.waiting == yet_to_board(@groups[..@building.arrived_count], @events)
  claim every id: Int { alightings(@events, id) == copies(@building.delivered, id) }
  claim every id: Int {
    boardings(@events, id) + copies(@building.waiting, id)
      == if 0 <= id < @building.arrived_count { 1 } else { 0 }
  }
  claim every group in @groups[..@building.arrived_count] { group.arrives <= @now }
  claim every car, controller in @controllers {
    if @building.cars[car].is_open {
      controller.closes_at == controller.busy_until + @hotel.times.hold
    }
  }

// `groups` come from the hotel's guest list.
pub fn run(hotel: Hotel, groups: [Group], rule: Rule) -> Run {
  proved require hotel.is_sound() and is_guest_list_of(hotel, groups)
  claim result.rule == rule

  // A run ends, even if doors and guests take no time.
  claim terminates

  // It can't crash, except by overflow in these, which the description's limits keep far away.
  claim never panics except [
    group.Direction.distance,
    load.Load.spaces,
    trip.Trip.new,
    trip.Trip.add,
    trip.Trip.gap_to,
    trip.Trip.floors_from,
    prelude.Int.abs,
  ]

  // The record keeps every rule of the building, and has every group's whole ride.
  claim is_lawful(hotel, groups, result.events) and is_complete(groups, result.events)

  var simulation = Simulation {
    hotel,
    groups,
    building: Building(hotel.cars.map(plan => Car(plan.spaces, plan.floor))),
    dispatcher: Dispatcher(rule),
    controllers: List.filled_by(hotel.cars.size, car => Controller { car }),
  }

  simulation.play()
  Run { rule, events: simulation.events }
}

fn Simulation.play(edit self) {
  claim terminates
  claim @is_same_hotel(old self)

  // The cars never come to rest while a guest is undelivered.
  claim @is_finished()

  loop {
    // On a pass in which nobody arrives and no car acts, the clock moves on toward its limit.
    invariant @is_same_hotel(old self)
    decreases (
      @groups.size - @building.arrived_count,
      @work().0,
      @work().1,
      @work().2,
      @work().3,
      (1 << 60) - @now.micros(),
    )

    spec before = self
    @let_in()
    while @take_turns() {
      invariant @is_same_hotel(old self) and @is_up_to_date() and @is_no_further_from_end(before)
      decreases (@work().0, @work().1, @work().2, @work().3)
    }

    @now = @next_moment() else break
  }
}

fn Simulation.let_in(edit self) {
  claim @is_same_hotel(old self) and @is_up_to_date()
  claim @is_no_further_from_end(old self)

  while @groups.get(@building.arrived_count) is some(group) and group.arrives <= @now {
    @building.arrive(group)
  }

  @book()
}

fn Simulation.book(edit self) {
  claim identical(self, Simulation { ..old self, dispatcher: @dispatcher })
  claim @dispatcher.overlooks_nobody(@building)
  claim @work() <= (old self).work()

  @dispatcher.book(@building, car => @controllers[car].is_leaving())
  proof progress.booking_adds_no_work((old self).state(), @state())
}

// Lets each car that isn't busy start something. Returns whether any did.
fn Simulation.take_turns(edit self) -> Bool {
  proved require @is_up_to_date()
  claim @is_same_moment(old self) and @is_up_to_date()
  claim if result { @work() < (old self).work() } else { @work() == (old self).work() }
  claim if not result {
    every car in 0..@controllers.size { @is_settled(car) }
  }

  var has_acted = false
  for car in 0..@controllers.size {
    // A round in which any car acts leaves less to do, so the rounds at one moment come to an end.
    invariant if has_acted { @work() < (old self).work() } else { @work() == (old self).work() }
    invariant if not has_acted {
      every earlier in 0..car { @is_settled(earlier) }
    }

    if @take_turn(car) { has_acted = true }
  }

  has_acted
}

fn Simulation.take_turn(edit self, car: Size) -> Bool {
  require car < @controllers.size
  proved require @is_up_to_date()
  claim @is_same_moment(old self) and @is_up_to_date()
  claim if result { @work() < (old self).work() } else { @work() == (old self).work() }
  claim if not result {
    every each in 0..@controllers.size {
      if each == car or (old self).is_settled(each) { @is_settled(each) }
    }
  }

  if @controllers[car].busy_until > @now { return false }
  action = @controllers[car].next_action(@building, @dispatcher, @now)
  proof progress.deciding_is_free((old self).state(), @state(), car)
  @perform(car, action else return false)
  @book()
  true
}

// The building changes as an action starts, and the car is then busy for as long as that takes.
fn Simulation.perform(edit self, car: Size, action: Action) {
  require car < @building.cars.size
  proved require @may_start(car, action)
  claim @is_same_moment(old self) and @work() < (old self).work()

  event = @event_for(car, action)
  proof history.add_event(@hotel, @groups, @events, event)
  proof history.only_a_boarder_leaves(@groups[..@building.arrived_count], @events, event)
  floor = @building.cars[car].floor
  @building.act(car, action)
  if action is :move(direction) { @dispatcher.note_departure(car, floor, direction) }
  if event.what is :boarded(group) { @dispatcher.note_boarding(group) }
  proof dispatch.still_suits(old @dispatcher, @dispatcher, old @building, @building, car, action)

  edit controller = @controllers[car]
  controller.busy_until = event.end
  controller.closes_at = event.end + @hotel.times.hold
  is_leaving = action is :close and not @building.cars[car].riders.is_empty()
  controller.shut_at = if is_leaving { event.start } else { none }
  @events.push(event)
  proof progress.acting_lessens_work((old self).state(), @state(), car, action)
}

fn Simulation.event_for(self, car: Size, action: Action) -> Event {
  require car < @building.cars.size
  proved require @may_start(car, action)
  claim may_follow(@hotel, @groups, @events, result) by {
    unfold may_follow(@hotel, @groups, @events, result)
  }

  claim result.car == car and result.start == @now
  claim match action {
    :open => result.what is :opened
    :close => result.what is :closed
    :move(way) => result.what is :moved(to) and to == @building.cars[car].floor + way.step
    :board(place) => result.what == :boarded(@building.waiting[place])
    :alight(rider) => result.what == :alighted(@building.cars[car].riders[rider])
  }

  prove waiting_at(@groups, @events, @now) == @building.waiting
  what: Happening = match action {
    :open => :opened
    :close => :closed
    :move(direction) => :moved(@building.cars[car].floor + direction.step)
    :board(place) => :boarded(@building.waiting[place])
    :alight(rider) => :alighted(@building.cars[car].riders[rider])
  }

  passed = if action is :move(_) { @controllers[car].left_behind(@building) } else { [] }

  event = Event { car, start: @now, end: @now + time_taken(what, @hotel.times), what, passed }
  spec cab = as_cab(@building.cars[car], @controllers[car])
  spec room = @hotel.cars[car].spaces - cab.riders.sum(rider => rider.load.guests + rider.load.bags)
  spec landing = @building.waiting.filter(group => group.from == cab.floor)
  prove history.is_on_time(@hotel, cab, event)
  prove history.is_safe(@hotel, cab, room, landing, what)
  prove history.is_in_turn(cab, what)
  prove history.tells_who_is_passed(cab, room, landing, event)
  event
}

fn time_taken(what: Happening, times: Times) -> Duration {
  match what {
    :opened => times.open
    :closed => times.close
    :moved(_) => times.travel
    :boarded(group) | :alighted(group) => times.to_step_through(group.load)
  }
}

// Returns when a guest next arrives or a car next has to decide, or none if all is done.
fn Simulation.next_moment(self) -> Duration? {
  proved require @is_up_to_date() and every car in 0..@controllers.size { @is_settled(car) }
  claim if result is some(moment) { moment > @now } else { @is_finished() }

  var moments = List<Duration>()
  if @groups.get(@building.arrived_count) is some(group) { moments.push(group.arrives) }
  for done, controller in @controllers {
    invariant every moment in moments { moment > @now }
    invariant if moments.is_empty() {
      @building.arrived_count == @groups.size and every car in 0..done {
        @controllers[car].busy_until <= @now and not @building.cars[car].is_open
      }
    }

    if controller.busy_until > @now {
      moments.push(controller.busy_until)
    } else if @building.cars[controller.car].is_open {
      moments.push(controller.closes_at)
    }
  }

  proof if moments.is_empty() { nobody_is_stranded(self) }
  moments.min()
}
