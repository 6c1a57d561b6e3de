// Runs one dispatch rule on a hotel's guests and porters, and records everything that happens.
import ./building { Action, Building, copies }
import ./car { Car }
import ./controller { Controller }
import ./crew { Crew, has_ride, have_delivered }
import ./dispatch { Dispatcher, Rule }
import ./group { Group, lobby, spaces_taken }
import ./hotel { Hotel, Times, is_in_order }
import ./history {
  Cab, Event, Happening, alightings, boardings, cab_after, is_lawful, may_follow, waiting_at,
  yet_to_board,
}
import ./porter { Porter }
import ./progress { State }

part proofs/simulation

// Guests keep their ids from the guest list, and the porters' rides are numbered after them.
pub data Run {
  rule: Rule,
  arrived: List<Group>,   // the guests and the porters' rides, in the order that they arrive
  events: List<Event>,    // in the order that they start
  porters: List<Porter>,  // those who had any work, by number
}

pub spec fn Run.is_run_of(self, hotel: Hotel, groups: [Group]) -> Bool {
  is_lawful(hotel, @arrived, @events)
    and are_guests_and_rides(@arrived, groups, @porters, first_ride_id: groups.size)
    and is_by_time(@arrived)
    and ride_once(@arrived, @events)
    and have_delivered(@porters, hotel.checked)
}

pub spec fn is_by_time(arrived: [Group]) -> Bool {
  every late, group in arrived {
    every early in 0..late { arrived[early].arrives <= group.arrives }
  }
}

// Each has an id of its own, steps into a car once, and out of one once.
pub spec fn ride_once(arrived: [Group], events: [Event]) -> Bool {
  every group in arrived {
    copies(arrived, group.id) == 1
      and boardings(events, group.id) == 1
      and alightings(events, group.id) == 1
  }
}

// Just these guests have arrived, in their order, along with the porters' rides.
pub spec fn are_guests_and_rides(
  arrived: [Group],
  guests: [Group],
  porters: [Porter],
  first_ride_id: Int,
) -> Bool {
  arrived.filter(each => each.id < first_ride_id) == guests and every group: Group {
    (arrived.has(group) and group.id >= first_ride_id) == has_ride(porters, group)
  }
}

type Simulation {
  hotel: read Hotel,
  building: Building,
  dispatcher: Dispatcher,
  controllers: List<Controller>,
  now: Duration = 0s,
  events: List<Event> = [],
}
  // The building has the hotel's cars, each with its controller.
  claim @building.cars.size == @hotel.cars.size and @controllers.size == @hotel.cars.size
  claim every car, plan in @hotel.cars {
    @building.cars[car].capacity == plan.spaces and @controllers[car].car == car
  }

  // Everyone in it can be carried where they're going.
  claim every group in @building.waiting { @hotel.can_serve(group.from, group.to, group.load) }
  claim every car in @building.cars {
    every rider in car.riders { @hotel.can_serve(rider.from, rider.to, rider.load) }
  }

  // A car stays between the lobby and the top floor.
  claim every car in @building.cars { lobby <= car.floor <= @hotel.floors }

  claim @dispatcher.is_sound(@building.waiting, @building.cars)
  claim every car, controller in @controllers { controller.agrees_with(@building.cars[car]) }

  // The events keep the rules, and replaying them gives this very building.
  claim is_lawful(@hotel, @building.arrived, @events)
    and every event in @events { event.start <= @now }
  claim every car, plan in @hotel.cars {
    cab_after(@events, car, plan.floor) == as_cab(@building.cars[car], @controllers[car])
  }
  claim @building.waiting == yet_to_board(@building.arrived, @events)
  claim every id: Int { alightings(@events, id) == copies(@building.delivered, id) }
  claim every id: Int {
    boardings(@events, id) + copies(@building.waiting, id) == copies(@building.arrived, id)
  }
  claim every group in @building.arrived { group.arrives <= @now }
  claim is_by_time(@building.arrived)
  claim every car, controller in @controllers {
    if @building.cars[car].is_open {
      controller.closes_at == controller.busy_until + @hotel.times.hold
    }
  }

// `groups` come from the hotel's guest list. They share its cars with its porters.
pub fn run(hotel: Hotel, groups: [Group], rule: Rule) -> Run {
  proved require hotel.is_sound() and is_guest_list_of(hotel, groups)
  proved require hotel.is_staffed() and hotel.service_cars.is_empty()
  claim result.rule == rule

  // A run ends, even if doors and guests take no time.
  claim terminates

  // It can't crash, except by overflow in these, which the description's limits keep far away.
  claim never panics except [
    group.Direction.distance,
    load.Load.spaces,
    trip.Trip.add,
    trip.Trip.gap_to,
    trip.Trip.floors_from,
    prelude.Int.abs,
    porter.later,
    crew.Crew.calls,
  ]

  // The record keeps every rule of the building, and has the whole ride of every guest and porter.
  // Every checked bag is delivered, and every porter is back.
  claim result.is_run_of(hotel, groups)

  var simulation = Simulation {
    hotel,
    building: Building(hotel.cars.map(plan => Car(plan.spaces, plan.floor))),
    dispatcher: Dispatcher(rule),
    controllers: List.filled_by(hotel.cars.size, car => Controller { car }),
  }

  var crew = Crew(hotel, first_id: groups.size)
  simulation.play(groups, edit crew)
  proof has_whole_rides(simulation, groups, crew)
  Run {
    rule,
    arrived: simulation.building.arrived,
    events: simulation.events,
    porters: crew.porters,
  }
}

fn Simulation.play(edit self, groups: [Group], edit crew: Crew) {
  proved require is_guest_list_of(@hotel, groups)
    and @events.is_empty()
    and @building.arrived.is_empty()
    and @is_in_step(groups, 0, crew)
  claim terminates
  claim @hotel == old @hotel

  // The run never comes to rest while anyone or any bag is undelivered.
  claim @is_finished() and @is_in_step(groups, groups.size, crew)
  claim have_delivered(crew.porters, @hotel.checked)

  var guests_in = 0
  loop {
    invariant @hotel == old @hotel and @is_in_step(groups, guests_in, crew) and @has_not_begun(@now)
    invariant every group in groups[guests_in..] { @has_not_begun(group.arrives) }
    decreases (1 << 60) - @now.micros()

    // At the same moment, guests arrive before porters.
    guests_in = @let_guests_in(groups, guests_in, crew)
    @let_porters_in(groups, guests_in, edit crew)
    @settle_with(groups, guests_in, edit crew)

    // This comes last, since a porter may have stepped out in no time. Loading does take time, so
    // nobody else calls a car at this moment.
    crew.take_bags(@now)

    proof if @is_finished() { awaits_nobody(self, groups, guests_in, crew) }
    moments = [groups.get(guests_in)?.arrives, crew.next_moment(@now), @next_moment()]
    @now = moments.filter_map(moment => moment).min() else break
  }
}

// Returns how many of the groups have now been let in.
fn Simulation.let_guests_in(edit self, groups: [Group], before: Size, crew: Crew) -> Size {
  proved require is_guest_list_of(@hotel, groups) and @is_in_step(groups, before, crew)
  proved require every group in groups[before..] { @has_not_begun(group.arrives) }
  claim @has_only_let_in(old self) and @is_in_step(groups, result, crew)
  claim every group in groups[result..] { group.arrives > @now }

  var guests_in = before
  while groups.get(guests_in) is some(group) and group.arrives <= @now {
    invariant every later in groups[guests_in..] { @has_not_begun(later.arrives) }
    invariant guests_in >= before
      and @has_only_let_in(old self)
      and @is_in_step(groups, guests_in, crew)

    @let_in(group)
    guests_in += 1
  }

  guests_in
}

// Lets in the porters who call a car now.
fn Simulation.let_porters_in(edit self, groups: [Group], guests_in: Size, edit crew: Crew) {
  proved require @is_in_step(groups, guests_in, crew) and @has_not_begun(@now)
  claim @has_only_let_in(old self)
    and @is_in_step(groups, guests_in, crew)
    and crew.has_no_calls(@now)

  proof only_arrivals_step_out(self)
  rides = crew.calls(@now)
  for done, ride in rides {
    invariant @has_only_let_in(old self)
      and @building.arrived == old @building.arrived + rides[..done]
    invariant has_ids(@building.arrived, guests_in, groups.size, old crew.next_id + done)

    @let_in(ride)
  }
}

// Lets the cars act, and tells the porters who has stepped out.
fn Simulation.settle_with(edit self, groups: [Group], guests_in: Size, edit crew: Crew) {
  proved require @is_in_step(groups, guests_in, crew) and crew.has_no_calls(@now)
  claim @is_same_moment(old self)
    and @is_in_step(groups, guests_in, crew)
    and crew.has_no_calls(@now)
  claim @is_up_to_date() and every car in 0..@controllers.size { @is_settled(car) }

  earlier = @events.size
  @settle()
  for at in earlier..@events.size {
    // No porter goes on waiting for a ride that has ended.
    invariant every id: Int {
      if crew.awaits(id) { (old crew).awaits(id) and alightings(@events[..at], id) == 0 }
    }

    crew.note(@events[at])
  }
}

fn Simulation.let_in(edit self, group: Group) {
  proved require copies(@building.arrived, group.id) == 0
    and @hotel.can_serve(group.from, group.to, group.load)
  proved require @has_not_begun(group.arrives) and group.arrives <= @now
  claim @has_only_let_in(old self) and @building.arrived == old @building.arrived + [group]

  // A late call can't make an earlier move wrong about whom it passed by.
  proof history.add_arrival(@hotel, @building.arrived, @events, group)
  @building.arrive(group)
}

// Lets the cars start all that they can at this moment.
fn Simulation.settle(edit self) {
  claim @is_same_moment(old self) and @is_up_to_date()
  claim every car in 0..@controllers.size { @is_settled(car) }

  @book()
  while @take_turns() {
    decreases (@work().0, @work().1, @work().2, @work().3)
  }
}

fn Simulation.book(edit self) {
  claim identical(self, Simulation { ..old self, dispatcher: @dispatcher })
  claim @dispatcher.overlooks_nobody(@building)
  claim @work() <= (old self).work()

  @dispatcher.book(@building, car => @controllers[car].is_leaving())
  proof progress.booking_adds_no_work((old self).state(), @state())
}

// Lets each car that isn't busy start something. Returns whether any did.
fn Simulation.take_turns(edit self) -> Bool {
  proved require @is_up_to_date()
  claim @is_same_moment(old self) and @is_up_to_date()
  claim if result { @work() < (old self).work() } else { @work() == (old self).work() }
  claim if not result {
    every car in 0..@controllers.size { @is_settled(car) }
  }

  var has_acted = false
  for car in 0..@controllers.size {
    // A round in which any car acts leaves less to do, so the rounds at one moment come to an end.
    invariant if has_acted { @work() < (old self).work() } else { @work() == (old self).work() }
    invariant if not has_acted {
      every earlier in 0..car { @is_settled(earlier) }
    }

    if @take_turn(car) { has_acted = true }
  }

  has_acted
}

fn Simulation.take_turn(edit self, car: Size) -> Bool {
  require car < @controllers.size
  proved require @is_up_to_date()
  claim @is_same_moment(old self) and @is_up_to_date()
  claim if result { @work() < (old self).work() } else { @work() == (old self).work() }
  claim if not result {
    every each in 0..@controllers.size {
      if each == car or (old self).is_settled(each) { @is_settled(each) }
    }
  }

  if @controllers[car].busy_until > @now { return false }
  action = @controllers[car].next_action(@building, @dispatcher, @now)
  proof progress.deciding_is_free((old self).state(), @state(), car)
  @perform(car, action else return false)
  @book()
  true
}

// The building changes as an action starts, and the car is then busy for as long as that takes.
fn Simulation.perform(edit self, car: Size, action: Action) {
  require car < @building.cars.size
  proved require @may_start(car, action)
  claim @is_same_moment(old self) and @work() < (old self).work()

  event = @event_for(car, action)
  proof history.add_event(@hotel, @building.arrived, @events, event)
  proof history.only_a_boarder_leaves(@building.arrived, @events, event)
  floor = @building.cars[car].floor
  @building.act(car, action)
  if action is :move(direction) { @dispatcher.note_departure(car, floor, direction) }
  if event.what is :boarded(group) { @dispatcher.note_boarding(group) }
  proof dispatch.bookings_stay_sound(
    old @dispatcher,
    @dispatcher,
    old @building,
    @building,
    car,
    action,
  )

  edit controller = @controllers[car]
  controller.busy_until = event.end
  controller.closes_at = event.end + @hotel.times.hold
  is_leaving = action is :close and not @building.cars[car].riders.is_empty()
  controller.shut_at = if is_leaving { event.start } else { none }
  @events.push(event)
  proof progress.acting_lessens_work((old self).state(), @state(), car, action)
}

fn Simulation.event_for(self, car: Size, action: Action) -> Event {
  require car < @building.cars.size
  proved require @may_start(car, action)
  claim may_follow(@hotel, @building.arrived, @events, result)

  claim result.car == car and result.start == @now
  claim match action {
    :open => result.what is :opened
    :close => result.what is :closed
    :move(way) => result.what is :moved(to) and to == @building.cars[car].floor + way.step
    :board(place) => result.what == :boarded(@building.waiting[place])
    :alight(rider) => result.what == :alighted(@building.cars[car].riders[rider])
  }

  prove waiting_at(@building.arrived, @events, @now) == @building.waiting
  what: Happening = match action {
    :open => :opened
    :close => :closed
    :move(direction) => :moved(@building.cars[car].floor + direction.step)
    :board(place) => :boarded(@building.waiting[place])
    :alight(rider) => :alighted(@building.cars[car].riders[rider])
  }

  passed = if action is :move(_) { @controllers[car].left_behind(@building) } else { [] }

  event = Event { car, start: @now, end: @now + time_taken(what, @hotel.times), what, passed }
  spec cab = as_cab(@building.cars[car], @controllers[car])
  spec room = @hotel.cars[car].spaces - spaces_taken(cab.riders)
  spec landing = @building.waiting.filter(group => group.from == cab.floor)

  // These are the parts of `may_follow`, one by one.
  prove history.is_on_time(@hotel, cab, event)
  prove history.is_safe(@hotel, cab, room, landing, what)
  prove history.is_in_turn(cab, what)
  prove history.tells_who_is_passed(cab, room, landing, event)
  event
}

fn time_taken(what: Happening, times: Times) -> Duration {
  match what {
    :opened => times.open
    :closed => times.close
    :moved(_) => times.travel
    :boarded(group) | :alighted(group) => times.to_step_through(group.load)
  }
}

// Returns when a car next has to decide, or none if everyone who has called one is delivered.
fn Simulation.next_moment(self) -> Duration? {
  proved require @is_up_to_date() and every car in 0..@controllers.size { @is_settled(car) }
  claim if result is some(moment) { moment > @now } else { @is_finished() }

  var moments = List<Duration>()
  for done, controller in @controllers {
    invariant every moment in moments { moment > @now }
    invariant if moments.is_empty() {
      every car in 0..done {
        @controllers[car].busy_until <= @now and not @building.cars[car].is_open
      }
    }

    if controller.busy_until > @now {
      moments.push(controller.busy_until)
    } else if @building.cars[controller.car].is_open {
      moments.push(controller.closes_at)
    }
  }

  proof if moments.is_empty() { nobody_is_stranded(self) }
  moments.min()
}
