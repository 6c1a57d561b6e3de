// The terms and lemmas of the simulation's claims.
part of simulation

spec fn as_cab(car: Car, controller: Controller) -> Cab {
  Cab {
    floor: car.floor,
    is_open: car.is_open,
    riders: car.riders,
    free_at: controller.busy_until,
    shut_at: controller.shut_at,
  }
}

pub spec fn is_guest_list_of(hotel: Hotel, groups: [Group]) -> Bool {
  is_in_order(groups)
    and every group in groups { hotel.can_serve(group.from, group.to, group.load) }
}

// The rule has had its say about everyone who has been let in.
spec fn Simulation.is_up_to_date(self) -> Bool { @dispatcher.overlooks_nobody(@building) }

// The car has nothing to start at this moment.
spec fn Simulation.is_settled(self, car: Int) -> Bool {
  require 0 <= car < @controllers.size

  @controllers[car].busy_until > @now or @controllers[car].is_at_rest(@building, @dispatcher, @now)
}

spec fn Simulation.is_finished(self) -> Bool {
  @building.waiting.is_empty()
    and every car in @building.cars { car.riders.is_empty() and not car.is_open }
}

// Some car could hold anyone who was waiting, and the rule would have sent it.
proof fn nobody_is_stranded(simulation: Simulation) {
  spec building = simulation.building

  require simulation.dispatcher.overlooks_nobody(building)
  require every number, car in building.cars {
    car.riders.is_empty() and simulation.dispatcher.leaves_idle(building, number)
  }

  claim building.waiting.is_empty()

  if building.waiting.first() is some(group) {
    if simulation.hotel.cars.find_where(plan => group.load.exact_spaces() <= plan.spaces)
        is some(car) {
      dispatch.rests_only_when_done(simulation.dispatcher, building, group, car)
    }
  }
}

spec fn Simulation.may_start(self, car: Size, action: Action) -> Bool {
  @building.allows(car, action)
    and @is_up_to_date()
    and @controllers[car].busy_until <= @now
    and @controllers[car].is_due(@building, action, @now)
    and @controllers[car].has_reason_to(action, @building, @dispatcher)
    and (if action is :move(way) {
      lobby <= @building.cars[car].floor + way.step <= @hotel.floors
    } else {
      true
    })
}

spec fn Simulation.state(self) -> State {
  State {
    floors: @hotel.floors,
    building: @building,
    dispatcher: @dispatcher,
    controllers: @controllers,
  }
}

spec fn Simulation.work(self) -> (Int, Int, Int, Int) {
  opaque

  claim result.0 >= 0 and result.1 >= 0 and result.2 >= 0 and result.3 >= 0

  progress.is_never_negative(@state())
  @state().work()
}

spec fn Simulation.is_same_moment(self, before: Simulation) -> Bool {
  @hotel == before.hotel
    and @now == before.now
    and @building.arrived == before.building.arrived
    and before.events.is_prefix_of(@events)
    and every at in before.events.size..@events.size { @events[at].end >= @now }
}

spec fn Simulation.has_only_let_in(self, before: Simulation) -> Bool {
  @hotel == before.hotel and @now == before.now and @events == before.events
}

// No car has started anything at this time or later, and nobody has arrived after it.
spec fn Simulation.has_not_begun(self, time: Duration) -> Bool {
  every event in @events { event.start < time }
    and every group in @building.arrived { group.arrives <= time }
}

// The building has had the first guests and all the porters' calls, and the porters know of every
// ride that has ended.
spec fn Simulation.is_in_step(self, groups: [Group], guests_in: Int, crew: Crew) -> Bool {
  crew.hotel == @hotel
    and 0 <= guests_in <= groups.size <= crew.next_id
    and has_ids(@building.arrived, guests_in, groups.size, crew.next_id)
    and are_guests_and_rides(@building.arrived, groups[..guests_in], crew.porters, groups.size)
    and every id: Int {
      if crew.awaits(id) {
        groups.size <= id < crew.next_id and alightings(@events, id) == 0
      }
    }
}

spec fn has_ids(arrived: [Group], guests_in: Int, first_ride_id: Int, next_ride_id: Int) -> Bool {
  every id: Int {
    copies(arrived, id)
      == if 0 <= id < guests_in or first_ride_id <= id < next_ride_id { 1 } else { 0 }
  }
}

proof fn only_arrivals_step_out(simulation: Simulation) {
  claim every id: Int {
    alightings(simulation.events, id) <= copies(simulation.building.arrived, id)
  }
}

proof fn all_have_ridden(simulation: Simulation) {
  require simulation.is_finished()
  claim every id: Int {
    calls = copies(simulation.building.arrived, id)
    boardings(simulation.events, id) == calls and alightings(simulation.events, id) == calls
  }
}

proof fn awaits_nobody(simulation: Simulation, groups: [Group], guests_in: Int, crew: Crew) {
  require simulation.is_finished(), simulation.is_in_step(groups, guests_in, crew)
  claim every id: Int { not crew.awaits(id) }

  all_have_ridden(simulation)
}

proof fn has_whole_rides(simulation: Simulation, groups: [Group], crew: Crew) {
  require simulation.is_finished(), simulation.is_in_step(groups, groups.size, crew)

  claim ride_once(simulation.building.arrived, simulation.events)

  all_have_ridden(simulation)
}
