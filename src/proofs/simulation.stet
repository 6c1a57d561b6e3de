// The terms and lemmas of the simulation's claims.
part of simulation

spec fn as_cab(car: Car, controller: Controller) -> Cab {
  Cab {
    floor: car.floor,
    is_open: car.is_open,
    riders: car.riders,
    free_at: controller.busy_until,
    shut_at: controller.shut_at,
  }
}

pub spec fn is_guest_list_of(hotel: Hotel, groups: [Group]) -> Bool {
  is_in_order(groups)
    and every group in groups { hotel.can_serve(group.from, group.to, group.load) }
}

// The rule has had its say about everyone who has been let in.
spec fn Simulation.is_up_to_date(self) -> Bool { @dispatcher.overlooks_nobody(@building) }

// The car has nothing to start at this moment.
spec fn Simulation.is_settled(self, car: Int) -> Bool {
  require 0 <= car < @controllers.size

  @controllers[car].busy_until > @now or @controllers[car].is_at_rest(@building, @dispatcher, @now)
}

spec fn Simulation.is_finished(self) -> Bool {
  @building.waiting.is_empty()
    and every car in @building.cars { car.riders.is_empty() and not car.is_open }
}

// Some car could hold anyone who was waiting, and the rule would have sent it.
proof fn nobody_is_stranded(simulation: Simulation) {
  spec building = simulation.building

  require simulation.dispatcher.overlooks_nobody(building)
  require every number, car in building.cars {
    car.riders.is_empty() and simulation.dispatcher.leaves_idle(building, number)
  }

  claim building.waiting.is_empty()

  if building.waiting.first() is some(group) {
    if simulation.hotel.cars.find_where(plan => group.load.guests + group.load.bags <= plan.spaces)
        is some(car) {
      dispatch.rests_only_when_done(simulation.dispatcher, building, group, car)
    }
  }
}

spec fn Simulation.may_start(self, car: Size, action: Action) -> Bool {
  @building.allows(car, action)
    and @is_up_to_date()
    and @controllers[car].busy_until <= @now
    and @controllers[car].is_due(@building, action, @now)
    and @controllers[car].has_reason_to(action, @building, @dispatcher)
    and (if action is :move(way) {
      lobby <= @building.cars[car].floor + way.step <= @hotel.floors
    } else {
      true
    })
}

spec fn Simulation.state(self) -> State {
  State {
    floors: @hotel.floors,
    building: @building,
    dispatcher: @dispatcher,
    controllers: @controllers,
  }
}

spec fn Simulation.work(self) -> (Int, Int, Int, Int) {
  opaque

  claim result.0 >= 0 and result.1 >= 0 and result.2 >= 0 and result.3 >= 0

  progress.is_never_negative(@state())
  @state().work()
}

spec fn Simulation.is_same_moment(self, before: Simulation) -> Bool {
  @hotel == before.hotel and @now == before.now and @building.arrived == before.building.arrived
}
