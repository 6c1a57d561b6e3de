// Replays a run's events against the rules in SPEC.md, with none of the simulation's own types or
// logic. The table and the picture are made from those events.
import ./dispatch { Rule }
import ./group { Group }
import ./hotel { Hotel }
import ./hotels { Sample }
import ./simulation { Event, Run }

type Place = landing | in_car(Size) | home
data Cab { floor: Int, is_open: Bool = false, free_at: Duration = 0s, shut_at: Duration? = none }
type Replay { rule: Rule, hotel: Hotel, groups: List<Group>, places: List<Place>, cabs: List<Cab> }

fn Replay.riders(self, car: Size) -> List<Group> {
  @groups.filter(group => @places[group.id] == :in_car(car))
}

fn Replay.spaces_left(self, car: Size) -> Int {
  @hotel.cars[car].spaces - @riders(car).sum(rider => rider.load.guests + rider.load.bags)
}

// Everyone who is left on the landing is listed, and the reason that each is given is true.
fn Replay.check_passed(self, event: Event) {
  :moved(next_floor) = event.what else {
    expect event.passed.is_empty()
    return
  }

  cab = @cabs[event.car]
  room = @spaces_left(event.car)
  left = @groups.filter(
    group => @places[group.id] == :landing
      and group.from == cab.floor
      and group.arrives <= event.start
  )
  expect event.passed.map(passed => passed.group) == left.map(group => group.id)

  for position, group in left {
    is_their_way = (group.to > cab.floor) == (next_floor > cab.floor)
    could_ride = is_their_way and group.load.guests + group.load.bags <= room
    expect match event.passed[position].reason {
      :other_way => not is_their_way
      :full => room == 0
      :bags => group.load.guests <= room < group.load.guests + group.load.bags
      :party => 0 < room < group.load.guests
      :just_missed => could_ride and cab.shut_at is some(time) and time < group.arrives
      :not_their_car => could_ride and @rule != :keep_sweeping
    }
  }
}

fn Replay.apply(edit self, event: Event) {
  @check_passed(event)
  riders = @riders(event.car)
  edit cab = @cabs[event.car]
  expect cab.free_at <= event.start <= event.end
  cab.free_at = event.end

  match event.what {
    :opened | :closed => {
      expect cab.is_open == (event.what is :closed)
      cab.is_open = not cab.is_open
      cab.shut_at = if cab.is_open { none } else { event.start }
    }
    :moved(floor) => {
      expect not cab.is_open and (floor - cab.floor).abs() == 1 and 1 <= floor <= @hotel.floors
      expect riders.all(rider => (rider.to - floor).abs() < (rider.to - cab.floor).abs())
      cab.floor = floor
      cab.shut_at = none
    }
    :boarded(group) => {
      expect group == @groups[group.id] and @places[group.id] == :landing
      expect cab.is_open and cab.floor == group.from and event.start >= group.arrives
      @places[group.id] = :in_car(event.car)
    }
    :alighted(group) => {
      expect group == @groups[group.id] and @places[group.id] == :in_car(event.car)
      expect cab.is_open and cab.floor == group.to
      @places[group.id] = :home
    }
  }

  expect @spaces_left(event.car) >= 0
}

fn audit(hotel: Hotel, rule: Rule) {
  groups = hotel.guest_list().groups
  run: Run = simulation.run(hotel, groups, rule)
  expect run == simulation.run(hotel, groups, rule)
  expect run.events.map(event => event.start).is_sorted()

  var replay = Replay {
    rule,
    hotel,
    groups,
    places: groups.map(_ => Place.landing),
    cabs: hotel.cars.map(car => Cab { floor: car.floor }),
  }

  for event in run.events { replay.apply(event) }
  expect replay.places.all(place => place == :home)
}

test "every guest gets to their floor safely, under every rule" (sample: Sample) {
  for rule in Rule.all { audit(sample.hotel(), rule) }
}
