// Replays a run's events against the rules in SPEC.md, with none of the simulation's own types or
// logic. The table and the picture are made from those events.
import ./dispatch { Rule }
import ./group { Group }
import ./hotel { Hotel }
import ./hotels { Sample }
import ./passing { Reason }
import ./simulation { Run }
import ./history { Event }

type Place = landing | in_car(Size) | home

// `shut_at` is when its doors last started to close, if that was on this floor.
data Cab { floor: Int, is_open: Bool = false, free_at: Duration = 0s, shut_at: Duration? = none }

// `groups` are in the order that they came, and `places` are by id.
type Replay { rule: Rule, hotel: Hotel, groups: List<Group>, places: List<Place>, cabs: List<Cab> }

fn Replay.riders(self, car: Size) -> List<Group> {
  @groups.filter(group => @places[group.id] == :in_car(car))
}

fn Replay.spaces_left(self, car: Size) -> Int {
  @hotel.cars[car].spaces - @riders(car).sum(rider => spaces(rider))
}

fn spaces(group: Group) -> Int { group.load.guests + group.load.bags }

fn is_going_up(group: Group) -> Bool { group.to > group.from }

// Those who are on the car's landing as the event starts, in the order that they came.
fn Replay.landing(self, event: Event) -> List<Group> {
  @groups.filter(
    group => @places[group.id] == :landing
      and group.from == @cabs[event.car].floor
      and group.arrives <= event.start
  )
}

// Each step takes the time that the manager gave it, and a car never dawdles between steps.
fn Replay.check_timing(self, event: Event) {
  times = @hotel.times
  expect event.end - event.start == match event.what {
    :opened => times.open
    :closed => times.close
    :moved(_) => times.travel
    :boarded(group) | :alighted(group) =>
      times.guest * group.load.guests + times.bag * group.load.bags
  }

  pause = event.start - @cabs[event.car].free_at
  expect match event.what {
    :closed => pause == times.hold
    :boarded(_) => 0s <= pause <= times.hold
    :alighted(_) => pause == 0s
    :opened | :moved(_) => if @riders(event.car).is_empty() { pause >= 0s } else { pause == 0s }
  }
}

// Riders step out first. Then those who fit and are going the car's way step in, in the order that
// they came, and as soon as they can.
fn Replay.check_turns(self, event: Event) {
  cab = @cabs[event.car]
  riders = @riders(event.car)
  if event.what is :boarded(_) | :closed { expect riders.all(rider => rider.to != cab.floor) }
  if event.what is :opened and not riders.is_empty() { expect cab.shut_at is none }

  // Under this rule a guest may be waiting for another car, and the events don't say which.
  if @rule == :by_destination { return }

  room = @spaces_left(event.car)
  fitting = @landing(event).filter(group => spaces(group) <= room)
  if event.what is :boarded(boarder) {
    expect fitting.first_where(group => is_going_up(group) == is_going_up(boarder)) == boarder
    if not riders.is_empty() { expect event.start == max(cab.free_at, boarder.arrives) }
  }

  if event.what is :closed and riders.first() is some(rider) {
    expect fitting.all(group => is_going_up(group) != is_going_up(rider))
  }
}

// Everyone who is left on the landing is listed, with the first reason that's true of them.
fn Replay.check_passed(self, event: Event) {
  :moved(next_floor) = event.what else {
    expect event.passed.is_empty()
    return
  }

  cab = @cabs[event.car]
  room = @spaces_left(event.car)
  shut_on_riders_at = if @riders(event.car).is_empty() { none } else { cab.shut_at }
  left = @landing(event)
  expect event.passed.map(passed => passed.group) == left.map(group => group.id)

  for position, group in left {
    given = event.passed[position].reason
    first = Reason.all.first_where(reason => match reason {
      :other_way => is_going_up(group) != (next_floor > cab.floor)
      :full => room == 0
      :bags => group.load.guests <= room < spaces(group)
      :party => room < group.load.guests
      :just_missed => shut_on_riders_at is some(time) and time < group.arrives
      :not_their_car => @rule != :keep_sweeping
    })

    expect given == first
  }
}

fn Replay.apply(edit self, event: Event) {
  @check_timing(event)
  @check_turns(event)
  @check_passed(event)
  riders = @riders(event.car)
  edit cab = @cabs[event.car]
  expect cab.free_at <= event.start <= event.end
  cab.free_at = event.end

  match event.what {
    :opened | :closed => {
      expect cab.is_open == (event.what is :closed)
      cab.is_open = not cab.is_open
      cab.shut_at = if cab.is_open { none } else { event.start }
    }
    :moved(floor) => {
      expect not cab.is_open and (floor - cab.floor).abs() == 1 and 1 <= floor <= @hotel.floors
      expect riders.all(rider => (rider.to - floor).abs() < (rider.to - cab.floor).abs())
      cab.floor = floor
      cab.shut_at = none
    }
    :boarded(group) => {
      expect @groups.has(group) and @places[group.id] == :landing
      expect cab.is_open and cab.floor == group.from and event.start >= group.arrives
      expect riders.all(rider => is_going_up(rider) == is_going_up(group))
      @places[group.id] = :in_car(event.car)
    }
    :alighted(group) => {
      expect @groups.has(group) and @places[group.id] == :in_car(event.car)
      expect cab.is_open and cab.floor == group.to
      @places[group.id] = :home
    }
  }

  expect @spaces_left(event.car) >= 0
}

fn audit(hotel: Hotel, rule: Rule) {
  guests = hotel.guest_list().groups
  run: Run = simulation.run(hotel, guests, rule)
  expect run == simulation.run(hotel, guests, rule)

  // At the same moment, guests come before porters, and porters by number.
  groups = (guests + run.porters.flat_map(porter => porter.rides)).sorted_by(group => group.arrives)
  expect run.arrived == groups
  expect groups.map(group => group.id).sorted() == List.filled_by(groups.size, id => id)
  expect run.events.map(event => event.start).is_sorted()

  var replay = Replay {
    rule,
    hotel,
    groups,
    places: groups.map(_ => Place.landing),
    cabs: hotel.cars.map(car => Cab { floor: car.floor }),
  }

  for event in run.events { replay.apply(event) }
  expect replay.places.all(place => place == :home)
}

test "every guest gets to their floor safely, under every rule" (sample: Sample) {
  for rule in Rule.all { audit(sample.hotel(), rule) }
}

test "the same holds in busy hotels" (seed: u32) {
  for rule in Rule.all { audit(hotels.busy(seed), rule) }
}

test "the same holds of porters who share the cars" (sample: Sample, seed: u32) {
  for rule in Rule.all {
    audit(hotels.with_porters(sample.hotel(), seed), rule)
    audit(hotels.busy_with_porters(seed), rule)
  }
}

test "the same holds of service cars" (seed: u32) {
  hotel = hotels.busy_with_service_cars(seed)
  for rule in Rule.all { audit(hotel.service_side(), rule) }
}
