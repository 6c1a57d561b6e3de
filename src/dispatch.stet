// The dispatch rules. A rule only says which guests a car is for, and where an empty car goes, so
// no rule can make a car do anything unsafe.
import ./building { Action, Building, copies, has_no_namesake }
import ./car { Car }
import ./group { Direction, Group, toward }
import ./trip { Trip, floors_between }

part proofs/dispatch

pub table Rule   | title: Str             | summary: Str {
  nearest_car    | "Nearest car"          | "Each button calls the closest car that can come."
  keep_sweeping  | "Keep sweeping"        | "Every car answers, and turns when nobody is ahead."
  by_destination | "Group by destination" | "Guests bound for nearby floors are given one car."
}

data Booking { group: Group, car: Size }

pub type Dispatcher {
  rule: Rule,
  bookings: Map<Size, Booking>,  // The keys are the ids of waiting groups, in the order of booking.
}
  claim every id, booking in @bookings { booking.group.id == id }

  // Under nearest-car, a button calls one car.
  claim if @rule is :nearest_car {
    every _, one in @bookings {
      every _, other in @bookings {
        one.car == other.car or button(one.group) != button(other.group)
      }
    }
  }

pub fn Dispatcher.new(rule: Rule) -> Dispatcher { Dispatcher { rule, bookings: Map() } }

fn Dispatcher.is_other_car_coming(self, car: Size, group: Group) -> Bool {
  @bookings.any((_, booking) => booking.car != car and button(booking.group) == button(group))
}

// Under group-by-destination, a group takes the car that it was given. If it has none, it may ride
// along in one that will have dropped it off by that car's first pickup.
fn Dispatcher.is_their_car(self, car: Size, group: Group) -> Bool {
  if @bookings.get(group.id) is some(booking) { return booking.car == car }
  @first_pickup(car) is some(first) and group.direction().distance(group.to, first.from) >= 0
}

// Whether this car makes a stop for the group, if it's going their way and has room.
pub fn Dispatcher.stops_for(self, car: Size, group: Group) -> Bool {
  claim if @is_errand(car, group) { result }

  // A car doesn't stop for someone whom it would then refuse.
  claim if result { @lets_in(car, group) }

  match @rule {
    :nearest_car => not @is_other_car_coming(car, group)
    :keep_sweeping => true
    :by_destination => @is_their_car(car, group)
  }
}

// Whether the group may step into this car, if it has stopped anyway.
pub fn Dispatcher.admits(self, car: Size, group: Group) -> Bool {
  claim result == @lets_in(car, group)

  match @rule {
    :nearest_car | :keep_sweeping => true
    :by_destination => @is_their_car(car, group)
  }
}

// Which way an empty car goes next, or none if it has nothing to do.
pub fn Dispatcher.heading(self, building: Building, car: Size, previous: Direction?) -> Direction? {
  require car < building.cars.size
  proved require @is_sound(building.waiting, building.cars)
  claim result == @plan(building.waiting, empty_car(building, car), previous)
  claim if result is none { @leaves_idle(building, car) }

  // An empty car only ever sets off for someone who is waiting.
  claim if result is some(way) {
    any group in building.waiting { way == way_to_fetch(group, building.cars[car].floor) }
  }

  match @rule {
    :nearest_car | :by_destination => way_to_fetch(try @first_pickup(car), building.cars[car].floor)
    :keep_sweeping => sweep(building.cars[car], building.waiting, previous)
  }
}

// Books cars for whoever the rule can serve now. `is_leaving` says whether a car has shut its doors
// for good on this floor.
pub fn Dispatcher.book(edit self, building: Building, is_leaving: fn(Size) -> Bool) {
  proved require @is_sound(building.waiting, building.cars)
  claim @is_sound(building.waiting, building.cars) and @overlooks_nobody(building)
  claim @has_only_added_to(old self)

  match @rule {
    :nearest_car => @answer_buttons(building, @trips(building, is_leaving))
    :keep_sweeping => {}
    :by_destination => @group_by_destination(building, @trips(building, is_leaving))
  }
}

// Ends the group's booking, once it has boarded any car.
pub fn Dispatcher.note_boarding(edit self, group: Group) {
  claim @has_only_bookings_of(old self) and not @has_booked(group)

  @bookings.retain((id, _) => id != group.id)
}

// Whoever a car should have collected as it leaves this floor has to call again.
pub fn Dispatcher.note_departure(edit self, car: Size, floor: Int, direction: Direction) {
  claim @has_only_bookings_of(old self)
  claim identical(self, old self) or (old self).has_booked_at(car, floor, direction)

  @bookings.retain(
    (_, booking) => not (booking.car == car and button(booking.group) == (floor, direction))
  )
}

fn Dispatcher.trips(self, building: Building, is_leaving: fn(Size) -> Bool) -> List<Trip> {
  claim @has_trips(result, building.cars)

  // A car's stops are the floors of its riders and of those who are booked on it.
  claim every number, car in building.cars {
    every floor: Int {
      result[number].stops_at(floor)
        == (any rider in car.riders { rider.to == floor }
          or any _, booking in @bookings { booking.car == number and booking.group.to == floor })
    }
  }

  claim every number, car in building.cars {
    if @bookings.is_empty() and car.riders.is_empty() {
      result[number].is_free() and result[number].room == car.capacity
    }
  }

  var trips = List.filled_by(building.cars.size, car => Trip(building.cars[car], is_leaving(car)))
  for _, booking in @bookings {
    invariant trips.size == building.cars.size
    invariant every number, trip in trips {
      trip.is_of(building.cars[number])
        and every id, done in @bookings {
          _rest.has(id) or done.car != number or trip.covers(done.group)
        }
        and every end in trip.ends() {
          end == building.cars[number].floor or @has_caller_on(number, end)
        }
    }

    invariant every number, car in building.cars {
      every floor: Int {
        trips[number].stops_at(floor)
          == (any rider in car.riders { rider.to == floor } or any id, done in @bookings {
            not _rest.has(id) and done.car == number and done.group.to == floor
          })
      }
    }

    trips[booking.car].add(booking.group)
  }

  trips
}

// Both rules make every booking here. Only the claims read `cars`.
fn Dispatcher.add_booking(edit self, group: Group, car: Size, cars: [Car], edit trips: List<Trip>) {
  require car < trips.size
  proved require @has_trips(trips, cars) and not @has_booked(group) and trips[car].can_take(group)
  proved require @rule is not :nearest_car
    or every _, booking in @bookings { button(booking.group) != button(group) }
  claim @has_trips(trips, cars)

  // Nobody is given a busy car that's going away from them.
  claim if (old self).course(car, cars[car]) is some(way) {
    way == way_to_fetch(group, cars[car].floor)
  }

  @bookings[group.id] = Booking { group, car }
  trips[car].add(group)
}

// A landing has one button for each direction.
fn button(group: Group) -> (Int, Direction) { (group.from, group.direction()) }

// Sends one car for each button, however many guests are standing behind it. Room is set aside
// only for the first group there that can be given a car.
fn Dispatcher.answer_buttons(edit self, building: Building, take trips: List<Trip>) {
  proved require @is_sound(building.waiting, building.cars) and @has_trips(trips, building.cars)
  claim @has_tried(building.waiting, building, old self, trips)

  // A button calls the car with the fewest floors to travel, of those that can take its guest.
  claim before Dispatcher.add_booking(dispatcher, guest, called, cars, choices) {
    every other, trip in choices {
      if trip.can_take(guest) returns true {
        (dispatcher.floors_to(guest, called, cars[called]), called)
          <= (dispatcher.floors_to(guest, other, cars[other]), other)
      }
    }
  }

  var answered = Set.of(@bookings.map((_, booking) => button(booking.group)))
  for done, group in building.waiting {
    invariant @has_tried(building.waiting[..done], building, old self, old trips)
    invariant @has_kept_up(trips, building.cars, old trips)
    invariant if @bookings.is_empty() { answered.is_empty() }
    invariant every _, booking in @bookings { answered.has(button(booking.group)) }

    if answered.has(button(group)) { continue }
    proof if @bookings.get(group.id) is some(booking) {
      has_no_namesake(building, group, booking.group)
    }

    car = nearest(trips, group, _ => true) else continue
    proof counts_every_floor(self, trips, building.cars, group)
    @add_booking(group, car, building.cars, edit trips)
    answered.add(button(group))
  }
}

// Gives each guest a car that already stops at their floor, or else a free car, in the order that
// they came. Any room that's left goes to those whose floors are closest to a car's stops.
fn Dispatcher.group_by_destination(edit self, building: Building, take trips: List<Trip>) {
  proved require @rule is :by_destination
  proved require @is_sound(building.waiting, building.cars) and @has_trips(trips, building.cars)
  claim @has_tried(building.waiting, building, old self, trips)

  var left_over = List<Group>()
  for done, group in building.waiting {
    invariant @has_tried(building.waiting[..done], building, old self, old trips)
    invariant @has_kept_up(trips, building.cars, old trips)
    invariant every each in left_over { not @has_booked(each) }
    invariant every id: Int {
      copies(left_over, id) <= copies(building.waiting[..done], id)
    }

    if @bookings.has(group.id) { continue }
    choice = nearest(trips, group, trip => trip.stops_at(group.to))
      else nearest(trips, group, trip => trip.is_free())
    if choice is some(car) {
      @add_booking(group, car, building.cars, edit trips)
    } else {
      left_over.push(group)
    }
  }

  while closest_match(left_over, trips) is some(found) {
    invariant @has_tried(building.waiting, building, old self, old trips)
    invariant @has_trips(trips, building.cars)
    invariant every group in left_over { building.waiting.has(group) }
    invariant every each in left_over { not @has_booked(each) }
    invariant every id: Int { copies(left_over, id) <= 1 }

    group = left_over.remove(found.place)
    prove copies(left_over, group.id) == 0
    @add_booking(group, found.car, building.cars, edit trips)
  }
}

data Match { place: Size, car: Size, gap: Int }

// Finds the group and the car whose destinations are closest. The earlier group wins a tie.
fn closest_match(groups: [Group], trips: [Trip]) -> Match? {
  claim if result is some(found) {
    found.place < groups.size
      and found.car < trips.size
      and trips[found.car].can_take(groups[found.place])
      and trips[found.car].gap_to(groups[found.place].to) == found.gap
  }

  // Nobody whom a car could take is bound for a floor that's closer to any of its stops.
  claim every group in groups {
    every trip in trips {
      if trip.can_take(group) and trip.gap_to(group.to) is some(gap) {
        result is some(found) and found.gap <= gap
      }
    }
  }

  var best: Match? = none
  for place, group in groups {
    for car, trip in trips {
      if not trip.can_take(group) { continue }
      gap = trip.gap_to(group.to) else continue
      if best is some(other) and other.gap <= gap { continue }
      best = Match { place, car, gap }
    }
  }

  best
}

// Returns the nearest of the wanted cars that can take the group. The first car wins a tie.
fn nearest(trips: [Trip], group: Group, is_wanted: fn(Trip) -> Bool) -> Size? {
  claim if result is some(car) { car < trips.size and trips[car].can_take(group) }
  claim if result is none {
    every trip in trips { not (trip.can_take(group) and is_wanted(trip)) }
  }

  claim if result is some(car) {
    every other, trip in trips {
      if trip.can_take(group) returns true {
        not is_wanted(trip)
          or (trips[car].exact_floors_from(group), car) <= (trip.exact_floors_from(group), other)
      }
    }
  }

  var best: Size? = none
  for car, trip in trips {
    if not trip.can_take(group) or not is_wanted(trip) { continue }
    if best is some(other) and trips[other].floors_from(group) <= trip.floors_from(group) {
      continue
    }

    best = car
  }

  best
}

// A car starts with the caller who is furthest back, so that the others are on its way. This is
// where it's really sent. `Trip.turn` foresees the same floor while cars are being given out, so
// change the two together. `counts_every_floor` proves that they agree.
fn Dispatcher.first_pickup(self, car: Size) -> Group? {
  claim result == @target(car)

  booked =
    @bookings.filter_map((_, booking) => if booking.car == car { booking.group } else { none })
  booked.min_by(group => group.from * group.direction().step)
}

// Keeps going for as long as there's anyone ahead who would fit, and only then turns around.
fn sweep(car: Car, waiting: [Group], previous: Direction?) -> Direction? {
  fitting = waiting.filter(group => group.load.spaces() <= car.capacity)
  if previous is some(direction) and fitting.any(group => is_ahead(group, car.floor, direction)) {
    return direction
  }

  first = try (fitting.first_where(group => group.from == car.floor) else fitting.first())
  way_to_fetch(first, car.floor)
}

fn is_ahead(group: Group, floor: Int, direction: Direction) -> Bool {
  way_to_fetch(group, floor) == direction
}

// A car that has reached the group faces the way that they want to go.
fn way_to_fetch(group: Group, floor: Int) -> Direction {
  if group.from == floor { group.direction() } else { toward(floor, group.from) }
}
