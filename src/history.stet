// The record of a run, from which the table and the picture are made, and the rules that it keeps.
// The rules read nothing but the description and the events, so they don't rely on the simulation.
import ./group { Group, all_but, lobby, spaces_taken }
import ./hotel { Hotel }
import ./passing { Passed, Reason }

pub type Happening = opened | closed | moved(to: Int) | boarded(Group) | alighted(Group)

pub data Event {
  car: Size,
  start: Duration,
  end: Duration,
  what: Happening,
  // For a move, this is everyone who is left waiting on the floor that it leaves.
  passed: List<Passed>,
}

// Each event was possible after those before it.
pub spec fn is_lawful(hotel: Hotel, groups: [Group], events: [Event]) -> Bool {
  every at, event in events { may_follow(hotel, groups, events[..at], event) }
}

pub spec fn boardings(events: [Event], id: Int) -> Int {
  events.count(event => event.what is :boarded(group) and group.id == id)
}

pub spec fn alightings(events: [Event], id: Int) -> Int {
  events.count(event => event.what is :alighted(group) and group.id == id)
}

// A car as the events leave it.
pub spec data Cab {
  floor: Int,
  is_open: Bool = false,
  riders: List<Group> = [],
  free_at: Duration = 0s,
  // when it began to shut its doors on riders, if it's done nothing since
  shut_at: Duration? = none,
}

pub spec fn cab_after(events: [Event], car: Int, first_floor: Int) -> Cab {
  event = events.last() else return Cab { floor: first_floor }
  before = cab_after(events[..events.size - 1], car, first_floor)
  if event.car == car { before.after(event) } else { before }
}

pub spec fn Cab.after(self, event: Event) -> Cab {
  cab = Cab { ..self, free_at: event.end, shut_at: none }
  match event.what {
    :opened => Cab { ..cab, is_open: true }
    :closed => Cab {
      ..cab,
      is_open: false,
      shut_at: if cab.riders.is_empty() { none } else { event.start },
    }
    :moved(to) => Cab { ..cab, floor: to }
    :boarded(group) => Cab { ..cab, riders: cab.riders + [group] }
    :alighted(group) => Cab { ..cab, riders: all_but(cab.riders, group) }
  }
}

pub spec fn may_follow(hotel: Hotel, groups: [Group], before: [Event], event: Event) -> Bool {
  opaque

  plan = hotel.cars.get(event.car) else return false
  cab = cab_after(before, event.car, plan.floor)
  room = plan.spaces - spaces_taken(cab.riders)
  landing = waiting_at(groups, before, event.start).filter(group => group.from == cab.floor)
  every earlier in before { earlier.start <= event.start }
    and is_on_time(hotel, cab, event)
    and is_safe(hotel, cab, room, landing, event.what)
    and is_in_turn(cab, event.what)
    and tells_who_is_passed(cab, room, landing, event)
}

// Those who have arrived by this time, and haven't stepped into a car.
pub spec fn waiting_at(groups: [Group], events: [Event], time: Duration) -> [Group] {
  yet_to_board(groups.filter(group => group.arrives <= time), events)
}

pub spec fn yet_to_board(groups: [Group], events: [Event]) -> [Group] {
  groups.filter(group => boardings(events, group.id) == 0)
}

// A car does one thing at a time, each takes as long as described, and the doors are held.
pub spec fn is_on_time(hotel: Hotel, cab: Cab, event: Event) -> Bool {
  times = hotel.times
  length = match event.what {
    :opened => times.open
    :closed => times.close
    :moved(_) => times.travel
    :boarded(group) | :alighted(group) =>
      times.guest * group.load.guests + times.bag * group.load.bags
  }

  event.start >= cab.free_at
    and event.end == event.start + length
    and (event.what is not :closed or event.start >= cab.free_at + times.hold)
}

// `room` is the car's free spaces, and `landing` is those who are waiting on its floor.
pub spec fn is_safe(hotel: Hotel, cab: Cab, room: Int, landing: [Group], what: Happening) -> Bool {
  match what {
    :opened => not cab.is_open
    :closed => cab.is_open
    :moved(to) => not cab.is_open
      and (to == cab.floor + 1 or to == cab.floor - 1)
      and lobby <= to <= hotel.floors
      and every rider in cab.riders { cab.floor < to <= rider.to or rider.to <= to < cab.floor }
    :boarded(group) => cab.is_open and landing.has(group) and group.load.exact_spaces() <= room
    :alighted(group) => cab.is_open and cab.riders.has(group) and group.to == cab.floor
  }
}

// Riders step out before anyone steps in or the doors close. Nobody joins riders who are going the
// other way, and doors that have shut on riders don't open again on that floor.
pub spec fn is_in_turn(cab: Cab, what: Happening) -> Bool {
  match what {
    :opened => cab.shut_at is none
    :closed => every rider in cab.riders { rider.to != cab.floor }
    :boarded(group) => every rider in cab.riders {
      rider.to != cab.floor and (rider.to > cab.floor) == (group.to > cab.floor)
    }
    :moved(_) | :alighted(_) => true
  }
}

// A move lists just those whom it leaves on the landing, each with the first reason that's true.
pub spec fn tells_who_is_passed(cab: Cab, room: Int, landing: [Group], event: Event) -> Bool {
  :moved(to) = event.what else return event.passed.is_empty()
  event.passed.size == landing.size and every at, group in landing {
    event.passed[at].group == group.id
      and is_first_reason(event.passed[at].reason, cab, room, to, group)
  }
}

// "Not their car" is what remains, since the events don't say what the dispatch rule allowed.
pub spec fn is_first_reason(reason: Reason, cab: Cab, room: Int, to: Int, group: Group) -> Bool {
  if (group.to > cab.floor) != (to > cab.floor) { return reason is :other_way }
  if room == 0 { return reason is :full }
  if group.load.guests <= room < group.load.exact_spaces() { return reason is :bags }
  if room < group.load.guests { return reason is :party }
  if cab.shut_at is some(time) and time < group.arrives { return reason is :just_missed }
  reason is :not_their_car
}

pub proof fn add_event(hotel: Hotel, groups: [Group], events: [Event], event: Event) {
  require is_lawful(hotel, groups, events), may_follow(hotel, groups, events, event)
  claim is_lawful(hotel, groups, events + [event])
  claim every car, plan in hotel.cars {
    before = cab_after(events, car, plan.floor)
    cab_after(events + [event], car, plan.floor)
      == if event.car == car { before.after(event) } else { before }
  }
}

// Someone who arrives after all the events has no bearing on them.
pub proof fn add_arrival(hotel: Hotel, groups: [Group], events: [Event], group: Group) {
  require is_lawful(hotel, groups, events), every event in events { event.start < group.arrives }
  claim is_lawful(hotel, groups + [group], events)
}

pub proof fn only_a_boarder_leaves(groups: [Group], events: [Event], event: Event) {
  spec before = yet_to_board(groups, events)
  claim yet_to_board(groups, events + [event])
    == if event.what is :boarded(group) { all_but(before, group) } else { before }
}
