// A hotel as its manager describes it, and the groups that its guests ride in.
import ./group { Group, lobby }
import ./load { Load }

part proofs/hotel

pub data Times {
  travel: Duration = 2s,  // to move by one floor
  open: Duration = 2s,
  hold: Duration = 2s,  // how long the doors stay open when nobody is stepping through them
  close: Duration = 3s,
  guest: Duration = 1s,  // for one guest to step in or out
  bag: Duration = 500ms,
} where travel >= 0s, open >= 0s, hold >= 0s, close >= 0s, guest >= 0s, bag >= 0s

pub fn Times.to_step_through(self, load: Load) -> Duration {
  @guest * load.guests + @bag * load.bags
}

pub data CarPlan { spaces: Size, floor: Int }

// Cars of both kinds are lettered together, in the description's order. They're kept in two lists,
// so a service car remembers how many cars of either kind came before it.
pub data ServiceCar { plan: CarPlan, cars_before: Size }

// Returns every car, from A on, and whether it's a service car.
pub fn Hotel.cars_by_letter(self) -> List<(CarPlan, Bool)> {
  var cars = @cars.map(car => (car, false))
  for car in @service_cars { cars.insert(car.cars_before, (car.plan, true)) }
  cars
}

pub data Porters {
  count: Size,
  trolley: Size = 6,    // the most bags that each takes
  load: Duration = 3s,  // for one bag
  drop: Duration = 20s,
} where count >= 1, trolley >= 1, load > 0s, drop > 0s

// A checked bag: when it reaches the lobby desk, and its owner's floor.
pub data Bag { at: Duration, to: Int }

// Guests who reach a landing at the same time, and want the same floor.
pub data Arrival {
  name: Text,
  at: Duration,
  from: Int,
  to: Int,
  load: Load,
  is_party: Bool,  // They insist on riding together.
} where from != to

pub data Hotel {
  name: Text,
  floors: Int,
  cars: List<CarPlan>,  // These are the ones that guests ride.
  times: Times,
  arrivals: List<Arrival>,
  service_cars: List<ServiceCar> = [],
  porters: Porters? = none,
  checked: List<Bag> = [],
}

pub fn Hotel.porter_count(self) -> Size { @porters?.count else 0 }

pub fn Hotel.without_porters(self) -> Hotel {
  claim result == Hotel { ..self, service_cars: [], porters: none, checked: [] }

  Hotel { name: @name, floors: @floors, cars: @cars, times: @times, arrivals: @arrivals }
}

// The hotel as its porters see it, if it has service cars: those are the only cars, and no guests
// come.
pub fn Hotel.service_side(self) -> Hotel {
  claim @service_cars.is_empty() or result.cars == @service_cars.map(car => car.plan)
  claim result.floors == @floors and result.times == @times
  claim result.porters == @porters and result.checked == @checked

  Hotel { ..self, cars: @cars_for_porters(), service_cars: [], arrivals: [] }
}

pub fn Hotel.cars_for_porters(self) -> List<CarPlan> {
  if @service_cars.is_empty() { @cars } else { @service_cars.map(car => car.plan) }
}

// Its cars and guests are on its own floors, and some car holds any one guest with their bags.
pub spec fn Hotel.is_sound(self) -> Bool {
  every car in @cars { lobby <= car.floor <= @floors } and every arrival in @arrivals {
    @can_serve(arrival.from, arrival.to, arrival.load.first_guest())
  }
}

// Its service cars and checked bags are for its own floors, and it has porters if a bag is checked.
pub spec fn Hotel.has_sound_service(self) -> Bool {
  every car in @service_cars { lobby <= car.plan.floor <= @floors }
    and every bag in @checked { lobby < bag.to <= @floors and @porters is not none }
}

// Its service is sound, and if a bag is checked, a car that porters may use holds one of them with
// a full trolley.
pub spec fn Hotel.is_staffed(self) -> Bool {
  @has_sound_service()
    and (@checked.is_empty()
      or (@porters is some(plan)
        and if @service_cars.is_empty() {
          any car in @cars { plan.trolley < car.spaces }
        } else {
          any car in @service_cars { plan.trolley < car.plan.spaces }
        }))
}

pub spec fn Hotel.can_serve(self, from: Int, to: Int, load: Load) -> Bool {
  lobby <= from <= @floors
    and lobby <= to <= @floors
    and any car in @cars { load.exact_spaces() <= car.spaces }
}

pub fn biggest_car(cars: [CarPlan]) -> Size {
  claim every car in cars { car.spaces <= result }
  claim any car in cars { car.spaces == result }

  cars.map(car => car.spaces).max() else panic("a hotel has a car")
}

// A party that's too large for every car, and the loads that it rides in.
pub data Split { party: Arrival, loads: List<Load> }

pub data GuestList {
  groups: List<Group>,  // These are in order of arrival, and each one's id is its position.
  names: List<Text>,    // There's one for each group.
  splits: List<Split>,
}

// Everything that the guest list says of one group, apart from its number.
spec data Ticket { name: Text, at: Duration, from: Int, to: Int, load: Load }

spec fn GuestList.tickets(self) -> [Ticket] {
  range_list(0, min(@groups.size, @names.size)).map(id => {
    group = @groups[id]
    Ticket { name: @names[id], at: group.arrives, from: group.from, to: group.to, load: group.load }
  })
}

// A party rides in as few parts as it has to, and anyone else rides alone.
spec fn Arrival.loads(self, room: Size) -> [Load] {
  if @is_party { @load.carloads(room) } else { @load.shares() }
}

spec fn Arrival.tickets(self, room: Size) -> [Ticket] {
  @loads(room).map(load => Ticket { name: @name, at: @at, from: @from, to: @to, load })
}

spec fn Arrival.is_too_large(self, room: Size) -> Bool { @is_party and @load.exact_spaces() > room }

fn in_order_of_time(arrivals: [Arrival]) -> List<Arrival> {
  claim is_permutation(result, arrivals)
  claim every late in 0..result.size {
    every early in 0..late { result[early].at <= result[late].at }
  }

  arrivals.sorted_by(arrival => arrival.at)
}

// The groups are numbered from 0, in the order that they arrive.
pub spec fn is_in_order(groups: [Group]) -> Bool {
  every late, group in groups {
    group.id == late and every early in 0..late { groups[early].arrives <= group.arrives }
  }
}

pub fn Hotel.guest_list(self) -> GuestList {
  spec biggest = biggest_car(@cars)
  spec by_time = in_order_of_time(@arrivals)

  // Each arrival becomes groups of its own, which keep its name, its time and its two floors.
  // There are no other groups.
  claim result.names.size == result.groups.size
  claim result.tickets() == by_time.flat_map(arrival => arrival.tickets(biggest))
  claim is_in_order(result.groups)

  // Every group can be carried where it's going.
  claim if @is_sound() {
    every group in result.groups { @can_serve(group.from, group.to, group.load) }
  }

  // The parties that are too large are reported, once each, with the very loads that they ride in.
  claim result.splits.map(split => split.party)
    == by_time.filter(arrival => arrival.is_too_large(biggest))
  claim every split in result.splits { split.loads == split.party.loads(biggest) }

  // It follows that a party is one group if any car can hold it, and is reported if none can.
  claim every party in @arrivals {
    if party.is_party { is_kept_or_reported(party, biggest_car(@cars), result) }
  }

  // It also follows that the list has as many guests and bags as the description.
  claim result.groups.sum(group => group.load.guests) == @arrivals.sum(each => each.load.guests)
  claim result.groups.sum(group => group.load.bags) == @arrivals.sum(each => each.load.bags)

  room = biggest_car(@cars)
  in_order = in_order_of_time(@arrivals)
  var list = GuestList { groups: [], names: [], splits: [] }
  for done, arrival in in_order {
    invariant list.names.size == list.groups.size and is_in_order(list.groups)
    invariant every group in list.groups { done > 0 and group.arrives <= in_order[done - 1].at }
    invariant if @is_sound() {
      every group in list.groups { @can_serve(group.from, group.to, group.load) }
    }

    invariant list.tickets() == in_order[..done].flat_map(each => each.tickets(room))
    invariant list.splits.map(split => split.party)
      == in_order[..done].filter(each => each.is_too_large(room))
    invariant every split in list.splits { split.loads == split.party.loads(room) }
    invariant every each in in_order[..done] { each.is_divided(room) }

    list.add(arrival, room)
  }

  proof keeps_parties_whole(list, in_order, room)
  proof loses_nobody(list, in_order, room)
  list
}

spec fn is_part_of(group: Group, arrival: Arrival, room: Size) -> Bool {
  group.from == arrival.from
    and group.to == arrival.to
    and group.load.exact_spaces() <= max(room, 1 + arrival.load.first_guest().bags)
}

fn GuestList.add(edit self, arrival: Arrival, room: Size) {
  proved require @names.size == @groups.size and is_in_order(@groups)
  proved require every group in @groups { group.arrives <= arrival.at }
  claim @names.size == @groups.size and is_in_order(@groups)
  claim every group in @groups { group.arrives <= arrival.at }
  claim every group in @groups { (old @groups).has(group) or is_part_of(group, arrival, room) }
  claim arrival.is_divided(room)
  claim @tickets() == (old self).tickets() + arrival.tickets(room)
  claim if arrival.is_too_large(room) {
    @splits.size == old @splits.size + 1
      and (old @splits).is_prefix_of(@splits)
      and @splits.last() is some(split)
      and split.party == arrival
      and split.loads == arrival.loads(room)
  } else {
    @splits == old @splits
  }

  Arrival { name, at, from, to, load, is_party } = arrival
  loads = if is_party { load.carloads(room) } else { load.one_by_one() }
  if is_party and load.spaces() > room { @splits.push(Split { party: arrival, loads }) }
  for done, part in loads {
    invariant @tickets() == (old self).tickets() + arrival.tickets(room)[..done]

    @groups.push(Group { id: @groups.size, arrives: at, from, to, load: part })
    @names.push(name)
  }
}
