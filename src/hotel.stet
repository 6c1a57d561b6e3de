// A hotel as its manager describes it, and the groups that its guests ride in.
import ./group { Group }
import ./load { Load }

pub data Times {
  travel: Duration = 2s,  // to move by one floor
  open: Duration = 2s,
  hold: Duration = 2s,  // how long the doors stay open when nobody is stepping through them
  close: Duration = 3s,
  guest: Duration = 1s,  // for one guest to step in or out
  bag: Duration = 500ms,
}

pub fn Times.to_step_through(self, load: Load) -> Duration {
  @guest * load.guests + @bag * load.bags
}

pub data CarPlan { spaces: Size, floor: Int }

// Guests who reach a landing at the same time, and want the same floor.
pub data Arrival {
  name: Text,
  at: Duration,
  from: Int,
  to: Int,
  load: Load,
  is_party: Bool,  // They insist on riding together.
} where from != to

pub data Hotel {
  name: Text,
  floors: Int,
  cars: List<CarPlan>,
  times: Times,
  arrivals: List<Arrival>,
}

pub fn biggest_car(cars: [CarPlan]) -> Size {
  claim every car in cars { car.spaces <= result }
  claim any car in cars { car.spaces == result }

  cars.map(car => car.spaces).max() else panic("a hotel has a car")
}

// A party that's too large for every car, and the loads that it rides in.
pub data Split { party: Arrival, loads: List<Load> }

pub data GuestList {
  groups: List<Group>,  // These are in order of arrival, and each one's id is its position.
  names: List<Text>,    // There's one for each group.
  splits: List<Split>,
}

spec fn rides_whole(party: Arrival, groups: [Group]) -> Bool {
  any group in groups {
    group.load == party.load
      and group.arrives == party.at
      and group.from == party.from
      and group.to == party.to
  }
}

spec fn is_kept_or_reported(party: Arrival, room: Int, list: GuestList) -> Bool {
  if party.load.guests + party.load.bags <= room {
    rides_whole(party, list.groups)
  } else {
    any split in list.splits { split.party == party }
  }
}

pub fn Hotel.guest_list(self) -> GuestList {
  // A party is one group if any car can hold it. If none can, it's reported.
  claim every party in @arrivals {
    if party.is_party { is_kept_or_reported(party, biggest_car(@cars), result) }
  }

  // The list has as many guests and bags as the description.
  claim result.groups.sum(group => group.load.guests) == @arrivals.sum(each => each.load.guests)
  claim result.groups.sum(group => group.load.bags) == @arrivals.sum(each => each.load.bags)

  room = biggest_car(@cars)
  in_order = @arrivals.sorted_by(arrival => arrival.at)
  var list = GuestList { groups: [], names: [], splits: [] }
  for done, arrival in in_order {
    invariant every party in in_order[..done] {
      if party.is_party { is_kept_or_reported(party, room, list) }
    }

    invariant list.groups.sum(group => group.load.guests)
      == in_order[..done].sum(each => each.load.guests)
    invariant list.groups.sum(group => group.load.bags)
      == in_order[..done].sum(each => each.load.bags)

    list.add(arrival, room)
  }

  list
}

fn GuestList.add(edit self, arrival: Arrival, room: Size) {
  claim if arrival.is_party { is_kept_or_reported(arrival, room, self) }
  claim every group in old @groups { @groups.has(group) }
  claim every split in old @splits { @splits.has(split) }
  claim @groups.sum(group => group.load.guests)
    == (old @groups).sum(group => group.load.guests) + arrival.load.guests
  claim @groups.sum(group => group.load.bags)
    == (old @groups).sum(group => group.load.bags) + arrival.load.bags

  Arrival { name, at, from, to, load, is_party } = arrival
  loads = if is_party { load.carloads(room) } else { load.one_by_one() }
  if is_party and load.spaces() > room { @splits.push(Split { party: arrival, loads }) }
  for done, part in loads {
    invariant @groups.sum(group => group.load.guests)
      == (old @groups).sum(group => group.load.guests) + loads[..done].sum(each => each.guests)
    invariant @groups.sum(group => group.load.bags)
      == (old @groups).sum(group => group.load.bags) + loads[..done].sum(each => each.bags)
    invariant if done > 0 and loads == [load] { rides_whole(arrival, @groups) }

    @groups.push(Group { id: @groups.size, arrives: at, from, to, load: part })
    @names.push(name)
  }
}
