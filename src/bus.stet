// Makes up the passengers of a tour bus, so that a manager needn't list them.
import random
import ./group { lobby }
import ./hotel { Arrival, Bag }
import ./load { Load }

// The floors that a tour's rooms are on.
pub data Block { lowest: Int, highest: Int } where lobby < lowest <= highest

pub data Bus {
  name: Text,
  at: Duration,
  over: Duration,  // how long it takes to unload
  load: Load,
  largest_party: Int,
  seed: Int,
  checked: Int = 0,
} where largest_party >= 1, checked >= 0

// Returns the parties in the order that they get off. If their rooms are in a block, they take its
// floors in turn. They're still scattered first, since one random sequence gives sizes and floors.
pub fn Bus.unload(self, floors: Int, rooms: Block? = none) -> List<Arrival> {
  proved require if rooms is some(block) { block.highest <= floors }

  // Nobody is sent to a floor that isn't there, or given more than their share of the bags.
  claim every arrival in result {
    arrival.from == lobby
      and lobby < arrival.to <= floors
      and arrival.load.first_guest().bags <= @load.first_guest().bags
  }

  // No guest or bag is left on the bus.
  claim result.sum(arrival => arrival.load.guests) == @load.guests
  claim result.sum(arrival => arrival.load.bags) == @load.bags

  // The first party has the block's lowest floor. Each other has the next one up, or starts again.
  claim if rooms is some(block) {
    every turn, party in result {
      starts_again = turn == 0 or result[turn - 1].to == block.highest
      party.to == if starts_again { block.lowest } else { result[turn - 1].to + 1 }
    }
  }

  parties = @scatter(floors)
  if rooms is some(block) { block.assign(parties) } else { parties }
}

fn Block.assign(self, take parties: List<Arrival>) -> List<Arrival> {
  claim result.size == parties.size
  claim every turn, party in result { party == Arrival { ..parties[turn], to: party.to } }

  for turn, edit party in parties { party.to = @lowest + turn % (@highest - @lowest + 1) }
  parties
}

// The passengers walk into the lobby at a steady rate, in parties of random sizes, and each party
// has a room on a random floor. The same seed always gives the same passengers.
fn Bus.scatter(self, floors: Int) -> List<Arrival> {
  require floors > lobby

  var rng = random.new(@seed), passengers = @load.one_by_one()
  rng.shuffle(edit passengers)

  var arrivals = List<Arrival>(), unloaded = 0
  while unloaded < passengers.size {
    invariant 0 <= unloaded <= passengers.size
    invariant arrivals.sum(arrival => arrival.load.guests) == unloaded
    invariant arrivals.sum(arrival => arrival.load.bags)
      == passengers[..unloaded].sum(passenger => passenger.bags)

    guests = min(1 + rng.below(@largest_party), passengers.size - unloaded)
    bags = passengers[unloaded..unloaded + guests].sum(passenger => passenger.bags)
    arrivals.push(Arrival {
      name: "{@name}, party {arrivals.size + 1}",
      at: @at + Duration.from_ms(@over.ms() * unloaded / passengers.size),
      from: lobby,
      to: lobby + 1 + rng.below(floors - lobby),
      load: Load { guests, bags },
      is_party: true,
    })

    unloaded += guests
  }

  arrivals
}

// Spreads the checked bags evenly along the passengers, in the order that they get off. They all
// reach the desk as the bus arrives. `parties` is what `unload` returned.
pub fn Bus.checked_bags(self, parties: [Arrival]) -> List<Bag> {
  proved require parties.sum(party => party.load.guests) == @load.guests

  // Every bag reaches the desk as the bus arrives, and is bound for a passenger's floor.
  claim result.size == @checked
  claim every bag in result {
    bag.at == @at and any party in parties { party.to == bag.to }
  }

  // How many are each party's depends only on the parties' sizes.
  claim every number, party in parties {
    every bag in @checked_by(parties, number)..@checked_by(parties, number + 1) {
      result[bag].to == party.to
    }
  }

  var bags = List<Bag>(), unloaded = 0
  for done, party in parties {
    invariant unloaded == parties[..done].sum(each => each.load.guests)
    invariant bags.size == @checked_by(parties, done)
    invariant every number in 0..done {
      @checked_by(parties, number + 1) <= bags.size
        and every bag in @checked_by(parties, number)..@checked_by(parties, number + 1) {
          bags[bag].to == parties[number].to
        }
    }

    unloaded += party.load.guests
    bags.grow_to(@checked * unloaded / @load.guests, Bag { at: @at, to: party.to })
  }

  bags
}

// How many bags the first `count` parties check between them.
spec fn Bus.checked_by(self, parties: [Arrival], count: Int) -> Int {
  @checked * parties[..count].sum(party => party.load.guests) / @load.guests
}

// Every guest and checked bag from a bus with a block is bound for a floor of that block.
pub proof fn stays_in_block(bus: Bus, block: Block, floors: Int) {
  require block.highest <= floors
  claim if bus.unload(floors, block) returns parties {
    every party in parties { block.lowest <= party.to <= block.highest }
      and if bus.checked_bags(parties) returns bags {
        every bag in bags { block.lowest <= bag.to <= block.highest }
      }
  }
}

// A block changes only where a bus's parties go.
pub proof fn block_changes_only_floors(bus: Bus, block: Block, floors: Int) {
  require block.highest <= floors

  claim if bus.unload(floors) returns before {
    if bus.unload(floors, block) returns after {
      after.size == before.size
        and every number, party in after { party == Arrival { ..before[number], to: party.to } }
        and every count in 0..=after.size {
          bus.checked_by(after, count) == bus.checked_by(before, count)
        }
    }
  }
}
