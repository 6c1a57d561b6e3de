type Count = Int where 1 <= it <= 60

fn bus(guests: Int, bags: Int, largest_party: Int, seed: Int) -> Bus {
  Bus { name: "Alpine", at: 10s, over: 30s, load: Load { guests, bags }, largest_party, seed }
}

test "every guest and bag gets off in time, bound for a floor of the hotel" (
  guests: Count,
  bags: u8,
  largest: Count,
  seed: u16,
) {
  full = bus(guests, bags, largest, seed)
  arrivals = full.unload(4)
  expect arrivals.sum(arrival => arrival.load.guests) == guests
  expect arrivals.sum(arrival => arrival.load.bags) == bags
  for arrival in arrivals {
    expect 10s <= arrival.at < 40s and arrival.from == 1 and 2 <= arrival.to <= 4
    expect arrival.load.guests <= largest
    expect arrival.load.first_guest().bags <= full.load.first_guest().bags
  }
}

test "passengers get off at a steady rate" {
  expect bus(3, 0, 1, 1).unload(2).map(arrival => arrival.at) == [10s, 20s, 30s]
}

test "the seed decides who is on the bus" {
  expect bus(40, 30, 4, 1).unload(9) == bus(40, 30, 4, 1).unload(9)
  expect bus(40, 30, 4, 1).unload(9) != bus(40, 30, 4, 2).unload(9)
}

test "checked bags are shared evenly, and change nothing else" (
  guests: Count,
  checked: u8,
  largest: Count,
  seed: u16,
) {
  plain = bus(guests, 20, largest, seed)
  full = Bus { ..plain, checked }
  expect full.unload(9) == plain.unload(9)

  // Each party is given a floor of its own, so that its bags can be told apart.
  var parties = full.unload(9)
  for number, edit party in parties { party.to = 2 + number }
  bags = full.checked_bags(parties)
  expect bags.size == checked and bags.all(bag => bag.at == 10s)
  for party in parties {
    share = bags.count(bag => bag.to == party.to)
    expect (share * guests - party.load.guests * checked).abs() < guests
  }
}

test "parties take a block's floors in turn, from the lowest up" {
  parties = bus(7, 0, 1, 1).unload(8, Block { lowest: 5, highest: 7 })
  expect parties.map(party => party.to) == [5, 6, 7, 5, 6, 7, 5]
}

test "a block changes only where the parties and their checked bags go" (
  guests: Count,
  bags: u8,
  checked: u8,
  largest: Count,
  seed: u16,
  ends: (Count, Count),
) {
  block = Block { lowest: 1 + min(ends.0, ends.1), highest: 1 + max(ends.0, ends.1) }
  full = Bus { ..bus(guests, bags, largest, seed), checked }

  // Each party is given a floor of its own, so that its bags can be told apart.
  var expected = full.unload(61)
  for number, edit party in expected { party.to = 2 + number }
  owners = full.checked_bags(expected).map(bag => bag.to - 2)

  var floor = block.lowest
  for edit party in expected {
    party.to = floor
    floor = if floor == block.highest { block.lowest } else { floor + 1 }
  }

  parties = full.unload(61, block)
  expect parties == expected
  expect full.checked_bags(parties) == owners.map(owner => Bag { at: 10s, to: expected[owner].to })
}
