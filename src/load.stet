// Some guests and their luggage, and how a party that's too large for every car is divided.

// The bags are shared out as evenly as they can be, and the first guests carry the extra ones.
pub data Load { guests: Int, bags: Int } where guests >= 1, bags >= 0

// The room that a load takes in a car: one space for each guest, and one for each bag.
pub fn Load.spaces(self) -> Int { @guests + @bags }

// The guest who carries the most, with their bags.
pub fn Load.first_guest(self) -> Load { Load { guests: 1, bags: @bags.ceil_div(@guests) } }

// Each guest alone, in order.
pub spec fn Load.shares(self) -> [Load] {
  range_list(0, @guests).map(guest => Load {
    guests: 1,
    bags: @bags / @guests + if guest < @bags % @guests { 1 } else { 0 },
  })
}

// Each of these joins the load before it if there's room, and otherwise starts another.
spec fn packed(ones: [Load], room: Size) -> [Load] {
  one = ones.last() else return []
  before = packed(ones[..ones.size - 1], room)
  if before.last() is some(last) and last.guests + last.bags + one.guests + one.bags <= room {
    before[..before.size - 1]
      + [Load { guests: last.guests + one.guests, bags: last.bags + one.bags }]
  } else {
    before + [one]
  }
}

// The loads in which a party rides, if the biggest car has `room` spaces.
pub spec fn Load.parts(self, room: Size) -> [Load] {
  if @guests + @bags <= room { [self] } else { packed(@shares(), room) }
}

// Returns each guest alone, with their share of the bags.
pub fn Load.one_by_one(self) -> List<Load> {
  claim result == @shares()
  claim result.size == @guests and result.sum(one => one.bags) == @bags
  claim every one in result { one.guests == 1 and one.bags <= @first_guest().bags }

  share = @bags / @guests
  extra = @bags % @guests
  var ones = List<Load>()
  for guest in 0..@guests {
    invariant ones.size == guest and ones.sum(one => one.bags) == share * guest + min(guest, extra)

    ones.push(Load { guests: 1, bags: if guest < extra { share + 1 } else { share } })
  }

  ones
}

// Returns the loads in which a party rides, if the biggest car has `room` spaces. A party that
// doesn't fit fills one car after another, and everyone keeps their own bags.
pub fn Load.carloads(self, room: Size) -> List<Load> {
  require @first_guest().spaces() <= room
  claim result == @parts(room)

  // A party that fits stays together.
  claim if @guests + @bags <= room { result == [self] }

  // No guest or bag is lost or made up, and nobody is left in a load that no car could take.
  claim result.sum(load => load.guests) == @guests and result.sum(load => load.bags) == @bags
  claim every load in result { load.guests + load.bags <= room }

  if @spaces() <= room { return [self] }

  var loads = List<Load>()
  ones = @one_by_one()
  for done, one in ones {
    invariant loads.sum(load => load.guests) == done
    invariant loads == packed(ones[..done], room)

    if edit loads.last() is some(last) and last.spaces() + one.spaces() <= room {
      last = Load { guests: last.guests + 1, bags: last.bags + one.bags }
    } else {
      loads.push(one)
    }
  }

  loads
}
