// Some guests and their luggage, and how a party that's too large for every car is divided.

// The bags are shared out as evenly as they can be, and the first guests carry the extra ones.
pub data Load { guests: Int, bags: Int } where guests >= 1, bags >= 0

// The room that a load takes in a car: one space for each guest, and one for each bag.
pub fn Load.spaces(self) -> Int { @guests + @bags }

// Claims use this in place of `spaces`, whose sum could overflow. A claim that called that would
// say nothing of such a load, and the prover couldn't add it up over a list.
pub spec fn Load.exact_spaces(self) -> Int { @guests + @bags }

// The guest who carries the most, with their bags.
pub fn Load.first_guest(self) -> Load { Load { guests: 1, bags: @bags.ceil_div(@guests) } }

// Each guest alone, in order.
pub spec fn Load.shares(self) -> [Load] {
  range_list(0, @guests).map(guest => Load {
    guests: 1,
    bags: @bags / @guests + if guest < @bags % @guests { 1 } else { 0 },
  })
}

// Returns each guest alone, with their share of the bags.
pub fn Load.one_by_one(self) -> List<Load> {
  claim result == @shares()
  claim result.size == @guests and result.sum(one => one.bags) == @bags
  claim every one in result { one.guests == 1 and one.bags <= @first_guest().bags }

  share = @bags / @guests
  extra = @bags % @guests
  var ones = List<Load>()
  for guest in 0..@guests {
    invariant ones.size == guest and ones.sum(one => one.bags) == share * guest + min(guest, extra)

    ones.push(Load { guests: 1, bags: if guest < extra { share + 1 } else { share } })
  }

  ones
}

// These are some of the party's guests, with their own bags.
spec fn Load.is_some_of(self, party: Load) -> Bool {
  @guests * (party.bags / party.guests) <= @bags <= @guests * party.bags.ceil_div(party.guests)
}

// Returns the loads in which a party rides, if the biggest car has `room` spaces. They're as few as
// they can be, and each in turn is as full as that allows.
pub fn Load.carloads(self, room: Size) -> List<Load> {
  require @first_guest().spaces() <= room

  // A party that fits stays together.
  claim if @exact_spaces() <= room { result == [self] }

  // No guest or bag is lost or made up, and nobody is left in a load that no car could take.
  claim result.sum(load => load.guests) == @guests and result.sum(load => load.bags) == @bags
  claim every load in result { load.exact_spaces() <= room }

  // Nobody has more or fewer bags than a guest of this party does.
  claim every load in result { load.is_some_of(self) }

  cars = @cars_needed(room)
  var loads = List<Load>(), rest = self
  while rest.spaces() > room {
    invariant loads.sum(load => load.guests) + rest.guests == @guests
    invariant loads.sum(load => load.bags) + rest.bags == @bags
    invariant rest.is_some_of(self)
    invariant every load in loads { load.is_some_of(self) and load.exact_spaces() <= room }

    // A party that fits never enters the loop.
    invariant if @exact_spaces() <= room { loads.is_empty() and rest == self }
    decreases rest.guests

    first = rest.fullest_carload(room, cars_after: cars - loads.size - 1)
    loads.push(first)
    rest = rest.without(first)
  }

  loads + [rest]
}

fn Load.without(self, part: Load) -> Load {
  Load { guests: @guests - part.guests, bags: @bags - part.bags }
}

fn Load.cars_needed(self, room: Size) -> Int {
  for cars in 1..@guests {
    if @fits_in(cars, room) { return cars }
  }

  @guests
}

// Sharing the guests evenly among the cars leaves the most room that their bags can use.
fn Load.fits_in(self, cars: Int, room: Size) -> Bool {
  (each, extra) = (@guests / cars, @guests % cars)
  fullest = @guests.ceil_div(cars)
  fullest + @fewest_bags(fullest) <= room
    and @bags <= extra * @most_bags(each + 1, room) + (cars - extra) * @most_bags(each, room)
}

// The fewest bags that this many of the guests could have.
fn Load.fewest_bags(self, guests: Int) -> Int { guests * (@bags / @guests) }

// The most bags that this many of the guests could take into a car.
fn Load.most_bags(self, guests: Int, room: Size) -> Int {
  min(guests * @first_guest().bags, room - guests)
}

// Fills a car as far as it can, so that those who are left still fit in `cars_after` more. The
// fewest guests win a tie.
fn Load.fullest_carload(self, room: Size, cars_after: Int) -> Load {
  claim result.guests < @guests and result.bags <= @bags and result.exact_spaces() <= room
  claim result.is_some_of(self) and @without(result).is_some_of(self)

  var choices = List<Load>()
  for guests in 1..min(@guests, room + 1) {
    bags = min(@most_bags(guests, room), @bags - @fewest_bags(@guests - guests))
    others_can_carry = (@guests - guests) * @first_guest().bags
    if bags < @fewest_bags(guests) or bags + others_can_carry < @bags { continue }

    choice = Load { guests, bags }
    if @without(choice).fits_in(cars_after, room) { choices.push(choice) }
  }

  choices.max_by(choice => choice.spaces()) else panic("these guests fit in this car and the rest")
}
