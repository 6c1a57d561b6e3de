fn of(guests: Int, bags: Int) -> Load { Load { guests, bags } }

test "the first guests carry the extra bags" {
  expect of(3, 4).one_by_one() == [of(1, 2), of(1, 1), of(1, 1)]
  expect of(3, 1).one_by_one() == [of(1, 1), of(1, 0), of(1, 0)]
}

test "a party that exactly fills the biggest car stays together" {
  expect of(4, 4).carloads(8) == [of(4, 4)]
}

test "luggage alone can make a party too large" {
  expect of(4, 5).carloads(8) == [of(3, 4), of(1, 1)]
}

test "a large party fills one car after another" {
  expect of(14, 0).carloads(6) == [of(6, 0), of(6, 0), of(2, 0)]
}

type Few = Int where 1 <= it <= 30

test "everyone keeps their own bags when a party is divided" (guests: Few, bags: Few, spare: Few) {
  party = of(guests, bags - 1)
  room = party.first_guest().spaces() + spare - 1
  riders = party.carloads(room).flat_map(load => load.one_by_one())
  expect riders.sorted_by(one => -one.bags) == party.one_by_one()
}

test "a party with uneven luggage isn't split more than it has to be" {
  expect of(12, 6).carloads(9) == [of(5, 4), of(7, 2)]
  expect of(8, 12).carloads(10) == [of(4, 6), of(4, 6)]
}

// Tries every way to seat guests who take these spaces, given each car's free spaces.
fn can_seat(guests: [Int], free: [Int]) -> Bool {
  guest = guests.first() else return true
  for car, spaces in free {
    // Cars with the same room are alike, so one of them is enough.
    if spaces < guest or free[..car].has(spaces) { continue }
    var after = copy free
    after[car] -= guest
    if can_seat(guests[1..], after) { return true }
  }

  false
}

test "no party could have ridden in fewer parts" {
  party = of(each(1..=12), each(0..=26))
  guests = party.one_by_one().map(one => one.spaces())
  for room in guests[0]..=16 {
    parts = party.carloads(room)
    expect not can_seat(guests, List.filled(parts.size - 1, room))
  }
}
