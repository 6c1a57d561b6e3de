import ./groups { group_of }

// Everyone here is bound for the same end of the shaft.
const top = 7

type Landing = Int where 1 < it < top

// An empty car that has room for just one more than its callers.
fn fetching(floor: Int, callers: [Int], to: Int) -> Trip {
  var trip = Trip(Car(callers.size + 1, floor), is_leaving: false)
  for from in callers { trip.add(group_of(from, to)) }
  trip
}

// The floors that the car reaches, one by one, until none of its callers is behind it.
fn way_back(floor: Int, callers: [Int], to: Int) -> List<Int> {
  var floors = List<Int>(), at = floor
  while callers.any(from => (from - to).abs() > (at - to).abs()) {
    at += if to == top { -1 } else { 1 }
    floors.push(at)
  }

  floors
}

test "an empty car can be given those on its way to its turn, or ahead if it needs none" (
  first: Landing,
  others: [Landing?; 3],
) {
  callers: List<Int> = [first] + others.filter_map(from => from)
  (floor, from, to) = (each(1..=top), each(2..top), each(1, top))
  back = way_back(floor, callers, to)
  is_ahead = if back.is_empty() { (from - to).abs() <= (floor - to).abs() } else { back.has(from) }

  trip = fetching(floor, callers, to)
  expect trip.can_take(group_of(from, to)) == is_ahead
  if is_ahead {
    expect trip.floors_from(group_of(from, to))
      == back.size + ((back.last() else floor) - from).abs()
  }

  expect not trip.can_take(group_of(from, 1 + top - to))
  expect not trip.can_take(group_of(from, to, bags: 1))
}
