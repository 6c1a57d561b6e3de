// What's proved of a trip, and the terms for it.
part of trip

// Nothing that a rule can learn about a car depends on the order in which its callers called. Any
// order can be reached by swapping two that follow each other.
pub fn is_same_in_either_order(trip: Trip, one: Group, other: Group) -> Bool {
  claim result

  var first = trip, second = trip
  first.add(one)
  first.add(other)
  second.add(other)
  second.add(one)
  first == second
}

pub spec fn Trip.is_of(self, car: Car) -> Bool {
  @floor == car.floor
    and @lowest <= @floor <= @highest
    and @room <= car.capacity
    and @has_riders == not car.riders.is_empty()
    and every rider in car.riders { @directions.has(rider.direction()) }
}

pub spec fn Trip.covers(self, caller: Group) -> Bool {
  @directions.has(caller.direction()) and @lowest <= caller.from <= @highest
}

pub spec fn Trip.ends(self) -> [Int] { [@lowest, @highest] }

// This is what `floors_from` returns. Claims use it because its arithmetic can't overflow.
pub spec fn Trip.exact_floors_from(self, group: Group) -> Int {
  start = @turn(group.direction()) else @floor
  floors_between(@floor, start) + floors_between(start, group.from)
}

pub spec fn floors_between(one: Int, other: Int) -> Int { max(one - other, other - one) }
