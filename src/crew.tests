import ./description
import ./groups { group_of }
import ./porter { Delivery, Loading }

fn hotel_of(count: Size, bags: [(Duration, Int)]) -> Hotel {
  plain = description.parse("floors 9\ncar 4\nporters {count} trolley 3 load 2 drop 10")
  Hotel { ..plain, checked: bags.map(((at, to)) => Bag { at, to }) }
}

fn Crew.floors_aboard(self) -> List<List<Int>> {
  @porters.map(porter => porter.trolley.map(bag => bag.to))
}

fn Crew.let_out(edit self, ride: Group, end: Duration) {
  @note(Event { car: 0, start: end - 1s, end, what: :alighted(ride), passed: [] })
}

test "bags are taken oldest first, then lowest floor first, and none is added during loading" {
  hotel = hotel_of(9, [(1s, 2), (0s, 5), (0s, 4), (0s, 9), (0s, 3)])
  var crew = Crew(hotel, first_id: 7)
  crew.take_bags(0s)
  expect crew.floors_aboard() == [[3, 4, 5], [9]] and crew.next_moment(0s) == 1s
  crew.take_bags(1s)
  expect crew.floors_aboard() == [[3, 4, 5], [9], [2]]
  expect crew.porters.map(porter => porter.busy_until) == [6s, 2s, 3s]
}

test "a round visits the lowest floor first, drops the oldest bag first, and ends in the lobby" {
  hotel = hotel_of(1, [(0s, 5), (1s, 2), (2s, 5)])
  var crew = Crew(hotel, first_id: 7)
  crew.take_bags(2s)
  first = group_of(1, 2, bags: 3, id: 7, arrives: 8s)
  second = group_of(2, 5, bags: 2, id: 8, arrives: 30s)
  back = group_of(5, 1, id: 9, arrives: 60s)

  expect crew.calls(7s) == [] and crew.calls(8s) == [first]
  expect crew.calls(9s) == [] and crew.next_moment(9s) is none

  crew.let_out(first, 20s)
  expect crew.next_moment(20s) == 30s and crew.calls(30s) == [second]
  crew.let_out(second, 40s)
  expect crew.calls(60s) == [back]
  crew.let_out(back, 70s)

  porter = crew.porters[0]
  expect not porter.is_free(69s) and porter.is_free(70s)
  expect porter.loadings == [Loading { at: 2s, bags: 3 }]
  expect porter.deliveries == [
    Delivery { bag: Bag { at: 1s, to: 2 }, floor: 2, at: 30s },
    Delivery { bag: Bag { at: 0s, to: 5 }, floor: 5, at: 50s },
    Delivery { bag: Bag { at: 2s, to: 5 }, floor: 5, at: 60s },
  ]
}

test "a porter who is back goes before a higher number, and someone else's ride doesn't count" {
  hotel = hotel_of(2, [(0s, 2), (40s, 3)])
  var crew = Crew(hotel, first_id: 7)
  crew.take_bags(0s)
  up = crew.calls(2s)[0]
  crew.let_out(Group { ..up, id: 0 }, 9s)
  expect crew.porters[0].is_riding

  crew.let_out(up, 10s)
  crew.let_out(crew.calls(20s)[0], 40s)
  crew.take_bags(40s)
  expect crew.floors_aboard() == [[3]]
}
