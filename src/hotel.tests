fn arrival(name: Str, at: Duration, guests: Int, bags: Int, is_party: Bool) -> Arrival {
  Arrival { name, at, from: 1, to: 2, load: Load { guests, bags }, is_party }
}

fn guest_list(arrivals: [Arrival]) -> GuestList {
  cars = [CarPlan { spaces: 4, floor: 1 }, CarPlan { spaces: 6, floor: 1 }]
  Hotel { name: "", floors: 2, cars: copy cars[..], times: Times {}, arrivals }.guest_list()
}

test "groups are numbered by their time, and ties keep the manager's order" {
  list = guest_list([
    arrival("late", 9s, 2, 0, is_party: true),
    arrival("strangers", 1s, 2, 0, is_party: false),
    arrival("tie", 1s, 1, 0, is_party: true),
  ])

  expect list.names == ["strangers", "strangers", "tie", "late"]
  expect list.groups.map(group => (group.id, group.load.guests)) == [(0, 1), (1, 1), (2, 1), (3, 2)]
}

test "only a party that's too large for even the biggest car is split and reported" {
  choir = arrival("choir", 0s, 7, 0, is_party: true)
  list = guest_list([
    arrival("family", 0s, 3, 3, is_party: true),
    choir,
    arrival("strangers", 0s, 7, 0, is_party: false),
  ])

  expect list.groups.map(group => group.load.spaces()) == [6, 6, 1, 1, 1, 1, 1, 1, 1, 1]
  expect list.splits.map(split => split.party) == [choir]
}

test "two parties that are alike get their own groups and their own reports" {
  twins = arrival("twins", 0s, 2, 0, is_party: true)
  choir = arrival("choir", 0s, 7, 0, is_party: true)
  list = guest_list([twins, choir, twins, choir])
  expect list.groups.map(group => group.load.guests) == [2, 6, 1, 2, 6, 1]
  expect list.splits.map(split => split.loads.map(load => load.guests)) == [[6, 1], [6, 1]]
}
