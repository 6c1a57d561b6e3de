import ./description
import ./hotels
import ./scenes { brisk }

fn texts(rows: [Row], rule: Rule) -> List<Text> { rows.map(row => row.cells[Int(rule)].text) }

test "the table of a scene that was worked out by hand" {
  // The pair steps in from 1 to 3, and is out at 9. The car is back and open at 13, and the last
  // guest is out at 19.
  scene = "{brisk}\nfloors 2\ncar 2\nparty 2 at 0 to 2\nguests 1 at 1 to 2"
  comparison = compare(description.parse(scene))
  rule = each(Rule.all)
  expect texts(comparison.time_rows(), rule) == ["0:01", "0:12", "0:12", "0:09", "0:18", "0:19"]
  expect texts(comparison.passing_rows(), rule) == ["1", "0", "1", "0", "0", "0", "0"]
}

test "the lowest cells are the best, unless all are tied" {
  expect row("", [2, 1, 1], _ => "").cells.map(cell => cell.is_best) == [false, true, true]
  expect row("", [1, 1, 1], _ => "").cells.all(cell => not cell.is_best)
}

expect compare(description.parse("floors 2\ncar 1")) fails Mistake {
  line: none,
  message: "no guests arrive",
}

test "with a service car, guests fare exactly as if there were no porters" (seed: u32) {
  staffed = hotels.busy_with_porters(seed)
  plain = compare(Hotel { ..staffed, porters: none, checked: [] }) catch _ { return }
  served = compare(hotels.with_service_cars(staffed, seed))
  expect served.guests == plain.guests
  expect served.outcomes.map(outcome => Outcome { ..outcome, service: none }) == plain.outcomes
}

test "the typical wait for a bag is the lower of the middle two" {
  // The porter has loaded at 14, is out of the service car at 21, and then drops a bag every 10.
  scene = "{brisk}\nfloors 2\ncar 1\nservice 5\nporters 1 trolley 4 load 1 drop 10\nguests 1 at 10 to 2 checked 4"
  rows = compare(description.parse(scene)).bag_rows()
  expect texts(rows, each(Rule.all)) == ["0:31", "0:51", "1:01"]
}
