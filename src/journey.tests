import ./groups { group_of }

type Guests = Int where 1 <= it <= 5
type Percent = Int where 1 <= it <= 100

fn waited(guests: Int, seconds: Int) -> Journey {
  group = group_of(1, 2, guests, arrives: 7s)
  Journey { group, passes: [], boards: 7s + 1s * seconds, delivered: 1h }
}

test "every member of a party counts toward the typical wait" {
  journeys = [waited(1, 10), waited(3, 90), waited(1, 20)]
  expect percentile(journeys, 50, journey => journey.wait()) == 90s
}

test "a percentile is the shortest wait that covers its share of the guests" (
  first: (Guests, u8),
  more: List<(Guests, u8)>,
  percent: Percent,
) {
  waits = [first] + more
  journeys = waits.map(((guests, seconds)) => waited(guests, seconds))
  answer = percentile(journeys, percent, journey => journey.wait()).seconds()
  share = waits.sum(wait => wait.0) * percent
  expect 100 * waits.filter(wait => wait.1 <= answer).sum(wait => wait.0) >= share
  expect 100 * waits.filter(wait => wait.1 < answer).sum(wait => wait.0) < share
}
