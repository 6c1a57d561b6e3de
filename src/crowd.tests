import ./dispatch { Rule }
import ./groups { group_of }
import ./hotels { Sample }
import ./simulation

fn stay(guests: Int, arrives: Duration, boards: Duration) -> Journey {
  group = group_of(1, 2, guests, arrives: arrives)
  Journey { group, passes: [], boards, delivered: 1h }
}

test "guests are counted from arriving until they start to board" {
  counts = headcounts([stay(2, 0s, 5s), stay(1, 3s, 3s), stay(4, 5s, 9s)])
  expect counts.map(count => (count.at, count.guests)) == [(0s, 2), (3s, 2), (5s, 4), (9s, 0)]
}

test "a party stands in one row, and a gap is filled by the next who fits" {
  journeys = [stay(3, 0s, 1s), stay(2, 0s, 1m), stay(1, 3s, 1m), stay(2, 4s, 1m)]
  expect spots(journeys, 4, Times {}).map(spot => (spot.row, spot.column))
    == [(0, 0), (1, 0), (0, 3), (0, 0)]
}

test "no two waiting groups stand in the same cell" (sample: Sample, rule: Rule) {
  hotel = sample.hotel()
  groups = hotel.guest_list().groups
  journeys = journey.all_of(simulation.run(hotel, groups, rule), groups)
  places = spots(journeys, 8, hotel.times)
  for late, second in groups {
    expect places[late].column + second.load.spaces() <= 8
    for early, first in groups[..late] {
      if first.from != second.from or journeys[early].boards <= second.arrives { continue }
      (a, b) = (places[early], places[late])
      expect a.row != b.row
        or a.column + first.load.spaces() <= b.column
        or b.column + second.load.spaces() <= a.column
    }
  }
}
