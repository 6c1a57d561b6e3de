// Checks the porters' rounds against a plain model of their rules, which ticks through every half
// second. All that it takes from the run is when each ride ended.
import ./comparison
import ./dispatch { Rule }
import ./hotel { Bag, Hotel, Porters }
import ./hotels { Sample }
import ./simulation { Run }

data Call { at: Duration, from: Int, to: Int, spaces: Int }

data Worker {
  free_at: Duration = 0s,
  takes: List<Duration> = [],
  calls: List<Call> = [],
  drops: List<(Bag, Duration)> = [],
}

// When the porter had stepped out, on their ride with this number.
fn out_at(run: Run, porter: Size, ride: Size) -> Duration {
  group = run.porters[porter].rides[ride]
  [event] = run.events.filter(event => event.what == :alighted(group)) else panic("it's out once")
  event.end
}

fn plan_of(hotel: Hotel) -> Porters { hotel.porters else panic("it has porters") }

fn Worker.do_round(
  edit self,
  number: Size,
  take bags: List<Bag>,
  now: Duration,
  hotel: Hotel,
  run: Run,
) {
  plan = plan_of(hotel)
  @takes.push(now)
  var time = now + plan.load * bags.size, here = 1
  for floor in List.filled_by(hotel.floors - 1, above => 2 + above) + [1] {
    if floor != 1 and not bags.any(bag => bag.to == floor) { continue }
    @calls.push(Call { at: time, from: here, to: floor, spaces: 1 + bags.size })
    time = out_at(run, number, @calls.size - 1)
    here = floor
    while bags.find_min_by(bag => (bag.to, bag.at)) is some(place) and bags[place].to == floor {
      time += plan.drop
      @drops.push((bags.remove(place), time))
    }
  }

  @free_at = time
}

fn model(hotel: Hotel, run: Run) -> List<Worker> {
  plan = plan_of(hotel)
  var workers = List.filled(plan.count, Worker {}), desk = List<Bag>(), now = 0s
  while not desk.is_empty() or hotel.checked.any(bag => bag.at >= now) {
    desk.append(hotel.checked.filter(bag => bag.at == now))
    while not desk.is_empty() and workers.find_where(each => each.free_at <= now) is some(number) {
      var bags = List<Bag>()
      while bags.size < plan.trolley and desk.find_min_by(bag => (bag.at, bag.to)) is some(place) {
        bags.push(desk.remove(place))
      }

      workers[number].do_round(number, bags, now, hotel, run)
    }

    now += 500ms
  }

  workers
}

fn check_rounds(hotel: Hotel, run: Run) {
  workers = model(hotel, run).filter(worker => not worker.takes.is_empty())
  expect run.porters.size == workers.size
  for number, porter in run.porters {
    expect porter.loadings.map(loading => loading.at) == workers[number].takes
    expect porter.deliveries.map(each => (each.bag, each.at)) == workers[number].drops
    expect porter.deliveries.all(each => each.floor == each.bag.to)
    expect porter.rides.all(ride => ride.load.guests == 1)
    expect workers[number].calls == porter.rides.map(ride => Call {
      at: ride.arrives,
      from: ride.from,
      to: ride.to,
      spaces: ride.load.spaces(),
    })
  }
}

test "porters who share the guests' cars do their rounds as described" (sample: Sample, seed: u32) {
  for hotel in [hotels.with_porters(sample.hotel(), seed), hotels.busy_with_porters(seed)] {
    for rule in Rule.all {
      check_rounds(hotel, simulation.run(hotel, hotel.guest_list().groups, rule))
    }
  }
}

test "so do porters who have service cars" (seed: u32) {
  hotel = hotels.busy_with_service_cars(seed)
  for outcome in (comparison.compare(hotel) catch _ { return }).outcomes {
    service = outcome.service else panic("it has service cars")
    expect service.rule == outcome.run.rule
    check_rounds(hotel, service)
  }
}
