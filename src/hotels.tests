// Small, crowded hotels for tests with generated inputs.
import random
import ./hotel { Arrival, Bag, CarPlan, Hotel, Porters, ServiceCar, Times, biggest_car }
import ./load { Load }

type Floors = Int where 2 <= it <= 12
type Floor = Int where 0 <= it < 12  // This wraps around in a lower hotel.
type Spaces = Int where 1 <= it <= 8
type Few = Int where 0 <= it <= 3
type Second = Int where 0 <= it <= 60

data SampleCar { spaces: Spaces, floor: Floor }

data SampleGuests {
  at: Second,
  from: Floor,
  offset: Floor,
  guests: Spaces,
  bags: Second,
  is_party: Bool,
}

pub data Sample {
  floors: Floors,
  car: SampleCar,
  more_cars: [SampleCar?; 3],
  arrivals: List<SampleGuests>,
  times: [Few; 6],
}

pub fn Sample.hotel(self) -> Hotel {
  cars = ([@car] + @more_cars.filter_map(car => car)).map(car => CarPlan {
    spaces: car.spaces,
    floor: car.floor % @floors + 1,
  })

  room = biggest_car(cars)
  arrivals = @arrivals.map(sample => {
    // A description is refused if one guest's bags fit no car.
    bags = sample.bags % (sample.guests * (room - 1) + 1)
    Arrival {
      name: "guests",
      at: 1s * sample.at,
      from: sample.from % @floors + 1,
      to: (sample.from + 1 + sample.offset % (@floors - 1)) % @floors + 1,
      load: Load { guests: sample.guests, bags },
      is_party: sample.is_party,
    }
  })

  [travel, open, hold, close, guest, bag] =
    @times.map(count => 500ms * count) else panic("there are six")
  times = Times { travel: travel + 500ms, open, hold, close, guest, bag }
  Hotel { name: "Sample", floors: @floors, cars, times, arrivals }
}

// Generated samples lean toward the ends of each range. This one is drawn evenly, and its guests
// come close together, so that cars compete for them.
pub fn busy(seed: Int) -> Hotel {
  var rng = random.new(seed)
  floors = 2 + rng.below(11)
  span = 1 + rng.below(60)
  cars = List.filled_by(4, _ => SampleCar { spaces: 1 + rng.below(8), floor: rng.below(12) })
  car_count = 1 + rng.below(4)
  var sample = Sample { floors, car: cars[0], more_cars: [none; 3], arrivals: [], times: [0; 6] }
  for car in 1..car_count { sample.more_cars[car - 1] = cars[car] }
  for edit time in sample.times { time = rng.below(4) }
  for _ in 0..rng.below(16) {
    sample.arrivals.push(SampleGuests {
      at: rng.below(span),
      from: rng.below(12),
      offset: rng.below(12),
      guests: 1 + rng.below(4),
      bags: rng.below(4),
      is_party: rng.below(2) == 0,
    })
  }

  sample.hotel()
}

pub fn busy_with_porters(seed: Int) -> Hotel { with_porters(busy(seed), seed) }

pub fn busy_with_service_cars(seed: Int) -> Hotel {
  with_service_cars(busy_with_porters(seed), seed)
}

// Gives a hotel some porters, and has its guests in the lobby check some bags. All the times are
// in half seconds, so that many things happen at the same moment.
pub fn with_porters(take hotel: Hotel, seed: Int) -> Hotel {
  var rng = random.new(seed)
  hotel.cars[0].spaces = max(hotel.cars[0].spaces, 2)
  hotel.porters = Porters {
    count: 1 + rng.below(4),
    trolley: 1 + rng.below(biggest_car(hotel.cars) - 1),
    load: 500ms * (1 + rng.below(3)),
    drop: 500ms * (1 + rng.below(6)),
  }

  for edit arrival in hotel.arrivals {
    if arrival.to != 1 and rng.below(2) == 0 { arrival.from = 1 }
    if arrival.from != 1 { continue }
    hotel.checked.grow_by(rng.below(6), Bag { at: arrival.at, to: arrival.to })
  }

  hotel
}

// Adds a service car that just holds a full trolley, and perhaps others of any size.
pub fn with_service_cars(take hotel: Hotel, seed: Int) -> Hotel {
  porters = hotel.porters else panic("service cars need porters")
  var rng = random.new(seed), cars_before = 0
  for car in 0..1 + rng.below(3) {
    spaces = if car == 0 { 1 + porters.trolley } else { 1 + rng.below(12) }
    plan = CarPlan { spaces, floor: 1 + rng.below(hotel.floors) }
    cars_before += rng.below(hotel.cars.size + car - cars_before + 1)
    hotel.service_cars.push(ServiceCar { plan, cars_before })
    cars_before += 1
  }

  hotel
}
