// Small, crowded hotels for tests with generated inputs.
import ./hotel { Arrival, CarPlan, Hotel, Times }
import ./load { Load }

type Floor = Int where 1 <= it <= 5
type Spaces = Int where 1 <= it <= 8
type Few = Int where 0 <= it <= 3
type Second = Int where 0 <= it <= 60

data SampleCar { spaces: Spaces, floor: Floor }

data SampleGuests {
  at: Second,
  from: Floor,
  offset: Few,
  guests: Spaces,
  bags: Second,
  is_party: Bool,
}

pub data Sample {
  car: SampleCar,
  more_cars: [SampleCar?; 3],
  arrivals: List<SampleGuests>,
  times: [Few; 6],
}

pub fn Sample.hotel(self) -> Hotel {
  cars = ([@car] + @more_cars.filter_map(car => car)).map(car => CarPlan {
    spaces: car.spaces,
    floor: car.floor,
  })

  room = hotel.biggest_car(cars)
  arrivals = @arrivals.map(sample => {
    // A description is refused if one guest's bags fit no car.
    bags = sample.bags % (sample.guests * (room - 1) + 1)
    Arrival {
      name: "guests",
      at: 1s * sample.at,
      from: sample.from,
      to: (sample.from + sample.offset) % 5 + 1,
      load: Load { guests: sample.guests, bags },
      is_party: sample.is_party,
    }
  })

  [travel, open, hold, close, guest, bag] =
    @times.map(count => 500ms * count) else panic("there are six")
  times = Times { travel: travel + 500ms, open, hold, close, guest, bag }
  Hotel { name: "Sample", floors: 5, cars, times, arrivals }
}
