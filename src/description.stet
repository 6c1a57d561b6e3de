// Reads the manager's description of a hotel. README.md gives the format.
import ./bus { Block, Bus }
import ./group { lobby }
import ./hotel { Arrival, Bag, CarPlan, Hotel, Porters, ServiceCar, Times }
import ./line { Line, Mistake }
import ./load { Load }

// These are far beyond any hotel, and only keep the simulation's sums from overflowing.
const max_count = 1_000_000
const max_clock_time = 1000h
const max_step_time = 1h

type Keyword = hotel | floors | times | porters | car | service | guests | party | bus

// Lines can come in any order, so each kind is read after the kinds that it's checked against.
pub fn parse(text: Str) -> Hotel {
  claim if succeeds { result.is_sound() and result.is_staffed() }

  var lines = List<(Keyword, Line)>()
  for index, words in text.trim_prefix("\u{feff}").lines() {
    parsed = line.parse(index + 1, words) else continue
    keyword = Keyword.from_name(parsed.keyword) else fail unknown_keyword(parsed)
    lines.push((keyword, parsed))
  }

  for needed in [Keyword.floors, Keyword.car] {
    if not lines.any(((keyword, _)) => keyword == needed) {
      fail Mistake { line: none, message: "there's no `{needed.name}` line" }
    }
  }

  lines.sort_by(((keyword, _)) => stage(keyword))
  var result = Hotel { name: "The hotel", floors: 0, cars: [], times: Times {}, arrivals: [] }
  var seen = Set<Keyword>()
  for done, edit (keyword, each_line) in lines {
    invariant is_sound_so_far(result) and (result.floors > 0) == seen.has(:floors)
    invariant seen.has(:floors) or any later in lines[done..] { later.0 is :floors }
    invariant result.porters.count == 0 or any earlier in lines[..done] { earlier.0 is :porters }

    if keyword is :hotel | :floors | :times | :porters and seen.has(keyword) {
      fail each_line.mistake("there's already a `{keyword.name}` line")
    }

    seen.add(keyword)
    read_into(edit result, keyword, edit each_line)
    each_line.expect_end()
  }

  if lines.first_where(((keyword, _)) => keyword is :porters) is some((_, porters_line)) {
    expect_trolley_fits(result, porters_line)
  }

  result
}

table stage(keyword: Keyword) -> Int {
  :hotel or :floors or :times or :porters => 0
  :car or :service                        => 1
  :guests or :party or :bus               => 2
}

fn unknown_keyword(line: Line) -> Mistake {
  known = Keyword.all.map(keyword => keyword.name).join(", ")
  line.mistake("a line can't begin with `{line.keyword}`, only with one of: {known}")
}

// Until the `floors` line has been read, there can only be cars in the lobby.
spec fn is_sound_so_far(hotel: Hotel) -> Bool {
  if hotel.floors > 0 { return hotel.is_sound() and hotel.has_sound_service() }
  hotel.arrivals.is_empty()
    and hotel.checked.is_empty()
    and every car in hotel.cars { car.floor == lobby }
    and every car in hotel.service_cars { car.plan.floor == lobby }
}

fn read_into(edit hotel: Hotel, keyword: Keyword, edit line: Line) {
  proved require is_sound_so_far(hotel) and not (keyword is :floors and hotel.floors > 0)
  claim if succeeds { is_sound_so_far(hotel) }
  claim keyword is :porters or hotel.porters == old hotel.porters
  claim if succeeds {
    if keyword is :floors { hotel.floors > 0 } else { hotel.floors == old hotel.floors }
  }

  match keyword {
    :hotel => hotel.name = line.text("hotel") else fail line.missing("hotel")
    :floors => hotel.floors = own_count(edit line, 2)
    :times => hotel.times = read_times(edit line)
    :porters => hotel.porters = read_porters(edit line)
    :car => hotel.cars.push(read_car(edit line, hotel.floors))
    :service => hotel.service_cars.push(read_service_car(edit line, hotel))
    :guests | :party => {
      arrival = read_arrival(edit line, hotel, is_party: keyword is :party)
      checked = read_checked(edit line, hotel, arrival.from)
      hotel.checked.grow_by(checked, Bag { at: arrival.at, to: arrival.to })
      hotel.arrivals.push(arrival)
    }
    :bus => {
      coach = read_bus(edit line, hotel)
      parties = coach.unload(hotel.floors, read_block(edit line, hotel.floors))
      hotel.checked.append(coach.checked_bags(parties))
      hotel.arrivals.append(parties)
    }
  }
}

// Reads the number that follows the line's keyword.
fn own_count(edit line: Line, low: Int) -> Int {
  line.count(line.keyword, low, max_count) else fail line.missing(line.keyword)
}

fn read_times(edit line: Line) -> Times {
  usual = Times {}
  Times {
    travel: time_above_zero(edit line, "travel") else usual.travel,
    open: line.time("open", max_step_time) else usual.open,
    hold: line.time("hold", max_step_time) else usual.hold,
    close: line.time("close", max_step_time) else usual.close,
    guest: line.time("guest", max_step_time) else usual.guest,
    bag: line.time("bag", max_step_time) else usual.bag,
  }
}

fn time_above_zero(edit line: Line, name: Str) -> Duration? {
  time = try line.time(name, max_step_time)
  if time <= 0s { fail line.mistake("`{name}` has to be more than 0") }
  time
}

fn read_porters(edit line: Line) -> Porters {
  usual = Porters {}
  Porters {
    count: own_count(edit line, 1),
    trolley: line.count("trolley", 1, max_count) else usual.trolley,
    load: time_above_zero(edit line, "load") else usual.load,
    drop: time_above_zero(edit line, "drop") else usual.drop,
  }
}

fn expect_trolley_fits(building: Hotel, line: Line) {
  needed = 1 + building.porters.trolley
  room = hotel.biggest_car(building.cars_for_porters())
  if needed > room {
    kind = if building.service_cars.is_empty() { "car" } else { "service car" }
    fail line.mistake(
      "a porter needs {needed} spaces with a full trolley, but the biggest {kind} has {room}"
    )
  }
}

fn read_car(edit line: Line, floors: Int) -> CarPlan {
  CarPlan { spaces: own_count(edit line, 1), floor: line.count("floor", lobby, floors) else lobby }
}

fn read_service_car(edit line: Line, building: Hotel) -> ServiceCar {
  if building.porters.count == 0 { fail line.mistake("a service car needs a `porters` line") }
  ServiceCar {
    plan: read_car(edit line, building.floors),
    shaft: building.cars.size + building.service_cars.size,
  }
}

fn read_arrival(edit line: Line, building: Hotel, is_party: Bool) -> Arrival {
  line.expect_name_last(["at", "from", "to", "bags", "checked"])
  load = read_load(edit line, building)
  at = line.time("at", max_clock_time) else fail line.missing("at")
  from = line.count("from", lobby, building.floors) else lobby
  to = line.count("to", lobby, building.floors) else fail line.missing("to")
  if from == to { fail line.mistake("these guests are already on floor {to}") }

  name =
    line.text("named") else "{if is_party { "the party" } else { "a guest" }} on line {line.number}"
  Arrival { name, at, from, to, load, is_party }
}

fn read_bus(edit line: Line, building: Hotel) -> Bus {
  line.expect_name_last(["at", "over", "to", "bags", "checked", "parties", "seed"], ranges: ["to"])
  Bus {
    load: read_load(edit line, building),
    at: line.time("at", max_clock_time) else fail line.missing("at"),
    over: line.time("over", max_clock_time) else 30s,
    largest_party: line.count("parties", 1, max_count) else 4,
    seed: line.count("seed", 0, max_count) else 1,
    checked: read_checked(edit line, building, lobby),
    name: line.text("named") else "the bus on line {line.number}",
  }
}

fn read_block(edit line: Line, floors: Int) -> Block? {
  (lowest, highest) = try line.range("to", lobby + 1, floors)
  Block { lowest, highest }
}

// `from` is the floor that the line's guests are on.
fn read_checked(edit line: Line, building: Hotel, from: Int) -> Int {
  bags = line.count("checked", 0, max_count) else 0
  if bags == 0 { return 0 }
  if building.porters.count == 0 { fail line.mistake("checked bags need a `porters` line") }
  if from != lobby {
    fail line.mistake("bags can only be checked in the lobby, not on floor {from}")
  }

  bags
}

fn read_load(edit line: Line, building: Hotel) -> Load {
  load = Load { guests: own_count(edit line, 1), bags: line.count("bags", 0, max_count) else 0 }
  needed = load.first_guest().spaces()
  room = hotel.biggest_car(building.cars)
  if needed > room {
    fail line.mistake(
      "one guest needs {needed} spaces with their bags, but the biggest car has {room}"
    )
  }

  load
}
