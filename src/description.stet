// Reads the manager's description of a hotel. README.md gives the format.
import ./bus { Bus }
import ./group { lobby }
import ./hotel { Arrival, CarPlan, Hotel, Times }
import ./line { Line, Mistake }
import ./load { Load }

// These are far beyond any hotel, and only keep the simulation's sums from overflowing.
const max_count = 1_000_000
const max_clock_time = 1000h
const max_step_time = 1h

type Keyword = hotel | floors | times | car | guests | party | bus

// Lines can come in any order, so each kind is read after the kinds that it's checked against.
pub fn parse(text: Str) -> Hotel {
  claim if succeeds { result.is_sound() }

  var lines = List<(Keyword, Line)>()
  for index, words in text.trim_prefix("\u{feff}").lines() {
    parsed = line.parse(index + 1, words) else continue
    keyword = Keyword.from_name(parsed.keyword) else fail unknown_keyword(parsed)
    lines.push((keyword, parsed))
  }

  for needed in [Keyword.floors, Keyword.car] {
    if not lines.any(((keyword, _)) => keyword == needed) {
      fail Mistake { line: none, message: "there's no `{needed.name}` line" }
    }
  }

  lines.sort_by(((keyword, _)) => stage(keyword))
  var result = Hotel { name: "The hotel", floors: 0, cars: [], times: Times {}, arrivals: [] }
  var seen = Set<Keyword>()
  for done, edit (keyword, each_line) in lines {
    invariant is_sound_so_far(result) and (result.floors > 0) == seen.has(:floors)
    invariant seen.has(:floors) or any later in lines[done..] { later.0 is :floors }

    if keyword is :hotel | :floors | :times and seen.has(keyword) {
      fail each_line.mistake("there's already a `{keyword.name}` line")
    }

    seen.add(keyword)
    read_into(edit result, keyword, edit each_line)
    each_line.expect_end()
  }

  result
}

table stage(keyword: Keyword) -> Int {
  :hotel or :floors or :times => 0
  :car                        => 1
  :guests or :party or :bus   => 2
}

fn unknown_keyword(line: Line) -> Mistake {
  known = Keyword.all.map(keyword => keyword.name).join(", ")
  line.mistake("a line can't begin with `{line.keyword}`, only with one of: {known}")
}

// Until the `floors` line has been read, there can only be cars in the lobby.
spec fn is_sound_so_far(hotel: Hotel) -> Bool {
  if hotel.floors > 0 { return hotel.is_sound() }
  hotel.arrivals.is_empty() and every car in hotel.cars { car.floor == lobby }
}

fn read_into(edit hotel: Hotel, keyword: Keyword, edit line: Line) {
  proved require is_sound_so_far(hotel) and not (keyword is :floors and hotel.floors > 0)
  claim if succeeds { is_sound_so_far(hotel) }
  claim if succeeds {
    if keyword is :floors { hotel.floors > 0 } else { hotel.floors == old hotel.floors }
  }

  match keyword {
    :hotel => hotel.name = line.text("hotel") else fail line.missing("hotel")
    :floors => hotel.floors = own_count(edit line, 2)
    :times => hotel.times = read_times(edit line)
    :car => hotel.cars.push(read_car(edit line, hotel.floors))
    :guests => hotel.arrivals.push(read_arrival(edit line, hotel, is_party: false))
    :party => hotel.arrivals.push(read_arrival(edit line, hotel, is_party: true))
    :bus => hotel.arrivals.append(read_bus(edit line, hotel).unload(hotel.floors))
  }
}

// Reads the number that follows the line's keyword.
fn own_count(edit line: Line, low: Int) -> Int {
  line.count(line.keyword, low, max_count) else fail line.missing(line.keyword)
}

fn read_times(edit line: Line) -> Times {
  usual = Times {}
  times = Times {
    travel: line.time("travel", max_step_time) else usual.travel,
    open: line.time("open", max_step_time) else usual.open,
    hold: line.time("hold", max_step_time) else usual.hold,
    close: line.time("close", max_step_time) else usual.close,
    guest: line.time("guest", max_step_time) else usual.guest,
    bag: line.time("bag", max_step_time) else usual.bag,
  }

  if times.travel == 0s { fail line.mistake("`travel` has to be more than 0") }
  times
}

fn read_car(edit line: Line, floors: Int) -> CarPlan {
  CarPlan { spaces: own_count(edit line, 1), floor: line.count("floor", lobby, floors) else lobby }
}

fn read_arrival(edit line: Line, building: Hotel, is_party: Bool) -> Arrival {
  line.expect_name_last(["at", "from", "to", "bags"])
  load = read_load(edit line, building)
  at = line.time("at", max_clock_time) else fail line.missing("at")
  from = line.count("from", lobby, building.floors) else lobby
  to = line.count("to", lobby, building.floors) else fail line.missing("to")
  if from == to { fail line.mistake("these guests are already on floor {to}") }

  name =
    line.text("named") else "{if is_party { "the party" } else { "a guest" }} on line {line.number}"
  Arrival { name, at, from, to, load, is_party }
}

fn read_bus(edit line: Line, building: Hotel) -> Bus {
  line.expect_name_last(["at", "over", "bags", "parties", "seed"])
  Bus {
    load: read_load(edit line, building),
    at: line.time("at", max_clock_time) else fail line.missing("at"),
    over: line.time("over", max_clock_time) else 30s,
    largest_party: line.count("parties", 1, max_count) else 4,
    seed: line.count("seed", 0, max_count) else 1,
    name: line.text("named") else "the bus on line {line.number}",
  }
}

fn read_load(edit line: Line, building: Hotel) -> Load {
  load = Load { guests: own_count(edit line, 1), bags: line.count("bags", 0, max_count) else 0 }
  needed = load.first_guest().spaces()
  room = hotel.biggest_car(building.cars)
  if needed > room {
    fail line.mistake(
      "one guest needs {needed} spaces with their bags, but the biggest car has {room}"
    )
  }

  load
}
