// Reads the manager's description of a hotel. README.md gives the format.
import ./bus { Block, Bus }
import ./group { lobby }
import ./hotel { Arrival, Bag, CarPlan, Hotel, Porters, ServiceCar, Times, biggest_car }
import ./line { Line, Mistake, Setting }
import ./load { Load }

// These are far beyond any hotel, and only keep the simulation's sums from overflowing.
const max_count = 1_000_000
const max_clock_time = 1000h
const max_step_time = 1h

type Keyword = hotel | floors | times | porters | car | service | guests | party | bus

// Lines can come in any order, so each kind is read after the kinds that it's checked against.
pub fn parse(text: Str) -> Hotel {
  claim if succeeds { result.is_sound() and result.is_staffed() }

  var lines = List<(Keyword, Line)>()
  for index, words in text.trim_prefix("\u{feff}").lines() {
    parsed = line.parse(index + 1, words) else continue
    keyword = Keyword.from_name(parsed.keyword) else fail unknown_keyword(parsed)
    lines.push((keyword, parsed))
  }

  for needed in [Keyword.floors, Keyword.car] {
    if not lines.any(((keyword, _)) => keyword == needed) {
      fail Mistake { line: none, message: "there's no `{needed.name}` line" }
    }
  }

  lines.sort_by(((keyword, _)) => stage(keyword))
  var result = Hotel { name: "The hotel", floors: 0, cars: [], times: Times {}, arrivals: [] }
  var seen = Set<Keyword>()
  for done, edit (keyword, each_line) in lines {
    invariant is_sound_so_far(result) and (result.floors > 0) == seen.has(:floors)
    invariant seen.has(:floors) or any later in lines[done..] { later.0 is :floors }
    invariant result.porters is none or any earlier in lines[..done] { earlier.0 is :porters }

    if keyword is :hotel | :floors | :times | :porters and seen.has(keyword) {
      fail each_line.mistake("there's already a `{keyword.name}` line")
    }

    seen.add(keyword)
    read_into(edit result, keyword, edit each_line)
    each_line.expect_end()
  }

  if lines.first_where(((keyword, _)) => keyword is :porters) is some((_, porters_line)) {
    expect_trolley_fits(result, porters_line)
  }

  result
}

table stage(keyword: Keyword) -> Int {
  :hotel or :floors or :times or :porters => 0
  :car or :service                        => 1
  :guests or :party or :bus               => 2
}

fn unknown_keyword(line: Line) -> Mistake {
  known = Keyword.all.map(keyword => keyword.name).join(", ")
  line.mistake("a line can't begin with `{line.keyword}`, only with one of: {known}")
}

// Until the `floors` line has been read, there can only be cars in the lobby.
spec fn is_sound_so_far(hotel: Hotel) -> Bool {
  if hotel.floors > 0 { return hotel.is_sound() and hotel.has_sound_service() }
  hotel.arrivals.is_empty()
    and hotel.checked.is_empty()
    and every car in hotel.cars { car.floor == lobby }
    and every car in hotel.service_cars { car.plan.floor == lobby }
}

fn read_into(edit hotel: Hotel, keyword: Keyword, edit line: Line) {
  proved require is_sound_so_far(hotel) and not (keyword is :floors and hotel.floors > 0)
  claim if succeeds { is_sound_so_far(hotel) }
  claim keyword is :porters or hotel.porters == old hotel.porters
  claim if succeeds {
    if keyword is :floors { hotel.floors > 0 } else { hotel.floors == old hotel.floors }
  }

  match keyword {
    :hotel => {
      title = line.setting("hotel")
      hotel.name = title.text else fail title.missing()
    }
    :floors => hotel.floors = needed_count(line.setting("floors"), 2)
    :times => hotel.times = read_times(edit line)
    :porters => hotel.porters = read_porters(edit line)
    :car => hotel.cars.push(read_car(edit line, hotel.floors))
    :service => hotel.service_cars.push(read_service_car(edit line, hotel))
    :guests | :party => {
      (arrival, checked) = read_arrival(edit line, hotel, is_party: keyword is :party)
      hotel.checked.grow_by(checked, Bag { at: arrival.at, to: arrival.to })
      hotel.arrivals.push(arrival)
    }
    :bus => {
      (coach, rooms) = read_bus(edit line, hotel)
      parties = coach.unload(hotel.floors, rooms)
      hotel.checked.append(coach.checked_bags(parties))
      hotel.arrivals.append(parties)
    }
  }
}

fn needed_count(setting: Setting, low: Int) -> Int {
  setting.count(low, max_count) else fail setting.missing()
}

fn read_times(edit line: Line) -> Times {
  usual = Times {}
  Times {
    travel: time_above_zero(line.setting("travel")) else usual.travel,
    open: line.setting("open").time(max_step_time) else usual.open,
    hold: line.setting("hold").time(max_step_time) else usual.hold,
    close: line.setting("close").time(max_step_time) else usual.close,
    guest: line.setting("guest").time(max_step_time) else usual.guest,
    bag: line.setting("bag").time(max_step_time) else usual.bag,
  }
}

fn time_above_zero(setting: Setting) -> Duration? {
  time = try setting.time(max_step_time)
  if time <= 0s { fail setting.mistake("has to be more than 0") }
  time
}

fn read_porters(edit line: Line) -> Porters {
  count = needed_count(line.setting("porters"), 1)
  usual = Porters { count }
  Porters {
    count,
    trolley: line.setting("trolley").count(1, max_count) else usual.trolley,
    load: time_above_zero(line.setting("load")) else usual.load,
    drop: time_above_zero(line.setting("drop")) else usual.drop,
  }
}

fn expect_trolley_fits(hotel: Hotel, line: Line) {
  claim if succeeds and hotel.has_sound_service() { hotel.is_staffed() }

  plan = hotel.porters else return
  needed = 1 + plan.trolley
  room = biggest_car(hotel.cars_for_porters())
  if needed > room {
    kind = if hotel.service_cars.is_empty() { "car" } else { "service car" }
    fail line.mistake(
      "a porter needs {needed} spaces with a full trolley, but the biggest {kind} has {room}"
    )
  }
}

fn read_car(edit line: Line, floors: Int) -> CarPlan {
  CarPlan {
    spaces: needed_count(line.setting(line.keyword), 1),
    floor: line.setting("floor").count(lobby, floors) else lobby,
  }
}

fn read_service_car(edit line: Line, hotel: Hotel) -> ServiceCar {
  if hotel.porters is none { fail line.mistake("a service car needs a `porters` line") }
  ServiceCar {
    plan: read_car(edit line, hotel.floors),
    cars_before: hotel.cars.size + hotel.service_cars.size,
  }
}

// Returns the guests, and how many bags they check. A setting that's lost in their name is reported
// before any other mistake, so all the settings are taken before any is read.
fn read_arrival(edit line: Line, hotel: Hotel, is_party: Bool) -> (Arrival, Int) {
  guests = line.setting(line.keyword)
  bags = line.setting("bags")
  at = line.setting("at")
  from = line.setting("from")
  to = line.setting("to")
  named = line.setting("named")
  checked = line.setting("checked")
  line.expect_name_last(named)

  load = read_load(line, hotel, guests, bags)
  time = at.time(max_clock_time) else fail at.missing()
  start = from.count(lobby, hotel.floors) else lobby
  goal = to.count(lobby, hotel.floors) else fail to.missing()
  if start == goal {
    fail line.mistake("these guests are already on floor {goal}")
  }

  name = named.text else "{if is_party { "the party" } else { "a guest" }} on line {line.number}"
  arrival = Arrival { name, at: time, from: start, to: goal, load, is_party }
  (arrival, read_checked(line, hotel, checked, from: start))
}

// Returns the bus, and the block that its rooms are in, if it has one.
fn read_bus(edit line: Line, hotel: Hotel) -> (Bus, Block?) {
  guests = line.setting("bus")
  bags = line.setting("bags")
  at = line.setting("at")
  over = line.setting("over")
  parties = line.setting("parties")
  seed = line.setting("seed")
  checked = line.setting("checked")
  named = line.setting("named")
  to = line.setting("to", takes_range: true)
  line.expect_name_last(named)

  coach = Bus {
    load: read_load(line, hotel, guests, bags),
    at: at.time(max_clock_time) else fail at.missing(),
    over: over.time(max_clock_time) else 30s,
    largest_party: parties.count(1, max_count) else 4,
    seed: seed.count(0, max_count) else 1,
    checked: read_checked(line, hotel, checked, from: lobby),
    name: named.text else "the bus on line {line.number}",
  }

  (coach, to.range(lobby + 1, hotel.floors).map(((lowest, highest)) => Block { lowest, highest }))
}

// `from` is the floor that the line's guests are on.
fn read_checked(line: Line, hotel: Hotel, checked: Setting, from: Int) -> Int {
  bags = checked.count(0, max_count) else 0
  if bags == 0 { return 0 }
  if hotel.porters is none { fail line.mistake("checked bags need a `porters` line") }
  if from != lobby {
    fail line.mistake("bags can only be checked in the lobby, not on floor {from}")
  }

  bags
}

fn read_load(line: Line, hotel: Hotel, guests: Setting, bags: Setting) -> Load {
  load = Load { guests: needed_count(guests, 1), bags: bags.count(0, max_count) else 0 }
  needed = load.first_guest().spaces()
  room = biggest_car(hotel.cars)
  if needed > room {
    fail line.mistake(
      "one guest needs {needed} spaces with their bags, but the biggest car has {room}"
    )
  }

  load
}
