import random
import ./scenes { run_scene, story }
import ./simulation { Run }

test "a sweeping car collects those going its way, and only turns when nobody is ahead" {
  scene = "floors 5;car 4;guests 1 at 0 to 4;guests 1 at 1 from 2 to 1;guests 1 at 2 from 3 to 4;guests 1 at 3 from 5 to 1"
  expect story(run_scene(:keep_sweeping, scene), 0)
    == "open +0 close 2 3 open +2 close 4 open -0 -2 close 5 open +3 close 4 3 2 open +1 close 1 open -3 -1 close"
}

test "every sweeping car answers a call" {
  run = run_scene(:keep_sweeping, "floors 4;car 4 floor 2;car 4 floor 4;guests 1 at 0 to 2")
  expect story(run, 0) == "1 open +0 close 2 open -0 close"
  expect story(run, 1) == "3 2"
}

test "only the nearest car answers a button" {
  run = run_scene(:nearest_car, "floors 6;car 4;car 4 floor 6;guests 2 at 0 from 4 to 3")
  expect story(run, 0) == ""
  expect story(run, 1) == "5 4 open +0 +1 close 3 open -0 -1 close"
}

test "the nearest car isn't sent if it's carrying riders the other way" {
  scene = "floors 6;car 4;car 4 floor 6;guests 1 at 0 to 3;guests 1 at 1 from 2 to 1"
  run = run_scene(:nearest_car, scene)
  expect story(run, 0) == "open +0 close 2 3 open -0 close"
  expect story(run, 1) == "5 4 3 2 open +1 close 1 open -1 close"
}

test "a car on its way to one button stops for another that no car has answered" {
  scene = "floors 4;car 4 floor 4;guests 1 at 0 to 2;guests 1 at 0 from 3 to 1"
  expect story(run_scene(:nearest_car, scene), 0)
    == "3 open +1 close 2 1 open -1 +0 close 2 open -0 close"
}

test "a second car is only called once the first is full" {
  run = run_scene(:nearest_car, "floors 3;car 2;car 2;guests 3 at 0 to 3")
  expect run.events.first_where(event => event.car == 1)?.start == 2s
  expect story(run, 1) == "open +2 close 2 3 open -2 close"
}

test "a guest calls again if their car fills up on its way" {
  scene =
    "floors 6;car 2;car 2 floor 6;guests 1 at 0 to 6;guests 1 at 0 from 2 to 3;guests 1 at 2 to 6"
  run = run_scene(:nearest_car, scene)
  expect story(run, 0) == "open +0 +2 close 2 3 4 5 6 open -0 -2 close"
  expect story(run, 1).ends_with("2 open +1 close 3 open -1 close")
}

test "guests for the same floor share a car, whatever order they came in" {
  scene = "floors 3;car 4;car 4;guests 1 at 0 to 2;guests 1 at 0 to 3;guests 1 at 0 to 2;guests 1 at 0 to 3"
  run = run_scene(:by_destination, scene)
  expect story(run, 0) == "open +0 +2 close 2 open -0 -2 close"
  expect story(run, 1) == "open +1 +3 close 2 3 open -1 -3 close"
}

test "the longest wait is served first, and spare room goes to the closest floor" {
  scene = "floors 5;car 2;guests 1 at 0 to 5;guests 1 at 0 to 2;guests 1 at 0 to 4"
  expect story(run_scene(:by_destination, scene), 0)
    == "open +0 +2 close 2 3 4 open -2 close 5 open -0 close 4 3 2 1 open +1 close 2 open -1 close"
}

test "guests on different floors share a car to the same destination" {
  scene = "floors 4;car 4;car 4;guests 1 at 0 from 4 to 1;guests 1 at 0 from 2 to 1"
  run = run_scene(:by_destination, scene)
  expect story(run, 0) == "2 3 4 open +0 close 3 2 open +1 close 1 open -0 -1 close"
  expect story(run, 1) == ""
}

test "a guest rides along to a car's first pickup, but doesn't take it any further" {
  scene = "floors 4;car 4 floor 4;guests 1 at 0 from 2 to 3;guests 1 at 0 from 3"
  expect story(run_scene(:by_destination, "{scene} to 2"), 0)
    == "3 open +1 close 2 open -1 +0 close 3 open -0 close"
  expect story(run_scene(:by_destination, "{scene} to 1"), 0).starts_with("3 2 open +0 close")
}

test "nobody is booked on a car whose doors are closing" {
  run = run_scene(:by_destination, "floors 2;car 4;car 4;guests 1 at 0 to 2;guests 1 at 3.5 to 2")
  expect run.events.first_where(event => event.car == 1)?.start == 3.5s
}

test "a car doesn't stop for a button that another car has answered" {
  // Car A is going down when the second guest calls, so the distant car B is sent.
  cars = "floors 30;car 4 floor 2;car 4 floor 30"
  guests = "guests 1 at 0 from 2 to 1;guests 1 at 0 from 2 to 3;guests 1 at 7 to 3"
  run = run_scene(:nearest_car, "{cars};{guests}")
  expect story(run, 0) == "open +0 close 1 open -0 +2 close 2 3 open -2 close"
  expect story(run, 1).ends_with("2 open +1 close 3 open -1 close")
}

test "room is set aside for a booked guest's bags" {
  scene = "floors 3;car 3 floor 2;car 3 floor 3;guests 2 at 0 to 2 bags 2"
  run = run_scene(:by_destination, scene)
  expect run.events.first_where(event => event.car == 1)?.start == 0s
}

test "a car isn't given guests who are going opposite ways" {
  scene = "floors 5;car 4 floor 3;car 4 floor 5;guests 1 at 0 from 3 to 4;guests 1 at 0 from 2 to 1"
  run = run_scene(each(Rule.nearest_car, Rule.by_destination), scene)
  expect story(run, 0) == "open +0 close 4 open -0 close"
  expect run.events.first_where(event => event.car == 1)?.start == 0s
}

test "of two guests who are as close to a car's stop, the earlier gets its spare room" {
  scene = "floors 4;car 2;guests 1 at 0 to 3;guests 1 at 0 to 4;guests 1 at 0 to 2"
  expect story(run_scene(:by_destination, scene), 0).starts_with("open +0 +1 close")
}

test "guests step into an empty car that's standing open, though their button called another" {
  scene = "floors 20;car 4 floor 2;car 4 floor 20;guests 1 at 0 from 2 to 1;guests 2 at 1 to 3"
  expect story(run_scene(:nearest_car, scene), 0)
    == "open +0 close 1 open -0 +1 +2 close 2 3 open -1 -2 close"
}

test "an empty car is given a guest whom it will pass on the way to its first pickup" {
  scene = "floors 9;car 4;car 4 floor 9;guests 1 at 0 from 4 to 5;guests 1 at 0 from 2 to 5"
  run = run_scene(each(Rule.nearest_car, Rule.by_destination), scene)
  expect story(run, 0) == "2 open +1 close 3 4 open +0 close 5 open -1 -0 close"
  expect story(run, 1) == ""
}

test "of two cars that stop at a guest's floor, they're given the one with less far to go" {
  // Car A is three floors from the last guest, but has to go to the lobby first.
  cars = "floors 20;car 4 floor 15;car 4 floor 5"
  guests = "guests 1 at 0 from 5 to 20;guests 1 at 0 to 20;guests 1 at 0 from 12 to 20"
  expect story(run_scene(:by_destination, "{cars};{guests}"), 1).contains("12 open +2 close")
}

// In these hotels everyone is bound for the same end of the shaft, and any car holds them all.
const top = 7

type Landing = Int where 1 < it < top
type Floor = Int where 1 <= it <= top
type Second = Int where 0 <= it <= 30

fn call(at: Int, from: Int, to: Int) -> Text { "guests 1 at {at} from {from} to {to}" }

// The floors that the car moves to, in order.
fn route(run: Run, car: Size) -> List<Int> {
  events = run.events.filter(event => event.car == car)
  events.filter_map(event => if event.what is :moved(floor) { floor } else { none })
}

test "a lone car with room refuses nobody who is going its way" (
  first_floor: Floor,
  calls: List<(Second, Landing)>,
) {
  to = each(1, top)
  lines = calls.map(((at, from)) => call(at, from, to))
  scene = "floors {top};car {calls.size + 1} floor {first_floor};{lines.join(";")}"
  passed = run_scene(each(Rule.all), scene).events.flat_map(event => event.passed)
  expect passed.all(one => one.reason is :other_way | :just_missed)
}

test "a second caller is given the first one's car if it's coming their way anyway" {
  (floors, to) = ([each(1..=top), each(1..=top)], each(1, top))
  (first, second) = (each(2..top), each(2..top))
  rule = each(Rule.nearest_car, Rule.by_destination)

  // Watching the first caller's trip alone shows which car they get, and where it goes.
  scene = "floors {top};car 2 floor {floors[0]};car 2 floor {floors[1]};{call(0, first, to)}"
  alone = run_scene(rule, scene)
  busy = alone.events[0].car
  passes = route(alone, busy)

  // A car that has to turn is only coming to the floors that it reaches before then.
  turns = toward(floors[busy], passes[0]) != toward(first, to)
  is_coming = if turns {
    passes.first_items((floors[busy] - first).abs()).has(second)
  } else {
    second == floors[busy] or passes.has(second)
  }

  via = if turns { first } else { floors[busy] }
  to_travel = (floors[busy] - via).abs() + (via - second).abs()
  closest = [0, 1].min_by(car => if car == busy { to_travel } else { (floors[car] - second).abs() })
  shares = second == first or (is_coming and (rule is :by_destination or closest == busy))

  both = run_scene(rule, "{scene};{call(0, second, to)}")
  expect both.events.all(event => event.car == busy) == shares
}

// Seats the first `early` guests, and then whoever is closest to the floor of anyone who is seated.
// The earlier guest wins a tie.
fn first_carload(floors: [Int], early: Size, spaces: Int) -> List<Size> {
  ids: List<Size> = List.filled_by(floors.size, id => id)
  var seated = copy ids.first_items(early)
  while seated.size < spaces {
    pairs = ids.filter(id => not seated.has(id)).flat_map(id => seated.map(rider => (id, rider)))
    closest = pairs.min_by(((id, rider)) => (floors[id] - floors[rider]).abs())
      else panic("someone is left")
    seated.push(closest.0)
  }

  seated
}

test "each spare space goes to whoever is closest to any of the car's stops" (seed: Int) {
  // Generated lists are seldom long and varied enough to give a car a choice between several stops.
  var rng = random.new(seed)
  floors = List.filled_by(8, _ => 2 + rng.below(11))

  // Everyone comes at once, or one or two guests have boarded by the time that the rest come.
  (early, delay) = each((1, 0), (1, 2), (2, 3))
  spaces = each(2..=5)
  calls = List.filled_by(floors.size, id => call(if id < early { 0 } else { delay }, 1, floors[id]))
  run = run_scene(:by_destination, "floors 12;car {spaces};{calls.join(";")}")

  left_at = run.events.find_where(event => event.what is :moved(_)) else run.events.size
  riders = run.events[..left_at].filter_map(event => if event.what is :boarded(group) {
    group.id
  } else {
    none
  })

  expect riders.sorted() == first_carload(floors, early, spaces).sorted()
}
