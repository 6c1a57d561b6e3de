// Runs every rule on the same guests, and measures the results.
import ./clock
import ./dispatch { Rule }
import ./group { Group }
import ./hotel { GuestList, Hotel }
import ./journey { Journey, count_guests, percentile }
import ./line { Mistake }
import ./passing { Reason }
import ./porter { Delivery }
import ./simulation { Run }

pub data Outcome {
  run: Run,                 // of the guests' cars
  journeys: List<Journey>,  // of the guests
  service: Run?,            // of the service cars, if there are any
}

// Porters ride the service cars if there are any, and no guest does. Otherwise they share the cars.
spec fn Outcome.is_outcome_of(self, hotel: Hotel, groups: [Group]) -> Bool {
  journey.agree_with(@journeys, groups, @run.events) and match @service {
    none => hotel.service_cars.is_empty() and @run.is_run_of(hotel, groups)
    some(service) => not hotel.service_cars.is_empty()
      and service.rule == @run.rule
      and service.is_run_of(hotel.service_side(), [])
      and @run.is_run_of(hotel.without_porters(), groups)
  }
}

// There's an outcome for each rule.
pub data Comparison { hotel: Hotel, guests: GuestList, outcomes: List<Outcome> }

pub fn compare(take hotel: Hotel) -> Comparison {
  proved require hotel.is_sound() and hotel.is_staffed()
  claim terminates

  // Each rule gets the described hotel and the same guests, and is measured by its own events.
  claim if succeeds {
    result.hotel == hotel and result.guests == hotel.guest_list()
  }

  claim if succeeds { result.outcomes.map(outcome => outcome.run.rule) == Rule.all }
  claim if succeeds {
    every outcome in result.outcomes { outcome.is_outcome_of(hotel, result.guests.groups) }
  }

  // With a service car, guests fare exactly as if there were no porters, service cars or checked
  // bags.
  claim if succeeds and not hotel.service_cars.is_empty() {
    plain = hotel.without_porters()
    every outcome in result.outcomes {
      outcome.run == simulation.run(plain, result.guests.groups, outcome.run.rule)
    }
  }

  // Only a hotel with no guests is refused.
  claim fails == hotel.arrivals.is_empty()

  guests = hotel.guest_list()
  if guests.groups.is_empty() { fail Mistake { line: none, message: "no guests arrive" } }

  outcomes = Rule.all.map(rule => try_rule(hotel, guests.groups, rule))
  Comparison { hotel, guests, outcomes }
}

// Service cars have their own buttons and riders, so they get a run of their own.
fn try_rule(hotel: Hotel, groups: [Group], rule: Rule) -> Outcome {
  proved require hotel.is_sound()
    and hotel.is_staffed()
    and simulation.is_guest_list_of(hotel, groups)
  claim result.run.rule == rule and result.is_outcome_of(hotel, groups)
  claim hotel.service_cars.is_empty()
    or result.run == simulation.run(hotel.without_porters(), groups, rule)

  if hotel.service_cars.is_empty() {
    run = simulation.run(hotel, groups, rule)
    return Outcome { journeys: journey.all_of(run, groups), run, service: none }
  }

  run = simulation.run(hotel.without_porters(), groups, rule)
  service = simulation.run(hotel.service_side(), [], rule)
  Outcome { journeys: journey.all_of(run, groups), run, service }
}

// The run that has the porters in it.
pub fn Outcome.porters_run(self) -> read Run { @service else @run }

// Returns the journey of a group in `run`. A porter's ride has none.
pub fn Outcome.journey_of(self, id: Size) -> read Journey? { @journeys.get(id) }

// When the last guest has stepped out.
pub fn Outcome.finish(self) -> Duration { percentile(@journeys, 100, journey => journey.delivered) }

// One line of the table, with a cell for each rule. Less is better in all of them.
pub data Row { label: Text, cells: List<Cell>, reason: Reason? = none }
pub data Cell { text: Text, is_best: Bool }

pub fn Comparison.time_rows(self) -> List<Row> {
  [
    @time_row("Typical wait", each => percentile(each.journeys, 50, journey => journey.wait())),
    @time_row(
      "9 in 10 wait at most",
      each => percentile(each.journeys, 90, journey => journey.wait()),
    ),
    @time_row("Worst wait", each => percentile(each.journeys, 100, journey => journey.wait())),
    @time_row(
      "Typical wait and ride",
      each => percentile(each.journeys, 50, journey => journey.total_time()),
    ),
    @time_row(
      "Worst wait and ride",
      each => percentile(each.journeys, 100, journey => journey.total_time()),
    ),
    @time_row("Last guest delivered at", each => each.finish()),
  ]
}

// A guest who was passed by for several reasons is counted under each of them.
pub fn Comparison.passing_rows(self) -> List<Row> {
  var rows: List<Row> = [@guest_row("Guests passed by", journey => not journey.passes.is_empty())]
  for reason in Reason.all {
    rows.push(Row {
      ..@guest_row(reason.label, journey => journey.times_passed(reason) > 0),
      reason,
    })
  }

  rows
}

// There are none if no bag is checked.
pub fn Comparison.bag_rows(self) -> List<Row> {
  if @hotel.checked.is_empty() { return [] }
  [
    @time_row("Typical wait for a bag", each => each.bag_percentile(50, bag => bag.wait())),
    @time_row("Worst wait for a bag", each => each.bag_percentile(100, bag => bag.wait())),
    @time_row("Last bag delivered at", each => each.bag_percentile(100, bag => bag.at)),
  ]
}

// Returns the shortest time that this share of the checked bags didn't exceed.
fn Outcome.bag_percentile(self, percent: Int, time_of: fn(Delivery) -> Duration) -> Duration {
  times = @porters_run().porters.flat_map(porter => porter.deliveries.map(time_of))
  journey.covering(times, percent)
}

fn Comparison.time_row(self, label: Str, measure: fn(Outcome) -> Duration) -> Row {
  // Times that are shown alike are tied.
  seconds = @outcomes.map(outcome => clock.nearest_second(measure(outcome)))
  row(label, seconds, count => clock.show(1s * count))
}

fn Comparison.guest_row(self, label: Str, counts: fn(Journey) -> Bool) -> Row {
  row(label, @outcomes.map(outcome => count_guests(outcome.journeys, counts)), count => "{count}")
}

fn row(label: Str, values: [Int], show: fn(Int) -> Text) -> Row {
  is_tie = values.min() == values.max()
  cells =
    values.map(value => Cell { text: show(value), is_best: not is_tie and value == values.min() })
  Row { label, cells }
}
