// Runs every rule on the same guests, and measures the results.
import ./clock
import ./dispatch { Rule }
import ./history { is_complete, is_lawful }
import ./hotel { GuestList, Hotel }
import ./journey { Journey, count_guests, percentile }
import ./line { Mistake }
import ./passing { Reason }
import ./simulation { Run }

pub data Outcome { run: Run, journeys: List<Journey> }

// There's an outcome for each rule.
pub data Comparison { hotel: Hotel, guests: GuestList, outcomes: List<Outcome> }

pub fn compare(take hotel: Hotel) -> Comparison {
  proved require hotel.is_sound()
  claim terminates

  // Each rule gets the described hotel and the same guests, and is measured by its own events.
  claim if succeeds {
    result.hotel == hotel and result.guests == hotel.guest_list()
  }

  claim if succeeds { result.outcomes.map(outcome => outcome.run.rule) == Rule.all }
  claim if succeeds {
    groups = result.guests.groups
    every outcome in result.outcomes {
      is_lawful(hotel, outcome.run.callers, outcome.run.events)
        and is_complete(groups, outcome.run.events)
        and journey.agree_with(outcome.journeys, groups, outcome.run.events)
    }
  }

  // Only a hotel with no guests is refused.
  claim fails == hotel.arrivals.is_empty()

  guests = hotel.guest_list()
  if guests.groups.is_empty() { fail Mistake { line: none, message: "no guests arrive" } }

  outcomes = Rule.all.map(rule => {
    run = simulation.run(hotel.without_porters(), guests.groups, rule)
    Outcome { journeys: journey.all_of(run, guests.groups), run }
  })

  Comparison { hotel, guests, outcomes }
}

// When the last guest has stepped out.
pub fn Outcome.finish(self) -> Duration { percentile(@journeys, 100, journey => journey.delivered) }

// One line of the table, with a cell for each rule. Less is better in all of them.
pub data Row { label: Text, cells: List<Cell>, reason: Reason? = none }
pub data Cell { text: Text, is_best: Bool }

pub fn Comparison.time_rows(self) -> List<Row> {
  [
    @time_row("Typical wait", each => percentile(each.journeys, 50, trip => trip.wait())),
    @time_row("9 in 10 wait at most", each => percentile(each.journeys, 90, trip => trip.wait())),
    @time_row("Worst wait", each => percentile(each.journeys, 100, trip => trip.wait())),
    @time_row(
      "Typical wait and ride",
      each => percentile(each.journeys, 50, trip => trip.total_time()),
    ),
    @time_row(
      "Worst wait and ride",
      each => percentile(each.journeys, 100, trip => trip.total_time()),
    ),
    @time_row("Last guest delivered at", each => each.finish()),
  ]
}

// A guest who was passed by for several reasons is counted under each of them.
pub fn Comparison.passing_rows(self) -> List<Row> {
  var rows: List<Row> = [@guest_row("Guests passed by", journey => not journey.passes.is_empty())]
  for reason in Reason.all {
    rows.push(Row {
      ..@guest_row(reason.label, journey => journey.times_passed(reason) > 0),
      reason,
    })
  }

  rows
}

fn Comparison.time_row(self, label: Str, measure: fn(Outcome) -> Duration) -> Row {
  // Times that are shown alike are tied.
  seconds = @outcomes.map(outcome => clock.nearest_second(measure(outcome)))
  row(label, seconds, count => clock.show(1s * count))
}

fn Comparison.guest_row(self, label: Str, counts: fn(Journey) -> Bool) -> Row {
  row(label, @outcomes.map(outcome => count_guests(outcome.journeys, counts)), count => "{count}")
}

fn row(label: Str, values: [Int], show: fn(Int) -> Text) -> Row {
  is_tie = values.min() == values.max()
  cells =
    values.map(value => Cell { text: show(value), is_best: not is_tie and value == values.min() })
  Row { label, cells }
}
