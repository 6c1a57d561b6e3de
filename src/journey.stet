// A run as each group lived it.
import ./group { Group }
import ./passing { Reason }
import ./simulation { Run }

pub data Pass { at: Duration, reason: Reason }

pub data Journey {
  group: Group,
  passes: List<Pass>,
  boards: Duration,     // when it starts to step in
  delivered: Duration,  // when it has stepped out
}

pub fn Journey.wait(self) -> Duration { @boards - @group.arrives }

pub fn Journey.total_time(self) -> Duration { @delivered - @group.arrives }

pub fn Journey.times_passed(self, reason: Reason) -> Int {
  @passes.count(pass => pass.reason == reason)
}

// Returns a journey for each group, in the same order. A run always delivers every group.
pub fn all_of(run: Run, groups: [Group]) -> List<Journey> {
  var journeys = groups.map(group => Journey { group, passes: [], boards: 0s, delivered: 0s })
  for event in run.events {
    for passed in event.passed {
      journeys[passed.group].passes.push(Pass { at: event.start, reason: passed.reason })
    }

    match event.what {
      :boarded(group) => journeys[group.id].boards = event.start
      :alighted(group) => journeys[group.id].delivered = event.end
      :opened | :closed | :moved(_) => {}
    }
  }

  journeys
}

// Returns the shortest time that this share of the guests didn't exceed. Each member of a party
// counts.
pub fn percentile(journeys: [Journey], percent: Int, time_of: fn(Journey) -> Duration) -> Duration {
  require not journeys.is_empty(), 1 <= percent <= 100

  times =
    journeys.flat_map(journey => List.filled(journey.group.load.guests, time_of(journey))).sorted()
  times[(times.size * percent).ceil_div(100) - 1]
}

pub fn count_guests(journeys: [Journey], counts: fn(Journey) -> Bool) -> Int {
  journeys.sum(journey => if counts(journey) { journey.group.load.guests } else { 0 })
}
