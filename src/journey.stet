// A run as each group lived it.
import ./group { Group }
import ./history { Event }
import ./hotel { is_in_order }
import ./passing { Reason }
import ./simulation { Run, ride_once }

pub data Pass { at: Duration, reason: Reason }

pub data Journey {
  group: Group,
  passes: List<Pass>,
  boards: Duration,     // when it starts to step in
  delivered: Duration,  // when it has stepped out
}

pub fn Journey.wait(self) -> Duration { @boards - @group.arrives }

pub fn Journey.total_time(self) -> Duration { @delivered - @group.arrives }

pub fn Journey.times_passed(self, reason: Reason) -> Int {
  @passes.count(pass => pass.reason == reason)
}

// Each group has a journey, with the times and the passes that the events give it.
pub spec fn agree_with(journeys: [Journey], groups: [Group], events: [Event]) -> Bool {
  journeys.size == groups.size and every id, journey in journeys {
    journey.group == groups[id]
      and journey.passes == events.flat_map(event => passes_in(event, id))
      and has_times_of(journey, id, events)
  }
}

spec fn passes_in(event: Event, id: Int) -> [Pass] {
  event.passed
    .filter(passed => passed.group == id)
    .map(passed => Pass { at: event.start, reason: passed.reason })
}

spec fn has_times_of(journey: Journey, id: Int, events: [Event]) -> Bool {
  every event in events {
    match event.what {
      :boarded(group) if group.id == id => journey.boards == event.start
      :alighted(group) if group.id == id => journey.delivered == event.end
      else => true
    }
  }
}

// Returns a journey for each group of guests, in the same order. Porters have none.
pub fn all_of(run: Run, groups: [Group]) -> List<Journey> {
  proved require is_in_order(groups) and ride_once(run.arrived, run.events)
  proved require every group in groups { run.arrived.has(group) }
  claim agree_with(result, groups, run.events)

  var journeys = groups.map(group => Journey { group, passes: [], boards: 0s, delivered: 0s })
  for done, event in run.events {
    invariant agree_with(journeys, groups, run.events[..done])

    note(edit journeys, event)
  }

  journeys
}

fn note(edit journeys: [Journey], event: Event) {
  claim every id, was in old journeys {
    now = journeys[id]
    now.group == was.group
      and now.passes == was.passes + passes_in(event, id)
      and now.boards
        == (if event.what is :boarded(group) and group.id == id { event.start } else { was.boards })
      and now.delivered
        == (if event.what is :alighted(group) and group.id == id {
          event.end
        } else {
          was.delivered
        })
  }

  for done, passed in event.passed {
    invariant every id, was in old journeys {
      now = journeys[id]
      now.group == was.group
        and now.boards == was.boards
        and now.delivered == was.delivered
        and now.passes
          == was.passes + event.passed[..done]
            .filter(each => each.group == id)
            .map(each => Pass { at: event.start, reason: each.reason })
    }

    edit journey = journeys.get(passed.group) else continue
    journey.passes.push(Pass { at: event.start, reason: passed.reason })
  }

  match event.what {
    :boarded(group) => if edit journeys.get(group.id) is some(journey) {
      journey.boards = event.start
    }
    :alighted(group) => if edit journeys.get(group.id) is some(journey) {
      journey.delivered = event.end
    }
    :opened | :closed | :moved(_) => {}
  }
}

// Returns the shortest time that this share of the guests didn't exceed. Each member of a party
// counts.
pub fn percentile(journeys: [Journey], percent: Int, time_of: fn(Journey) -> Duration) -> Duration {
  require not journeys.is_empty(), 1 <= percent <= 100
  spec share = percent * guests_in(journeys)
  claim 100 * guests_in(journeys.filter(journey => time_of(journey) <= result)) >= share
  claim 100 * guests_in(journeys.filter(journey => time_of(journey) < result)) < share

  var times = List<Duration>()
  for done, journey in journeys {
    invariant times.size == guests_in(journeys[..done])
    invariant every limit: Duration {
      times.count(time => time <= limit)
        == guests_in(journeys[..done].filter(each => time_of(each) <= limit))
    }

    invariant every limit: Duration {
      times.count(time => time < limit)
        == guests_in(journeys[..done].filter(each => time_of(each) < limit))
    }

    times.append(List.filled(journey.group.load.guests, time_of(journey)))
  }

  covering(times, percent)
}

spec fn guests_in(journeys: [Journey]) -> Int { journeys.sum(journey => journey.group.load.guests) }

// Returns the shortest of these times that this share of them don't exceed.
pub fn covering(times: [Duration], percent: Int) -> Duration {
  require not times.is_empty(), 1 <= percent <= 100
  claim 100 * times.count(time => time <= result) >= percent * times.size
  claim 100 * times.count(time => time < result) < percent * times.size

  times.sorted()[(times.size * percent).ceil_div(100) - 1]
}

pub fn count_guests(journeys: [Journey], counts: fn(Journey) -> Bool) -> Int {
  journeys.sum(journey => if counts(journey) { journey.group.load.guests } else { 0 })
}
