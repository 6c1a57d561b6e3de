// The lobby desk and its porters. They know nothing of cars, except that one has let them out.
import ./group { Group }
import ./history { Event }
import ./hotel { Bag, Porters }
import ./porter { Porter }

pub type Crew {
  plan: Porters,
  bags: List<Bag>,  // These are in the order that they're taken.
  taken: Size,
  // Those who have had any work, by number. The others are still free in the lobby.
  pub readonly porters: List<Porter>,
  next_id: Size,
}

// The porters' rides are numbered from `first_id`.
pub fn Crew.new(plan: Porters, bags: [Bag], first_id: Size) -> Crew {
  oldest_first = bags.sorted_by(bag => (bag.at, bag.to))
  Crew { plan, bags: oldest_first, taken: 0, porters: [], next_id: first_id }
}

// Each free porter in turn takes as many of the bags at the desk as the trolley holds.
pub fn Crew.take_bags(edit self, now: Duration) {
  for number in 0..@plan.count {
    if not @has_bags_at_desk(now) { return }
    if number == @porters.size { @porters.push(Porter()) }
    if not @porters[number].is_free(now) { continue }

    next = @bags[@taken..].first_items(@plan.trolley)
    count = next.find_where(bag => bag.at > now) else next.size
    @porters[number].load(next[..count], now, @plan.load)
    @taken += count
  }
}

fn Crew.has_bags_at_desk(self, now: Duration) -> Bool {
  @bags.get(@taken) is some(bag) and bag.at <= now
}

// Returns the rides of those who call a car now, by porter's number.
pub fn Crew.calls(edit self, now: Duration) -> List<Group> {
  var rides = List<Group>()
  for edit porter in @porters {
    if porter.needs_car(now) {
      rides.push(porter.call(@next_id, now))
      @next_id += 1
    }
  }

  rides
}

// Sets a porter to work, if this is them stepping out.
pub fn Crew.note(edit self, event: Event) {
  :alighted(ride) = event.what else return
  for edit porter in @porters {
    if porter.is_on(ride) { porter.step_out(event.end, @plan.drop) }
  }
}

// Returns when a porter next finishes something, or bags next reach an empty desk.
pub fn Crew.next_moment(self, now: Duration) -> Duration? {
  var moments = @porters.map(porter => porter.busy_until)
  if @bags.get(@taken) is some(bag) { moments.push(bag.at) }
  moments.filter(moment => moment > now).min()
}
